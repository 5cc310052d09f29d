import test_tabs { BrowserTab, css }
import server/scenarios { TestClient, anonymous, kill, start }
import ./account { joined }
import ./main { play }

// Asks for a departed person, and returns the request's id.
pub fn asks(guest: TestClient, name: Str, month: Int, day: Int, days: Int = 1) -> Text {
  wording = Wording { name, intention: :departed }
  guest.send(Server.requests.ask(wording, Anniversary { month, day }, days))
}

fn fill_in(tab: BrowserTab, name: Str, day: Str, month: Str, days: Str) {
  tab.type("Name to be read", name)
  tab.type("Day", day)
  tab.type("Month", month)
  tab.type("Days in a row", days)
}

test "a guest asks for a novena, and sees only their own names" with scenarios, test_tabs {
  play(() => {
    _ = asks(joined("bo"), "Walter", 5, 4)
    tab = joined("ann").open_tab("/")
    expect tab.is_visible("You haven't asked for anyone yet.")
    tab.click("Ask for a remembrance")
    fill_in(tab, "Edith", "2", "November", "9")
    tab.type("Intention", "For the sick")
    tab.click("Send the request")
    expect tab.texts(css(".cards h2")) == ["Edith"]
    expect tab.texts(css(".cards hgroup p"))
      == ["For the sick", "Each year for 9 days from 2 November"]
  })
}

test "a date that doesn't exist is explained, and what was typed stays" with scenarios, test_tabs {
  play(() => {
    tab = joined("ann").open_tab("/ask")
    fill_in(tab, "Edith", "31", "April", "1")
    tab.click("Send the request")
    expect tab.has_text(css("form"), "That month doesn't have so many days.")
    expect tab.value("Name to be read") == "Edith"
  })
}

test "a request is saved once, even if it's sent again after a crash" with scenarios {
  play(() => {
    ann = joined("ann")
    same_call = ann.with_header("idempotency-key", "k1")
    _ = asks(same_call, "Edith", 5, 4)
    kill()
    start([])
    _ = asks(same_call, "Edith", 5, 4)
    expect ann.send(Server.requests.mine()).size == 1
    expect anonymous().send(Server.requests.mine()) fails e and e.kind is :signed_out
  })
}
