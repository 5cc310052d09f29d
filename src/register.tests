import test_tabs { BrowserTab, css }
import server/scenarios
import ../share/dates
import ./account { joined }
import ./answers { guest_master, promised }
import ./feasts { bars }
import ./main { play }
import ./old_book { confirms }
import ./pasted_lines { pasted }
import ./requests { asks, seen }

test "the book lists each promise with its next dates, to search and sort"
    with scenarios, test_tabs {
  play(() => {
    (master, ann, bo) = (guest_master(), joined("ann"), joined("bo"))
    expect master.open_tab("/book").is_visible("No request has been accepted yet.")
    _ = promised(master, ann, "Edith", 5, 20, days: 3)
    _ = promised(master, bo, "Walter", 2, 1)
    bo.send(Server.requests.release(seen(bo, promised(master, bo, "Agnes", 5, 4))))
    _ = asks(ann, "Not yet accepted", 5, 4)
    _ = bars(master, "2027-05-21")

    office = master.open_tab("/book")
    expect office.is_visible("2 promises are kept each year.")
    expect office.texts(css("tbody td")).chunks(7).map(cells => cells.join("|")) == [
      "Edith|1|ann|20 May|3|22 May 2027|Moved",
      "Walter|2|bo|1 February|1|1 February 2028|On its date",
      "Agnes|3|bo|4 May|1|—|Released",
    ]

    office.click("Date")
    expect office.texts(css(".row-link")) == ["Walter", "Agnes", "Edith"]
    office.type("Search", "walt")
    office.click("Walter")
    expect office.is_visible("bo, on 1 March 2027")
  })
}

test "a novena that has begun is next read today" with scenarios {
  play(() => {
    master = guest_master()
    _ = promised(master, joined("ann"), "Edith", 3, 2, days: 9)
    scenarios.wait(48h)
    expect master.send(Server.register.entries())[0].next.map(dates.long) == "3 March 2027"
  })
}

// Opens a paste's preview, or else saves the paste and opens the book.
fn table_of(lines: [Text], is_preview: Bool) -> BrowserTab {
  master = guest_master()
  if not is_preview {
    _ = confirms(master, lines)
    return master.open_tab("/book")
  }

  office = master.open_tab("/old-book")
  office.type("Lines from a spreadsheet", pasted(lines))
  office.click("Preview")
  office
}

fn found_by(office: BrowserTab, search: Str) -> List<Text> {
  office.type("Search", search)
  office.texts(css("tbody td")).filter(cell => ["Joan", "Walter", "Ada"].has(cell))
}

test "the book and a paste's preview are searched by the dates that they show"
    with scenarios, test_tabs {
  play(() => {
    lines: List<Text> = [
      "Mrs Hale||Joan|1 June",
      "Mrs Hale||Walter|14 May",
      "Mrs Hale||Ada|29 February",
    ]
    office = table_of(lines, is_preview: each(false, true))
    expect found_by(office, "1 June") == ["Joan"] and found_by(office, "June") == ["Joan"]
    expect found_by(office, "14 May") == ["Walter"]
    expect found_by(office, "29 February") == ["Ada"]
    expect found_by(office, "2000").is_empty()
  })
}
