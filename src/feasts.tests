import tasks
import test_tabs { css }
import server/scenarios { wait }
import ./helpers {
  accepts, asks, bars, date, dates_of, guest_master, invited, joined, promised, sets_limit,
}
import ./main { play }
import ./roles { Role }

test "a feast moves a whole novena, the guest is told why, and removing it moves it back"
    with scenarios, test_tabs {
  play(() => {
    (master, ann) = (guest_master(), joined("ann"))
    _ = promised(master, ann, "Edith", 7, 5, days: 9)
    _ = promised(master, ann, "Walter", 7, 10)
    office = master.open_tab("/feasts")
    office.type("Feast", "Saint Benedict")
    office.type("Date", "2027-07-11")
    office.click("Add the feast")
    expect office.is_visible("Added for 11 July 2027. 1 remembrance has moved.")
    expect office.texts(css(".feasts small")) == ["Sunday 11 July"]

    guest = ann.open_tab("/names")
    expect guest.texts(css(".cards h2")) == ["Walter", "Edith"]
    expect guest.texts(css(".dates"))[3..]
      == ["12–20 July 2027", "5–13 July 2028", "5–13 July 2029"]
    expect guest.texts(css(".years small")) == ["Moved. 11 July is a feast: Saint Benedict."]
    expect master.open_tab("/reading?day=2027-07-11")
      .is_visible("No names are read on a feast day.")

    office.click("Remove Saint Benedict")
    office.click("Remove")
    guest.reload()
    expect guest.texts(css(".dates"))[0] == "5–13 July 2027"
  })
}

test "a remembrance that moves past New Year is read for both years" with scenarios, test_tabs {
  play(() => {
    (master, ann) = (guest_master(), joined("ann"))
    id = promised(master, ann, "Edith", 12, 30, days: 2)
    expect bars(master, "2027-12-31") == 1 and bars(master, "2028-01-01") == 1
    expect dates_of(ann, id) == ["2–3 January 2028", "30–31 December 2028", "30–31 December 2029"]
    expect ann.open_tab("/names").texts(css(".years .badge")) == ["For 2027"]
    expect master.open_tab("/reading?day=2028-01-03")
      .is_visible("day 2 of 2 · moved from 30 December 2027")
  })
}

test "the suggestions are added by ticks, and the house's own come up the next year"
    with scenarios, test_tabs {
  play(() => {
    master = guest_master()
    _ = bars(master, "2027-07-11", name: "Saint Benedict")
    office = master.open_tab("/feasts")
    office.click("Trinity Sunday, 23 May")
    office.click("Add 13 feasts")  // Of the sixteen, two have passed.
    expect office.count(css(".feasts li")) == 14
    expect office.texts(css(".ticks span")) == ["Trinity Sunday"]

    office.click("2028")
    expect office.is_checked("Saint Benedict, 11 July")
      and office.is_checked("Easter Day, 16 April")
    expect office.is_checked("Ascension, 25 May") and office.is_checked("Pentecost, 4 June")
    expect office.is_enabled("Add 17 feasts")
  })
}

test "a feast can't split days that have begun, or change a day that has come"
    with scenarios, test_tabs {
  play(() => {
    (master, ann) = (guest_master(), joined("ann"))
    _ = bars(master, "2027-03-02", name: "Saint Chad")
    id = promised(master, ann, "Edith", 3, 3, days: 3)
    wait(48h)
    expect bars(master, "2027-03-05") fails e and e.message.contains("can't be split")
    expect bars(master, each("2027-03-01", "2027-03-03")) fails e
      and e.message.contains("after today")
    expect bars(master, "2030-01-01") fails e and e.message.contains("end of 2029")
    expect bars(master, "2027-03-06") == 0
    expect bars(master, "2027-03-06") fails e and e.message.contains("already a feast")

    expect not master.open_tab("/feasts").is_visible("Remove Saint Chad")
    chad = Seen.of(Feast { date: date("2027-03-02"), name: "Saint Chad" })
    expect master.send(Server.feasts.remove(chad)) fails e and e.message.contains("after today")
    expect dates_of(ann, id)[0] == "3–5 March 2027"
  })
}

test "feasts that leave no forty days in a row aren't blamed on the limit" with scenarios {
  play(() => {
    master = guest_master()
    _ = sets_limit(master, "2027-03-02", 1_000)
    _ = promised(master, joined("ann"), "Edith", 4, 1, days: 40)
    monthly = List.filled_by(12, i => {
      Feast { date: dates.later(date("2027-04-15"), 30 * i), name: "A feast" }
    })

    expect master.send(Server.feasts.add(monthly)) fails e
      and e.message.contains("The feasts would leave no 40 days in a row")
      and e.message.contains("due on 1 April 2027")
      and not e.message.contains("Allow more names")
  })
}

test "a feast and an acceptance at the same moment end alike, whichever is first" with scenarios {
  play(() => {
    simulate(only: [], () => {
      (master, (other, _), ann) = (guest_master(), invited("bo", :guest_master), joined("ann"))
      id = asks(ann, "Edith", 5, 4, days: 3)
      _ = tasks.map_index(2, i => {
        if i == 0 { _ = bars(master, "2027-05-05") } else { _ = accepts(other, id) }
      })

      expect dates_of(ann, id)[0] == "6–8 May 2027"
    })
  })
}

test "neither a guest nor a monk can add or remove a feast" with scenarios {
  play(() => {
    (ann, _) = invited("ann", each(Role.guest, Role.monk))
    _ = bars(guest_master(), "2027-05-05")
    expect bars(ann, "2027-05-04") fails e and e.kind is :forbidden
    feast = Seen.of(Feast { date: date("2027-05-05"), name: "A feast" })
    expect ann.send(Server.feasts.remove(feast)) fails e and e.kind is :forbidden
  })
}

test "a feast that the house keeps on another date isn't suggested again" with scenarios {
  play(() => {
    master = guest_master()
    _ = bars(master, "2028-01-02", name: "Epiphany")
    expect master.send(Server.feasts.of_year(2028)).suggested[0].name == "Candlemas"
  })
}
