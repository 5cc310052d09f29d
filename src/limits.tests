import test_tabs { css }
import server/scenarios { wait }
import ./helpers {
  accepts, asks, bars, date, dates_of, guest_master, invited, joined, promised, seen, sets_limit,
}
import ./main { play }
import ./roles { Role }

test "a lower limit moves the last promises, and canceling it brings them back"
    with scenarios, test_tabs {
  play(() => {
    (master, ann) = (guest_master(), joined("ann"))
    ids = ["Edith", "Walter", "Agnes"].map(name => promised(master, ann, name, 5, 4))
    office = master.open_tab("/settings")
    office.type("New limit", "2")
    office.click("Set the limit")
    expect office.is_visible("The limit is set. 3 remembrances have moved.")
    expect office.texts(css(".limits li div")) == ["Today: 12 names", "From 2 March 2027: 2 names"]
    expect ids.map(id => copy dates_of(ann, id)[0]) == ["4 May 2027", "4 May 2027", "5 May 2027"]

    office.click("Cancel the limit from 2 March 2027")
    expect dates_of(ann, ids[2]) == ["4 May 2027", "4 May 2028", "4 May 2029"]
  })
}

test "a limit holds only until the next one" with scenarios, test_tabs {
  play(() => {
    (master, ann) = (guest_master(), joined("ann"))
    _ = sets_limit(master, "2027-05-04", 1)
    _ = sets_limit(master, "2027-05-05", 2)
    for number in 1..=4 { _ = promised(master, ann, "Soul {number}", 5, 4) }
    calendar = master.open_tab("/calendar?month=2027-05")
    expect calendar.texts(css(".day small")) == ["1 of 1", "2 of 2", "1 of 2"]
    expect calendar.attribute(css(".day:not(.full) .gauge span"), "style")?.contains("50%") == true
  })
}

test "a limit can't break into days that have begun, or reach back" with scenarios {
  play(() => {
    (master, ann) = (guest_master(), joined("ann"))
    _ = sets_limit(master, "2027-03-02", 2)
    for name in ["Edith", "Walter"] { _ = promised(master, ann, name, 3, 2, days: 40) }
    wait(24h)
    expect sets_limit(master, "2027-03-03", 1) fails e and e.message.contains("until 10 April 2027")
    expect sets_limit(master, "2027-03-02", 5) fails e and e.message.contains("after today")
    in_force = Seen.of(Limit { since: date("2027-03-02"), names: 2 })
    expect master.send(Server.limits.cancel(in_force)) fails e and e.message.contains("after today")
    expect sets_limit(master, "2027-04-11", 1) == 2
  })
}

test "a book that's too full takes no more, until there's room" with scenarios {
  play(() => {
    (master, ann) = (guest_master(), joined("ann"))
    _ = sets_limit(master, "2027-03-02", 1)

    // Nine runs of forty days leave only five or six days of each year.
    ids = List.filled_by(9, i => promised(master, ann, "Soul {i}", 4, 1, days: 40))
    novena = asks(ann, "Edith", 4, 1, days: 9)
    expect accepts(master, novena) fails e and e.message.contains("too full")
    expect seen(ann, novena).value.status is :waiting
    expect bars(master, "2027-04-20") fails e and e.message.contains("too full")
    expect dates_of(ann, ids[0])[0] == "1 April – 10 May 2027"

    _ = sets_limit(master, "2027-03-02", 2)
    _ = accepts(master, novena)
    expect sets_limit(master, "2027-03-02", 1) fails e and e.message.contains("too full")
  })
}

test "neither a guest nor a monk can set a limit" with scenarios {
  play(() => {
    (ann, _) = invited("ann", each(Role.guest, Role.monk))
    expect sets_limit(ann, "2027-05-04", 1) fails e and e.kind is :forbidden
  })
}
