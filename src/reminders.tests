import test_tabs { css }
import server/scenarios { wait }
import ./helpers { asks, bars, dates_of, guest_master, joined, promised, sets_limit, skip_to }
import ./main { play }
import ./house_time

test "the guest master is reminded of what's waiting, until it's done" with scenarios, test_tabs {
  play(() => {
    (master, ann) = (guest_master(), joined("ann"))
    _ = promised(master, ann, "Edith", 5, 4)
    for name in ["Walter", "Agnes"] { _ = asks(ann, name, 5, 4) }
    office = master.open_tab("/")
    expect office.texts(css("nav .count")) == ["2"]
    expect office.texts(css(".alert a"))
      == ["Set the monastery's time zone", "Enter the feasts for 2027"]

    master.send(Server.house_time.set_zone("UTC"))
    _ = bars(master, "2027-12-31")
    for name in ["Walter", "Agnes"] { office.click("Accept {name}") }
    expect office.count(css("nav .count")) == 0 and office.count(css(".alert")) == 0
  })
}

test "the next year's feasts are asked for from October" with scenarios {
  play(() => {
    _ = bars(guest_master(), "2027-12-25")
    wait(213 * 24h)
    expect guest_master().send(Server.reminders.current()).year_without_feasts is none
    wait(24h)
    expect guest_master().send(Server.reminders.current()).year_without_feasts == 2028
  })
}

test "the guest master is warned of a promise that each new year puts off, until there's room"
    with scenarios, test_tabs {
  set_time_limit(2m)
  play(() => {
    // Ten runs of forty days don't fit in a year at one name a day, but this limit starts too late
    // to crowd the years that are written.
    (master, ann) = (guest_master(), joined("ann"))
    ids = List.filled_by(10, i => promised(master, ann, "Soul {i}", 4, 1, days: 40))
    expect sets_limit(master, "2029-06-01", 1) == 0
    warning = css(".alert.danger")

    _ = skip_to("2028-02-29")
    expect dates_of(guest_master(), ids[9])[3] == "27 March – 5 May 2031"
    first_look = guest_master().open_tab("/requests")
    expect first_look.texts(warning).size == 1
    first_look.close()  // or it would try to reconnect for a year

    _ = skip_to("2029-02-28")
    expect dates_of(guest_master(), ids[9])[3] == "26 March – 4 May 2032"
    office = guest_master().open_tab("/requests")
    expect office.has_text(warning, "2 remembrances won't be over within a year")
    office.click("due on 1 April 2030")
    expect office.texts(css("h1")) == ["Soul 9"]

    _ = sets_limit(guest_master(), "2029-06-01", 2)
    expect dates_of(guest_master(), ids[9])[3] == "8 September – 17 October 2030"
    expect guest_master().open_tab("/requests").count(warning) == 0
  })
}

test "a guest's dates are provisional in a year that has no feasts yet" with scenarios, test_tabs {
  play(() => {
    (master, ann) = (guest_master(), joined("ann"))
    _ = promised(master, ann, "Edith", 5, 4)
    _ = bars(master, "2028-01-01")
    expect ann.open_tab("/names").texts(css(".is-provisional .dates"))
      == ["4 May 2027", "4 May 2029"]
  })
}

test "days that fall past New Year are provisional until that year has its feasts"
    with scenarios, test_tabs {
  play(() => {
    (master, ann) = (guest_master(), joined("ann"))
    _ = promised(master, ann, "Edith", 12, 28, days: 9)
    (feast, placed) =
      each(("2027-12-25", "28 December 2027 – 5 January 2028"), ("2027-12-31", "1–9 January 2028"))
    _ = bars(master, feast)
    expect ann.open_tab("/names").texts(css(".is-provisional .dates"))[0] == placed

    _ = bars(master, "2028-02-02")
    expect not ann.open_tab("/names").texts(css(".is-provisional .dates")).has(placed)
  })
}
