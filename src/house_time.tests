import test_tabs { css }
import server/scenarios { kill, start, wait }
import ./helpers { bars, dates_of, guest_master, invited, joined, promised, signed_in }
import ./main { play }
import ./reading

test "the day turns at the monastery's midnight" with scenarios, test_tabs {
  play(() => {
    master = guest_master()
    office = master.open_tab("/settings")
    office.type("The monastery's zone", "auckl")
    office.click(css("[role=option]", text: "Pacific/Auckland"))
    office.click("Set the zone")
    expect office.is_visible("Each day begins at midnight in this zone: Pacific/Auckland.")
    office.close()

    // Auckland is thirteen hours ahead, so it's ten at night there.
    wait(1h + 55m)
    expect "{master.send(Server.reading.list(none)).today}" == "2027-03-01"
    wait(10m)
    expect "{master.send(Server.reading.list(none)).today}" == "2027-03-02"
  })
}

test "a zone where it's still yesterday doesn't reopen today's list" with scenarios {
  play(() => {
    master = guest_master()
    master.send(Server.house_time.set_zone("Pacific/Honolulu"))
    expect bars(master, "2027-03-01") fails e and e.message.contains("after today")
  })
}

test "a zone has to exist, and a monk can't set it" with scenarios {
  play(() => {
    expect guest_master().send(Server.house_time.set_zone("Narnia")) fails e and e.kind is :invalid
    (monk, _) = invited("bede", :monk)
    expect monk.send(Server.house_time.set_zone("Europe/Rome")) fails e and e.kind is :forbidden
  })
}

test "each New Year adds a year, even if the server was off, and keeps what was read"
    with scenarios {
  set_time_limit(2m)
  play(() => {
    id = promised(guest_master(), joined("ann"), "Edith", 12, 31, days: 2)
    is_off = each(false, true)
    if is_off { kill() }
    wait(307 * 24h)
    if is_off { start([]) }
    wait(1m)

    expect dates_of(signed_in("ann"), id) == [
      "31 December 2027 – 1 January 2028",
      "31 December 2028 – 1 January 2029",
      "31 December 2029 – 1 January 2030",
      "31 December 2030 – 1 January 2031",
    ]
  })
}
