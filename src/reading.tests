import test_tabs { css }
import server/scenarios { wait }
import ../share/anniversary { Anniversary }
import ../share/wording { Wording }
import ./helpers {
  accepts, asks, date, guest_master, invited, joined, listed, promised, seen, sets_limit, today_at,
}
import ./histories { History, act, begin, reader_of }
import ./main { play }
import ./requests

test "a monk reads each day's names by intention, in the order of acceptance"
    with scenarios, test_tabs {
  play(() => {
    (master, ann) = (guest_master(), joined("ann"))
    edith = asks(ann, "Edith", 3, 3)
    wording = Wording { name: "Siobhán", said_as: "shiv-AWN", intention: :sick, note: "My aunt" }
    _ = accepts(master, ann.send(Server.requests.ask(wording, Anniversary { month: 3, day: 2 }, 3)))
    _ = promised(master, ann, "Walter", 3, 3)
    _ = accepts(master, edith)
    _ = asks(ann, "Not yet accepted", 3, 3)

    tab = invited("bede", :monk).0.open_tab("/")
    expect tab.is_visible("Monday, today") and tab.is_visible("There are no names for this day.")
    tab.click("3 March: 3 of 12")
    expect tab.texts(css(".leaf h3")) == ["For the departed", "For the sick"]
    expect tab.texts(css(".leaf .name")) == ["Walter", "Edith", "Siobhán"]
    expect tab.texts(css(".leaf li small")) == ["say “shiv-AWN” · day 2 of 3"]
    expect tab.texts(css(".day b")) == ["28", "1", "2", "3", "4", "5", "6"]

    tab.click("Day after")
    expect tab.texts(css(".leaf li small")) == ["say “shiv-AWN” · day 3 of 3"]
    tab.click("Day after")
    expect tab.is_visible("5 March 2027") and tab.count(css(".leaf .name")) == 0
  })
}

test "a list that's left open turns to the new day at midnight" with scenarios, test_tabs {
  play(() => {
    _ = promised(guest_master(), joined("ann"), "Edith", 3, 2)
    (monk, _) = invited("bede", :monk)
    wait(14h + 55m)
    tab = monk.open_tab("/reading")
    expect tab.is_visible("Monday, today")
    wait(6m)
    expect tab.is_visible("Tuesday, today") and tab.texts(css(".leaf .name")) == ["Edith"]
  })
}

test "the calendar counts each day's names, and marks the full ones" with scenarios, test_tabs {
  play(() => {
    (master, ann) = (guest_master(), joined("ann"))
    _ = promised(master, ann, "Edith", 3, 31, days: 3)
    for number in 1..=13 { _ = promised(master, ann, "Soul {number}", 4, 1) }

    tab = invited("bede", :monk).0.open_tab("/calendar")
    expect tab.texts(css(".day small")) == ["1 of 12"] and tab.texts(css(".today b")) == ["1"]
    tab.click("Month before")
    expect tab.is_visible("February 2027") and tab.count(css(".day")) == 28

    tab.click("April")
    expect tab.count(css(".blank")) == 4  // The month begins on a Thursday.
    expect tab.texts(css(".day small")) == ["12 of 12", "3 of 12"]
    expect tab.texts(css(".day.full b")) == ["1"]
    tab.click("2 April: 3 of 12")
    expect tab.texts(css(".leaf li small"))
      == ["day 3 of 3", "moved from 1 April", "moved from 1 April"]
  })
}

test "a year that isn't written yet says so, and the calendar's ends are refused"
    with scenarios, test_tabs {
  play(() => {
    (monk, _) = invited("bede", :monk)
    tab = monk.open_tab("/reading?day=2029-12-31")
    expect tab.is_visible("There are no names for this day.")
    tab.click("Day after")
    expect tab.is_visible("The book hasn't been written for 2030 yet.")
    for end in ["0000-01-01", "9999-12-31"] {
      expect monk.send(Server.reading.list(date(end))) fails e and e.kind is :not_found
    }
  })
}

test "a guest can't see the reading list or the calendar" with scenarios, test_tabs {
  play(() => {
    ann = joined("ann")
    expect ann.open_tab("/reading").is_visible("The reading list is only for the community.")
    expect ann.send(Server.reading.month(none)) fails e and e.kind is :forbidden
  })
}

test "a released promise stays on the lists for the days that had begun" with scenarios, test_tabs {
  play(() => {
    (master, (monk, _)) = (guest_master(), invited("bede", :monk))
    id = promised(master, joined("ann"), "Edith", 3, 2, days: 3)
    wait(48h)
    master.send(Server.requests.release(seen(master, id)))
    wait(each(0h, 48h))
    expect [2, 3, 4, 5].map(day => listed(monk, date("2027-03-0{day}")).join("; "))
      == ["Edith, 1 of 3", "Edith, 2 of 3", "Edith, 3 of 3", ""]
    expect monk.open_tab("/reading?day=2027-03-02").texts(css(".leaf .name")) == ["Edith"]
  })
}

test "a list has every name, when the limit is above the usual one" with scenarios, test_tabs {
  play(() => {
    (master, ann) = (guest_master(), joined("ann"))
    _ = sets_limit(master, "2027-04-01", 14)
    names = List.filled_by(15, i => "Soul {i + 1}")
    for name in names { _ = promised(master, ann, name, 5, 4) }

    tab = invited("bede", :monk).0.open_tab("/reading?day=2027-05-04")
    expect tab.texts(css(".leaf .name")) == names[..14]
    tab.click("Day after")
    expect tab.texts(css(".leaf .name")) == ["Soul 15"]
  })
}

test "whatever is done, each day's list has exactly the names whose guests are shown that day" (
  history: History,
) with scenarios {
  set_time_limit(3m)
  play(() => {
    var promises = begin(history.first)
    for action in history.actions { act(edit promises, action) }

    var shown = Map<Date, List<Text>>()
    for made in promises {
      followed = reader_of(made).send(Server.requests.one(made.id)).followed
      for year in followed.years {
        days = year.dates.first.through(year.dates.last)
        for i, day in days {
          shown.get_or_insert(day, []).push("{followed.asked.wording.name}, {i + 1} of {days.size}")
        }
      }
    }

    master = guest_master()

    // A name could be left behind on a day that no guest is shown any longer.
    for year in 2027..=today_at(master).year + 1 {
      for day in 1..=15 { _ = shown.get_or_insert(Date { year, month: 3, day }, []) }
    }

    for day, names in shown { expect listed(master, day) == names }
  })
}
