import tasks
import test_tabs { BrowserTab, css }
import server/scenarios { TestClient, checkpoint, kill, start, wait }
import ./answers
import ./helpers {
  accepts, asks, bars, date, dates_of, emails_to, guest_master, invited, joined, letters_due,
  listed, marks, mr_okoro, mrs_hale, names_due, posts_all, promised, redates, seen, sets_limit,
  skip_to, writes_in,
}
import ./main { play }
import ./people
import ./reading
import ./register
import ./requests

fn in_each_year(days: Str) -> List<Text> { [2027, 2028, 2029].map(year => "{days} {year}") }

fn moves_of(reader: TestClient, id: Str) -> List<Text> {
  reader.send(Server.requests.one(id)).followed.years.filter_map(year => year.moved_because)
}

fn whole_book(master: TestClient) -> List<requests.Record> {
  master.send(Server.register.entries()).map(it => master.send(Server.requests.one(it.request_id)))
}

test "a corrected promise keeps its number and its words, and is read on its new date"
    with scenarios {
  play(() => {
    (master, (monk, _)) = (guest_master(), invited("bede", :monk))
    walter = writes_in(master, mrs_hale, "Walter", 5, 4, days: 3)
    redates(master, walter, 5, 14)
    kill()
    start([])

    expect master.send(Server.register.entries()).map(it => {
      "{it.number} {it.name} {it.asked_by} {it.date.day}/{it.date.month} {it.days} {it.standing.name}"
    }) == ["1 Walter Mrs Hale 14/5 3 on_its_date"]

    expect dates_of(master, walter) == in_each_year("14–16 May")
      and moves_of(master, walter).is_empty()
    expect listed(monk, date("2027-05-04")).is_empty()
    expect listed(monk, date("2027-05-15")) == ["Walter, 2 of 3"]
  })
}

// Edith and Tom share 4 May, and Joan has 1 June. Everyone has been told.
fn three_promises(master: TestClient) -> (Text, Text, Text) {
  _ = sets_limit(master, "2027-04-01", 1)
  edith = promised(master, joined("ann"), "Edith", 5, 4)
  tom = promised(master, joined("bo"), "Tom", 5, 4)
  joan = writes_in(master, mrs_hale, "Joan", 6, 1)
  wait(1h)
  posts_all(master)
  (edith, tom, joan)
}

test "later promises give way to a corrected one or take its room, and all of them hear"
    with scenarios {
  play(() => {
    master = guest_master()
    (edith, tom, joan) = three_promises(master)
    since = checkpoint()
    redates(master, edith, 6, 1)
    expect [edith, tom, joan].map(id => dates_of(master, id))
      == ["1 June", "4 May", "2 June"].map(in_each_year)
    expect names_due(master) == ["Mrs Hale"]

    wait(14m)
    expect emails_to("ann", since).is_empty() and emails_to("bo", since).is_empty()
    wait(1h)
    for (guest, day) in [("ann", "1 June"), ("bo", "4 May")] {
      [email] = emails_to(guest, since) else panic("there should be one email")
      expect email.lines()[1..4].map(it => Text(it)) == in_each_year("- {day}")
      expect not email.contains("Edith") and not email.contains("Tom")
    }
  })
}

test "a corrected promise gives way to earlier ones, and its own date changes nothing"
    with scenarios {
  play(() => {
    master = guest_master()
    (edith, tom, joan) = three_promises(master)
    since = checkpoint()
    redates(master, joan, 5, 4)
    expect [edith, tom, joan].map(id => dates_of(master, id))
      == ["4 May", "5 May", "6 May"].map(in_each_year)
    expect moves_of(master, joan) == List.filled(3, Text("No room on its own day"))
    expect names_due(master) == ["Mrs Hale"]

    before = whole_book(master)
    redates(master, edith, 5, 4)
    expect whole_book(master) == before
    wait(1h)
    expect emails_to("ann", since).is_empty() and emails_to("bo", since).is_empty()
  })
}

test "nobody hears of a correction that leaves their days alone, and it stops no marking"
    with scenarios {
  play(() => {
    master = guest_master()
    (_, tom, joan) = three_promises(master)
    redates(master, joan, 5, 4)
    (since, shown) = (checkpoint(), letters_due(master))
    redates(master, tom, 5, 5)
    redates(master, joan, 5, 6)
    expect moves_of(master, tom).is_empty() and moves_of(master, joan).is_empty()
    expect marks(master, shown).is_empty()
    redates(master, joan, 5, 5)
    wait(1h)
    expect names_due(master).is_empty() and emails_to("bo", since).is_empty()
  })
}

test "a correction can't repeat a name of the same guest or correspondent" with scenarios {
  play(() => {
    (master, ann) = (guest_master(), joined("ann"))
    first = writes_in(master, mrs_hale, "Walter", 5, 4)
    second = writes_in(master, mrs_hale, "walter", 5, 14)
    okoros = writes_in(master, mr_okoro, "Walter", 5, 14)
    edith = promised(master, ann, "Edith", 5, 4)
    waiting = asks(ann, "Edith", 6, 1)
    before = whole_book(master)
    expect redates(master, second, 5, 4) fails e
      and e.message.starts_with("Mrs Hale already has that name")
    expect redates(master, edith, 6, 1) fails e
      and e.message.starts_with("ann already has that name")
    expect whole_book(master) == before
    redates(master, okoros, 5, 4)

    // What's released or declined doesn't count, and nor do the guest master's own requests.
    master.send(Server.requests.release(seen(master, first)))
    master.send(Server.answers.decline(seen(master, waiting), ""))
    _ = asks(master, "Edith", 6, 1)
    redates(master, second, 5, 4)
    redates(master, edith, 6, 1)
    expect [okoros, second, edith].map(id => dates_of(master, id))
      == ["4 May", "4 May", "1 June"].map(in_each_year)

    // The guest's own asking goes by the new date.
    expect asks(ann, "Edith", 6, 1) fails _
    _ = asks(ann, "Edith", 5, 4)
  })
}

test "a date can be corrected to 29 February" with scenarios {
  play(() => {
    master = guest_master()
    ada = writes_in(master, mrs_hale, "Ada", 2, 10)
    redates(master, ada, 2, 29)
    expect dates_of(master, ada) == ["29 February 2028", "28 February 2029"]
  })
}

test "a correction is refused if it leaves the book too full" with scenarios {
  play(() => {
    master = guest_master()
    _ = sets_limit(master, "2027-03-02", 1)
    ada = writes_in(master, mrs_hale, "Ada", 3, 2)
    nine = List.filled_by(9, i => writes_in(master, mrs_hale, "Soul {i}", 3, 2, days: 40))
    before = whole_book(master)
    expect redates(master, ada, 4, 1) fails e and e.message.starts_with("The book is too full")
    expect whole_book(master) == before

    redates(master, ada, 4, 11)
    expect dates_of(master, nine[0])[0] == "2 March – 10 April 2027"
    expect dates_of(master, ada)[0] == "11 April 2027"
    expect whole_book(master)[2..].map(it => it.followed.years[0])
      == before[2..].map(it => it.followed.years[0])
  })
}

test "only a current guest master corrects a date" with scenarios {
  play(() => {
    (master, ann, (former, formers_id)) =
      (guest_master(), joined("ann"), invited("cy", :guest_master))
    edith = promised(master, ann, "Edith", 5, 4)
    master.send(Server.people.set_role(formers_id, :guest))
    for other in [ann, joined("bo"), invited("bede", :monk).0, former] {
      expect other.send(Server.redating.correct(edith, 0, Anniversary {
        month: 5,
        day: 14,
      })) fails e and e.kind is :forbidden
    }

    expect dates_of(ann, edith) == in_each_year("4 May")
  })
}

test "only a promise that's being kept has its date corrected" with scenarios {
  play(() => {
    (master, ann) = (guest_master(), joined("ann"))
    (waiting, declined) = (asks(ann, "Edith", 5, 4), asks(ann, "Rex", 5, 4))
    released = promised(master, ann, "Tom", 5, 4)
    master.send(Server.answers.decline(seen(master, declined), ""))
    ann.send(Server.requests.release(seen(ann, released)))
    (before, day) = (ann.send(Server.requests.mine()), each(4, 14))
    for id in [waiting, declined] {
      expect redates(master, id, 5, day) fails e and e.message.contains("hasn't been accepted")
    }

    expect redates(master, released, 5, day) fails e and e.message.contains("has been released")
    expect ann.send(Server.requests.mine()) == before
  })
}

test "an old form is refused once the date has been corrected, even if it was put back"
    with scenarios {
  play(() => {
    master = guest_master()
    edith = promised(master, joined("ann"), "Edith", 5, 4)
    redates(master, edith, 5, 14)
    day = each(4, 14)
    redates(master, edith, 5, day)
    expect master.send(Server.redating.correct(edith, 0, Anniversary { month: 5, day: 24 })) fails e
      and e.message.contains("has changed since you opened this form, and is now {day} May")
    expect dates_of(master, edith) == in_each_year("{day} May")
  })
}

test "of two corrections at once, one is saved and the other is refused" with scenarios {
  play(() => {
    masters = [guest_master(), invited("bo", :guest_master).0]
    walter = writes_in(masters[0], mrs_hale, "Walter", 5, 4)
    simulate(only: [], () => {
      saved = tasks.map_index(2, i => {
        masters[i].send(Server.redating.correct(walter, 0, Anniversary {
          month: 6,
          day: i + 1,
        })) catch e {
          expect e.message.contains("has changed")
          return 0
        }

        i + 1
      })

      expect saved.count(day => day > 0) == 1
      expect dates_of(masters[0], walter) == in_each_year("{saved.sum()} June")
    })
  })
}

test "a correction leaves the days that have begun, and the lists don't call them moved"
    with scenarios {
  play(() => {
    walter = writes_in(guest_master(), mrs_hale, "Walter", 5, 4, days: 3)
    master = skip_to(each("2027-05-04", "2027-05-10"))
    lines = master.send(Server.reading.list(date("2027-05-05"))).lines
    (month, name) = each((2, "February"), (5, "May"))
    redates(master, walter, month, 14)
    expect dates_of(master, walter) == ["4–6 May 2027", "14–16 {name} 2028", "14–16 {name} 2029"]
    expect moves_of(master, walter).is_empty()
    expect lines.size == 1 and master.send(Server.reading.list(date("2027-05-05"))).lines == lines
    expect dates_of(skip_to("2028-01-02"), walter)[3] == "14–16 {name} 2030"
  })
}

test "a guest's promise starts from the day it was accepted, and not the day it was asked for"
    with scenarios {
  play(() => {
    since = checkpoint()
    edith = asks(joined("ann"), "Edith", 5, 4)
    master = skip_to("2027-04-01")
    _ = accepts(master, edith)
    redates(master, edith, 3, 15)
    wait(1h)
    expect dates_of(master, edith) == ["15 March 2028", "15 March 2029"]
    emails = emails_to("ann", since)
    expect emails[emails.size - 1].lines()[1..4] == ["- 15 March 2028", "- 15 March 2029", ""]
  })
}

test "a date that's corrected by mistake and put back loses no year" with scenarios {
  play(() => {
    _ = bars(guest_master(), "2027-05-06")
    edith = promised(guest_master(), joined("ann"), "Edith", 5, 4, days: 3)
    master = skip_to("2027-05-05")
    redates(master, edith, 2, 4)
    expect dates_of(master, edith) == ["4–6 February 2028", "4–6 February 2029"]
    redates(master, edith, 5, 4)
    expect dates_of(master, edith) == ["7–9 May 2027", "4–6 May 2028", "4–6 May 2029"]
    expect listed(master, date("2027-05-07")) == ["Edith, 1 of 3"]
  })
}

test "a year that was missed through a wrong date is made up, unless the promise has begun"
    with scenarios {
  play(() => {
    walter = writes_in(guest_master(), mrs_hale, "Walter", 12, 1)
    joan = writes_in(guest_master(), mrs_hale, "Joan", 2, 10)
    rex = writes_in(guest_master(), mrs_hale, "Rex", 5, 4)
    master = skip_to("2027-06-01")
    redates(master, walter, 2, 5)
    redates(master, walter, 5, 2)
    redates(master, joan, 5, 2)
    for id in [walter, joan] {
      expect dates_of(master, id) == ["2 June 2027", "2 May 2028", "2 May 2029"]
    }

    redates(master, rex, 2, 5)
    redates(master, rex, 7, 2)
    expect dates_of(master, rex) == ["4 May 2027", "2 July 2028", "2 July 2029"]
  })
}

fn saves_date(tab: BrowserTab, day: Str, month: Str) {
  tab.type("Day", day)
  tab.type("Month", month)
  tab.click("Save")
}

test "the guest master corrects a date on its page, and the book shows it"
    with scenarios, test_tabs {
  play(() => {
    master = guest_master()
    walter = writes_in(master, mrs_hale, "Walter", 5, 4, days: 3)
    _ = writes_in(master, mrs_hale, "walter", 6, 1)
    office = master.open_tab("/names/{walter}")
    office.click("Correct the date")
    expect office.value("Day") == "4" and office.value("Month") == "5"
    saves_date(office, "31", "June")
    expect office.screen().contains("That month doesn't have so many days.")
    saves_date(office, "1", "June")
    expect office.screen().contains("Mrs Hale already has that name on that date")
    saves_date(office, "14", "May")
    expect office.count(css("dialog form")) == 0
      and office.is_visible("Each year for 3 days from 14 May")
    expect office.texts(css(".years .dates")) == in_each_year("14–16 May")
    expect office.count(css(".years .moved")) == 0

    office.click("Correct the date")
    expect office.value("Day") == "14"
    office.click("Save")
    expect office.count(css("dialog form")) == 0
    office.visit("/book")
    expect office.texts(css("tbody tr:first-child td"))[..4]
      == ["Walter", "1", "Mrs Hale", "14 May"]
  })
}

test "correcting a date is offered only to a guest master, for a promise that's being kept"
    with scenarios, test_tabs {
  play(() => {
    (master, ann) = (guest_master(), joined("ann"))
    (edith, rex) = (promised(master, ann, "Edith", 5, 4), asks(ann, "Rex", 5, 4))
    expect master.open_tab("/names/{edith}").is_visible("Correct the date")
    expect not ann.open_tab("/names/{edith}").is_visible("Correct the date")
    expect not master.open_tab("/names/{rex}").is_visible("Correct the date")
    master.send(Server.requests.release(seen(master, edith)))
    master.send(Server.answers.decline(seen(master, rex), ""))
    for id in [edith, rex] {
      expect not master.open_tab("/names/{id}").is_visible("Correct the date")
    }
  })
}

test "the second of two open forms is refused, until it's opened again" with scenarios, test_tabs {
  play(() => {
    (master, (other, _)) = (guest_master(), invited("cy", :guest_master))
    edith = promised(master, joined("ann"), "Edith", 5, 4)
    (first, second) = (master.open_tab("/names/{edith}"), other.open_tab("/names/{edith}"))
    first.click("Correct the date")
    second.click("Correct the date")
    saves_date(first, "14", "May")
    wait(each(0s, 1m))
    for _ in 0..2 {
      saves_date(second, "24", "May")
      expect second.screen()
        .contains("The date has changed since you opened this form, and is now 14 May.")
    }

    expect dates_of(master, edith) == in_each_year("14 May")
    second.click("Cancel")
    second.click("Correct the date")
    expect second.value("Day") == "14"
    saves_date(second, "24", "May")
    expect dates_of(master, edith) == in_each_year("24 May")
  })
}

test "a letter gives the promise's own date, and is due only while its days are wrong"
    with scenarios, test_tabs {
  play(() => {
    master = guest_master()
    _ = bars(master, "2027-05-06")
    walter = writes_in(master, mrs_hale, "Walter", 5, 4, days: 3)
    expect master.open_tab("/letters").texts(css(".promise p, .promise li")) == [
      "Each year for 3 days from 4 May",
      "7–9 May 2027",
      "4–6 May 2028 provisional",
      "4–6 May 2029 provisional",
    ]
    posts_all(master)
    expect names_due(master).is_empty()

    redates(master, walter, 5, 14)
    office = master.open_tab("/letters")
    office.set_printing(true)
    expect office.texts(css(".promise h3, .promise p"))
      == ["Walter", "Each year for 3 days from 14 May"]
    redates(master, walter, 5, 4)
    expect names_due(master).is_empty()
  })
}
