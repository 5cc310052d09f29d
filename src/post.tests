import calls { Edit, Seen }
import tasks
import test_tabs { css }
import server/scenarios { TestClient, wait }
import ../share/wording { Wording }
import ./correspondents
import ./feasts
import ./helpers {
  bars, confirms, correspondent_id, date, four_lines, guest_master, invited, letters_due, marks,
  mr_okoro, mrs_hale, names_due, posts_all, renames, seen, skip_to, today_at, writes_in,
}
import ./histories { Action, Wish, act, begin }
import ./main { play }
import ./register
import ./reminders
import ./requests

// A line for each promise, in which a provisional date has a question mark.
fn in_words(shown: Letter) -> List<Text> {
  shown.items.map(item => {
    days =
      item.remembrances.map(it => "{it.span.in_words()}{if it.is_provisional { "?" } else { "" }}")
    "{item.name}{if item.is_released { " (released)" } else { "" }}: {days.join(", ")}"
  })
}

test "a letter is due until it's posted, and again only while it gives a wrong day" with scenarios {
  play(() => {
    master = guest_master()
    walter = writes_in(master, mrs_hale, "Walter", 5, 4)
    [first] = letters_due(master) else panic("there should be one letter")
    expect first.to == mrs_hale and first.dated == date("2027-03-01")
    expect in_words(first) == ["Walter: 4 May 2027?, 4 May 2028?, 4 May 2029?"]

    posts_all(master)
    renames(master, walter, "Walther")
    moved = Correspondent { ..mrs_hale, address: "9 High Street" }
    _ = master.send(
      Server.correspondents.correct(correspondent_id(master, mrs_hale), Edit.of(mrs_hale, moved))
    )
    _ = bars(master, "2027-12-25")
    expect names_due(master).is_empty()

    _ = bars(master, "2028-05-04")
    expect letters_due(master).map(in_words) == [["Walther: 4 May 2027, 5 May 2028, 4 May 2029?"]]
    _ = master.send(
      Server.feasts.remove(Seen.of(master.send(Server.feasts.of_year(2028)).entered[0]))
    )
    expect names_due(master).is_empty()
  })
}

test "a paste makes each of its correspondents due one letter, in the book's order" with scenarios {
  play(() => {
    master = guest_master()
    _ = confirms(master, four_lines)
    expect names_due(master) == ["Mrs Hale", "Mr Okoro"]
    expect letters_due(master)[0].items.map(it => it.name) == ["Walter", "Joan"]
  })
}

test "a letter is due again once its last year has been read" with scenarios {
  play(() => {
    _ = writes_in(guest_master(), mrs_hale, "Walter", 5, 4)
    posts_all(guest_master())
    for day in ["2028-01-02", "2029-05-03"] { expect names_due(skip_to(day)).is_empty() }
    expect letters_due(skip_to("2029-05-04")).map(in_words)
      == [["Walter: 4 May 2029, 4 May 2030?, 4 May 2031?"]]
  })
}

test "a release makes a last letter due" with scenarios {
  play(() => {
    (days, day, unfinished) = each((1, "2027-06-01", ""), (3, "2027-05-05", "4–6 May 2027"))
    walter = writes_in(guest_master(), mrs_hale, "Walter", 5, 4, days: days)
    posts_all(guest_master())
    master = skip_to(day)
    master.send(Server.requests.release(seen(master, walter)))
    expect letters_due(master).map(in_words) == [["Walter (released): {unfinished}"]]
    posts_all(master)
    expect names_due(master).is_empty()
    for later in ["2028-01-02", "2029-05-04", "2031-01-01"] {
      expect names_due(skip_to(later)).is_empty()
    }
  })
}

test "a release is due a letter though no wrong day was given, unless the promise was never mentioned"
    with scenarios {
  play(() => {
    walter = writes_in(guest_master(), mrs_hale, "Walter", 5, 4)
    was_posted = each(true, false)
    if was_posted { posts_all(guest_master()) }
    master = skip_to("2029-06-01")
    master.send(Server.requests.release(seen(master, walter)))
    expect names_due(master).size == if was_posted { 1 } else { 0 }
  })
}

test "a letter isn't marked if a promise has been added, released or moved since it was shown"
    with scenarios {
  play(() => {
    master = guest_master()
    walter = writes_in(master, mrs_hale, "Walter", 5, 4)
    _ = writes_in(master, mrs_hale, "Joan", 7, 4)
    _ = writes_in(master, mr_okoro, "Ada", 6, 1)
    shown = letters_due(master)
    match each(0..4) {
      0 => _ = bars(master, "2027-05-04")
      1 => _ = bars(master, "2029-07-04")
      2 => _ = writes_in(master, mrs_hale, "Rex", 5, 4)
      else => master.send(Server.requests.release(seen(master, walter)))
    }

    expect marks(master, shown) == [correspondent_id(master, mrs_hale)]
    expect names_due(master) == ["Mrs Hale"]
  })
}

test "a letter is still marked after a correction, or once one of its days has passed"
    with scenarios {
  play(() => {
    walter = writes_in(guest_master(), mrs_hale, "Walter", 3, 2)
    shown = letters_due(guest_master())
    master = skip_to("2027-03-03")
    renames(master, walter, "Walther")
    expect marks(master, shown).is_empty() and names_due(master).is_empty()
  })
}

test "the guest master is told of the letters, reads them and marks one" with scenarios, test_tabs {
  play(() => {
    master = guest_master()
    expect master.open_tab("/letters").is_visible("No letters are due.")
    wording = Wording { name: "Walter", intention: :departed, note: "Her husband" }
    _ = master.send(
      Server.correspondents.write_in(:typed(mrs_hale), wording, Anniversary { month: 5, day: 4 }, 3)
    )
    master.send(Server.requests.release(seen(master, writes_in(master, mrs_hale, "Joan", 4, 1))))
    _ = writes_in(master, mr_okoro, "Ada", 6, 1)
    _ = bars(master, "2027-12-25")

    office = master.open_tab("/")
    expect office.screen().contains("2 correspondents are due a letter.")
    office.click("Print the letters")
    expect office.texts(css(".letters h2")) == ["Mrs Hale", "Mr Okoro"]
    expect office.texts(css(".letter > p"))[..2] == ["Mrs Hale 2 Mill Lane", "1 March 2027"]
    expect office.texts(css(".promise h3")) == ["Walter", "Joan", "Ada"]
    expect office.texts(css(".promise li"))[..4]
      == ["4–6 May 2027", "4–6 May 2028 provisional", "4–6 May 2029 provisional", "1 June 2027"]
    expect office.texts(css(".promise p")) == [
      "Each year for 3 days from 4 May",
      "Released. This name will no longer be read each year.",
      "Each year on 1 June",
    ]
    expect not office.received_text().contains("Her husband")

    office.click("Mark the letter to Mrs Hale as posted")
    office.click(css("dialog button", text: "Mark as posted"))
    expect office.texts(css(".letters h2")) == ["Mr Okoro"] and office.count(css(".alert")) == 0
    office.visit("/requests")
    expect office.screen().contains("1 correspondent is due a letter.")
  })
}

test "the screen marks the letters as they were shown, and says which has changed"
    with scenarios, test_tabs {
  play(() => {
    (master, (other, _)) = (guest_master(), invited("bo", :guest_master))
    _ = writes_in(master, mrs_hale, "Walter", 5, 4)
    _ = writes_in(master, mr_okoro, "Ada", 6, 1)
    office = master.open_tab("/letters")
    _ = bars(other, "2027-05-04")
    _ = writes_in(other, Correspondent { name: "Miss Late" }, "Rex", 7, 1)
    wait(1m)
    expect office.texts(css(".letter li"))[0] == "4 May 2027 provisional"

    office.click("Mark all as posted")
    office.click(css("dialog button", text: "Mark as posted"))
    expect names_due(master) == ["Mrs Hale", "Miss Late"]
    expect office.texts(css(".alert.danger")) == [
      "The letter to Mrs Hale (2 Mill Lane) has changed since it was shown, so it isn't marked. Don't post the old one.",
    ]
    expect office.texts(css(".letters h2")) == ["Mrs Hale"]
    expect office.texts(css(".letter li"))[0] == "5 May 2027"

    office.click("Show the latest")
    expect office.texts(css(".letters h2")) == ["Mrs Hale", "Miss Late"]
    office.click("Mark all as posted")
    office.click(css("dialog button", text: "Mark as posted"))
    expect office.is_visible("No letters are due.") and names_due(master).is_empty()
  })
}

test "letters are printed singly or all together" with scenarios, test_tabs {
  play(() => {
    master = guest_master()
    _ = confirms(master, four_lines)
    office = master.open_tab("/letters")
    office.click("Print the letter to Mr Okoro")
    office.set_printing(true)
    expect office.texts(css(".address")) == ["Mr Okoro"]
    expect not office.is_visible("Sign out") and not office.is_visible("Print all")
    office.set_printing(false)
    office.click("Print all")
    office.set_printing(true)
    expect office.texts(css(".address")) == ["Mrs Hale 2 Mill Lane", "Mr Okoro"]
  })
}

test "a feast that races with the marking leaves the letter due, whichever is first"
    with scenarios {
  play(() => {
    (master, (other, _)) = (guest_master(), invited("bo", :guest_master))
    _ = writes_in(master, mrs_hale, "Walter", 5, 4)
    shown = letters_due(master)
    simulate(only: [], () => {
      _ = tasks.map_index(2, i => if i == 0 {
        marks(master, shown).size
      } else {
        bars(other, "2027-05-04")
      })
    })

    expect letters_due(master).map(in_words) == [["Walter: 5 May 2027, 4 May 2028?, 4 May 2029?"]]
  })
}

// What the guest master does about the letters, after each action.
type Posting = nothing_yet | look | mark_what_was_seen | post_everything
type Steps = List<(Action, Posting)> where it.size <= 14

// A promise as its own page gives it, with every day on which it's read.
data Standing { id: Text, asked_by: Text, is_released: Bool, days: List<Date> }

fn standings(master: TestClient) -> List<Standing> {
  master.send(Server.register.entries()).map(entry => {
    followed = master.send(Server.requests.one(entry.request_id)).followed
    Standing {
      id: entry.request_id,
      asked_by: entry.asked_by,
      is_released: followed.asked.status is :released,
      days: followed.years.flat_map(year => year.dates.first.through(year.dates.last)),
    }
  })
}

// The rule in NOTES.md, for a correspondent who holds a letter that was written from `told`.
fn model_is_due(told: [Standing], now: [Standing], today: Date) -> Bool {
  now.any(promise => {
    said = told.first_where(it => it.id == promise.id)
    given = said?.days else []
    given.any(day => day > today and not promise.days.has(day))
      or (promise.days.sorted().first_where(day => day > today) is some(next)
        and not given.has(next))
      or (said?.is_released == false and promise.is_released)
  })
}

// `held` has what each correspondent's last letter was written from.
fn check_due(master: TestClient, held: Map<Text, List<Standing>>, now: [Standing]) {
  today = today_at(master)
  due = [mrs_hale, mr_okoro].map(who => Text(who.name)).filter(name => {
    model_is_due(held.get(name) else [], now.filter(it => it.asked_by == name), today)
  })

  expect names_due(master) == due
  expect master.send(Server.reminders.current()).letters_due == due.size
}

test "whatever is done, those who are listed as due are those whom the rule names" (steps: Steps)
    with scenarios {
  set_time_limit(3m)
  play(() => {
    var promises = begin([(:ann, Wish { days_ahead: 2, days: 1 })])
    walter = Action.write_in(true, Wish { days_ahead: 2, days: 2 })

    var held = Map<Text, List<Standing>>(), letters = List<Letter>(), when_seen = List<Standing>()
    for (action, posting) in [(walter, Posting.post_everything)] + steps {
      act(edit promises, action)
      master = guest_master()
      now = standings(master)
      check_due(master, held, now)

      if posting is :look | :post_everything { (letters, when_seen) = (letters_due(master), now) }

      if posting is :mark_what_was_seen | :post_everything {
        changed = marks(master, letters)
        for shown in letters {
          told = when_seen.filter(it => it.asked_by == shown.to.name)
          is_same = told == now.filter(it => it.asked_by == shown.to.name)
          expect changed.has(shown.correspondent_id) == not is_same
          if is_same { held[shown.to.name] = told }
        }

        check_due(master, held, now)
      }
    }
  })
}
