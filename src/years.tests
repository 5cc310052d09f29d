import calls { Seen }
import test_tabs { css }
import server/scenarios
import ../share/anniversary { Anniversary, Days }
import ./book_helpers { Deed, anniversary_of, apply, corrects, narrow_book, promise }
import ./feasts
import ./helpers {
  bars, date, guest_master, joined, mrs_hale, promised, seen, sets_limit, signed_in, skip_to,
  writes_in,
}
import ./histories { Few }
import ./main { play }
import ./requests

// Days either side of New Year 2028.
type Offset = Int where -45 <= it <= 45

fn near_new_year(offset: Offset) -> Date { dates.later(date("2028-01-01"), offset) }

test "days are provisional until each year from their own to their last day's has a feast" (
  own: Offset,
  days: Days,
  feasts: List<Offset>,
) {
  var db = State {}
  barred = feasts[..min(feasts.size, 3)].map(near_new_year)
  for day in barred { db.feasts.put(day, "A feast") }
  (due, today) = (near_new_year(own), "2027-10-01")
  number = promise(edit db, today, due.month, due.day, days: days)

  for shown in of_promise(db, number, date(today)) {
    are_feasts_known =
      [shown.year, shown.dates.last.year].all(year => barred.any(it => it.year == year))
    expect shown.is_provisional == not are_feasts_known
  }
}

test "each year is shown against the date that it had, however often that's corrected" {
  var db = State {}
  db.feasts.put(date("2028-05-14"), "Saint Matthias")
  number = promise(edit db, "2027-03-01", 5, 4)
  corrects(edit db, "2027-05-10", number, 6, 1)
  corrects(edit db, "2027-05-11", number, 5, 14)
  corrects(edit db, "2029-03-01", number, 2, 10)
  corrects(edit db, "2029-03-02", number, 1, 10)
  expect of_promise(db, number, date("2029-03-02"))
      .map(it => "{it.dates.first} {it.moved_because else "-"}")
    == [
      "2027-05-04 -",
      "2028-05-15 14 May is a feast: Saint Matthias",
      "2029-03-02 The date was corrected too late for 10 February 2029",
      "2030-01-10 -",
      "2031-01-10 -",
    ]
}

const date_had_passed = "Its date had passed before its days came free"

// The dates and the reason that Ann's page gives for a promise's first year.
fn first_year_shown(id: Str) -> List<Text> {
  tab = signed_in("ann").open_tab("/names/{id}")
  shown = tab.texts(css(".years li:first-child .dates, .years li:first-child small"))
  tab.close()
  shown
}

test "a guest isn't told of no room, when it was a feast that's since been removed"
    with scenarios, test_tabs {
  play(() => {
    edith = promised(guest_master(), joined("ann"), "Edith", 3, 2, days: 9)
    _ = bars(guest_master(), "2027-03-08")
    master = skip_to("2027-03-04")
    feast = master.send(Server.feasts.of_year(none)).entered[0]
    _ = master.send(Server.feasts.remove(Seen.of(feast)))
    if each(false, true) { _ = skip_to("2027-03-20") }
    expect first_year_shown(edith) == ["5–13 March 2027", "Moved. {date_had_passed}."]
  })
}

test "a guest is told of no room only while another name has it" with scenarios, test_tabs {
  play(() => {
    (office, ann) = (guest_master(), joined("ann"))
    _ = sets_limit(office, "2027-04-01", 1)
    tom = promised(office, ann, "Tom", 5, 6)
    edith = promised(office, ann, "Edith", 5, 4, days: 3)
    no_room: List<Text> = ["7–9 May 2027", "Moved. No room on one of its own days."]
    expect first_year_shown(edith) == no_room

    if each(false, true) {
      master = skip_to("2027-05-05")
      master.send(Server.requests.release(seen(master, tom)))
      expect first_year_shown(edith) == ["6–8 May 2027", "Moved. {date_had_passed}."]
    } else {
      _ = skip_to("2027-05-10")
      expect first_year_shown(edith) == no_room
    }
  })
}

test "a move is put down to its first feast, before any want of room" with scenarios, test_tabs {
  play(() => {
    master = guest_master()
    _ = sets_limit(master, "2027-04-01", 1)
    _ = writes_in(master, mrs_hale, "Tom", 5, 4)
    _ = bars(master, "2027-05-06", name: "Dedication")
    _ = bars(master, "2027-05-05", name: "Founder")
    edith = writes_in(master, mrs_hale, "Edith", 5, 4, days: 3)
    expect master.open_tab("/names/{edith}").texts(css(".years .dates, .years small")) == [
      "7–9 May 2027", "Moved. 5 May is a feast: Founder.",
      "5–7 May 2028", "Moved. No room on one of its own days.",
      "5–7 May 2029", "Moved. No room on one of its own days.",
    ]
  })
}

type Step =
  | accept(days_ahead: Few, days: Few)
  | release(which: Few)
  | correct_date(which: Few, day_of_march: Few)
  | toggle_feast(days_ahead: Few)
  | set_limit(days_ahead: Few, names: Few)
  | wait

type Steps = List<Step> where it.size <= 20

test "whatever is done, a move is given the first reason that's true" (steps: Steps) {
  var db = narrow_book(), today = date("2027-03-01")

  // The first of these has 4 March, and the second is waiting for it.
  for step in [Step.accept(3, 1), :accept(1, 4), :wait] + steps {
    match deed_for(step, today) {
      some(deed) => apply(edit db, deed, today)
      none => today = dates.later(today, 1)
    }

    for number in 1..=db.promises.size() {
      for year in of_promise(db, number, today) {
        expect year.moved_because == true_reason(db, (number, year.year), today)
      }
    }
  }
}

fn deed_for(step: Step, today: Date) -> Deed? {
  match step {
    :accept(ahead, days) => :accept(anniversary_of(dates.later(today, ahead)), days)
    :release(which) => :release(which)
    :correct_date(which, day) => :correct_date(which, Anniversary { month: 3, day })
    :toggle_feast(ahead) => :toggle_feast(dates.later(today, ahead))
    :set_limit(ahead, names) => :set_limit(dates.later(today, ahead), names)
    :wait => none
  }
}

// This counts the other names on each day from their rows.
fn true_reason(db: State, key: RemembranceKey, today: Date) -> Text? {
  kept = db.promise(key.0)
  due = kept.due_in(key.1)
  if db.remembrances.get(key)?.first_day == due { return none }

  if kept.corrections.any(it => it.from_year <= key.1 and due <= it.made_on) {
    return "The date was corrected too late for {dates.long(due)}"
  }

  own_days = due.through(dates.later(due, kept.days - 1))
  if own_days.first_where(day => db.feasts.has(day)) is some(day) {
    return "{dates.day_and_month(day)} is a feast: A feast"
  }

  others = db.remembrances.all().to_list().filter(row => row.0 != key)
  if own_days.any(day => others.count(row => row.1.each_day().has(day)) >= db.limit_on(day)) {
    return if kept.days == 1 { "No room on its own day" } else { "No room on one of its own days" }
  }

  expect due <= today
  date_had_passed
}
