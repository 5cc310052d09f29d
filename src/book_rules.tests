// These break each rule on purpose, and then check that book.stet never does.
import ../share/anniversary { Anniversary }
import ./book { date, narrow_book, promise }

fn broken_rule(before: State, after: State, today: Date) -> Text {
  var tx = saved_state.fake_tx("gm", today.start_of_day())
  check_change(before, after, edit tx)
  tx.broken_rule?.text() else ""
}

// Promise 1 is for three days from 4 May, and promise 2 has moved from 5 May to the 7th.
fn sample() -> State {
  var db = narrow_book()
  _ = promise(edit db, "2027-03-01", 5, 4, days: 3)
  _ = promise(edit db, "2027-03-01", 5, 5)
  db
}

fn edited(make_edit: fn(edit State)) -> State {
  var db = sample()
  make_edit(edit db)
  db
}

fn put(edit db: State, number: Int, first_day: Str, days: Int = 1, year: Int = 2027) {
  db.remembrances.put((number, year), Remembrance { first_day: date(first_day), days })
}

fn broken_by(today: Str, make_edit: fn(edit State)) -> Text {
  before = sample()
  var after = copy before
  make_edit(edit after)
  broken_rule(before, after, date(today))
}

test "a year can't be dropped, added, cut short or read early" {
  expect is_each_year_placed(sample())
  expect not is_each_year_placed(edited(db => db.remembrances.remove((2, 2028))))
  expect not is_each_year_placed(edited(db => put(edit db, 2, "2030-05-07", year: 2030)))
  expect not is_each_year_placed(edited(db => put(edit db, 1, "2027-05-04", days: 2)))
  expect not is_each_year_placed(edited(db => put(edit db, 2, "2027-05-03")))
}

test "a day can't be overfilled, whether by a name, a feast or a limit" {
  expect not is_within_room(sample(), edited(db => put(edit db, 2, "2027-05-06")))
  expect not is_within_room(sample(), edited(db => db.feasts.put(date("2027-05-06"), "A feast")))

  var roomy = State {}
  for _ in 0..2 { _ = promise(edit roomy, "2027-03-01", 5, 4) }
  var narrowed = copy roomy
  narrowed.limits.put(date("2027-04-01"), 1)
  expect not is_within_room(roomy, narrowed)
}

test "a remembrance can't move without need, or too far, or jump the queue" {
  rule = "first days with room"
  expect broken_by("2027-03-01", db => put(edit db, 2, "2027-05-08")).contains(rule)
  expect broken_by("2027-03-01", db => db.limits.put(date("2027-04-01"), 2)).contains(rule)
  expect broken_by("2027-03-01", db => {
    put(edit db, 2, "2027-05-05")
    put(edit db, 1, "2027-05-06", days: 3)
  }).contains(rule)
}

test "what has begun can't be changed, and nothing is added to today" {
  rule = "has begun"
  expect broken_by("2027-05-07", db => put(edit db, 2, "2027-05-08")).contains(rule)
  expect broken_by("2027-05-06", db => put(edit db, 2, "2027-05-06")).contains(rule)
  expect broken_by("2027-04-01", db => db.feasts.put(date("2027-04-01"), "A feast")).contains(rule)
  expect broken_by("2027-04-01", db => db.limits.put(date("2027-04-01"), 1)).contains(rule)
}

test "a promise can't be removed or rewritten" {
  rule = "order of the promises"
  expect broken_by("2027-03-01", db => db.promises.remove(2)).contains(rule)
  expect broken_by("2027-03-01", db => {
    _ = db.promises.update(2, it => { it.days = 2 })
  }).contains(rule)
}

fn add(edit db: State, day: Int, first_year: Int, last_year: Int? = none) {
  anniversary = Anniversary { month: 3, day }
  _ = book.add_promise(edit db, Promise {
    request_id: "",
    anniversary,
    days: 1,
    first_year,
    last_year,
  })

  _ = book.rewrite(edit db, date("2027-03-01"))
}

test "a promise can't start a year late or early, or be released from the start" {
  rule = "starts on its next date"
  expect broken_by("2027-03-01", db => add(edit db, 2, 2027)) == ""
  expect broken_by("2027-03-01", db => add(edit db, 1, 2028)) == ""
  expect broken_by("2027-03-01", db => add(edit db, 2, 2028)).contains(rule)
  expect broken_by("2027-03-01", db => add(edit db, 1, 2027)).contains(rule)
  expect broken_by("2027-03-01", db => add(edit db, 2, 2027, last_year: 2028)).contains(rule)
}

test "a change to the book can't leave it a year short, or a year too long" {
  rule = "this year and the next two"
  expect broken_by("2028-01-01", db => { _ = book.rewrite(edit db, date("2028-01-01")) }) == ""
  expect broken_by("2028-01-01", db => db.feasts.put(date("2028-02-02"), "Candlemas"))
    .contains(rule)
  expect broken_by("2027-12-31", db => { db.written_through = each(2028, 2030) }).contains(rule)

  // People can still join while the New Year's job is awaited.
  expect broken_by("2028-01-01", db => db.user_names.put("ann", "Ann")) == ""
}

test "the date can't be turned back" {
  expect broken_by("2027-03-01", db => { db.clock.zone = "America/Denver" }).contains("turned back")
}

// The days crowd around New Year, counting from 15 December.
type Offset = Int where 0 <= it <= 30
type FewDays = Int where 1 <= it <= 9
type FewNames = Int where 1 <= it <= 3

type Step =
  | accept(Offset, FewDays)
  | release(Offset)
  | toggle_feast(Offset)
  | set_limit(Offset, FewNames)
  | wait(Offset)
  | wait_most_of_a_year

test "whatever is done around New Year, the rewritten book keeps every rule" (steps: List<Step>) {
  var db = narrow_book(), today = date("2027-12-10")
  for step in steps[..min(steps.size, 30)] {
    before = copy db
    match step {
      :wait(days) => today = dates.later(today, days)
      :wait_most_of_a_year => today = dates.later(today, 350)
      else => apply(edit db, step, today)
    }

    // The server refuses such a step, as feasts.tests and limits.tests show.
    if breaks_into_begun(db, today) { db = copy before }

    _ = book.rewrite(edit db, today)
    expect broken_rule(before, db, today) == ""
    expect is_each_year_placed(db) and is_in_order(db, today)
    expect db.remembrances.all().values().all(placed => all_fit(db, placed))
  }
}

fn breaks_into_begun(db: State, today: Date) -> Bool {
  today.through(dates.later(today, 9))
    .any(day => book.under_way_on(db, day, today) > room_on(db, day))
}

fn apply(edit db: State, step: Step, today: Date) {
  match step {
    :accept(offset, days) => {
      day = dates.later(date("2027-12-15"), offset)
      _ = promise(edit db, "{today}", day.month, day.day, days: days)
    }
    :release(number) if db.promises.get(number) is some(kept) and kept.last_year is none => {
      _ = book.release(edit db, number, today)
    }
    :toggle_feast(offset) => {
      day = dates.later(today, offset + 1)
      if db.feasts.has(day) { db.feasts.remove(day) } else { db.feasts.put(day, "A feast") }
    }
    :set_limit(offset, names) => db.limits.put(dates.later(today, offset + 1), names)
    else => {}
  }
}
