// These break each rule on purpose, and then check that book.stet never does.
import ../share/anniversary { Anniversary, Days, longest_run }
import ./book
import ./book_helpers {
  Deed, anniversary_of, append, apply, corrects, is_kept, narrow_book, promise,
}
import ./helpers { date }
import ./state { Correction }

fn broken_rule(before: State, after: State, today: Date) -> Text {
  var tx = saved_state.fake_tx("gm", today.start_of_day())
  check_change(before, after, edit tx)
  tx.broken_rule?.text() else ""
}

// Promise 1 is for three days from 4 May, and promise 2 has moved from 5 May to the 7th.
fn sample() -> State {
  var db = narrow_book()
  _ = promise(edit db, "2027-03-01", 5, 4, days: 3)
  _ = promise(edit db, "2027-03-01", 5, 5)
  db
}

fn edited(make_edit: fn(edit State)) -> State {
  var db = sample()
  make_edit(edit db)
  db
}

fn put(edit db: State, number: Int, first_day: Str, days: Int = 1, year: Int = 2027) {
  db.remembrances.put((number, year), Remembrance { first_day: date(first_day), days })
}

fn broken_by(today: Str, make_edit: fn(edit State)) -> Text {
  before = sample()
  var after = copy before
  make_edit(edit after)
  broken_rule(before, after, date(today))
}

test "a year can't be dropped, added, cut short or read early" {
  expect is_each_year_placed(sample())
  expect not is_each_year_placed(edited(db => db.remembrances.remove((2, 2028))))
  expect not is_each_year_placed(edited(db => put(edit db, 2, "2030-05-07", year: 2030)))
  expect not is_each_year_placed(edited(db => put(edit db, 1, "2027-05-04", days: 2)))
  expect not is_each_year_placed(edited(db => put(edit db, 2, "2027-05-03")))
}

test "a day can't be overfilled, whether by a name, a feast or a limit" {
  expect not is_within_room(sample(), edited(db => put(edit db, 2, "2027-05-06")))
  expect not is_within_room(sample(), edited(db => db.feasts.put(date("2027-05-06"), "A feast")))

  var roomy = State {}
  for _ in 0..2 { _ = promise(edit roomy, "2027-03-01", 5, 4) }
  var narrowed = copy roomy
  narrowed.limits.put(date("2027-04-01"), 1)
  expect not is_within_room(roomy, narrowed)
}

test "a remembrance can't move without need, or too far, or jump the queue" {
  rule = "first days with room"
  expect broken_by("2027-03-01", db => put(edit db, 2, "2027-05-08")).contains(rule)
  expect broken_by("2027-03-01", db => db.limits.put(date("2027-04-01"), 2)).contains(rule)
  expect broken_by("2027-03-01", db => {
    put(edit db, 2, "2027-05-05")
    put(edit db, 1, "2027-05-06", days: 3)
  }).contains(rule)
}

test "what has begun can't be changed, and nothing is added to today" {
  rule = "has begun"
  expect broken_by("2027-05-07", db => put(edit db, 2, "2027-05-08")).contains(rule)
  expect broken_by("2027-05-06", db => put(edit db, 2, "2027-05-06")).contains(rule)
  expect broken_by("2027-04-01", db => db.feasts.put(date("2027-04-01"), "A feast")).contains(rule)
  expect broken_by("2027-04-01", db => db.limits.put(date("2027-04-01"), 1)).contains(rule)
}

test "a promise can't be removed or rewritten" {
  rule = "order of the promises"
  expect broken_by("2027-03-01", db => db.promises.remove(2)).contains(rule)
  expect broken_by("2027-03-01", db => {
    _ = db.promises.update(2, it => { it.days = 2 })
  }).contains(rule)
}

fn add(edit db: State, day: Int, first_year: Int, last_year: Int? = none) {
  anniversary = Anniversary { month: 3, day }
  _ = append(edit db, Promise { request_id: "", anniversary, days: 1, first_year, last_year })

  _ = book.rewrite(edit db, date("2027-03-01"))
}

test "a promise can't start a year late or early, or be released from the start" {
  rule = "starts on its next date"
  expect broken_by("2027-03-01", db => add(edit db, 2, 2027)) == ""
  expect broken_by("2027-03-01", db => add(edit db, 1, 2028)) == ""
  expect broken_by("2027-03-01", db => add(edit db, 2, 2028)).contains(rule)
  expect broken_by("2027-03-01", db => add(edit db, 1, 2027)).contains(rule)
  expect broken_by("2027-03-01", db => add(edit db, 2, 2027, last_year: 2028)).contains(rule)
}

test "a change to the book can't leave it a year short, or a year too long" {
  rule = "this year and the next two"
  expect broken_by("2028-01-01", db => { _ = book.rewrite(edit db, date("2028-01-01")) }) == ""
  expect broken_by("2028-01-01", db => db.feasts.put(date("2028-02-02"), "Candlemas"))
    .contains(rule)
  expect broken_by("2027-12-31", db => { db.written_through = each(2028, 2030) }).contains(rule)

  // People can still join while the New Year's job is awaited.
  expect broken_by("2028-01-01", db => db.user_names.put("ann", "Ann")) == ""
}

// Corrects a promise's date without any of the book's checks, and with `slip` made in its row.
fn corrects_badly(
  edit db: State,
  today: Str,
  number: Int,
  month: Int,
  day: Int,
  slip: fn(edit Promise),
) {
  var kept = db.promise(number)
  kept.corrections.push(Correction { made_on: date(today), was: kept.anniversary, from_year: 2027 })
  kept.anniversary = Anniversary { month, day }
  slip(edit kept)
  db.promises.put(number, kept)
  _ = book.rewrite(edit db, date(today))
}

fn broken_by_correction(today: Str, month: Int, day: Int, slip: fn(edit Promise)) -> Text {
  broken_by(today, db => corrects_badly(edit db, today, 2, month, day, slip))
}

test "a correction changes only a promise's date, and leaves a record of that" {
  expect broken_by_correction("2027-03-01", 6, 1, _ => {}) == ""
  expect broken_by_correction("2027-03-01", 6, 1, it => match each(0..5) {
    0 => it.days = 2
    1 => it.request_id = "another"
    2 => it.last_year = 2028
    3 => it.accepted_on = none
    else => it.corrections.clear()
  }).contains("order of the promises")

  var released = sample()
  _ = book.release(edit released, 2, date("2027-03-01"))
  var after = copy released
  corrects_badly(edit after, "2027-03-01", 2, 6, 1, _ => {})
  expect broken_rule(released, after, date("2027-03-01")).contains("order of the promises")
}

test "a correction can't redate what has begun, leave out a year, or add one that isn't owed" {
  rule = "for each year that hasn't begun"
  expect broken_by_correction("2027-05-07", 6, 1, _ => {}).contains(rule)
  expect broken_by_correction("2027-05-06", 6, 1, it => { it.corrections[0].from_year = 2028 })
    .contains(rule)
  expect broken_by_correction("2027-04-01", 3, 2, it => { it.first_year = 2028 }).contains(rule)
  expect broken_by_correction("2027-03-01", 6, 1, it => { it.first_year = 2026 }).contains(rule)

  // It was to start in 2028, and with this date it would have started in 2027.
  var before = State {}
  _ = promise(edit before, "2027-03-01", 2, 10)
  var after = copy before
  corrects_badly(edit after, "2027-06-01", 1, 5, 2, _ => {})
  expect broken_rule(before, after, date("2027-06-01")).contains(rule)
}

test "a correction can't move an earlier promise" {
  expect broken_by("2027-03-01", db => {
    corrects(edit db, "2027-03-01", 2, 6, 1)
    put(edit db, 1, "2027-05-05", days: 3)
  }).contains("accepted before it")
}

fn bar(edit db: State, first: Str, last: Str) {
  for day in date(first).through(date(last)) { db.feasts.put(day, "A feast") }
}

// Each of these promises takes forty days from 1 April.
fn book_of_long_runs(promises: Int, limit: Int) -> State {
  var db = State {}
  db.limits.put(date("2027-01-01"), limit)
  for _ in 0..promises { _ = promise(edit db, "2027-03-01", 4, 1, days: 40) }
  db
}

test "a promise, a feast or a limit that skipped the refusal of a full book isn't saved" {
  (today, change) = (date("2027-03-01"), each("promise", "feast", "limit"))
  before = if change == "limit" { book_of_long_runs(10, 2) } else { book_of_long_runs(9, 1) }
  var after = copy before
  match change {
    "promise" => _ = promise(edit after, "{today}", 4, 1, days: 9)
    "feast" => after.feasts.put(date("2027-04-20"), "A feast")
    else => after.limits.put(date("2027-03-02"), 1)
  }

  _ = book.rewrite(edit after, today)
  expect broken_rule(before, after, today).contains("too full")
}

test "the book is too full once a remembrance's last day reaches its next date" {
  var before = State {}
  _ = promise(edit before, "2027-03-01", 5, 4, days: 3)
  (last_feast, is_too_full) = each(("2028-04-30", false), ("2028-05-01", true))
  var after = copy before
  bar(edit after, "2027-05-04", last_feast)
  _ = book.rewrite(edit after, date("2027-03-01"))
  rule = broken_rule(before, after, date("2027-03-01"))
  expect if is_too_full { rule.contains("too full") } else { rule == "" }
}

test "a correction that skipped the refusal of a full book isn't saved" {
  (today, is_own) = ("2027-03-01", each(true, false))
  var before = narrow_book()
  if is_own { bar(edit before, "2027-04-01", "2028-04-09") }
  _ = promise(edit before, today, 5, 4)
  if not is_own {
    bar(edit before, "2027-04-03", "2028-03-31")
    _ = promise(edit before, today, 4, 1, days: 2)
  }

  var after = copy before
  corrects_badly(edit after, today, 1, 4, 2, _ => {})
  expect broken_rule(before, after, date(today))
    .contains(if is_own { "waiting a year" } else { "too full" })
}

test "a release or a removed feast is saved, even if another remembrance then waits a year" {
  (today, is_release) = (date("2027-03-01"), each(true, false))
  var before = narrow_book()
  bar(edit before, "2027-05-08", "2028-05-01")
  if is_release {
    _ = promise(edit before, "{today}", 5, 5)
  } else {
    bar(edit before, "2027-05-05", "2027-05-05")
  }

  // Once 5 May is free, the first of these moves back, and takes a day that the second needs.
  _ = promise(edit before, "{today}", 5, 4, days: 2)
  last = promise(edit before, "{today}", 5, 2, days: 3)
  expect before.remembrances.get((last, 2027))?.first_day == date("2027-05-02")

  var after = copy before
  after.feasts.remove(date("2027-05-05"))
  _ = if is_release { book.release(edit after, 1, today) } else { book.rewrite(edit after, today) }
  expect after.remembrances.get((last, 2027))?.first_day == date("2028-05-06")
  expect after.remembrances.get((last, 2028))?.first_day == date("2028-05-09")
  expect broken_rule(before, after, today) == "" and is_each_year_placed(after)
}

test "a new year is opened even if it's too full, and a higher limit then mends that" {
  var before = book_of_long_runs(10, 2)
  before.limits.put(date("2029-12-31"), 1)
  _ = book.rewrite_if_room(edit before, date("2027-03-01"))

  new_year = date("2028-01-01")
  var opened = copy before
  _ = book.rewrite(edit opened, new_year)
  expect opened.remembrances.get((10, 2030))?.last_day() == date("2031-05-05")
  expect broken_rule(before, opened, new_year) == "" and is_each_year_placed(opened)

  // A feast that doesn't put it off any further is still allowed.
  var barred = copy opened
  barred.feasts.put(date("2028-02-02"), "Candlemas")
  expect book.rewrite_if_room(edit barred, new_year).is_empty()
  expect broken_rule(opened, barred, new_year) == ""

  barred.limits.put(date("2029-12-31"), 2)
  _ = book.rewrite_if_room(edit barred, new_year)
  expect barred.remembrances.get((10, 2030))?.last_day() == date("2030-10-17")
}

test "the date can't be turned back" {
  expect broken_by("2027-03-01", db => { db.clock.zone = "America/Denver" }).contains("turned back")
}

// A test's anniversaries fall within 30 strides of `first_day`, so that they get in each other's
// way.
table Season | first_day: Str | stride: Int {
  new_year   | "2027-12-15"   | 1
  leap_day   | "2028-02-26"   | 1
  all_year   | "2028-01-01"   | 12
}

type Offset = Int where 0 <= it <= 30
type FewNames = Int where 1 <= it <= 3

type Step =
  | accept(Offset, Days)
  | accept_longest(Offset)
  | accept_leap_day(Days)
  | release(Offset)
  | correct_date(which: Offset, to: Offset)
  | toggle_feast(Offset)
  | set_limit(Offset, FewNames)
  | cancel_next_limit
  | wait(Offset)
  | wait_most_of_a_year
  | daily_job

test "whatever is done, in any season, the book keeps every rule" (
  season: Season,
  steps: List<Step>,
) {
  set_time_limit(3m)
  _ = play_steps(season, steps[..min(steps.size, 30)])
}

type Correcting = List<(Offset, Offset, Offset)> where it.size <= 12

test "however dates are corrected as the days and years go by, the book keeps every rule" (
  season: Season,
  days: Days,
  rounds: Correcting,
) {
  set_time_limit(3m)
  var steps: List<Step> = [:accept(10, 3), :accept(16, days), :accept(10, 1), :accept(17, 2)]
  for (which, to, wait) in rounds {
    steps.extend([
      :correct_date(which, to),
      if wait > 25 { :wait_most_of_a_year } else { :wait(wait) },
    ])
  }

  _ = play_steps(season, steps)
}

test "forty days from 29 February are kept whole, in leap years and common ones" {
  var steps: List<Step> = [:accept_leap_day(40), :accept_leap_day(1), :toggle_feast(7)]
  for _ in 0..3 { steps.extend([:wait_most_of_a_year, :daily_job]) }
  db = play_steps(:leap_day, steps)
  expect db.remembrances.all().values().map(it => "{it.first_day} {it.last_day()}") == [
    "2028-03-01 2028-04-09", "2029-02-28 2029-04-08", "2030-02-28 2030-04-08",
    "2031-02-28 2031-04-08", "2032-02-29 2032-04-08", "2033-02-28 2033-04-08",
    "2028-04-10 2028-04-10", "2029-04-09 2029-04-09", "2030-04-09 2030-04-09",
    "2031-04-09 2031-04-09", "2032-04-09 2032-04-09", "2033-04-09 2033-04-09",
  ]
}

test "a book that's filled until it refuses keeps every rule as the years go by" {
  var steps = List.filled_by(12, i => Step.accept_longest(i))
  for number in 1..=3 {
    steps.extend([:wait_most_of_a_year, :daily_job, :toggle_feast(30), :release(number)])
  }

  expect play_steps(each(Season.new_year, Season.leap_day), steps).promises.size() == 9
}

// As on the server, a refused step saves nothing, and the passing of time rewrites nothing. The
// daily job is a step of its own, since it may be late.
fn play_steps(season: Season, steps: [Step]) -> State {
  var db = narrow_book(), today = dates.later(date(season.first_day), -5)
  for step in steps {
    before = copy db
    if step is :wait(days) { today = dates.later(today, days) }
    if step is :wait_most_of_a_year { today = dates.later(today, 350) }
    if deed_for(step, season, db.promises.size(), today) is some(deed) {
      apply_and_check(edit db, deed, today)
    }

    expect broken_rule(before, db, today) == ""
    expect is_each_year_placed(db) and is_in_order(db, today)
    expect db.remembrances.all().values().all(placed => all_fit(db, placed))
    if step is :daily_job { expect db.written_through == today.year + 2 }
  }

  db
}

fn deed_for(step: Step, season: Season, promises: Int, today: Date) -> Deed? {
  match step {
    :accept(offset, days) => :accept(season.anniversary(offset), days)
    :accept_longest(offset) => :accept(season.anniversary(offset), longest_run)
    :accept_leap_day(days) => :accept(Anniversary { month: 2, day: 29 }, days)
    :release(number) => :release(number)
    :correct_date(_, _) if promises == 0 => none
    :correct_date(which, to) => :correct_date(which % promises + 1, season.anniversary(to))
    :toggle_feast(offset) => :toggle_feast(dates.later(today, offset + 1))
    :set_limit(offset, names) => :set_limit(dates.later(today, offset + 1), names)
    :cancel_next_limit => :cancel_next_limit
    :daily_job => :daily_job
    :wait(_) | :wait_most_of_a_year => none
  }
}

fn Season.anniversary(self, offset: Offset) -> Anniversary {
  anniversary_of(dates.later(date(@first_day), offset * @stride))
}

// A refused deed is undone here, once it's clear that some year couldn't be over in time.
fn apply_and_check(edit db: State, deed: Deed, today: Date) {
  before = copy db
  apply(edit db, deed, today) catch refusal {
    match deed {
      :correct_date(number, to) if refusal.message.contains("once it has begun") => {
        expect is_too_late_to_correct(before, number, to, today)
      }
      :correct_date(number, _) => {
        expect not is_none_put_off_too_long(before, db)
          or not is_over_in_time(db, number, db.promise(number), today)
      }
      else => expect not is_none_put_off_too_long(before, db)
    }

    db = copy before
    return
  }

  if deed is :release(number) and is_kept(before, number) {
    expect db.remembrances.all().under(number).values() == begun(before, number, today)
  }

  // Those before it have the days that they'd have had anyway, even if a new year was waiting.
  if deed is :correct_date(number, _) and is_kept(before, number) {
    var uncorrected = copy before
    _ = book.rewrite(edit uncorrected, today)
    expect db.remembrances.all().to_list().filter(row => row.0.0 < number)
      == uncorrected.remembrances.all().to_list().filter(row => row.0.0 < number)
  }
}

fn is_too_late_to_correct(db: State, number: Int, to: Anniversary, today: Date) -> Bool {
  (was, years_begun) = (db.promise(number), begun(db, number, today).size)
  year = if years_begun > 0 {
    was.first_year + years_begun
  } else {
    to.next_after(db.accepted_on(was)).year
  }

  dates.later(today, was.days) >= to.in_year(year + 1)
}

fn begun(db: State, number: Int, today: Date) -> List<Remembrance> {
  db.remembrances.all().under(number).values().filter(it => it.first_day <= today)
}
