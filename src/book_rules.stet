// The rules of the book, which the store checks before it saves any change. They're worked out from
// the saved rows, and use nothing from book.stet or placing.stet, so that they'd catch a slip
// there.
import time { Date }
import server/saved_state { Checks, Tx }
import ../share/dates
import ./state { Promise, Remembrance, State }

// The rules that are true of the rows at any time.
pub fn check_rows(before: State, after: State, edit checks: Checks) {
  if is_same_book(before, after) { return }
  checks.guard_rule("every promise is placed once for each year, whole", is_each_year_placed(after))
  checks.guard_rule("no name is read on a feast or over the limit", is_within_room(before, after))
}

// The rules that depend on the date, or on what was saved before.
pub fn check_change(before: State, after: State, edit tx: Tx) {
  today = before.today(tx.now)
  tx.guard_rule("the date is never turned back", after.today(tx.now) >= today)
  if is_same_book(before, after) { return }

  kept_order =
    tx.keeps_rule("the order of the promises never changes", is_order_kept(before, after))
  proved require kept_order

  kept_past = tx.keeps_rule("what has begun is never changed", is_past_kept(before, after, today))
  proved require kept_past

  kept_start =
    tx.keeps_rule("a promise starts on its next date", starts_on_time(before, after, today))
  proved require kept_start

  kept_years = tx.keeps_rule(
    "the book is written for this year and the next two",
    after.written_through == max(before.written_through, today.year + 2),
  )
  proved require kept_years

  kept_room = tx.keeps_rule(
    "a promise, a corrected date, a feast or a limit can't leave the book too full",
    not asks_for_room(before, after) or is_none_put_off_too_long(before, after),
  )
  proved require kept_room

  check_corrections(before, after, today, edit tx)
  tx.guard_rule("each remembrance has the first days with room", is_in_order(after, today))
}

fn check_corrections(before: State, after: State, today: Date, edit tx: Tx) {
  tx.guard_rule(
    "a corrected date holds for each year that hasn't begun, and for no other",
    all_corrections(before, after, (number, was, now) => {
      has_right_dates(after, number, was, now, today)
        and has_right_start(before, number, was, now, today)
    }),
  )

  tx.guard_rule(
    "a corrected date can't leave its own promise waiting a year",
    all_corrections(before, after, (number, _, now) => is_over_in_time(after, number, now, today)),
  )

  // A new year can move any promise, and a correction adds that if the daily job is late.
  tx.guard_rule(
    "a correction moves no promise that was accepted before it",
    after.written_through != before.written_through
      or all_corrections(before, after, (number, _, _) => {
        after.remembrances.all_changes(before.remembrances, (key, _, _) => key.0 >= number)
      }),
  )
}

fn is_same_book(before: State, after: State) -> Bool {
  after.written_through == before.written_through
    and after.promises.all_changes(before.promises, (_, _, _) => false)
    and after.remembrances.all_changes(before.remembrances, (_, _, _) => false)
    and after.feasts.all_changes(before.feasts, (_, _, _) => false)
    and after.limits.all_changes(before.limits, (_, _, _) => false)
}

fn is_each_year_placed(db: State) -> Bool {
  var expected = 0
  for row in db.promises.all() {
    promise = row.value()
    for year in promise.first_year..=(promise.last_year else db.written_through) {
      placed = db.remembrances.get((row.key(), year)) else return false
      if placed.days != promise.days { return false }
      if placed.first_day < promise.due_in(year) { return false }
      expected += 1
    }
  }

  db.remembrances.size() == expected
}

fn is_within_room(before: State, after: State) -> Bool {
  has_same_limits = after.limits.all_changes(before.limits, (_, _, _) => false)
  after.feasts.all_changes(before.feasts, (day, _, _) => fits(after, day))
    and after.remembrances.all_new_values(before.remembrances, it => it, it => all_fit(after, it))
    and (has_same_limits or after.remembrances.all().values().all(it => all_fit(after, it)))
}

fn all_fit(db: State, placed: Remembrance) -> Bool { placed.each_day().all(day => fits(db, day)) }
fn fits(db: State, day: Date) -> Bool { db.names_on(day) <= room_on(db, day) }

fn room_on(db: State, day: Date) -> Int {
  if db.feasts.has(day) { 0 } else { db.limit_on(day) }
}

// A new promise goes at the end. All that can happen to it later is that its date is corrected,
// until it's released.
fn is_order_kept(before: State, after: State) -> Bool {
  after.promises.all_changes(before.promises, (number, old_promise, new_promise) => {
    promise = new_promise else return false
    match old_promise {
      none => before.promises.size() < number <= after.promises.size()
      some(was) => was == Promise { ..promise, last_year: none } or is_only_corrected(was, promise)
    }
  })
}

fn is_only_corrected(was: Promise, now: Promise) -> Bool {
  Promise { anniversary, first_year, corrections, .. } = now
  was.last_year is none
    and corrections.size == was.corrections.size + 1
    and now == Promise { ..was, anniversary, first_year, corrections }
}

// Tests each promise whose date was corrected, given its number, what it was and what it is now.
fn all_corrections(before: State, after: State, holds: fn(Int, Promise, Promise) -> Bool) -> Bool {
  after.promises.all_changes(before.promises, (number, old_promise, new_promise) => {
    (some(was), some(now)) = (old_promise, new_promise) else return true
    now.corrections.size == was.corrections.size or holds(number, was, now)
  })
}

fn has_right_dates(db: State, number: Int, was: Promise, now: Promise, today: Date) -> Bool {
  db.remembrances.all().under(number).to_list().all((((_, year), placed)) => {
    now.anniversary_for(year)
      == if placed.first_day <= today { was.anniversary_for(year) } else { now.anniversary }
  })
}

// Until it has begun, it starts as if it had been accepted with its new date.
fn has_right_start(before: State, number: Int, was: Promise, now: Promise, today: Date) -> Bool {
  if before.remembrances.all().under(number).values().any(placed => placed.first_day <= today) {
    now.first_year == was.first_year
  } else {
    starts_next_after(now, before.accepted_on(was))
  }
}

// This goes even for a remembrance whose days are the same, since its next date may be sooner.
fn is_over_in_time(db: State, number: Int, promise: Promise, today: Date) -> Bool {
  db.remembrances.all().under(number).to_list().all((((_, year), placed)) => {
    placed.first_day <= today or placed.last_day() < promise.due_in(year + 1)
  })
}

fn starts_on_time(before: State, after: State, today: Date) -> Bool {
  after.promises.all_changes(before.promises, (_, old_promise, new_promise) => {
    (none, some(promise)) = (old_promise, new_promise) else return true
    starts_next_after(promise, today) and promise.last_year is none
  })
}

// It's first kept in that day's year if its date is still to come, and otherwise in the next.
fn starts_next_after(promise: Promise, day: Date) -> Bool {
  has_passed = promise.anniversary.in_year(day.year) <= day
  promise.first_year == (if has_passed { day.year + 1 } else { day.year })
}

fn is_past_kept(before: State, after: State, today: Date) -> Bool {
  after.feasts.all_changes(before.feasts, (day, _, _) => day > today)
    and after.limits.all_changes(before.limits, (day, _, _) => day > today)
    and after.remembrances.all_old_rows(before.remembrances, it => it.first_day > today)
    and after.remembrances.all_new_values(before.remembrances, it => it.first_day, it => it > today)
}

// A release, a removed feast and a new year don't count, since they're never refused (NOTES.md).
fn asks_for_room(before: State, after: State) -> Bool {
  not after.promises.all_changes(before.promises, (_, old_promise, _) => old_promise is not none)
    or not all_corrections(before, after, (_, _, _) => false)
    or not after.feasts.all_changes(before.feasts, (_, old_feast, _) => old_feast is not none)
    or not after.limits.all_changes(before.limits, (_, _, _) => false)
}

// Each remembrance that's new, or later than it was, is over before its date comes round again.
fn is_none_put_off_too_long(before: State, after: State) -> Bool {
  after.remembrances.all_changes(before.remembrances, ((number, year), old_row, new_row) => {
    placed = new_row else return true
    if old_row is some(was) and placed.first_day <= was.first_day { return true }
    promise = after.promises.get(number) else return false
    placed.last_day() < promise.due_in(year + 1)
  })
}

// Goes through the book in the order of acceptance, and tries each remembrance on every earlier
// start that it could have had. Only those that have begun, or come before it, may be in its way.
fn is_in_order(db: State, today: Date) -> Bool {
  rows = db.remembrances.all().to_list().filter(((_, placed)) => placed.last_day() > today)
  var taken = Map<Date, Int>()
  for (_, placed) in rows {
    if placed.first_day <= today { take_days(edit taken, placed) }
  }

  for ((number, year), placed) in rows {
    if placed.first_day <= today { continue }
    promise = db.promises.get(number) else return false
    for start in promise.due_in(year).through(dates.later(placed.first_day, -1)) {
      if start > today and has_room(db, taken, start, placed.days) { return false }
    }

    if not has_room(db, taken, placed.first_day, placed.days) { return false }
    take_days(edit taken, placed)
  }

  true
}

fn has_room(db: State, taken: Map<Date, Int>, start: Date, days: Int) -> Bool {
  for offset in 0..days {
    day = dates.later(start, offset)
    if (taken.get(day) else 0) >= room_on(db, day) { return false }
  }

  true
}

fn take_days(edit taken: Map<Date, Int>, placed: Remembrance) {
  for day in placed.each_day() { taken.get_or_insert(day, 0) += 1 }
}
