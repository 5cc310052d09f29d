// What the claims in book.stet mean, in terms of the saved rows. None of this runs.
part of book

// The book reaches two years ahead, each year of each promise that hadn't begun has its days, and
// nothing else is touched.
spec fn is_rewritten(before: State, after: State, today: Date) -> Bool {
  after.written_through == max(before.written_through, today.year + 2)
    and identical(after, State {
      ..before,
      remembrances: after.remembrances,
      written_through: after.written_through,
    })
    and every key: RemembranceKey {
      if is_to_place(before, after.written_through, key, today) {
        is_placed_whole(after, key)
          and after.remembrances.row(key) is some(placed)
          and placed.first_day > today
      } else {
        after.remembrances.row(key) == before.remembrances.row(key)
      }
    }
}

// How many names may be read on a day, going by what the guest master has entered.
spec fn room_on(db: State, day: Int) -> Int {
  if is_feast(db, day) { return 0 }
  (_, names) =
    db.limits.entries().last_where(((since, _)) => since.day_number() <= day) else return 12
  names
}

spec fn is_feast(db: State, day: Int) -> Bool {
  any date: Date { date.day_number() == day and db.feasts.row(date) is not none }
}

// There's one whole remembrance for each year of each promise, and there are no others.
pub spec fn is_complete(db: State) -> Bool {
  every key: RemembranceKey {
    if is_owed(db, db.written_through, key) {
      is_placed_whole(db, key)
    } else {
      db.remembrances.row(key) is none
    }
  }
}

pub proof fn new_book_is_complete() { claim is_complete(State {}) }

// Whether a book that reaches to `last_open` owes this promise a remembrance for this year.
spec fn is_owed(db: State, last_open: Int, key: RemembranceKey) -> Bool {
  db.promises.row(key.0) is some(promise)
    and promise.first_year <= key.1 <= (promise.last_year else last_open)
}

spec fn is_to_place(db: State, last_open: Int, key: RemembranceKey, today: Date) -> Bool {
  is_owed(db, last_open, key)
    and not (db.remembrances.row(key) is some(saved) and saved.first_day <= today)
}

// It has all the days that were promised, and doesn't start before its date.
spec fn is_placed_whole(db: State, key: RemembranceKey) -> Bool {
  db.promises.row(key.0) is some(promise)
    and db.remembrances.row(key) is some(placed)
    and placed.days == promise.days
    and own_date(promise, key.1) is some(due)
    and placed.first_day >= due
}

// This is none only for a year that the calendar doesn't have.
spec fn own_date(promise: Promise, year: Int) -> Date? {
  if not (0 <= year <= 9999) { return none }
  Anniversary { month, day } = promise.anniversary_for(year)
  Date.of(year, month, min(day, time.days_in_month(year, month)))
}

spec fn is_wanted(promise: Promise, year: Int, today: Date, run: Run) -> Bool {
  own_date(promise, year) is some(due)
    and run.start == max(due.day_number(), today.day_number() + 1)
    and run.days == promise.days
}

spec fn are_wanted(db: State, keys: [RemembranceKey], runs: [Run], today: Date) -> Bool {
  runs.size == keys.size and every i in 0..keys.size {
    db.promises.row(keys[i].0) is some(promise) and is_wanted(promise, keys[i].1, today, runs[i])
  }
}

spec fn is_ascending(keys: [RemembranceKey]) -> Bool {
  every j in 0..keys.size {
    every i in 0..j { keys[i] < keys[j] }
  }
}

spec fn are_changes(before: State, after: State, changes: [Change]) -> Bool {
  (every change in changes {
    change.was == before.remembrances.row(change.key)
      and after.remembrances.row(change.key) == change.now
      and change.was != change.now
  })
    and every key: RemembranceKey {
      after.remembrances.row(key) == before.remembrances.row(key)
        or any change in changes { change.key == key }
    }
}

// All that changes is one promise, and the remembrances that haven't begun.
spec fn changes_only_to_come(before: State, after: State, number: Int, today: Date) -> Bool {
  identical(after, State {
    ..before,
    promises: after.promises,
    remembrances: after.remembrances,
    written_through: after.written_through,
  })
    and after.written_through == max(before.written_through, today.year + 2)
    and (every other: Int {
      other == number or after.promises.row(other) == before.promises.row(other)
    })
    and every key: RemembranceKey {
      if has_begun(before, key, today)
          or has_begun(after, key, today)
          or after.promises.row(key.0) is none {
        after.remembrances.row(key) == before.remembrances.row(key)
      }
    }
}

// Each year that had begun keeps its date, and the years after those have the new one.
spec fn is_redated(
  before: State,
  after: State,
  number: Int,
  anniversary: Anniversary,
  today: Date,
) -> Bool {
  was = before.promises.row(number) else return false
  now = after.promises.row(number) else return false
  now == Promise { ..was, anniversary, first_year: now.first_year, corrections: now.corrections }
    and now.corrections.size == was.corrections.size + 1
    and (every year: Int {
      if has_begun(before, (number, year), today) {
        now.anniversary_for(year) == was.anniversary_for(year)
      }
    })
    and every year: Int {
      if year >= now.first_year and every later: Int {
        later < year or not has_begun(before, (number, later), today)
      } {
        now.anniversary_for(year) == anniversary
      }
    }
}

// Until it has begun, it starts with the first of its dates to come after the day it was accepted.
spec fn has_right_first_year(before: State, after: State, number: Int, today: Date) -> Bool {
  was = before.promises.row(number) else return false
  now = after.promises.row(number) else return false
  if any year: Int { has_begun(before, (number, year), today) } {
    return now.first_year == was.first_year
  }

  now.anniversary.in_year(now.first_year) > before.accepted_on(was)
    and every year in 0..now.first_year { now.anniversary.in_year(year) <= before.accepted_on(was) }
}

spec fn has_begun(db: State, key: RemembranceKey, today: Date) -> Bool {
  db.remembrances.row(key) is some(placed) and placed.first_day <= today
}

type Row = (RemembranceKey, Remembrance)

// It starts on its own date, or tomorrow if that has passed, unless it has no room there. Then it
// has the next days that do have room.
spec fn has_first_days_with_room(db: State, key: RemembranceKey, today: Date) -> Bool {
  opaque
  promise = db.promises.row(key.0) else return false
  placed = db.remembrances.row(key) else return false
  due = own_date(promise, key.1) else return false
  (earliest, start) = (max(due.day_number(), today.day_number() + 1), placed.first_day.day_number())
  start >= earliest
    and has_room(db, key, today, start, promise.days)
    and every other in earliest..start { not has_room(db, key, today, other, promise.days) }
}

// It's as a rewrite leaves it, with no new year waiting to be added.
spec fn is_settled(db: State, today: Date) -> Bool {
  db.written_through >= today.year + 2 and every key: RemembranceKey {
    if is_to_place(db, db.written_through, key, today) {
      is_placed_whole(db, key) and has_first_days_with_room(db, key, today)
    }
  }
}

spec fn has_room(db: State, key: RemembranceKey, today: Date, start: Int, days: Int) -> Bool {
  every day in start..start + days {
    placing.names_on(runs_of(rows_under_way(db, today)), day)
        + placing.names_on(runs_of(rows_ahead(db, key, today)), day)
      < room_on(db, day)
  }
}

spec fn rows_under_way(db: State, today: Date) -> [Row] {
  db.remembrances.entries().filter(((_, placed)) => {
    placed.first_day <= today
      and placed.first_day.day_number() + placed.days - 1 > today.day_number()
  })
}

spec fn rows_to_come(db: State, today: Date) -> [Row] {
  db.remembrances.entries().filter(((key, _)) => is_to_place(db, db.written_through, key, today))
}

// Those still to begin whose promise was accepted earlier, or that are for an earlier year of the
// same one.
spec fn rows_ahead(db: State, key: RemembranceKey, today: Date) -> [Row] {
  db.remembrances.entries()
    .filter(((other, _)) => other < key and is_to_place(db, db.written_through, other, today))
}

spec fn runs_of(rows: [Row]) -> [Run] {
  rows.map(((_, placed)) => Run { start: placed.first_day.day_number(), days: placed.days })
}

// It's new, or later than it was, and won't be over before its date comes round again.
spec fn is_put_off_too_long(before: State, after: State, key: RemembranceKey) -> Bool {
  promise = after.promises.row(key.0) else return false
  placed = after.remembrances.row(key) else return false
  if before.remembrances.row(key) is some(was) and was.first_day >= placed.first_day {
    return false
  }

  own_date(promise, key.1 + 1) is some(next)
    and placed.first_day.day_number() + placed.days > next.day_number()
}

// It hasn't begun, and won't be over before its date comes round again, however that came about.
pub spec fn waits_too_long(db: State, key: RemembranceKey, today: Date) -> Bool {
  promise = db.promises.row(key.0) else return false
  placed = db.remembrances.row(key) else return false
  placed.first_day > today
    and own_date(promise, key.1 + 1) is some(next)
    and placed.first_day.day_number() + placed.days > next.day_number()
}
