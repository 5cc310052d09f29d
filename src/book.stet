// Writes the book: works out the days of every remembrance that hasn't begun. Each change to the
// promises, the feasts or the limits ends by calling `rewrite`.
part book_spec
part book_lemmas

import time { Date }
import ../share/anniversary { Anniversary }
import ../share/dates
import ./new_promise
import ./placing { Calendar, Limit, Run }
import ./refusals
import ./state { Promise, Remembrance, RemembranceKey, State }

// With two whole years ahead, each promise has met a New Year's overflow by the time it's accepted.
const years_ahead = 2

pub fn last_open_year(today: Date) -> Int { today.year + years_ahead }

// A remembrance that `rewrite` has placed for the first time, or has moved.
pub data Change { key: RemembranceKey, was: Remembrance?, now: Remembrance }

pub fn rewrite(edit db: State, today: Date) -> List<Change> {
  claim is_rewritten(old db, db, today)
  claim every key: RemembranceKey {
    if is_to_place(db, db.written_through, key, today) { has_first_days_with_room(db, key, today) }
  }

  // The harms: it puts a name on a feast, or gives the monks more than they can read.
  claim every day: Int {
    added = placing.names_on(runs_of(rows_to_come(db, today)), day)
    added == 0
      or placing.names_on(runs_of(rows_under_way(db, today)), day) + added <= room_on(db, day)
  }

  // It reports exactly the rows that it changed.
  claim are_changes(old db, db, result)

  db.written_through = max(db.written_through, last_open_year(today))
  Unplaced { keys, wanted } = unplaced(db, today)
  (days, begun) = (calendar(db), under_way(db, today))
  runs = placing.place(days, begun, wanted)
  spec unsaved = db
  changes = save(edit db, keys, runs)

  // The placing speaks of its lists, and the claims above speak of the saved rows.
  prove every key: RemembranceKey {
    keys.has(key) == is_to_place(db, db.written_through, key, today)
  }

  proof rows_to_come_are_runs(db, keys, runs, today)
  proof same_rows(rows_under_way(unsaved, today), rows_under_way(db, today))
  prove every i in 0..keys.size { has_first_days_with_room(db, keys[i], today) } by {
    rows_ahead_are_earlier_runs(db, keys, runs, i, today)
    is_first_in_book(db, keys[i], today, days, begun, runs[..i], wanted[i], runs[i])
  }

  changes
}

// Saves `runs[i]` under `keys[i]`.
fn save(edit db: State, keys: [RemembranceKey], runs: [Run]) -> List<Change> {
  proved require runs.size == keys.size and is_ascending(keys)
  claim identical(db, State { ..old db, remembrances: db.remembrances })
  claim every i in 0..keys.size { db.remembrances.row(keys[i]) == as_remembrance(runs[i]) }
  claim every key: RemembranceKey {
    keys.has(key) or db.remembrances.row(key) == (old db).remembrances.row(key)
  }

  claim are_changes(old db, db, result)

  var changes = List<Change>()
  for i, run in runs {
    invariant every key: RemembranceKey {
      keys[..i].has(key) or db.remembrances.row(key) == (old db).remembrances.row(key)
    }

    (was, now) = (db.remembrances.get(keys[i]), as_remembrance(run))
    if was == now { continue }
    db.remembrances.put(keys[i], now)
    changes.push(Change { key: keys[i], was, now })
  }

  changes
}

// The same, but refuses a change that would keep a remembrance waiting into its next anniversary.
// Without that, an overfull book would put off its last promises for ever.
pub fn rewrite_if_room(edit db: State, today: Date) -> List<Change> {
  claim is_rewritten(old db, db, today)
  claim is_settled(db, today)
  claim fails == any key: RemembranceKey { is_put_off_too_long(old db, db, key) }

  changes = rewrite(edit db, today)
  for at, change in changes {
    invariant every earlier in changes[..at] { not is_put_off_too_long(old db, db, earlier.key) }

    (number, year) = change.key
    is_put_off = change.was.map(was => was.first_day < change.now.first_day) else true
    if is_put_off {
      refusals.check_has_room(db, db.promise(number), year, change.now, today)
    }
  }

  changes
}

// The remembrances still to begin that a release, a removed feast or a new year has put off into
// their next anniversary.
pub fn overdue(db: State, today: Date) -> List<RemembranceKey> {
  claim every key: RemembranceKey { result.has(key) == waits_too_long(db, key, today) }

  var found = List<RemembranceKey>()
  rows = db.remembrances.all().to_list()
  for at, (key, placed) in rows {
    invariant every other in found { waits_too_long(db, other, today) }
    invariant every (done, _) in rows[..at] {
      found.has(done) or not waits_too_long(db, done, today)
    }

    if not placed.has_begun(today) and is_overdue(db.promise(key.0), key.1, placed) {
      found.push(key)
    }
  }

  found
}

// It won't be over before its date comes round again.
pub fn is_overdue(promise: Promise, year: Int, placed: Remembrance) -> Bool {
  placed.last_day() >= promise.due_in(year + 1)
}

// How many of a day's names can't be moved off it, since their days have begun.
pub fn under_way_on(db: State, day: Date, today: Date) -> Int {
  db.remembrances.all_with_key(it => it.day, day).values().count(placed => placed.has_begun(today))
}

// `wanted[i]` is where the remembrance `keys[i]` would be if it had room.
data Unplaced { keys: List<RemembranceKey> = [], wanted: List<Run> = [] }

// All of a promise's years come before the next promise's. So if last year's remembrance spills
// past New Year, it still gives way only to the promises that were accepted before it.
fn unplaced(db: State, today: Date) -> Unplaced {
  claim every key: RemembranceKey {
    result.keys.has(key) == is_to_place(db, db.written_through, key, today)
  }

  claim is_ascending(result.keys)
  claim are_wanted(db, result.keys, result.wanted, today)

  var found = Unplaced {}
  promises = db.promises.all().to_list()
  for at, (number, promise) in promises {
    invariant every key in found.keys {
      is_to_place(db, db.written_through, key, today) and at > 0 and key.0 <= promises[at - 1].0
    }

    invariant every key: RemembranceKey {
      if is_to_place(db, db.written_through, key, today)
          and at > 0
          and key.0 <= promises[at - 1].0 {
        found.keys.has(key)
      }
    }

    invariant is_ascending(found.keys)
    invariant are_wanted(db, found.keys, found.wanted, today)

    for year in promise.first_year..(promise.last_year else db.written_through) + 1 {
      invariant every key in found.keys {
        is_to_place(db, db.written_through, key, today) and key < (number, year)
      }

      invariant every key: RemembranceKey {
        if is_to_place(db, db.written_through, key, today) and key < (number, year) {
          found.keys.has(key)
        }
      }

      if db.remembrances.get((number, year)) is some(saved) and saved.has_begun(today) { continue }
      found.keys.push((number, year))
      found.wanted.push(wanted_run(promise, year, today))
    }
  }

  found
}

// The remembrances that have begun, and still have days to come.
fn under_way(db: State, today: Date) -> List<Run> {
  claim result == runs_of(rows_under_way(db, today))

  rows = db.remembrances.all().to_list().filter(((_, placed)) => {
    placed.has_begun(today) and placed.first_day.day_number() + placed.days - 1 > today.day_number()
  })

  rows.map(((_, placed)) => as_run(placed))
}

// A remembrance whose date passed while it waited for room can't go back to it.
pub fn wanted_run(promise: Promise, year: Int, today: Date) -> Run {
  claim is_wanted(promise, year, today, result)

  due = promise.due_in(year)
  Run { start: max(due.day_number(), dates.later(today, 1).day_number()), days: promise.days }
}

pub fn calendar(db: State) -> Calendar {
  claim result.is_in_order()
  claim every day: Int { result.capacity(day) == room_on(db, day) }

  feasts = Set.of(db.feasts.all().keys().map(day => Int(day.day_number())))
  saved = db.limits.all().to_list()
  limits = saved.map(((since, names)) => Limit { since: since.day_number(), names })
  prove every day: Int { feasts.has(day) == is_feast(db, day) }

  Calendar { feasts, limits, usual_limit: state.usual_limit }
}

pub fn as_run(remembrance: Remembrance) -> Run {
  Run { start: remembrance.first_day.day_number(), days: remembrance.days }
}

pub fn as_remembrance(run: Run) -> Remembrance {
  Remembrance { first_day: Date.from_day_number(run.start), days: run.days }
}

// Ends a promise. What has begun is finished, and stays in the book.
pub fn release(edit db: State, number: Int, today: Date) -> List<Change> {
  // The promise ends with a year that had begun, or has no years left at all.
  claim db.promises.row(number) is some(ended)
    and ended.last_year is some(last)
    and (last < ended.first_year
      or ((old db).remembrances.row((number, last)) is some(placed) and placed.first_day <= today))

  var promise = db.promise(number)
  promise.last_year = remove_coming_years(edit db, number, today) else (promise.first_year - 1)
  db.promises.put(number, promise)
  rewrite(edit db, today)
}

// Gives a promise another date, for each of its years that hasn't begun. Those count as newly
// placed.
pub fn correct_date(
  edit db: State,
  number: Int,
  anniversary: Anniversary,
  today: Date,
) -> List<Change> {
  proved require db.promises.row(number) is some(kept) and kept.last_year is none
  claim if succeeds { changes_only_to_come(old db, db, number, today) }
  claim if succeeds { is_redated(old db, db, number, anniversary, today) }
  claim if succeeds { has_right_first_year(old db, db, number, today) }
  claim if succeeds and is_complete(old db) { is_complete(db) }
  claim if succeeds {
    every key: RemembranceKey {
      not is_put_off_too_long(old db, db, key)
        and not (key.0 == number and waits_too_long(db, key, today))
    }
  }

  // The harm: someone who asked earlier loses their days.
  claim if succeeds and is_settled(old db, today) {
    every key: RemembranceKey {
      key.0 >= number or db.remembrances.row(key) == (old db).remembrances.row(key)
    }
  }

  var promise = db.promise(number)
  last_begun = remove_coming_years(edit db, number, today)
  if last_begun is none {
    promise.first_year = new_promise.first_year(anniversary, db.accepted_on(promise))
  }

  from_year = last_begun.map(year => year + 1) else promise.first_year
  promise.redate(anniversary, from_year, today)
  refusals.check_in_time(promise, from_year, today)
  db.promises.put(number, promise)
  changes = rewrite_if_room(edit db, today)
  proof if is_settled(old db, today) {
    earlier_rows_stay(old db, db, number, today, rows_to_come(old db, today).size)
  }

  changes
}

// Returns the last of the promise's years that has begun.
fn remove_coming_years(edit db: State, number: Int, today: Date) -> Int? {
  spec saved = (old db).remembrances
  claim identical(db, State { ..old db, remembrances: db.remembrances })
  claim every key: RemembranceKey {
    is_removed = key.0 == number and saved.row(key) is some(placed) and placed.first_day > today
    db.remembrances.row(key) == if is_removed { none } else { saved.row(key) }
  }

  claim if result is some(last) { db.remembrances.row((number, last)) is not none }
  claim every key: RemembranceKey {
    if key.0 == number and db.remembrances.row(key) is not none {
      result is some(last) and key.1 <= last
    }
  }

  rows = db.remembrances.all().under(number).to_list()
  prove every (key, placed) in rows { key.0 == number and saved.row(key) == placed }
  prove every key: RemembranceKey {
    if key.0 == number and saved.row(key) is not none {
      any row in rows { row.0 == key }
    }
  }

  var last_begun: Int? = none
  for at, (key, remembrance) in rows {
    invariant every (done, placed) in rows[..at] {
      if placed.first_day > today {
        db.remembrances.row(done) is none
      } else {
        last_begun is some(last) and done.1 <= last
      }
    }

    invariant every other: RemembranceKey {
      db.remembrances.row(other) == saved.row(other)
        or (db.remembrances.row(other) is none
          and other.0 == number
          and saved.row(other) is some(placed)
          and placed.first_day > today)
    }

    invariant if last_begun is some(last) {
      saved.row((number, last)) is some(placed) and placed.first_day <= today
    }

    if remembrance.has_begun(today) {
      last_begun = max(key.1, last_begun else key.1)
    } else {
      db.remembrances.remove(key)
    }
  }

  last_begun
}
