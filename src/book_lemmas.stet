// These carry what's proved of the placing's lists over to the saved rows.
part of book

spec fn is_in_key_order(rows: [Row]) -> Bool {
  every j in 0..rows.size {
    every i in 0..j { rows[i].0 < rows[j].0 }
  }
}

pub proof fn same_rows(a: [Row], b: [Row]) {
  require is_in_key_order(a), is_in_key_order(b)
  require every row in a { b.has(row) }
  require every row in b { a.has(row) }
  claim a == b

  if a.size > 0 and b.size > 0 { same_rows(a[1..], b[1..]) }
}

spec fn is_saved_queue(db: State, keys: [RemembranceKey], runs: [Run], today: Date) -> Bool {
  runs.size == keys.size
    and is_ascending(keys)
    and (every key: RemembranceKey {
      keys.has(key) == is_to_place(db, db.written_through, key, today)
    })
    and every i in 0..keys.size { db.remembrances.row(keys[i]) == as_remembrance(runs[i]) }
}

proof fn rows_to_come_are_runs(db: State, keys: [RemembranceKey], runs: [Run], today: Date) {
  require is_saved_queue(db, keys, runs, today)
  claim runs_of(rows_to_come(db, today)) == runs

  queue = range_list(0, keys.size).map(i => (keys[i], as_remembrance(runs[i])))
  prove every i in 0..keys.size { queue[i] == (keys[i], as_remembrance(runs[i])) }
  same_rows(rows_to_come(db, today), queue)
}

proof fn rows_ahead_are_earlier_runs(
  db: State,
  keys: [RemembranceKey],
  runs: [Run],
  at: Int,
  today: Date,
) {
  require is_saved_queue(db, keys, runs, today), 0 <= at < keys.size
  claim runs_of(rows_ahead(db, keys[at], today)) == runs[..at]

  earlier = range_list(0, at).map(i => (keys[i], as_remembrance(runs[i])))
  ahead = rows_ahead(db, keys[at], today)
  prove every i in 0..at { earlier[i] == (keys[i], as_remembrance(runs[i])) }
  prove every i in 0..at { db.remembrances.entries().has(earlier[i]) }
  prove every row in ahead { keys[..at].has(row.0) }
  same_rows(ahead, earlier)
}

proof fn is_first_in_book(
  db: State,
  key: RemembranceKey,
  today: Date,
  days: Calendar,
  begun: [Run],
  earlier: [Run],
  wanted: Run,
  run: Run,
) {
  require every day: Int { days.capacity(day) == room_on(db, day) }
  require begun == runs_of(rows_under_way(db, today)),
    earlier == runs_of(rows_ahead(db, key, today))
  require db.promises.row(key.0) is some(promise) and is_wanted(promise, key.1, today, wanted)
  require db.remembrances.row(key) == as_remembrance(run), run.start >= wanted.start
  require placing.has_room(days, begun, earlier, run.start, wanted.days)
  require every start in wanted.start..run.start {
    not placing.has_room(days, begun, earlier, start, wanted.days)
  }

  claim has_first_days_with_room(db, key, today)

  prove every start in wanted.start..=run.start {
    has_room(db, key, today, start, wanted.days)
      == placing.has_room(days, begun, earlier, start, wanted.days)
  }
}

// Two books have the same calendar, the same rows that have begun, and the same promises before
// `number`.
spec fn agree_before(a: State, b: State, number: Int, today: Date) -> Bool {
  identical(b, State { ..a, promises: b.promises, remembrances: b.remembrances })
    and (every other: Int {
      other >= number or a.promises.row(other) == b.promises.row(other)
    })
    and every key: RemembranceKey {
      if has_begun(a, key, today) or has_begun(b, key, today) {
        a.remembrances.row(key) == b.remembrances.row(key)
      }
    }
}

// Going through those promises in order, each remembrance finds the same room in both books.
proof fn earlier_rows_stay(a: State, b: State, number: Int, today: Date, count: Int) {
  require agree_before(a, b, number, today), is_settled(a, today), is_settled(b, today)
  require 0 <= count <= rows_to_come(a, today).size
  claim every (key, placed) in rows_to_come(a, today)[..count] {
    key.0 >= number or b.remembrances.row(key) == placed
  }

  if count == 0 { return }
  earlier_rows_stay(a, b, number, today, count - 1)
  key = rows_to_come(a, today)[count - 1].0
  if key.0 >= number { return }

  same_rows_under_way(a, b, number, today)
  same_rows_ahead(a, b, key, today)
  same_first_days(a, b, key, today)
}

proof fn same_rows_under_way(a: State, b: State, number: Int, today: Date) {
  require agree_before(a, b, number, today)
  claim rows_under_way(a, today) == rows_under_way(b, today)

  prove every row in rows_under_way(a, today) { b.remembrances.entries().has(row) }
  prove every row in rows_under_way(b, today) { a.remembrances.entries().has(row) }

  same_rows(rows_under_way(a, today), rows_under_way(b, today))
}

proof fn same_rows_ahead(a: State, b: State, key: RemembranceKey, today: Date) {
  require agree_before(a, b, key.0 + 1, today)
  require every other: RemembranceKey {
    if other < key and is_to_place(a, a.written_through, other, today) {
      b.remembrances.row(other) == a.remembrances.row(other)
    }
  }

  claim rows_ahead(a, key, today) == rows_ahead(b, key, today)

  prove every other: RemembranceKey {
    other >= key
      or is_to_place(a, a.written_through, other, today)
        == is_to_place(b, b.written_through, other, today)
  }

  prove every row in rows_ahead(a, key, today) { b.remembrances.entries().has(row) }
  prove every row in rows_ahead(b, key, today) { a.remembrances.entries().has(row) }

  same_rows(rows_ahead(a, key, today), rows_ahead(b, key, today))
}

proof fn same_first_days(a: State, b: State, key: RemembranceKey, today: Date) {
  require identical(a.feasts, b.feasts), identical(a.limits, b.limits)
  require a.promises.row(key.0) == b.promises.row(key.0)
  require rows_under_way(a, today) == rows_under_way(b, today)
  require rows_ahead(a, key, today) == rows_ahead(b, key, today)
  require has_first_days_with_room(a, key, today), has_first_days_with_room(b, key, today)
  claim a.remembrances.row(key)?.first_day == b.remembrances.row(key)?.first_day

  (some(promise), some(in_a), some(in_b)) =
    (a.promises.row(key.0), a.remembrances.row(key), b.remembrances.row(key)) else return
  (start_a, start_b) = (in_a.first_day.day_number(), in_b.first_day.day_number())
  prove every day: Int { room_on(a, day) == room_on(b, day) }
  prove has_room(a, key, today, start_b, promise.days)
  prove has_room(b, key, today, start_a, promise.days)
  prove start_a == start_b
}
