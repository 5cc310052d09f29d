// These carry what's proved of the placing's lists over to the saved rows.
part of book

spec fn is_in_key_order(rows: [Row]) -> Bool {
  every j in 0..rows.size {
    every i in 0..j { rows[i].0 < rows[j].0 }
  }
}

pub proof fn same_rows(a: [Row], b: [Row]) {
  require is_in_key_order(a), is_in_key_order(b)
  require every row in a { b.has(row) }
  require every row in b { a.has(row) }
  claim a == b

  if a.size > 0 and b.size > 0 { same_rows(a[1..], b[1..]) }
}

spec fn is_saved_queue(db: State, keys: [RemembranceKey], runs: [Run], today: Date) -> Bool {
  runs.size == keys.size
    and is_ascending(keys)
    and (every key: RemembranceKey {
      keys.has(key) == is_to_place(db, db.written_through, key, today)
    })
    and every i in 0..keys.size { db.remembrances.row(keys[i]) == as_remembrance(runs[i]) }
}

proof fn rows_to_come_are_runs(db: State, keys: [RemembranceKey], runs: [Run], today: Date) {
  require is_saved_queue(db, keys, runs, today)
  claim runs_of(rows_to_come(db, today)) == runs

  queue = range_list(0, keys.size).map(i => (keys[i], as_remembrance(runs[i])))
  prove every i in 0..keys.size { queue[i] == (keys[i], as_remembrance(runs[i])) }
  same_rows(rows_to_come(db, today), queue)
}

proof fn rows_ahead_are_earlier_runs(
  db: State,
  keys: [RemembranceKey],
  runs: [Run],
  at: Int,
  today: Date,
) {
  require is_saved_queue(db, keys, runs, today), 0 <= at < keys.size
  claim runs_of(rows_ahead(db, keys[at], today)) == runs[..at]

  earlier = range_list(0, at).map(i => (keys[i], as_remembrance(runs[i])))
  ahead = rows_ahead(db, keys[at], today)
  prove every i in 0..at { earlier[i] == (keys[i], as_remembrance(runs[i])) }
  prove every i in 0..at { db.remembrances.entries().has(earlier[i]) }
  prove every row in ahead { keys[..at].has(row.0) }
  same_rows(ahead, earlier)
}

proof fn is_first_in_book(
  db: State,
  key: RemembranceKey,
  today: Date,
  days: Calendar,
  begun: [Run],
  earlier: [Run],
  wanted: Run,
  run: Run,
) {
  require every day: Int { days.capacity(day) == room_on(db, day) }
  require begun == runs_of(rows_under_way(db, today)),
    earlier == runs_of(rows_ahead(db, key, today))
  require db.promises.row(key.0) is some(promise) and is_wanted(promise, key.1, today, wanted)
  require db.remembrances.row(key) == as_remembrance(run), run.start >= wanted.start
  require placing.has_room(days, begun, earlier, run.start, wanted.days)
  require every start in wanted.start..run.start {
    not placing.has_room(days, begun, earlier, start, wanted.days)
  }

  claim has_first_days_with_room(db, key, today)

  prove every start in wanted.start..=run.start {
    has_room(db, key, today, start, wanted.days)
      == placing.has_room(days, begun, earlier, start, wanted.days)
  }
}
