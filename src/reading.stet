// What the monks see: each day's names, and how full each day is.
import calls
import time { Date, YearMonth }
import server/backend { Now, User }
import ../share/dates
import ./access { Community, Spoken }
import ./book
import ./state { Remembrance, RemembranceKey, State }

// `is_written` is false for a year that the book hasn't reached.
pub data Day { key date: Date, feast: Text?, names: Int, limit: Int, is_written: Bool }

// `moved_from` is the remembrance's own date, if it didn't begin then.
pub data Line { key place: Int, spoken: Spoken, day_of_run: Int, days: Int, moved_from: Date? }

pub data ReadingList { today: Date, day: Day, lines: List<Line>, week: List<Day> }
pub data Month { today: Date, month: YearMonth, days: List<Day> }

// Gives the names in the order that they were accepted. With no date, it's today's.
export query list(user: User, db: State, now: Now, date: Date?) -> ReadingList {
  claim if succeeds { is_list_for(db, date else db.today(now), result.lines) }

  (reader, today) = (access.community(user), db.today(now))
  chosen = date else today
  check_in_reach(chosen.year, today)

  sunday = dates.sunday_of(chosen)
  ReadingList {
    today,
    day: day(db, reader, chosen, today),
    lines: lines(db, reader, chosen),
    week: sunday.through(dates.later(sunday, 6)).map(it => day(db, reader, it, today)),
  }
}

export query month(user: User, db: State, now: Now, wanted: YearMonth?) -> Month {
  (reader, today) = (access.community(user), db.today(now))
  chosen = wanted else today.year_month()
  check_in_reach(chosen.year, today)

  days = chosen.first_day().through(chosen.last_day()).map(it => day(db, reader, it, today))
  Month { today, month: chosen, days }
}

// The calendar has ends, and the days beside the chosen one have to exist too.
fn check_in_reach(year: Int, today: Date) {
  if (year - today.year).abs() > 1_000 { fail calls.not_found("The book doesn't reach that year.") }
}

fn day(db: State, _reader: Community, date: Date, today: Date) -> Day {
  Day {
    date,
    feast: db.feasts.get(date).map(name => Text(name)),
    names: db.names_on(date),
    limit: db.limit_on(date),
    is_written: date.year <= book.last_open_year(today),
  }
}

fn lines(db: State, reader: Community, date: Date) -> List<Line> {
  claim is_list_for(db, date, result)

  rows = db.remembrances.all_with_key(it => it.day, date).to_list()
  proof book.same_rows(rows, rows_on(db, date))

  var found = List<Line>()
  for at, ((number, year), placed) in rows {
    invariant found.size == at
    invariant every i in 0..at { found[i].spoken == access.spoken(db, reader, rows[i].0.0) }

    promise = db.promise(number)
    due = promise.due_in(year)
    found.push(Line {
      place: found.size,
      spoken: access.spoken(db, reader, number),
      day_of_run: time.days_between(placed.first_day, date) + 1,
      days: placed.days,
      moved_from: if placed.first_day == due { none } else { due },
    })
  }

  found
}

// There's a line for each remembrance that falls on the day, in the order of the book.
spec fn is_list_for(db: State, date: Date, found: [Line]) -> Bool {
  rows = rows_on(db, date)
  found.size == rows.size and every i, ((number, _), _) in rows {
    any reader: Community { found[i].spoken == access.spoken(db, reader, number) }
  }
}

spec fn rows_on(db: State, date: Date) -> [(RemembranceKey, Remembrance)] {
  db.remembrances.entries().filter(((_, placed)) => placed.falls_on(date))
}
