// What's waiting for the guest master to do.
import time { Date }
import server/backend { Now, Staff }
import ./book
import ./post_due
import ./state { Promise, RemembranceKey, State }

// From October on, it's time to enter the next year's feasts.
const planning_month = 10

// How many remembrances won't be over within a year, and the first of them to be due.
pub data Overdue { count: Int, due: Date, request_id: Text }

pub data Reminders {
  waiting: Int,
  letters_due: Int,
  year_without_feasts: Int?,
  needs_zone: Bool,
  overdue: Overdue?,
}

export query current(_: Staff, db: State, now: Now) -> Reminders {
  // The harm: a promise is put off year after year, and nobody who could make room is told.
  claim succeeds
    and (result.overdue is not none)
      == any key: RemembranceKey { book.waits_too_long(db, key, db.today(now)) }

  today = db.today(now)
  last_year = if today.month >= planning_month { today.year + 1 } else { today.year }
  Reminders {
    waiting: db.requests.all_by(it => it.waiting).count(),
    letters_due: post_due.everyone_due(db, today).size,
    year_without_feasts: [today.year, last_year].first_where(year => not db.has_feasts_in(year)),
    needs_zone: db.clock == state.HouseClock {},
    overdue: overdue(db, today),
  }
}

fn overdue(db: State, today: Date) -> Overdue? {
  keys = book.overdue(db, today)
  (number, year) = try keys.min_by(key => db.promise(key.0).anniversary.in_year(key.1))
  Promise { anniversary, request_id, .. } = db.promise(number)
  Overdue { count: keys.size, due: anniversary.in_year(year), request_id }
}
