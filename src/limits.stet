// How many names are read in a day. Each limit holds from its date until the next one's.
import calls { Seen }
import time { Date }
import server/backend { Now, Staff, Tx }
import ../share/anniversary { longest_run }
import ../share/dates
import ./book
import ./emails
import ./refusals
import ./state { NamesPerDay, State }

pub data Limit { key since: Date, names: NamesPerDay }
pub data Limits { today: Date, names_today: Int, coming: List<Limit> }

export query list(_: Staff, db: State, now: Now) -> Limits {
  today = db.today(now)
  coming = db.limits.all().after(today).map(row => Limit { since: row.key(), names: row.value() })
  Limits { today, names_today: db.limit_on(today), coming }
}

// Each of these returns how many remembrances have moved.

export mutation set(_: Staff, edit db: State, edit tx: Tx, limit: Limit) -> Int {
  today = db.today(tx.now)
  refusals.check_open(limit.since, today)
  db.limits.put(limit.since, limit.names)
  rewrite(edit db, edit tx, today)
}

export mutation cancel(_: Staff, edit db: State, edit tx: Tx, seen: Seen<Limit>) -> Int {
  (since, today) = (seen.value.since, db.today(tx.now))
  names = db.limits.get(since) else return 0
  seen.check_unchanged(Limit { since, names })
  refusals.check_open(since, today)
  db.limits.remove(since)
  rewrite(edit db, edit tx, today)
}

fn rewrite(edit db: State, edit tx: Tx, today: Date) -> Int {
  // The last such day is the one that tells the guest master when the limit could start.
  days = dates.later(today, 1).through(dates.later(today, longest_run))
  if days.last_where(day => book.under_way_on(db, day, today) > db.limit_on(day)) is some(day) {
    fail calls.invalid(
      "The remembrances that have begun need more room than that until {dates.long(day)}, and can't be split. Start the lower limit after that."
    )
  }

  changes = book.rewrite_if_room(edit db, today)
  emails.write_about_moves(db, edit tx, changes)
}
