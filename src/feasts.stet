// Each year's feast days, on which no names are read.
import calls { Seen }
import time { Date }
import server/backend { Now, Staff, Tx }
import ../share/anniversary { Anniversary }
import ../share/dates
import ./book
import ./church_year { Feast }
import ./emails
import ./refusals
import ./state { State }

// `suggested` has the feasts that could still be added with a tick.
pub data FeastYear {
  today: Date,
  year: Int,
  years: List<Int>,
  entered: List<Feast>,
  suggested: List<Feast>,
}

export query of_year(_: Staff, db: State, now: Now, wanted: Int?) -> FeastYear {
  today = db.today(now)
  (year, last_year) = (wanted else today.year, book.last_open_year(today))
  if not (today.year <= year <= last_year) {
    fail calls.not_found("Feasts can be entered for {today.year} to {last_year}.")
  }

  FeastYear {
    today,
    year,
    years: List.filled_by(last_year - today.year + 1, i => today.year + i),
    entered: entered(db, year),
    suggested: suggested(db, year, today),
  }
}

fn entered(db: State, year: Int) -> List<Feast> {
  all_feasts = db.feasts.all().map(row => Feast { date: row.key(), name: row.value() })
  all_feasts.filter(feast => feast.date.year == year)
}

// The great feasts, and the house's own from the year before, on the same dates.
fn suggested(db: State, year: Int, today: Date) -> List<Feast> {
  var candidates = church_year.great_feasts(year)
  great_names = candidates.map(feast => feast.name)
  for own in entered(db, year - 1).filter(feast => not great_names.has(feast.name)) {
    date = Anniversary { month: own.date.month, day: own.date.day }.in_year(year)
    candidates.push(Feast { date, name: own.name })
  }

  already = entered(db, year)
  var offered = List<Feast>()
  for feast in candidates {
    is_entered = already.any(other => other.date == feast.date or other.name == feast.name)
    if feast.date > today and not is_entered and offered.all(other => other.date != feast.date) {
      offered.push(feast)
    }
  }

  offered.sorted_by(feast => feast.date)
}

// Adds all of them or none, and returns how many remembrances have moved.
export mutation add(_: Staff, edit db: State, edit tx: Tx, feasts: List<Feast>) -> Int {
  if feasts.is_empty() { fail calls.invalid("Choose at least one feast.") }
  today = db.today(tx.now)
  for feast in feasts {
    check_may_bar(db, feast.date, today)
    db.feasts.put(feast.date, feast.name)
  }

  changes = book.rewrite_if_room(edit db, today)
  emails.write_about_moves(db, edit tx, changes)
}

fn check_may_bar(db: State, date: Date, today: Date) {
  refusals.check_open(date, today)
  if db.feasts.get(date) is some(name) {
    fail calls.invalid("{dates.long(date)} is already a feast: {name}.")
  }

  if book.under_way_on(db, date, today) > 0 {
    fail calls.invalid(
      "A remembrance that has already begun runs through {dates.long(date)}, and its days can't be split."
    )
  }
}

// Returns how many remembrances have moved.
export mutation remove(_: Staff, edit db: State, edit tx: Tx, seen: Seen<Feast>) -> Int {
  (date, today) = (seen.value.date, db.today(tx.now))
  name = db.feasts.get(date) else return 0
  seen.check_unchanged(Feast { date, name })
  refusals.check_open(date, today)
  db.feasts.remove(date)
  changes = book.rewrite(edit db, today)
  emails.write_about_moves(db, edit tx, changes)
}
