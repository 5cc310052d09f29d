// A promise's dates for each year, and why they've moved, as the page shows them.
import time { Date }
import ../share/dates { Span }
import ./state { Promise, Remembrance, RemembranceKey, State }

pub type Progress = read | being_read | coming

// `moved_because` is none if the remembrance is on its own date. It's provisional until feasts
// have been entered for its own year, and for each later one that its days reach.
pub data Year {
  key year: Int,
  dates: Span,
  progress: Progress,
  moved_because: Text?,
  is_provisional: Bool,
}

pub fn of_promise(db: State, number: Int, today: Date) -> List<Year> {
  // These are the days whose lists have the promise, by the claim in reading.stet.
  claim every day: Date {
    (any year in result { year.dates.first <= day <= year.dates.last }) == any key: RemembranceKey {
      key.0 == number and db.remembrances.row(key) is some(placed) and placed.falls_on(day)
    }
  }

  promise = db.promise(number)
  db.remembrances.all()
    .under(number)
    .to_list()
    .map(((key, placed)) => shown(db, promise, key.1, placed, today))
}

pub fn shown(db: State, promise: Promise, year: Int, placed: Remembrance, today: Date) -> Year {
  claim every day: Date {
    (result.dates.first <= day <= result.dates.last) == placed.falls_on(day)
  }

  own = Remembrance { first_day: promise.due_in(year), days: promise.days }
  Year {
    year,
    dates: Span { first: placed.first_day, last: placed.last_day() },
    progress: progress(placed, today),
    moved_because: if placed == own { none } else { obstacle(db, promise, year, own, placed) },
    is_provisional: not placed.has_begun(today) and awaits_feasts(db, year, placed.last_day().year),
  }
}

fn awaits_feasts(db: State, first_year: Int, last_year: Int) -> Bool {
  for year in first_year..=last_year {
    if not db.has_feasts_in(year) { return true }
  }

  false
}

fn progress(placed: Remembrance, today: Date) -> Progress {
  if placed.last_day() < today { return :read }
  if placed.has_begun(today) { :being_read } else { :coming }
}

fn obstacle(db: State, promise: Promise, year: Int, own: Remembrance, placed: Remembrance) -> Text {
  if promise.corrections.last_where(it => it.from_year <= year) is some(correction)
      and own.has_begun(correction.made_on) {
    return "The date was corrected too late for {dates.long(own.first_day)}"
  }

  for day in own.each_day() {
    if db.feasts.get(day) is some(feast) { return "{dates.day_and_month(day)} is a feast: {feast}" }
  }

  // A day that it's read on has room for it, even if it takes the last place.
  full_day = own.each_day()
    .last_where(day => day < placed.first_day and db.names_on(day) >= db.limit_on(day))
  if full_day is none { return "Its date had passed before its days came free" }

  if own.days == 1 { "No room on its own day" } else { "No room on one of its own days" }
}
