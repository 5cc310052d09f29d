// Which correspondents are due a letter. This is worked out from the book each time that it's
// asked, so no change to the book has to remember it.
import time { Date }
import ../share/dates { Span }
import ./correspondents
import ./state { State }
import ./years

// Gives their ids, in the order that they were first written in.
pub fn everyone_due(db: State, today: Date) -> List<Text> {
  db.correspondents.all().keys().filter(id => is_due(db, id, today))
}

fn is_due(db: State, id: Str, today: Date) -> Bool {
  correspondents.promises_of(db, id).any(((number, _)) => needs_telling(db, number, today))
}

fn needs_telling(db: State, number: Int, today: Date) -> Bool {
  told = db.posted.get(number)
  if told?.is_released == false and db.promise(number).last_year is not none { return true }

  given = days_after(told?.dates else [], today)
  kept = days_after(years.of_promise(db, number, today).map(year => year.dates), today)
  if kept.min() is some(next) and not given.has(next) { return true }

  is_kept = Set.of(kept)
  given.any(day => not is_kept.has(day))
}

fn days_after(spans: [Span], today: Date) -> List<Date> {
  spans.flat_map(span => span.first.through(span.last)).filter(day => day > today)
}
