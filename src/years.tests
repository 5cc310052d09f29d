import ../share/anniversary { Anniversary, Days }
import ./book { date, promise }

// Days either side of New Year 2028.
type Offset = Int where -45 <= it <= 45

fn near_new_year(offset: Offset) -> Date { dates.later(date("2028-01-01"), offset) }

test "days are provisional until each year from their own to their last day's has a feast" (
  own: Offset,
  days: Days,
  feasts: List<Offset>,
) {
  var db = State {}
  barred = feasts[..min(feasts.size, 3)].map(near_new_year)
  for day in barred { db.feasts.put(day, "A feast") }
  (due, today) = (near_new_year(own), "2027-10-01")
  number = promise(edit db, today, due.month, due.day, days: days)

  for shown in of_promise(db, number, date(today)) {
    are_feasts_known =
      [shown.year, shown.dates.last.year].all(year => barred.any(it => it.year == year))
    expect shown.is_provisional == not are_feasts_known
  }
}
