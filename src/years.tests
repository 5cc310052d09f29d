import ../share/anniversary { Anniversary, Days }
import ./book { corrects, date, promise }

// Days either side of New Year 2028.
type Offset = Int where -45 <= it <= 45

fn near_new_year(offset: Offset) -> Date { dates.later(date("2028-01-01"), offset) }

test "days are provisional until each year from their own to their last day's has a feast" (
  own: Offset,
  days: Days,
  feasts: List<Offset>,
) {
  var db = State {}
  barred = feasts[..min(feasts.size, 3)].map(near_new_year)
  for day in barred { db.feasts.put(day, "A feast") }
  (due, today) = (near_new_year(own), "2027-10-01")
  number = promise(edit db, today, due.month, due.day, days: days)

  for shown in of_promise(db, number, date(today)) {
    are_feasts_known =
      [shown.year, shown.dates.last.year].all(year => barred.any(it => it.year == year))
    expect shown.is_provisional == not are_feasts_known
  }
}

test "each year is shown against the date that it had, however often that's corrected" {
  var db = State {}
  db.feasts.put(date("2028-05-14"), "Saint Matthias")
  number = promise(edit db, "2027-03-01", 5, 4)
  corrects(edit db, "2027-05-10", number, 6, 1)
  corrects(edit db, "2027-05-11", number, 5, 14)
  corrects(edit db, "2029-03-01", number, 2, 10)
  corrects(edit db, "2029-03-02", number, 1, 10)
  expect of_promise(db, number, date("2029-03-02"))
      .map(it => "{it.dates.first} {it.moved_because else "-"}")
    == [
      "2027-05-04 -",
      "2028-05-15 14 May is a feast: Saint Matthias",
      "2029-03-02 The date was corrected too late for 10 February 2029",
      "2030-01-10 -",
      "2031-01-10 -",
    ]
}
