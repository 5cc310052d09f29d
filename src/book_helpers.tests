// What tests share when they work on a State, with no server.
import ../share/anniversary { Anniversary }
import ./book
import ./helpers { date }
import ./state { Promise, State }

// A book in which one name is read each day.
pub fn narrow_book() -> State {
  var db = State {}
  db.limits.put(date("2027-01-01"), 1)
  db
}

// Accepts a promise on `today`, and returns its number.
pub fn promise(edit db: State, today: Str, month: Int, day: Int, days: Int = 1) -> Int {
  anniversary = Anniversary { month, day }
  first_year = anniversary.next_after(date(today)).year
  number = book.add_promise(edit db, Promise {
    request_id: "",
    anniversary,
    days,
    first_year,
    accepted_on: date(today),
  })

  _ = book.rewrite(edit db, date(today))
  number
}

pub fn corrects(edit db: State, today: Str, number: Int, month: Int, day: Int) {
  _ = book.correct_date(edit db, number, Anniversary { month, day }, date(today))
}
