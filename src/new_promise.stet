// How a promise begins, whether it's accepted, written in, pasted or only previewed.
import time { Date }
import ../share/anniversary { Anniversary, Days }
import ./state { Promise, State }

// A promise starts on its next date after the day that it's accepted.
pub fn first_year(anniversary: Anniversary, accepted_on: Date) -> Int {
  anniversary.next_after(accepted_on).year
}

// The promise that would be made today. It belongs to no request, so it's only for a preview.
pub fn draft(anniversary: Anniversary, days: Days, today: Date) -> Promise {
  Promise {
    request_id: "",
    anniversary,
    days,
    first_year: first_year(anniversary, today),
    accepted_on: today,
  }
}

// Puts a request's promise at the end of the book, and returns its number. The caller has to save
// that as the request's answer, and rewrite the book.
pub fn add(
  edit db: State,
  request_id: Str,
  anniversary: Anniversary,
  days: Days,
  today: Date,
) -> Int {
  number = db.promises.size() + 1
  db.promises.insert(number, Promise { ..draft(anniversary, days, today), request_id })
  number
}
