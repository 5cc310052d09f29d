// When the book refuses a change, and the words in which the guest master is told.
import calls
import time { Date }
import ../share/dates
import ./book { as_remembrance, is_overdue, last_open_year, wanted_run }
import ./placing { Tally }
import ./state { Promise, Remembrance, State }

// Refuses a day whose feast or limit can't be changed.
pub fn check_open(day: Date, today: Date) {
  if day <= today {
    fail calls.invalid(
      "The list for {dates.long(day)} is closed. Only days after today can change."
    )
  }

  if day.year > last_open_year(today) {
    fail calls.invalid("The book only reaches to the end of {last_open_year(today)}.")
  }
}

// Refuses days that wouldn't be over before the promise's date comes round again.
pub fn check_has_room(db: State, promise: Promise, year: Int, placed: Remembrance, today: Date) {
  if is_overdue(promise, year, placed) { fail calls.invalid(why_no_room(db, promise, year, today)) }
}

// If it wouldn't fit even with the book to itself, the feasts are the cause.
fn why_no_room(db: State, promise: Promise, year: Int, today: Date) -> Text {
  due = dates.long(promise.due_in(year))
  alone = placing.first_with_room(book.calendar(db), Tally([]), wanted_run(promise, year, today))
  if not is_overdue(promise, year, as_remembrance(alone)) {
    return "The book is too full for that. A remembrance due on {due} wouldn't be over within a year. Allow more names in a day first."
  }

  needed = if promise.days == 1 { "day" } else { "{promise.days} days in a row" }
  "The feasts would leave no {needed} within a year for a remembrance due on {due}, whatever the limit. Leave a longer gap between feasts, or decline or release it."
}

// Refuses a corrected year that couldn't be over in time even with room on every day.
// `check_has_room` would refuse that too, but would blame the feasts.
pub fn check_in_time(promise: Promise, year: Int, today: Date) {
  if is_overdue(promise, year, as_remembrance(wanted_run(promise, year, today))) {
    fail calls.invalid(
      "The remembrance for {year} hasn't begun, and couldn't be over before {dates.long(promise.due_in(year + 1))}. Correct the date once it has begun."
    )
  }
}
