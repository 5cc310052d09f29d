import ../share/anniversary { Anniversary, Days }
import ./book_helpers { corrects, narrow_book, promise }
import ./helpers { date }
import ./room { Room }

fn first_days(db: State, number: Int) -> Text {
  db.remembrances.all().under(number).map(row => "{row.value().first_day}").join(" ")
}

test "a promise is placed for each open year, starting with its next date" {
  var db = State {}
  (ahead, passed) = (promise(edit db, "2027-03-01", 3, 2), promise(edit db, "2027-03-01", 3, 1))
  expect first_days(db, ahead) == "2027-03-02 2028-03-02 2029-03-02"
  expect first_days(db, passed) == "2028-03-01 2029-03-01"

  _ = rewrite(edit db, date("2028-01-01"))
  expect first_days(db, passed) == "2028-03-01 2029-03-01 2030-03-01"
}

test "a remembrance that moves past New Year still counts for its own year" {
  var db = narrow_book()
  db.feasts.put(date("2027-12-31"), "Saint Sylvester")
  number = promise(edit db, "2027-03-01", 12, 30, days: 3)
  expect first_days(db, number) == "2028-01-01 2028-12-30 2029-12-30"
}

test "at New Year, the promise that was accepted first has the day" {
  var db = narrow_book()
  db.feasts.put(date("2027-12-31"), "Saint Sylvester")
  if each(true, false) {
    (eve, day) = (promise(edit db, "2027-03-01", 12, 31), promise(edit db, "2027-03-01", 1, 1))
    expect first_days(db, eve) == "2028-01-01 2028-12-31 2029-12-31"
    expect first_days(db, day) == "2028-01-02 2029-01-01"
  } else {
    (day, eve) = (promise(edit db, "2027-03-01", 1, 1), promise(edit db, "2027-03-01", 12, 31))
    expect first_days(db, day) == "2028-01-01 2029-01-01"
    expect first_days(db, eve) == "2028-01-02 2028-12-31 2029-12-31"
  }
}

test "a release lets a moved remembrance go back to its date" {
  var db = narrow_book()
  (first, second) = (promise(edit db, "2027-03-01", 5, 4), promise(edit db, "2027-03-01", 5, 4))
  expect first_days(db, second) == "2027-05-05 2028-05-05 2029-05-05"
  _ = release(edit db, first, date("2027-03-01"))
  expect first_days(db, first) == ""
  expect first_days(db, second) == "2027-05-04 2028-05-04 2029-05-04"
}

test "a released novena that has begun is finished, and keeps its room" {
  var db = narrow_book()
  novena = promise(edit db, "2027-03-01", 5, 1, days: 9)
  single = promise(edit db, "2027-03-01", 5, 4)
  _ = release(edit db, novena, date("2027-05-01"))
  expect first_days(db, novena) == "2027-05-01"
  expect first_days(db, single) == "2027-05-10 2028-05-04 2029-05-04"
}

test "room that opens after a remembrance's date brings it to tomorrow, and not into the past" {
  var db = State {}
  db.feasts.put(date("2027-05-08"), "A feast")
  novena = promise(edit db, "2027-03-01", 5, 1, days: 9)
  db.feasts.remove(date("2027-05-08"))
  _ = rewrite(edit db, date("2027-05-03"))
  expect first_days(db, novena) == "2027-05-04 2028-05-01 2029-05-01"
}

test "a run that has begun keeps even its last day, in a rewrite and in a preview" {
  var db = narrow_book()
  _ = promise(edit db, "2027-03-01", 5, 1, days: 3)
  today = date("2027-05-02")
  anniversary = Anniversary { month: 5, day: 3 }
  next = Promise { request_id: "", anniversary, days: 1, first_year: 2027 }
  expect Room(db, today).first_days(next, today).first_day == date("2027-05-04")
  number = promise(edit db, "{today}", 5, 3)
  expect first_days(db, number).starts_with("2027-05-04")
}

test "a remembrance has to be over, and not just begun, before its date comes round" {
  var db = State {}
  _ = promise(edit db, "2027-03-01", 5, 4, days: 3)
  (last_feast, is_refused) = each(("2028-04-30", false), ("2028-05-01", true))
  for day in date("2027-05-04").through(date(last_feast)) { db.feasts.put(day, "A feast") }
  expect (rewrite_if_room(edit db, date("2027-03-01")) fails _) == is_refused
}

// The first days of a promise that was accepted on 1 March 2027, once its date is corrected.
fn once_corrected(was: (Int, Int), today: Str, now: (Int, Int)) -> Text {
  var db = State {}
  number = promise(edit db, "2027-03-01", was.0, was.1)
  corrects(edit db, today, number, now.0, now.1)
  first_days(db, number)
}

test "a corrected promise starts on its next date after it was accepted, even if that has passed" {
  expect once_corrected((2, 10), "2027-03-01", (3, 2)) == "2027-03-02 2028-03-02 2029-03-02"
  expect once_corrected((2, 10), "2027-03-02", (3, 2)) == "2027-03-03 2028-03-02 2029-03-02"
  expect once_corrected((5, 4), each("2027-03-01", "2027-05-03"), (3, 1)) == "2028-03-01 2029-03-01"
}

test "a year that has begun isn't read again on its corrected date" {
  expect once_corrected((5, 4), each("2027-05-04", "2027-05-10"), (5, 14))
    == "2027-05-04 2028-05-14 2029-05-14"
  expect once_corrected((5, 4), "2027-05-04", (2, 10)) == "2027-05-04 2028-02-10 2029-02-10"
}

test "a year whose corrected date has passed is read tomorrow, and isn't skipped" {
  expect once_corrected((5, 4), "2027-04-01", (3, 2)) == "2027-04-02 2028-03-02 2029-03-02"
  expect once_corrected((5, 4), "2027-04-01", (4, 1)) == "2027-04-02 2028-04-01 2029-04-01"
  expect once_corrected((2, 20), "2028-02-15", (2, 10)) == "2028-02-16 2029-02-10 2030-02-10"
  expect once_corrected((5, 4), "2028-03-01", (2, 10))
    == "2027-05-04 2028-03-02 2029-02-10 2030-02-10"
}

test "a correction that's too late for a year to be over in time says so" {
  var db = State {}
  number = promise(edit db, "2027-01-01", 12, 25, days: 9)
  var refused = copy db
  expect corrects(edit refused, "2027-12-24", number, 1, 2) fails e
    and e.message
      == "The remembrance for 2027 hasn't begun, and couldn't be over before 2 January 2028. Correct the date once it has begun."
  corrects(edit db, each("2027-12-23", "2027-12-25"), number, 1, 2)
}

test "a correction is refused if the year that it would make up couldn't be over in time" {
  var db = State {}
  number = promise(edit db, "2027-03-01", 2, 28, days: 9)
  var refused = copy db
  expect corrects(edit refused, "2028-02-22", number, 3, 2) fails e
    and e.message.starts_with("The remembrance for 2027 hasn't begun")
  corrects(edit db, "2028-02-21", number, 3, 2)
  expect first_days(db, number) == "2028-02-22 2028-03-02 2029-03-02 2030-03-02"
}

test "a correction is refused if the same days would now run into the promise's next date" {
  var db = State {}
  for day in date("2027-04-01").through(date("2028-04-09")) { db.feasts.put(day, "A feast") }
  number = promise(edit db, "2027-03-01", 5, 4)
  (day, is_refused) = each((10, true), (11, false))
  expect (corrects(edit db, "2027-03-01", number, 4, day) fails _) == is_refused
  expect first_days(db, number).starts_with("2028-04-10")
}

type Spacing = Int where 2 <= it <= 60
type FewPromises = Int where 1 <= it <= 12

test "a refusal asks for more names in a day exactly when that would let the change through" (
  promises: FewPromises,
  days: Days,
  feast_every: Spacing,
) {
  var db = State {}
  for _ in 0..promises { _ = promise(edit db, "2027-03-01", 4, 1, days: days) }
  for day in 0..1_000 by feast_every {
    db.feasts.put(dates.later(date("2027-04-01"), day), "A feast")
  }

  refusal = refusal_at_limit(db, 1) else return
  expect refusal.contains("Allow more names") == (refusal_at_limit(db, 1_000) is none)
}

fn refusal_at_limit(db: State, names: Int) -> Text? {
  var draft = copy db
  draft.limits.put(date("2027-03-02"), names)
  _ = rewrite_if_room(edit draft, date("2027-03-01")) catch refusal { return refusal.message }
  none
}
