// What tests share when they work on a State, with no server.
import time { Date }
import server/saved_state
import ../share/anniversary { Anniversary, Days, longest_run }
import ../share/dates
import ./book
import ./helpers { date }
import ./house_time
import ./new_promise
import ./state { NamesPerDay, Promise, State }

// A book in which one name is read each day.
pub fn narrow_book() -> State {
  var db = State {}
  db.limits.put(date("2027-01-01"), 1)
  db
}

// Accepts a promise on `today`, however full that leaves the book, and returns its number.
pub fn promise(edit db: State, today: Str, month: Int, day: Int, days: Int = 1) -> Int {
  number = new_promise.add(edit db, "", Anniversary { month, day }, days, date(today))
  _ = book.rewrite(edit db, date(today))
  number
}

// Puts a row at the end of the book, whatever is in it, and returns its number.
pub fn append(edit db: State, take row: Promise) -> Int {
  number = db.promises.size() + 1
  db.promises.insert(number, row)
  number
}

pub fn corrects(edit db: State, today: Str, number: Int, month: Int, day: Int) {
  _ = book.correct_date(edit db, number, Anniversary { month, day }, date(today))
}

pub fn anniversary_of(day: Date) -> Anniversary { Anniversary { month: day.month, day: day.day } }

pub fn is_kept(db: State, number: Int) -> Bool {
  db.promises.get(number) is some(kept) and kept.last_year is none
}

// Each test that generates these chooses its own dates, to crowd the days that it's about.
pub type Deed =
  | accept(Anniversary, Days)
  | release(number: Int)
  | correct_date(number: Int, to: Anniversary)
  | toggle_feast(Date)
  | set_limit(since: Date, names: NamesPerDay)
  | cancel_next_limit
  | daily_job

// Does to the book what the server would. If the book refuses, `db` is left for the caller to look
// at and undo.
pub fn apply(edit db: State, deed: Deed, today: Date) {
  before = copy db
  match deed {
    :accept(anniversary, days) => {
      _ = new_promise.add(edit db, "", anniversary, days, today)
      _ = book.rewrite_if_room(edit db, today)
    }
    :release(number) => if is_kept(db, number) { _ = book.release(edit db, number, today) }
    :correct_date(number, to) => if is_kept(db, number) {
      _ = book.correct_date(edit db, number, to, today)
    }
    :toggle_feast(day) if db.feasts.has(day) => {
      db.feasts.remove(day)
      _ = book.rewrite(edit db, today)
    }
    :toggle_feast(day) => {
      db.feasts.put(day, "A feast")
      _ = book.rewrite_if_room(edit db, today)
    }
    :set_limit(since, names) => {
      db.limits.put(since, names)
      _ = book.rewrite_if_room(edit db, today)
    }
    :cancel_next_limit => if db.limits.all().after(today).keys().first() is some(since) {
      db.limits.remove(since)
      _ = book.rewrite_if_room(edit db, today)
    }
    :daily_job => {
      var tx = saved_state.fake_tx("", today.start_of_day())
      house_time.open_new_year(edit db, edit tx)
    }
  }

  // The server refuses such a feast or limit, as feasts.tests and limits.tests show.
  may_take_room = deed is :toggle_feast(_) | :set_limit(_, _) | :cancel_next_limit
  if may_take_room and breaks_into_begun(db, today) { db = before }
}

fn breaks_into_begun(db: State, today: Date) -> Bool {
  today.through(dates.later(today, longest_run)).any(day => {
    book.under_way_on(db, day, today) > if db.feasts.has(day) { 0 } else { db.limit_on(day) }
  })
}
