// The room that's left at the end of the book. A preview finds a new promise's days here, without
// rewriting the book.
import time { Date }
import ./book { as_remembrance, as_run, wanted_run }
import ./placing { Calendar, Tally }
import ./refusals
import ./state { Promise, Remembrance, State }

pub type Room { calendar: Calendar, tally: Tally }

pub fn Room.new(db: State, today: Date) -> Room {
  unfinished = db.remembrances.all().values().filter(placed => placed.last_day() > today)
  Room { calendar: book.calendar(db), tally: Tally(unfinished.map(as_run)) }
}

pub fn Room.first_days(self, promise: Promise, today: Date) -> Remembrance {
  wanted = wanted_run(promise, promise.first_year, today)
  as_remembrance(placing.first_with_room(@calendar, @tally, wanted))
}

// Takes the room for each year of a new promise, and returns its first remembrance. It refuses one
// that `book.rewrite_if_room` would.
pub fn Room.reserve(edit self, db: State, promise: Promise, today: Date) -> Remembrance {
  first = @first_days(promise, today)
  for year in promise.first_year..=db.written_through {
    run = placing.first_with_room(@calendar, @tally, wanted_run(promise, year, today))
    refusals.check_has_room(db, promise, year, as_remembrance(run), today)
    @tally.add(run)
  }

  first
}
