// Which correspondents are due a letter. This is worked out from the book each time that it's
// asked, so no change to the book has to remember it.
import time { Date }
import ../share/dates { Span }
import ./correspondents
import ./state { RemembranceKey, State }
import ./years

// Gives their ids, in the order that they were first written in.
pub fn everyone_due(db: State, today: Date) -> List<Text> {
  claim every id: Text { result.has(id) == is_due_by_rule(db, id, today) }

  db.correspondents.all().keys().filter(id => is_due(db, id, today))
}

fn is_due(db: State, id: Str, today: Date) -> Bool {
  claim result == any request_id: Text { is_out_of_date_for(db, id, request_id, today) }

  promises = correspondents.promises_of(db, id)
  for at, (number, request_id) in promises {
    invariant every (done, _) in promises[..at] { not is_out_of_date(db, done, today) }

    if needs_telling(db, number, today) {
      prove is_out_of_date_for(db, id, request_id, today)
      return true
    }
  }

  prove every request_id: Text {
    if db.requests.row(request_id) is some(request)
        and request.asker == :correspondent(id)
        and request.answer is :accepted(number) {
      promises.has((number, request_id))
    }
  }

  false
}

fn needs_telling(db: State, number: Int, today: Date) -> Bool {
  claim result == is_out_of_date(db, number, today)

  told = db.posted.get(number)
  if told?.is_released == false and db.promise(number).last_year is not none { return true }

  given = days_after(told?.dates else [], today)
  kept = days_after(years.of_promise(db, number, today).map(year => year.dates), today)
  prove every day: Date {
    given.has(day) == (day > today and was_given(db, number, day))
  }

  prove every day: Date {
    kept.has(day) == (day > today and is_read_on(db, number, day))
  }

  if kept.min() is some(next) and not given.has(next) {
    prove is_next_day(db, number, today, next)
    return true
  }

  is_kept = Set.of(kept)
  given.any(day => not is_kept.has(day))
}

fn days_after(spans: [Span], today: Date) -> List<Date> {
  claim every day: Date {
    result.has(day) == (day > today and any span in spans { span.first <= day <= span.last })
  }

  spans.flat_map(span => span.first.through(span.last)).filter(day => day > today)
}

// The rule in NOTES.md, in terms of the saved rows. None of this runs.

pub spec fn is_due_by_rule(db: State, id: Str, today: Date) -> Bool {
  opaque
  db.correspondents.row(id) is not none
    and any request_id: Text { is_out_of_date_for(db, id, request_id, today) }
}

spec fn is_out_of_date_for(db: State, id: Str, request_id: Str, today: Date) -> Bool {
  db.requests.row(request_id) is some(request)
    and request.asker == :correspondent(id)
    and request.answer is :accepted(number)
    and is_out_of_date(db, number, today)
}

spec fn is_out_of_date(db: State, number: Int, today: Date) -> Bool {
  opaque
  (any day: Date {
    day > today and was_given(db, number, day) and not is_read_on(db, number, day)
  })
    or (any day: Date {
      is_next_day(db, number, today, day) and not was_given(db, number, day)
    })
    or (db.posted.row(number) is some(told)
      and not told.is_released
      and db.promises.row(number)?.last_year is not none)
}

spec fn was_given(db: State, number: Int, day: Date) -> Bool {
  db.posted.row(number) is some(told) and any span in told.dates { span.first <= day <= span.last }
}

pub spec fn is_read_on(db: State, number: Int, day: Date) -> Bool {
  any key: RemembranceKey {
    key.0 == number and db.remembrances.row(key) is some(placed) and placed.falls_on(day)
  }
}

spec fn is_next_day(db: State, number: Int, today: Date, day: Date) -> Bool {
  day > today and is_read_on(db, number, day) and every sooner: Date {
    not (today < sooner < day and is_read_on(db, number, sooner))
  }
}
