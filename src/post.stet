// The letters that a guest master prints and posts to correspondents. A letter is always on paper,
// and what guests are sent is in emails.stet.
import time { Date }
import server/backend { Now, Staff, User }
import ../share/anniversary { Anniversary, Days }
import ../share/correspondent { Correspondent }
import ../share/dates { Span }
import ./access
import ./correspondents
import ./post_due
import ./state { State, Told }
import ./years

pub data Dates { span: Span, is_provisional: Bool }

// One promise, with each of its remembrances that isn't over.
pub data Item {
  key number: Int,
  name: Text,
  anniversary: Anniversary,
  days: Days,
  is_released: Bool,
  remembrances: List<Dates>,
}

pub data Letter { key correspondent_id: Text, to: Correspondent, dated: Date, items: List<Item> }

export query due(staff: Staff, db: State, now: Now) -> List<Letter> {
  claim if succeeds {
    every id: Text {
      (any listed in result { listed.correspondent_id == id })
        == post_due.is_due_by_rule(db, id, db.today(now))
    }
  }

  today = db.today(now)
  post_due.everyone_due(db, today).map(id => letter(db, User.of_staff(staff), id, today))
}

fn letter(db: State, user: User, id: Str, dated: Date) -> Letter {
  claim if succeeds { result.correspondent_id == id }
  claim if succeeds {
    every item in result.items {
      every it in item.remembrances { is_kept(db, item.number, it.span) }
    }
  }

  to = access.correspondent(db, user, id)
  items = correspondents.promises_of(db, id).map(((number, request_id)) => {
    promise = db.promise(number)
    Item {
      number,
      name: access.petition(db, user, request_id).wording.name,
      anniversary: promise.anniversary,
      days: promise.days,
      is_released: promise.last_year is not none,
      remembrances: years.of_promise(db, number, dated)
        .filter(year => year.progress is not :read)
        .map(year => Dates { span: year.dates, is_provisional: year.is_provisional }),
    }
  })

  Letter { correspondent_id: id, to, dated, items }
}

// Takes the letters as they were shown. It leaves any whose promises or dates have changed since,
// and returns their correspondents' ids.
export mutation mark_posted(staff: Staff, edit db: State, letters: List<Letter>) -> List<Text> {
  // The harm: a letter is taken for posted, though it has a day on which the name won't be read.
  claim marks_no_wrong_day(old db, db)

  var changed = List<Text>()
  for shown in letters {
    invariant marks_no_wrong_day(old db, db)

    // With the same date, a remembrance that has only ended since then is still in it.
    current = letter(db, User.of_staff(staff), shown.correspondent_id, shown.dated)
    if substance(shown) == substance(current) {
      for (number, told) in substance(current) {
        invariant marks_no_wrong_day(old db, db)

        db.posted.put(number, told)
      }
    } else {
      changed.push(shown.correspondent_id)
    }
  }

  changed
}

// Leaves out the words, a promise's own date and which dates are provisional, since those never
// make a letter due.
fn substance(shown: Letter) -> List<(Int, Told)> {
  shown.items.map(item => {
    (
      item.number,
      Told { is_released: item.is_released, dates: item.remembrances.map(it => it.span) },
    )
  })
}

spec fn is_kept(db: State, number: Int, span: Span) -> Bool {
  every day: Date {
    if span.first <= day <= span.last { post_due.is_read_on(db, number, day) }
  }
}

spec fn marks_no_wrong_day(before: State, after: State) -> Bool {
  identical(after, State { ..before, posted: after.posted }) and every number: Int {
    after.posted.row(number) == before.posted.row(number)
      or (after.posted.row(number) is some(told)
        and every span in told.dates { is_kept(before, number, span) })
  }
}
