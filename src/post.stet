// The letters that a guest master prints and posts to correspondents. letters.stet has the emails
// to guests.
import time { Date }
import server/backend { Now, Staff, User }
import ../share/correspondent { Correspondent }
import ../share/dates { Span }
import ./access
import ./correspondents
import ./post_due
import ./state { State, Told }
import ./years

pub data Dates { span: Span, is_provisional: Bool }

// One promise, with each of its remembrances that isn't over.
pub data Item { key number: Int, name: Text, is_released: Bool, remembrances: List<Dates> }

pub data Letter { key correspondent_id: Text, to: Correspondent, dated: Date, items: List<Item> }

export query due(staff: Staff, db: State, now: Now) -> List<Letter> {
  today = db.today(now)
  post_due.everyone_due(db, today).map(id => letter(db, User.of_staff(staff), id, today))
}

fn letter(db: State, user: User, id: Str, dated: Date) -> Letter {
  to = access.correspondent(db, user, id)
  items = correspondents.promises_of(db, id).map(((number, request_id)) => Item {
    number,
    name: access.petition(db, user, request_id).wording.name,
    is_released: db.promise(number).last_year is not none,
    remembrances: years.of_promise(db, number, dated)
      .filter(year => year.progress is not :read)
      .map(year => Dates { span: year.dates, is_provisional: year.is_provisional }),
  })

  Letter { correspondent_id: id, to, dated, items }
}

// Takes the letters as they were shown. It leaves any whose promises or dates have changed since,
// and returns their correspondents' ids.
export mutation mark_posted(staff: Staff, edit db: State, letters: List<Letter>) -> List<Text> {
  var changed = List<Text>()
  for shown in letters {
    // With the same date, a remembrance that has only ended since then is still in it.
    current = letter(db, User.of_staff(staff), shown.correspondent_id, shown.dated)
    if substance(shown) == substance(current) {
      for (number, told) in substance(shown) { db.posted.put(number, told) }
    } else {
      changed.push(shown.correspondent_id)
    }
  }

  changed
}

// Leaves out the words, and which dates are provisional, since those never make a letter due.
fn substance(shown: Letter) -> List<(Int, Told)> {
  shown.items.map(item => {
    (
      item.number,
      Told { is_released: item.is_released, dates: item.remembrances.map(it => it.span) },
    )
  })
}
