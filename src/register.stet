// The guest master's view of the whole book.
import fields
import time { Date }
import server/backend { Now, Staff, User }
import ../share/anniversary { a_leap_year }
import ./access
import ./requests
import ./state { Promise, State }
import ./years

pub type Standing = on_its_date | moved | released

// `asked_by` is a guest's name or a correspondent's. `date` is the anniversary in a leap year, so
// that a table can sort by it. `next` is the first day on which the name is read, from today on.
pub data Entry {
  number: Int,
  request_id: Text,
  name: Text,
  asked_by: Text,
  date: Date,
  days: Int,
  next: Date?,
  standing: Standing,
}

pub Entry is fields.Fields

// Gives every promise, in the order that they were accepted.
export query entries(staff: Staff, db: State, now: Now) -> List<Entry> {
  (user, today) = (User.of_staff(staff), db.today(now))
  db.promises.all().to_list().map(((number, promise)) => entry(db, user, number, promise, today))
}

fn entry(db: State, user: User, number: Int, promise: Promise, today: Date) -> Entry {
  Promise { request_id, anniversary, days, last_year, .. } = promise
  next = years.of_promise(db, number, today).first_where(year => year.progress is not :read)
  Entry {
    number,
    request_id,
    name: access.petition(db, user, request_id).wording.name,
    asked_by: requests.name_of(db, user, access.request(db, user, request_id).asker),
    date: anniversary.in_year(a_leap_year),
    days,
    next: next.map(year => if year.progress is :being_read { today } else { year.dates.first }),
    standing: standing(
      is_released: last_year is not none,
      has_moved: next?.moved_because is not none,
    ),
  }
}

table standing(is_released: Bool, has_moved: Bool) -> Standing {
  true  | _     => :released
  false | true  => :moved
  false | false => :on_its_date
}
