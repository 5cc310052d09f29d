// The guest master's correction of a date that was copied wrongly.
import calls
import server/backend { Staff, Tx, User }
import ../share/anniversary { Anniversary }
import ./access
import ./book
import ./emails
import ./requests
import ./state { Remembrance, Request, State }

// `corrections_seen` is how often the date had been corrected when the form was opened. The date
// itself wouldn't do, since it may have been changed and put back.
export mutation correct(
  staff: Staff,
  edit db: State,
  edit tx: Tx,
  id: Text,
  corrections_seen: Int,
  anniversary: Anniversary,
) {
  request = access.request(db, User.of_staff(staff), id)
  :accepted(number) = request.answer
    else fail calls.invalid("That request hasn't been accepted, so its date can't be corrected.")
  promise = db.promise(number)
  if promise.last_year is not none {
    fail calls.invalid("That promise has been released, so its date can't be corrected.")
  }

  if promise.corrections.size != corrections_seen {
    fail calls.invalid(
      "The date has changed since you opened this form, and is now {promise.anniversary.in_words()}. Cancel, and look at it again."
    )
  }

  if anniversary == promise.anniversary { return }
  check_not_repeated(db, staff, id, request, anniversary)

  last_written = db.written_through
  old_days = days_through(db, number, last_written)
  db.requests.put(id, Request { ..request, anniversary })
  changes = book.correct_date(edit db, number, anniversary, db.today(tx.now))

  // Its years that were already written have been placed afresh, perhaps on the same days.
  others = changes.filter(change => change.key.0 != number or change.key.1 > last_written)
  _ = emails.write_about_moves(db, edit tx, others)
  if days_through(db, number, last_written) != old_days { emails.write_about(db, edit tx, id) }
}

fn days_through(db: State, number: Int, year: Int) -> List<Remembrance> {
  db.remembrances.all().under(number).through((number, year)).values()
}

fn check_not_repeated(
  db: State,
  staff: Staff,
  id: Str,
  request: Request,
  anniversary: Anniversary,
) {
  user = User.of_staff(staff)
  theirs = access.request_ids_of(db, staff, request.asker).map(it => requests.shown(db, user, it))
  if requests.is_repeat(theirs, access.petition(db, user, id).wording, anniversary) {
    fail calls.invalid(
      "{requests.name_of(db, user, request.asker)} already has that name on that date, waiting or promised."
    )
  }
}
