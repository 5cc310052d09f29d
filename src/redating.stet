// The guest master's correction of a date that was copied wrongly.
import calls
import server/backend { Staff, Tx, User }
import ../share/anniversary { Anniversary }
import ./access
import ./book
import ./emails
import ./repeats
import ./state { Remembrance, Request, State }

// `corrections_seen` is how often the date had been corrected when the form was opened. The date
// itself wouldn't do, since it may have been changed and put back.
export mutation correct(
  staff: Staff,
  edit db: State,
  edit tx: Tx,
  id: Text,
  corrections_seen: Int,
  anniversary: Anniversary,
) {
  user = User.of_staff(staff)
  request = access.request(db, user, id)
  :accepted(number) = request.answer
    else fail calls.invalid("That request hasn't been accepted, so its date can't be corrected.")
  promise = db.promise(number)
  if promise.last_year is not none {
    fail calls.invalid("That promise has been released, so its date can't be corrected.")
  }

  if promise.corrections.size != corrections_seen {
    fail calls.invalid(
      "The date has changed since you opened this form, and is now {promise.anniversary.in_words()}. Cancel, and look at it again."
    )
  }

  if anniversary == promise.anniversary { return }
  repeats.check_redated(db, user, request.asker, access.petition(db, user, id).wording, anniversary)

  last_written = db.written_through
  old_days = days_through(db, number, last_written)
  db.requests.put(id, Request { ..request, anniversary })
  changes = book.correct_date(edit db, number, anniversary, db.today(tx.now))

  // Its years that were already written have been placed afresh, perhaps on the same days.
  others = changes.filter(change => change.key.0 != number or change.key.1 > last_written)
  _ = emails.write_about_moves(db, edit tx, others)
  if days_through(db, number, last_written) != old_days { emails.write_about(db, edit tx, id) }
}

fn days_through(db: State, number: Int, year: Int) -> List<Remembrance> {
  db.remembrances.all().under(number).through((number, year)).values()
}
