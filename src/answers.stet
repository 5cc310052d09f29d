// The guest master's answers to the requests that are waiting.
import calls { Seen }
import time { Date }
import server/backend { Now, Staff, Tx, User }
import server/private_rows { Private }
import ../share/wording { Note }
import ./access
import ./book
import ./emails
import ./new_promise
import ./requests { Asked }
import ./room { Room }
import ./state { Petition, Request, State }
import ./years { Year }

// What the guest master decides on. If its date passes while the screen is open, `first_year`
// changes, and they're asked to look again.
pub data Proposal { asked: Asked, first_year: Int }

// `first` is where its first remembrance would go if it were accepted next.
pub data Waiting { proposal: Proposal, guest: Text, asked_on: Date, first: Year }

// Gives the oldest first.
export query waiting(staff: Staff, db: State, now: Now) -> List<Waiting> {
  (today, room) = (db.today(now), Room(db, db.today(now)))
  access.waiting_requests(db, staff).map(((id, request)) => {
    promise = new_promise.draft(request.anniversary, request.days, today)
    year = promise.first_year
    Waiting {
      proposal: proposal(db, staff, id, today),
      guest: requests.name_of(db, User.of_staff(staff), request.asker),
      asked_on: request.asked_on,
      first: years.shown(db, promise, year, room.first_days(promise, today), today),
    }
  })
}

// Returns where the first remembrance was placed.
export mutation accept(staff: Staff, edit db: State, edit tx: Tx, seen: Seen<Proposal>) -> Year {
  (id, today) = (copy seen.value.asked.id, db.today(tx.now))
  request = access.request_to_answer(db, staff, id)
  seen.check_unchanged(proposal(db, staff, id, today))

  number = new_promise.add(edit db, id, request.anniversary, request.days, today)
  db.requests.put(id, Request { ..request, answer: :accepted(number) })
  changes = book.rewrite_if_room(edit db, today)
  _ = emails.write_about_moves(db, edit tx, changes)
  emails.write_about(db, edit tx, id)
  years.of_promise(db, number, today).first() else panic("a new promise has an open year")
}

export mutation decline(staff: Staff, edit db: State, edit tx: Tx, seen: Seen<Asked>, reply: Note) {
  id = seen.value.id
  request = access.request_to_answer(db, staff, id)
  asked = requests.shown(db, User.of_staff(staff), id)
  seen.check_unchanged(asked)

  db.requests.put(id, Request { ..request, answer: :declined })
  db.petitions.put(id, Private(request.asker.owner(), Petition { wording: asked.wording, reply }))
  emails.write_about(db, edit tx, id)
}

fn proposal(db: State, staff: Staff, id: Str, today: Date) -> Proposal {
  asked = requests.shown(db, User.of_staff(staff), id)
  Proposal { first_year: new_promise.first_year(asked.anniversary, today), asked }
}
