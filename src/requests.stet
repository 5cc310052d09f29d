// What a guest does: asks for a name to be remembered, and follows what becomes of the request.
import calls { Edit, Seen }
import time { Date }
import server/backend { Now, Tx, User }
import server/private_rows { Private }
import ../share/anniversary { Anniversary, Days }
import ../share/wording { Wording }
import ./access
import ./account
import ./book
import ./emails
import ./names
import ./repeats
import ./state { Asker, Petition, Request, State }
import ./years { Year }

// Anyone can join, so this keeps one person from burying the guest master in requests.
const max_waiting = 30

pub type Status = waiting | declined | promised | released

// A request as someone saw it when they decided what to do with it.
pub data Asked {
  key id: Text,
  wording: Wording,
  anniversary: Anniversary,
  days: Days,
  status: Status,
}

// A request, with what has become of it.
pub data Followed { asked: Asked, reply: Text, years: List<Year> }

pub fn shown(db: State, user: User, id: Str) -> Asked {
  wording = access.petition(db, user, id).wording
  request = access.request(db, user, id)
  Asked {
    id,
    wording,
    anniversary: request.anniversary,
    days: request.days,
    status: status(db, request),
  }
}

fn status(db: State, request: Request) -> Status {
  match request.answer {
    :waiting => :waiting
    :declined => :declined
    :accepted(number) if db.promise(number).last_year is none => :promised
    :accepted(_) => :released
  }
}

// All of one guest's or correspondent's requests, whatever has become of them.
pub fn all_of(db: State, user: User, asker: Asker) -> List<Asked> {
  access.request_ids_of(db, user, asker).map(id => {
    shown(db, user, id) catch _ { panic("whoever may list a request can open it") }
  })
}

pub fn followed(db: State, user: User, id: Str, today: Date) -> Followed {
  Followed {
    asked: shown(db, user, id),
    reply: access.petition(db, user, id).reply,
    years: match access.request(db, user, id).answer {
      :accepted(number) => years.of_promise(db, number, today)
      else => []
    },
  }
}

export query mine(user: User, db: State, now: Now) -> List<Followed> {
  today = db.today(now)
  access.request_ids_of(db, user, :guest(user.id)).map(id => {
    followed(db, user, id, today) catch _ { panic("a guest can open their own request") }
  })
}

// `asked_by` is a guest's name or a correspondent's. `corrections` is how often its date has been
// corrected.
pub data Record {
  followed: Followed,
  asked_by: Text,
  correspondent_id: Text?,
  asked_on: Date,
  corrections: Int,
  may_correct: Bool,
  may_correct_date: Bool,
  may_take_back: Bool,
}

export query one(user: User, db: State, now: Now, id: Text) -> Record {
  request = access.request(db, user, id)
  Record {
    followed: followed(db, user, id, db.today(now)),
    asked_by: name_of(db, user, request.asker),
    correspondent_id: if request.asker is :correspondent(asker_id) { asker_id } else { none },
    asked_on: request.asked_on,
    corrections: if request.answer is :accepted(number) {
      db.promise(number).corrections.size
    } else {
      0
    },
    may_correct: access.may_correct(user, request),
    may_correct_date: access.may_correct_dates(user) and status(db, request) is :promised,
    may_take_back: access.may_take_back(user, request),
  }
}

pub fn name_of(db: State, user: User, asker: Asker) -> Text {
  match asker {
    :guest(user_id) => account.name_of(db, user_id)
    :correspondent(id) => access.correspondent(db, user, id).name
  }
}

// Returns the new request's id.
export mutation ask(
  user: User,
  edit db: State,
  edit tx: Tx,
  wording: Wording,
  anniversary: Anniversary,
  days: Days,
) -> Text {
  check_can_be_read(wording)
  earlier = all_of(db, user, :guest(user.id))
  check_few_waiting(earlier)
  repeats.check_new(:guest(user.id), earlier, wording, anniversary)
  id = tx.new_id()
  db.requests.insert(id, Request {
    asker: :guest(user.id),
    asked_on: db.today(tx.now),
    anniversary,
    days,
  })

  db.petitions.insert(id, Private(user.id, Petition { wording }))
  id
}

// This isn't a `where` on the name's type, since a saved request that fails it still has to open.
pub fn check_can_be_read(wording: Wording) {
  if not names.has_letter_or_digit(wording.name) {
    fail calls.invalid("Enter a name with at least one letter or digit.", field: "name")
  }
}

fn check_few_waiting(earlier: [Asked]) {
  if earlier.count(it => it.status is :waiting) >= max_waiting {
    fail calls.invalid(
      "You have {max_waiting} requests waiting. Please let those be answered first."
    )
  }
}

export mutation correct(user: User, edit db: State, id: Text, change: Edit<Wording>) -> Wording {
  request = access.request_to_correct(db, user, id)
  saved = access.petition(db, user, id)
  wording = change.over(saved.wording)
  check_can_be_read(wording)
  repeats.check_renamed(db, user, request, saved.wording, wording)
  db.petitions.put(id, Private(request.asker.owner(), Petition { ..saved, wording }))
  wording
}

// Erases a request that's waiting, or was declined.
export mutation take_back(user: User, edit db: State, seen: Seen<Asked>) {
  id = seen.value.id
  seen.check_unchanged(shown(db, user, id))
  access.check_may_take_back(db, user, id)
  db.requests.remove(id)
  db.petitions.remove(id)
}

// Ends a promise, for its guest or for a guest master.
export mutation release(user: User, edit db: State, edit tx: Tx, seen: Seen<Asked>) {
  id = seen.value.id
  asked = shown(db, user, id)
  seen.check_unchanged(asked)
  if access.request(db, user, id).answer is :accepted(number) and asked.status is :promised {
    changes = book.release(edit db, number, db.today(tx.now))
    _ = emails.write_about_moves(db, edit tx, changes)
    emails.write_about(db, edit tx, id)
  } else {
    fail calls.invalid("There's no promise here to release.")
  }
}
