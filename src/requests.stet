// What a guest does: asks for a name to be remembered, and follows what becomes of the request.
import calls { Edit, Seen }
import time { Date }
import server/backend { Now, Tx, User }
import server/private_rows { Private }
import ../share/anniversary { Anniversary, Days }
import ../share/wording { Wording }
import ./access
import ./account
import ./book
import ./correspondents
import ./emails
import ./names
import ./state { Asker, Petition, Request, State }
import ./years { Year }

// Anyone can join, so this keeps one person from burying the guest master in requests.
const max_waiting = 30

pub type Status = waiting | declined | promised | released

// A request as someone saw it when they decided what to do with it.
pub data Asked {
  key id: Text,
  wording: Wording,
  anniversary: Anniversary,
  days: Days,
  status: Status,
}

// A request, with what has become of it.
pub data Followed { asked: Asked, reply: Text, years: List<Year> }

pub fn shown(db: State, user: User, id: Str) -> Asked {
  wording = access.petition(db, user, id).wording
  request = access.request(db, user, id)
  Asked {
    id,
    wording,
    anniversary: request.anniversary,
    days: request.days,
    status: status(db, request),
  }
}

fn status(db: State, request: Request) -> Status {
  match request.answer {
    :waiting => :waiting
    :declined => :declined
    :accepted(number) if db.promise(number).last_year is none => :promised
    :accepted(_) => :released
  }
}

pub fn followed(db: State, user: User, id: Str, today: Date) -> Followed {
  Followed {
    asked: shown(db, user, id),
    reply: access.petition(db, user, id).reply,
    years: match access.request(db, user, id).answer {
      :accepted(number) => years.of_promise(db, number, today)
      else => []
    },
  }
}

export query mine(user: User, db: State, now: Now) -> List<Followed> {
  today = db.today(now)
  access.own_request_ids(db, user).map(id => {
    followed(db, user, id, today) catch _ { panic("a guest can open their own request") }
  })
}

// `asked_by` is a guest's name or a correspondent's. `corrections` is how often its date has been
// corrected.
pub data Record {
  followed: Followed,
  asked_by: Text,
  correspondent_id: Text?,
  asked_on: Date,
  corrections: Int,
  may_correct: Bool,
  may_correct_date: Bool,
  may_take_back: Bool,
}

export query one(user: User, db: State, now: Now, id: Text) -> Record {
  request = access.request(db, user, id)
  Record {
    followed: followed(db, user, id, db.today(now)),
    asked_by: name_of(db, user, request.asker),
    correspondent_id: if request.asker is :correspondent(asker_id) { asker_id } else { none },
    asked_on: request.asked_on,
    corrections: if request.answer is :accepted(number) {
      db.promise(number).corrections.size
    } else {
      0
    },
    may_correct: access.may_correct(user, request),
    may_correct_date: access.may_correct_dates(user) and status(db, request) is :promised,
    may_take_back: access.may_take_back(user, request),
  }
}

pub fn name_of(db: State, user: User, asker: Asker) -> Text {
  match asker {
    :guest(user_id) => account.name_of(db, user_id)
    :correspondent(id) => access.correspondent(db, user, id).name
  }
}

// Returns the new request's id.
export mutation ask(
  user: User,
  edit db: State,
  edit tx: Tx,
  wording: Wording,
  anniversary: Anniversary,
  days: Days,
) -> Text {
  check_can_be_read(wording)
  check_may_ask(asked_by(db, user), wording, anniversary)
  id = tx.new_id()
  db.requests.insert(id, Request {
    asker: :guest(user.id),
    asked_on: db.today(tx.now),
    anniversary,
    days,
  })

  db.petitions.insert(id, Private(user.id, Petition { wording }))
  id
}

pub fn asked_by(db: State, user: User) -> List<Asked> {
  access.own_request_ids(db, user).map(id => {
    shown(db, user, id) catch _ { panic("a guest can open their own request") }
  })
}

// This isn't a `where` on the name's type, since a saved request that fails it still has to open.
pub fn check_can_be_read(wording: Wording) {
  if not names.has_letter_or_digit(wording.name) {
    fail calls.invalid("Enter a name with at least one letter or digit.", field: "name")
  }
}

fn check_may_ask(earlier: [Asked], wording: Wording, anniversary: Anniversary) {
  if earlier.count(it => it.status is :waiting) >= max_waiting {
    fail calls.invalid(
      "You have {max_waiting} requests waiting. Please let those be answered first."
    )
  }

  check_not_repeated(earlier, wording, anniversary)
}

fn check_not_repeated(others: [Asked], wording: Wording, anniversary: Anniversary) {
  if is_repeat(others, wording, anniversary) {
    fail calls.invalid("You've already asked for that name on that date.", field: "name")
  }
}

pub fn is_repeat(others: [Asked], wording: Wording, anniversary: Anniversary) -> Bool {
  others.any(other => {
    is_same = other.anniversary == anniversary and names.are_same(other.wording.name, wording.name)
    is_same and other.status is :waiting | :promised
  })
}

export mutation correct(user: User, edit db: State, id: Text, change: Edit<Wording>) -> Wording {
  own = asked_by(db, user)
  request = access.request_to_correct(db, user, id)
  saved = access.petition(db, user, id)
  wording = change.over(saved.wording)
  check_can_be_read(wording)
  check_may_rename(own, id, wording)
  if request.asker is :correspondent(asker_id)
      and not names.are_same(saved.wording.name, wording.name) {
    correspondents.check_not_repeated(db, user, asker_id, wording, request.anniversary)
  }

  db.petitions.put(id, Private(request.asker.owner(), Petition { ..saved, wording }))
  wording
}

// Otherwise a guest could ask for a name twice, by correcting another request to it.
fn check_may_rename(own: [Asked], id: Str, wording: Wording) {
  // This never stops a guest master from correcting someone else's.
  claim if fails {
    any other in own { other.id == id }
  }

  renamed = own.first_where(it => it.id == id) else return
  if names.are_same(renamed.wording.name, wording.name) { return }
  check_not_repeated(own, wording, renamed.anniversary)
}

// Erases a request that's waiting, or was declined.
export mutation take_back(user: User, edit db: State, seen: Seen<Asked>) {
  id = seen.value.id
  seen.check_unchanged(shown(db, user, id))
  access.check_may_take_back(db, user, id)
  db.requests.remove(id)
  db.petitions.remove(id)
}

// Ends a promise, for its guest or for a guest master.
export mutation release(user: User, edit db: State, edit tx: Tx, seen: Seen<Asked>) {
  id = seen.value.id
  asked = shown(db, user, id)
  seen.check_unchanged(asked)
  if access.request(db, user, id).answer is :accepted(number) and asked.status is :promised {
    changes = book.release(edit db, number, db.today(tx.now))
    _ = emails.write_about_moves(db, edit tx, changes)
    emails.write_about(db, edit tx, id)
  } else {
    fail calls.invalid("There's no promise here to release.")
  }
}
