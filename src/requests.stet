// What a guest does: asks for a name to be remembered, and follows what becomes of the request.
import time { Date }
import server/backend { Now, Tx, User }
import server/private_rows { Private }
import ../share/anniversary { Anniversary, Days }
import ../share/wording { Wording }
import ./access
import ./state { Petition, Request, State }
import ./years { Year }

pub type Status = waiting | declined | promised | released

// A request as someone saw it when they decided what to do with it.
pub data Asked {
  key id: Text,
  wording: Wording,
  anniversary: Anniversary,
  days: Days,
  status: Status,
}

// A request, with what has become of it.
pub data Followed { asked: Asked, reply: Text, years: List<Year> }

pub fn shown(db: State, user: User, id: Str) -> Asked {
  wording = access.petition(db, user, id).wording
  request = access.request(db, user, id)
  Asked {
    id,
    wording,
    anniversary: request.anniversary,
    days: request.days,
    status: status(db, request),
  }
}

fn status(db: State, request: Request) -> Status {
  match request.answer {
    :waiting => :waiting
    :declined => :declined
    :accepted(number) if db.promises.get(number)?.last_year is none => :promised
    :accepted(_) => :released
  }
}

fn followed(db: State, user: User, id: Str, today: Date) -> Followed {
  Followed {
    asked: shown(db, user, id),
    reply: access.petition(db, user, id).reply,
    years: match access.request(db, user, id).answer {
      :accepted(number) => years.of_promise(db, number, today)
      else => []
    },
  }
}

export query mine(user: User, db: State, now: Now) -> List<Followed> {
  today = db.today(now)
  access.own_request_ids(db, user).map(id => followed(db, user, id, today))
}

// Returns the new request's id.
export mutation ask(
  user: User,
  edit db: State,
  edit tx: Tx,
  wording: Wording,
  anniversary: Anniversary,
  days: Days,
) -> Text {
  id = tx.new_id()
  db.requests.insert(id, Request {
    guest_id: user.id,
    asked_on: db.today(tx.now),
    anniversary,
    days,
  })

  db.petitions.insert(id, Private(user.id, Petition { wording }))
  id
}
