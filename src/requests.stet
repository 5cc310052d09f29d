// What a guest does: asks for a name to be remembered, and follows what becomes of the request.
import server/backend { Tx, User }
import server/private_rows { Private }
import ../share/anniversary { Anniversary, Days }
import ../share/wording { Wording }
import ./access
import ./state { Petition, Request, State }

pub data Asked { key id: Text, wording: Wording, anniversary: Anniversary, days: Days }

pub fn shown(db: State, user: User, id: Str) -> Asked {
  Petition { wording } = access.petition(db, user, id)
  Request { anniversary, days, .. } = db.requests.get(id) else panic("a petition has a request")
  Asked { id, wording, anniversary, days }
}

export query mine(user: User, db: State) -> List<Asked> {
  access.own_request_ids(db, user).map(id => shown(db, user, id))
}

// Returns the new request's id.
export mutation ask(
  user: User,
  edit db: State,
  edit tx: Tx,
  wording: Wording,
  anniversary: Anniversary,
  days: Days,
) -> Text {
  id = tx.new_id()
  db.requests.insert(id, Request { guest_id: user.id, anniversary, days })
  db.petitions.insert(id, Private(user.id, Petition { wording }))
  id
}
