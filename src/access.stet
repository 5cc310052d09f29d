// Who may see and do what. Queries and mutations get their rows from these functions, and don't
// test the user themselves.
import calls
import server/backend { Staff, User }
import server/private_rows { Private }
import ../share/correspondent { Correspondent }
import ../share/wording { Intention, Wording }
import ./roles { Role }
import ./state { Asker, Petition, Request, State }

// Gives the oldest first. Only a guest master is given anyone else's.
pub fn request_ids_of(db: State, user: User, asker: Asker) -> List<Text> {
  claim result.is_empty() or asker == :guest(user.id) or user.role >= Role.guest_master.rank()

  if asker != :guest(user.id) and not is_guest_master(user) { return [] }
  match asker {
    :guest(user_id) => db.requests.all_with_key(it => it.guest, user_id).keys()
    :correspondent(id) => db.requests.all_with_key(it => it.correspondent, id).keys()
  }
}

pub fn waiting_requests(db: State, _staff: Staff) -> List<(Text, Request)> {
  db.requests.all_by(it => it.waiting).map(row => (row.key(), row.value()))
}

pub fn request_to_answer(db: State, _staff: Staff, id: Str) -> Request {
  saved = db.requests.get(id) else fail not_found()
  if saved.answer is not :waiting {
    fail calls.invalid("That request has been answered already.")
  }

  saved
}

// A stranger gets the same answer as if there were no such request.
pub fn request(db: State, user: User, id: Str) -> Request {
  claim if succeeds {
    result.asker == :guest(user.id) or user.role >= Role.guest_master.rank()
  }

  saved = db.requests.get(id) else fail not_found()
  if saved.asker != :guest(user.id) and not is_guest_master(user) { fail not_found() }
  saved
}

pub fn is_another_accounts(user: User, saved: Request) -> Bool {
  saved.asker is :guest(user_id) and user_id != user.id
}

// The words that were accepted are read aloud, so a guest can't swap them afterward.
pub fn may_correct(user: User, saved: Request) -> Bool {
  is_guest_master(user) or (saved.asker == :guest(user.id) and saved.answer is :waiting)
}

pub fn request_to_correct(db: State, user: User, id: Str) -> Request {
  saved = request(db, user, id)
  if not may_correct(user, saved) {
    fail calls.forbidden("This request has been answered, so ask the guest master to correct it.")
  }

  saved
}

// The mutation that does this takes a Staff.
pub fn may_correct_dates(user: User) -> Bool { is_guest_master(user) }

// A guest master declines someone else's request, so that the guest can tell what became of it.
pub fn may_take_back(user: User, saved: Request) -> Bool {
  saved.asker == :guest(user.id) and saved.answer is not :accepted(_)
}

pub fn check_may_take_back(db: State, user: User, id: Str) {
  if not may_take_back(user, request(db, user, id)) {
    fail calls.forbidden("Only the guest can take a request back, and not once it's been accepted.")
  }
}

pub fn petition(db: State, user: User, id: Str) -> Petition {
  stored = db.petitions.get(id) else fail not_found()
  open_petition(user, stored) else fail not_found()
}

pub fn open_petition(user: User, stored: Private<Petition>) -> Petition? {
  claim (result is not none) == (stored.owner == user.id or user.role >= Role.guest_master.rank())

  reads_for = if is_guest_master(user) { stored.owner } else { user.id }
  copy try stored.read(private_rows.read_as(reads_for))
}

pub fn correspondent(db: State, user: User, id: Str) -> Correspondent {
  claim succeeds
    == (user.role >= Role.guest_master.rank() and db.correspondents.row(id) is not none)

  missing = calls.not_found("There's no such correspondent.")
  if not is_guest_master(user) { fail missing }
  stored = db.correspondents.get(id) else fail missing
  (stored.read(private_rows.read_as(stored.owner)) else never).who
}

// A monk or a guest master. Only `community` can make one.
pub check Community {}

pub fn community(user: User) -> Community {
  claim succeeds == (user.role >= Role.monk.rank())

  if user.role < Role.monk.rank() {
    fail calls.forbidden("The reading list is only for the community.")
  }

  Community {}
}

// The part of a request that's read aloud. It leaves out who asked, and their note.
pub data Spoken { name: Text, said_as: Text, intention: Intention }

// This goes by a promise's number, so it can't reach a request that hasn't been accepted.
pub fn spoken(db: State, _reader: Community, number: Int) -> Spoken {
  id = db.promise(number).request_id
  stored = db.petitions.get(id) else panic("an accepted request is never erased")
  opened = stored.read(private_rows.read_as(stored.owner)) else never
  Wording { name, said_as, intention, .. } = opened.wording
  Spoken { name, said_as, intention }
}

fn is_guest_master(user: User) -> Bool { user.role >= Role.guest_master.rank() }

fn not_found() -> calls.CallError {
  calls.not_found("There's no such request. It may have been taken back.")
}
