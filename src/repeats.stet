// The rule against repeats: a guest or a correspondent can't be given a name on a date if they have
// that already, waiting or promised. A paste judges its many lines by `taken` and `key`.
import calls
import server/backend { User }
import ../share/anniversary { Anniversary }
import ../share/wording { Wording }
import ./access
import ./names
import ./requests { Asked }
import ./state { Asker, Request, State }

// One asker's requests repeat each other if they have the same key.
pub type Key = (Text, Anniversary)

pub fn key(wording: Wording, anniversary: Anniversary) -> Key {
  (names.key(wording.name), anniversary)
}

// What's declined or released is in nobody's way.
fn key_taken_by(asked: Asked) -> Key? {
  if asked.status is :waiting | :promised { key(asked.wording, asked.anniversary) } else { none }
}

pub fn taken(theirs: [Asked]) -> Set<Key> { Set.of(theirs.filter_map(key_taken_by)) }

// A name's key is slow to work out, so this compares the dates first.
fn is_repeat(theirs: [Asked], wording: Wording, anniversary: Anniversary) -> Bool {
  sought = key(wording, anniversary)
  theirs.any(it => it.anniversary == anniversary and key_taken_by(it) == sought)
}

pub const correspondent_refusal = "This correspondent already has that name on that date."

// For a request that's asked for or written in. `theirs` is all of the asker's requests.
pub fn check_new(asker: Asker, theirs: [Asked], wording: Wording, anniversary: Anniversary) {
  if not is_repeat(theirs, wording, anniversary) { return }
  refusal = match asker {
    :guest(_) => "You've already asked for that name on that date."
    :correspondent(_) => correspondent_refusal
  }

  fail calls.invalid(refusal, field: "name")
}

// A corrected name counts as a new request, even if this one is declined or released. But a repeat
// that's saved already can have its other words corrected.
pub fn check_renamed(db: State, user: User, request: Request, was: Wording, now: Wording) {
  // This never stops a guest master from correcting another account's request.
  claim if fails {
    request.asker == :guest(user.id) or request.asker is :correspondent(_)
  }

  if access.is_another_accounts(user, request) or names.are_same(was.name, now.name) { return }
  check_new(request.asker, requests.all_of(db, user, request.asker), now, request.anniversary)
}

// A corrected date is checked whoever asked. Its form has no field for the name.
pub fn check_redated(db: State, user: User, asker: Asker, wording: Wording, to: Anniversary) {
  if is_repeat(requests.all_of(db, user, asker), wording, to) {
    fail calls.invalid(
      "{requests.name_of(db, user, asker)} already has that name on that date, waiting or promised."
    )
  }
}
