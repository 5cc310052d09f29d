// Proves that guests see only the names they asked for. Each function calls an export twice, with
// someone else's words swapped the second time, and claims that the reply or refusal is the same.
// Nothing calls this code. Add a function for each new export that a guest may use.
import calls { Edit, Seen }
import time { Date, YearMonth }
import server/backend { Now, Tx, User }
import server/private_rows { Private }
import ../share/anniversary { Anniversary, Days }
import ../share/wording { Wording }
import ./account
import ./reading
import ./requests { Asked }
import ./roles { Role }
import ./state { AddressCard, Petition, State }

// Other words for one request: its name, its note and the guest master's reply. And another name
// and address for one correspondent.
pub data Swap { id: Text, words: Petition, correspondent_id: Text, card: AddressCard }

// This doesn't ask access.stet, or a mistake there would change the rule along with the code.
fn swapped(db: State, user: User, swap: Swap) -> State {
  var other = copy db
  if db.correspondents.get(swap.correspondent_id) is some(saved)
      and user.role < Role.guest_master.rank() {
    other.correspondents.put(swap.correspondent_id, Private(saved.owner, swap.card))
  }

  stored = db.petitions.get(swap.id) else return other
  if stored.owner != user.id and user.role < Role.guest_master.rank() {
    other.petitions.put(swap.id, Private(stored.owner, swap.words))
  }

  other
}

fn own_requests(db: State, user: User) -> List<Asked> { requests.all_of(db, user, :guest(user.id)) }

type Outcome<T, E> = replied(T) | refused(E)

fn outcome<T, E>(call: fn() -> T fails E) -> Outcome<T, E> {
  :replied(call() catch refusal { return :refused(refusal) })
}

fn outcome_of_change<T, E>(db: State, call: fn(edit State) -> T fails E) -> Outcome<T, E> {
  var draft = copy db

  // allow(lost-edit): only the reply is compared.
  outcome(() => call(edit draft))
}

pub fn mine_hides_words(db: State, user: User, swap: Swap, now: Now) -> ProofOnly<Bool>
    fails nothing {
  claim result

  other = swapped(db, user, swap)
  first = outcome(() => requests.mine(user, db, now))
  second = outcome(() => requests.mine(user, other, now))
  proof_only(identical(first, second))
}

pub fn one_hides_words(db: State, user: User, swap: Swap, now: Now, id: Text) -> ProofOnly<Bool>
    fails nothing {
  claim result

  other = swapped(db, user, swap)
  first = outcome(() => requests.one(user, db, now, id))
  second = outcome(() => requests.one(user, other, now, id))
  proof_only(identical(first, second))
}

pub fn me_hides_words(db: State, user: User, swap: Swap) -> ProofOnly<Bool> fails nothing {
  claim result

  other = swapped(db, user, swap)
  first = outcome(() => account.me(user, db))
  second = outcome(() => account.me(user, other))
  proof_only(identical(first, second))
}

// Each new request gets a different id, so this compares only whether and why it's refused.
pub fn ask_hides_words(
  db: State,
  user: User,
  swap: Swap,
  edit tx: Tx,
  wording: Wording,
  anniversary: Anniversary,
  days: Days,
) -> ProofOnly<Bool> fails nothing {
  claim result

  other = swapped(db, user, swap)
  (earlier, other_earlier) = (own_requests(db, user), own_requests(other, user))
  prove identical(earlier, other_earlier)

  first = outcome_of_change(db, draft => {
    _ = requests.ask(user, edit draft, edit tx, wording, anniversary, days)
  })

  second = outcome_of_change(other, draft => {
    _ = requests.ask(user, edit draft, edit tx, wording, anniversary, days)
  })

  proof_only(identical(first, second))
}

pub fn correct_hides_words(
  db: State,
  user: User,
  swap: Swap,
  id: Text,
  change: Edit<Wording>,
) -> ProofOnly<Bool> fails nothing {
  claim result

  other = swapped(db, user, swap)
  (earlier, other_earlier) = (own_requests(db, user), own_requests(other, user))
  prove identical(earlier, other_earlier)

  first = outcome_of_change(db, draft => requests.correct(user, edit draft, id, change))
  second = outcome_of_change(other, draft => requests.correct(user, edit draft, id, change))
  proof_only(identical(first, second))
}

pub fn take_back_hides_words(
  db: State,
  user: User,
  swap: Swap,
  seen: Seen<Asked>,
) -> ProofOnly<Bool> fails nothing {
  claim result

  first = outcome_of_change(db, draft => requests.take_back(user, edit draft, seen))
  second =
    outcome_of_change(swapped(db, user, swap), draft => requests.take_back(user, edit draft, seen))
  proof_only(identical(first, second))
}

pub fn release_hides_words(
  db: State,
  user: User,
  swap: Swap,
  edit tx: Tx,
  seen: Seen<Asked>,
) -> ProofOnly<Bool> fails nothing {
  claim result

  first = outcome_of_change(db, draft => requests.release(user, edit draft, edit tx, seen))
  second = outcome_of_change(
    swapped(db, user, swap),
    draft => requests.release(user, edit draft, edit tx, seen),
  )
  proof_only(identical(first, second))
}

pub fn reading_refuses_guests(
  db: State,
  user: User,
  now: Now,
  date: Date?,
  month: YearMonth?,
) -> Bool fails nothing {
  claim result

  if user.role >= Role.monk.rank() { return true }
  outcome(() => reading.list(user, db, now, date)) is :refused(_)
    and outcome(() => reading.month(user, db, now, month)) is :refused(_)
}
