// The rules about who may change what, and about how a request's rows belong together. The store
// checks them before it saves any change.
import server/saved_state { Checks, Tx }
import ./roles { Role }
import ./state { Answer, Promise, Request, State }

pub fn check_change(before: State, after: State, edit tx: Tx) {
  (user_id, is_master) = (copy tx.user_id, tx.role >= Role.guest_master.rank())

  kept_guests =
    tx.keeps_rule("nobody can ask in someone else's name", asks_as(user_id, before, after))
  proved require kept_guests

  kept_requests = tx.keeps_rule(
    "a guest can change only their own requests",
    is_master or changes_own_requests(user_id, before, after),
  )
  proved require kept_requests

  kept_correspondents = tx.keeps_rule(
    "only a guest master changes correspondents, their requests or their letters",
    is_master or leaves_correspondents(before, after),
  )
  proved require kept_correspondents

  releases_own = is_master or changes_own_promises(user_id, before, after)
  tx.guard_rule("a guest can release only their own promises", releases_own)

  // This never runs. That rule can only be proved of a State whose answers are linked, so this also
  // proves that they stay linked. The `if` leaves out the tests that break a rule on purpose.
  if not tx.skips_proof {
    proved require if are_answers_linked(before) { releases_own }
    proved require if are_answers_linked(before) { are_answers_linked(after) }
  }

  kept_words = tx.keeps_rule(
    "only a guest master changes the words of a request that's been answered",
    is_master or keeps_answered_words(before, after),
  )
  proved require kept_words

  kept_final = tx.keeps_rule("an answer is final", keeps_answers(before, after))
  proved require kept_final

  kept_answers = tx.keeps_rule(
    "only a guest master answers a request",
    is_master or answers_nothing(before, after),
  )
  proved require kept_answers

  kept_dates = tx.keeps_rule(
    "only a guest master corrects a promise's date",
    is_master or corrects_no_date(before, after),
  )
  proved require kept_dates

  kept_calendar = tx.keeps_rule(
    "only a guest master sets the feasts, the limits and the time zone",
    is_master or has_same_calendar(before, after),
  )
  proved require kept_calendar
}

// A request never changes hands, and a new one is the user's own or a correspondent's.
fn asks_as(user_id: Str, before: State, after: State) -> Bool {
  after.requests.all_changes(before.requests, (_, old_row, new_row) => {
    asker = new_row?.asker else return true
    match old_row {
      some(was) => asker == was.asker
      none => asker == :guest(user_id) or asker is :correspondent(_)
    }
  })
}

fn leaves_correspondents(before: State, after: State) -> Bool {
  after.correspondents.all_changes(before.correspondents, (_, _, _) => false)
    and after.posted.all_changes(before.posted, (_, _, _) => false)
    and after.requests.all_changes(before.requests, (_, old_row, new_row) => {
      old_row?.asker is not some(:correspondent(_))
        and new_row?.asker is not some(:correspondent(_))
    })
}

fn changes_own_requests(user_id: Str, before: State, after: State) -> Bool {
  after.requests.all_old_rows(before.requests, request => request.asker == :guest(user_id))
    and after.petitions.all_old_rows(before.petitions, petition => petition.owner == user_id)
}

fn changes_own_promises(user_id: Str, before: State, after: State) -> Bool {
  after.promises.all_old_rows(before.promises, promise => {
    before.requests.get(promise.request_id)?.asker == some(:guest(user_id))
  })
}

fn keeps_answered_words(before: State, after: State) -> Bool {
  after.petitions.all_changes(before.petitions, (id, _, new_row) => {
    may_change(before.requests.get(id)?.answer, is_erased: new_row is none)
  })
}

// Otherwise a guest could set their request waiting again, and then change its words. An accepted
// request's date follows its promise's.
fn keeps_answers(before: State, after: State) -> Bool {
  after.requests.all_changes(before.requests, (_, old_row, new_row) => {
    if (old_row, new_row) is (some(was), some(now)) and was.answer is :accepted(_) {
      return now == Request { ..was, anniversary: now.anniversary }
    }

    may_change(old_row?.answer, is_erased: new_row is none)
  })
}

fn may_change(answer: Answer?, is_erased: Bool) -> Bool {
  match answer {
    none | some(:waiting) => true
    some(:declined) => is_erased
    some(:accepted(_)) => false
  }
}

fn answers_nothing(before: State, after: State) -> Bool {
  after.requests.all_new_values(before.requests, it => it.answer, answer => answer is :waiting)
    and after.promises.all_changes(before.promises, (_, old_row, _) => old_row is not none)
}

// All that's left to do to a promise is to release it.
fn corrects_no_date(before: State, after: State) -> Bool {
  after.requests.all_old_rows(before.requests, request => request.answer is not :accepted(_))
    and after.promises.all_changes(before.promises, (_, old_row, new_row) => {
      (some(was), some(now)) = (old_row, new_row) else return true
      now == Promise { ..was, last_year: now.last_year }
    })
}

fn has_same_calendar(before: State, after: State) -> Bool {
  after.clock == before.clock
    and after.feasts.all_changes(before.feasts, (_, _, _) => false)
    and after.limits.all_changes(before.limits, (_, _, _) => false)
}

pub fn check_rows(before: State, after: State, edit checks: Checks) {
  are_paired = after.requests.all_changes(before.requests, (id, _, _) => is_paired(after, id))
    and after.petitions.all_changes(before.petitions, (id, _, _) => is_paired(after, id))
  checks.guard_rule("a request's words belong to the guest who asked", are_paired)

  have_correspondents = after.requests.all_new_values(
    before.requests,
    it => it,
    it => has_correspondent(after, it),
  )
    and after.correspondents.all_changes(
      before.correspondents,
      (_, _, new_row) => new_row is not none,
    )
  checks.guard_rule(
    "a request that's written in is accepted, and its correspondent is kept",
    have_correspondents,
  )

  requests_agree = after.requests.all_changes(before.requests, (id, old_row, new_row) => {
    has_promise(after, id, old_row?.answer) and has_promise(after, id, new_row?.answer)
  })

  promises_agree = after.promises.all_changes(before.promises, (number, old_row, new_row) => {
    has_request(after, number) and (old_row is none or old_row?.request_id == new_row?.request_id)
  })

  checks.guard_rule(
    "each accepted request has one promise, for what was asked",
    requests_agree and promises_agree,
  )
}

// An accepted request has the number of its own promise, which is how a release finds that.
spec fn are_answers_linked(db: State) -> Bool {
  every id: Text {
    if db.requests.row(id)?.answer is some(:accepted(number)) {
      db.promises.row(number)?.request_id == id
    }
  }
}

pub proof fn new_state_has_answers_linked() { claim are_answers_linked(State {}) }

fn is_paired(db: State, id: Str) -> Bool {
  db.requests.get(id)?.asker.owner() == db.petitions.get(id)?.owner
}

// This is true of any guest's request.
fn has_correspondent(db: State, request: Request) -> Bool {
  :correspondent(id) = request.asker else return true
  db.correspondents.has(id) and request.answer is :accepted(_)
}

// This is true of any answer but an acceptance.
fn has_promise(db: State, id: Str, answer: Answer?) -> Bool {
  some(:accepted(number)) = answer else return true
  db.promises.get(number)?.request_id == id and has_request(db, number)
}

fn has_request(db: State, number: Int) -> Bool {
  promise = db.promises.get(number) else return false
  request = db.requests.get(promise.request_id) else return false
  request.answer == :accepted(number)
    and (request.anniversary, request.days) == (promise.anniversary, promise.days)
}
