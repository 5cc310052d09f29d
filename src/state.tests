// These tests break each rule on purpose. The mutations never do, so nothing else would notice if a
// rule were weakened or removed.
import ./book_helpers { append }

// Returns the name of the rule that this edit breaks, or "" if it's allowed. It starts from a State
// in which Ann has one request.
fn broken_rule(user_id: Str, role: Role, make_edit: fn(edit State)) -> Text {
  broken_rule_after(_ => {}, user_id, role, make_edit)
}

// The same, once `prepare` has changed that State.
fn broken_rule_after(
  prepare: fn(edit State),
  user_id: Str,
  role: Role,
  make_edit: fn(edit State),
) -> Text {
  var before = State { written_through: 1972 }
  put_request(edit before, "edith", "ann")
  prepare(edit before)
  var after = copy before, tx = saved_state.fake_tx(user_id, Moment.epoch(), role.rank())
  make_edit(edit after)
  saved_state.run_rules(before, after, edit tx)
  tx.broken_rule?.text() else ""
}

fn put_request(edit db: State, id: Str, guest_id: Str) {
  put_request_by(edit db, id, :guest(guest_id))
}

fn put_request_by(edit db: State, id: Str, asker: Asker) {
  anniversary = Anniversary { month: 5, day: 4 }
  db.requests.put(id, Request { asker, asked_on: time.date(Moment.epoch()), anniversary, days: 1 })

  wording = Wording { name: "Edith", intention: :departed }
  db.petitions.put(id, Private(asker.owner(), Petition { wording }))
}

fn erase_request(edit db: State, id: Str) {
  db.requests.remove(id)
  db.petitions.remove(id)
}

test "only a guest master can name someone else" {
  expect broken_rule("ann", :guest, db => db.user_names.put("ann", "Ann")) == ""
  expect broken_rule("gm", :guest_master, db => db.user_names.put("ann", "Ann")) == ""
  expect broken_rule("bo", :monk, db => db.user_names.put("ann", "Ann")).contains("name someone")
}

test "an unused invitation is from a current guest master" {
  expect broken_rule("gm", :guest_master, db => db.inviters.put("cy", "someone who has gone"))
    .contains("current guest master")
}

test "nobody can ask in someone else's name" {
  expect broken_rule("bo", :guest, db => put_request(edit db, "new", "bo")) == ""
  expect broken_rule("gm", :guest_master, db => put_request(edit db, each("new", "edith"), "bo"))
    .contains("someone else's name")
}

test "a guest can change only their own requests" {
  expect broken_rule("ann", :guest, db => erase_request(edit db, "edith")) == ""
  expect broken_rule("bo", :monk, db => erase_request(edit db, "edith")).contains("only their own")
}

test "a request's words belong to the guest who asked" {
  expect broken_rule("ann", :guest, db => db.petitions.remove("edith")).contains("words belong")
}

fn accept(edit db: State, id: Str, days: Days = 1) {
  promise = Promise {
    request_id: id,
    anniversary: Anniversary { month: 5, day: 4 },
    days,
    first_year: 1970,
  }

  number = append(edit db, promise)
  _ = db.requests.update(id, request => { request.answer = :accepted(number) })
  _ = book.rewrite(edit db, time.date(Moment.epoch()))
}

test "only a guest master answers a request" {
  expect broken_rule("gm", :guest_master, db => accept(edit db, "edith")) == ""
  expect broken_rule("ann", :monk, db => accept(edit db, "edith")).contains("answers a request")
}

test "each accepted request has one promise, for what was asked" {
  expect broken_rule("gm", :guest_master, db => {
    match each(0..4) {
      0 => accept(edit db, "nobody")
      1 => accept(edit db, "edith", days: 2)
      2 => for _ in 0..2 { accept(edit db, "edith") }
      else => _ = db.requests.update("edith", request => { request.answer = :accepted(7) })
    }
  }).contains("has one promise")
}

test "only a guest master sets the feasts, the limits and the time zone" {
  (day, role) = (Date { year: 2027, month: 5, day: 4 }, each(Role.monk, Role.guest_master))
  rule = broken_rule("ann", role, db => {
    match each(0..3) {
      0 => db.feasts.put(day, "A feast")
      1 => db.limits.put(day, 3)
      else => db.clock.zone = "Europe/Rome"
    }
  })

  expect if role is :monk { rule.contains("sets the feasts") } else { rule == "" }
}

test "the store checks the rules of the book too" {
  (placed, rule) = each((none, "once for each year"), (some(5), "first days with room"))
  expect broken_rule("gm", :guest_master, db => {
    accept(edit db, "edith")
    db.remembrances.remove((1, 1971))
    if placed is some(day) {
      first_day = Date { year: 1971, month: 5, day }
      db.remembrances.put((1, 1971), Remembrance { first_day, days: 1 })
    }
  }).contains(rule)
}

test "a guest can release only their own promises" {
  var before = State {}
  put_request(edit before, "edith", "ann")
  accept(edit before, "edith")
  user_id = each("ann", "bo")
  var after = copy before, tx = saved_state.fake_tx(user_id, Moment.epoch())
  _ = book.release(edit after, 1, time.date(Moment.epoch()))
  saved_state.run_rules(before, after, edit tx)
  expect (tx.broken_rule is none) == (user_id == "ann")
}

fn answer(edit db: State, is_accepted: Bool) {
  if is_accepted { return accept(edit db, "edith") }
  _ = db.requests.update("edith", request => { request.answer = :declined })
}

fn reword(edit db: State) {
  wording = Wording { name: "Rex", intention: :departed }
  db.petitions.put("edith", Private("ann", Petition { wording }))
}

fn correct_date(edit db: State) {
  anniversary = Anniversary { month: 5, day: 14 }
  _ = db.requests.update("edith", request => { request.anniversary = anniversary })
  _ = book.correct_date(edit db, 1, anniversary, time.date(Moment.epoch())) catch _ {
    panic("there's room")
  }
}

test "only a guest master corrects a promise's date" {
  role = each(Role.guest, Role.monk, Role.guest_master)
  rule = broken_rule_after(db => accept(edit db, "edith"), "ann", role, correct_date)
  expect if role is :guest_master { rule == "" } else { rule.contains("corrects a promise's date") }
}

test "an answered request changes only in its date, along with its promise" {
  (is_accepted, day, days, rule) =
    each((true, 14, 1, "has one promise"), (true, 4, 2, "is final"), (false, 14, 1, "is final"))
  expect broken_rule_after(db => answer(edit db, is_accepted), "gm", :guest_master, db => {
    _ = db.requests.update("edith", request => {
      (request.anniversary, request.days) = (Anniversary { month: 5, day }, days)
    })
  }).contains(rule)
}

test "only a guest master changes the words of a request that's been answered" {
  (is_accepted, role) = (each(true, false), each(Role.guest, Role.monk, Role.guest_master))
  expect broken_rule("ann", role, reword) == ""
  rule = broken_rule_after(db => answer(edit db, is_accepted), "ann", role, reword)
  expect if role is :guest_master { rule == "" } else { rule.contains("changes the words") }
}

test "a guest can erase a request that was declined, but not one that was accepted" {
  is_accepted = each(true, false)
  rule = broken_rule_after(
    db => answer(edit db, is_accepted),
    "ann",
    :guest,
    db => erase_request(edit db, "edith"),
  )
  expect if is_accepted { rule.contains("changes the words") } else { rule == "" }
}

test "an answer is final" {
  (is_accepted, role) = (each(true, false), each(Role.guest, Role.guest_master))
  expect broken_rule_after(db => answer(edit db, is_accepted), "ann", role, db => {
    _ = db.requests.update("edith", request => { request.answer = :waiting })
  }).contains("is final")
}

fn put_hale(edit db: State) {
  db.correspondents.put("hale", Private(the_house, AddressCard {
    who: Correspondent { name: "Mrs Hale" },
  }))
}

fn write_in_for_hale(edit db: State, id: Str) {
  put_request_by(edit db, id, :correspondent("hale"))
  accept(edit db, id)
}

test "only a guest master changes correspondents, their requests or their letters" {
  role = each(Role.guest, Role.monk, Role.guest_master)
  rule = match each(0..3) {
    0 => broken_rule("ann", role, put_hale)
    1 => broken_rule_after(put_hale, "ann", role, db => write_in_for_hale(edit db, "walter"))
    else => broken_rule("ann", role, db => db.posted.put(1, Told { is_released: true, dates: [] }))
  }

  expect if role is :guest_master { rule == "" } else { rule.contains("changes correspondents") }
}

test "a guest's request can't be handed to a correspondent" {
  expect broken_rule_after(put_hale, "gm", :guest_master, db => write_in_for_hale(edit db, "edith"))
    .contains("someone else's name")
}

test "a request that's written in is accepted, and its correspondent is kept" {
  expect broken_rule_after(put_hale, "gm", :guest_master, db => {
    match each(0..3) {
      0 => put_request_by(edit db, "walter", :correspondent("hale"))
      1 => db.correspondents.remove("hale")
      else => {
        put_request_by(edit db, "walter", :correspondent("nobody"))
        accept(edit db, "walter")
      }
    }
  }).contains("its correspondent is kept")
}

test "a request that was saved before there were correspondents stays its account's" (
  was: RequestV1,
) {
  now = Request.upgrade(was)
  expect now.asker == :guest(was.guest_id) and now.answer == was.answer
  expect (now.asked_on, now.anniversary, now.days) == (was.asked_on, was.anniversary, was.days)
}
