// These tests break each rule on purpose. The mutations never do, so nothing else would notice if a
// rule were weakened or removed.

// Returns the name of the rule that this edit breaks, or "" if it's allowed. It starts from a State
// in which Ann has one request.
fn broken_rule(user_id: Str, role: Role, make_edit: fn(edit State)) -> Text {
  var before = State {}
  put_request(edit before, "edith", "ann")
  var after = copy before, tx = saved_state.fake_tx(user_id, Moment.epoch(), role.rank())
  make_edit(edit after)
  saved_state.run_rules(before, after, edit tx)
  tx.broken_rule?.text() else ""
}

fn put_request(edit db: State, id: Str, guest_id: Str) {
  anniversary = Anniversary { month: 5, day: 4 }
  db.requests.put(id, Request { guest_id, anniversary, days: 1 })
  wording = Wording { name: "Edith", intention: :departed }
  db.petitions.put(id, Private(guest_id, Petition { wording }))
}

fn erase_request(edit db: State, id: Str) {
  db.requests.remove(id)
  db.petitions.remove(id)
}

test "only a guest master can name someone else" {
  expect broken_rule("ann", :guest, db => db.user_names.put("ann", "Ann")) == ""
  expect broken_rule("gm", :guest_master, db => db.user_names.put("ann", "Ann")) == ""
  expect broken_rule("bo", :monk, db => db.user_names.put("ann", "Ann")).contains("name someone")
}

test "nobody can ask in someone else's name" {
  expect broken_rule("bo", :guest, db => put_request(edit db, "new", "bo")) == ""
  expect broken_rule("gm", :guest_master, db => put_request(edit db, each("new", "edith"), "bo"))
    .contains("someone else's name")
}

test "a guest can change only their own requests" {
  expect broken_rule("ann", :guest, db => erase_request(edit db, "edith")) == ""
  expect broken_rule("bo", :monk, db => erase_request(edit db, "edith")).contains("only their own")
}

test "a request's words belong to the guest who asked" {
  expect broken_rule("ann", :guest, db => db.petitions.remove("edith")).contains("words belong")
}
