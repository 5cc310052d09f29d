// The rules about people's names and invitations, which the store checks before it saves any
// change.
import server/saved_state { Tx }
import ./roles { Role }
import ./state { State }

pub fn check_change(before: State, after: State, edit tx: Tx) {
  is_master = tx.role >= Role.guest_master.rank()
  tx.guard_rule(
    "only a guest master can name someone else",
    is_master or names_only(tx.user_id, before, after),
  )

  tx.guard_rule("an unused invitation is from a current guest master", have_senders(after, tx))
}

fn names_only(user_id: Str, before: State, after: State) -> Bool {
  after.user_names.all_changes(before.user_names, (id, _, _) => id == user_id)
}

// This looks at every invitation, since demoting a sender changes none of their rows.
fn have_senders(db: State, tx: Tx) -> Bool {
  db.inviters.all().values().all(id => {
    tx.members.get(id) is some(sender)
      and sender.role >= Role.guest_master.rank()
      and not sender.disabled
  })
}
