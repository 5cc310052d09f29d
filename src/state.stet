// What the server saves. Rows are held in memory, and each change is synced to a log on disk before
// the reply is sent.
import server/members
import server/private_rows { Private }
import server/saved_state
import server/store
import ../share/anniversary { Anniversary, Days }
import ../share/wording { Name, Wording }
import ./roles { Role }

pub data Request { guest_id: Text, anniversary: Anniversary, days: Days }

pub data RequestIndexes { guest: store.Index<Text> }

pub RequestIndexes is store.Indexes<Text, Request> {
  fn add_keys(edit self, _id: Text, request: Request) { @guest.add(request.guest_id) }
}

// All that's written about the person who is remembered. It's kept apart from the Request, so that
// the code which works out dates never handles a name.
pub data Petition { wording: Wording }

pub type State {
  pub user_names: store.Table<Text, Name> = store.Table(),  // by user id
  pub requests: store.Table<Text, Request, store.InMemory, RequestIndexes> = store.Table(),
  pub petitions: store.Table<Text, Private<Petition>> = store.Table(),  // by request id
}

pub State is store.Tables

pub const database = saved_state.Database<State>.new()

// Users sign in with an email address that they've shown is theirs. Their session is in a cookie.
pub const store_options: saved_state.Options = saved_state.Options {
  members: members.Options {
    token_transport: :cookie,
    names: :confirmed_emails,
    top_role: Role.guest_master.rank(),  // so that a guest master can hand over to another
  },
}

pub State is saved_state.Stored {
  keeps_members = true
  keeps_jobs = true
  staff_role = Role.guest_master.rank()

  // This runs after every change, whichever mutation, job or sign-up made it. If a rule is broken,
  // nothing is saved.
  fn rules(before: State, after: State, edit tx: saved_state.Tx) {
    State { user_names, requests, petitions } = after
    is_guest_master = tx.role >= Role.guest_master.rank()

    only_own_name = user_names.all_changes(before.user_names, (id, _, _) => id == tx.user_id)
    tx.guard_rule("only a guest master can name someone else", only_own_name or is_guest_master)

    asks_as_self = requests.all_changes(before.requests, (_, old_row, new_row) => {
      new_row is none or new_row?.guest_id == (old_row?.guest_id else tx.user_id)
    })

    kept_asks_as_self = tx.keeps_rule("nobody can ask in someone else's name", asks_as_self)
    proved require kept_asks_as_self

    only_own = requests.all_old_rows(before.requests, request => request.guest_id == tx.user_id)
      and petitions.all_old_rows(before.petitions, petition => petition.owner == tx.user_id)
    kept_only_own =
      tx.keeps_rule("a guest can change only their own requests", only_own or is_guest_master)
    proved require kept_only_own
  }

  // These hold of all the rows, so they're also tested when a new release starts.
  fn invariants(before: State, after: State, edit checks: saved_state.Checks) {
    State { requests, petitions, .. } = after

    is_paired = requests.all_changes(before.requests, (id, _, _) => after.is_paired(id))
      and petitions.all_changes(before.petitions, (id, _, _) => after.is_paired(id))
    checks.guard_rule("a request's words belong to the guest who asked", is_paired)
  }
}

fn State.is_paired(self, id: Str) -> Bool {
  @requests.get(id)?.guest_id == @petitions.get(id)?.owner
}
