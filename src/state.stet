// What the server saves, and the rules that it follows. Rows are held in memory, and each change is
// synced to a log on disk before the reply is sent.
import server/members
import server/saved_state
import server/store
import ./book { Name, Road, RoadIndexes }
import ./roles { Role }

pub type State {
  // By user id. Show these to others, and not email addresses.
  pub names: store.Table<Text, Name> = store.Table(),
  pub roads: store.Table<Text, Road, store.InMemory, RoadIndexes> = store.Table(),  // by id
}

pub State is store.Tables

pub const database = saved_state.Database<State>.new()

// Users sign in with an email address that they've shown is theirs. Their session is in a cookie.
pub const store_options: saved_state.Options = saved_state.Options {
  members: members.Options {
    token_transport: :cookie,
    names: :confirmed_emails,
    // This lets one manager demote or disable another who has left.
    top_role: Role.manager.rank(),
  },
}

pub State is saved_state.Stored {
  keeps_members = true
  keeps_jobs = true
  staff_role = Role.manager.rank()  // The lowest rank for an export that takes `Staff`.

  // This runs after every change, whichever mutation, job or sign-up made it. If a rule is broken,
  // nothing is saved. Each `proved require` shows that no mutation can break the rule above it.
  fn rules(before: State, after: State, edit tx: saved_state.Tx) {
    State { names, roads } = after
    is_manager = tx.role >= Role.manager.rank()

    only_own_name = names.all_changes(before.names, (member_id, _, _) => member_id == tx.user_id)
    tx.guard_rule("only a manager can set someone else's name", only_own_name or is_manager)

    may_change_roads = roads.all_changes(before.roads, (_, _, _) => is_manager)
    kept_roads = tx.keeps_rule("only a manager can change a road", may_change_roads)
    proved require kept_roads
  }
}
