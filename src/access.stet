// Who may do what. Queries and mutations get their rows from these functions, and don't test the
// user themselves.
import calls
import server/backend { User }
import ./book { Road }
import ./roles { Role }
import ./state { State }

pub type Action = read | keep_book

// Says why someone in this role may not act, or gives none if they may. The first match wins.
table refusal(role: Role, action: Action) -> Str? {
  :manager   | _          => none
  :canvasser | :read      => none
  :canvasser | :keep_book => "Only the manager can change roads and farms."
}

pub fn may(user: User, action: Action) -> Bool {
  refusal(roles.with_rank(user.role), action) is none
}

pub fn permit(user: User, action: Action) {
  if refusal(roles.with_rank(user.role), action) is some(reason) { fail calls.forbidden(reason) }
}

// Returns every road with its id, in the order of their names.
pub fn roads(db: State, user: User) -> List<(Text, Road)> {
  permit(user, :read)
  db.roads.all_by(it => it.name).to_list()
}
