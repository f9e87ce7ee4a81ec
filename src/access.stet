// Who may do what. Queries and mutations get their rows from these functions, and don't test the
// user themselves.
import calls
import server/backend { User }
import server/private_rows { Private }
import ./book { Approval, ApprovalKey, Contact, Farm, FarmKey, Road, Visit }
import ./roles { Role }
import ./state { State }

pub type Action = read | record_answer | keep_book | decide

// Says why someone in this role may not act, or gives none if they may. The first match wins.
table refusal(role: Role, action: Action) -> Str? {
  :manager   | _                       => none
  :canvasser | :read or :record_answer => none
  :canvasser | :keep_book              => "Only the manager can change roads and farms."
  :canvasser | :decide                 => "Only the manager can approve a stretch, or withdraw an approval."
}

pub fn may(user: User, action: Action) -> Bool {
  refusal(roles.with_rank(user.role), action) is none
}

pub fn permit(user: User, action: Action) {
  claim succeeds == (user.role >= Role.manager.rank() or action is :read | :record_answer)

  if refusal(roles.with_rank(user.role), action) is some(reason) { fail calls.forbidden(reason) }
}

// Returns every road's id, in the order of their names.
pub fn road_ids(db: State, user: User) -> List<Text> {
  permit(user, :read)
  db.roads.all_by(it => it.listing).keys()
}

pub fn road(db: State, user: User, id: Str, action: Action) -> Road {
  permit(user, action)
  db.roads.get(id)
    else fail calls.not_found("That road isn't in the book. It may have been removed.")
}

pub fn farm(db: State, user: User, key: FarmKey, action: Action) -> Farm {
  permit(user, action)
  db.farms.get(key)
    else fail calls.not_found("That farm isn't in the book. It may have been removed.")
}

pub fn approvals(db: State, user: User) -> List<(ApprovalKey, Approval)> {
  permit(user, :read)
  db.approvals.all().to_list()
}

pub fn approvals_on(db: State, user: User, road_id: Str) -> List<(ApprovalKey, Approval)> {
  permit(user, :read)
  db.approvals.all().under(road_id).to_list()
}

pub fn approval(db: State, user: User, key: ApprovalKey, action: Action) -> Approval {
  permit(user, action)
  db.approvals.get(key) else fail calls.not_found("That approval isn't in the book.")
}

pub fn contact(db: State, user: User, key: FarmKey) -> Contact {
  opened(user, db.contacts.get(key) else panic("a farm is saved with its contact"))
}

// Returns a farm's visits, newest first, each with its id and the id of whoever recorded it.
pub fn visits(db: State, user: User, key: FarmKey) -> List<(Text, Text, Visit)> {
  db.visits.all()
    .under(key)
    .reversed()
    .to_list()
    .map(((visit_key, stored)) => { (visit_key.2, stored.owner, opened(user, stored)) })
}

// This is a query's only way into a private row. It takes a User, which a visitor's call never has.
pub fn opened<T: Copy + Owned>(user: User, stored: Private<T>) -> T {
  permit(user, :read)
  stored.read(private_rows.read_as(stored.owner)) else never
}
