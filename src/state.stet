// What the server saves, and the rules that it follows. Rows are held in memory, and each change is
// synced to a log on disk before the reply is sent.
import server/members
import server/private_rows { Private }
import server/saved_state
import server/store
import ../share/outlook { Outlook, Stop }
import ../share/stretch { Stretch }
import ../share/units { Miles }
import ./book {
  Approval, ApprovalKey, Contact, Farm, FarmIndexes, FarmKey, Name, Road, RoadIndexes, Visit,
  VisitKey,
}
import ./roles { Role }

pub type State {
  // By user id. Show these to others, and not email addresses.
  pub names: store.Table<Text, Name> = store.Table(),
  pub roads: store.Table<Text, Road, store.InMemory, RoadIndexes> = store.Table(),  // by id
  pub farms: store.Table<FarmKey, Farm, store.InMemory, FarmIndexes> = store.Table(),
  pub approvals: store.Table<ApprovalKey, Approval> = store.Table(),

  // A contact's owner is its farm, and a visit's is the person who recorded it.
  pub contacts: store.Table<FarmKey, Private<Contact>> = store.Table(),
  pub visits: store.Table<VisitKey, Private<Visit>> = store.Table(),
}

pub State is store.Tables

// Returns a road's farms, in the order that they were entered.
pub fn State.stops_on(self, road_id: Str) -> List<Stop> {
  @farms.all().under(road_id).to_list().map(((key, farm)) => {
    Stop {
      id: key.1,
      name: farm.name,
      miles: farm.miles,
      answer: farm.answer,
      answer_id: farm.answer_id,
    }
  })
}

// Returns the stretches whose approval stands, oldest first.
pub fn State.approved_stretches(self, road_id: Str) -> List<Stretch> {
  @approvals.all()
    .under(road_id)
    .values()
    .filter(approval => approval.withdrawal is none)
    .map(approval => approval.stretch)
}

pub fn State.approved_to(self, road_id: Str) -> Miles {
  @approved_stretches(road_id).last()?.to else 0
}

pub fn State.outlook_of(self, road_id: Str, road: Road) -> Outlook {
  Outlook(road.rate, @stops_on(road_id), @approved_to(road_id))
}

pub fn State.next_stretch(self, road_id: Str) -> Stretch? {
  stretch.next(@outlook_of(road_id, try @roads.get(road_id)))
}

pub const database = saved_state.Database<State>.new()

// Users sign in with an email address that they've shown is theirs. Their session is in a cookie.
pub const store_options: saved_state.Options = saved_state.Options {
  members: members.Options {
    token_transport: :cookie,
    names: :confirmed_emails,
    // This lets one manager demote or disable another who has left.
    top_role: Role.manager.rank(),
  },
}

pub State is saved_state.Stored {
  keeps_members = true
  keeps_jobs = true
  staff_role = Role.manager.rank()  // The lowest rank for an export that takes `Staff`.

  // This runs after every change, whichever mutation, job or sign-up made it. If a rule is broken,
  // nothing is saved. Each `proved require` shows that no mutation can break the rule above it.
  fn rules(before: State, after: State, edit tx: saved_state.Tx) {
    State { names, roads, farms, contacts, visits, approvals } = after
    is_manager = tx.role >= Role.manager.rank()

    only_own_name = names.all_changes(before.names, (member_id, _, _) => member_id == tx.user_id)
    tx.guard_rule("only a manager can set someone else's name", only_own_name or is_manager)

    may_change_roads = roads.all_changes(before.roads, (_, _, _) => is_manager)
    kept_roads = tx.keeps_rule("only a manager can change a road", may_change_roads)
    proved require kept_roads

    may_change_farms = contacts.all_changes(before.contacts, (_, _, _) => is_manager)
      and farms.all_changes(before.farms, (_, old_farm, new_farm) => {
        is_manager
          or (old_farm is some(was)
            and new_farm is some(now)
            and was.name == now.name
            and was.miles == now.miles)
      })

    kept_farms = tx.keeps_rule("only a manager can change a farm's details", may_change_farms)
    proved require kept_farms

    kept_answers =
      tx.keeps_rule("an answer changes only by a visit", answers_have_visits(before, after))
    proved require kept_answers

    is_history_fixed = visits.all_changes(before.visits, (key, old_visit, _) => {
      old_visit is none or not farms.has((key.0, key.1))
    })

    kept_history = tx.keeps_rule("a visit is never rewritten", is_history_fixed)
    proved require kept_history

    is_attributed = visits.all_changes(before.visits, (_, _, new_visit) => {
      stored = new_visit else return true
      stored.read(private_rows.read_as(tx.user_id))?.at == tx.now
    })

    kept_attributed = tx.keeps_rule("a visit says who recorded it, and when", is_attributed)
    proved require kept_attributed

    may_decide = approvals.all_changes(before.approvals, (_, _, _) => is_manager)
      and approvals.all_new_values(before.approvals, it => it.manager_id, id => id == tx.user_id)
    kept_deciders = tx.keeps_rule("only a manager can approve or withdraw", may_decide)
    proved require kept_deciders

    is_justified = approvals.all_changes(before.approvals, (key, old_approval, new_approval) => {
      if old_approval is not none { return true }
      justified = before.next_stretch(key.0) else return false
      new_approval is some(added) and added.stretch == justified
    })

    tx.guard_rule("an approval is for what the signups justify", is_justified)

    is_final = approvals.all_changes(before.approvals, (_, old_approval, new_approval) => {
      was = old_approval else return true
      new_approval is some(now) and was == Approval { ..now, withdrawal: none }
    })

    kept_final = tx.keeps_rule("an approval can only be withdrawn, and only once", is_final)
    proved require kept_final
  }

  // These are checked after every change too, and on the saved rows when a new release starts.
  fn invariants(before: State, after: State, edit checks: saved_state.Checks) {
    State { roads, farms, contacts, visits, approvals, .. } = after

    has_road = farms.all_changes(before.farms, (key, _, farm) => farm is none or roads.has(key.0))
      and roads.all_changes(before.roads, (id, _, _) => roads.has(id) or farms.count_under(id) == 0)
    checks.guard_rule("every farm is on a road", has_road)

    is_whole = farms.all_changes(before.farms, (key, _, _) => after.is_whole(key))
      and contacts.all_changes(before.contacts, (key, _, _) => after.is_whole(key))
      and visits.all_changes(before.visits, (key, _, _) => after.is_whole((key.0, key.1)))
    checks.guard_rule("a farm's private rows come and go with it", is_whole)

    is_unbroken = approvals.all_changes(before.approvals, (key, _, _) => {
      run_end_to_end(after.approved_stretches(key.0))
    })

    checks.guard_rule("approved stretches run end to end from mile 0", is_unbroken)

    is_kept =
      roads.all_changes(before.roads, (id, _, _) => roads.has(id) or after.approved_to(id) == 0)
    checks.guard_rule("an approved road stays in the book", is_kept)
  }
}

fn State.is_whole(self, key: FarmKey) -> Bool {
  if @farms.has(key) { return @contacts.has(key) }
  not @contacts.has(key) and @visits.count_under(key) == 0
}

fn answers_have_visits(before: State, after: State) -> Bool {
  after.farms.all_changes(before.farms, (key, old_farm, new_farm) => {
    farm = new_farm else return true
    if farm.answer == (old_farm?.answer else :not_asked) { return true }

    visit_key: VisitKey = (key.0, key.1, farm.answer_id)
    stored = after.visits.get(visit_key) else return false
    visit = stored.read(private_rows.read_as(stored.owner)) else return false
    visit.outcome.answer() == farm.answer and not before.visits.has(visit_key)
  })
}

fn run_end_to_end(stretches: [Stretch]) -> Bool {
  var end: Miles = 0
  for next in stretches {
    if next.from != end { return false }
    end = next.to
  }

  true
}
