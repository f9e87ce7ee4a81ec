// What each rule in `State.rules` and `State.invariants` tests. They look only at the rows that a
// change has touched, so they stay cheap as the book grows.
import server/members { Members }
import server/private_rows
import ../share/stretch { Stretch }
import ../share/units { Miles }
import ./book { FarmKey, VisitKey }
import ./names { name_key }
import ./roles { Role }
import ./state { State }

// Accounts aren't among the tables whose changes a rule can see, so this one does look at every
// row. Only a few invitations are waiting at a time.
pub fn invitations_have_senders(after: State, accounts: Members) -> Bool {
  after.invited_by.all().values().all(sender_id => {
    accounts.get(sender_id) is some(sender)
      and sender.role >= Role.manager.rank()
      and not sender.disabled
  })
}

pub fn farms_keep_their_details(before: State, after: State) -> Bool {
  after.contacts.all_changes(before.contacts, (_, _, _) => false)
    and after.farms.all_changes(before.farms, (_, old_farm, new_farm) => {
      (some(was), some(now)) = (old_farm, new_farm) else return false
      was.name == now.name and was.miles == now.miles
    })
}

pub fn new_road_names_are_free(before: State, after: State) -> Bool {
  after.roads.all_new_values(
    before.roads,
    road => name_key(road.name),
    name => after.roads.count_by(it => it.name, name) == 1,
  )
}

pub fn approved_roads_keep_their_corners(before: State, after: State) -> Bool {
  after.roads.all_changes(before.roads, (id, old_road, new_road) => {
    old_road?.corner == new_road?.corner or after.approved_to(id) == 0
  })
}

// Look-alikes that an earlier release saved were a pair already, so a shift may move them together.
pub fn no_farm_is_repeated(before: State, after: State) -> Bool {
  after.farms.all_changes(before.farms, (key, old_farm, new_farm) => {
    identity = new_farm?.identity(key.0) else return true
    was = old_farm?.identity(key.0)
    if was == identity or after.farms.count_by(it => it.identity, identity) == 1 { return true }

    alike = after.farms.all_with_key(it => it.identity, identity).keys()
    was is not none and alike.all(other => before.farms.get(other)?.identity(other.0) == was)
  })
}

pub fn answers_have_visits(before: State, after: State) -> Bool {
  after.farms.all_changes(before.farms, (key, old_farm, new_farm) => {
    farm = new_farm else return true
    if farm.answer == (old_farm?.answer else :not_asked) { return true }

    visit_key: VisitKey = (key.0, key.1, farm.answer_id)
    stored = after.visits.get(visit_key) else return false
    visit = stored.read(private_rows.read_as(stored.owner)) else return false
    visit.outcome.answer() == farm.answer and not before.visits.has(visit_key)
  })
}

// A new `answer_id` would pass for a change of mind, and an old one would hide a real change from
// someone whose screen is out of date.
pub fn answers_keep_their_ids(before: State, after: State) -> Bool {
  after.farms.all_changes(before.farms, (_, old_farm, new_farm) => {
    farm = new_farm else return true
    farm.answer != (old_farm?.answer else :not_asked)
      or farm.answer_id == (old_farm?.answer_id else "")
  })
}

// A visit goes only with its farm.
pub fn visits_are_final(before: State, after: State) -> Bool {
  after.visits.all_changes(before.visits, (key, old_visit, _) => {
    old_visit is none or not after.farms.has((key.0, key.1))
  })
}

// A visit's owner is whoever recorded it, so reading one as anyone else gives none.
pub fn visits_are_by(user_id: Str, now: Moment, before: State, after: State) -> Bool {
  after.visits.all_changes(before.visits, (_, _, new_visit) => {
    stored = new_visit else return true
    stored.read(private_rows.read_as(user_id))?.at == now
  })
}

// An approval can't be added as already withdrawn, which would leave its own name and time
// untested.
pub fn decisions_are_by(user_id: Str, now: Moment, before: State, after: State) -> Bool {
  after.approvals.all_changes(before.approvals, (_, old_approval, new_approval) => {
    approval = new_approval else return true
    match approval.withdrawal {
      none => approval.manager_id == user_id and approval.at == now
      some(withdrawal) =>
        old_approval is not none and withdrawal.manager_id == user_id and withdrawal.at == now
    }
  })
}

pub fn approvals_are_justified(before: State, after: State) -> Bool {
  after.approvals.all_changes(before.approvals, (key, old_approval, new_approval) => {
    old_approval is not none or new_approval?.stretch == before.next_stretch(key.0)
  })
}

pub fn approvals_are_final(before: State, after: State) -> Bool {
  after.approvals.all_changes(before.approvals, (_, old_approval, new_approval) => {
    was = old_approval else return true
    new_approval is some(now) and was == book.Approval { ..now, withdrawal: none }
  })
}

// ## Invariants

pub fn farms_have_roads(before: State, after: State) -> Bool {
  State { roads, farms, .. } = after
  farms.all_changes(before.farms, (key, _, farm) => farm is none or roads.has(key.0))
    and roads.all_changes(before.roads, (id, _, _) => roads.has(id) or farms.count_under(id) == 0)
}

pub fn farms_are_whole(before: State, after: State) -> Bool {
  after.farms.all_changes(before.farms, (key, _, _) => is_whole(after, key))
    and after.contacts.all_changes(before.contacts, (key, _, _) => is_whole(after, key))
    and after.visits.all_changes(before.visits, (key, _, _) => is_whole(after, (key.0, key.1)))
}

fn is_whole(db: State, key: FarmKey) -> Bool {
  if db.farms.has(key) { return db.contacts.has(key) }
  not db.contacts.has(key) and db.visits.count_under(key) == 0
}

pub fn corners_have_feeders(before: State, after: State) -> Bool {
  after.roads.all_changes(before.roads, (id, _, new_road) => {
    road = new_road else return after.side_roads_of(id).is_empty()
    corner = road.corner else return true
    after.roads.has(corner.feeder_id)
  })
}

// A new loop has to go through a road whose row has changed.
pub fn no_road_feeds_itself(before: State, after: State) -> Bool {
  after.roads.all_changes(before.roads, (id, _, _) => not after.leads_to_a_loop(id))
}

pub fn lines_are_unbroken(before: State, after: State) -> Bool {
  after.approvals.all_changes(before.approvals, (key, _, _) => {
    run_end_to_end(after.approved_stretches(key.0))
  })
}

fn run_end_to_end(stretches: [Stretch]) -> Bool {
  var end: Miles = 0
  for next in stretches {
    if next.from != end { return false }
    end = next.to
  }

  true
}

// A new approval or a new corner could break this on its own road, and a withdrawal on a side road.
pub fn approved_side_roads_are_fed(before: State, after: State) -> Bool {
  after.roads.all_changes(before.roads, (id, _, _) => is_fed(after, id))
    and after.approvals.all_changes(before.approvals, (key, _, _) => {
      is_fed(after, key.0) and after.side_roads_of(key.0).all(side => is_fed(after, side.id))
    })
}

fn is_fed(db: State, road_id: Str) -> Bool {
  db.approved_to(road_id) == 0 or db.is_approved_up_to(db.roads.get(road_id)?.corner)
}

pub fn approved_roads_stay(before: State, after: State) -> Bool {
  after.roads.all_changes(
    before.roads,
    (id, _, road) => road is not none or after.approved_to(id) == 0,
  )
}
