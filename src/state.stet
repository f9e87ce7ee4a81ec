// What the server saves, and the rules that it follows. Rows are held in memory, and each change is
// synced to a log on disk before the reply is sent.
import server/members
import server/private_rows { Private }
import server/saved_state
import server/store
import ../share/corners { Corner, NetworkCorner }
import ../share/network { NetworkRoad }
import ../share/outlook { Outlook, Stop }
import ../share/reach
import ../share/stretch { Stretch }
import ../share/units { Distance, Miles }
import ./book {
  Approval, ApprovalKey, Contact, Farm, FarmIndexes, FarmKey, Name, Road, RoadIndexes, SideRoad,
  Visit, VisitKey,
}
import ./roles { Role }
import ./rules

part proofs/state

pub type State {
  // By user id. Show these to others, and not email addresses.
  pub names: store.Table<Text, Name> = store.Table(),

  // The id of whoever last sent each invitation, by the invited person's id, until it's accepted.
  // An earlier release didn't save this, so its invitations have no row.
  pub invited_by: store.Table<Text, Text> = store.Table(),

  pub roads: store.Table<Text, Road, store.InMemory, RoadIndexes> = store.Table(),  // by id
  pub farms: store.Table<FarmKey, Farm, store.InMemory, FarmIndexes> = store.Table(),
  pub approvals: store.Table<ApprovalKey, Approval> = store.Table(),

  // A contact's owner is its farm, and a visit's is the person who recorded it.
  pub contacts: store.Table<FarmKey, Private<Contact>> = store.Table(),
  pub visits: store.Table<VisitKey, Private<Visit>> = store.Table(),
}

pub State is store.Tables

// Returns a road's farms, in the order that they were entered.
pub fn State.stops_on(self, road_id: Str) -> List<Stop> {
  claim every stop in result { @stop_at(road_id, stop.id) == stop }
  claim every id: Text {
    if @stop_at(road_id, id) is some(stop) { result.has(stop) }
  }

  claim outlook.have_their_own_ids(result)

  @farms.all().under(road_id).to_list().map(((key, farm)) => {
    Stop {
      id: key.1,
      name: farm.name,
      miles: farm.miles,
      answer: farm.answer,
      answer_id: farm.answer_id,
    }
  })
}

// A farm as the book has it, if it's on this road.
spec fn State.stop_at(self, road_id: Str, id: Str) -> Stop? {
  Farm { name, miles, answer, answer_id } = try @farms.row((road_id, id))
  Stop { id, name, miles, answer, answer_id }
}

// Returns the roads that branch straight off this one, nearest corner first.
pub fn State.side_roads_of(self, road_id: Str) -> List<SideRoad> {
  claim every side in result {
    @roads.row(side.id) == side.road
      and side.road.corner == Corner { feeder_id: road_id, miles: side.miles }
  }

  claim every id: Text {
    if @roads.row(id)?.corner?.feeder_id == road_id {
      any side in result { side.id == id }
    }
  }

  claim every i in 0..result.size {
    every j in 0..i { result[i].id != result[j].id }
  }

  @roads
    .all_with_key(it => it.feeder, road_id)
    .to_list()
    .map(((id, road)) => SideRoad { id, road, miles: road.corner?.miles else never })
    .sorted_by(side => side.miles)
}

// Whether going from this road to its feeder, and on to that one's, never comes to the existing
// line or to a road that's missing.
pub fn State.leads_to_a_loop(self, road_id: Str) -> Bool {
  var at: Text = road_id
  for _ in 0..=@roads.size() { at = @roads.get(at)?.corner?.feeder_id else return false }
  true
}

// Returns the stretches whose approval stands, oldest first.
pub fn State.approved_stretches(self, road_id: Str) -> List<Stretch> {
  claim every approved in result {
    any id: Text { @standing_stretch(road_id, id) == approved }
  }

  claim every id: Text {
    if @standing_stretch(road_id, id) is some(approved) { result.has(approved) }
  }

  rows = @approvals.all().under(road_id).to_list()
  prove every row in rows { @approvals.row((road_id, row.0.1)) == row.1 }
  prove every row in rows {
    if row.1.withdrawal is none { @standing_stretch(road_id, row.0.1) == row.1.stretch }
  }

  prove every id: Text {
    if @approvals.row((road_id, id)) is some(approval) { rows.has(((road_id, id), approval)) }
  }

  rows
    .filter(((_, approval)) => approval.withdrawal is none)
    .map(((_, approval)) => approval.stretch)
}

pub fn State.approved_to(self, road_id: Str) -> Miles {
  claim every id: Text {
    if @standing_stretch(road_id, id) is some(approved) { approved.to <= result }
  }

  claim result == 0 or any id: Text { @standing_stretch(road_id, id)?.to == result }

  @approved_stretches(road_id).map(approved => approved.to).max() else 0
}

// An approval's stretch, unless it has been withdrawn.
pub spec fn State.standing_stretch(self, road_id: Str, id: Str) -> Stretch? {
  approval = try @approvals.row((road_id, id))
  if approval.withdrawal is none { approval.stretch } else { none }
}

// Each approved stretch is fed from mile 0, or from the end of another.
spec fn State.has_no_gaps(self) -> Bool {
  every key: ApprovalKey {
    if @standing_stretch(key.0, key.1) is some(approved) {
      approved.from == 0 or any id: Text { @standing_stretch(key.0, id)?.to == approved.from }
    }
  }
}

// No mile of a road is approved twice.
spec fn State.has_no_overlaps(self) -> Bool {
  every key: ApprovalKey {
    every id: Text {
      if id != key.1
          and @standing_stretch(key.0, key.1) is some(one)
          and @standing_stretch(key.0, id) is some(other) {
        one.to <= other.from or other.to <= one.from
      }
    }
  }
}

// Whether an approval that stands on this road gets to a point, or past it.
spec fn State.has_cable_to(self, road_id: Str, point: Distance) -> Bool {
  any id: Text {
    @standing_stretch(road_id, id) is some(approved) and approved.to >= point
  }
}

spec data Turns { count: Int }

// Whether approved cable leads from the existing line to this road, round no more than so many
// corners. Roads that only fed each other wouldn't pass.
spec fn State.is_joined(self, road_id: Str, turns: Int) -> Bool {
  decreases max(turns, 0)

  road = @roads.row(road_id) else return false
  corner = road.corner else return true
  turns > 0
    and @has_cable_to(corner.feeder_id, corner.miles)
    and @is_joined(corner.feeder_id, turns - 1)
}

// Each road that has an approved stretch is joined to the existing line.
spec fn State.has_no_islands(self) -> Bool {
  every road_id: Text {
    if @has_cable_to(road_id, 0.01) {
      any turns: Turns { @is_joined(road_id, turns.count) }
    }
  }
}

pub proof fn a_new_book_runs_end_to_end() {
  claim State {}.has_no_gaps() and State {}.has_no_overlaps() and State {}.has_no_islands()
}

// Whether approved cable gets to where a road starts, which is the existing line if it has no
// corner.
pub fn State.is_approved_up_to(self, start: Corner?) -> Bool {
  corner = start else return true
  corner.miles <= @approved_to(corner.feeder_id)
}

fn State.outlook_alone(self, road_id: Str, road: Road) -> Outlook {
  Outlook(road.rate, @stops_on(road_id), @approved_to(road_id))
}

// Returns the road from the existing line that leads to this one, and then all that it leads to.
pub fn State.network_of(self, road_id: Str) -> List<NetworkRoad> {
  claim network.is_in_order(result)
  claim every listed in result { @has_road_of(listed) and @has_corner_of(listed, result) }

  // No road is listed twice, and none that branches off a listed one is left out.
  claim every i in 0..result.size {
    every j in 0..i { result[i].id != result[j].id }
  }

  claim every listed in result { @lists_side_roads_of(listed.id, result) }

  var trunk_id: Text = road_id, trunk = @roads.get(road_id) else return []
  while trunk.corner is some(corner) {
    invariant @roads.row(trunk_id) == trunk

    trunk_id = corner.feeder_id
    trunk = @roads.get(trunk_id) else panic("every corner is on a road")
  }

  var found: List<NetworkRoad> = [@network_road(trunk_id, trunk, none)], feeder = 0
  while feeder < found.size {
    invariant 0 <= feeder <= found.size and network.is_in_order(found)
    invariant every listed in found { @has_road_of(listed) and @has_corner_of(listed, found) }
    invariant every listed in found {
      if listed.corner is some(corner) { corner.feeder < feeder }
    }

    invariant every i in 0..found.size {
      every j in 0..i { found[i].id != found[j].id }
    }

    invariant every i in 0..feeder { @lists_side_roads_of(found[i].id, found) }

    side_roads = @side_roads_of(found[feeder].id)
    spec earlier = found
    for done, side in side_roads {
      invariant found.size == earlier.size + done
      invariant every i in earlier.size..found.size {
        added = side_roads[i - earlier.size]
        found[i].id == added.id
          and found[i].corner == NetworkCorner { feeder, miles: added.miles }
          and found[i].alone.wait is none
          and @has_road_of(found[i])
      }

      found.push(@network_road(side.id, side.road, NetworkCorner { feeder, miles: side.miles }))
    }

    // A road that was listed already has an earlier feeder, or none.
    prove every side in side_roads {
      every listed in earlier { listed.id != side.id }
    }

    prove every i, side in side_roads { found[earlier.size + i].id == side.id }
    prove @lists_side_roads_of(found[feeder].id, found)

    feeder += 1
  }

  found
}

// Whether a road of a network is as the book has it, with all of its own farms and no others.
pub spec fn State.has_road_of(self, listed: NetworkRoad) -> Bool {
  @roads.row(listed.id) is some(saved)
    and listed.name == saved.name
    and identical(listed.alone, Outlook(saved.rate, @stops_on(listed.id), @approved_to(listed.id)))
}

spec fn State.has_corner_of(self, listed: NetworkRoad, all: [NetworkRoad]) -> Bool {
  saved = @roads.row(listed.id)?.corner
  corner = listed.corner else return saved is none
  corner.feeder < all.size
    and saved == Corner { feeder_id: all[corner.feeder].id, miles: corner.miles }
}

spec fn State.lists_side_roads_of(self, feeder_id: Str, all: [NetworkRoad]) -> Bool {
  every id: Text {
    if @roads.row(id)?.corner?.feeder_id == feeder_id {
      any listed in all { listed.id == id }
    }
  }
}

fn State.network_road(self, id: Str, road: Road, corner: NetworkCorner?) -> NetworkRoad {
  claim result.id == id and result.corner == corner and result.alone.wait is none
  claim if @roads.row(id) == road { @has_road_of(result) }

  NetworkRoad { id, name: road.name, corner, alone: @outlook_alone(id, road) }
}

pub fn State.next_stretch(self, road_id: Str) -> Stretch? {
  spec farms = @stops_on(road_id)
  claim if result is some(found) {
    @roads.row(road_id)?.rate == found.rate
      and found.from == @approved_to(road_id)
      and reach.is_the_reach(outlook.signed_distances(farms), found.rate, found.to)
      and found.lists_the_signed(farms)
      and @roads.row(road_id)?.corner == found.corner
      and @is_approved_up_to(found.corner)
  }

  // Once approved cable gets to its road, no signed farm that meets the rate is left with nothing
  // to approve.
  claim if result is none
      and @roads.row(road_id) is some(road)
      and @is_approved_up_to(road.corner) {
    every farm in farms {
      if farm.answer == :signed and farm.miles > @approved_to(road_id) {
        not reach.meets_rate(outlook.signed_distances(farms), road.rate, farm.miles)
      }
    }
  }

  saved = try @roads.get(road_id)
  if not @is_approved_up_to(saved.corner) { return none }
  stretch.next(@outlook_alone(road_id, saved), saved.corner)
}

pub const database = saved_state.Database<State>.new()

// Users sign in with an email address that they've shown is theirs. Their session is in a cookie.
pub const store_options: saved_state.Options = saved_state.Options {
  members: members.Options {
    token_transport: :cookie,
    names: :confirmed_emails,
    // This lets one manager demote or disable another who has left.
    top_role: Role.manager.rank(),
  },
}

pub State is saved_state.Stored {
  keeps_members = true
  keeps_jobs = true
  staff_role = Role.manager.rank()  // The lowest rank for an export that takes `Staff`.

  // This runs after every change, whichever mutation, job or sign-up made it. If a rule is broken,
  // nothing is saved. Each `proved require` shows that no mutation can break the rule above it.
  fn rules(before: State, after: State, edit tx: saved_state.Tx) {
    State { names, roads, approvals, invited_by: _, farms: _, contacts: _, visits: _ } = after
    is_manager = tx.role >= Role.manager.rank()

    only_own_name = names.all_changes(before.names, (member_id, _, _) => member_id == tx.user_id)
    tx.guard_rule("only a manager can set someone else's name", only_own_name or is_manager)

    may_rename = names.all_changes(before.names, (_, old_name, _) => old_name is none or is_manager)
    kept_names = tx.keeps_rule("only a manager can change a name", may_rename)
    proved require kept_names

    have_senders = rules.invitations_have_senders(after, tx.members)
    tx.guard_rule("an invitation's sender is an enabled manager", have_senders)

    tx.guard_rule("no road takes another's name", rules.new_road_names_are_free(before, after))
    tx.guard_rule("no farm is entered twice", rules.no_farm_is_repeated(before, after))

    may_change_roads = roads.all_changes(before.roads, (_, _, _) => is_manager)
    kept_roads = tx.keeps_rule("only a manager can change a road", may_change_roads)
    proved require kept_roads

    corners_stay = rules.approved_roads_keep_their_corners(before, after)
    kept_corners = tx.keeps_rule("an approved road keeps its corner", corners_stay)
    proved require kept_corners

    may_change_farms = is_manager or rules.farms_keep_their_details(before, after)
    kept_farms = tx.keeps_rule("only a manager can change a farm's details", may_change_farms)
    proved require kept_farms

    has_visits = rules.answers_have_visits(before, after)
    kept_answers = tx.keeps_rule("an answer changes only by a visit", has_visits)
    proved require kept_answers

    keeps_ids = rules.answers_keep_their_ids(before, after)
    kept_ids = tx.keeps_rule("an answer keeps its id until it changes", keeps_ids)
    proved require kept_ids

    kept_visits = tx.keeps_rule("a visit is never rewritten", rules.visits_are_final(before, after))
    proved require kept_visits

    is_attributed = rules.visits_are_by(tx.user_id, tx.now, before, after)
    kept_attributed = tx.keeps_rule("a visit says who recorded it, and when", is_attributed)
    proved require kept_attributed

    may_decide = approvals.all_changes(before.approvals, (_, _, _) => is_manager)
      and approvals.all_new_values(before.approvals, it => it.manager_id, id => id == tx.user_id)
    kept_deciders = tx.keeps_rule("only a manager can approve or withdraw", may_decide)
    proved require kept_deciders

    is_signed = rules.decisions_are_by(tx.user_id, tx.now, before, after)
    kept_signed = tx.keeps_rule("a decision says who made it, and when", is_signed)
    proved require kept_signed

    is_justified = rules.approvals_are_justified(before, after)
    kept_justified = tx.keeps_rule("an approval is for what the signups justify", is_justified)
    proved require kept_justified

    is_final = rules.approvals_are_final(before, after)
    kept_final = tx.keeps_rule("an approval can only be withdrawn, and only once", is_final)
    proved require kept_final

    // No mutation would break the line, even without the guards on it in `invariants`.
    if not tx.skips_proof {
      proved require if before.has_no_gaps() and before.has_no_islands() {
        builds_outward(before, after)
      }

      proved require if before.has_no_gaps() { after.has_no_gaps() }
      proved require if before.has_no_overlaps() { after.has_no_overlaps() }
    }
  }

  // These are checked after every change too, and on the saved rows when a new release starts.
  fn invariants(before: State, after: State, edit checks: saved_state.Checks) {
    checks.guard_rule("every farm is on a road", rules.farms_have_roads(before, after))
    checks.guard_rule("a farm's rows come and go with it", rules.farms_are_whole(before, after))
    checks.guard_rule("every corner is on a road", rules.corners_have_feeders(before, after))
    checks.guard_rule("no road feeds itself", rules.no_road_feeds_itself(before, after))
    checks.guard_rule("approved stretches run end to end", rules.lines_are_unbroken(before, after))

    are_fed = rules.approved_side_roads_are_fed(before, after)
    checks.guard_rule("an approved side road has approved cable to its corner", are_fed)

    roads_stay = rules.approved_roads_stay(before, after)
    kept_approved = checks.keeps_rule("an approved road isn't removed", roads_stay)
    proved require kept_approved
  }
}

// Whether each road that has an approval after a change kept its corner, and had approved cable to
// it both before and after.
spec fn builds_outward(before: State, after: State) -> Bool {
  every road_id: Text {
    if after.has_cable_to(road_id, 0.01) {
      before.roads.row(road_id) is some(was)
        and after.roads.row(road_id) is some(road)
        and road.corner == was.corner
        and if road.corner is some(corner) {
          before.has_cable_to(corner.feeder_id, corner.miles)
            and after.has_cable_to(corner.feeder_id, corner.miles)
        }
    }
  }
}

// `State.rules` shows that every change builds outward, so none can leave an island.
pub proof fn no_change_leaves_an_island(before: State, after: State) {
  require before.has_no_islands(), builds_outward(before, after)

  claim after.has_no_islands()

  prove every road_id: Text {
    if after.has_cable_to(road_id, 0.01) {
      any turns: Turns { after.is_joined(road_id, turns.count) }
    }
  } by {
    is_joined_afterward(before, after, road_id)
  }
}
