// A road from the existing line, with all the roads that it leads to. Each has its own signups and
// rate, and they're tied together only by whether the line gets to their corners.
import ./corners { NetworkCorner }
import ./outlook { Branch, Outlook, Star, Stop }
import ./units { Distance, Miles }

part proofs/network

// One of the roads that corners join. `alone` is where it would stand if it started at the existing
// line.
pub data NetworkRoad { id: Text, name: Text, corner: NetworkCorner?, alone: Outlook }

// A road that waits has a `gate` if it would be enough for one road's line to get to one point.
// That road isn't waiting itself, and those between would carry the line by their own signups.
data RoadStatus { name: Text, outlook: Outlook, gate: NetworkCorner? = none }

// Returns where each road stands. A feeder has to be listed before its side roads.
pub fn outlooks(roads: [NetworkRoad]) -> List<Outlook> {
  proved require is_in_order(roads)

  // A side road waits until its feeder's line gets to the corner or past it. While it does, it has
  // no reach and no stars. Otherwise, it stands as a road from the existing line would.
  claim result.size == roads.size
  claim every at, road in roads {
    feeder = if road.corner is some(corner) { some(result[corner.feeder]) } else { none }
    stands_as_it_should(road, result[at], feeder)
  }

  // Its wait takes the yeses that would bring its feeder's line to the corner.
  claim every at, road in roads {
    if road.corner is some(corner) and result[at].wait is some(wait) {
      result[corner.feeder].takes(wait.yeses, corner.miles)
    }
  }

  claim every at in 0..roads.size { is_finished(result[at], at, statuses(roads)) }

  all = statuses(roads)
  List.filled_by(all.size, at => Outlook { ..all[at].outlook, branches: branches_off(at, all) })
}

pub spec fn is_in_order(roads: [NetworkRoad]) -> Bool {
  every at, road in roads {
    road.alone.wait is none and if road.corner is some(corner) { corner.feeder < at } else { true }
  }
}

spec fn stands_as_it_should(road: NetworkRoad, today: Outlook, feeder: Outlook?) -> Bool {
  alone = road.alone
  is_same_road = today.rate == alone.rate
    and today.stops == alone.stops
    and today.approved_to == alone.approved_to
  if road.corner is some(corner)
      and feeder is some(fed_by)
      and max(fed_by.reach, fed_by.approved_to) < corner.miles {
    return is_same_road
      and today.reach == 0
      and today.stars.is_empty()
      and today.wait?.own_reach == alone.reach
  }

  is_same_road and today.wait is none and today.reach == alone.reach and today.stars == alone.stars
}

fn statuses(roads: [NetworkRoad]) -> List<RoadStatus> {
  proved require is_in_order(roads)

  claim result.size == roads.size
    and every at in 0..roads.size { has_true_status(at, roads, result) }

  var found = List<RoadStatus>()
  for road in roads { found.push(status_of(road, found)) }

  found
}

fn status_of(road: NetworkRoad, earlier: [RoadStatus]) -> RoadStatus {
  if road.corner is some(corner) and earlier[corner.feeder].outlook.line_end() < corner.miles {
    feeder = earlier[corner.feeder]
    yeses = feeder.outlook.yeses_in_all_to(corner.miles)
    RoadStatus {
      name: road.name,
      outlook: road.alone.waiting_for(yeses),
      gate: gate_of(corner, feeder),
    }
  } else {
    RoadStatus { name: road.name, outlook: road.alone }
  }
}

fn gate_of(corner: NetworkCorner, feeder: RoadStatus) -> NetworkCorner? {
  wait = feeder.outlook.wait else return corner
  if corner.miles <= wait.own_reach { feeder.gate } else { none }
}

fn branches_off(at: Int, all: [RoadStatus]) -> List<Branch> {
  claim are_the_branches(result, at, all)

  var found = List<Branch>()
  for done, status in all {
    invariant are_the_branches(found, at, all[..done])

    if branch_off(at, status) is some(branch) { found.push(branch) }
  }

  found
}

fn branch_off(at: Int, status: RoadStatus) -> Branch? {
  gate = try status.gate
  if gate.feeder != at { return none }
  reach = (try status.outlook.wait).own_reach
  served = status.outlook.stops.filter(stop => stop.is_signed() and stop.miles <= reach)
  Branch { road_name: status.name, gate: gate.miles, reach, households: served.map(it => it.name) }
}

// Whether a branch has this road's name, and those of its signed farms up to the branch's reach.
spec fn tells_of(branch: Branch, road_name: Str, farms: [Stop]) -> Bool {
  branch.road_name == road_name
    and branch.households
      == farms
        .filter(farm => farm.answer == :signed and farm.miles <= branch.reach)
        .map(farm => farm.name)
}

// The server approves nothing on a side road until its feeder is approved to the corner.
spec fn approvals_are_joined(roads: [NetworkRoad]) -> Bool {
  every road in roads {
    if road.corner is some(corner) and road.alone.approved_to > 0 {
      corner.miles <= roads[corner.feeder].alone.approved_to
    }
  }
}

// Whether the two lists have the same roads, apart from the signups on the one at `at`.
spec fn differ_only_at(roads: [NetworkRoad], afterward: [NetworkRoad], at: Int) -> Bool {
  roads.size == afterward.size and every i in 0..roads.size {
    afterward[i].corner == roads[i].corner
      and afterward[i].alone.approved_to == roads[i].alone.approved_to
      and (i == at or afterward[i].alone.reach == roads[i].alone.reach)
  }
}

spec fn miles_of_line(all: [Outlook]) -> Int {
  all.sum(road => max(road.reach, road.approved_to).units)
}

// A star's miles are just what the line would grow by over all roads, once its own road's reach had
// moved to the mile that it gives. The roads that it opens are just those whose wait would end,
// once each, with the signed households that the line would newly get to. No other road's line
// moves.
pub proof fn a_star_tells_all_that_its_yes_would_add(
  roads: [NetworkRoad],
  afterward: [NetworkRoad],
  at: Int,
  star: Star,
) {
  require is_in_order(roads), is_in_order(afterward), approvals_are_joined(roads)
  require 0 <= at < roads.size, differ_only_at(roads, afterward, at)
  require afterward[at].alone.reach == star.reach, star.reach > roads[at].alone.line_end()
  require outlooks(roads) returns _, outlooks(afterward) returns _

  spec today = outlooks(roads)
  spec then = outlooks(afterward)

  require today[at].stars.has(star)

  spec opened = today[at].opened_by(star)
  claim today[at].gain(star).units == miles_of_line(then) - miles_of_line(today)
  claim opened.size
    == today.count(road => road.wait is not none) - then.count(road => road.wait is not none)
  claim every branch in opened {
    any i in 0..roads.size { is_newly_opened(branch, roads[i].name, today[i], then[i]) }
  }

  claim every i in 0..roads.size {
    if today[i].wait is not none and then[i].wait is none {
      any branch in opened { is_newly_opened(branch, roads[i].name, today[i], then[i]) }
    } else {
      i == at or then[i].line_end() == today[i].line_end()
    }
  }

  spec all = statuses(roads)
  spec later = statuses(afterward)
  prove all.size == roads.size and every n in 0..roads.size { has_true_status(n, roads, all) }
  prove later.size == roads.size
    and every n in 0..roads.size { has_true_status(n, afterward, later) }
  prove is_finished(today[at], at, all)
  prove all[at].outlook.wait is none
  prove every i in 0..roads.size {
    moves_as_its_gate_says(all[i], later[i], i, at, star.reach)
  } by {
    gates_tell_what_opens(roads, afterward, all, later, at, star.reach, i)
  }

  prove every i in 0..roads.size { are_alike(today[i], all[i]) and are_alike(then[i], later[i]) }
  the_moves_add_up(today, then, all, later, at, star.reach, roads.size)
  prove every i in 0..roads.size {
    every branch in opened {
      if all[i].is_branch(branch, at) { is_newly_opened(branch, roads[i].name, today[i], then[i]) }
    }
  } by {
    prove is_finished(today[i], i, all) and has_true_status(i, roads, all)
    prove all[i].name == roads[i].name and today[i].stops == all[i].outlook.stops
  }

  prove every branch in opened {
    any i in 0..roads.size { all[i].is_branch(branch, at) }
  }

  prove every i in 0..roads.size {
    if all[i].opens_with(at, star.reach) {
      any branch in opened { all[i].is_branch(branch, at) }
    }
  }
}

spec fn is_newly_opened(branch: Branch, road_name: Str, today: Outlook, then: Outlook) -> Bool {
  today.wait is not none
    and today.line_end() == 0
    and then.wait is none
    and then.line_end() == branch.reach
    and tells_of(branch, road_name, today.stops)
}
