// A road from the existing line, with all the roads that it leads to. Each has its own signups and
// rate, and they're tied together only by whether the line gets to their corners.
import ./outlook { Branch, Outlook, Stop }
import ./units { Distance, Miles }

part proofs/network

// A corner, with its feeder's position in the list of roads.
pub data Fork { feeder: Size, miles: Distance }

// `alone` is where the road would stand if it started at the existing line.
pub data Member { id: Text, name: Text, fork: Fork?, alone: Outlook }

// A road that waits has a `gate` if it would be enough for one road's line to get to one point.
// That road isn't waiting itself, and those between would carry the line by their own signups.
data Place { name: Text, outlook: Outlook, gate: Fork? = none }

// Returns where each road stands. A feeder has to be listed before its side roads.
pub fn outlooks(roads: [Member]) -> List<Outlook> {
  proved require is_in_order(roads)

  // A side road waits until its feeder's line gets to the corner or past it. While it does, it has
  // no reach and no stars. Otherwise, it stands as a road from the existing line would.
  claim result.size == roads.size
  claim every at, road in roads {
    feeder = if road.fork is some(fork) { some(result[fork.feeder]) } else { none }
    stands_as_it_should(road, result[at], feeder)
  }

  // Its wait takes the yeses that would bring its feeder's line to the corner.
  claim every at, road in roads {
    if road.fork is some(fork) and result[at].wait is some(wait) {
      result[fork.feeder].takes(wait.yeses, fork.miles)
    }
  }

  claim every at in 0..roads.size { is_finished(result[at], at, places(roads)) }

  all = places(roads)
  List.filled_by(all.size, at => Outlook { ..all[at].outlook, branches: branches_off(at, all) })
}

pub spec fn is_in_order(roads: [Member]) -> Bool {
  every at, road in roads {
    road.alone.wait is none and if road.fork is some(fork) { fork.feeder < at } else { true }
  }
}

spec fn stands_as_it_should(road: Member, today: Outlook, feeder: Outlook?) -> Bool {
  alone = road.alone
  is_same_road = today.rate == alone.rate
    and today.stops == alone.stops
    and today.approved_to == alone.approved_to
  if road.fork is some(fork)
      and feeder is some(fed_by)
      and max(fed_by.reach, fed_by.approved_to) < fork.miles {
    return is_same_road
      and today.reach == 0
      and today.openings.is_empty()
      and today.wait?.own_reach == alone.reach
  }

  is_same_road
    and today.wait is none
    and today.reach == alone.reach
    and today.openings == alone.openings
}

fn places(roads: [Member]) -> List<Place> {
  proved require is_in_order(roads)

  claim result.size == roads.size and every at in 0..roads.size { is_placed(at, roads, result) }

  var found = List<Place>()
  for at, road in roads {
    invariant found.size == at and every i in 0..at { is_placed(i, roads, found) }

    found.push(place_of(road, found))
  }

  found
}

fn place_of(road: Member, earlier: [Place]) -> Place {
  if road.fork is some(fork) and earlier[fork.feeder].outlook.line_end() < fork.miles {
    feeder = earlier[fork.feeder]
    yeses = feeder.outlook.yeses_in_all_to(fork.miles)
    Place { name: road.name, outlook: road.alone.waiting_for(yeses), gate: gate_of(fork, feeder) }
  } else {
    Place { name: road.name, outlook: road.alone }
  }
}

fn gate_of(fork: Fork, feeder: Place) -> Fork? {
  wait = feeder.outlook.wait else return fork
  if fork.miles <= wait.own_reach { feeder.gate } else { none }
}

fn branches_off(at: Int, all: [Place]) -> List<Branch> {
  claim are_the_branches(result, at, all)

  var found = List<Branch>()
  for done, place in all {
    invariant are_the_branches(found, at, all[..done])

    if branch_off(at, place) is some(branch) { found.push(branch) }
  }

  found
}

fn branch_off(at: Int, place: Place) -> Branch? {
  gate = try place.gate
  if gate.feeder != at { return none }
  reach = (try place.outlook.wait).own_reach
  served = place.outlook.stops.filter(stop => stop.is_signed() and stop.miles <= reach)
  Branch { road_name: place.name, gate: gate.miles, reach, households: served.map(it => it.name) }
}

// Whether a branch has this road's name, and those of its signed farms up to the branch's reach.
spec fn tells_of(branch: Branch, road_name: Str, farms: [Stop]) -> Bool {
  branch.road_name == road_name
    and branch.households
      == farms
        .filter(farm => farm.answer == :signed and farm.miles <= branch.reach)
        .map(farm => farm.name)
}
