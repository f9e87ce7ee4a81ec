// A road from the existing line, with all the roads that it leads to. Each has its own signups and
// rate, and they're tied together only by whether the line gets to their corners.
import ./outlook { Branch, Outlook }
import ./units { Distance }

// A corner, with its feeder's position in the list of roads.
pub data Fork { feeder: Size, miles: Distance }

// `alone` is where the road would stand if it started at the existing line.
pub data Member { id: Text, name: Text, fork: Fork?, alone: Outlook }

// A road that waits has a `gate` if it would be enough for one road's line to get to one point.
// That road isn't waiting itself, and those between would carry the line by their own signups.
data Place { name: Text, outlook: Outlook, gate: Fork? = none }

// Returns where each road stands. A feeder has to be listed before its side roads.
pub fn outlooks(roads: [Member]) -> List<Outlook> {
  all = places(roads)
  List.filled_by(all.size, at => Outlook { ..all[at].outlook, branches: branches_off(at, all) })
}

fn places(roads: [Member]) -> List<Place> {
  var found = List<Place>()
  for road in roads { found.push(place_of(road, found)) }
  found
}

fn place_of(road: Member, earlier: [Place]) -> Place {
  if road.fork is some(fork) and earlier[fork.feeder].outlook.line_end() < fork.miles {
    feeder = earlier[fork.feeder]
    yeses = feeder.outlook.yeses_in_all_to(fork.miles)
    Place { name: road.name, outlook: road.alone.waiting_for(yeses), gate: gate_of(fork, feeder) }
  } else {
    Place { name: road.name, outlook: road.alone }
  }
}

fn gate_of(fork: Fork, feeder: Place) -> Fork? {
  wait = feeder.outlook.wait else return fork
  if fork.miles <= wait.own_reach { feeder.gate } else { none }
}

fn branches_off(at: Int, all: [Place]) -> List<Branch> {
  all.filter_map(place => branch_off(at, place))
}

fn branch_off(at: Int, place: Place) -> Branch? {
  gate = try place.gate
  if gate.feeder != at { return none }
  reach = (try place.outlook.wait).own_reach
  served = place.outlook.stops.filter(stop => stop.is_signed() and stop.miles <= reach)
  Branch { road_name: place.name, gate: gate.miles, reach, households: served.map(it => it.name) }
}
