// The rows of the page's tables of households.
import server/backend { User }
import ../share/answers { Answer }
import ../share/units { Distance, Hundredths, Miles }
import ./access
import ./book { FarmKey }
import ../share/outlook { Branch, Prospect, Stop }
import ./roads { ShownRoad }
import ./state { State }
import ./visits

pub data Household {
  key id: Text,
  road_id: Text,
  name: Text,
  miles: Distance,
  address: Text,
  phone: Text,
  answer: Answer,
  prospect: Prospect,
  last_visit: Moment?,
}

// Returns a road's households, nearest first.
export query on_road(user: User, db: State, road_id: Text) -> List<Household> {
  road = roads.shown(db, user, road_id)
  road.outlook.stops.map(stop => household(db, user, road, stop))
}

// An undecided household. `gain` is how much line its yes alone would add, if any. `neighbors`
// are those on its own road, and `carries_to` tells which of that road's branches it would open.
pub data Door {
  household: Household,
  road_name: Text,
  gain: Hundredths?,
  neighbors: List<Text>,
  carries_to: Miles?,
}

// The branches are by road id. Hundreds of doors can open the same ones, so they're sent once.
pub data Round { doors: List<Door>, branches: Map<Text, List<Branch>> }

// Returns the doors on every road, largest gain first, and otherwise by road and distance.
export query undecided(user: User, db: State) -> Round {
  var doors = List<Door>(), branches = Map<Text, List<Branch>>()
  for road in roads.list(user, db) {
    for stop in road.outlook.stops {
      if stop.answer.is_undecided { doors.push(door(road, household(db, user, road, stop))) }
    }

    branches[road.id] = road.outlook.branches
  }

  doors.sort_by(it => -(it.gain?.units else 0))
  Round { doors, branches }
}

fn door(road: ShownRoad, take home: Household) -> Door {
  star = road.outlook.star_for(home.id)
  neighbors = star.map(found => road.outlook.neighbors(found)) else []
  Door {
    household: home,
    road_name: road.details.name,
    gain: star.map(found => road.outlook.gain(found)),
    neighbors: neighbors.map(stop => stop.name),
    carries_to: star?.reach,
  }
}

fn household(db: State, user: User, road: ShownRoad, stop: Stop) -> Household {
  key: FarmKey = (road.id, stop.id)
  contact = access.contact(db, user, key)
  Household {
    id: stop.id,
    road_id: road.id,
    name: stop.name,
    miles: stop.miles,
    address: contact.address,
    phone: contact.phone,
    answer: stop.answer,
    prospect: road.outlook.prospect(stop),
    last_visit: visits.newest_first(db, user, key).first()?.at,
  }
}
