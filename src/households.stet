// The rows of the page's tables of households.
import server/backend { User }
import ../share/answers { Answer }
import ../share/units { Distance }
import ./access
import ./book { FarmKey }
import ../share/outlook { Prospect, Stop }
import ./roads { ShownRoad }
import ./state { State }
import ./visits

pub data Household {
  key id: Text,
  road_id: Text,
  name: Text,
  miles: Distance,
  address: Text,
  phone: Text,
  answer: Answer,
  prospect: Prospect,
  last_visit: Moment?,
}

// Returns a road's households, nearest first.
export query on_road(user: User, db: State, road_id: Text) -> List<Household> {
  road = roads.shown(db, user, road_id)
  road.outlook.stops.map(stop => household(db, user, road, stop))
}

fn household(db: State, user: User, road: ShownRoad, stop: Stop) -> Household {
  key: FarmKey = (road.id, stop.id)
  contact = access.contact(db, user, key)
  Household {
    id: stop.id,
    road_id: road.id,
    name: stop.name,
    miles: stop.miles,
    address: contact.address,
    phone: contact.phone,
    answer: stop.answer,
    prospect: road.outlook.prospect(stop),
    last_visit: visits.newest_first(db, user, key).first()?.at,
  }
}
