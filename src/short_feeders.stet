// The roads on the way to a side road that have fallen short. Approving the side road would lock
// their approvals in, so its review warns of them.
import server/backend { User }
import ../share/corners { Corner }
import ../share/outlook
import ../share/reach
import ../share/units { Distance, Miles }
import ./access
import ./state { State }

// `corner` is the mile on this road where the way to the side road leaves it.
pub data ShortFeeder { key id: Text, name: Text, reach: Miles, corner: Distance }

// Returns them starting from the road's own feeder. A reach here takes it that its road isn't
// waiting, and none on the way is once the side road has a stretch to approve.
export query on_the_way_to(user: User, db: State, road_id: Text) -> List<ShortFeeder> {
  spec way = db.corners_to(road_id) else []

  // Each warning is true, and is of a road on the way.
  claim if succeeds {
    every short in result {
      any corner in way { tells_of(db, short, corner) }
    }
  }

  // A road on the way goes unmentioned only if its signups carry it to the corner.
  claim if succeeds {
    every corner in way {
      is_reached(db, corner) or any short in result { tells_of(db, short, corner) }
    }
  }

  _ = access.road(db, user, road_id, :read)
  corners = db.corners_to(road_id) else panic("no road feeds itself")
  corners.filter_map(corner => short_of(db, corner))
}

fn short_of(db: State, corner: Corner) -> ShortFeeder? {
  claim if result is some(short) { tells_of(db, short, corner) } else { is_reached(db, corner) }

  feeder = db.roads.get(corner.feeder_id) else panic("every corner is on a road")
  today = reach.farthest(outlook.signed_distances(db.stops_on(corner.feeder_id)), feeder.rate)
  if today >= corner.miles { return none }
  ShortFeeder { id: corner.feeder_id, name: feeder.name, reach: today, corner: corner.miles }
}

// ## What the claims mean

spec fn signed_on(db: State, road_id: Str) -> [Distance] {
  outlook.signed_distances(db.stops_on(road_id))
}

spec fn is_reached(db: State, corner: Corner) -> Bool {
  signed = signed_on(db, corner.feeder_id)
  db.roads.row(corner.feeder_id) is some(feeder) and any miles in signed {
    miles >= corner.miles and reach.meets_rate(signed, feeder.rate, miles)
  }
}

spec fn tells_of(db: State, short: ShortFeeder, corner: Corner) -> Bool {
  db.roads.row(corner.feeder_id) is some(feeder)
    and short.id == corner.feeder_id
    and short.name == feeder.name
    and short.corner == corner.miles
    and reach.is_the_reach(signed_on(db, corner.feeder_id), feeder.rate, short.reach)
    and short.reach < corner.miles
}
