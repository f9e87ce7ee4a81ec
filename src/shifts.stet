// Correcting a road that was measured from the wrong spot.
import calls { Seen }
import server/backend { User }
import ../share/corners { Corner }
import ../share/shift { Positions, Shift }
import ../share/units { Distance }
import ./access
import ./book { Farm, Road }
import ./roads
import ./state { State }

pub const has_changed = "Nothing was shifted, because a farm or a corner has been added, removed or moved since this form showed them."

export mutation apply(user: User, edit db: State, road_id: Text, seen: Seen<Positions>, by: Shift) {
  _ = access.road(db, user, road_id, :keep_book)
  (stops, side_roads) = (db.stops_on(road_id), db.side_roads_of(road_id))
  today = Positions {
    farms: Map.of(stops, stop => (stop.id, stop.miles)),
    corners: Map.of(side_roads, side => (side.id, side.miles)),
  }

  seen.check_unchanged(today, message: has_changed)
  points = stops.map(stop => Point { name: stop.name, miles: stop.miles })
    + side_roads.map(side => Point { name: "the corner of {side.road.name}", miles: side.miles })
  leader =
    leading(points, by) else fail calls.invalid("This road has no farms or corners to shift.")
  if Distance.of(by.applied_to(leader.miles)) is none {
    fail calls.invalid(
      "Nothing was shifted, because {leader.name} would be at mile {by.applied_to(leader.miles)}. Distances run from 0.01 to 100 miles.",
      field: "miles",
    )
  }

  approved = side_roads.filter(side => db.approved_to(side.id) > 0)
  if not approved.is_empty() {
    fail calls.invalid(
      "Nothing was shifted, because an approved side road's corner can't move. Withdraw what's approved on {roads.names_of(approved)} first."
    )
  }

  move_farms(edit db, road_id, by)
  move_corners(edit db, road_id, by)
}

// A farm or a corner, as a refusal names it.
data Point { name: Text, miles: Distance }

// Returns the point that's ahead in the shift's direction. If any would end up out of range, this
// one would be farthest out.
fn leading(points: [Point], by: Shift) -> Point? {
  match by.direction {
    :add => points.max_by(point => point.miles)
    :subtract => points.min_by(point => point.miles)
  }
}

// This doesn't look for a farm that's entered twice, as editing one does. A farm may land where its
// namesake is, but that one is about to move too.
fn move_farms(edit db: State, road_id: Str, by: Shift) {
  for (key, farm) in db.farms.all().under(road_id).to_list() {
    db.farms.put(key, Farm { ..farm, miles: by.applied_to(farm.miles) })
  }
}

fn move_corners(edit db: State, road_id: Str, by: Shift) {
  for side in db.side_roads_of(road_id) {
    corner = Corner { feeder_id: road_id, miles: by.applied_to(side.miles) }
    db.roads.put(side.id, Road { ..side.road, corner })
  }
}
