// Correcting a road that was measured from the wrong spot.
import calls { Seen }
import server/backend { User }
import ../share/corners { Corner }
import ../share/shift { Positions, Shift }
import ../share/units { Distance }
import ./access
import ./book { Farm, FarmKey, Road }
import ./roles { Role }
import ./state { State }

pub const has_changed = "Nothing was shifted, because a farm or a corner has been added, removed or moved since this form showed them."

pub const has_approvals =
  "Nothing was shifted, because this road's approvals must be withdrawn first."

export mutation apply(user: User, edit db: State, road_id: Text, seen: Seen<Positions>, by: Shift) {
  // A manager is refused only if the road isn't as they saw it, there's nothing to move, something
  // would end up out of range, or an approval of it stands. Anyone else always is.
  claim succeeds
    == (user.role >= Role.manager.rank()
      and (old db).roads.row(road_id) is not none
      and are_on(old db, road_id, seen.value)
      and not seen.value.is_empty()
      and stay_in_range(old db, road_id, by)
      and (old db).approved_to(road_id) == 0)

  // All of the road's farms and corners move by the same amount, or none does.
  claim if succeeds { farms_moved(old db, db, road_id, by) }
  claim if succeeds { corners_moved(old db, db, road_id, by) }
  claim if fails { identical(db, old db) }

  // No address, phone number, visit or approval changes.
  claim identical(db, State { ..old db, farms: db.farms, roads: db.roads })

  // No household, on any road, moves into or out of what's approved.
  claim every key: FarmKey { is_approved(db, key) == is_approved(old db, key) }

  // The same correction isn't made twice: what was seen before it is out of date afterward.
  claim if succeeds { not are_on(db, road_id, seen.value) }

  _ = access.road(db, user, road_id, :keep_book)
  if db.approved_to(road_id) > 0 { fail calls.invalid(has_approvals) }
  seen.check_unchanged(positions_on(db, road_id), message: has_changed)
  if seen.value.is_empty() {
    fail calls.invalid("This road has no farms or corners to shift.")
  }

  check_range(db, road_id, by)
  move_farms(edit db, road_id, by)
  move_corners(edit db, road_id, by)
  proof moving_outdates_what_was_seen(old db, db, road_id, seen.value, by)
}

fn positions_on(db: State, road_id: Str) -> Positions {
  claim are_on(db, road_id, result)

  Positions {
    farms: Map.of(db.stops_on(road_id), stop => (stop.id, stop.miles)),
    corners: Map.of(db.side_roads_of(road_id), side => (side.id, side.miles)),
  }
}

// A farm or a corner, as a refusal names it.
data Point { name: Text, miles: Distance }

fn check_range(db: State, road_id: Str, by: Shift) {
  claim succeeds == stay_in_range(db, road_id, by)

  farms = db.stops_on(road_id).map(stop => Point { name: stop.name, miles: stop.miles })
  corners = db.side_roads_of(road_id)
    .map(side => Point { name: "the corner of {side.road.name}", miles: side.miles })

  // If any would end up out of range, the one that leads the way would be farthest out.
  points = farms + corners
  leader = match by.direction {
    :add => points.max_by(point => point.miles)
    :subtract => points.min_by(point => point.miles)
  }

  if leader is some(point) and Distance.of(by.applied_to(point.miles)) is none {
    fail calls.invalid(
      "Nothing was shifted, because {point.name} would be at mile {by.applied_to(point.miles)}. Distances run from 0.01 to 100 miles.",
      field: "miles",
    )
  }
}

// This doesn't look for a farm that's entered twice, as editing one does. A farm may land where its
// namesake is, but that one is about to move too.
fn move_farms(edit db: State, road_id: Str, by: Shift) {
  claim farms_moved(old db, db, road_id, by)

  rows = db.farms.all().under(road_id).to_list()
  for done, (key, farm) in rows {
    invariant every i in 0..done {
      db.farms.row(rows[i].0) is some(moved)
        and moved.miles.units == shifted(rows[i].1.miles, by)
        and moved == Farm { ..rows[i].1, miles: moved.miles }
    }

    invariant every other: FarmKey {
      db.farms.row(other) == (old db).farms.row(other) or any i in 0..done { rows[i].0 == other }
    }

    db.farms.put(key, Farm { ..farm, miles: by.applied_to(farm.miles) })
  }
}

fn move_corners(edit db: State, road_id: Str, by: Shift) {
  claim corners_moved(old db, db, road_id, by)

  side_roads = db.side_roads_of(road_id)
  if side_roads.any(side => db.approved_to(side.id) > 0) {
    panic("a side road is approved only while its feeder is")
  }

  for side in side_roads {
    corner = Corner { feeder_id: road_id, miles: by.applied_to(side.miles) }
    db.roads.put(side.id, Road { ..side.road, corner })
  }
}

// ## What the claims mean

// Where a mile should end up, in hundredths.
spec fn shifted(miles: Distance, by: Shift) -> Int {
  if by.direction == :add { miles.units + by.miles.units } else { miles.units - by.miles.units }
}

// The mile of a road's corner, if it branches off this feeder.
spec fn corner_on(db: State, feeder_id: Str, id: Str) -> Distance? {
  corner = try db.roads.row(id)?.corner
  if corner.feeder_id == feeder_id { corner.miles } else { none }
}

// Whether these are just the farms and corners that the book has on this road, at its miles.
spec fn are_on(db: State, road_id: Str, seen: Positions) -> Bool {
  every id: Text {
    seen.farms.get(id) == db.farms.row((road_id, id))?.miles
      and seen.corners.get(id) == corner_on(db, road_id, id)
  }
}

spec fn stay_in_range(db: State, road_id: Str, by: Shift) -> Bool {
  every id: Text {
    (if db.farms.row((road_id, id)) is some(farm) { 1 <= shifted(farm.miles, by) <= 100 * 100 })
      and (if corner_on(db, road_id, id) is some(miles) { 1 <= shifted(miles, by) <= 100 * 100 })
  }
}

// Whether an approval that stands gets to this farm's gate.
spec fn is_approved(db: State, key: FarmKey) -> Bool {
  db.farms.row(key) is some(farm) and any id: Text {
    db.standing_stretch(key.0, id) is some(approved) and farm.miles <= approved.to
  }
}

// Whether each farm on the road has moved, and nothing else about any farm has changed.
spec fn farms_moved(before: State, after: State, road_id: Str, by: Shift) -> Bool {
  every key: FarmKey {
    if key.0 == road_id and before.farms.row(key) is some(was) {
      after.farms.row(key) is some(farm)
        and farm.miles.units == shifted(was.miles, by)
        and farm == Farm { ..was, miles: farm.miles }
    } else {
      after.farms.row(key) == before.farms.row(key)
    }
  }
}

// Whether each corner on the road has moved, and nothing else about any road has changed.
spec fn corners_moved(before: State, after: State, road_id: Str, by: Shift) -> Bool {
  every id: Text {
    if before.roads.row(id) is some(was) and corner_on(before, road_id, id) is some(miles) {
      after.roads.row(id) is some(road)
        and corner_on(after, road_id, id)?.units == shifted(miles, by)
        and road == Road { ..was, corner: road.corner }
    } else {
      after.roads.row(id) == before.roads.row(id)
    }
  }
}

proof fn moving_outdates_what_was_seen(
  before: State,
  after: State,
  road_id: Str,
  seen: Positions,
  by: Shift,
) {
  require are_on(before, road_id, seen), not seen.is_empty()
  require farms_moved(before, after, road_id, by), corners_moved(before, after, road_id, by)

  claim not are_on(after, road_id, seen)
}
