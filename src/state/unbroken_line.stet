// What it means for approved cable to be unbroken, which `State.rules` proves of every change.
// Nothing here runs.
part of state

// Each approved stretch is fed from mile 0, or from the end of another.
spec fn State.has_no_gaps(self) -> Bool {
  every key: ApprovalKey {
    if @standing_stretch(key.0, key.1) is some(approved) {
      approved.from == 0 or any id: Text { @standing_stretch(key.0, id)?.to == approved.from }
    }
  }
}

// No mile of a road is approved twice.
spec fn State.has_no_overlaps(self) -> Bool {
  every key: ApprovalKey {
    every id: Text {
      if id != key.1
          and @standing_stretch(key.0, key.1) is some(one)
          and @standing_stretch(key.0, id) is some(other) {
        one.to <= other.from or other.to <= one.from
      }
    }
  }
}

// Whether an approval that stands on this road gets to a point, or past it.
spec fn State.has_cable_to(self, road_id: Str, point: Distance) -> Bool {
  any id: Text {
    @standing_stretch(road_id, id) is some(approved) and approved.to >= point
  }
}

spec data Turns { count: Int }

// Whether approved cable leads from the existing line to this road, round no more than so many
// corners. Roads that only fed each other wouldn't pass.
spec fn State.is_joined(self, road_id: Str, turns: Int) -> Bool {
  decreases max(turns, 0)

  road = @roads.row(road_id) else return false
  corner = road.corner else return true
  turns > 0
    and @has_cable_to(corner.feeder_id, corner.miles)
    and @is_joined(corner.feeder_id, turns - 1)
}

// Each road that has an approved stretch is joined to the existing line.
spec fn State.has_no_islands(self) -> Bool {
  every road_id: Text {
    if @has_cable_to(road_id, 0.01) {
      any turns: Turns { @is_joined(road_id, turns.count) }
    }
  }
}

pub proof fn a_new_book_runs_end_to_end() {
  claim State {}.has_no_gaps() and State {}.has_no_overlaps() and State {}.has_no_islands()
}

// Whether each road that has an approval after a change kept its corner, and had approved cable to
// it both before and after.
spec fn builds_outward(before: State, after: State) -> Bool {
  every road_id: Text {
    if after.has_cable_to(road_id, 0.01) {
      before.roads.row(road_id) is some(was)
        and after.roads.row(road_id) is some(road)
        and road.corner == was.corner
        and if road.corner is some(corner) {
          before.has_cable_to(corner.feeder_id, corner.miles)
            and after.has_cable_to(corner.feeder_id, corner.miles)
        }
    }
  }
}

// `State.rules` shows that every change builds outward, so none can leave an island.
pub proof fn no_change_leaves_an_island(before: State, after: State) {
  require before.has_no_islands(), builds_outward(before, after)

  claim after.has_no_islands()

  prove every road_id: Text {
    if after.has_cable_to(road_id, 0.01) {
      any turns: Turns { after.is_joined(road_id, turns.count) }
    }
  } by {
    is_joined_afterward(before, after, road_id)
  }
}

// ## The lemmas behind that

proof fn stays_joined(before: State, after: State, road_id: Text, turns: Int) {
  require builds_outward(before, after),
    after.has_cable_to(road_id, 0.01),
    before.is_joined(road_id, turns)

  claim after.is_joined(road_id, turns)
  decreases max(turns, 0)

  if before.roads.row(road_id)?.corner is some(corner) {
    stays_joined(before, after, corner.feeder_id, turns - 1)
  }
}

proof fn is_joined_within(db: State, road_id: Text, within: Turns) {
  require db.is_joined(road_id, within.count)

  claim any turns: Turns { db.is_joined(road_id, turns.count) }
}

// A newly approved road is one turn farther out than its feeder, which was joined already.
proof fn is_joined_afterward(before: State, after: State, road_id: Text) {
  require before.has_no_islands(), builds_outward(before, after), after.has_cable_to(road_id, 0.01)

  claim any turns: Turns { after.is_joined(road_id, turns.count) }

  if after.roads.row(road_id)?.corner is some(corner) {
    prove before.has_cable_to(corner.feeder_id, 0.01) and after.has_cable_to(corner.feeder_id, 0.01)
    prove every earlier: Turns {
      if before.is_joined(corner.feeder_id, earlier.count) {
        any turns: Turns { after.is_joined(road_id, turns.count) }
      }
    } by {
      stays_joined(before, after, corner.feeder_id, earlier.count)
      is_joined_within(after, road_id, Turns { count: max(earlier.count, 0) + 1 })
    }
  } else {
    is_joined_within(after, road_id, Turns { count: 0 })
  }
}
