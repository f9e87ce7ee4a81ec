// The lemmas behind `no_change_leaves_an_island` in ../state.stet.
part of state

proof fn stays_joined(before: State, after: State, road_id: Text, turns: Int) {
  require builds_outward(before, after),
    after.has_cable_to(road_id, 0.01),
    before.is_joined(road_id, turns)

  claim after.is_joined(road_id, turns)
  decreases max(turns, 0)

  if before.roads.row(road_id)?.corner is some(corner) {
    stays_joined(before, after, corner.feeder_id, turns - 1)
  }
}

proof fn is_joined_within(db: State, road_id: Text, within: Turns) {
  require db.is_joined(road_id, within.count)

  claim any turns: Turns { db.is_joined(road_id, turns.count) }
}

// A newly approved road is one turn farther out than its feeder, which was joined already.
proof fn is_joined_afterward(before: State, after: State, road_id: Text) {
  require before.has_no_islands(), builds_outward(before, after), after.has_cable_to(road_id, 0.01)

  claim any turns: Turns { after.is_joined(road_id, turns.count) }

  if after.roads.row(road_id)?.corner is some(corner) {
    prove before.has_cable_to(corner.feeder_id, 0.01) and after.has_cable_to(corner.feeder_id, 0.01)
    prove every earlier: Turns {
      if before.is_joined(corner.feeder_id, earlier.count) {
        any turns: Turns { after.is_joined(road_id, turns.count) }
      }
    } by {
      stays_joined(before, after, corner.feeder_id, earlier.count)
      is_joined_within(after, road_id, Turns { count: max(earlier.count, 0) + 1 })
    }
  } else {
    is_joined_within(after, road_id, Turns { count: 0 })
  }
}
