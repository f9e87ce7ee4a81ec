// Walking the corners: out to a road's side roads, and back to the existing line.
part of state

// Returns the roads that branch straight off this one, nearest corner first.
pub fn State.side_roads_of(self, road_id: Str) -> List<SideRoad> {
  claim every side in result {
    @roads.row(side.id) == side.road
      and side.road.corner == Corner { feeder_id: road_id, miles: side.miles }
  }

  claim every id: Text {
    if @roads.row(id)?.corner?.feeder_id == road_id {
      any side in result { side.id == id }
    }
  }

  claim every i in 0..result.size {
    every j in 0..i { result[i].id != result[j].id }
  }

  @roads
    .all_with_key(it => it.feeder, road_id)
    .to_list()
    .map(((id, road)) => SideRoad { id, road, miles: road.corner?.miles else never })
    .sorted_by(side => side.miles)
}

// Returns a road's own corner, then its feeder's, and so on back to the existing line or to a road
// that's missing. It's none if they go round in a loop, which no saved book's do.
pub fn State.corners_to(self, road_id: Str) -> List<Corner>? {
  claim if result is some(way) { way.first() == @roads.row(road_id)?.corner }
  claim if result is some(way) {
    every i, corner in way { way.get(i + 1) == @roads.row(corner.feeder_id)?.corner }
  }

  var found = List<Corner>(), next = @roads.get(road_id)?.corner
  while next is some(corner) {
    invariant (if found.is_empty() { next } else { some(found[0]) }) == @roads.row(road_id)?.corner
    invariant every i, passed in found {
      (if i + 1 == found.size { next } else { some(found[i + 1]) })
        == @roads.row(passed.feeder_id)?.corner
    }

    if found.size == @roads.size() { return none }
    found.push(corner)
    next = @roads.get(corner.feeder_id)?.corner
  }

  found
}

pub fn State.leads_to_a_loop(self, road_id: Str) -> Bool { @corners_to(road_id) is none }

// Returns the road from the existing line that leads to this one, and then all that it leads to.
pub fn State.network_of(self, road_id: Str) -> List<NetworkRoad> {
  claim network.is_in_order(result)
  claim every listed in result { @has_road_of(listed) and @has_corner_of(listed, result) }

  // No road is listed twice, and none that branches off a listed one is left out.
  claim every i in 0..result.size {
    every j in 0..i { result[i].id != result[j].id }
  }

  claim every listed in result { @lists_side_roads_of(listed.id, result) }

  if not @roads.has(road_id) { return [] }
  way = @corners_to(road_id) else panic("no road feeds itself")
  trunk_id: Text = way.last()?.feeder_id else road_id
  trunk = @roads.get(trunk_id) else panic("every corner is on a road")

  var found: List<NetworkRoad> = [@network_road(trunk_id, trunk, none)], feeder = 0
  while feeder < found.size {
    invariant 0 <= feeder <= found.size and network.is_in_order(found)
    invariant every listed in found { @has_road_of(listed) and @has_corner_of(listed, found) }
    invariant every listed in found {
      if listed.corner is some(corner) { corner.feeder < feeder }
    }

    invariant every i in 0..found.size {
      every j in 0..i { found[i].id != found[j].id }
    }

    invariant every i in 0..feeder { @lists_side_roads_of(found[i].id, found) }

    side_roads = @side_roads_of(found[feeder].id)
    spec earlier = found
    for done, side in side_roads {
      invariant found.size == earlier.size + done
      invariant every i in earlier.size..found.size {
        added = side_roads[i - earlier.size]
        found[i].id == added.id
          and found[i].corner == NetworkCorner { feeder, miles: added.miles }
          and found[i].alone.wait is none
          and @has_road_of(found[i])
      }

      found.push(@network_road(side.id, side.road, NetworkCorner { feeder, miles: side.miles }))
    }

    // A road that was listed already has an earlier feeder, or none.
    prove every side in side_roads {
      every listed in earlier { listed.id != side.id }
    }

    prove every i, side in side_roads { found[earlier.size + i].id == side.id }
    prove @lists_side_roads_of(found[feeder].id, found)

    feeder += 1
  }

  found
}

// Whether a road of a network is as the book has it, with all of its own farms and no others.
pub spec fn State.has_road_of(self, listed: NetworkRoad) -> Bool {
  @roads.row(listed.id) is some(saved)
    and listed.name == saved.name
    and identical(listed.alone, Outlook(saved.rate, @stops_on(listed.id), @approved_to(listed.id)))
}

spec fn State.has_corner_of(self, listed: NetworkRoad, all: [NetworkRoad]) -> Bool {
  saved = @roads.row(listed.id)?.corner
  corner = listed.corner else return saved is none
  corner.feeder < all.size
    and saved == Corner { feeder_id: all[corner.feeder].id, miles: corner.miles }
}

spec fn State.lists_side_roads_of(self, feeder_id: Str, all: [NetworkRoad]) -> Bool {
  every id: Text {
    if @roads.row(id)?.corner?.feeder_id == feeder_id {
      any listed in all { listed.id == id }
    }
  }
}

fn State.network_road(self, id: Str, road: Road, corner: NetworkCorner?) -> NetworkRoad {
  claim result.id == id and result.corner == corner and result.alone.wait is none
  claim if @roads.row(id) == road { @has_road_of(result) }

  NetworkRoad { id, name: road.name, corner, alone: @outlook_alone(id, road) }
}
