// The roads in the book. The page calls these as Server.roads.list and so on.
import calls { Edit, Seen }
import json { Json }
import server/backend { Tx, User }
import ../share/corners { Corner, ShownFeeder, ShownSideRoad }
import ../share/network { NetworkRoad }
import ../share/outlook { Outlook }
import ../share/stretch { Stretch }
import ../share/units { Rate }
import ./access
import ./book { Name, Place, Road, SideRoad }
import ./names { name_key }
import ./state { Readiness, State }

pub data RoadDetails { name: Name, starts_at: Place = "", rate: Rate, corner: Corner? = none }

pub data ShownRoad {
  key id: Text,
  details: RoadDetails,
  outlook: Outlook,
  next_stretch: Stretch?,
  feeder: ShownFeeder?,
  side_roads: List<ShownSideRoad>,  // nearest first
}

// A tab that's open across a deploy still reads the field by its first name.
pub ShownRoad is Json { side_roads as "turnoffs" }

export query list(user: User, db: State) -> List<ShownRoad> {
  ids = access.road_ids(db, user)
  var by_id = Map<Text, ShownRoad>()
  for id in ids {
    if by_id.has(id) { continue }
    for road in take shown_with(db, user, id) { by_id[road.id] = road }
  }

  ids.map(id => by_id.swap_remove(id) else panic("a road is in its network"))
}

export query one(user: User, db: State, id: Text) -> ShownRoad { shown(db, user, id) }

pub data RoadName { key id: Text, name: Text }

// Returns the roads that a manager's form offers as feeders.
export query names(user: User, db: State) -> List<RoadName> {
  access.permit(user, :keep_book)
  access.road_ids(db, user).map(id => RoadName { id, name: access.road(db, user, id, :read).name })
}

// Returns the new road's id.
export mutation add(user: User, edit db: State, edit tx: Tx, details: RoadDetails) -> Text {
  access.permit(user, :keep_book)
  id = tx.new_id()
  save(edit db, id, details)
  id
}

export mutation update(
  user: User,
  edit db: State,
  id: Text,
  change: Edit<RoadDetails>,
) -> RoadDetails {
  details = change.over(details_of(access.road(db, user, id, :keep_book)))
  save(edit db, id, details)
  details
}

export mutation remove(user: User, edit db: State, seen: Seen<ShownRoad>) {
  access.permit(user, :keep_book)
  id = seen.value.id
  side_roads = db.side_roads_of(id)
  if not side_roads.is_empty() {
    fail calls.invalid("This road can't be removed while it feeds {names_of(side_roads)}.")
  }

  seen.check_unchanged(shown(db, user, id))
  if not db.approved_stretches(id).is_empty() {
    fail calls.invalid("This road has an approved stretch. Withdraw that before removing the road.")
  }

  _ = db.farms.remove_range(:under(id))
  _ = db.contacts.remove_range(:under(id))
  _ = db.visits.remove_range(:under(id))
  db.roads.remove(id)
}

pub fn shown(db: State, user: User, id: Str) -> ShownRoad {
  // The page is sent the road as the book has it, with the stretch that approving would accept.
  claim if succeeds {
    if db.next_stretch(id) returns ready { result.next_stretch == ready }
  }

  claim if succeeds {
    any at, listed in db.network_of(id) {
      listed.id == id
        and result.id == id
        and result.outlook == network.outlooks(db.network_of(id))[at]
    }
  }

  _ = access.road(db, user, id, :read)
  shown_with(db, user, id).first_where(road => road.id == id) else panic("a road is in its network")
}

// Returns a road, along with all those that corners join it to.
fn shown_with(db: State, user: User, id: Str) -> List<ShownRoad> {
  spec all = db.network_of(id)
  claim if succeeds {
    result.size == all.size and every at, road in result {
      road.id == all[at].id
        and road.outlook == network.outlooks(all)[at]
        and if db.next_stretch(road.id) returns ready { road.next_stretch == ready }
    }
  }

  joined = db.network_of(id)
  outlooks = network.outlooks(joined)
  List.filled_by(joined.size, at => {
    described(db, user, joined[at], outlooks[at], side_roads_on(at, joined, outlooks))
  })
}

fn side_roads_on(feeder: Int, joined: [NetworkRoad], outlooks: [Outlook]) -> List<ShownSideRoad> {
  var found = List<ShownSideRoad>()
  for at, side in joined {
    if side.corner is some(corner) and corner.feeder == feeder {
      is_waiting = outlooks[at].wait is not none
      found.push(ShownSideRoad {
        road_id: side.id,
        name: side.name,
        miles: corner.miles,
        is_waiting,
      })
    }
  }

  found
}

fn described(
  db: State,
  user: User,
  listed: NetworkRoad,
  today: Outlook,
  side_roads: [ShownSideRoad],
) -> ShownRoad {
  claim if succeeds { result.id == listed.id and result.outlook == today }
  claim if succeeds and db.has_road_of(listed) {
    if db.next_stretch(listed.id) returns ready { result.next_stretch == ready }
  }

  road = access.road(db, user, listed.id, :read)
  Readiness { is_fed, next_stretch } = take db.readiness(road.corner, listed.alone)
  feeder = road.corner.map(corner => ShownFeeder {
    id: corner.feeder_id,
    name: access.road(db, user, corner.feeder_id, :read).name,
    miles: corner.miles,
    is_approved_to_corner: is_fed,
  })

  ShownRoad {
    id: listed.id,
    details: details_of(road),
    next_stretch,
    outlook: today,
    feeder,
    side_roads,
  }
}

fn details_of(road: Road) -> RoadDetails {
  RoadDetails { name: road.name, starts_at: road.starts_at, rate: road.rate, corner: road.corner }
}

fn save(edit db: State, id: Str, details: RoadDetails) {
  name = name_key(details.name)
  is_new_name = db.roads.get(id).map(road => name_key(road.name)) != name
  if is_new_name and db.roads.count_by(it => it.name, name) > 0 {
    fail calls.invalid("There's already a road with that name.", field: "name")
  }

  RoadDetails { starts_at, rate, corner, .. } = details
  if corner != db.roads.get(id)?.corner and db.approved_to(id) > 0 {
    fail calls.invalid(
      "This road has an approved stretch. Withdraw that before changing where the road starts."
    )
  }

  if corner is some(start) and not db.roads.has(start.feeder_id) {
    fail calls.invalid(
      "The road that it branches from isn't in the book. It may have been removed."
    )
  }

  db.roads.put(id, Road { name: details.name, starts_at, rate, corner })
  if db.leads_to_a_loop(id) {
    fail calls.invalid("A road can't branch from itself, or from a road that it feeds.")
  }
}

// Lists them as a sentence would, for a refusal.
pub fn names_of(side_roads: [SideRoad]) -> Text {
  var words = ""
  for i, side in side_roads {
    if i > 0 {
      words.add(if i == side_roads.size - 1 { " and " } else { ", " })
    }

    words.add(side.road.name)
  }

  words
}
