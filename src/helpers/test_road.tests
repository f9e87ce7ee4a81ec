// A road in a scene, with the calls that its manager can make on it.
import calls { Edit, ExportCall, Seen }
import server/scenarios { TestClient }
import /share/answers { Outcome }
import /share/corners { Corner }
import /share/shift { Amount, Direction, Positions, Shift }
import /share/units { Distance }
import /share/withdrawals
import ../approvals
import ../farms { FarmDetails, FarmEntry }
import ../roads { RoadDetails, ShownRoad }
import ../shifts
import ../visits { History }

pub data TestRoad { id: Text, manager: TestClient, farm_ids: Map<Text, Text> }

pub fn TestRoad.new(manager: TestClient, road: ShownRoad) -> TestRoad {
  TestRoad { id: road.id, manager, farm_ids: Map.of(road.outlook.stops, it => (it.name, it.id)) }
}

pub fn TestRoad.add_farm(edit self, name: Str, miles: Distance) {
  @farm_ids[name] = @manager.send(Server.farms.add(@id, FarmDetails { name, miles }))
}

pub fn TestRoad.farm_id(self, name: Str) -> Text { @farm_ids.get(name) else panic("no such farm") }

pub fn TestRoad.shown(self) -> ShownRoad { @manager.send(Server.roads.one(@id)) }

// The farm as it's saved now.
pub fn TestRoad.farm(self, name: Str) -> FarmEntry {
  @manager.send(Server.farms.one(@id, @farm_id(name)))
}

pub fn TestRoad.history(self, name: Str) -> History {
  @manager.send(Server.visits.history(@id, @farm_id(name)))
}

pub fn TestRoad.record(self, name: Str, outcome: Outcome, note: Str = "") {
  @manager.send(Server.visits.record(Seen.of(@history(name).current), outcome, note))
}

pub fn TestRoad.corner_at(self, miles: Distance) -> Corner { Corner { feeder_id: @id, miles } }

// Returns the call that changes the road's details from how they're shown now.
pub fn TestRoad.editing(self, change: fn(edit RoadDetails)) -> ExportCall<RoadDetails> {
  saved = @shown().details
  var details = copy saved
  change(edit details)
  Server.roads.update(@id, Edit.of(saved, details))
}

pub fn TestRoad.moving_to(self, corner: Corner?) -> ExportCall<RoadDetails> {
  @editing(road => { road.corner = corner })
}

pub fn TestRoad.move_to(self, corner: Corner?) { _ = @manager.send(@moving_to(corner)) }

pub fn TestRoad.address(self) -> Text { "/roads/{@id}" }
pub fn TestRoad.farm_address(self, name: Str) -> Text { "/roads/{@id}/farms/{@farm_id(name)}" }

// Returns the call that approves the stretch as it's shown now, which can be sent later.
pub fn TestRoad.approving(self) -> ExportCall<()> {
  ready = @shown().next_stretch else panic("there's nothing to approve")
  listed = withdrawals.along(ready, @manager.send(Server.approvals.withdrawn_on(@id)))
  Server.approvals.approve(@id, Seen.of(ready), listed.map(it => it.approval_id))
}

pub fn TestRoad.approve(self) { @manager.send(@approving()) }

// Withdraws the road's farthest approval that stands.
pub fn TestRoad.withdraw(self, reason: Str) {
  newest_first = @manager.send(Server.approvals.list())
  farthest = newest_first.first_where(it => it.road_id == @id and it.withdrawal is none)
  @manager.send(Server.approvals.withdraw(@id, farthest?.id else panic("none stands"), reason))
}

pub fn TestRoad.edit_farm(self, name: Str, change: fn(edit FarmDetails)) {
  farm = @farm(name)
  var details = copy farm.details
  change(edit details)
  _ = @manager.send(Server.farms.update(@id, farm.id, Edit.of(farm.details, details)))
}

// Returns the call that shifts the road from how it's shown now, which can be sent later.
pub fn TestRoad.shifting(self, direction: Direction, miles: Amount) -> ExportCall<()> {
  road = @shown()
  seen = Seen.of(Positions(road.outlook.stops, road.side_roads))
  Server.shifts.apply(@id, seen, Shift { direction, miles })
}

pub fn TestRoad.shift(self, direction: Direction, miles: Amount) {
  @manager.send(@shifting(direction, miles))
}

// The road's farms, and then its corners, each with its mile.
pub fn TestRoad.distances(self) -> Text {
  road = @shown()
  of_farms = road.outlook.stops.map(stop => "{stop.name} {stop.miles}")
  (of_farms + road.side_roads.map(side => "{side.name} {side.miles}")).join(", ")
}

// The road's starred farms, each with the mile that its yes would carry the line to.
pub fn TestRoad.stars(self) -> List<Text> {
  @shown().outlook.stars.map(star => "{star.stop.name} to {star.reach}")
}
