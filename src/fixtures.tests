// Small roads for the scenes to share.
import calls { Edit, ExportCall, Seen }
import test_tabs { becomes_true }
import server/scenarios { TestClient }
import ../share/answers { Outcome }
import ../share/corners { Corner }
import ../share/shift { Amount, Direction, Positions, Shift }
import ../share/units { Distance, Rate }
import ../share/withdrawals
import ./approvals
import ./farms { FarmDetails, FarmEntry }
import ./roads { RoadDetails, ShownRoad }
import ./visits { History }
import ./shifts

pub data TestRoad { id: Text, manager: TestClient, farm_ids: Map<Text, Text> = Map() }

// They're out of order, as a manager might enter them.
const elm_farms: List<(Text, Distance)> = [
  ("Frey", 2.4), ("Ames", 0.4), ("Iver", 4), ("Berg", 0.9), ("Cole", 1.2), ("Dahl", 1.6),
  ("Engel", 1.9), ("Gund", 2.5), ("Holm", 3.2),
]

// Elm Road needs 2 signups a mile, and nobody on it has been asked yet.
pub fn elm_road(manager: TestClient) -> TestRoad {
  details = RoadDetails { name: "Elm Road", starts_at: "the church", rate: 2 }
  var road = TestRoad { id: manager.send(Server.roads.add(details)), manager }
  for (name, miles) in elm_farms { road.add_farm(name, miles) }
  road
}

pub fn TestRoad.add_farm(edit self, name: Str, miles: Distance) {
  @farm_ids[name] = @manager.send(Server.farms.add(@id, FarmDetails { name, miles }))
}

pub fn TestRoad.farm_id(self, name: Str) -> Text { @farm_ids.get(name) else panic("no such farm") }

pub fn TestRoad.shown(self) -> ShownRoad { @manager.send(Server.roads.one(@id)) }

// The farm as it's saved now.
pub fn TestRoad.farm(self, name: Str) -> FarmEntry {
  @manager.send(Server.farms.one(@id, @farm_id(name)))
}

pub fn TestRoad.history(self, name: Str) -> History {
  @manager.send(Server.visits.history(@id, @farm_id(name)))
}

pub fn TestRoad.record(self, name: Str, outcome: Outcome, note: Str = "") {
  @manager.send(Server.visits.record(Seen.of(@history(name).standing), outcome, note))
}

// The line reaches Berg, at mile 0.9. Engel and Frey are each one signup short, and Iver is three.
//
//   mile    0.4   0.9   1.2   1.6       1.9    2.4   2.5      3.2      4.0
//   farm    Ames  Berg  Cole  Dahl      Engel  Frey  Gund     Holm     Iver
//   answer  yes   yes   no    thinking  yes    yes   unasked  unasked  yes
pub fn canvassed_road(manager: TestClient) -> TestRoad {
  road = elm_road(manager)
  for name in ["Ames", "Berg", "Engel", "Frey", "Iver"] { road.record(name, :signed) }
  road.record("Cole", :declined)
  road.record("Dahl", :thinking)
  road
}

// Oak Road needs 1 signup a mile. The line reaches Pratt, at mile 2, and Quinn is one yes away.
pub fn oak_road(manager: TestClient) -> TestRoad {
  details = RoadDetails { name: "Oak Road", rate: 1 }
  var road = TestRoad { id: manager.send(Server.roads.add(details)), manager }
  road.add_farm("Ott", 1)
  road.add_farm("Pratt", 2)
  road.add_farm("Quinn", 2.5)
  for name in ["Ott", "Pratt"] { road.record(name, :signed) }
  road
}

// Nobody on this road has been asked yet.
pub fn road_with(manager: TestClient, rate: Rate, places: [(Text, Distance)]) -> TestRoad {
  id = manager.send(Server.roads.add(RoadDetails { name: "Ash Road", rate }))
  manager.send(Server.farms.add_many(id, places.map(((name, miles)) => FarmDetails {
    name,
    miles,
  })))

  road_named(manager, "Ash Road")
}

// Ash Road needs 1 signup a mile, and Ott (1), Pratt (2) and Quinn (2.5) have signed. Mile 0 to 2
// is approved, and the approval of mile 2 to 2.5 has been withdrawn.
pub fn ash_with_no_easement(manager: TestClient) -> TestRoad {
  ash = road_with(manager, 1, [("Ott", 1), ("Pratt", 2), ("Quinn", 2.5)])
  for name in ["Ott", "Pratt"] { ash.record(name, :signed) }
  ash.approve()
  ash.record("Quinn", :signed)
  ash.approve()
  ash.withdraw("No easement to Quinn")
  ash
}

// Those whose names are in `signed` have signed, and the rest haven't been asked.
fn entered(
  manager: TestClient,
  details: RoadDetails,
  places: [(Text, Distance)],
  signed: [Str],
) -> TestRoad {
  var road = TestRoad { id: manager.send(Server.roads.add(details)), manager }
  for (name, miles) in places { road.add_farm(name, miles) }
  for name in signed { road.record(name, :signed) }
  road
}

// Oak Road needs 1 signup a mile, and Mill Lane, which branches from it, needs 2.
//
//   Oak Road   mile    1    2        3          Mill Lane   0.5   1     1.5      2
//              farm    Ott  Pratt    Quinn                  Ames  Berg  Cole     Dahl
//              answer  yes  unasked  unasked                yes   yes   unasked  yes
pub fn oak_and_mill(manager: TestClient, corner: Distance = 2) -> (TestRoad, TestRoad) {
  oak = entered(
    manager,
    RoadDetails { name: "Oak Road", rate: 1 },
    [("Ott", 1), ("Pratt", 2), ("Quinn", 3)],
    signed: ["Ott"],
  )
  mill = entered(
    manager,
    RoadDetails { name: "Mill Lane", rate: 2, corner: oak.corner_at(corner) },
    [("Ames", 0.5), ("Berg", 1), ("Cole", 1.5), ("Dahl", 2)],
    signed: ["Ames", "Berg", "Dahl"],
  )
  (oak, mill)
}

// Pond Spur needs 1 signup a mile, and Engel, at mile 0.75, has signed.
pub fn pond_spur(feeder: TestRoad, corner: Distance) -> TestRoad {
  details = RoadDetails { name: "Pond Spur", rate: 1, corner: feeder.corner_at(corner) }
  entered(feeder.manager, details, [("Engel", 0.75)], signed: ["Engel"])
}

pub fn TestRoad.corner_at(self, miles: Distance) -> Corner { Corner { feeder_id: @id, miles } }

// Returns the call that changes the road's details from how they're shown now.
pub fn TestRoad.editing(self, change: fn(edit RoadDetails)) -> ExportCall<RoadDetails> {
  saved = @shown().details
  var details = copy saved
  change(edit details)
  Server.roads.update(@id, Edit.of(saved, details))
}

pub fn TestRoad.moving_to(self, corner: Corner?) -> ExportCall<RoadDetails> {
  @editing(road => { road.corner = corner })
}

pub fn TestRoad.move_to(self, corner: Corner?) { _ = @manager.send(@moving_to(corner)) }

// Enters the sample roads in an empty book, and returns one of them.
pub fn sample_road(manager: TestClient, name: Str) -> TestRoad {
  tab = manager.open_tab("/")
  tab.click("Try it with sample roads")
  expect becomes_true(1m, () => tab.is_visible("The sample roads are in the book."))
  tab.close()
  road_named(manager, name)
}

fn road_named(manager: TestClient, name: Str) -> TestRoad {
  listed = manager.send(Server.roads.list())
  road = listed.first_where(it => it.details.name == name) else panic("no such road")
  farm_ids = Map.of(road.outlook.stops, stop => (stop.name, stop.id))
  TestRoad { id: road.id, manager, farm_ids }
}

pub fn TestRoad.address(self) -> Text { "/roads/{@id}" }
pub fn TestRoad.farm_address(self, name: Str) -> Text { "/roads/{@id}/farms/{@farm_id(name)}" }

// Returns the call that approves the stretch as it's shown now, which can be sent later.
pub fn TestRoad.approving(self) -> ExportCall<()> {
  ready = @shown().next_stretch else panic("there's nothing to approve")
  listed = withdrawals.along(ready, @manager.send(Server.approvals.withdrawn_on(@id)))
  Server.approvals.approve(@id, Seen.of(ready), listed.map(it => it.approval_id))
}

pub fn TestRoad.approve(self) { @manager.send(@approving()) }

// Withdraws the road's farthest approval that stands.
pub fn TestRoad.withdraw(self, reason: Str) {
  newest_first = @manager.send(Server.approvals.list())
  farthest = newest_first.first_where(it => it.road_id == @id and it.withdrawal is none)
  @manager.send(Server.approvals.withdraw(@id, farthest?.id else panic("none stands"), reason))
}

pub fn TestRoad.edit_farm(self, name: Str, change: fn(edit FarmDetails)) {
  farm = @farm(name)
  var details = copy farm.details
  change(edit details)
  _ = @manager.send(Server.farms.update(@id, farm.id, Edit.of(farm.details, details)))
}

// Returns the call that shifts the road from how it's shown now, which can be sent later.
pub fn TestRoad.shifting(self, direction: Direction, miles: Amount) -> ExportCall<()> {
  road = @shown()
  seen = Seen.of(Positions(road.outlook.stops, road.turnoffs))
  Server.shifts.apply(@id, seen, Shift { direction, miles })
}

pub fn TestRoad.shift(self, direction: Direction, miles: Amount) {
  @manager.send(@shifting(direction, miles))
}
