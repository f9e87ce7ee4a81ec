// Small roads for the scenes to share, whose answers were worked out by hand.
import test_tabs { becomes_true }
import server/scenarios { TestClient }
import /share/units { Distance, Rate }
import ../farms { FarmDetails }
import ../roads { RoadDetails }
import ./test_road { TestRoad }

// Enters a road. Those whose names are in `signed` have signed, and the rest haven't been asked.
pub fn entered(
  manager: TestClient,
  details: RoadDetails,
  households: [(Text, Distance)] = [],
  signed: [Str] = [],
) -> TestRoad {
  id = manager.send(Server.roads.add(details))
  listed = households.map(((name, miles)) => FarmDetails { name, miles })
  manager.send(Server.farms.add_many(id, listed))
  road = TestRoad(manager, manager.send(Server.roads.one(id)))
  for name in signed { road.record(name, :signed) }
  road
}

// Birch Road has whatever rate and farms a test gives it, and nobody on it has been asked yet.
pub fn birch_road(manager: TestClient, rate: Rate, households: [(Text, Distance)]) -> TestRoad {
  entered(manager, RoadDetails { name: "Birch Road", rate }, households)
}

// Elm Road needs 2 signups a mile, and nobody on it has been asked yet. Its farms are out of order,
// as a manager might enter them.
pub fn elm_road(manager: TestClient) -> TestRoad {
  entered(manager, RoadDetails { name: "Elm Road", starts_at: "the church", rate: 2 }, [
    ("Frey", 2.4), ("Ames", 0.4), ("Iver", 4), ("Berg", 0.9), ("Cole", 1.2), ("Dahl", 1.6),
    ("Engel", 1.9), ("Gund", 2.5), ("Holm", 3.2),
  ])
}

// Elm Road, once its line reaches Berg. Engel and Frey are each one signup short, and Iver is
// three.
//
//   mile    0.4   0.9   1.2   1.6       1.9    2.4   2.5      3.2      4.0
//   farm    Ames  Berg  Cole  Dahl      Engel  Frey  Gund     Holm     Iver
//   answer  yes   yes   no    thinking  yes    yes   unasked  unasked  yes
pub fn canvassed_road(manager: TestClient) -> TestRoad {
  road = elm_road(manager)
  for name in ["Ames", "Berg", "Engel", "Frey", "Iver"] { road.record(name, :signed) }
  road.record("Cole", :declined)
  road.record("Dahl", :thinking)
  road
}

// Ash Road needs 1 signup a mile. The line reaches Pratt, at mile 2, and Quinn is one yes away.
pub fn ash_road(manager: TestClient) -> TestRoad {
  entered(
    manager,
    RoadDetails { name: "Ash Road", rate: 1 },
    [("Ott", 1), ("Pratt", 2), ("Quinn", 2.5)],
    signed: ["Ott", "Pratt"],
  )
}

// Ash Road, once Quinn has signed. Mile 0 to 2 is approved, and the approval of mile 2 to 2.5 has
// been withdrawn.
pub fn ash_with_no_easement(manager: TestClient) -> TestRoad {
  ash = ash_road(manager)
  ash.approve()
  ash.record("Quinn", :signed)
  ash.approve()
  ash.withdraw("No easement to Quinn")
  ash
}

// Oak Road needs 1 signup a mile, and Mill Lane, which branches from it, needs 2.
//
//   Oak Road   mile    1    2        3          Mill Lane   0.5   1     1.5      2
//              farm    Ott  Pratt    Quinn                  Ames  Berg  Cole     Dahl
//              answer  yes  unasked  unasked                yes   yes   unasked  yes
pub fn oak_and_mill(manager: TestClient, corner: Distance = 2) -> (TestRoad, TestRoad) {
  oak = entered(
    manager,
    RoadDetails { name: "Oak Road", rate: 1 },
    [("Ott", 1), ("Pratt", 2), ("Quinn", 3)],
    signed: ["Ott"],
  )
  mill = entered(
    manager,
    RoadDetails { name: "Mill Lane", rate: 2, corner: oak.corner_at(corner) },
    [("Ames", 0.5), ("Berg", 1), ("Cole", 1.5), ("Dahl", 2)],
    signed: ["Ames", "Berg", "Dahl"],
  )
  (oak, mill)
}

pub const oak_as_entered = "Ott 1.00, Pratt 2.00, Quinn 3.00, Mill Lane 2.00"

// Pond Spur needs 1 signup a mile, and Engel, at mile 0.75, has signed.
pub fn pond_spur(feeder: TestRoad, corner: Distance) -> TestRoad {
  details = RoadDetails { name: "Pond Spur", rate: 1, corner: feeder.corner_at(corner) }
  entered(feeder.manager, details, [("Engel", 0.75)], signed: ["Engel"])
}

// Enters the sample roads in an empty book, and returns one of them.
pub fn sample_road(manager: TestClient, name: Str) -> TestRoad {
  tab = manager.open_tab("/")
  tab.click("Try it with sample roads")
  expect becomes_true(1m, () => tab.is_visible("The sample roads are in the book."))
  tab.close()
  listed = manager.send(Server.roads.list())
  TestRoad(manager, listed.first_where(it => it.details.name == name) else panic("no such road"))
}
