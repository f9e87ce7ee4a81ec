// Names that a reader can't tell apart are one name, however they come into the book.
import calls { Edit }
import server/scenarios { TestClient }
import ../share/units
import ./farms { FarmDetails }
import ./helpers/fixtures { birch_road }
import ./helpers/test_road { TestRoad }
import ./helpers/users { signed_in }
import ./main { play }
import ./roads { RoadDetails }

with scenarios

// Each row is one name, as keyboards, spreadsheets and web pages may write it.
const spellings: List<List<Text>> = [
  [
    "Van Wyk", "VAN WYK", " Van Wyk ", "Van  Wyk", "Van\u{a0}Wyk", "Van\tWyk", "Van\nWyk",
    "Van \u{200b} Wyk", "\u{200e}Van Wyk\u{200e}", "Van W\u{ad}yk", "VanWyk",
  ],
  ["O'Brien", "O’Brien", "O‘Brien", "OʼBrien"],
  ["O'Neil", "O´Neil", "O`Neil"],
  ["Al \"Bud\" Ames", "Al “Bud” Ames", "Al 'Bud' Ames"],
  [
    "Berg-Cole",
    "Berg\u{2010}Cole",
    "Berg\u{2011}Cole",
    "Berg–Cole",
    "Berg—Cole",
    "Berg - Cole",
    "Berg\u{2212}Cole",
  ],
  ["J. R. Ott", "J.R. Ott"],
  ["Al & Jo", "Al&Jo"],
  ["Oak Road", "OakRoad"],
  ["Peña", "Pen\u{303}a", "PEÑA"],
  ["Pena"],
  ["Al Bert", "Albert"],
  ["Berg Cole"],
]

// Every spelling in turn, with whether it's the first of its name.
fn offers() -> List<(Text, Bool)> {
  spellings.flat_map(row => List.filled_by(row.size, i => (copy row[i], i == 0)))
}

type Way = added | pasted | renamed | moved

// To rename or move a farm, this first adds one that `serial` keeps apart from all the others.
fn enter_farm(road: TestRoad, way: Way, name: Text, serial: Int) {
  farm = FarmDetails { name, miles: 1 }
  first = match way {
    :added | :pasted => farm
    :renamed => FarmDetails { ..farm, name: "Farm {serial}" }
    :moved => FarmDetails { ..farm, miles: units.Hundredths(serial + 2) }
  }

  if way == :pasted {
    return road.manager.send(Server.farms.add_many(road.id, [first]))
  }

  id = road.manager.send(Server.farms.add(road.id, first))
  _ = road.manager.send(Server.farms.update(road.id, id, Edit.of(first, farm)))
}

test "a gate takes each household's name once, however it's spelled or entered" {
  play(() => {
    (birch, way) = (birch_road(signed_in("manager"), 1, []), each(Way.all))
    for serial, (name, is_new) in offers() {
      if is_new {
        expect enter_farm(birch, way, name, serial) succeeds
      } else {
        expect enter_farm(birch, way, name, serial) fails e
          and e.message.contains("already in the book")
      }
    }
  })
}

test "a look-alike goes in a hundredth of a mile away, but not beside it in one pasted list" {
  play(() => {
    manager = signed_in("manager")
    birch = birch_road(manager, 1, [("Van Wyk", 2), ("VanWyk", 2.01)])
    pair = ["De Boer", "DeBoer"].map(name => FarmDetails { name, miles: 3 })
    expect manager.send(Server.farms.add_many(birch.id, pair)) fails e
      and e.message == "DeBoer is already in the book at mile 3.00."
    expect birch.shown().outlook.stops.size == 2
  })
}

fn enter_road(manager: TestClient, way: Way, name: Text, serial: Int) {
  road = RoadDetails { name, rate: 1 }
  first = if way == :renamed { RoadDetails { ..road, name: "Road {serial}" } } else { road }
  id = manager.send(Server.roads.add(first))
  _ = manager.send(Server.roads.update(id, Edit.of(first, road)))
}

test "the book takes each road's name once, however it's spelled or entered" {
  play(() => {
    (manager, way) = (signed_in("manager"), each(Way.added, Way.renamed))
    for serial, (name, is_new) in offers() {
      if is_new {
        expect enter_road(manager, way, name, serial) succeeds
      } else {
        expect enter_road(manager, way, name, serial) fails e
          and e.message.contains("already a road")
      }
    }
  })
}

test "roads are still listed word by word" {
  play(() => {
    manager = signed_in("manager")
    for serial, name in ["Oakland Road", "oak Road", "Oak Avenue"] {
      enter_road(manager, :added, name, serial)
    }

    expect manager.send(Server.roads.list()).map(road => road.details.name)
      == ["Oak Avenue", "oak Road", "Oakland Road"]
  })
}
