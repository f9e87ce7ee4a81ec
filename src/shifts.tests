// Shifting all of a road's distances at once.
import test_tabs
import server/scenarios { kill, start }
import ../share/shift { Direction }
import ./helpers/fixtures {
  ash_with_no_easement, birch_road, oak_and_mill, oak_as_entered, pond_spur,
}
import ./helpers/races { race, successes }
import ./helpers/screens { expect_outlooks }
import ./helpers/test_road { TestRoad }
import ./helpers/users { invited, new_canvasser, signed_in }
import ./main { play }
import ./visits
import ./farms
import ./approvals
import ./roads

with scenarios

test "a shift moves a road's farms and corners, outlasts a restart, and can be undone" {
  play(() => {
    (oak, mill) = oak_and_mill(signed_in("manager"))
    at_first = oak.manager.send(Server.roads.list())
    oak.shift(:subtract, 0.5)
    kill()
    start([])
    expect oak.distances() == "Ott 0.50, Pratt 1.50, Quinn 2.50, Mill Lane 1.50"
    expect mill.distances() == "Ames 0.50, Berg 1.00, Cole 1.50, Dahl 2.00"
    oak.shift(:add, 0.5)
    expect oak.manager.send(Server.roads.list()) == at_first
  })
}

test "a hundredth of a mile more can leave a road with no reach and no stars" with test_tabs {
  play(() => {
    (oak, mill) = oak_and_mill(signed_in("manager"))
    oak.shift(:add, 0.01)
    expect oak.shown().outlook.reach == 0
    expect oak.shown().outlook.stars.is_empty() and mill.shown().outlook.stars.is_empty()
    expect_outlooks(oak, ["Ott"], "Too few undecided farms")
    expect_outlooks(mill, ["Ames", "Berg", "Dahl"], "Too few undecided farms")
  })
}

test "a side road's shift leaves its own corner, and all else about its households" {
  play(() => {
    (oak, mill) = oak_and_mill(signed_in("manager"))
    for name in ["Ames", "Berg", "Cole", "Dahl"] {
      mill.edit_farm(name, farm => {
        farm.miles += 2
        farm.address = "{name} Place"
        farm.phone = "641-555-0101"
      })
    }

    seen = Seen.of(mill.history("Ames").current)
    new_canvasser("ann").send(Server.visits.record(seen, :signed, "Mind the dog"))
    (ames, history) = (mill.farm("Ames"), mill.history("Ames"))
    expect ames.details.miles == 2.5 and mill.shown().outlook.wait?.own_reach == 0

    mill.shift(:subtract, 2)
    expect mill.shown().details.corner == oak.corner_at(2) and oak.distances() == oak_as_entered
    expect mill.shown().outlook.wait?.own_reach == 1
    outlook = oak.shown().outlook
    expect outlook.stars.map(it => "{it.stop.name} {outlook.gain(it)}") == ["Pratt 2.00"]
    expect mill.farm("Ames").details == farms.FarmDetails { ..ames.details, miles: 0.5 }
    expect mill.history("Ames") == history and history.visits[0].note == "Mind the dog"
  })
}

test "namesakes are shifted even when one lands where the other was" {
  play(() => {
    birch = birch_road(signed_in("manager"), 1, [("Hansen", 1), ("Hansen", 1.25)])
    birch.shift(:add, 0.25)
    expect birch.distances() == "Hansen 1.25, Hansen 1.50"
    birch.shift(:subtract, 0.25)
    expect birch.distances() == "Hansen 1.00, Hansen 1.25"
  })
}

// ## Refusals

fn expect_refusal(road: TestRoad, call: calls.ExportCall<()>, words: Str) {
  book = road.manager.send(Server.roads.list())
  expect road.manager.send(call) fails e and e.message.contains(words)
  expect road.manager.send(Server.roads.list()) == book
}

test "a shift out of range is refused, naming the farm or side road that's farthest out" {
  play(() => {
    (oak, mill) = oak_and_mill(signed_in("manager"))
    expect_refusal(oak, oak.shifting(:subtract, 1), "Ott would be at mile 0.00.")
    expect_refusal(oak, oak.shifting(:add, 97.01), "Quinn would be at mile 100.01.")
    expect_refusal(oak, oak.shifting(:subtract, 99.99), "Ott would be at mile -98.99.")
    expect_refusal(oak, oak.shifting(:add, 99.99), "Quinn would be at mile 102.99.")
    mill.move_to(oak.corner_at(0.5))
    expect_refusal(oak, oak.shifting(:subtract, 0.5), "Mill Lane would be at mile 0.00.")
    mill.move_to(oak.corner_at(4))
    expect_refusal(oak, oak.shifting(:add, 98), "Mill Lane would be at mile 102.00.")
  })
}

test "a shift may go right up to either end of the range" {
  play(() => {
    (oak, _) = oak_and_mill(signed_in("manager"))
    oak.shift(:subtract, 0.99)
    expect oak.distances() == "Ott 0.01, Pratt 1.01, Quinn 2.01, Mill Lane 1.01"
    oak.shift(:add, 0.99)
    oak.shift(:add, 97)
    expect oak.distances() == "Ott 98.00, Pratt 99.00, Quinn 100.00, Mill Lane 99.00"
  })
}

test "a road is shifted if it has so much as a corner" {
  play(() => {
    birch = birch_road(signed_in("manager"), 1, [])
    expect_refusal(birch, birch.shifting(:add, 1), "no farms or corners")
    _ = pond_spur(birch, 0.01)
    birch.shift(:add, 99.99)
    expect birch.distances() == "Pond Spur 100.00"
  })
}

test "a canvasser's shift is refused" {
  play(() => {
    (oak, _) = oak_and_mill(signed_in("manager"))
    expect new_canvasser("ann").send(oak.shifting(:add, 1)) fails e and e.kind is :forbidden
    expect oak.distances() == oak_as_entered
  })
}

type Change =
  | new_farm
  | lost_farm
  | moved_farm
  | replaced_farm
  | new_corner
  | lost_corner
  | moved_corner

test "a shift is refused once a farm or a corner has been added, removed or moved" {
  play(() => {
    var (oak, mill) = oak_and_mill(signed_in("manager"))
    (as_shown, removing) =
      (oak.shifting(:subtract, 0.25), Server.farms.remove(Seen.of(oak.farm("Pratt"))))
    match each(Change.all) {
      :new_farm => oak.add_farm("Nye", 1.5)
      :lost_farm => oak.manager.send(removing)
      :moved_farm => oak.edit_farm("Pratt", farm => { farm.miles = 2.01 })
      :replaced_farm => {
        oak.manager.send(removing)
        oak.add_farm("Pratt", 2)
      }
      :new_corner => _ = pond_spur(oak, 2)
      :lost_corner => mill.move_to(none)
      :moved_corner => mill.move_to(oak.corner_at(2.01))
    }

    expect_refusal(oak, as_shown, has_changed)
  })
}

test "answers, names, rates, a side road's farms and a change that's undone don't stop a shift" {
  play(() => {
    (oak, mill) = oak_and_mill(signed_in("manager"))
    as_shown = oak.shifting(:subtract, 0.25)
    oak.record("Pratt", :signed)
    oak.edit_farm("Ott", farm => { farm.name = "Otte" })
    _ = oak.manager.send(oak.editing(road => { road.rate = 3 }))
    _ = mill.manager.send(mill.editing(road => { road.name = "Mill Road" }))
    mill.shift(:add, 1)
    for direction in Direction.all { oak.shift(direction, 1) }
    oak.manager.send(as_shown)
    expect oak.distances() == "Otte 0.75, Pratt 1.75, Quinn 2.75, Mill Road 1.75"
  })
}

test "of two managers who make the same correction at once, only one succeeds" {
  play(() => {
    (oak, _) = oak_and_mill(signed_in("manager"))
    ((bo, _), shifting) = (invited("bo", :manager), oak.shifting(:subtract, 0.25))
    expect successes(race([oak.manager.new_call(shifting), bo.new_call(shifting)])) == 1
    expect oak.distances() == "Ott 0.75, Pratt 1.75, Quinn 2.75, Mill Lane 1.75"
  })
}

// ## Approvals

test "a shift takes no household into or out of what's approved" with test_tabs {
  play(() => {
    ash = ash_with_no_easement(signed_in("manager"))
    expect_refusal(ash, ash.shifting(:subtract, 0.5), has_approvals)
    expect_refusal(ash, ash.shifting(:add, 0.01), has_approvals)
    expect_outlooks(ash, ["Ott", "Pratt"], "Approved to build")
    expect_outlooks(ash, ["Quinn"], "Within reach")
  })
}

test "a shift that was shown before any approval is refused once there is one" {
  play(() => {
    (oak, _) = oak_and_mill(signed_in("manager"))
    as_shown = oak.shifting(each(Direction.all), 0.01)
    oak.approve()
    expect_refusal(oak, as_shown, has_approvals)
  })
}

test "an approved side road's corner isn't shifted until both roads' approvals are withdrawn" {
  play(() => {
    (oak, mill) = oak_and_mill(signed_in("manager"))
    _ = pond_spur(oak, 1)
    oak.record("Pratt", :signed)
    for road in [copy oak, copy mill] { road.approve() }
    for road in [copy mill, copy oak] {
      for direction in Direction.all {
        expect_refusal(oak, oak.shifting(direction, 0.5), has_approvals)
      }

      road.withdraw("Oak Road was measured wrongly")
    }

    decided = oak.manager.send(Server.approvals.list())
    oak.shift(:add, 0.5)
    expect oak.distances() == "Ott 1.50, Pratt 2.50, Quinn 3.50, Pond Spur 1.50, Mill Lane 2.50"
    expect mill.shown().outlook.wait is not none
    expect oak.manager.send(Server.approvals.list()) == decided
  })
}

test "a side road is shifted while only its feeder is approved" {
  play(() => {
    (oak, mill) = oak_and_mill(signed_in("manager"))
    oak.record("Pratt", :signed)
    oak.approve()
    mill.shift(:add, 0.25)
    expect mill.distances() == "Ames 0.75, Berg 1.25, Cole 1.75, Dahl 2.25"
    expect oak.distances() == oak_as_entered
  })
}

test "a shift stops an approval that was shown before it, on its road or a side road" {
  play(() => {
    (oak, mill) = oak_and_mill(signed_in("manager"))
    oak.record("Pratt", :signed)
    oak.approve()
    on_mill = mill.approving()
    oak.withdraw("Remeasured")
    on_oak = oak.approving()
    oak.shift(:subtract, 0.5)
    expect_refusal(oak, on_oak, "its signups have changed")
    oak.approve()
    expect_refusal(mill, on_mill, approvals.has_moved)
  })
}

test "a road's shift and its approval at once can't both succeed" {
  play(() => {
    (oak, _) = oak_and_mill(signed_in("manager"))
    (bo, _) = invited("bo", :manager)
    replies = race([oak.manager.new_call(oak.shifting(:add, 0.5)), bo.new_call(oak.approving())])
    expect successes(replies) == 1
    expect (oak.farm("Ott").details.miles, oak.shown().outlook.approved_to) is (1.5, 0) | (1, 1)
  })
}
