// What the page shows of a side road, from its wait to its reach.
import test_tabs { css }
import server/scenarios
import ./account { signed_in }
import ./fixtures { TestRoad, oak_and_mill, pond_spur }
import ./main { play }
import ./shortfalls { expect_outlooks }

with scenarios, test_tabs

fn figures(road: TestRoad, address: Str) -> List<Text> {
  road.manager.open_tab(address).texts(css(".stats dd"))
}

test "a side road has no reach until its feeder's line gets to the corner" {
  play(() => {
    (oak, mill) = oak_and_mill(signed_in("manager"))
    expect figures(mill, mill.address()) == ["0.00 mi", "0.00 mi", "0 of 3", "1"]
    expect figures(oak, "/") == ["1.00 mi", "0.00 mi", "4 of 7", "1"]
    expect_outlooks(mill, ["Ames", "Berg"], "1 signup short")
    expect_outlooks(mill, ["Cole"], "Beyond reach")
    expect_outlooks(mill, ["Dahl"], "2 signups short")

    oak.record("Pratt", :signed)
    expect figures(mill, mill.address()) == ["1.00 mi", "0.00 mi", "2 of 3", "1"]
    expect figures(oak, "/") == ["3.00 mi", "0.00 mi", "5 of 7", "2"]
    expect_outlooks(mill, ["Ames", "Berg"], "Within reach")
    expect_outlooks(mill, ["Dahl"], "1 signup short")
  })
}

test "a back-out on a feeder warns on that road alone, since its approval stands" {
  play(() => {
    (oak, mill) = oak_and_mill(signed_in("manager"))
    oak.record("Pratt", :signed)
    for road in [copy oak, copy mill] { road.approve() }
    oak.record("Pratt", :declined)
    tab = oak.manager.open_tab(oak.address())
    expect tab.texts(css(".shortfall p")) == [
      "The line is approved to mile 2.00, but today's signups reach only mile 1.00.",
      "No single yes would make it good.",
    ]

    tab.visit(mill.address())
    expect tab.count(css(".alert")) == 0 and mill.shown().outlook.wait is none
    mill.record("Cole", :signed)
    mill.approve()
    expect mill.shown().outlook.approved_to == 2
  })
}

test "a corner a hundredth of a mile past a farm takes the yeses for the next one" {
  play(() => {
    (oak, mill) = oak_and_mill(signed_in("manager"), corner: 2.01)
    expect_outlooks(mill, ["Ames", "Berg"], "2 signups short")
    expect_outlooks(mill, ["Dahl"], "3 signups short")
    oak.record("Quinn", :declined)
    expect_outlooks(mill, ["Ames", "Berg", "Dahl"], "Too few undecided farms")
  })
}

test "spare signups don't carry the line to a bare corner" {
  play(() => {
    var (oak, mill) = oak_and_mill(signed_in("manager"))
    oak.add_farm("Nye", 0.5)
    oak.record("Nye", :signed)
    expect oak.shown().outlook.reach == 1 and mill.shown().outlook.wait is not none
    expect_outlooks(mill, ["Ames"], "1 signup short")
  })
}

test "a household is short by the yeses on every road that leads to it" {
  play(() => {
    (_, mill) = oak_and_mill(signed_in("manager"))
    pond = pond_spur(mill, 1)
    expect_outlooks(pond, ["Engel"], "1 signup short")
    pond.move_to(mill.corner_at(1.5))
    expect_outlooks(pond, ["Engel"], "2 signups short")
  })
}
