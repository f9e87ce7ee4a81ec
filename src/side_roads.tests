// What the page shows of a side road, from its wait to its reach.
import test_tabs { css }
import server/scenarios
import ./helpers/fixtures { oak_and_mill, pond_spur }
import ./helpers/screens { expect_outlooks }
import ./helpers/test_road { TestRoad }
import ./helpers/users { new_canvasser, signed_in }
import ./main { play }

with scenarios, test_tabs

fn figures(road: TestRoad, address: Str) -> List<Text> {
  road.manager.open_tab(address).texts(css(".stats dd"))
}

test "a side road has no reach until its feeder's line gets to the corner" {
  play(() => {
    (oak, mill) = oak_and_mill(signed_in("manager"))
    expect figures(mill, mill.address()) == ["0.00 mi", "0.00 mi", "0 of 3", "1"]
    expect figures(oak, "/") == ["1.00 mi", "0.00 mi", "4 of 7", "1"]
    expect_outlooks(mill, ["Ames", "Berg"], "1 signup short")
    expect_outlooks(mill, ["Cole"], "Beyond reach")
    expect_outlooks(mill, ["Dahl"], "2 signups short")

    oak.record("Pratt", :signed)
    expect figures(mill, mill.address()) == ["1.00 mi", "0.00 mi", "2 of 3", "1"]
    expect figures(oak, "/") == ["3.00 mi", "0.00 mi", "5 of 7", "2"]
    expect_outlooks(mill, ["Ames", "Berg"], "Within reach")
    expect_outlooks(mill, ["Dahl"], "1 signup short")
  })
}

test "a waiting road's page says what it waits for, and its card names its feeder" {
  play(() => {
    (oak, mill) = oak_and_mill(signed_in("manager"))
    tab = new_canvasser("ann").open_tab("/")
    expect tab.texts(css(".road-cards li"))[0]
      == "Mill Lane Waiting No reach yet 3 of 4 signed up Needs 2 signups a mile Starts at mile 2.00 of Oak Road"
    tab.click("Mill Lane")
    expect tab.is_visible("Needs 2 signups a mile, counted from mile 2.00 of Oak Road")
    expect tab.is_visible("No yes on this road moves the line while it's waiting.")
    expect tab.texts(css(".wait p")) == [
      "This road is waiting for the line to get to mile 2.00 of Oak Road.",
      "Its own signups would carry it to mile 1.00.",
    ]

    tab.visit(mill.farm_address("Ames"))
    tab.click("No, thank you")
    tab.click("Save answer")
    expect tab.is_visible("Its own signups wouldn't carry it past mile 0 yet.")
    tab.click(css(".wait a"))
    expect tab.address() == oak.address()
  })
}

test "a back-out on an approved feeder doesn't make its side road wait, or stop its approval" {
  play(() => {
    (oak, mill) = oak_and_mill(signed_in("manager"))
    oak.record("Pratt", :signed)
    for road in [copy oak, copy mill] { road.approve() }
    oak.record("Pratt", :declined)
    tab = oak.manager.open_tab(oak.address())
    expect tab.texts(css(".shortfall p")) == [
      "The line is approved to mile 2.00, but today's signups reach only mile 1.00.",
      "No single yes would make it good.",
    ]

    tab.visit(mill.address())
    expect tab.count(css(".alert")) == 0 and mill.shown().outlook.wait is none
    mill.record("Cole", :signed)
    mill.approve()
    expect mill.shown().outlook.approved_to == 2
  })
}

test "a corner a hundredth of a mile past a farm takes the yeses for the next one" {
  play(() => {
    (oak, mill) = oak_and_mill(signed_in("manager"), corner: 2.01)
    expect_outlooks(mill, ["Ames", "Berg"], "2 signups short")
    expect_outlooks(mill, ["Dahl"], "3 signups short")
    oak.record("Quinn", :declined)
    expect_outlooks(mill, ["Ames", "Berg", "Dahl"], "Too few undecided farms")
  })
}

test "spare signups don't carry the line to a bare corner" {
  play(() => {
    var (oak, mill) = oak_and_mill(signed_in("manager"))
    oak.add_farm("Nye", 0.5)
    oak.record("Nye", :signed)
    expect oak.shown().outlook.reach == 1 and mill.shown().outlook.wait is not none
    expect_outlooks(mill, ["Ames"], "1 signup short")
  })
}

test "a household is short by the yeses on every road that leads to it" {
  play(() => {
    (_, mill) = oak_and_mill(signed_in("manager"))
    pond = pond_spur(mill, 1)
    expect_outlooks(pond, ["Engel"], "1 signup short")
    pond.move_to(mill.corner_at(1.5))
    expect_outlooks(pond, ["Engel"], "2 signups short")
  })
}
