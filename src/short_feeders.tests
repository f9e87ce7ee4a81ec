// A side road's warning that a road on the way to it has fallen short.
import test_tabs { BrowserTab, becomes_true, css }
import server/scenarios
import ../share/units { Distance }
import ./account { joined, signed_in }
import ./fixtures { TestRoad, oak_and_mill, pond_spur }
import ./main { play }

with scenarios, test_tabs

const oak_is_short = "Oak Road's signups reach only mile 1.00, short of the corner at mile 2.00."

fn on_the_card(tab: BrowserTab) -> List<Text> { tab.texts(css(".next-stretch .short-feeders li")) }
fn in_the_review(tab: BrowserTab) -> List<Text> { tab.texts(css("dialog .short-feeders li")) }

// Opens a road's review, which has to give the same warnings as its "Ready to approve".
fn reviewing(road: TestRoad, warnings: [Text]) -> BrowserTab {
  tab = road.manager.open_tab(road.address())
  expect on_the_card(tab) == warnings
  tab.click("Review and approve")
  expect in_the_review(tab) == warnings
  tab
}

// Pratt signs, Oak Road is approved to mile 2, and Pratt says no.
fn after_pratt_backs_out(corner: Distance) -> (TestRoad, TestRoad) {
  (oak, mill) = oak_and_mill(signed_in("manager"), corner)
  oak.record("Pratt", :signed)
  oak.approve()
  oak.record("Pratt", :declined)
  (oak, mill)
}

test "a side road warns that its feeder has fallen short, and so does the road beyond it" {
  play(() => {
    (oak, mill) = after_pratt_backs_out(corner: 2)
    expect on_the_card(joined("ann").open_tab(mill.address())) == [oak_is_short]
    reviewing(mill, [oak_is_short]).click("Approve")
    expect mill.shown().outlook.approved_to == 1

    // An open review follows the feeder both ways, and is never stopped by it.
    pond = pond_spur(mill, 0.5)
    tab = reviewing(pond, [oak_is_short])
    oak.record("Pratt", :signed)
    expect becomes_true(15s, () => tab.count(css(".short-feeders")) == 0)
    oak.record("Pratt", :declined)
    expect becomes_true(15s, () => in_the_review(tab) == [oak_is_short])
    tab.click("Approve")
    expect pond.shown().outlook.approved_to == 0.75
  })
}

test "a feeder that still reaches the corner isn't warned of, though it's short of its approval" {
  play(() => {
    (_, mill) = after_pratt_backs_out(corner: 1)
    reviewing(mill, []).click("Approve")
    _ = reviewing(pond_spur(mill, 0.5), [])
  })
}
