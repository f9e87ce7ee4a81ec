// A side road's warning that a road on the way to it has fallen short.
import test_tabs { BrowserTab, becomes_true, css }
import server/scenarios
import ../share/units { Hundredths }
import ./helpers/fixtures { entered, oak_and_mill, pond_spur }
import ./helpers/test_road { TestRoad }
import ./helpers/users { new_canvasser, signed_in }
import ./main { play }
import ./roads { RoadDetails }

with scenarios, test_tabs

const oak_is_short = "Oak Road's signups reach only mile 1.00, short of the corner at mile 2.00."

fn warnings_on_card(tab: BrowserTab) -> List<Text> {
  tab.texts(css(".next-stretch .short-feeders li"))
}

fn warnings_in_review(tab: BrowserTab) -> List<Text> { tab.texts(css("dialog .short-feeders li")) }

// Opens a road's review, which has to give the same warnings as its "Ready to approve".
fn review_that_warns(road: TestRoad, warnings: [Text]) -> BrowserTab {
  tab = road.manager.open_tab(road.address())
  expect warnings_on_card(tab) == warnings
  tab.click("Review and approve")
  expect warnings_in_review(tab) == warnings
  tab
}

// Pratt signs, Oak Road is approved to mile 2, and Pratt says no.
fn after_pratt_backs_out(corner: Distance) -> (TestRoad, TestRoad) {
  (oak, mill) = oak_and_mill(signed_in("manager"), corner)
  oak.record("Pratt", :signed)
  oak.approve()
  oak.record("Pratt", :declined)
  (oak, mill)
}

test "a side road warns that its feeder has fallen short, and so does the road beyond it" {
  play(() => {
    (oak, mill) = after_pratt_backs_out(corner: 2)
    expect warnings_on_card(new_canvasser("ann").open_tab(mill.address())) == [oak_is_short]
    review_that_warns(mill, [oak_is_short]).click("Approve")
    expect mill.shown().outlook.approved_to == 1

    // An open review follows the feeder both ways, and is never stopped by it.
    pond = pond_spur(mill, 0.5)
    tab = review_that_warns(pond, [oak_is_short])
    oak.record("Pratt", :signed)
    expect becomes_true(15s, () => tab.count(css(".short-feeders")) == 0)
    oak.record("Pratt", :declined)
    expect becomes_true(15s, () => warnings_in_review(tab) == [oak_is_short])
    tab.click("Approve")
    expect pond.shown().outlook.approved_to == 0.75
  })
}

test "a feeder that still reaches the corner isn't warned of, though it's short of its approval" {
  play(() => {
    (_, mill) = after_pratt_backs_out(corner: 1)
    review_that_warns(mill, []).click("Approve")
    _ = review_that_warns(pond_spur(mill, 0.5), [])
  })
}

// ## Any roads on the way

// A road that needs 1 a mile, and was approved to its farms at miles 1, 2 and 3. Only the nearest
// `reach` of them are still signed up, and the next road leaves it at `corner`.
data Leg { reach: Reach, corner: CornerMile }
type Reach = Int where 0 <= it <= 3
type CornerMile = just_past(Earlier) | at(Mile)
type Mile = Int where 1 <= it <= 3
type Earlier = Int where 0 <= it <= 2

fn CornerMile.miles(self) -> Distance {
  match self {
    :just_past(mile) => Hundredths(mile) + 0.01
    :at(mile) => Hundredths(mile)
  }
}

test "a review warns of just those roads on the way that are short of their corner" (
  legs: [Leg; 3],
) {
  set_time_limit(2m)
  play(() => {
    manager = signed_in("manager")
    var corner: Corner? = none, on_the_way = List<TestRoad>()
    for at, leg in legs {
      road = entered(
        manager,
        RoadDetails { name: "Road {at}", rate: 1, corner },
        [("Farm 1", 1), ("Farm 2", 2), ("Farm 3", 3)],
        signed: ["Farm 1", "Farm 2", "Farm 3"],
      )
      road.approve()
      corner = road.corner_at(leg.corner.miles())
      on_the_way.push(road)
    }

    var warnings = List<Text>()
    for at, leg in reverse legs {
      for mile in leg.reach + 1..=3 { on_the_way[at].record("Farm {mile}", :declined) }
      if Hundredths(leg.reach) < leg.corner.miles() {
        warnings.push(
          "Road {at}'s signups reach only mile {leg.reach}.00, short of the corner at mile {leg.corner.miles()}."
        )
      }
    }

    pond = pond_spur(on_the_way[2], legs[2].corner.miles())
    review_that_warns(pond, warnings).click("Approve")
    expect pond.shown().outlook.approved_to == 0.75
  })
}
