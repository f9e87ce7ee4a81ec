// What a star says when its yes would end a side road's wait.
import test_tabs { css }
import server/scenarios
import ./helpers/fixtures { canvassed_road, oak_and_mill, pond_spur, sample_road }
import ./helpers/test_road { TestRoad }
import ./helpers/users { signed_in }
import ./main { play }

with scenarios, test_tabs

fn stars_on_page(road: TestRoad) -> List<Text> {
  road.manager.open_tab(road.address()).texts(css(".stars li"))
}

fn doors(road: TestRoad) -> List<Text> { road.manager.open_tab("/doors").texts(css("tbody tr")) }

const to_the_corner = "A yes carries the line to mile 2.00"

test "a yes that ends a wait is credited with the side road, on its road's page and its sheet" {
  play(() => {
    (oak, mill) = oak_and_mill(signed_in("manager"))
    told = "{to_the_corner}, and brings fiber to Ames and Berg on Mill Lane. "
      + "It opens Mill Lane, and adds 2.00 mi in all."
    expect stars_on_page(oak) == ["Pratt {told} +2.00 mi"] and stars_on_page(mill).is_empty()
    expect oak.manager.open_tab(oak.farm_address("Pratt")).texts(css("dialog .alert")) == [told]

    oak.record("Pratt", :signed)
    expect stars_on_page(oak) == ["Quinn A yes carries the line to mile 3.00. +1.00 mi"]
    expect stars_on_page(mill) == ["Cole {to_the_corner}, and brings fiber to Dahl. +1.00 mi"]
  })
}

test "a yes that stops a hundredth of a mile short of the corner opens nothing" {
  play(() => {
    (oak, mill) = oak_and_mill(signed_in("manager"), corner: 2.01)
    expect stars_on_page(oak) == ["Pratt {to_the_corner}. +1.00 mi"]
      and stars_on_page(mill).is_empty()
  })
}

test "the doors are ranked by their miles over all roads" {
  play(() => {
    var (oak, _) = oak_and_mill(signed_in("manager"))
    oak.add_farm("Nye", 0.5)
    oak.record("Nye", :signed)
    _ = canvassed_road(oak.manager)
    expect doors(oak) == [
      "Quinn +3.00 mi Ames and Berg on Mill Lane Oak Road 3.00 Not asked yet",
      "Pratt +2.00 mi Ames and Berg on Mill Lane Oak Road 2.00 Not asked yet",
      "Gund +1.60 mi Engel and Frey Elm Road 2.50 Not asked yet",
      "Dahl +1.50 mi Engel and Frey Elm Road 1.60 Thinking it over Mar 1, 2027",
      "Holm Elm Road 3.20 Not asked yet",
      "Cole Mill Lane 1.50 Not asked yet",
    ]
  })
}

test "a yes goes on through a side road's own side roads, as far as its signups carry it" {
  play(() => {
    (oak, mill) = oak_and_mill(signed_in("manager"))
    pond = pond_spur(mill, 1)
    expect stars_on_page(oak) == [
      "Pratt {to_the_corner}, and brings fiber to Ames and Berg on Mill Lane; Engel on Pond Spur. "
        + "It opens Mill Lane and Pond Spur, and adds 2.75 mi in all. +2.75 mi",
    ]

    pond.move_to(mill.corner_at(1.5))
    expect doors(oak)[0].starts_with("Pratt +2.00 mi Ames and Berg on Mill Lane Oak Road")
  })
}

test "neighbors on the star's own road are told apart from those on a side road" {
  play(() => {
    (oak, _) = oak_and_mill(signed_in("manager"))
    oak.record("Quinn", :signed)
    expect doors(oak)[0].starts_with("Pratt +3.00 mi Quinn on Oak Road; Ames and Berg on Mill Lane")
  })
}

test "one yes can add more than the 100 miles that a road can have" {
  play(() => {
    var (oak, mill) = oak_and_mill(signed_in("manager"))
    _ = mill.manager.send(mill.editing(road => { road.rate = 0.01 }))
    mill.add_farm("Zook", 100)
    mill.record("Zook", :signed)
    expect stars_on_page(oak)[0].ends_with("+101.00 mi")
      and doors(oak)[0].starts_with("Pratt +101.00 mi")
  })
}

test "the sample roads have a side road that one yes would open" {
  play(() => {
    prairie = sample_road(signed_in("manager"), "Prairie Creek Road")
    expect stars_on_page(prairie)[0]
      .ends_with("It opens Schoolhouse Lane, and adds 2.05 mi in all. +2.05 mi")
    prairie.record("Schroeder", :signed)
    expect prairie.shown().side_roads.map(side => side.is_waiting) == [false]
  })
}
