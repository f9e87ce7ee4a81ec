import test_tabs { becomes_true, css }
import server/scenarios
import ./helpers/fixtures { ash_road, birch_road, canvassed_road }
import ./helpers/users { new_canvasser, signed_in }
import ./main { play }

with scenarios

test "a road's screen gives its reach, and each household's outlook, nearest first" with test_tabs {
  play(() => {
    _ = canvassed_road(signed_in("manager"))
    tab = new_canvasser("ann").open_tab("/")
    tab.click("Elm Road")
    expect tab.is_visible("Needs 2 signups a mile, counted from the church")
    expect tab.texts(css(".stats dd")) == ["0.90 mi", "0.00 mi", "2 of 5", "3"]
    expect tab.texts(css("tbody tr")) == [
      "Ames 0.40 Signed up Within reach Mar 1, 2027",
      "Berg 0.90 Signed up Within reach Mar 1, 2027",
      "Cole 1.20 Said no Beyond reach Mar 1, 2027",
      "Dahl 1.60 Thinking it over A yes reaches mile 2.40 Mar 1, 2027",
      "Engel 1.90 Signed up 1 signup short Mar 1, 2027",
      "Frey 2.40 Signed up 1 signup short Mar 1, 2027",
      "Gund 2.50 Not asked yet A yes reaches mile 2.50",
      "Holm 3.20 Not asked yet Beyond reach",
      "Iver 4.00 Signed up 3 signups short Mar 1, 2027",
    ]
  })
}

test "the farms that are one yes away are listed best first, with their neighbors" with test_tabs {
  play(() => {
    elm = canvassed_road(signed_in("manager"))
    tab = elm.manager.open_tab(elm.address())
    for_dahl = "A yes carries the line to mile 2.40, and brings fiber to Engel and Frey."
    expect tab.texts(css(".stars li")) == [
      "Gund A yes carries the line to mile 2.50, and brings fiber to Engel and Frey. +1.60 mi",
      "Dahl {for_dahl} +1.50 mi",
    ]

    tab.click(css(".stars a", text: "Dahl"))
    expect tab.texts(css("dialog .alert")) == [for_dahl]
    tab.click("No, thank you")
    tab.click("Save answer")
    expect tab.texts(css(".stars a")) == ["Gund"]
    elm.record("Gund", :declined)
    expect becomes_true(
      15s,
      () => tab.is_visible("No single yes would carry the line farther today."),
    )
  })
}

test "a road says why it has no star, and why it has nothing to approve" with test_tabs {
  play(() => {
    road = birch_road(signed_in("manager"), 1, [("Ott", 1), ("Pratt", 2)])
    road.record("Ott", :declined)
    road.record("Pratt", :signed)
    tab = road.manager.open_tab(road.address())
    expect tab.texts(css(".columns section")) == [
      "One yes away Every household has given its answer.",
      "Ready to approve Nothing yet. A stretch shows here as soon as its signups meet the rate.",
    ]

    road.record("Ott", :signed)
    expect becomes_true(15s, () => tab.texts(css(".next-stretch h3")) == ["Mile 0.00 to 2.00"])
    expect tab.texts(css(".columns section"))[0]
      == "One yes away The line already reaches the last farm."
  })
}

test "the doors to knock on are the undecided ones, by how much line a yes adds" with test_tabs {
  play(() => {
    tab = new_canvasser("ann").open_tab("/doors")
    expect tab.is_visible("Nobody is left to ask.")
    ash = ash_road(canvassed_road(signed_in("manager")).manager)
    tab.reload()
    expect tab.texts(css("tbody tr")) == [
      "Gund +1.60 mi Engel and Frey Elm Road 2.50 Not asked yet",
      "Dahl +1.50 mi Engel and Frey Elm Road 1.60 Thinking it over Mar 1, 2027",
      "Quinn +0.50 mi Ash Road 2.50 Not asked yet",
      "Holm Elm Road 3.20 Not asked yet",
    ]

    tab.click("Quinn")
    expect tab.address() == ash.farm_address("Quinn")
    expect tab.texts(css("dialog .alert")) == ["A yes carries the line to mile 2.50."]
  })
}
