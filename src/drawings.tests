import test_tabs { BrowserTab, css }
import server/scenarios
import ./helpers/fixtures { ash_road, birch_road, canvassed_road, oak_and_mill, pond_spur }
import ./helpers/users { signed_in }
import ./main { play }

with scenarios, test_tabs

// Elm Road is drawn 4 miles long, from x = 72 to x = 1072, so a mile is 250 units.
fn cable(tab: BrowserTab, kind: Str) -> Text {
  line = css(".road-map .{kind} .cable")
  if tab.count(line) == 0 { return "none" }
  "{tab.attribute(line, "x1") else ""} to {tab.attribute(line, "x2") else ""}"
}

test "the drawing shows the reach, who is one yes away, and who would benefit" {
  play(() => {
    elm = canvassed_road(signed_in("manager"))
    tab = elm.manager.open_tab(elm.address())
    expect cable(tab, "approved") == "none" and cable(tab, "reached") == "72 to 297"
    expect cable(tab, "possible") == "297 to 697"
    expect tab.texts(css(".flag")) == ["If Gund signs: mile 2.50", "Reach today: mile 0.90"]
    expect tab.texts(css(".farm.signed text")) == ["Ames", "Berg", "Engel", "Frey", "Iver"]
    expect tab.texts(css(".farm.starred text")) == ["Dahl", "Gund"]
    expect tab.texts(css(".farm.neighbor text")) == ["Engel", "Frey"]

    tab.hover(each(css(".stars a", text: "Dahl"), css(".farm text", text: "Dahl")))
    expect cable(tab, "possible") == "297 to 672" and tab.is_visible("If Dahl signs: mile 2.40")
    tab.click(css(".farm text", text: "Holm"))
    expect tab.address() == elm.farm_address("Holm")
  })
}

test "the drawing tells what's approved from what's only within reach" {
  play(() => {
    elm = canvassed_road(signed_in("manager"))
    elm.approve()
    elm.record("Gund", :signed)
    tab = elm.manager.open_tab(elm.address())
    expect cable(tab, "approved") == "72 to 297" and cable(tab, "reached") == "297 to 697"
    expect cable(tab, "possible") == "none" and tab.count(css(".farm.neighbor")) == 0
  })
}

test "the first screen adds up the roads, and draws each one" {
  play(() => {
    elm = canvassed_road(signed_in("manager"))
    ash = ash_road(elm.manager)
    ash.approve()
    ash.record("Pratt", :declined)

    tab = elm.manager.open_tab("/")
    expect tab.texts(css(".stats dd")) == ["1.90 mi", "2.00 mi", "6 of 12", "2"]
    expect tab.texts(css(".road-cards li")) == [
      "Ash Road Short of what's approved Reaches mile 1.00 1 of 3 signed up Needs 1 signup a mile",
      "Elm Road Ready to approve 2 farms one yes away Reaches mile 0.90 5 of 9 signed up Needs 2 signups a mile",
    ]

    for (part, style) in [
      ("li:last-child .possible", "width: 62.5%"),
      ("li:last-child .reached", "width: 22.5%"),
      ("li:last-child .thinking.starred", "left: 40%"),
      ("li:first-child .approved", "width: 80%"),
    ] {
      expect (tab.attribute(css(".road-cards {part}"), "style") else "").contains(style)
    }
  })
}

test "a phone's drawing runs each kind of cable to the right farms" {
  play(() => {
    elm = canvassed_road(signed_in("manager"))
    elm.approve()
    elm.record("Cole", :signed)
    tab = elm.manager.open_tab(elm.address())
    tab.resize(390, 800)
    expect tab.texts(css(".walk .approved + a strong")) == ["Ames", "Berg"]
    expect tab.texts(css(".walk .reached + a strong")) == ["Cole", "Dahl", "Engel", "Frey"]
    expect tab.texts(css(".walk .possible + a strong")) == ["Gund"]
    expect tab.texts(css(".walk .starred small")) == ["A yes reaches mile 2.50"]
    tab.click(css(".walk .starred a"))
    expect tab.address() == elm.farm_address("Gund")
  })
}

// ## Side roads

test "a feeder's drawing marks each corner, and a side road's names its feeder" {
  play(() => {
    (oak, mill) = oak_and_mill(signed_in("manager"))
    _ = pond_spur(oak, 1)
    tab = oak.manager.open_tab(oak.address())
    expect tab.texts(css(".road-map .corner text"))
      == ["Pond Spur", "Not waiting", "Mill Lane", "Waiting"]
    expect tab.texts(css(".milepost"))[0] == "Existing line" and cable(tab, "existing") != "none"

    tab.click(css(".road-map .corner text", text: "Mill Lane"))
    expect tab.address() == mill.address()
    expect tab.texts(css(".milepost"))[0] == "Oak Road"
    expect cable(tab, "existing") == "none" and cable(tab, "reached") == "none"
  })
}

test "a phone's drawing has each corner among the farms" {
  play(() => {
    (oak, mill) = oak_and_mill(signed_in("manager"))
    _ = pond_spur(oak, 0.5)
    tab = oak.manager.open_tab(oak.address())
    tab.resize(390, 800)
    expect tab.texts(css(".walk li")) == [
      "Pond Spur Not waiting 0.50 mi", "Ott Within reach 1.00 mi",
      "Pratt A yes reaches mile 2.00 2.00 mi", "Mill Lane Waiting 2.00 mi",
      "Quinn Beyond reach 3.00 mi",
    ]

    expect tab.texts(css(".walk .possible + a strong")) == ["Pratt", "Mill Lane"]
    tab.click(css(".walk strong", text: "Mill Lane"))
    expect tab.address() == mill.address()
  })
}

test "a feeder with no farms is drawn out to its last corner" {
  play(() => {
    birch = birch_road(signed_in("manager"), 1, [])
    _ = pond_spur(birch, 4)
    tab = birch.manager.open_tab(birch.address())
    expect tab.texts(css(".milepost")).last() == "4 mi"
    expect tab.attribute(css(".side-road"), "x1") == "1072"
    tab.resize(390, 800)
    expect tab.texts(css(".walk li")) == ["Pond Spur Waiting 4.00 mi"]
  })
}
