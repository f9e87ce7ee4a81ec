// These measure the drawing, so they run in Chromium.
import test_tabs { BoundingBox, BrowserTab, css }
import server/scenarios
import ../share/units { Distance, Hundredths }
import ./helpers/fixtures { birch_road, sample_road }
import ./helpers/test_road { TestRoad }
import ./helpers/users { signed_in }
import ./main { play }

with scenarios, test_tabs

fn opened(road: TestRoad) -> BrowserTab {
  tab = road.manager.open_tab(road.address())
  tab.resize(1280, 900)
  tab
}

fn is_inside(box: BoundingBox, frame: BoundingBox) -> Bool {
  frame.x <= box.x
    and box.x + box.width <= frame.x + frame.width
    and frame.y <= box.y
    and box.y + box.height <= frame.y + frame.height
}

// Returns those of the drawing's parts that are wholly within its frame.
fn in_view(tab: BrowserTab, selector: Str) -> List<BoundingBox> {
  frame = tab.bounding_box(css(".zoomable-frame"))
  tab.bounding_boxes(css(selector)).filter(box => is_inside(box, frame))
}

// On a road with few farms, a line of the drawing's smallest type is about 14 pixels tall.
fn expect_readable(tab: BrowserTab) {
  for box in tab.bounding_boxes(css(".road-map text")) { expect 13.0 <= box.height <= 20.0 }
  expect in_view(tab, ".milepost").size >= 2
}

fn paste_sixty_farms(tab: BrowserTab) {
  lines = List.filled_by(60, i => "Newcomer {i + 1}, {Hundredths.units(5 + i * 1195 / 59)}")
  tab.click("More for this road")
  tab.click("Paste a list of farms")
  tab.paste("Farms", lines.join("\n"))
  tab.click("Add farms")
}

test "74 farms on 12 miles open at a readable size, with the whole road one click away" {
  set_time_limit(120s)
  play(() => {
    tab = opened(sample_road(signed_in("manager"), "Prairie Creek Road"))
    olson = css(".farm text", text: "Olson")
    before = tab.bounding_box(olson)
    expect_readable(tab)

    paste_sixty_farms(tab)
    if each(false, true) { tab.reload() }
    expect 0.95 <= tab.bounding_box(olson).width / before.width <= 1.05
    expect_readable(tab)
    expect tab.texts(css(".reached .flag")) == ["Reach today: mile 1.30"]
    expect in_view(tab, ".reached .flag").size == 1

    tab.click("Show all")
    expect in_view(tab, ".farm").size == 74
  })
}

// The farms are evenly spaced, and the rate is so low that the line reaches any farm that signs.
fn even_road(farms: Int, miles: Int) -> TestRoad {
  households = List.filled_by(farms, i => {
    ("Farm {i + 1}", Distance(Hundredths.units(((i + 1) * miles * 100).ceil_div(farms))))
  })

  birch_road(signed_in("manager"), 0.01, households)
}

test "a road of any size opens readable, wherever its line ends" {
  set_time_limit(240s)
  (farms, miles) = each((4, 100), (45, 1), (150, 12), (500, 100))
  last_signed = each(0, farms / 2, farms)
  play(() => {
    road = even_road(farms, miles)
    if last_signed > 0 { road.record("Farm {last_signed}", :signed) }
    tab = opened(road)
    expect_readable(tab)
    expect in_view(tab, ".reached .flag, .reached .pole").size == 2

    if farms > 4 { tab.click("Show all") }
    expect in_view(tab, ".farm").size == farms
  })
}

test "if more is approved than is reached, the drawing opens at the end of what's approved" {
  set_time_limit(120s)
  play(() => {
    road = even_road(150, 12)
    road.record("Farm 100", :signed)
    road.approve()
    road.record("Farm 100", :declined)
    expect in_view(opened(road), ".farm.declined").size == 1
  })
}

test "a view that someone has chosen stays as farms are added" {
  set_time_limit(120s)
  play(() => {
    tab = opened(even_road(45, 12))
    is_chosen = each(false, true)
    if is_chosen { tab.click("Show all") }
    paste_sixty_farms(tab)
    if is_chosen { expect in_view(tab, ".farm").size == 105 } else { expect_readable(tab) }
  })
}

test "a farm outside the frame comes into view when the keyboard gets to it" {
  set_time_limit(120s)
  play(() => {
    tab = opened(even_road(74, 12))
    tab.focus("Zoom in")
    tab.press("shift+tab")
    expect tab.texts(css(".farm:focus text")) == ["Farm 74"]
    expect in_view(tab, ".farm:focus").size == 1
    tab.click("Show all")
    expect in_view(tab, ".farm").size == 74
  })
}
