// What a household that has signed is told about how close it is to getting fiber.
import test_tabs { css }
import server/scenarios
import ../share/units { Distance, Hundredths }
import ./helpers/fixtures { ash_road, birch_road, sample_road }
import ./helpers/screens { expect_outlooks }
import ./helpers/test_road { TestRoad }
import ./helpers/users { signed_in }
import ./main { play }

with scenarios, test_tabs

const cluster: [Str] = ["Adams", "Baker", "Clark", "Dietz", "Evans"]

// Five households have signed, and Fox, just past them, is thinking it over.
fn cluster_road(fox_at: Distance) -> TestRoad {
  households: List<(Text, Distance)> = [
    ("Adams", 1.5),
    ("Baker", 1.6),
    ("Clark", 1.7),
    ("Dietz", 1.8),
    ("Evans", 1.9),
    ("Fox", fox_at),
  ]
  road = birch_road(signed_in("manager"), 3, households)
  for name in cluster { road.record(name, :signed) }
  road.record("Fox", :thinking)
  road
}

test "households that one yes farther out would reach are 1 signup short" {
  play(() => {
    road = cluster_road(fox_at: 2)
    expect_outlooks(road, cluster, "1 signup short")
    road.record("Fox", :signed)
    expect road.shown().outlook.reach == 2
    expect_outlooks(road, cluster + ["Fox"], "Within reach")
  })
}

test "there's no number once the farm that was needed has said no" {
  play(() => {
    road = cluster_road(fox_at: 2)
    road.record("Fox", :declined)
    expect_outlooks(road, cluster, "Too few undecided farms")
  })
}

test "there's no number if the last undecided farm is a hundredth of a mile too far" {
  play(() => expect_outlooks(cluster_road(fox_at: 2.01), cluster, "Too few undecided farms"))
}

test "on Windmill Ridge Road, Nyquist needs no more yeses than Kessler, who is farther out" {
  play(() => {
    road = sample_road(signed_in("manager"), "Windmill Ridge Road")
    expect_outlooks(road, ["Nyquist", "Kessler"], "2 signups short")
    road.record("Fischer", :signed)
    expect_outlooks(road, ["Nyquist", "Kessler"], "1 signup short")
    expect road.stars() == ["Bauer to 1.30"]
  })
}

test "on Prairie Creek Road, three households are 1 short, and Kuehl is 3" {
  play(() => {
    road = sample_road(signed_in("manager"), "Prairie Creek Road")
    expect_outlooks(road, ["Yoder", "Ramirez", "Dvorak"], "1 signup short")
    expect_outlooks(road, ["Kuehl"], "3 signups short")
  })
}

test "yeses from farther out have to pay for the longer line too" {
  play(() => {
    road = birch_road(signed_in("manager"), 2, [("Ames", 1), ("Berg", 1.4), ("Cole", 1.5)])
    road.record("Ames", :signed)
    expect road.stars().is_empty()
    expect_outlooks(road, ["Ames"], "2 signups short")
  })
}

test "after a household backs out, only those past what's approved are short" {
  play(() => {
    var ash = ash_road(signed_in("manager"))
    ash.add_farm("Reed", 3)
    ash.approve()
    ash.record("Ott", :declined)
    ash.record("Reed", :signed)
    expect_outlooks(ash, ["Pratt"], "Approved to build")
    expect_outlooks(ash, ["Reed"], "1 signup short")
    expect ash.stars() == ["Quinn to 3.00"]
  })
}

test "the last of 500 farms, which alone has signed, is 249 short" {
  set_time_limit(120s)
  play(() => {
    households =
      List.filled_by(500, i => ("Farm {i + 1}", Distance(Hundredths.units((i + 1) * 20))))
    road = birch_road(signed_in("manager"), 2.5, households)
    road.record("Farm 500", :signed)
    tab = road.manager.open_tab(road.address())
    tab.type(css("input[type=search]"), "Farm 500")
    expect tab.texts(css("tbody tr")) == ["Farm 500 100.00 Signed up 249 signups short Mar 1, 2027"]
    tab.resize(390, 800)
    expect tab.texts(css(".walk li:last-child small")) == ["249 signups short"]
  })
}
