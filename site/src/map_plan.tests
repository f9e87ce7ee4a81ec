fn plan_for(distances: [units.Distance], name: Str = "Ames") -> Plan {
  Plan(Outlook(2, distances.map(miles => Stop { id: "", name, miles, answer: :not_asked })))
}

test "farms are drawn to scale, on alternate sides of the road" {
  plan = plan_for([1, 2, 4])
  expect plan.plots.map(plot => (plot.x, plot.row)) == [(322, 0), (572, 1), (1072, 0)]
  expect plan.mileposts() == [0, 0.5, 1, 1.5, 2, 2.5, 3, 3.5, 4]
}

test "farms at one gate each get a row, and long names are cut short" {
  plan = plan_for([1, 1, 1, 1, 1], "The Van der Berg Brothers")
  expect plan.plots.map(plot => plot.row).sorted() == [0, 1, 2, 3, 4]
  expect plan.plots[0].label == "The Van der Ber…"
}

test "no farm overlaps another, or leaves the drawing" (distances: List<units.Distance>) {
  plan = plan_for(distances, "Sixteen letters!")
  for i, plot in plan.plots {
    expect 64 <= plot.x <= plan.width - 64 and flag_room < plan.y(plot) < plan.ruler_y()
    expect plan.plots[..i].all(other => other.row != plot.row or plot.x - other.x >= 128)
  }
}

type NameLength = Int where 1 <= it <= 100

test "no sign overlaps a farm or another sign, or leaves the drawing" (
  distances: List<Distance>,
  signs: List<(Distance, NameLength)>,
) {
  farms = distances.map(miles => Stop { id: "", name: "Ames", miles, answer: :not_asked })
  side_roads = signs.sorted().map(((miles, letters)) => {
    ShownSideRoad { road_id: "", name: "x".repeat(letters), miles, is_waiting: true }
  })

  plan = Plan(Outlook(2, farms), side_roads)
  expect plan.plots.size == distances.size + signs.size
  for i, plot in plan.plots {
    expect 0 <= plot.left < plot.x < plot.right <= plan.width
    expect plan.plots[..i].all(other => other.row != plot.row or other.right <= plot.left)
  }
}
