test "with no farm that meets the rate, the line stays where it is" {
  expect farthest([], 2) == 0
  expect farthest([0.51, 1.01], 2) == 0
}

test "meeting the rate exactly is enough, and a hundredth of a mile more isn't" {
  expect farthest([0.1, 0.2, 1.2], 2.5) == 1.2
  expect farthest([0.1, 0.2, 1.21], 2.5) == 0.2
}

test "a cluster farther out carries the line over a thin patch" {
  expect farthest([2, 0.9, 1.9, 1.8], 2) == 2
}

test "spare signups near the line carry it to a lone farm" {
  expect farthest([0.1, 0.2, 0.3, 2], 2) == 2
}

test "signups beyond a farm don't count toward it" { expect farthest([1, 9, 9.5], 2) == 0 }

test "farms across the road from each other both count" { expect farthest([1, 1], 2) == 1 }

test "the largest and smallest figures work" {
  expect farthest([100], 0.01) == 100
  expect farthest([0.01, 100], 100) == 0.01
}

test "part of a signup is rounded up to a whole one" {
  expect signups_needed(2.5, 1.2) == 3 and signups_needed(2.5, 1.21) == 4
  expect signups_needed(0.01, 0.01) == 1 and signups_needed(3, 0) == 0
}

// Quarters of a mile make ties and exact fits common.
type Quarters = Int where 1 <= it <= 16

fn in_quarters(count: Quarters) -> Distance { units.Hundredths.units(count * 25) }

test "the reach is what trying every farm gives" (distances: List<Quarters>, quarters: Quarters) {
  fitting = distances.filter(end => distances.count(other => other <= end) * 16 >= quarters * end)
  found = farthest(distances.map(in_quarters), in_quarters(quarters))
  expect found.units == (fitting.max() else 0) * 25
}
