// The lemmas behind the claims in ../network.stet.
part of network

spec fn has_true_status(at: Int, roads: [NetworkRoad], all: [RoadStatus]) -> Bool {
  (road, status) = (roads[at], all[at])
  corner = road.corner
    else return status.name == road.name
      and status.gate is none
      and stands_as_it_should(road, status.outlook, none)

  feeder = all[corner.feeder]
  status.name == road.name
    and stands_as_it_should(road, status.outlook, feeder.outlook)
    and match status.outlook.wait {
      none => status.gate is none
      some(wait) =>
        status.gate == gate_of(corner, feeder) and feeder.outlook.takes(wait.yeses, corner.miles)
    }
}

spec fn is_finished(today: Outlook, at: Int, all: [RoadStatus]) -> Bool {
  identical(today, Outlook { ..all[at].outlook, branches: today.branches })
    and are_the_branches(today.branches, at, all)
}

// Whether a road's wait would end if the line on the road at `at` got to `end`.
spec fn RoadStatus.opens_with(self, at: Int, end: Miles) -> Bool {
  @outlook.wait is not none and @gate is some(gate) and gate.feeder == at and gate.miles <= end
}

spec fn RoadStatus.miles_with(self, at: Int, end: Miles) -> Int {
  if @opens_with(at, end) and @outlook.wait is some(wait) { wait.own_reach.units } else { 0 }
}

spec fn RoadStatus.is_branch(self, branch: Branch, at: Int) -> Bool {
  @gate is some(gate)
    and gate.feeder == at
    and gate.miles == branch.gate
    and @outlook.wait?.own_reach == branch.reach
    and tells_of(branch, @name, @outlook.stops)
}

spec fn are_the_branches(branches: [Branch], at: Int, all: [RoadStatus]) -> Bool {
  (every branch in branches {
    any status in all { status.is_branch(branch, at) }
  })
    and (every status in all {
      if status.opens_with(at, 100) {
        any branch in branches { status.is_branch(branch, at) }
      }
    })
    and every end: Miles {
      branches.filter(it => it.gate <= end).sum(it => it.reach.units)
          == all.sum(status => status.miles_with(at, end))
        and branches.count(it => it.gate <= end) == all.count(status => status.opens_with(at, end))
    }
}

// Whether road `i` goes from `status` to `later` as its gate foretells, when the line on the road
// at `at` moves to `end`.
spec fn moves_as_its_gate_says(
  status: RoadStatus,
  later: RoadStatus,
  i: Int,
  at: Int,
  end: Miles,
) -> Bool {
  (today, then) = (status.outlook, later.outlook)
  if i == at {
    return today.wait is none and then.wait is none and then.line_end() == end
  }

  if today.wait is none {
    return then.wait is none and then.line_end() == today.line_end()
  }

  today.line_end() == 0
    and (then.wait is none) == status.opens_with(at, end)
    and then.line_end().units == status.miles_with(at, end)
}

proof fn gates_tell_what_opens(
  roads: [NetworkRoad],
  afterward: [NetworkRoad],
  all: [RoadStatus],
  later: [RoadStatus],
  at: Int,
  end: Miles,
  i: Int,
) {
  require is_in_order(roads), is_in_order(afterward), approvals_are_joined(roads)
  require 0 <= at < roads.size, 0 <= i < roads.size, differ_only_at(roads, afterward, at)
  require all.size == roads.size, every n in 0..roads.size { has_true_status(n, roads, all) }
  require later.size == roads.size,
    every n in 0..roads.size { has_true_status(n, afterward, later) }
  require all[at].outlook.wait is none,
    afterward[at].alone.reach == end,
    end > roads[at].alone.line_end()

  claim moves_as_its_gate_says(all[i], later[i], i, at, end)
  decreases i

  if roads[i].corner is some(corner) {
    gates_tell_what_opens(roads, afterward, all, later, at, end, corner.feeder)
  }
}

spec fn are_alike(today: Outlook, status: RoadStatus) -> Bool {
  today.reach == status.outlook.reach
    and today.approved_to == status.outlook.approved_to
    and today.wait == status.outlook.wait
}

proof fn the_moves_add_up(
  today: [Outlook],
  then: [Outlook],
  all: [RoadStatus],
  later: [RoadStatus],
  at: Int,
  end: Miles,
  done: Int,
) {
  require then.size == today.size, all.size == today.size, later.size == today.size
  require 0 <= at < today.size, 0 <= done <= today.size
  require every i in 0..today.size { are_alike(today[i], all[i]) and are_alike(then[i], later[i]) }
  require every i in 0..today.size { moves_as_its_gate_says(all[i], later[i], i, at, end) }

  spec own = if at < done { end.units - today[at].line_end().units } else { 0 }
  claim miles_of_line(then[..done]) - miles_of_line(today[..done])
    == own + all[..done].sum(status => status.miles_with(at, end))
  claim today[..done].count(road => road.wait is not none)
      - then[..done].count(road => road.wait is not none)
    == all[..done].count(status => status.opens_with(at, end))

  if done > 0 { the_moves_add_up(today, then, all, later, at, end, done - 1) }
}
