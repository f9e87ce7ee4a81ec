// The lemmas behind the claims in ../network.stet.
part of network

spec fn is_placed(at: Int, roads: [Member], all: [Place]) -> Bool {
  (road, place) = (roads[at], all[at])
  fork = road.fork
    else return place.name == road.name
      and place.gate is none
      and stands_as_it_should(road, place.outlook, none)

  feeder = all[fork.feeder]
  place.name == road.name
    and stands_as_it_should(road, place.outlook, feeder.outlook)
    and match place.outlook.wait {
      none => place.gate is none
      some(wait) =>
        place.gate == gate_of(fork, feeder) and feeder.outlook.takes(wait.yeses, fork.miles)
    }
}

spec fn is_finished(today: Outlook, at: Int, all: [Place]) -> Bool {
  identical(today, Outlook { ..all[at].outlook, branches: today.branches })
    and are_the_branches(today.branches, at, all)
}

// Whether a road's wait would end if the line on the road at `at` got to `end`.
spec fn Place.opens_with(self, at: Int, end: Miles) -> Bool {
  @outlook.wait is not none and @gate is some(gate) and gate.feeder == at and gate.miles <= end
}

spec fn Place.miles_with(self, at: Int, end: Miles) -> Int {
  if @opens_with(at, end) and @outlook.wait is some(wait) { wait.own_reach.units } else { 0 }
}

spec fn Place.is_branch(self, branch: Branch, at: Int) -> Bool {
  @gate is some(gate)
    and gate.feeder == at
    and gate.miles == branch.gate
    and @outlook.wait?.own_reach == branch.reach
    and tells_of(branch, @name, @outlook.stops)
}

spec fn are_the_branches(branches: [Branch], at: Int, all: [Place]) -> Bool {
  (every branch in branches {
    any place in all { place.is_branch(branch, at) }
  })
    and (every place in all {
      if place.opens_with(at, 100) {
        any branch in branches { place.is_branch(branch, at) }
      }
    })
    and every end: Miles {
      branches.filter(it => it.gate <= end).sum(it => it.reach.units)
          == all.sum(place => place.miles_with(at, end))
        and branches.count(it => it.gate <= end) == all.count(place => place.opens_with(at, end))
    }
}

// Whether road `i` goes from `place` to `later` as its gate foretells, when the line on the road at
// `at` moves to `end`.
spec fn moves_as_its_gate_says(place: Place, later: Place, i: Int, at: Int, end: Miles) -> Bool {
  (today, then) = (place.outlook, later.outlook)
  if i == at {
    return today.wait is none and then.wait is none and then.line_end() == end
  }

  if today.wait is none {
    return then.wait is none and then.line_end() == today.line_end()
  }

  today.line_end() == 0
    and (then.wait is none) == place.opens_with(at, end)
    and then.line_end().units == place.miles_with(at, end)
}

proof fn gates_tell_what_opens(
  roads: [Member],
  afterward: [Member],
  all: [Place],
  later: [Place],
  at: Int,
  end: Miles,
  i: Int,
) {
  require is_in_order(roads), is_in_order(afterward), approvals_are_joined(roads)
  require 0 <= at < roads.size, 0 <= i < roads.size, differ_only_at(roads, afterward, at)
  require all.size == roads.size, every n in 0..roads.size { is_placed(n, roads, all) }
  require later.size == roads.size, every n in 0..roads.size { is_placed(n, afterward, later) }
  require all[at].outlook.wait is none,
    afterward[at].alone.reach == end,
    end > roads[at].alone.line_end()

  claim moves_as_its_gate_says(all[i], later[i], i, at, end)
  decreases i

  if roads[i].fork is some(fork) {
    gates_tell_what_opens(roads, afterward, all, later, at, end, fork.feeder)
  }
}

spec fn are_alike(today: Outlook, place: Place) -> Bool {
  today.reach == place.outlook.reach
    and today.approved_to == place.outlook.approved_to
    and today.wait == place.outlook.wait
}

proof fn the_moves_add_up(
  today: [Outlook],
  then: [Outlook],
  all: [Place],
  later: [Place],
  at: Int,
  end: Miles,
  done: Int,
) {
  require then.size == today.size, all.size == today.size, later.size == today.size
  require 0 <= at < today.size, 0 <= done <= today.size
  require every i in 0..today.size { are_alike(today[i], all[i]) and are_alike(then[i], later[i]) }
  require every i in 0..today.size { moves_as_its_gate_says(all[i], later[i], i, at, end) }

  spec own = if at < done { end.units - today[at].line_end().units } else { 0 }
  claim miles_of_line(then[..done]) - miles_of_line(today[..done])
    == own + all[..done].sum(place => place.miles_with(at, end))
  claim today[..done].count(road => road.wait is not none)
      - then[..done].count(road => road.wait is not none)
    == all[..done].count(place => place.opens_with(at, end))

  if done > 0 { the_moves_add_up(today, then, all, later, at, end, done - 1) }
}
