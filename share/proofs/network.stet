// The lemmas behind the claims in ../network.stet.
part of network

spec fn is_placed(at: Int, roads: [Member], all: [Place]) -> Bool {
  (road, place) = (roads[at], all[at])
  fork = road.fork
    else return place.name == road.name
      and place.gate is none
      and stands_as_it_should(road, place.outlook, none)

  feeder = all[fork.feeder]
  place.name == road.name
    and stands_as_it_should(road, place.outlook, feeder.outlook)
    and match place.outlook.wait {
      none => place.gate is none
      some(wait) =>
        place.gate == gate_of(fork, feeder) and feeder.outlook.takes(wait.yeses, fork.miles)
    }
}

spec fn is_finished(today: Outlook, at: Int, all: [Place]) -> Bool {
  identical(today, Outlook { ..all[at].outlook, branches: today.branches })
    and are_the_branches(today.branches, at, all)
}

// Whether a road's wait would end if the line on the road at `at` got to `end`.
spec fn Place.opens_with(self, at: Int, end: Miles) -> Bool {
  @outlook.wait is not none and @gate is some(gate) and gate.feeder == at and gate.miles <= end
}

spec fn Place.miles_with(self, at: Int, end: Miles) -> Int {
  if @opens_with(at, end) and @outlook.wait is some(wait) { wait.own_reach.units } else { 0 }
}

spec fn Place.is_branch(self, branch: Branch, at: Int) -> Bool {
  @gate is some(gate)
    and gate.feeder == at
    and gate.miles == branch.gate
    and @outlook.wait?.own_reach == branch.reach
    and tells_of(branch, @name, @outlook.stops)
}

spec fn are_the_branches(branches: [Branch], at: Int, all: [Place]) -> Bool {
  (every branch in branches {
    any place in all { place.is_branch(branch, at) }
  })
    and (every place in all {
      if place.opens_with(at, 100) {
        any branch in branches { place.is_branch(branch, at) }
      }
    })
    and every end: Miles {
      branches.filter(it => it.gate <= end).sum(it => it.reach.units)
          == all.sum(place => place.miles_with(at, end))
        and branches.count(it => it.gate <= end) == all.count(place => place.opens_with(at, end))
    }
}
