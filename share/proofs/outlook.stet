// The lemmas behind the claims in ../outlook.stet. Most show why one pass over a road's farms finds
// the fewest yeses.
part of outlook

spec fn is_nearest_first(stops: [Stop]) -> Bool {
  every i in 0..stops.size {
    every j in i..stops.size { stops[i].miles <= stops[j].miles }
  }
}

spec fn signed_up_to(stops: [Stop], point: Miles) -> Int {
  stops.count(stop => stop.answer == :signed and stop.miles <= point)
}

spec fn undecided_up_to(stops: [Stop], point: Miles) -> Int {
  stops.count(stop => stop.answer is :thinking | :not_asked and stop.miles <= point)
}

// The signups that a line ending at this stop lacks, counting the stops up to it in the list.
spec fn missing_at(stops: [Stop], rate: Rate, end: Int) -> Int {
  lacking = reach.signups_needed(rate, stops[end].miles)
    - stops[..end + 1].count(stop => stop.answer == :signed)
  max(lacking, if stops[end].answer == :signed { 0 } else { 1 })
}

spec fn can_end_at(stops: [Stop], rate: Rate, point: Distance, end: Int) -> Bool {
  stops[end].miles >= point
    and stops[end].answer != :declined
    and missing_at(stops, rate, end)
      <= stops[..end + 1].count(stop => stop.answer is :thinking | :not_asked)
}

// Whether `fewest` is the least that's missing at any of the first stops where the line can end.
spec fn is_least_missing(
  fewest: Int?,
  stops: [Stop],
  rate: Rate,
  point: Distance,
  passed: Int,
) -> Bool {
  (every end in 0..passed {
    if can_end_at(stops, rate, point, end) {
      fewest is some(count) and count <= missing_at(stops, rate, end)
    }
  })
    and (if fewest is some(count) {
      any end in 0..passed {
        can_end_at(stops, rate, point, end) and count == missing_at(stops, rate, end)
      }
    } else {
      true
    })
}

// The stops up to one in the list are among those up to its distance. Others may share its gate.
proof fn listed_are_counted(stops: [Stop], listed: Int, point: Miles) {
  require 0 <= listed <= stops.size, every i in 0..listed { stops[i].miles <= point }

  claim stops[..listed].count(stop => stop.answer == :signed) <= signed_up_to(stops, point)
  claim stops[..listed].count(stop => stop.answer is :thinking | :not_asked)
    <= undecided_up_to(stops, point)

  if stops.size > 0 {
    listed_are_counted(stops[..stops.size - 1], min(listed, stops.size - 1), point)
  }
}

// Whether the line could end at a stop, if there were this many more yeses.
spec fn could_sign(stop: Stop, yeses: Int) -> Bool {
  stop.answer == :signed or (yeses > 0 and stop.answer is :thinking | :not_asked)
}

// Of the stops at one distance where the line could end, the last in the list counts them all.
proof fn the_last_counts_them_all(stops: [Stop], end: Distance, yeses: Int) {
  require is_nearest_first(stops),
    any stop in stops { stop.miles == end and could_sign(stop, yeses) }

  claim any last in 0..stops.size {
    stops[last].miles == end
      and could_sign(stops[last], yeses)
      and stops[..last + 1].count(stop => stop.answer == :signed) == signed_up_to(stops, end)
      and (yeses <= 0
        or stops[..last + 1].count(stop => stop.answer is :thinking | :not_asked)
          == undecided_up_to(stops, end))
  }

  spec last = stops.size - 1
  if stops[last].miles != end or not could_sign(stops[last], yeses) {
    the_last_counts_them_all(stops[..last], end, yeses)
  }
}

proof fn no_end_takes_fewer(today: Outlook, point: Distance, end: Distance, yeses: Int) {
  require is_nearest_first(today.stops), point <= end
  require any stop in today.stops { stop.miles == end and could_sign(stop, yeses) }
  require 0 <= yeses <= undecided_up_to(today.stops, end)
  require (signed_up_to(today.stops, end) + yeses) * 100 * 100 >= today.rate.units * end.units

  claim today.fewest_yeses_to(point) is some(count) and count <= yeses

  the_last_counts_them_all(today.stops, end, yeses)
}

// If the rate is met at some point, it's met at the last signed farm before that.
proof fn last_signed_meets_rate(signed: [Distance], rate: Rate, home: Distance, end: Distance) {
  require signed.has(home), home <= end, reach.meets_rate(signed, rate, end)

  claim gets_to(signed, rate, home)

  if not signed.has(end) {
    spec nearer = Distance(end - 0.01)
    last_signed_meets_rate(signed, rate, home, nearer)
  }
}

proof fn undecided_are_nearest_first(stops: [Stop]) {
  require is_nearest_first(stops)

  spec undecided = undecided_distances(stops)
  claim every i in 0..undecided.size {
    every j in i..undecided.size { undecided[i] <= undecided[j] }
  }
}

proof fn nearest_yeses_do(today: Outlook, signed: [Distance], home: Distance, count: Int) {
  require is_nearest_first(today.stops), today.fewest_yeses_to(home) == count
  require every point: Miles {
    signed.count(miles => miles <= point) == signed_up_to(today.stops, point)
  }

  require signed.has(home), not gets_to(signed, today.rate, home)

  spec undecided = undecided_distances(today.stops)
  claim 1 <= count <= undecided.size and gets_to(signed + undecided[..count], today.rate, home)

  undecided_are_nearest_first(today.stops)
  prove every i, end in today.stops {
    if can_end_at(today.stops, today.rate, home, i)
        and count == missing_at(today.stops, today.rate, i) {
      1 <= count <= undecided.size and gets_to(signed + undecided[..count], today.rate, home)
    }
  } by {
    listed_are_counted(today.stops, i + 1, end.miles)
    if count <= 0 { last_signed_meets_rate(signed, today.rate, home, end.miles) }
    reach.counted_come_first(undecided, end.miles)
    last_signed_meets_rate(signed + undecided[..count], today.rate, home, end.miles)
  }
}

proof fn stops_are_the_farms(rate: Rate, farms: [Stop], approved_to: Miles) {
  spec stops = Outlook(rate, farms, approved_to).stops
  claim is_nearest_first(stops) and is_permutation(stops, farms)
  claim every point: Miles { signed_up_to(stops, point) == signed_up_to(farms, point) }
  claim every point: Miles {
    undecided_up_to(stops, point) == undecided_up_to(farms, point)
  }
}

proof fn some_star_gets_to(rate: Rate, farms: [Stop], approved_to: Miles, point: Distance) {
  spec today = Outlook(rate, farms, approved_to)
  spec signed = signed_distances(farms)

  require point > today.line_end()

  claim (any star in today.stars { star.reach >= point }) == any farm in today.stops {
    farm.answer is :thinking | :not_asked and gets_to(signed + [farm.miles], rate, point)
  }

  prove every farm in today.stops {
    (star_at(farm, signed, rate, today.line_end()) is some(star) and star.reach >= point)
      == (farm.answer is :thinking | :not_asked and gets_to(signed + [farm.miles], rate, point))
  }
}

proof fn one_short_takes_one_farm(rate: Rate, farms: [Stop], approved_to: Miles, home: Stop) {
  spec today = Outlook(rate, farms, approved_to)
  spec signed = signed_distances(farms)

  require farms.has(home), home.answer == :signed, home.miles > today.line_end()

  claim (today.prospect(home) == :short_by(1)) == any farm in today.stops {
    farm.answer is :thinking | :not_asked and gets_to(signed + [farm.miles], rate, home.miles)
  }

  that_many_yeses_do(rate, farms, approved_to, home)
  if today.prospect(home) == :short_by(1) {
    spec nearest = today.stops.filter(stop => stop.answer is :thinking | :not_asked)[0]
    prove undecided_distances(today.stops)[..1] == [nearest.miles]
  } else {
    prove every farm in today.stops {
      if farm.answer is :thinking | :not_asked {
        not gets_to(signed + [farm.miles], rate, home.miles)
      }
    } by {
      no_choice_takes_fewer(rate, farms, approved_to, home.miles, [farm.miles])
    }
  }
}

proof fn no_choice_takes_fewer(
  rate: Rate,
  farms: [Stop],
  approved_to: Miles,
  point: Distance,
  yeses: [Distance],
) {
  require every miles in yeses {
    any farm in farms {
      farm.answer is :thinking | :not_asked and farm.miles == miles
    }
  }

  require every end: Miles {
    yeses.count(miles => miles <= end) <= undecided_up_to(farms, end)
  }

  spec today = Outlook(rate, farms, approved_to)
  spec hoped = signed_distances(farms) + yeses
  claim if gets_to(hoped, rate, point) {
    today.fewest_yeses_to(point) is some(count) and count <= yeses.size
  }

  stops_are_the_farms(rate, farms, approved_to)
  prove every end in hoped {
    if end >= point and reach.meets_rate(hoped, rate, end) {
      today.fewest_yeses_to(point) is some(count) and count <= yeses.size
    }
  } by {
    spec on_the_way = yeses.count(miles => miles <= end)
    prove signed_distances(farms).has(end) or yeses.has(end)
    if yeses.has(end) {
      prove on_the_way > 0
    } else {
      prove any farm in farms { farm.answer == :signed and farm.miles == end }
    }

    no_end_takes_fewer(today, point, end, on_the_way)
  }
}

// Whether yeses from the nearest undecided farms but one, and from one that's no nearer, would do.
spec fn some_yeses_get_to(
  signed: [Distance],
  undecided: [Distance],
  count: Int,
  rate: Rate,
  point: Distance,
) -> Bool {
  if count == 0 { return gets_to(signed, rate, point) }
  0 < count <= undecided.size and any last in count - 1..undecided.size {
    gets_to(signed + undecided[..count - 1] + [undecided[last]], rate, point)
  }
}

// The last of the yeses is the farthest undecided farm on the way, which may be the end itself.
proof fn an_end_can_be_paid_for(
  stops: [Stop],
  signed: [Distance],
  rate: Rate,
  point: Distance,
  at: Int,
) {
  require is_nearest_first(stops), 0 <= at < stops.size, can_end_at(stops, rate, point, at)
  require every end: Miles {
    signed.count(miles => miles <= end) == signed_up_to(stops, end)
  }

  require stops[at].answer != :signed or signed.has(stops[at].miles)

  spec undecided = undecided_distances(stops)
  spec count = missing_at(stops, rate, at)
  claim some_yeses_get_to(signed, undecided, count, rate, point)

  spec end = stops[at].miles
  listed_are_counted(stops, at + 1, end)
  if count > 0 {
    undecided_are_nearest_first(stops)
    reach.counted_come_first(undecided, end)
    spec last = undecided_up_to(stops, end) - 1
    spec hoped = signed + undecided[..count - 1] + [undecided[last]]
    prove undecided[..count - 1].count(miles => miles <= end) == count - 1
    prove hoped.has(end) and reach.meets_rate(hoped, rate, end)
    prove gets_to(hoped, rate, point)
  }
}

proof fn an_id_finds_its_star(rate: Rate, farms: [Stop], approved_to: Miles, farm: Stop) {
  require farms.has(farm), every other in farms { other.id != farm.id or other == farm }

  spec today = Outlook(rate, farms, approved_to)
  spec own = star_at(farm, signed_distances(farms), rate, today.line_end())
  claim today.star_for(farm.id) == own

  prove every star in today.stars { star.stop.id != farm.id or own == star }
  prove if own is some(star) { today.stars.has(star) }
}

// Signups that are as many up to each point reach as far, whatever order they're listed in.
proof fn counts_decide_the_reach(one: [Distance], other: [Distance], rate: Rate) {
  require every point: Miles {
    one.count(miles => miles <= point) == other.count(miles => miles <= point)
  }

  claim reach.farthest(one, rate) <= reach.farthest(other, rate)

  spec end = reach.farthest(one, rate)
  if end > 0 {
    spec nearer = Miles(end - 0.01)
    prove one.count(miles => miles <= end) > one.count(miles => miles <= nearer)
  }
}

proof fn menders_keep_their_order(today: Outlook) {
  require is_nearest_first(today.stops)

  claim is_nearest_first(today.menders())
}
