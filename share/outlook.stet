// Where one road stands today. The server works this out, and every screen draws from it, so they
// can't disagree.
import json { Json }
import ./answers { Answer }
import ./reach
import ./units { Distance, Hundredths, Miles, Rate }

part proofs/outlook

// A farm, as a point on its road.
pub data Stop { key id: Text, name: Text, miles: Distance, answer: Answer, answer_id: Text = "" }

pub fn Stop.is_signed(self) -> Bool { @answer == :signed }

// A starred farm is an undecided one whose yes alone would carry the line farther, to `reach`.
pub data Star { stop: Stop, reach: Miles }

// A side road waits until its feeder's line gets to the corner. `own_reach` is how far its own
// signups would then carry it. `yeses` is the fewest that would end the wait, if any would.
pub data Wait { own_reach: Miles, yeses: Int? }

// A waiting road, which would get its `reach` if the line on this road got to `gate`. That's its
// own corner, or the corner of a road that leads to it. `households` names the signups within it.
pub data Branch { road_name: Text, gate: Distance, reach: Miles, households: List<Text> }

// The stops are nearest first. The stars start with the one that goes farthest, which also adds
// the most, since it passes every gate that the others do.
pub data Outlook {
  rate: Rate,
  stops: List<Stop>,
  reach: Miles,
  approved_to: Miles,
  stars: List<Star>,
  wait: Wait? = none,
  branches: List<Branch> = [],
}

// A tab that's open across a deploy still reads the field by its first name.
pub Outlook is Json { stars as "openings" }

// This takes it that the line gets to the road's mile 0. network.stet works out whether it does.
pub fn Outlook.new(rate: Rate, farms: [Stop], approved_to: Miles = 0) -> Outlook {
  // The line ends at a farm that has signed, and only those that have signed count toward it.
  claim result.reach == 0
    or any farm in farms { farm.answer == :signed and farm.miles == result.reach }
  claim reach.meets_rate(signed_distances(farms), rate, result.reach)

  // No signed farm that meets the rate is left beyond the end of the line.
  claim every farm in farms {
    if farm.answer == :signed and farm.miles > result.reach {
      not reach.meets_rate(signed_distances(farms), rate, farm.miles)
    }
  }

  claim result.rate == rate and result.approved_to == approved_to
  claim is_permutation(result.stops, farms)
  claim every point: Miles {
    result.stops.count(farm => farm.answer == :signed and farm.miles <= point)
      == farms.count(farm => farm.answer == :signed and farm.miles <= point)
  }

  signed = signed_distances(farms)
  today = reach.farthest(signed, rate)
  stops = farms.sorted_by(stop => stop.miles)
  stars = stops.filter_map(stop => star_at(stop, signed, rate, max(today, approved_to)))
  Outlook {
    rate,
    stops,
    reach: today,
    approved_to,
    stars: stars.sorted_by(star => -star.reach.units),
  }
}

pub fn Outlook.waiting_for(self, yeses: Int?) -> Outlook {
  Outlook { ..self, reach: 0, stars: [], wait: Wait { own_reach: @reach, yeses } }
}

pub fn signed_distances(stops: [Stop]) -> List<Distance> {
  claim every point: Miles {
    result.count(miles => miles <= point)
      == stops.count(stop => stop.answer == :signed and stop.miles <= point)
  }

  stops.filter(stop => stop.is_signed()).map(stop => stop.miles)
}

fn star_at(stop: Stop, signed: [Distance], rate: Rate, line_end: Miles) -> Star? {
  spec hoped = signed + [stop.miles]
  claim (result is not none)
    == (stop.answer is :thinking | :not_asked
      and any miles in hoped { miles > line_end and reach.meets_rate(hoped, rate, miles) })

  // Nobody is promised more line than their yes would justify, or less.
  claim if result is some(star) {
    star.stop == stop and star.reach > line_end and reach.is_the_reach(hoped, rate, star.reach)
  }

  if not stop.answer.is_undecided { return none }
  farther = reach.farthest(signed + [stop.miles], rate)
  if farther > line_end { Star { stop, reach: farther } } else { none }
}

// The point that a yes has to carry the line past. More may be approved than today's signups reach,
// as when a household has backed out since.
pub fn Outlook.line_end(self) -> Miles { max(@reach, @approved_to) }

pub fn Outlook.star_for(self, farm_id: Str) -> Star? {
  @stars.first_where(star => star.stop.id == farm_id)
}

// The roads whose wait this yes would end.
pub fn Outlook.opened_by(self, star: Star) -> List<Branch> { opened_at(star.reach, @branches) }

pub fn opened_at(point: Miles, branches: [Branch]) -> List<Branch> {
  branches.filter(branch => branch.gate <= point)
}

// The miles that this yes would add over all roads, which can be more than any one road has.
pub fn Outlook.gain(self, star: Star) -> Hundredths {
  on_side_roads = @opened_by(star).sum(branch => branch.reach.units)
  Hundredths.units(star.reach.units - @line_end().units + on_side_roads)
}

// The signed households on this road that the line doesn't get to now, and would with this yes.
pub fn Outlook.neighbors(self, star: Star) -> List<Stop> {
  @stops.filter(stop => stop.is_signed() and @line_end() < stop.miles <= star.reach)
}

// Whether today's signups no longer justify all that's approved.
pub fn Outlook.falls_short(self) -> Bool { @reach < @approved_to }

// The undecided farms whose yes alone would make good what's approved, nearest first.
pub fn Outlook.menders(self) -> List<Stop> {
  if not @falls_short() { return [] }
  signed = signed_distances(@stops)
  @stops.filter(stop => {
    star_at(stop, signed, @rate, @reach) is some(star) and star.reach >= @approved_to
  })
}

pub fn Outlook.signups(self) -> Int { @stops.count(stop => stop.is_signed()) }

pub fn Outlook.signups_up_to(self, point: Miles) -> Int {
  @stops.count(stop => stop.is_signed() and stop.miles <= point)
}

// What today's signups mean for one farm.
pub type Prospect =
  | approved
  | within_reach
  | short_by(Int)      // It has signed, and the line would get to it with this many more yeses.
  | too_few_undecided  // It has signed, but all the yeses that are left wouldn't be enough.
  | would_carry_to(Miles)
  | passed_by  // It hasn't signed, but the cable would go past its gate.
  | out_of_reach

pub fn Outlook.prospect(self, stop: Stop) -> Prospect {
  claim (result == :approved) == (stop.answer == :signed and stop.miles <= @approved_to)
  claim (result == :within_reach)
    == (stop.answer == :signed and @approved_to < stop.miles <= @reach)
  claim (result is :short_by(_) | :too_few_undecided)
    == (stop.answer == :signed and stop.miles > @reach and stop.miles > @approved_to)
  claim if result is :short_by(count) { @takes(count, stop.miles) }
  claim if result == :too_few_undecided { @takes(none, stop.miles) }

  if not stop.is_signed() {
    if @star_for(stop.id) is some(star) { return :would_carry_to(star.reach) }
    return if stop.miles <= @line_end() { :passed_by } else { :out_of_reach }
  }

  if stop.miles <= @approved_to { return :approved }
  if stop.miles <= @reach { return :within_reach }
  if @yeses_in_all_to(stop.miles) is some(count) { :short_by(count) } else { :too_few_undecided }
}

// The fewest yeses that would bring the reach to a point, on this road and those that lead to it.
// A signup counts only on its own road, so no yes can serve for both.
pub fn Outlook.yeses_in_all_to(self, point: Distance) -> Int? {
  claim @takes(result, point)

  to_the_corner = if @wait is some(wait) { try wait.yeses } else { 0 }
  to_the_corner + try @fewest_yeses_to(point)
}

// Whether `total` is the road's own count for a point, plus what its wait takes. If either has no
// number, nor has the total.
pub spec fn Outlook.takes(self, total: Int?, point: Distance) -> Bool {
  on_the_way: Int? = if @wait is some(wait) { wait.yeses } else { 0 }
  earlier = on_the_way else return total is none
  all = total else return is_least_missing(none, @stops, @rate, point, @stops.size)
  any own: Int {
    all == earlier + own and is_least_missing(own, @stops, @rate, point, @stops.size)
  }
}

// The line may end at any farm from this point on that hasn't said no, if there are enough
// undecided farms on the way to make up what's missing there. A cluster can make a farther end take
// fewer yeses.
fn Outlook.fewest_yeses_to(self, point: Distance) -> Int? {
  claim is_least_missing(result, @stops, @rate, point, @stops.size)

  var signups = 0, undecided = 0, fewest: Int? = none
  for passed, end in @stops {
    invariant signups == @stops[..passed].count(stop => stop.answer == :signed)
    invariant undecided == @stops[..passed].count(stop => stop.answer is :thinking | :not_asked)

    // Of the ends so far that enough yeses could pay for, it's the one that takes the fewest.
    invariant is_least_missing(fewest, @stops, @rate, point, passed)

    if end.is_signed() { signups += 1 }
    if end.answer.is_undecided { undecided += 1 }
    if end.miles < point or end.answer == :declined { continue }

    // The line ends only at a farm that has signed, however many signups there are to spare.
    at_the_end = if end.is_signed() { 0 } else { 1 }
    missing = max(reach.signups_needed(@rate, end.miles) - signups, at_the_end)
    if missing <= undecided { fewest = min(missing, fewest else missing) }
  }

  fewest
}

spec fn undecided_distances(stops: [Stop]) -> [Distance] {
  claim every point: Miles {
    result.count(miles => miles <= point) == undecided_up_to(stops, point)
  }

  stops.filter(stop => stop.answer is :thinking | :not_asked).map(stop => stop.miles)
}

// Whether these signups would bring the reach to a point, or past it.
spec fn gets_to(signed: [Distance], rate: Rate, point: Distance) -> Bool {
  any miles in signed { miles >= point and reach.meets_rate(signed, rate, miles) }
}

// Whether a farm is undecided, and its yes alone would carry the line past both the reach and
// what's approved.
spec fn is_one_yes_away(farm: Stop, rate: Rate, farms: [Stop], approved_to: Miles) -> Bool {
  hoped = signed_distances(farms) + [farm.miles]
  today = Outlook(rate, farms, approved_to)
  farm.answer is :thinking | :not_asked and any miles in hoped {
    miles > today.reach and miles > approved_to and reach.meets_rate(hoped, rate, miles)
  }
}

// The starred farms are just those whose one yes would carry the line farther, once each.
pub proof fn stars_are_one_yes_away(rate: Rate, farms: [Stop], approved_to: Miles) {
  spec stars = Outlook(rate, farms, approved_to).stars
  claim every farm: Stop {
    (any star in stars { star.stop == farm })
      == (farms.has(farm) and is_one_yes_away(farm, rate, farms, approved_to))
  }

  claim stars.size == farms.count(farm => is_one_yes_away(farm, rate, farms, approved_to))
}

// A starred farm is given the mile that the reach would move to if it signed. Its neighbors are the
// signed farms that the line doesn't get to now, and would then, once each.
pub proof fn a_star_tells_what_its_yes_would_do(
  rate: Rate,
  farms: [Stop],
  approved_to: Miles,
  star: Star,
) {
  spec today = Outlook(rate, farms, approved_to)

  require today.stars.has(star)

  spec line_end = max(today.reach, approved_to)
  claim reach.is_the_reach(signed_distances(farms) + [star.stop.miles], rate, star.reach)
  claim today.gain(star) > 0 and line_end + today.gain(star) == star.reach
  claim is_permutation(
    today.neighbors(star),
    farms.filter(farm => farm.answer == :signed and line_end < farm.miles <= star.reach),
  )
}

pub spec fn have_their_own_ids(farms: [Stop]) -> Bool {
  every i in 0..farms.size {
    every j in 0..i { farms[i].id != farms[j].id }
  }
}

// A farm that hasn't signed is told how far its yes would carry the line, if that's any farther.
// Otherwise, it's told whether the line would pass its gate.
pub proof fn what_an_unsigned_farm_is_told(
  rate: Rate,
  farms: [Stop],
  approved_to: Miles,
  farm: Stop,
) {
  require have_their_own_ids(farms), farms.has(farm), farm.answer != :signed

  spec today = Outlook(rate, farms, approved_to)
  spec told = today.prospect(farm)
  claim if is_one_yes_away(farm, rate, farms, approved_to) {
    told is :would_carry_to(end)
      and reach.is_the_reach(signed_distances(farms) + [farm.miles], rate, end)
      and today.star_for(farm.id) == Star { stop: farm, reach: end }
  } else {
    is_passed = farm.miles <= today.reach or farm.miles <= approved_to
    today.star_for(farm.id) is none and told == if is_passed { :passed_by } else { :out_of_reach }
  }

  // No star sends a canvasser back to a household that has said no.
  claim if farm.answer == :declined { told is not :would_carry_to(_) }

  an_id_finds_its_star(rate, farms, approved_to, farm)
}

// If a household is shown as N short, the nearest N undecided farms would bring the line to it.
pub proof fn that_many_yeses_do(rate: Rate, farms: [Stop], approved_to: Miles, home: Stop) {
  require farms.has(home)

  spec today = Outlook(rate, farms, approved_to)
  spec undecided = undecided_distances(today.stops)
  claim if today.prospect(home) is :short_by(count) {
    1 <= count <= undecided.size
      and gets_to(signed_distances(farms) + undecided[..count], rate, home.miles)
  }

  stops_are_the_farms(rate, farms, approved_to)
  if today.prospect(home) is :short_by(count) {
    nearest_yeses_do(today, signed_distances(farms), home.miles, count)
  }
}

// If any choice of undecided farms would bring the line to a household that's waiting for it, then
// that household is shown a number, which is no more than theirs.
pub proof fn no_fewer_yeses_do(
  rate: Rate,
  farms: [Stop],
  approved_to: Miles,
  home: Stop,
  yeses: [Distance],
  others: [Distance],
) {
  require farms.has(home), home.answer == :signed
  require is_permutation(yeses + others, undecided_distances(farms))
  require gets_to(signed_distances(farms) + yeses, rate, home.miles)

  spec today = Outlook(rate, farms, approved_to)
  claim if home.miles > today.reach and home.miles > approved_to {
    today.prospect(home) is :short_by(count) and count <= yeses.size
  }

  yeses_to_any_point_are_fewest(rate, farms, approved_to, home.miles, yeses, others)
}

// A road's own count is right for any point, even a corner with no farm at it. That many of its
// undecided farms would bring its reach there.
pub proof fn yeses_to_any_point_do(rate: Rate, farms: [Stop], approved_to: Miles, point: Distance) {
  spec today = Outlook(rate, farms, approved_to)
  spec signed = signed_distances(farms)
  spec undecided = undecided_distances(today.stops)
  claim if today.fewest_yeses_to(point) is some(count) {
    some_yeses_get_to(signed, undecided, count, rate, point)
  }

  stops_are_the_farms(rate, farms, approved_to)
  prove every at in 0..today.stops.size {
    if can_end_at(today.stops, rate, point, at) {
      some_yeses_get_to(signed, undecided, missing_at(today.stops, rate, at), rate, point)
    }
  } by {
    an_end_can_be_paid_for(today.stops, signed, rate, point, at)
  }
}

// If any choice of them would, there's a count, and it's no more than theirs.
pub proof fn yeses_to_any_point_are_fewest(
  rate: Rate,
  farms: [Stop],
  approved_to: Miles,
  point: Distance,
  yeses: [Distance],
  others: [Distance],
) {
  require is_permutation(yeses + others, undecided_distances(farms))
  require gets_to(signed_distances(farms) + yeses, rate, point)

  claim Outlook(rate, farms, approved_to).fewest_yeses_to(point) is some(count)
    and count <= yeses.size

  no_choice_takes_fewer(rate, farms, approved_to, point, yeses)
}

// A household is 1 signup short exactly when it's named as a neighbor of a starred farm.
pub proof fn one_short_is_a_neighbor(rate: Rate, farms: [Stop], approved_to: Miles, home: Stop) {
  require farms.has(home)

  spec today = Outlook(rate, farms, approved_to)
  claim (today.prospect(home) == :short_by(1))
    == any star in today.stars { today.neighbors(star).has(home) }

  prove every star in today.stars {
    today.neighbors(star).has(home)
      == (home.is_signed() and today.line_end() < home.miles <= star.reach)
  }

  if home.is_signed() and home.miles > today.line_end() {
    one_short_takes_one_farm(rate, farms, approved_to, home)
    some_star_gets_to(rate, farms, approved_to, home.miles)
  }
}

// The road's warning names a farm exactly when it's undecided, and the warning would be gone once
// that farm alone had signed.
pub proof fn a_named_yes_ends_the_warning(
  rate: Rate,
  approved_to: Miles,
  earlier: [Stop],
  farm: Stop,
  later: [Stop],
  farms: [Stop],
  afterward: [Stop],
) {
  require farms == earlier + [farm] + later
  require afterward == earlier + [Stop { ..farm, answer: :signed }] + later

  spec today = Outlook(rate, farms, approved_to)
  spec then = Outlook(rate, afterward, approved_to)
  claim today.falls_short() == (today.reach < approved_to)
  claim today.menders().has(farm)
    == (farm.answer is :thinking | :not_asked and today.falls_short() and not then.falls_short())

  if farm.answer is :thinking | :not_asked {
    spec hoped = signed_distances(today.stops) + [farm.miles]

    counts_decide_the_reach(hoped, signed_distances(afterward), rate)
    counts_decide_the_reach(signed_distances(afterward), hoped, rate)
    prove reach.farthest(hoped, rate) == then.reach
    prove today.stops.has(farm)
  }
}

// The warning names only the road's own farms, nearest first, and none more often than it's there.
pub proof fn the_warning_goes_nearest_first(rate: Rate, farms: [Stop], approved_to: Miles) {
  spec named = Outlook(rate, farms, approved_to).menders()
  claim is_nearest_first(named)
  claim every farm: Stop {
    named.count(it => it == farm) <= farms.count(it => it == farm)
  }

  stops_are_the_farms(rate, farms, approved_to)
  menders_keep_their_order(Outlook(rate, farms, approved_to))
}
