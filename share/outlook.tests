fn at(name: Str, miles: Distance, answer: Answer) -> Stop { Stop { id: name, name, miles, answer } }

fn described(outlook: Outlook) -> List<Text> {
  outlook.stars.map(star => {
    names = outlook.neighbors(star).map(stop => stop.name).join(" ")
    "{star.stop.name} to {star.reach} for [{names}]"
  })
}

test "a road with no farms has no reach and no stars" {
  outlook = Outlook(2, [])
  expect outlook.reach == 0 and outlook.stars.is_empty()
}

test "a yes from inside today's reach can carry the line to neighbors beyond it" {
  farms = [at("C", 1.5, :signed), at("A", 0.2, :thinking), at("B", 0.5, :signed)]
  expect described(Outlook(2, farms)) == ["A to 1.50 for [C]"]
}

test "a yes can carry the line to that farm alone" {
  expect described(Outlook(2, [at("A", 0.5, :not_asked), at("B", 0.51, :not_asked)]))
    == ["A to 0.50 for []"]
}

test "a neighbor across the road benefits, and one who said no is left out" {
  farms = [at("A", 1, :thinking), at("B", 1, :signed), at("C", 1, :declined)]
  expect described(Outlook(2, farms)) == ["A to 1.00 for [B]"]
}

test "nobody is highlighted where it would take two" {
  farms = [at("A", 1.3, :thinking), at("B", 1.4, :thinking), at("C", 1.5, :signed)]
  expect Outlook(2, farms).stars.is_empty()
}

type Quarters = Int where 1 <= it <= 16

fn in_quarters(count: Quarters) -> Distance { units.Hundredths.units(count * 25) }

test "signing an undecided farm does just what was foretold" (
  households: List<(Quarters, Answer)>,
  quarters: Quarters,
) {
  rate = in_quarters(quarters)
  farms =
    List.filled_by(households.size, i => at("{i}", in_quarters(households[i].0), households[i].1))
  today = Outlook(rate, farms)
  for i, farm in farms {
    if not farm.answer.is_undecided { continue }
    var signing = copy farms
    signing[i].answer = :signed
    expect reach.farthest(signed_distances(signing), rate)
      == (today.star_for(farm.id)?.reach else today.reach)
  }
}

test "after a household backs out, a yes counts only if it gets past what's approved" {
  farms = [at("A", 0.5, :signed), at("B", 1, :thinking), at("C", 2, :signed), at("D", 4, :signed)]
  expect described(Outlook(1.5, farms)) == ["B to 2.00 for [C]"]
  expect Outlook(1.5, farms, approved_to: 2).stars.is_empty()
}

test "a yes isn't credited with line or neighbors that are approved already" {
  farms = [at("A", 0.5, :signed), at("B", 2.5, :signed), at("C", 3, :thinking), at("D", 4, :signed)]
  outlook = Outlook(1, farms, approved_to: 2.5)
  expect outlook.reach == 0.5 and described(outlook) == ["C to 4.00 for [D]"]
  expect outlook.gain(outlook.stars[0]) == 1.5
}

// Tries every choice of undecided farms, and returns the size of the smallest one whose yeses would
// bring the reach to a point.
fn fewest_by_trial(farms: [Stop], rate: Rate, point: Distance) -> Int? {
  next = farms.find_where(farm => farm.answer is :thinking | :not_asked) else {
    return if reach.farthest(signed_distances(farms), rate) >= point { 0 } else { none }
  }

  var deciding: List<Stop> = copy farms, sizes = List<Int>()
  deciding[next].answer = :declined
  if fewest_by_trial(deciding, rate, point) is some(size) { sizes.push(size) }
  deciding[next].answer = :signed
  if fewest_by_trial(deciding, rate, point) is some(size) { sizes.push(size + 1) }
  sizes.min()
}

fn expect_true_signups_short(rate: Rate, farms: [Stop], approved_to: Miles) {
  today = Outlook(rate, farms, approved_to)
  for home in farms {
    shown = today.prospect(home)
    is_neighbor = today.stars.any(star => today.neighbors(star).has(home))
    expect (shown == :short_by(1)) == is_neighbor

    is_waiting = home.answer == :signed and home.miles > today.reach and home.miles > approved_to
    if is_waiting and fewest_by_trial(farms, rate, home.miles) is some(fewest) {
      expect shown == :short_by(fewest)
    } else {
      expect shown is not :short_by(_)
      expect (shown == :too_few_undecided) == is_waiting
    }
  }
}

type FewHouseholds = List<(Quarters, Answer)> where it.size <= 10

test "a household is short by the fewest yeses that would bring it the line" (
  households: FewHouseholds,
  quarters: Quarters,
  approved: Quarters?,
) {
  farms =
    List.filled_by(households.size, i => at("{i}", in_quarters(households[i].0), households[i].1))
  approved_to: Miles = if approved is some(count) { in_quarters(count) } else { 0 }
  expect_true_signups_short(in_quarters(quarters), farms, approved_to)
}

// The farms are out of order, two share a gate, and each rate can be met exactly.
test "each household is short by the right number, however six farms answer" {
  households: [Distance] = [2, 0.5, 1.5, 3, 2, 1.75]
  answers = [Answer.signed, :thinking, :declined]
  rate: Rate = each(1.5, 2, 2.5)
  for choice in 0..3.pow(households.size) {
    farms =
      List.filled_by(households.size, i => at("{i}", households[i], answers[choice / 3.pow(i) % 3]))
    expect_true_signups_short(rate, farms, approved_to: 0)
    expect_true_signups_short(rate, farms, approved_to: 1.75)
  }
}

test "each farm's outlook is right at the very end of what's approved, and of the reach" {
  farms = [
    at("A", 1, :signed), at("B", 1.01, :signed), at("C", 3, :signed), at("D", 3, :declined),
    at("E", 3.01, :declined), at("F", 4, :thinking), at("G", 4.01, :not_asked),
  ]

  today = Outlook(1, farms, approved_to: 1)
  expect farms.map(farm => today.prospect(farm)) == [
    :approved, :within_reach, :within_reach, :passed_by, :out_of_reach, :would_carry_to(4),
    :out_of_reach,
  ]

  overbuilt = Outlook(1, farms, approved_to: 4)
  expect farms.map(farm => overbuilt.prospect(farm))
    == [:approved, :approved, :approved, :passed_by, :passed_by, :passed_by, :out_of_reach]
}

// ## Making good what's approved

fn expect_true_menders(rate: Rate, farms: [Stop], approved_to: Miles) {
  today = Outlook(rate, farms, approved_to)
  var mending = List<Stop>()
  for i, farm in farms {
    var signing: List<Stop> = copy farms
    signing[i].answer = :signed
    ends_warning = today.reach < approved_to and Outlook(rate, signing).reach >= approved_to
    if farm.answer is :thinking | :not_asked and ends_warning { mending.push(farm) }
  }

  expect today.menders() == mending.sorted_by(farm => farm.miles)
}

test "the farms that would make good a shortfall are those found by signing each in turn" (
  households: List<(Quarters, Answer)>,
  quarters: Quarters,
  approved: Quarters,
) {
  farms =
    List.filled_by(households.size, i => at("{i}", in_quarters(households[i].0), households[i].1))
  expect_true_menders(in_quarters(quarters), farms, in_quarters(approved))
}

test "the right farms would make good a shortfall, however six farms answer" {
  households: [Distance] = [2, 0.5, 1.5, 3, 2, 1.75]
  answers = [Answer.signed, :not_asked, :declined]
  (rate, approved_to): (Rate, Miles) = (each(1, 2), each(0, 1.75, 2, 2.01))
  for choice in 0..3.pow(households.size) {
    farms =
      List.filled_by(households.size, i => at("{i}", households[i], answers[choice / 3.pow(i) % 3]))
    expect_true_menders(rate, farms, approved_to)
  }
}
