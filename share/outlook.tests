fn at(name: Str, miles: Distance, answer: Answer) -> Stop { Stop { id: name, name, miles, answer } }

fn described(outlook: Outlook) -> List<Text> {
  outlook.openings.map(opening => {
    names = outlook.neighbors(opening).map(stop => stop.name).join(" ")
    "{opening.stop.name} to {opening.reach} for [{names}]"
  })
}

test "a road with no farms has no reach and no openings" {
  outlook = Outlook(2, [])
  expect outlook.reach == 0 and outlook.openings.is_empty()
}

test "a yes from inside today's reach can carry the line to neighbors beyond it" {
  farms = [at("C", 1.5, :signed), at("A", 0.2, :thinking), at("B", 0.5, :signed)]
  expect described(Outlook(2, farms)) == ["A to 1.50 for [C]"]
}

test "a yes can carry the line to that farm alone" {
  expect described(Outlook(2, [at("A", 0.5, :not_asked), at("B", 0.51, :not_asked)]))
    == ["A to 0.50 for []"]
}

test "a neighbor across the road benefits, and one who said no is left out" {
  farms = [at("A", 1, :thinking), at("B", 1, :signed), at("C", 1, :declined)]
  expect described(Outlook(2, farms)) == ["A to 1.00 for [B]"]
}

test "nobody is highlighted where it would take two" {
  farms = [at("A", 1.3, :thinking), at("B", 1.4, :thinking), at("C", 1.5, :signed)]
  expect Outlook(2, farms).openings.is_empty()
}

type Quarters = Int where 1 <= it <= 16

fn in_quarters(count: Quarters) -> Distance { units.Hundredths.units(count * 25) }

test "signing an undecided farm does just what was foretold" (
  places: List<(Quarters, Answer)>,
  quarters: Quarters,
) {
  rate = in_quarters(quarters)
  farms = List.filled_by(places.size, i => at("{i}", in_quarters(places[i].0), places[i].1))
  today = Outlook(rate, farms)
  for i, farm in farms {
    if not farm.answer.is_undecided { continue }
    var signing = copy farms
    signing[i].answer = :signed
    expect reach.farthest(signed_distances(signing), rate)
      == (today.opening_for(farm.id)?.reach else today.reach)
  }
}

test "after a household backs out, a yes counts only if it gets past what's approved" {
  farms = [at("A", 0.5, :signed), at("B", 1, :thinking), at("C", 2, :signed), at("D", 4, :signed)]
  expect described(Outlook(1.5, farms)) == ["B to 2.00 for [C]"]
  expect Outlook(1.5, farms, approved_to: 2).openings.is_empty()
}

test "a yes isn't credited with line or neighbors that are approved already" {
  farms = [at("A", 0.5, :signed), at("B", 2.5, :signed), at("C", 3, :thinking), at("D", 4, :signed)]
  outlook = Outlook(1, farms, approved_to: 2.5)
  expect outlook.reach == 0.5 and described(outlook) == ["C to 4.00 for [D]"]
  expect outlook.gain(outlook.openings[0]) == 1.5
}
