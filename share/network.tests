// These compare the code with a slow model, which is written from the rules in NOTES.md, and calls
// none of it.
import ./answers { Answer }
import ./outlook { Prospect, Stop }
import ./units { Hundredths, Miles, Rate }

data PlainRoad { corner: NetworkCorner?, rate: Rate, farms: List<Stop>, approved_to: Miles = 0 }

fn own_reach(road: PlainRoad) -> Miles {
  signed = road.farms.filter(farm => farm.answer == :signed).map(farm => farm.miles)
  signed
      .filter(end => signed.count(miles => miles <= end) * 10_000 >= road.rate.units * end.units)
      .max()
    else 0
}

fn waits(book: [PlainRoad], at: Int) -> Bool {
  book[at].corner is some(corner) and line_end(book, corner.feeder) < corner.miles
}

fn reach_of(book: [PlainRoad], at: Int) -> Miles {
  if waits(book, at) { 0 } else { own_reach(book[at]) }
}

fn line_end(book: [PlainRoad], at: Int) -> Miles { max(reach_of(book, at), book[at].approved_to) }

// Tries every choice of undecided farms in the whole book, and returns the size of the smallest one
// whose yeses would bring the line to a point.
fn fewest_by_trial(edit book: List<PlainRoad>, at: Int, point: Miles) -> Int? {
  for road in 0..book.size {
    farm = book[road].farms.find_where(it => it.answer is :thinking | :not_asked) else continue
    was = copy book[road].farms[farm].answer
    var sizes = List<Int>()
    book[road].farms[farm].answer = :declined
    if fewest_by_trial(edit book, at, point) is some(size) { sizes.push(size) }
    book[road].farms[farm].answer = :signed
    if fewest_by_trial(edit book, at, point) is some(size) { sizes.push(size + 1) }
    book[road].farms[farm].answer = was
    return sizes.min()
  }

  if line_end(book, at) >= point { 0 } else { none }
}

fn prospect_by_trial(book: [PlainRoad], at: Int, home: Stop) -> Prospect {
  if home.miles <= book[at].approved_to { return :approved }
  if home.miles <= reach_of(book, at) { return :within_reach }
  var trying: List<PlainRoad> = copy book
  fewest = fewest_by_trial(edit trying, at, home.miles) else return :too_few_undecided
  :short_by(fewest)
}

// The names of the signed households that the line gets to, each with its road's.
fn served(book: [PlainRoad]) -> List<Text> {
  var names = List<Text>()
  for at, road in book {
    for farm in road.farms {
      if farm.answer == :signed and farm.miles <= line_end(book, at) {
        names.push("{farm.name} on Road {at}")
      }
    }
  }

  names
}

fn expect_a_true_star(book: [PlainRoad], at: Int, farm: Int, today: Outlook) {
  var then: List<PlainRoad> = copy book
  if then[at].farms[farm].answer is :thinking | :not_asked { then[at].farms[farm].answer = :signed }
  var added = 0
  for i in 0..book.size { added += line_end(then, i).units - line_end(book, i).units }

  own = book[at].farms[farm]
  star = today.star_for(own.id) else {
    expect added == 0
    return
  }

  expect added > 0 and today.gain(star).units == added
  var named = today.neighbors(star).map(stop => "{stop.name} on Road {at}")
  for branch in today.opened_by(star) {
    for name in branch.households { named.push("{name} on {branch.road_name}") }
  }

  earlier = served(book) + ["{own.name} on Road {at}"]
  expect named.sorted() == served(then).filter(name => not earlier.has(name)).sorted()
}

fn expect_as_the_model(book: [PlainRoad]) {
  today = outlooks(List.filled_by(book.size, i => NetworkRoad {
    id: "{i}",
    name: "Road {i}",
    corner: book[i].corner,
    alone: Outlook(book[i].rate, book[i].farms, book[i].approved_to),
  }))

  for at, road in book {
    expect today[at].reach == reach_of(book, at)
    expect today[at].wait?.own_reach == if waits(book, at) { some(own_reach(road)) } else { none }
    gains = today[at].stars.map(star => today[at].gain(star))
    expect gains == gains.sorted().reversed()
    for i, farm in road.farms {
      expect_a_true_star(book, at, i, today[at])
      if farm.answer == :signed {
        expect today[at].prospect(farm) == prospect_by_trial(book, at, farm)
      }
    }
  }
}

// Half miles make ties and exact fits common.
type Halves = Int where 1 <= it <= 5
type FewHouseholds = List<(Halves, Answer)> where it.size <= 4

data DrawnRoad {
  feeder: u8,
  corner: Halves,
  rate: Halves,
  households: FewHouseholds,
  approved: Halves?,
}

type FewRoads = List<DrawnRoad> where it.size <= 4

fn in_halves(count: Halves) -> Distance { Hundredths.units(count * 50) }

fn book_of(drawn: [DrawnRoad]) -> List<PlainRoad> {
  var book = List<PlainRoad>()
  for i, road in drawn {
    corner = if i > 0 {
      some(NetworkCorner { feeder: Int(road.feeder) % i, miles: in_halves(road.corner) })
    } else {
      none
    }

    farms = List.filled_by(road.households.size, n => {
      Stop {
        id: "{i}.{n}",
        name: "{i}.{n}",
        miles: in_halves(road.households[n].0),
        answer: road.households[n].1,
      }
    })

    // The server approves nothing on a side road until its feeder is approved to the corner.
    is_cut_off = corner is some(start) and book[start.feeder].approved_to < start.miles
    approved_to: Miles = if not is_cut_off and road.approved is some(count) {
      in_halves(count)
    } else {
      0
    }

    book.push(PlainRoad { corner, rate: in_halves(road.rate), farms, approved_to })
  }

  book
}

test "any few roads stand as the model says" (drawn: FewRoads) {
  expect_as_the_model(book_of(drawn))
}

// The first road has signups to spare at its bare corner, and two of its farms share a gate.
test "three roads in a row stand as the model says, however their farms answer" {
  set_time_limit(120s)
  corner_at: Distance = each(1, 1.5, 2)
  households: [(Int, Distance)] = [(0, 2), (0, 0.5), (0, 2), (1, 1), (1, 0.5), (2, 0.75)]
  answers = [Answer.signed, :thinking, :declined]
  for choice in 0..3.pow(households.size) {
    var book: List<PlainRoad> = [
      PlainRoad { corner: none, rate: 0.5, farms: [] },
      PlainRoad { corner: NetworkCorner { feeder: 0, miles: corner_at }, rate: 2, farms: [] },
      PlainRoad { corner: NetworkCorner { feeder: 1, miles: 0.5 }, rate: 1, farms: [] },
    ]
    for i, (road, miles) in households {
      answer = answers[choice / 3.pow(i) % 3]
      book[road].farms.push(Stop { id: "{i}", name: "{i}", miles, answer })
    }

    expect_as_the_model(book)
  }
}
