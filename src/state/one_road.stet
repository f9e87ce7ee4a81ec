// Reading one road: its farms, what's approved on it, and what could be approved next.
part of state

// Returns a road's farms, in the order that they were entered.
pub fn State.stops_on(self, road_id: Str) -> List<Stop> {
  claim every stop in result { @stop_at(road_id, stop.id) == stop }
  claim every id: Text {
    if @stop_at(road_id, id) is some(stop) { result.has(stop) }
  }

  claim outlook.have_their_own_ids(result)

  @farms.all().under(road_id).to_list().map(((key, farm)) => {
    Stop {
      id: key.1,
      name: farm.name,
      miles: farm.miles,
      answer: farm.answer,
      answer_id: farm.answer_id,
    }
  })
}

// A farm as the book has it, if it's on this road.
spec fn State.stop_at(self, road_id: Str, id: Str) -> Stop? {
  Farm { name, miles, answer, answer_id } = try @farms.row((road_id, id))
  Stop { id, name, miles, answer, answer_id }
}

// Returns the stretches whose approval stands, oldest first.
pub fn State.approved_stretches(self, road_id: Str) -> List<Stretch> {
  claim every approved in result {
    any id: Text { @standing_stretch(road_id, id) == approved }
  }

  claim every id: Text {
    if @standing_stretch(road_id, id) is some(approved) { result.has(approved) }
  }

  rows = @approvals.all().under(road_id).to_list()
  prove every row in rows { @approvals.row((road_id, row.0.1)) == row.1 }
  prove every row in rows {
    if row.1.withdrawal is none { @standing_stretch(road_id, row.0.1) == row.1.stretch }
  }

  prove every id: Text {
    if @approvals.row((road_id, id)) is some(approval) { rows.has(((road_id, id), approval)) }
  }

  rows
    .filter(((_, approval)) => approval.withdrawal is none)
    .map(((_, approval)) => approval.stretch)
}

pub fn State.approved_to(self, road_id: Str) -> Miles {
  claim every id: Text {
    if @standing_stretch(road_id, id) is some(approved) { approved.to <= result }
  }

  claim result == 0 or any id: Text { @standing_stretch(road_id, id)?.to == result }

  @approved_stretches(road_id).map(approved => approved.to).max() else 0
}

// An approval's stretch, unless it has been withdrawn.
pub spec fn State.standing_stretch(self, road_id: Str, id: Str) -> Stretch? {
  approval = try @approvals.row((road_id, id))
  if approval.withdrawal is none { approval.stretch } else { none }
}

// Whether approved cable gets to where a road starts, which is the existing line if it has no
// corner.
pub fn State.is_approved_up_to(self, start: Corner?) -> Bool {
  corner = start else return true
  corner.miles <= @approved_to(corner.feeder_id)
}

fn State.outlook_alone(self, road_id: Str, road: Road) -> Outlook {
  Outlook(road.rate, @stops_on(road_id), @approved_to(road_id))
}

pub fn State.next_stretch(self, road_id: Str) -> Stretch? {
  spec farms = @stops_on(road_id)
  claim if result is some(found) {
    @roads.row(road_id)?.rate == found.rate
      and found.from == @approved_to(road_id)
      and reach.is_the_reach(outlook.signed_distances(farms), found.rate, found.to)
      and found.lists_the_signed(farms)
      and @roads.row(road_id)?.corner == found.corner
      and @is_approved_up_to(found.corner)
  }

  // Once approved cable gets to its road, no signed farm that meets the rate is left with nothing
  // to approve.
  claim if result is none
      and @roads.row(road_id) is some(road)
      and @is_approved_up_to(road.corner) {
    every farm in farms {
      if farm.answer == :signed and farm.miles > @approved_to(road_id) {
        not reach.meets_rate(outlook.signed_distances(farms), road.rate, farm.miles)
      }
    }
  }

  saved = try @roads.get(road_id)
  @readiness(saved.corner, @outlook_alone(road_id, saved)).next_stretch
}

// `is_fed` says whether approved cable gets to where a road starts.
pub data Readiness { is_fed: Bool, next_stretch: Stretch? }

// This decides what can be approved on a road. It's given the road's outlook, since that's slow to
// work out, and a query that shows the road has it already.
pub fn State.readiness(self, corner: Corner?, alone: Outlook) -> Readiness {
  is_fed = @is_approved_up_to(corner)
  Readiness { is_fed, next_stretch: if is_fed { stretch.next(alone, corner) } else { none } }
}
