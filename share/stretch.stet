// A length of new cable, with all that a manager's approval of it rests on.
import ./corners { Corner }
import ./outlook { Outlook, Stop }
import ./units { Distance, Miles, Rate }

pub data Signup { key farm_id: Text, name: Text, miles: Distance, answer_id: Text }

// The rate is met over the whole distance, so the signups are all those from mile 0 to `to`. On a
// side road, that's from `corner`.
pub data Stretch {
  from: Miles,
  to: Miles,
  rate: Rate,
  signups: List<Signup>,
  corner: Corner? = none,
} where from < to, signups.count(signup => signup.miles <= to) * 100 * 100 >= rate.units * to.units

// Returns what could be approved today, if the reach is past what's approved already.
pub fn next(outlook: Outlook, corner: Corner?) -> Stretch? {
  claim (result is none) == (outlook.reach <= outlook.approved_to)
  claim if result is some(found) {
    found.from == outlook.approved_to and found.to == outlook.reach and found.rate == outlook.rate
  }

  claim if result is some(found) {
    found.corner == corner and found.lists_the_signed(outlook.stops)
  }

  if outlook.reach <= outlook.approved_to { return none }
  signups = outlook.stops
    .filter(stop => stop.is_signed() and stop.miles <= outlook.reach)
    .map(stop => Signup {
      farm_id: stop.id,
      name: stop.name,
      miles: stop.miles,
      answer_id: stop.answer_id,
    })

  Stretch { from: outlook.approved_to, to: outlook.reach, rate: outlook.rate, signups, corner }
}

// Whether its signups are the signed farms up to its end, with none left out, added or repeated.
pub spec fn Stretch.lists_the_signed(self, farms: [Stop]) -> Bool {
  @signups.size == farms.count(farm => farm.answer == :signed and farm.miles <= @to)
    and (every farm in farms {
      if farm.answer == :signed and farm.miles <= @to {
        any signup in @signups { signup.is_of(farm) }
      }
    })
    and (every signup in @signups {
      any farm in farms {
        farm.answer == :signed and farm.miles <= @to and signup.is_of(farm)
      }
    })
}

pub spec fn Signup.is_of(self, farm: Stop) -> Bool {
  @farm_id == farm.id
    and @name == farm.name
    and @miles == farm.miles
    and @answer_id == farm.answer_id
}

pub fn Stretch.length(self) -> Miles { @to - @from }

// Returns the farm ids of the signups that this stretch serves, leaving out those on earlier ones.
pub fn Stretch.households(self) -> List<Text> {
  claim every id: Text { result.has(id) == @serves(id) }

  @signups.filter(signup => signup.miles > @from).map(signup => signup.farm_id)
}

// A stretch's households are its signups past its start.
pub spec fn Stretch.serves(self, farm_id: Str) -> Bool {
  any signup in @signups { signup.farm_id == farm_id and signup.miles > @from }
}

// An approval is refused unless the stretch that was shown equals today's. If it does, the rate and
// the corner are as they were, and nobody on the way to its end has signed, backed out, moved or
// been renamed since.
pub proof fn an_equal_stretch_hides_no_change(
  shown: Outlook,
  shown_corner: Corner?,
  today: Outlook,
  corner: Corner?,
  both: Stretch,
) {
  require next(shown, shown_corner) == both, next(today, corner) == both

  claim shown.rate == today.rate and shown_corner == corner
  claim every farm: Stop {
    if farm.answer == :signed and farm.miles <= both.to {
      shown.stops.has(farm) == today.stops.has(farm)
    }
  }
}
