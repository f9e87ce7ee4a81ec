// A length of new cable, with all that a manager's approval of it rests on.
import ./outlook { Outlook }
import ./units { Distance, Miles, Rate }

pub data Signup { key farm_id: Text, name: Text, miles: Distance, answer_id: Text }

// The rate is met over the whole distance, so the signups are all those from mile 0 to `to`.
pub data Stretch { from: Miles, to: Miles, rate: Rate, signups: List<Signup> }
  where from < to, signups.count(signup => signup.miles <= to) * 100 * 100 >= rate.units * to.units

// Returns what could be approved today, if the reach is past what's approved already.
pub fn next(outlook: Outlook) -> Stretch? {
  claim (result is none) == (outlook.reach <= outlook.approved_to)
  claim if result is some(found) {
    found.from == outlook.approved_to and found.to == outlook.reach
  }

  if outlook.reach <= outlook.approved_to { return none }
  signups = outlook.stops
    .filter(stop => stop.is_signed() and stop.miles <= outlook.reach)
    .map(stop => Signup {
      farm_id: stop.id,
      name: stop.name,
      miles: stop.miles,
      answer_id: stop.answer_id,
    })

  Stretch { from: outlook.approved_to, to: outlook.reach, rate: outlook.rate, signups }
}

pub fn Stretch.length(self) -> Miles { @to - @from }

// How many of the signups this stretch serves, leaving out those on earlier ones.
pub fn Stretch.new_households(self) -> Int { @signups.count(signup => signup.miles > @from) }
