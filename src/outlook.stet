// Where one road stands today. Every screen draws from this, so they can't disagree.
import ../share/answers { Answer }
import ../share/units { Distance, Miles, Rate }
import ./book { Farm }
import ./reach

pub data Stop { key id: Text, name: Text, miles: Distance, answer: Answer }

// The stops are the road's farms, nearest first.
pub data Outlook { rate: Rate, stops: List<Stop>, reach: Miles }

// What today's signups mean for one farm.
pub type Prospect =
  | within_reach
  | short_by(Int)  // It has signed, but needs this many more signups between it and mile 0.
  | passed_by      // It hasn't signed, but the cable would go past its gate.
  | out_of_reach

pub fn Outlook.new(rate: Rate, farms: [(Text, Farm)]) -> Outlook {
  var stops =
    farms.map(((id, farm)) => Stop { id, name: farm.name, miles: farm.miles, answer: farm.answer })
  stops.sort_by(stop => stop.miles)
  Outlook { rate, reach: reach.farthest(signed_distances(stops), rate), stops }
}

pub fn Outlook.prospect(self, stop: Stop) -> Prospect {
  is_signed = stop.answer == :signed
  if stop.miles <= @reach {
    return if is_signed { :within_reach } else { :passed_by }
  }

  if not is_signed { return :out_of_reach }

  signups = @stops.count(other => other.answer == :signed and other.miles <= stop.miles)
  :short_by(reach.signups_needed(@rate, stop.miles) - signups)
}

fn signed_distances(stops: [Stop]) -> List<Distance> {
  stops.filter(stop => stop.answer == :signed).map(stop => stop.miles)
}
