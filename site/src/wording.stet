// How figures are put into words, so that every screen says them alike.
import locale
import ../../share/units { Rate }
import ../../src/outlook { Prospect }
import ../../src/roads { RoadDetails }

pub fn rate(needed: Rate) -> Text {
  noun = if needed == 1 { "signup" } else { "signups" }
  "{locale.number(F64(needed))} {noun} a mile"
}

pub fn prospect(of_farm: Prospect) -> Text {
  match of_farm {
    :within_reach => "Within reach"
    :short_by(count) => "{count.with_noun("signup", "signups")} short"
    :passed_by => "The line would pass it"
    :out_of_reach => "Beyond reach"
  }
}

pub fn terms(road: RoadDetails) -> Text {
  start: Text = if road.starts_at.is_blank() { "the existing line" } else { road.starts_at }
  "Needs {rate(road.rate)}, counted from {start}"
}
