// How figures are put into words, so that every screen says them alike.
import locale
import ../../share/outlook { Opening, Outlook, Prospect }
import ../../share/reach
import ../../share/stretch { Stretch }
import ../../share/units { Rate }
import ../../share/withdrawals { ShownWithdrawal }
import ../../src/roads { RoadDetails }

pub fn rate(needed: Rate) -> Text {
  noun = if needed == 1 { "signup" } else { "signups" }
  "{locale.number(F64(needed))} {noun} a mile"
}

pub fn prospect(of_farm: Prospect) -> Text {
  match of_farm {
    :approved => "Approved to build"
    :within_reach => "Within reach"
    :short_by(count) => "{count.with_noun("signup", "signups")} short"
    :too_few_undecided => "Too few undecided farms"
    :would_carry_to(miles) => "A yes reaches mile {miles}"
    :passed_by => "The line would pass it"
    :out_of_reach => "Beyond reach"
  }
}

pub fn terms(road: RoadDetails) -> Text {
  start: Text = if road.starts_at.is_blank() { "the existing line" } else { road.starts_at }
  "Needs {rate(road.rate)}, counted from {start}"
}

pub fn opening(outlook: Outlook, chance: Opening) -> Text {
  carries = "A yes carries the line to mile {chance.reach}"
  names = outlook.neighbors(chance).map(stop => stop.name)
  if names.is_empty() { return "{carries}." }
  "{carries}, and brings fiber to {locale.list(names)}."
}

pub fn span(cable: Stretch) -> Text { "Mile {cable.from} to {cable.to}" }

pub fn justification(cable: Stretch) -> Text {
  needed = reach.signups_needed(cable.rate, cable.to).with_noun("signup", "signups")
  "At {rate(cable.rate)}, reaching mile {cable.to} takes {needed}, and it has {cable.signups.size}."
}

pub fn withdrawal(made: ShownWithdrawal) -> Text {
  "Withdrawn by {made.manager} on {locale.moment_date(made.at)}: {made.reason}"
}
