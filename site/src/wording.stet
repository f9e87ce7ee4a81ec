// How figures are put into words, so that every screen says them alike.
import locale
import ../../share/corners { ShownFeeder, ShownSideRoad }
import ../../share/outlook { Branch, Prospect, Star }
import ../../share/reach
import ../../share/stretch { Stretch }
import ../../share/units { Rate }
import ../../share/withdrawals { ShownWithdrawal }
import ../../src/roads { ShownRoad }

pub fn rate(needed: Rate) -> Text {
  noun = if needed == 1 { "signup" } else { "signups" }
  "{locale.number(F64(needed))} {noun} a mile"
}

pub fn prospect(of_farm: Prospect) -> Text {
  match of_farm {
    :approved => "Approved to build"
    :within_reach => "Within reach"
    :short_by(count) => "{count.with_noun("signup", "signups")} short"
    :too_few_undecided => "Too few undecided farms"
    :would_carry_to(miles) => "A yes reaches mile {miles}"
    :passed_by => "The line would pass it"
    :out_of_reach => "Beyond reach"
  }
}

pub fn terms(road: ShownRoad) -> Text {
  "Needs {rate(road.details.rate)}, counted from {start(road)}"
}

fn start(road: ShownRoad) -> Text {
  if road.feeder is some(feeder) { return corner(feeder) }
  if road.details.starts_at.is_blank() { "the existing line" } else { road.details.starts_at }
}

pub fn origin(road: ShownRoad) -> Text {
  if road.feeder is none { "the existing line" } else { "the corner" }
}

pub fn corner(feeder: ShownFeeder) -> Text { "mile {feeder.miles} of {feeder.name}" }

pub fn wait_status(side: ShownSideRoad) -> Str {
  if side.is_waiting { "Waiting" } else { "Not waiting" }
}

pub fn star(road: ShownRoad, starred: Star) -> Text {
  opened = road.outlook.opened_by(starred)
  names =
    neighbors(road.details.name, road.outlook.neighbors(starred).map(stop => stop.name), opened)
  var words = "A yes carries the line to mile {starred.reach}"
  words.add(if names.is_empty() { "." } else { ", and brings fiber to {names}." })
  if not opened.is_empty() {
    side_roads = locale.list(opened.map(branch => branch.road_name))
    words.add(" It opens {side_roads}, and adds {road.outlook.gain(starred)} mi in all.")
  }

  words
}

// `own` are on the starred farm's road, which goes without saying if its yes opens no other.
pub fn neighbors(road_name: Str, own: [Text], opened: [Branch]) -> Text {
  if opened.is_empty() { return locale.list(own) }
  var by_road = List<Text>()
  if not own.is_empty() { by_road.push("{locale.list(own)} on {road_name}") }
  for branch in opened {
    if branch.households.is_empty() { continue }
    by_road.push("{locale.list(branch.households)} on {branch.road_name}")
  }

  by_road.join("; ")
}

pub fn span(cable: Stretch) -> Text { "Mile {cable.from} to {cable.to}" }

pub fn justification(cable: Stretch) -> Text {
  needed = reach.signups_needed(cable.rate, cable.to).with_noun("signup", "signups")
  "At {rate(cable.rate)}, reaching mile {cable.to} takes {needed}, and it has {cable.signups.size}."
}

pub fn withdrawal(made: ShownWithdrawal) -> Text {
  "Withdrawn by {made.manager} on {locale.moment_date(made.at)}: {made.reason}"
}
