// A road drawn from top to bottom, in the order that a canvasser drives it. On a phone, this takes
// the place of the drawing and the table, which both need a wide screen.
import icons { Icon }
import ../../share/outlook { Outlook, Stop }
import ../../src/roads { ShownRoad }
import ./road_map { House }
import ./wording

type Lead = approved | reached | possible | bare

pub view RoadWalk(road: ShownRoad) {
  <ol class="walk">
    for stop in road.outlook.stops {
      is_opening = road.outlook.opening_for(stop.id) is not none
      <li class.opening={is_opening}>
        <i class="lead {lead_to(stop, road.outlook).name}"></i>
        <a href="/roads/{road.id}/farms/{stop.id}">
          <svg class="home" viewBox="-16 -16 32 32" role="img" aria-label={stop.answer.label}>
            <House answer={stop.answer}/>
          </svg>
          <div>
            <strong>{stop.name}</strong>
            <small class="muted">{wording.prospect(road.outlook.prospect(stop))}</small>
          </div>
          if is_opening { <span class="star"><Icon name={icons.star}/></span> }
          <span class="number muted">"{stop.miles} mi"</span>
        </a>
      </li>
    }
  </ol>
}

// The kind of cable that leads to a farm from the one before it.
fn lead_to(stop: Stop, outlook: Outlook) -> Lead {
  if stop.miles <= outlook.approved_to { return :approved }
  if stop.miles <= outlook.reach { return :reached }
  if outlook.openings.any(opening => stop.miles <= opening.reach) { :possible } else { :bare }
}
