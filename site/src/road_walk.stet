// A road drawn from top to bottom, in the order that a canvasser drives it. On a phone, this takes
// the place of the drawing and the table, which both need a wide screen.
import icons { Icon }
import ../../share/corners { ShownSideRoad }
import ../../share/outlook { Outlook, Stop }
import ../../share/units { Distance }
import ../../src/roads { ShownRoad }
import ./map_plan
import ./road_map { House }
import ./wording

type Lead = approved | reached | possible | bare

pub view RoadWalk(road: ShownRoad) {
  <ol class="walk">
    for landmark in map_plan.landmarks(road.outlook, road.side_roads) key landmark.id() {
      is_starred = road.outlook.star_for(landmark.id()) is not none
      <li class.starred={is_starred} class.corner={landmark is :side_road(_)}>
        <i class="lead {lead_to(landmark.miles(), road.outlook).name}"></i>
        match landmark {
          :farm(stop) => <FarmLink road={road} stop={stop} is_starred={is_starred}/>
          :side_road(side) => <SideRoadLink side={side}/>
        }
      </li>
    }
  </ol>
}

view FarmLink(road: ShownRoad, stop: Stop, is_starred: Bool) {
  <a href="/roads/{road.id}/farms/{stop.id}">
    <svg class="home" viewBox="-16 -16 32 32" role="img" aria-label={stop.answer.label}>
      <House answer={stop.answer}/>
    </svg>
    <div>
      <strong>{stop.name}</strong>
      <small class="muted">{wording.prospect(road.outlook.prospect(stop))}</small>
    </div>
    if is_starred { <span class="star"><Icon name={icons.star}/></span> }
    <span class="number muted">"{stop.miles} mi"</span>
  </a>
}

view SideRoadLink(side: ShownSideRoad) {
  <a href="/roads/{side.road_id}">
    <span class="home" role="img" aria-label="Side road"><Icon name={icons.signpost}/></span>
    <div><strong>{side.name}</strong><small class="muted">{wording.wait_status(side)}</small></div>
    <span class="number muted">"{side.miles} mi"</span>
  </a>
}

// The kind of cable that leads to a farm or a corner from the one before it.
fn lead_to(point: Distance, outlook: Outlook) -> Lead {
  if point <= outlook.approved_to { return :approved }
  if point <= outlook.reach { return :reached }
  if outlook.stars.any(star => point <= star.reach) { :possible } else { :bare }
}
