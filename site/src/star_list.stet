// The undecided farms whose yes alone would carry the line farther.
import icons { Icon }
import ../../share/outlook { Outlook, Star }
import ../../src/roads { ShownRoad }
import ./wording

pub view StarList(road: ShownRoad, on.spot: Text) {
  <h2>"One yes away"</h2>
  if road.outlook.stars.is_empty() {
    <p class="muted">{why_none(road.outlook)}</p>
  } else {
    <ul class="list stars">
      for star in road.outlook.stars key star.stop.id {
        <li on.pointerenter={on.spot(star.stop.id)} on.focusin={on.spot(star.stop.id)}>
          <span class="star"><Icon name={icons.star}/></span>
          <div>
            <a href="/roads/{road.id}/farms/{star.stop.id}">{star.stop.name}</a>
            <small>{wording.star(road, star)}</small>
          </div>
          <strong class="number">"+{road.outlook.gain(star)} mi"</strong>
        </li>
      }
    </ul>
  }
}

fn why_none(outlook: Outlook) -> Str {
  if outlook.wait is not none {
    "No yes on this road moves the line while it's waiting."
  } else if outlook.stops.all(stop => stop.miles <= outlook.line_end()) {
    "The line already reaches the last farm."
  } else if outlook.stops.any(stop => stop.answer.is_undecided) {
    "No single yes would carry the line farther today."
  } else {
    "Every household has given its answer."
  }
}
