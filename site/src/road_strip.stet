// A small drawing of a road, with a dot for each farm.
import ../../share/outlook { Outlook }
import ../../share/units { Miles }
import ./map_plan

pub view RoadStrip(outlook: Outlook) {
  live length = map_plan.drawn_length(outlook)
  live best = outlook.stars.first()?.reach else 0

  // Each cable starts at mile 0, and lies over the one before it.
  <div class="strip" role="img" aria-label="Today's signups reach mile {outlook.reach}">
    <i class="cable possible" style.width="{percent(@best, @length)}%"></i>
    <i class="cable reached" style.width="{percent(outlook.reach, @length)}%"></i>
    <i class="cable approved" style.width="{percent(outlook.approved_to, @length)}%"></i>
    for stop in outlook.stops {
      <b
        class="dot {stop.answer.name}"
        class.starred={outlook.star_for(stop.id) is not none}
        style.left="{percent(stop.miles, @length)}%"
      ></b>
    }
  </div>
}

pub view StripLegend() {
  <p class="legend">
    <span><i class="swatch approved"></i>"Approved"</span>
    <span><i class="swatch reached"></i>"Within reach"</span>
    <span><i class="swatch possible"></i>"With one more yes"</span>
    <span><b class="dot signed"></b>"Signed up"</span>
    <span><b class="dot starred"></b>"One yes away"</span>
    <span><b class="dot"></b>"Undecided"</span>
    <span><b class="dot declined"></b>"Said no"</span>
  </p>
}

fn percent(point: Miles, length: Int) -> F64 { F64(point.units * 100) / F64(length) }
