// The drawing of a road, with its farms and its cable.
import locale
import router
import extra/zoomable { Zoom, Zoomable }
import ../../share/answers { Answer }
import ../../share/corners { ShownSideRoad }
import ../../share/outlook { Outlook, Star, Stop }
import ../../share/units { Miles }
import ../../src/roads { ShownRoad }
import ./map_plan { Plan, Plot, frame_width, shoulder }
import ./wording

// `spotlight` is the star whose yes is being previewed. `on.spot` asks for another, by farm id.
pub view RoadMap(road: ShownRoad, spotlight: Star?, on.spot: Text) {
  var tabbed_to: Miles? = none
  live plan = Plan(road.outlook, road.side_roads)
  live neighbors = spotlight.map(star => road.outlook.neighbors(star)) else []

  fn open(farm_id: Str) { router.push("/roads/{road.id}/farms/{farm_id}") }

  <figure class="road-map">
    <Frame
      label="Drawing of {road.details.name}"
      plan={@plan}
      line_end={road.outlook.line_end()}
      tabbed_to={@tabbed_to}
    >
      <svg viewBox="0 0 {@plan.width} {@plan.height()}" width={@plan.width}>
        <Countryside plan={@plan} feeder_name={road.feeder?.name}/>
        <Cables plan={@plan} outlook={road.outlook} spotlight={spotlight}/>
        if road.feeder is none { <ExistingLine plan={@plan}/> }
        for plot in @plan.plots key plot.landmark.id() {
          match plot.landmark {
            :side_road(side) => <Sign
              plan={@plan}
              plot={plot}
              side={side}
              on.tabbed={@tabbed_to = side.miles}
            />
            :farm(stop) => {
              is_starred = road.outlook.star_for(stop.id) is not none
              <g
                role="link"
                tabindex="0"
                class="farm {stop.answer.name}"
                class.starred={is_starred}
                class.spotlit={spotlight?.stop.id == stop.id}
                class.neighbor={@neighbors.has(stop)}
                transform="translate({plot.x} {@plan.y(plot)})"
                on.pointerenter={if is_starred { on.spot(stop.id) }}
                on.click={open(stop.id)}
                on.keydown.enter={open(stop.id)}
                on.keyup={if event.key == "Tab" { @tabbed_to = stop.miles }}
              >
                <Farmstead plot={plot} stop={stop} is_starred={is_starred}/>
              </g>
            }
          }
        }
      </svg>
    </Frame>
    <Legend/>
  </figure>
}

// The drawing opens at a readable size, round the end of the line. The frame is as tall as the
// drawing is at that size, so a crowded road is cut off only at the sides.
view Frame(label: Str, plan: Plan, line_end: Miles, tabbed_to: Miles?, children: view()) {
  var zoom = readable_zoom(plan, line_end)
  var offered = readable_zoom(plan, line_end)

  // Adding or removing farms changes the drawing's width, and so the scale that can be read. But a
  // view that someone has chosen is left alone.
  task stay_readable {
    restart on plan.width

    readable = readable_zoom(plan, line_end)
    if @zoom == @offered { @zoom = readable }
    @offered = readable
  }

  task follow_keyboard {
    restart on tabbed_to

    if tabbed_to is some(point) { @zoom = centered(plan, point, @zoom.scale, @zoom.y) }
  }

  <div style.aspect-ratio="{frame_width} / {plan.height()}">
    <Zoomable label={label} zoom={edit @zoom} most={max(4.0, F64(plan.width) / 400.0)} fills={true}>
      children()
    </Zoomable>
  </div>
}

fn readable_zoom(plan: Plan, line_end: Miles) -> Zoom {
  centered(plan, line_end, scale: F64(plan.width) / F64(frame_width), y: 0.5)
}

// Puts a point as near to the middle of the frame as the ends of the drawing allow.
fn centered(plan: Plan, point: Miles, scale: F64, y: F64) -> Zoom {
  half_frame = 0.5 / scale
  x = F64(plan.x(point)) / F64(plan.width)
  Zoom(scale, x.clamp(half_frame, 1.0 - half_frame), y)
}

view Countryside(plan: Plan, feeder_name: Str?) {
  live start = map_plan.shortened(feeder_name else "Existing line", longest: 20)

  <rect class="field" width={plan.width} height={plan.ruler_y()}/>
  for i, post in plan.mileposts() key i {
    if i % 2 == 0 and plan.mileposts().get(i + 1) is some(next) {
      <rect
        class="field ripe"
        x={plan.x(post)}
        width={plan.x(next) - plan.x(post)}
        height={plan.ruler_y()}
      />
    }
    <line
      class="tick"
      x1={plan.x(post)}
      x2={plan.x(post)}
      y1={plan.ruler_y()}
      y2={plan.ruler_y() + 6}
    />
    <text class="milepost" x={plan.x(post)} y={plan.ruler_y() + 22}>
      if i == 0 { "{@start}" } else { "{locale.number(F64(post))} mi" }
    </text>
  }
  for plot in plan.plots key plot.landmark.id() {
    <line
      class="lane"
      class.side-road={plot.landmark is :side_road(_)}
      x1={plot.x}
      x2={plot.x}
      y1={plan.road_y()}
      y2={plan.y(plot)}
    />
  }
  if feeder_name is not none {
    <rect class="gravel" x={plan.x(0) - shoulder} width={2 * shoulder} height={plan.ruler_y()}/>
  }
  <rect class="gravel" y={plan.road_y() - shoulder} width={plan.width} height={2 * shoulder}/>
  for offset in [-11, -6, 7, 12] {
    <line
      class="stones"
      x1={offset * 3}
      x2={plan.width}
      y1={plan.road_y() + offset}
      y2={plan.road_y() + offset}
    />
  }
}

view Cables(plan: Plan, outlook: Outlook, spotlight: Star?) {
  if spotlight is some(star) {
    <g class="possible">
      <Cable plan={plan} from={outlook.line_end()} to={star.reach}/>
      <Flag
        plan={plan}
        at={star.reach}
        y={20}
        words="If {map_plan.shortened(star.stop.name)} signs: mile {star.reach}"
      />
    </g>
  }
  <g class="reached">
    <Cable plan={plan} from={outlook.approved_to} to={outlook.reach}/>
    <Flag plan={plan} at={outlook.reach} y={46} words="Reach today: mile {outlook.reach}"/>
  </g>
  <g class="approved"><Cable plan={plan} from={0} to={outlook.approved_to}/></g>
}

view ExistingLine(plan: Plan) {
  <g class="existing">
    <line class="cable" x2={plan.x(0)} y1={plan.road_y()} y2={plan.road_y()}/>
    <rect x={plan.x(0) - 12} y={plan.road_y() - 11} width="14" height="22" rx="3"/>
  </g>
}

view Cable(plan: Plan, from: Miles, to: Miles) {
  if from < to {
    <line class="cable" x1={plan.x(from)} x2={plan.x(to)} y1={plan.road_y()} y2={plan.road_y()}/>
  }
}

// A flag flies to the left of its pole, unless there's no room for it there.
view Flag(plan: Plan, at: Miles, y: Int, words: Str) {
  live x = plan.x(at)
  live width = words.char_count() * 7 + 20
  live left = if @x > @width { @x - @width } else { @x }

  <line class="pole" x1={@x} x2={@x} y1={y - 11} y2={plan.road_y()}/>
  <rect x={@left} y={y - 11} width={@width} height="22" rx="3"/>
  <text class="flag" x={@left + @width / 2} y={y + 4}>{words}</text>
}

view Sign(plan: Plan, plot: Plot, side: ShownSideRoad, on.tabbed) {
  live middle = (plot.left + plot.right) / 2

  // to clear the names in the next row
  live y = plan.y(plot) + if plot.is_above() { -8 } else { 8 }

  fn open() { router.push("/roads/{side.road_id}") }

  <g
    role="link"
    tabindex="0"
    class="corner"
    class.waiting={side.is_waiting}
    on.click={open()}
    on.keydown.enter={open()}
    on.keyup={if event.key == "Tab" { on.tabbed() }}
  >
    <title>"{side.name}, mile {side.miles}: {wording.wait_status(side)}"</title>
    <rect x={plot.left + 1} y={@y - 19} width={plot.right - plot.left - 2} height="38" rx="4"/>
    <text class="name" x={@middle} y={@y - 3}>{plot.label}</text>
    <text x={@middle} y={@y + 13}>{wording.wait_status(side)}</text>
  </g>
}

view Farmstead(plot: Plot, stop: Stop, is_starred: Bool) {
  <title>"{stop.name}, mile {stop.miles}: {stop.answer.label}"</title>
  <circle class="halo" r="21"/>
  <House answer={stop.answer}/>
  if is_starred {
    <path
      class="spark"
      d="M16 -25 l2.9 5.9 6.5 .9 -4.7 4.6 1.1 6.5 -5.8 -3.1 -5.8 3.1 1.1 -6.5 -4.7 -4.6 6.5 -.9z"
    />
  }
  <text y={if plot.is_above() { -27 } else { 36 }}>
    {plot.label}
  </text>
}

// Each answer has a mark as well as a color.
pub view House(answer: Answer) {
  <g class="house {answer.name}">
    <path class="walls" d="M0 -14 L15 -2 H11 V12 H-11 V-2 H-15 Z"/>
    match answer {
      :signed => <path class="mark" d="M-5 3 l3.5 3.5 6.5 -8"/>
      :declined => <path class="mark" d="M-4 -1 l8 8 M4 -1 l-8 8"/>
      :thinking => <path class="mark" d="M-3 -2 a3 3 0 1 1 4 3 l-1 2 M0 7.5 v.1"/>
      :not_asked => {}
    }
  </g>
}

view Legend() {
  <figcaption class="legend">
    for answer in Answer.all {
      <span>
        <svg viewBox="-16 -16 32 32" aria-hidden="true"><House answer={answer}/></svg>{answer.label}
      </span>
    }
    <span><i class="ring starred"></i>"One yes away"</span>
    <span><i class="ring"></i>"Neighbor who'd benefit"</span>
    <span><i class="swatch approved"></i>"Approved"</span>
    <span><i class="swatch reached"></i>"Within reach"</span>
  </figcaption>
}
