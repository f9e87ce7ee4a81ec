// Where things go in the drawing of a road. Distances are to scale, and no two farms or signs
// overlap.
import ../../share/corners { ShownSideRoad }
import ../../share/outlook { Outlook, Stop }
import ../../share/units { Distance, Hundredths, Miles }

// These are in the drawing's own units, which are about a pixel each.
const margin = 72
pub const frame_width = 1144  // how much can be seen at once, at a readable size
const width_per_farm = 32
const letter_width = 8
const row_height = 58
const flag_room = 62
const ruler_room = 34
pub const shoulder = 16  // from the middle of the road to its edge

const longest_label = 16

// What someone passes on the way down a road.
pub type Landmark = farm(Stop) | side_road(ShownSideRoad)

pub fn Landmark.id(self) -> Str {
  match self {
    :farm(stop) => stop.id
    :side_road(side) => side.road_id
  }
}

pub fn Landmark.miles(self) -> Distance {
  match self {
    :farm(stop) => stop.miles
    :side_road(side) => side.miles
  }
}

// Returns them nearest first.
pub fn landmarks(outlook: Outlook, side_roads: [ShownSideRoad]) -> List<Landmark> {
  all = outlook.stops.map(stop => Landmark.farm(stop))
    + side_roads.map(side => Landmark.side_road(side))
  all.sorted_by(landmark => landmark.miles())
}

// Even rows are above the road and odd ones are below it, and higher ones are farther from it.
// `left` and `right` are the edges of the room that it takes in its row.
pub data Plot { landmark: Landmark, label: Text, x: Int, left: Int, right: Int, row: Int }

pub type Plan { pub readonly width: Int, length: Int, pub readonly plots: List<Plot> = [] }

pub fn Plan.new(outlook: Outlook, side_roads: [ShownSideRoad] = []) -> Plan {
  drawn = landmarks(outlook, side_roads)
  width = max(frame_width, drawn.size * width_per_farm)
  var plan = Plan { width, length: drawn_length(outlook, side_roads) }
  var row_ends = Map<Int, Int>()
  for i, landmark in drawn {
    (label, least_width): (Text, Int) = match landmark {
      :farm(stop) => (shortened(stop.name), 44)
      :side_road(side) => (side.name, 88)
    }

    // A sign has its road's whole name, so near an end it may have to slide inward.
    x = plan.x(landmark.miles())
    half_width = max(label.char_count() * letter_width, least_width) / 2 + 4
    middle = x.clamp(half_width, width - half_width)
    (left, right) = (middle - half_width, middle + half_width)

    // Farms take turns at the two sides of the road, and move back from it if they need room.
    var tried = 0
    while (row_ends.get(tried ^ (i % 2)) else 0) > left { tried += 1 }
    row = tried ^ (i % 2)
    row_ends[row] = right
    plan.plots.push(Plot { landmark, label, x, left, right, row })
  }

  plan
}

// How much of a road is drawn, in hundredths of a mile. It's a whole number of half miles.
pub fn drawn_length(outlook: Outlook, side_roads: [ShownSideRoad] = []) -> Int {
  last_farm = outlook.stops.last()?.miles.units else 1
  last_corner = side_roads.last()?.miles.units else 1
  max(max(last_farm, last_corner), outlook.line_end().units).ceil_div(50) * 50
}

pub fn Plan.x(self, point: Miles) -> Int { margin + point.units * (@width - 2 * margin) / @length }

pub fn Plan.road_y(self) -> Int { flag_room + @depth(side: 0) }
pub fn Plan.ruler_y(self) -> Int { @road_y() + @depth(side: 1) }
pub fn Plan.height(self) -> Int { @ruler_y() + ruler_room }

fn Plan.depth(self, side: Int) -> Int {
  farthest = @plots.filter(plot => plot.row % 2 == side).map(plot => plot.row / 2).max() else 0
  shoulder + 24 + (farthest + 1) * row_height
}

// The middle of a farm's house.
pub fn Plan.y(self, plot: Plot) -> Int {
  setback = shoulder + 30 + plot.row / 2 * row_height
  if plot.is_above() { @road_y() - setback } else { @road_y() + setback }
}

pub fn Plot.is_above(self) -> Bool { @row % 2 == 0 }

// A wider drawing has more of them, so that there are always some in the frame.
pub fn Plan.mileposts(self) -> List<Miles> {
  most = 10 * @width / frame_width
  step = [10, 25, 50, 100, 200, 500].first_where(gap => @length / gap <= most) else 1000
  List.filled_by(@length / step + 1, i => Miles(Hundredths.units(i * step)))
}

pub fn shortened(name: Str, longest: Int = longest_label) -> Text {
  if name.char_count() <= longest { return name }
  "{name.first_bytes(longest - 1).trim()}…"
}
