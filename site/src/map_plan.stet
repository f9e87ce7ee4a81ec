// Where things go in the drawing of a road. Distances are to scale, and no two farms overlap.
import ../../share/outlook { Outlook, Stop }
import ../../share/units { Hundredths, Miles }

// These are in the drawing's own units, which are about a pixel each.
const margin = 72
pub const frame_width = 1144  // how much can be seen at once, at a readable size
const width_per_farm = 32
const letter_width = 8
const row_height = 58
const flag_room = 62
const ruler_room = 34
pub const shoulder = 16  // from the middle of the road to its edge

const longest_label = 16

// Even rows are above the road and odd ones are below it, and higher ones are farther from it.
pub data Plot { stop: Stop, label: Text, x: Int, row: Int }

pub type Plan { pub readonly width: Int, length: Int, pub readonly plots: List<Plot> = [] }

pub fn Plan.new(outlook: Outlook) -> Plan {
  width = max(frame_width, outlook.stops.size * width_per_farm)
  var plan = Plan { width, length: drawn_length(outlook) }
  var row_ends = Map<Int, Int>()
  for i, stop in outlook.stops {
    (label, x) = (shortened(stop.name), plan.x(stop.miles))
    half_width = max(label.char_count() * letter_width, 44) / 2 + 4

    // Farms take turns at the two sides of the road, and move back from it if they need room.
    var tried = 0
    while (row_ends.get(tried ^ (i % 2)) else 0) > x - half_width { tried += 1 }
    row = tried ^ (i % 2)
    row_ends[row] = x + half_width
    plan.plots.push(Plot { stop, label, x, row })
  }

  plan
}

// How much of a road is drawn, in hundredths of a mile. It's a whole number of half miles.
pub fn drawn_length(outlook: Outlook) -> Int {
  last_farm = outlook.stops.last()?.miles.units else 1
  max(last_farm, outlook.line_end().units).ceil_div(50) * 50
}

pub fn Plan.x(self, point: Miles) -> Int { margin + point.units * (@width - 2 * margin) / @length }

pub fn Plan.road_y(self) -> Int { flag_room + @depth(side: 0) }
pub fn Plan.ruler_y(self) -> Int { @road_y() + @depth(side: 1) }
pub fn Plan.height(self) -> Int { @ruler_y() + ruler_room }

fn Plan.depth(self, side: Int) -> Int {
  farthest = @plots.filter(plot => plot.row % 2 == side).map(plot => plot.row / 2).max() else 0
  shoulder + 24 + (farthest + 1) * row_height
}

// The middle of a farm's house.
pub fn Plan.y(self, plot: Plot) -> Int {
  setback = shoulder + 30 + plot.row / 2 * row_height
  if plot.is_above() { @road_y() - setback } else { @road_y() + setback }
}

pub fn Plot.is_above(self) -> Bool { @row % 2 == 0 }

// A wider drawing has more of them, so that there are always some in the frame.
pub fn Plan.mileposts(self) -> List<Miles> {
  most = 10 * @width / frame_width
  step = [10, 25, 50, 100, 200, 500].first_where(gap => @length / gap <= most) else 1000
  List.filled_by(@length / step + 1, i => Miles(Hundredths.units(i * step)))
}

pub fn shortened(name: Str) -> Text {
  if name.char_count() <= longest_label { return name }
  "{name.first_bytes(longest_label - 1).trim()}…"
}
