// Moving all of a road's farms and corners by the same distance.
import ./corners { ShownSideRoad }
import ./outlook { Stop }
import ./units { Distance, Hundredths }

pub table Direction | label: Str {
  add               | "Add"
  subtract          | "Subtract"
}

pub type Amount = Hundredths where 0.01 <= it <= 99.99, "Enter from 0.01 to 99.99 miles."

pub data Shift { direction: Direction, miles: Amount }

// The mile of each farm on a road, by its id, and of each corner, by its side road's. It has no
// names or answers, since a change to those doesn't stop a shift.
pub data Positions { farms: Map<Text, Distance>, corners: Map<Text, Distance> }

pub fn Positions.new(stops: [Stop], side_roads: [ShownSideRoad]) -> Positions {
  Positions {
    farms: Map.of(stops, stop => (stop.id, stop.miles)),
    corners: Map.of(side_roads, side => (side.road_id, side.miles)),
  }
}

pub fn Positions.is_empty(self) -> Bool { @farms.is_empty() and @corners.is_empty() }

// Returns where a point would end up, which may be off the road.
pub fn Shift.applied_to(self, point: Distance) -> Hundredths {
  match @direction {
    :add => point + @miles
    :subtract => point - @miles
  }
}
