// Where a side road starts.
import ./units { Distance }

// A mile on another road, which feeds this one. It's the side road's own mile 0.
pub data Corner { feeder_id: Text, miles: Distance }

// A corner as it's seen from its feeder, with the side road that starts there.
pub data Turnoff { key road_id: Text, name: Text, miles: Distance, is_waiting: Bool }
