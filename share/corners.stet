// Where a side road starts.
import ./units { Distance }

// A mile on another road, which feeds this one. It's the side road's own mile 0.
pub data Corner { feeder_id: Text, miles: Distance }
