// The rows of the signup book, as they're saved. A form shows the message that follows each
// `where`.
import unicode
import server/store
import ../share/units { Distance, Rate }

pub type Name = Text
  where not it.is_blank() and it.char_count() <= 100, "Enter a name of up to 100 characters."

pub type Place = Text where it.char_count() <= 120, "Keep this to 120 characters."

// `starts_at` says where the existing line ends, which is the road's mile 0.
pub data Road { name: Name, starts_at: Place, rate: Rate }

pub data RoadIndexes { name: store.Index<Text> }

pub RoadIndexes is store.Indexes<Text, Road> {
  fn add_keys(edit self, _id: Text, road: Road) { @name.add_unique(unicode.name_key(road.name)) }
}

// A road's id, and then the farm's.
pub type FarmKey = (Text, Text)

pub data Farm { name: Name, miles: Distance }

// A farm that was entered twice could be counted twice.
pub data FarmIndexes { identity: store.Index<(Text, Text, Int)> }

pub FarmIndexes is store.Indexes<FarmKey, Farm> {
  fn add_keys(edit self, key: FarmKey, farm: Farm) { @identity.add_unique(farm.identity(key.0)) }
}

pub fn Farm.identity(self, road_id: Str) -> (Text, Text, Int) {
  (road_id, unicode.name_key(@name), @miles.units)
}

pub type Phone = Text where it.char_count() <= 40, "Keep the phone number to 40 characters."

pub data Contact { address: Place, phone: Phone }
