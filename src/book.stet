// The rows of the signup book, as they're saved. A form shows the message that follows each
// `where`.
import unicode
import server/store
import ../share/units { Rate }

pub type Name = Text
  where not it.is_blank() and it.char_count() <= 100, "Enter a name of up to 100 characters."

pub type Place = Text where it.char_count() <= 120, "Keep this to 120 characters."

// `starts_at` says where the existing line ends, which is the road's mile 0.
pub data Road { name: Name, starts_at: Place, rate: Rate }

pub data RoadIndexes { name: store.Index<Text> }

pub RoadIndexes is store.Indexes<Text, Road> {
  fn add_keys(edit self, _id: Text, road: Road) { @name.add_unique(unicode.name_key(road.name)) }
}
