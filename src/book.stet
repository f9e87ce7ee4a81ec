// The rows of the signup book, as they're saved. A form shows the message that follows each
// `where`.
import server/store
import ../share/answers { Answer, Outcome }
import ../share/corners { Corner }
import ../share/stretch { Stretch }
import ../share/units { Distance, Rate }
import ./names

pub type Name = Text
  where not it.is_blank() and it.char_count() <= 100, "Enter a name of up to 100 characters."

pub type Place = Text where it.char_count() <= 120, "Keep this to 120 characters."

// A road's mile 0 is its corner if it has one. Otherwise it's where the existing line ends, which
// `starts_at` puts in words.
pub data Road { name: Name, starts_at: Place, rate: Rate, corner: Corner? = none }

// A road's row as it's found from its feeder, with the mile of its corner there. share/corners.stet
// sets this beside the other ways to give a corner.
pub data SideRoad { id: Text, road: Road, miles: Distance }

// Neither `name` nor the farms' index is unique, since a store doesn't open with two rows on a
// unique key, and an earlier release may have saved look-alikes. `State.rules` keeps new ones out.
pub data RoadIndexes {
  name: store.Index<Text>,
  listing: store.Index<Text>,
  feeder: store.Index<Text>,
}

pub RoadIndexes is store.Indexes<Text, Road> {
  fn add_keys(edit self, _id: Text, road: Road) {
    @name.add(names.name_key(road.name))
    @listing.add(names.listing_key(road.name))
    if road.corner is some(corner) { @feeder.add(corner.feeder_id) }
  }
}

// A road's id, and then the farm's.
pub type FarmKey = (Text, Text)

// `answer_id` is the visit at which the answer last changed. It tells a household that backed out
// and signed again from one that never wavered.
pub data Farm { name: Name, miles: Distance, answer: Answer = :not_asked, answer_id: Text = "" }

// A farm that was entered twice could be counted twice.
pub data FarmIndexes { identity: store.Index<(Text, Text, Int)> }

pub FarmIndexes is store.Indexes<FarmKey, Farm> {
  fn add_keys(edit self, key: FarmKey, farm: Farm) { @identity.add(farm.identity(key.0)) }
}

pub fn Farm.identity(self, road_id: Str) -> (Text, Text, Int) {
  (road_id, names.name_key(@name), @miles.units)
}

pub type Phone = Text where it.char_count() <= 40, "Keep the phone number to 40 characters."

pub data Contact { address: Place, phone: Phone }

pub type Note = Text where it.char_count() <= 500, "Keep the note to 500 characters."

// A farm's key, and then the visit's id, which sorts after those of earlier visits.
pub type VisitKey = (Text, Text, Text)

pub data Visit { outcome: Outcome, note: Note, at: Moment }

pub type Reason = Text
  where not it.is_blank() and it.char_count() <= 500, "Say why, in up to 500 characters."

pub data Withdrawal { manager_id: Text, at: Moment, reason: Reason }

// A road's id, and then the approval's, which sorts after those of earlier approvals.
pub type ApprovalKey = (Text, Text)

// An approval keeps its own copy of the road's name and the signups, so it still says what was
// decided after those have changed.
pub data Approval {
  road_name: Text,
  stretch: Stretch,
  manager_id: Text,
  at: Moment,
  withdrawal: Withdrawal? = none,
}
