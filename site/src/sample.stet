// Made-up roads, for a manager who wants to try the book before entering real ones.
import calls { Seen }
import widgets/toasts
import ../../share/answers { Outcome }
import ../../share/corners { Corner }
import ../../share/units { Distance }
import ../../src/farms { FarmDetails }
import ../../src/roads { RoadDetails }
import ../../src/visits { CurrentAnswer }

// Each farm has a name, a distance, and what came of a visit, if there has been one. A side road
// has the name of an earlier road, and the mile of its corner there.
data SampleRoad {
  road: RoadDetails,
  branches_at: (Text, Distance)? = none,
  households: List<(Text, Distance, Outcome?)>,
}

const sample_roads: List<SampleRoad> = [
  SampleRoad {
    road: RoadDetails { name: "Prairie Creek Road", starts_at: "the Lutheran church", rate: 3 },
    households: [
      ("Hansen", 0.2, :signed), ("Novak", 0.45, :signed), ("Brandt", 0.7, :declined),
      ("Van Wyk", 0.95, :signed), ("Olson", 1.3, :signed), ("Schroeder", 1.6, :thinking),
      ("Yoder", 1.95, :signed), ("Ramirez", 2.1, :signed), ("Lindqvist", 2.3, :nobody_home),
      ("Dvorak", 2.6, :signed), ("McAllister", 2.9, :declined), ("Petersen", 3.25, none),
      ("Kuehl", 3.6, :signed), ("De Boer", 3.85, :thinking),
    ],
  },
  SampleRoad {
    road: RoadDetails { name: "Old Creamery Road", starts_at: "the grain elevator", rate: 2.5 },
    households: [
      ("Jorgensen", 0.3, :signed), ("Meyer", 0.55, :signed), ("Tran", 0.55, :signed),
      ("Huber", 1.1, :thinking), ("Stoltzfus", 1.5, :signed), ("Larsen", 1.9, :signed),
      ("O'Brien", 2.35, none), ("Vogel", 2.95, :declined),
    ],
  },
  SampleRoad {
    road: RoadDetails { name: "Windmill Ridge Road", starts_at: "the county blacktop", rate: 3 },
    households: [
      ("Fischer", 0.8, :thinking), ("Nyquist", 1.15, :signed), ("Bauer", 1.25, none),
      ("Kessler", 1.3, :signed), ("Sorensen", 2.2, none),
    ],
  },
  SampleRoad {
    road: RoadDetails { name: "Schoolhouse Lane", rate: 2.5 },
    branches_at: ("Prairie Creek Road", 2.45),
    households: [
      ("Amundsen", 0.35, :signed), ("Pohl", 0.75, :signed), ("Garcia", 1.05, :thinking),
      ("Wendt", 1.5, :signed),
    ],
  },
]

// They go in by the calls that a person would make, so the server needs no way around its rules.
pub action load() {
  skip if running

  var ids = Map<Text, Text>()
  for sample in sample_roads {
    corner = sample.branches_at.map(((feeder, miles)) => {
      Corner { feeder_id: ids.get(feeder) else panic("a feeder is listed first"), miles }
    })

    ids[sample.road.name] = await enter(sample, corner)
  }

  toasts.show("The sample roads are in the book.", kind: :success)
}

// Returns the road's id.
fn enter(sample: SampleRoad, corner: Corner?) -> Text {
  road_id = await Server.roads.add(RoadDetails { ..sample.road, corner })
  for (name, miles, visited) in sample.households {
    farm_id = await Server.farms.add(road_id, details_for(name, miles, sample.road))
    outcome = visited else continue
    unasked = CurrentAnswer { road_id, farm_id, answer: :not_asked, answer_id: "" }

    // allow(unchecked-edit): The farm has only just been added, so there's nothing to have read.
    await Server.visits.record(Seen.of(unasked), outcome, note_for(outcome))
  }

  road_id
}

// Numbers from 555-0100 to 555-0199 are kept for fiction.
fn details_for(name: Str, miles: Distance, road: RoadDetails) -> FarmDetails {
  address = "{1000 + miles.units} {road.name}"
  FarmDetails { name, miles, address, phone: "641-555-01{(miles.units % 97).zero_pad(2)}" }
}

table note_for(outcome: Outcome) -> Str {
  :thinking    => "Wants to talk it over with the family first."
  :nobody_home => "Left a flyer. Try after evening chores."
  else         => ""
}
