// A road from the existing line, with all the roads that it leads to. Each has its own signups and
// rate, and they're tied together only by whether the line gets to their corners.
import ./outlook { Outlook }
import ./units { Distance }

// A corner, with its feeder's position in the list of roads.
pub data Fork { feeder: Size, miles: Distance }

// `alone` is where the road would stand if it started at the existing line.
pub data Member { id: Text, name: Text, fork: Fork?, alone: Outlook }

// Returns where each road stands. A feeder has to be listed before its side roads.
pub fn outlooks(roads: [Member]) -> List<Outlook> {
  var settled = List<Outlook>()
  for road in roads { settled.push(outlook_of(road, settled)) }
  settled
}

fn outlook_of(road: Member, earlier: [Outlook]) -> Outlook {
  fork = road.fork else return road.alone
  feeder = earlier[fork.feeder]
  if fork.miles <= feeder.line_end() { return road.alone }
  road.alone.waiting_for(feeder.yeses_in_all_to(fork.miles))
}
