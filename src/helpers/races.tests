// Calls that reach the server at the same time. A client's `new_call` makes one without sending it.
import tasks
import server/scenarios { Call, Reply }

// Returns each call's reply. The whole test is run again for each order of events that's tried.
pub fn race(racing: [Call]) -> List<Reply> {
  simulate(only: [], () => tasks.map_index(racing.size, i => racing[i].send()))
}

pub fn successes(replies: [Reply]) -> Int { replies.count(reply => reply.status() == 200) }
