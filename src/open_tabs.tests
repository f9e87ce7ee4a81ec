// A tab stays on its release through a deploy, and is refused if a reply's fields have other names.
// So these fields are sent by the names that they first had.
import server/scenarios
import ./helpers/fixtures { oak_and_mill }
import ./helpers/users { signed_in }
import ./main { play }
import ./roads
import ./visits

with scenarios

test "a field that was renamed in the code is still sent by its first name" {
  play(() => {
    (oak, _) = oak_and_mill(signed_in("manager"))
    history = oak.manager.post_call(Server.visits.history(oak.id, oak.farm_id("Ott")))
    expect history.contains(`"standing":{`)
    road = oak.manager.post_call(Server.roads.one(oak.id))
    expect road.contains(`"turnoffs":[{`) and road.contains(`"openings":[{`)
  })
}
