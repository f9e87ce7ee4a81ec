// The first screen, which has every road at a glance.
import icons { Icon }
import ../../src/account
import ../../src/roads
import ./layout { Shell }
import ./road_forms { NewRoadDialog }
import ./sample
import ./wording

view RoadsScreen() at "/" in Shell {
  live all_roads = await Server.roads.list()
  live is_manager = await Server.account.is_manager()
  var is_adding = false

  <main class="flow">
    <header>
      <hgroup>
        <h1>"Roads"</h1>
        <p>"How far today's signups carry the fiber down each one."</p>
      </hgroup>
      if @is_manager {
        <button class="primary" on.click={@is_adding = true}>
          <Icon name={icons.plus}/>"Add a road"
        </button>
      }
    </header>
    if @all_roads.is_empty() {
      <EmptyBook is_manager={@is_manager}/>
    } else {
      <ul class="road-cards">
        for road in @all_roads {
          <li class="card">
            <h2><a href="/roads/{road.id}">{road.details.name}</a></h2>
            <p>"Needs {wording.rate(road.details.rate)}"</p>
          </li>
        }
      </ul>
    }
  </main>
  if @is_adding { <NewRoadDialog on.close={@is_adding = false}/> }
}

view EmptyBook(is_manager: Bool) {
  <div class="empty">
    <Icon name={icons.route}/>
    <h2>"The book has no roads yet"</h2>
    if is_manager {
      <p>"Add a road and its farms, and then invite your canvassers."</p>
      <button on.click={sample.load()}>"Try it with sample roads"</button>
    } else {
      <p>"They'll show here as soon as the manager enters them."</p>
    }
  </div>
}
