// The first screen, which has every road at a glance.
import icons { Icon }
import ../../share/outlook { Outlook }
import ../../share/units { Hundredths }
import ../../src/account
import ../../src/roads { ShownRoad }
import ./layout { Shell }
import ./road_forms { NewRoadDialog }
import ./road_strip { RoadStrip, StripLegend }
import ./sample
import ./wording

view RoadsScreen() at "/" in Shell {
  live all_roads = await Server.roads.list()
  live is_manager = await Server.account.is_manager()
  var is_adding = false

  <main class="flow">
    <header>
      <hgroup>
        <h1>"Roads"</h1>
        <p>"How far today's signups carry the fiber down each one."</p>
      </hgroup>
      if @is_manager {
        <button class="primary" on.click={@is_adding = true}>
          <Icon name={icons.plus}/>"Add a road"
        </button>
      }
    </header>
    if @all_roads.is_empty() {
      <EmptyBook is_manager={@is_manager}/>
    } else {
      <Totals outlooks={@all_roads.map(road => road.outlook)}/>
      <ul class="road-cards">
        for road in @all_roads { <RoadCard road={road}/> }
      </ul>
      <StripLegend/>
    }
  </main>
  if @is_adding { <NewRoadDialog on.close={@is_adding = false}/> }
}

view EmptyBook(is_manager: Bool) {
  <div class="empty">
    <Icon name={icons.route}/>
    <h2>"The book has no roads yet"</h2>
    if is_manager {
      <p>"Add a road and its farms, and then invite your canvassers."</p>
      <button on.click={sample.load()}>"Try it with sample roads"</button>
    } else {
      <p>"They'll show here as soon as the manager enters them."</p>
    }
  </div>
}

view Totals(outlooks: [Outlook]) {
  live in_reach = outlooks.sum(road => Hundredths(road.reach))
  live approved = outlooks.sum(road => Hundredths(road.approved_to))

  <dl class="stats">
    <div><dt>"Reach today"</dt><dd>"{@in_reach} mi"</dd></div>
    <div><dt>"Approved"</dt><dd>"{@approved} mi"</dd></div>
    <div>
      <dt>"Households signed up"</dt>
      <dd>"{outlooks.sum(road => road.signups())} of {outlooks.sum(road => road.stops.size)}"</dd>
    </div>
    <div><dt>"Farms one yes away"</dt><dd>"{outlooks.sum(road => road.stars.size)}"</dd></div>
  </dl>
}

view RoadCard(road: ShownRoad) {
  live today = road.outlook

  <li class="card">
    <div class="row">
      <h2><a href="/roads/{road.id}">{road.details.name}</a></h2>
      if road.next_stretch is not none { <span class="badge success">"Ready to approve"</span> }
      if @today.wait is not none { <span class="badge">"Waiting"</span> }
      if @today.falls_short() {
        <span class="badge danger">"Short of what's approved"</span>
      }
      if not @today.stars.is_empty() {
        <span class="badge warning">
          "{@today.stars.size.with_noun("farm", "farms")} one yes away"
        </span>
      }
    </div>
    <RoadStrip outlook={@today}/>
    <p class="row muted">
      <strong>
        if @today.reach > 0 { "Reaches mile {@today.reach}" } else { "No reach yet" }
      </strong>
      <span>"{@today.signups()} of {@today.stops.size} signed up"</span>
      <span>"Needs {wording.rate(road.details.rate)}"</span>
      if road.feeder is some(feeder) { <span>"Starts at {wording.corner(feeder)}"</span> }
    </p>
  </li>
}
