// One road: how far the line can go, and where each household stands.
import icons { Icon }
import ../../src/account
import ../../src/approvals
import ../../src/households
import ../../share/corners { ShownFeeder }
import ../../share/outlook { Outlook, Wait }
import ../../src/roads { ShownRoad }
import ../../src/short_feeders
import ./farm_table { FarmTable }
import ./layout { Shell }
import ./next_stretch { NextStretch, Warnings }
import ./road_map { RoadMap }
import ./road_strip { RoadStrip, StripLegend }
import ./road_tools { RoadTools }
import ./road_walk { RoadWalk }
import ./star_list { StarList }
import ./wording

view RoadScreen(id: Text) at "/roads/{id}" in RoadLayout {}

// The road is a layout, so that it stays in place behind a household's sheet.
pub view RoadLayout(id: Text, children: view()) at "/roads/{id}" in Shell {
  live road = await Server.roads.one(id)
  live farms = await Server.households.on_road(id)
  live withdrawals_on_road = await Server.approvals.withdrawn_on(id)
  live short_feeders = await Server.short_feeders.on_the_way_to(id)
  live is_manager = await Server.account.is_manager()
  live warnings = Warnings {
    withdrawals_on_road: @withdrawals_on_road,
    short_feeders: @short_feeders,
  }

  <title>{@road.details.name}</title>
  <main class="flow">
    <RoadHeader road={@road} is_manager={@is_manager}/>
    if @road.outlook.falls_short() { <ShortfallWarning road={@road}/> }
    if @road.outlook.wait is some(wait) and @road.feeder is some(feeder) {
      <WaitNotice wait={wait} feeder={feeder}/>
    }
    if @farms.is_empty() {
      <div class="empty">
        <Icon name={icons.house}/>
        <h2>"No farms on this road yet"</h2>
        if @is_manager {
          <p>"Add them one at a time, or paste a whole list from the menu beside “Add a farm”."</p>
        } else {
          <p>"They'll show here as soon as the manager enters them."</p>
        }
      </div>
      if not @road.side_roads.is_empty() {
        <div class="wide-only"><RoadMap road={@road} spotlight={none}/></div>
        <div class="narrow-only"><RoadWalk road={@road}/></div>
      }
    } else {
      <RoadFigures outlook={@road.outlook}/>
      <Prospects road={@road}>
        <NextStretch road={@road} warnings={@warnings} is_manager={@is_manager}/>
      </Prospects>
      <section>
        <h2>"Households"</h2>
        <div class="wide-only"><FarmTable households={@farms}/></div>
        <div class="narrow-only"><RoadWalk road={@road}/></div>
      </section>
    }
  </main>
  children()
}

view RoadHeader(road: ShownRoad, is_manager: Bool) {
  <header>
    <hgroup><h1>{road.details.name}</h1><p>{wording.terms(road)}</p></hgroup>
    if is_manager { <RoadTools road={road}/> }
  </header>
}

// The drawing previews the best star, until someone points at another. `children` go beside the
// list of stars.
view Prospects(road: ShownRoad, children: view()) {
  var spotted_id = ""
  live spotlight = road.outlook.star_for(@spotted_id) else road.outlook.stars.first()

  <div class="wide-only">
    <RoadMap road={road} spotlight={@spotlight} on.spot={@spotted_id = value}/>
  </div>
  <div class="narrow-only"><RoadStrip outlook={road.outlook}/><StripLegend/></div>
  <div class="columns">
    <section class="wide"><StarList road={road} on.spot={@spotted_id = value}/></section>
    <section>children()</section>
  </div>
}

view WaitNotice(wait: Wait, feeder: ShownFeeder) {
  <div class="alert wait">
    <div>
      <p>
        "This road is waiting for the line to get to mile {feeder.miles} of "
        <a href="/roads/{feeder.id}">{feeder.name}</a>"."
      </p>
      if wait.own_reach > 0 {
        <p>"Its own signups would carry it to mile {wait.own_reach}."</p>
      } else {
        <p>"Its own signups wouldn't carry it past mile 0 yet."</p>
      }
    </div>
  </div>
}

view ShortfallWarning(road: ShownRoad) {
  live menders = road.outlook.menders()

  <div class="alert danger shortfall">
    <div>
      <p>
        "The line is approved to mile {road.outlook.approved_to}, "
        "but today's signups reach only mile {road.outlook.reach}."
      </p>
      if @menders.is_empty() {
        <p>"No single yes would make it good."</p>
      } else {
        <p>
          "One yes would make it good, from "
          for i, stop in @menders {
            if i > 0 {
              {if i == @menders.size - 1 { " or " } else { ", " }}
            }
            <a href="/roads/{road.id}/farms/{stop.id}">{stop.name}</a>" (mile {stop.miles})"
          }
          "."
        </p>
      }
    </div>
  </div>
}

view RoadFigures(outlook: Outlook) {
  <dl class="stats">
    <div><dt>"Reach today"</dt><dd>"{outlook.reach} mi"</dd></div>
    <div><dt>"Approved"</dt><dd>"{outlook.approved_to} mi"</dd></div>
    <div>
      <dt>"Signups within reach"</dt>
      <dd>"{outlook.signups_up_to(outlook.reach)} of {outlook.signups()}"</dd>
    </div>
    <div>
      <dt>"Undecided"</dt><dd>"{outlook.stops.count(stop => stop.answer.is_undecided)}"</dd>
    </div>
  </dl>
}
