// One household, in a sheet over its road. This is what a canvasser has open at the door.
import icons { Icon }
import router
import widgets/dialog
import ../../src/account
import ../../src/farms { FarmDetails }
import ../../src/roads
import ../../src/visits
import ./answer_badge { AnswerBadge }
import ./farm_forms { FarmTools }
import ./road_screen { RoadLayout }
import ./visit_saving { HouseholdLabel }
import ./visit_views { VisitForm, VisitList }
import ./wording

view FarmScreen(id: Text, farm_id: Text) at "/roads/{id}/farms/{farm_id}" in RoadLayout {
  live road = await Server.roads.one(id)
  live farm = await Server.farms.one(id, farm_id)
  live history = await Server.visits.history(id, farm_id)
  live is_manager = await Server.account.is_manager()
  live household = HouseholdLabel {
    name: @farm.details.name,
    miles: @farm.details.miles,
    road: @road.details.name,
  }

  fn close() { router.return_to("/roads/{id}") }

  <title>{@farm.details.name}</title>
  <dialog.Sheet side={:right} class="farm-sheet" aria-label={@farm.details.name} on.close={close()}>
    <div class="stack">
      <header class="row">
        <h2>{@farm.details.name}</h2>
        <AnswerBadge answer={@history.current.answer}/>
        <button class="ghost icon end" aria-label="Close" on.click={close()}>
          <Icon name={icons.x}/>
        </button>
      </header>
      <Whereabouts farm={@farm.details}/>
      if @is_manager { <FarmTools farm={@farm} origin={wording.origin(@road)}/> }
      if @road.outlook.star_for(farm_id) is some(star) {
        <p class="alert warning">{wording.star(@road, star)}</p>
      }
      <VisitForm current={@history.current} household={@household}/>
      <VisitList past={@history.visits}/>
    </div>
  </dialog.Sheet>
}

view Whereabouts(farm: FarmDetails) {
  <ul class="whereabouts muted">
    <li><Icon name={icons.milestone}/>"Mile {farm.miles}"</li>
    if not farm.address.is_blank() { <li><Icon name={icons.map_pin}/>{farm.address}</li> }
    if not farm.phone.is_blank() {
      <li><Icon name={icons.phone}/><a href="tel:{farm.phone}">{farm.phone}</a></li>
    }
  </ul>
}
