// The manager's buttons at the top of a road's screen.
import calls
import icons { Icon }
import router
import widgets/dialog
import widgets/menus
import widgets/toasts
import ../../share/shift { Positions }
import ../../src/roads { ShownRoad }
import ./farm_forms { FarmListDialog, NewFarmDialog }
import ./road_forms { RoadEditor }
import ./shift_form { ShiftDialog }
import ./wording

type Tool = new_farm | farm_list | road_editor | shift

pub view RoadTools(road: ShownRoad) {
  live decision = calls.deciding_on(road)
  live origin = wording.origin(road)
  live positions = Positions(road.outlook.stops, road.side_roads)
  var open: Tool? = none

  action remove() {
    skip if running

    farms = road.outlook.stops.size.with_noun("farm", "farms")
    detail = "Its {farms} and all their answers go too. This can't be undone."
    if await dialog.confirm(
      "Remove {road.details.name}?",
      detail,
      accept: "Remove",
      is_destructive: true,
    ) {
      await Server.roads.remove(@decision.seen)
      toasts.show("The road was removed.")
      router.replace("/")
    }
  }

  <div class="row">
    <button on.click={@open = :new_farm}><Icon name={icons.plus}/>"Add a farm"</button>
    <menus.Menu class="icon" aria-label="More for this road">
      view label() { <Icon name={icons.ellipsis}/> }
      <menus.MenuItem on.click={@open = :farm_list}>"Paste a list of farms"</menus.MenuItem>
      <menus.MenuItem on.click={@open = :road_editor}>"Edit road or rate"</menus.MenuItem>
      if not @positions.is_empty() {
        <menus.MenuItem on.click={@open = :shift}>"Shift distances"</menus.MenuItem>
      }
      <menus.MenuItem on.click={remove()}>"Remove road"</menus.MenuItem>
    </menus.Menu>
  </div>
  if @open is some(tool) {
    match tool {
      :new_farm => <NewFarmDialog road_id={road.id} origin={@origin} on.close={@open = none}/>
      :farm_list => <FarmListDialog road_id={road.id} origin={@origin} on.close={@open = none}/>
      :road_editor => <RoadEditor road={road} on.close={@open = none}/>
      :shift => <ShiftDialog road={road} latest={@positions} on.close={@open = none}/>
    }
  }
}
