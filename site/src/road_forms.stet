// The manager's forms for a road.
import editing { Draft }
import router
import widgets/dialog
import ../../share/corners { Corner }
import ../../src/roads { RoadDetails, ShownRoad }
import ./layout { Field, FormButtons }

pub view NewRoadDialog(on.close) {
  var draft = Draft<RoadDetails>.blank()

  <dialog.Dialog aria-label="New road" on.close={on.close()}>
    <h2>"New road"</h2>
    <form
      edits={edit @draft}
      key={1}
      on.submit={
        id = await Server.roads.add(form)
        form.reset()
        router.push("/roads/{id}")
      }
    >
      <RoadFields road={edit @draft}/>
      <FormButtons submit="Add road" on.dismiss={on.close()}/>
    </form>
  </dialog.Dialog>
}

pub view RoadEditor(road: ShownRoad, on.close) {
  var draft = Draft.of(road.details)

  <dialog.Dialog aria-label="The road's details" on.close={on.close()}>
    <h2>"The road's details"</h2>
    <form
      edits={edit @draft}
      key={road.id}
      on.submit={
        await Server.roads.update(road.id, form)
        on.close()
      }
    >
      <RoadFields road={edit @draft} own_id={road.id}/>
      <FormButtons submit="Save" on.dismiss={on.close()}/>
    </form>
  </dialog.Dialog>
}

view RoadFields(edit road: Draft<RoadDetails>, own_id: Text? = none) {
  <Field label="Road name" value={edit @road.name} required autofocus/>
  <label><input type="checkbox" checked={edit @road.corner}/> "It branches off another road"</label>
  if @road.corner.is_on() {
    <CornerFields corner={edit @road.corner} own_id={own_id}/>
  } else {
    <Field
      label="Where the existing line ends"
      hint="This is mile 0. Measure each farm's distance from here."
      value={edit @road.starts_at}
    />
  }
  <Field
    label="Signups needed per mile"
    hint="For example, 3 or 2.5."
    inputmode="decimal"
    value={edit @road.rate}
    required
  />
}

view CornerFields(edit corner: Draft<Corner?>, own_id: Text?) {
  live feeders = Server.roads.names()

  if @feeders is some(choices) {
    <div>
      <label>
        "Branches from"
        <select value={edit @corner.feeder_id} required>
          <option value="">"Choose a road"</option>
          for feeder in choices if feeder.id != own_id {
            <option value={feeder.id}>{feeder.name}</option>
          }
        </select>
      </label>
    </div>
  }
  <Field
    label="At which mile of that road"
    hint="This corner is mile 0. Measure each farm's distance from here."
    inputmode="decimal"
    value={edit @corner.miles}
    required
  />
}
