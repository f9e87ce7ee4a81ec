// The manager's forms and buttons for a farm.
import calls
import editing { Draft }
import icons { Icon }
import router
import widgets/dialog
import widgets/toasts
import ../../src/farms { FarmDetails, FarmEntry }
import ./farm_list
import ./layout { Field, FormButtons }

// Here and below, `origin` is what the road's distances are measured from.
pub view NewFarmDialog(road_id: Text, origin: Str, on.close) {
  var draft = Draft<FarmDetails>.blank()

  <dialog.Dialog aria-label="New farm" on.close={on.close()}>
    <h2>"New farm"</h2>
    <form
      edits={edit @draft}
      key={road_id}
      on.submit={
        _ = await Server.farms.add(road_id, form)
        form.reset()
        on.close()
      }
    >
      <FarmFields farm={edit @draft} origin={origin}/>
      <FormButtons submit="Add farm" on.dismiss={on.close()}/>
    </form>
  </dialog.Dialog>
}

pub view FarmListDialog(road_id: Text, origin: Str, on.close) {
  fn add(text: Text) {
    list = farm_list.parse(text)
    await Server.farms.add_many(road_id, list)
    toasts.show("Added {list.size.with_noun("farm", "farms")}.", kind: :success)
  }

  <dialog.Dialog aria-label="A list of farms" on.close={on.close()}>
    <h2>"A list of farms"</h2>
    <form
      key={road_id}
      on.submit={
        await add(form)
        form.reset()
        on.close()
      }
    >
      <p class="muted">
        "Copy rows from a spreadsheet, without their headings, or type a farm on each line. "
        "Give its name and miles from {origin}, and then its address and phone if you have them."
      </p>
      <label>
        "Farms"
        <textarea
          name="text"
          class="farm-list"
          placeholder="Hansen, 0.25, 1025 Elm Rd, 641-555-0100"
          required
          autofocus
        ></textarea>
      </label>
      <FormButtons submit="Add farms" on.dismiss={on.close()}/>
    </form>
  </dialog.Dialog>
}

pub view FarmTools(farm: FarmEntry, origin: Str) {
  live decision = calls.deciding_on(farm)
  var is_editing = false

  action remove() {
    skip if running

    detail = "Its answer and its visits go too. This can't be undone."
    if await dialog.confirm(
      "Remove {farm.details.name}?",
      detail,
      accept: "Remove",
      is_destructive: true,
    ) {
      await Server.farms.remove(@decision.seen)
      toasts.show("The farm was removed.")
      router.replace("/roads/{farm.road_id}")
    }
  }

  <div class="row">
    <button class="small" on.click={@is_editing = true}>
      <Icon name={icons.pencil}/>"Edit farm"
    </button>
    <button class="small ghost" on.click={remove()}><Icon name={icons.trash}/>"Remove farm"</button>
  </div>
  if @is_editing {
    <FarmEditor farm={farm} origin={origin} on.close={@is_editing = false}/>
  }
}

view FarmEditor(farm: FarmEntry, origin: Str, on.close) {
  var draft = Draft.of(farm.details)

  <dialog.Dialog aria-label="The farm's details" on.close={on.close()}>
    <h2>"The farm's details"</h2>
    <form
      edits={edit @draft}
      key={farm.id}
      on.submit={
        await Server.farms.update(farm.road_id, farm.id, form)
        on.close()
      }
    >
      if farm.answer != :not_asked {
        <p class="muted">
          "Changing the name keeps this household's answer. "
          "For new owners, remove the farm and add them."
        </p>
      }
      <FarmFields farm={edit @draft} origin={origin}/>
      <FormButtons submit="Save" on.dismiss={on.close()}/>
    </form>
  </dialog.Dialog>
}

view FarmFields(edit farm: Draft<FarmDetails>, origin: Str) {
  <Field label="Household name" value={edit @farm.name} required autofocus autocomplete="off"/>
  <Field
    label="Miles from {origin}"
    hint="Along the road, to a hundredth of a mile, such as 1.25."
    inputmode="decimal"
    value={edit @farm.miles}
    required
  />
  <Field label="Street address" value={edit @farm.address} autocomplete="off"/>
  <Field label="Phone" type="tel" value={edit @farm.phone} autocomplete="off"/>
}
