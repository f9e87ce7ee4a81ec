// The manager's form for shifting all of a road's distances.
import calls { Seen }
import editing { Draft }
import widgets/dialog
import widgets/toasts
import ../../share/shift { Direction, Positions, Shift }
import ../../src/roads { ShownRoad }
import ../../src/shifts
import ./layout { Field, FormButtons, OutOfDate }

pub view ShiftDialog(road: ShownRoad, latest: Positions, on.close) {
  var draft = Draft<Shift>.blank()

  // This is a copy, so that someone else's correction can't slip in under the manager's eyes.
  var shown = latest
  live has_changed = latest != @shown
  live is_approved = road.outlook.approved_to > 0

  <dialog.Dialog aria-label="Shift this road's distances" on.close={on.close()}>
    <h2>"Shift this road's distances"</h2>
    <form
      edits={edit @draft}
      key={road.id}
      on.submit={
        // allow(unchecked-edit): `shown` is the copy that the manager read, which no refresh changes.
        await Server.shifts.apply(road.id, Seen.of(@shown), form)
        form.reset()
        toasts.show("The distances were shifted.", kind: :success)
        on.close()
      }
    >
      if @is_approved {
        <p class="alert warning" role="alert">
          "This road can't be shifted, since it's approved to mile {road.outlook.approved_to}. "
          "Its approvals must be withdrawn first."
        </p>
      }
      <fieldset class="row">
        <legend>"Which way?"</legend>
        for direction in Direction.all {
          <label>
            <input
              type="radio"
              name="direction"
              checked={edit @draft.direction}
              value={direction.name}
            />
            {direction.label}
          </label>
        }
      </fieldset>
      <Field
        label="Miles"
        hint="To a hundredth of a mile, such as 0.25."
        inputmode="decimal"
        value={edit @draft.miles}
        required
      />
      if not @is_approved { <p role="status">{preview(@shown, @draft.value())}</p> }
      if @has_changed {
        <OutOfDate has_latest={not latest.is_empty()} on.refresh={@shown = latest}>
          "A farm or a corner has been added, removed or moved since you opened this."
        </OutOfDate>
      }
      <FormButtons
        submit="Save"
        is_disabled={@has_changed or @is_approved}
        on.dismiss={on.close()}
      />
    </form>
  </dialog.Dialog>
}

fn preview(shown: Positions, typed: Shift?) -> Text {
  farms = shown.farms.size.with_noun("farm", "farms")
  moving = "{farms} and {shown.corners.size.with_noun("corner", "corners")} will move"
  points = shown.farms.values() + shown.corners.values()
  (some(by), some(nearest), some(farthest)) =
    (typed, points.min(), points.max()) else return "{moving}."
  "{moving}, the nearest from {nearest} to {by.applied_to(nearest)} "
    + "and the farthest from {farthest} to {by.applied_to(farthest)}."
}
