// Saving a visit, which on a poor signal can outlast the household's sheet.
import calls { CallError, Seen }
import json { Json }
import page
import router
import storage
import widgets/toasts
import ../../share/answers { Outcome }
import ../../share/units { Distance }
import ../../src/visits { CurrentAnswer, Note }

// A household, as a notice names it. The next door may have the same name.
pub data HouseholdLabel { name: Text, miles: Distance, road: Text }

// One opening of a household's sheet.
data Sheet { id: Text, address: Text }

Sheet is Json

var sheet_id = page.uuid()

// After Back, the address changes at once, but the sheet is drawn until the next screen has come.
live open_sheet = Sheet { id: @sheet_id, address: router.url }

// The visit's form awaits this in a task, which stops when the form goes.
pub fn while_sheet_is_drawn() {
  _closing = on_exit(() => { @sheet_id = page.uuid() })
  await until false
}

// What to say of a visit that isn't known to be saved, from `due` on, once its sheet is closed.
data Notice { sheet: Sheet, words: Text, due: Moment }

Notice is Json

// The tab stores these, since Stet may reload the page at a link, as it does after a deploy. If its
// storage is full, they're just kept in memory, which is no reason to alarm anyone.
live untold = storage.slot("unsaved visits", List<Notice>(), area: :session, shows_notice: false)

fn tell(notice: Notice) {
  forget(notice.sheet)
  @untold.change(all => all.push(notice))
}

fn forget(sheet: Sheet) { @untold.change(all => all.retain(it => it.sheet != sheet)) }

// Stet gives up on a call after 30 seconds, unless a try may have arrived. It then waits for as
// long as the outage lasts.
const patience = 35s

// This isn't the form's own action, since Stet would then put its error on whichever sheet was open
// by then, even if it was caught.
pub action save(
  seen: Seen<CurrentAnswer>,
  household: HouseholdLabel,
  outcome: Outcome,
  note: Note,
) {
  overlap if running

  sheet = copy @open_sheet
  no_reply = unsaved(household, outcome, calls.refusal(:uncertain))
  tell(Notice { sheet, words: no_reply, due: Clock.now() + patience })
  await Server.visits.record(seen, outcome, note) catch error {
    await next_draw()  // If the farm has been removed, this takes its sheet away.
    tell(Notice { sheet, words: unsaved(household, outcome, error), due: Clock.now() })
    if @open_sheet != sheet { return }

    // A refusal that's shown on the household's own sheet has been told.
    if is_refusal(error) { forget(sheet) }
    fail error
  }

  forget(sheet)
  toasts.show("Saved the visit to {household.name}.", kind: :success)
  if @open_sheet == sheet { router.return_to("/roads/{seen.value.road_id}") }
}

fn is_refusal(error: CallError) -> Bool {
  error.kind is :invalid | :forbidden | :not_found | :signed_out
}

fn unsaved(household: HouseholdLabel, outcome: Outcome, error: CallError) -> Text {
  fate = if is_refusal(error) { "wasn't saved" } else { "may not have been saved" }
  why: Text = match error.kind {
    :unreachable | :uncertain => ", since the server couldn't be reached."
    :signed_out => ", because your session had ended."
    :invalid if error.code == "changed_elsewhere" =>
      ", because someone else has recorded an answer for {household.name}."
    else => ". {error.message}"
  }

  "“{outcome.label}” {fate} for {household.name}{why} ({household.road}, mile {household.miles})"
}

pub view UnsavedVisits() {
  for notice in @untold.value if notice.sheet != @open_sheet key notice.sheet.id {
    <Toast notice={notice}/>
  }
}

view Toast(notice: Notice) {
  task show_until_dismissed {
    restart on notice

    await sleep(notice.due - Clock.now())

    // Only a toast that has a button says when it's dismissed, and goes when its task is stopped.
    _ = await toasts.show_with_button(notice.words, "OK", kind: :error, duration: 0s)
    forget(notice.sheet)
  }
}
