// Recording what a household said, and reading what it has said before.
import calls
import locale
import ../../share/answers { Outcome }
import ../../src/visits { CurrentAnswer, ShownVisit }
import ./visit_saving { HouseholdLabel }

pub view VisitForm(current: CurrentAnswer, household: HouseholdLabel) {
  live decision = calls.deciding_on(current)

  task watch_sheet { await visit_saving.while_sheet_is_drawn() }

  <form key={current.farm_id} on.submit={visit_saving.save(@decision.seen, household, form)}>
    <fieldset name="outcome" class="outcomes">
      <legend>"What did they say?"</legend>
      for outcome in Outcome.all {
        <label>
          <input type="radio" name="outcome" value={outcome.name} required/>{outcome.label}
        </label>
      }
    </fieldset>
    <div>
      <label>
        "Note"
        <textarea name="note" placeholder="Anything that the next caller should know"></textarea>
      </label>
    </div>
    <button class="primary">"Save answer"</button>
  </form>
}

pub view VisitList(past: [ShownVisit]) {
  <h3>"Visits"</h3>
  if past.is_empty() {
    <p class="muted">"Nobody has called on this household yet."</p>
  } else {
    <ul class="list visits">
      for visit in past {
        <li>
          <div>
            <strong>{visit.outcome.label}</strong>
            if not visit.note.is_blank() { <p>{visit.note}</p> }
            <small>"{visit.canvasser}, {locale.moment_date(visit.at)}"</small>
          </div>
        </li>
      }
    </ul>
  }
}
