// The stretch that's ready to approve, and the manager's review of it.
import calls { Seen }
import locale
import widgets/dialog
import widgets/toasts
import ../../share/corners { ShownFeeder }
import ../../share/outlook { Outlook }
import ../../share/stretch { Signup, Stretch }
import ../../share/withdrawals { ShownWithdrawal }
import ../../src/approvals
import ../../src/roads { ShownRoad }
import ../../src/short_feeders { ShortFeeder }
import ./layout { FormButtons, OutOfDate }
import ./wording

// All that a manager may have to be warned of on this road, as it is now. A new kind of warning is
// another field here.
pub data Warnings { withdrawals_on_road: List<ShownWithdrawal>, short_feeders: List<ShortFeeder> }

// What an approval rests on: a stretch, the withdrawals that share its miles or households, and its
// road's feeder. A short feeder stops no approval, so it isn't here, and an open review follows it.
data Proposal { stretch: Stretch, withdrawals_along: List<ShownWithdrawal>, feeder: ShownFeeder? }

pub view NextStretch(road: ShownRoad, warnings: Warnings, is_manager: Bool) {
  live latest = road.next_stretch.map(ready => Proposal {
    stretch: ready,
    withdrawals_along: withdrawals.along(ready, warnings.withdrawals_on_road),
    feeder: road.feeder,
  })

  // This is a copy, so that what the manager is reading can't change under their eyes.
  var reviewed: Proposal? = none

  <h2>"Ready to approve"</h2>
  if @latest is some(ready) {
    <div class="card stack next-stretch">
      <h3>{wording.span(ready.stretch)}</h3>
      <p>{wording.justification(ready.stretch)}</p>
      <ShortFeederList listed={warnings.short_feeders}/>
      <WithdrawalList listed={ready.withdrawals_along}/>
      if is_manager {
        <button class="primary" on.click={@reviewed = ready}>"Review and approve"</button>
      } else {
        <p class="muted">"It's waiting for the manager's approval."</p>
      }
    </div>
  } else if road.feeder is some(feeder) and not feeder.is_approved_to_corner {
    <p class="muted feeder-first">
      <a href="/roads/{feeder.id}">{feeder.name}</a>
      " must be approved to mile {feeder.miles} first."
    </p>
  } else {
    <p class="muted">{why_none(road.outlook)}</p>
  }
  if @reviewed is some(shown) {
    <Review
      road={road}
      warnings={warnings}
      shown={shown}
      on.refresh={@reviewed = @latest}
      on.close={@reviewed = none}
    />
  }
}

view Review(road: ShownRoad, warnings: Warnings, shown: Proposal, on.refresh, on.close) {
  live seen_ids = shown.withdrawals_along.map(withdrawal => withdrawal.approval_id)
  live has_new_withdrawal =
    withdrawals.has_unseen(shown.stretch, warnings.withdrawals_on_road, @seen_ids)
  live has_changed = road.next_stretch != shown.stretch
  live is_out_of_date = @has_changed or @has_new_withdrawal

  <dialog.Dialog aria-label="Approve this stretch?" on.close={on.close()}>
    <h2>"Approve this stretch?"</h2>
    <form
      on.submit={
        // allow(unchecked-edit): `shown` is the copy that the manager read, which no refresh changes.
        await Server.approvals.approve(road.id, Seen.of(shown.stretch), @seen_ids)
        toasts.show("The stretch is approved.", kind: :success)
        on.close()
      }
    >
      <p>
        <strong>"{wording.span(shown.stretch)} of {road.details.name}. "</strong>
        {wording.justification(shown.stretch)}
      </p>
      if shown.feeder is some(feeder) {
        <p>"This road starts at its corner, at {wording.corner(feeder)}."</p>
      }
      <ShortFeederList listed={warnings.short_feeders}/>
      <SignupList of={shown.stretch}/>
      <WithdrawalList listed={shown.withdrawals_along}/>
      if @is_out_of_date {
        <OutOfDate has_latest={road.next_stretch is not none} on.refresh={on.refresh()}>
          if @has_new_withdrawal {
            <p>"There has been a withdrawal on this stretch since you opened it."</p>
          }
          if @has_changed { <p>{what_changed(shown.stretch, road)}</p> }
        </OutOfDate>
      }
      <FormButtons submit="Approve" is_disabled={@is_out_of_date} on.dismiss={on.close()}/>
    </form>
  </dialog.Dialog>
}

pub view SignupList(of: Stretch) {
  <ul class="list signups">
    for signup in of.signups {
      <li>
        <div>{signup.name}</div>
        if signup.miles <= of.from { <span class="badge">"Earlier stretch"</span> }
        <span class="number muted">"Mile {signup.miles}"</span>
      </li>
    }
  </ul>
}

view WithdrawalList(listed: [ShownWithdrawal]) {
  if not listed.is_empty() {
    <ul class="withdrawals" aria-label="Withdrawn approvals of these miles or households">
      for withdrawal in listed {
        <li class="alert warning">
          <div>
            <strong>"Mile {withdrawal.from} to {withdrawal.to} was approved before."</strong>
            <p>{wording.withdrawal(withdrawal)}</p>
          </div>
        </li>
      }
    </ul>
  }
}

view ShortFeederList(listed: [ShortFeeder]) {
  if not listed.is_empty() {
    <ul class="short-feeders" aria-label="Roads on the way that fall short">
      for feeder in listed {
        <li class="alert warning">
          <div>
            "{feeder.name}'s signups reach only mile {feeder.reach}, "
            "short of the corner at mile {feeder.corner}."
          </div>
        </li>
      }
    </ul>
  }
}

fn why_none(outlook: Outlook) -> Str {
  if outlook.approved_to > 0 { return "All that today's signups reach has been approved." }
  "Nothing yet. A stretch shows here as soon as its signups meet the rate."
}

fn what_changed(shown: Stretch, road: ShownRoad) -> Text {
  if road.details.corner != shown.corner {
    return "Where this road starts has changed since you opened this."
  }

  current = road.next_stretch else return "This stretch is no longer ready to approve."
  differing =
    missing_from(current.signups, shown.signups) + missing_from(shown.signups, current.signups)
  names = Map.of(differing, signup => (signup.farm_id, signup.name)).values()
  if names.is_empty() or current.rate != shown.rate {
    return "The rate, or where this stretch starts, has changed since you opened it."
  }

  "The signups have changed since you opened this: {locale.list(names)}."
}

fn missing_from(others: [Signup], signups: [Signup]) -> List<Signup> {
  signups.filter(signup => not others.has(signup))
}
