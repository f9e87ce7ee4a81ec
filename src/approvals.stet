// The manager's decisions to build.
import calls { Seen }
import server/backend { Tx, User }
import ../share/stretch { Stretch }
import ../share/units { Miles }
import ../share/withdrawals { ShownWithdrawal }
import ./access
import ./account
import ./book { Approval, ApprovalKey, Reason, Withdrawal }
import ./roads
import ./roles { Role }
import ./state { State }

pub data ShownApproval {
  key id: Text,
  road_id: Text,
  road_name: Text,
  stretch: Stretch,
  manager: Text,
  at: Moment,
  withdrawal: ShownWithdrawal?,
}

// Returns every approval, newest first.
export query list(user: User, db: State) -> List<ShownApproval> {
  by_road = access.approvals(db, user).map(((key, approval)) => described(db, key, approval))
  by_road.sorted_by(approval => approval.id[..]).reversed()
}

export query one(user: User, db: State, road_id: Text, id: Text) -> ShownApproval {
  key: ApprovalKey = (road_id, id)
  described(db, key, access.approval(db, user, key, :read))
}

export query withdrawn_on(user: User, db: State, road_id: Text) -> List<ShownWithdrawal> {
  // They're all of this road's withdrawals, and no others, each as the book has it.
  claim if succeeds {
    every shown in result {
      db.approvals.row((road_id, shown.approval_id)) is some(approval)
        and approval.withdrawal is some(saved)
        and (shown.from, shown.to) == (approval.stretch.from, approval.stretch.to)
        and (every id: Text { shown.households.has(id) == approval.stretch.serves(id) })
        and shown.at == saved.at
        and shown.reason == saved.reason
        and shown.manager == (db.names.row(saved.manager_id) else "")
    }
  }

  claim if succeeds {
    every id: Text {
      if db.approvals.row((road_id, id))?.withdrawal is not none {
        any shown in result { shown.approval_id == id }
      }
    }
  }

  access.approvals_on(db, user, road_id)
    .filter_map(((key, approval)) => withdrawal_of(db, key.1, approval))
}

const has_changed =
  "Nothing was approved, because this stretch or its signups have changed since it was shown."

pub const has_moved =
  "Nothing was approved, because where this road starts has changed since it was shown."

pub const was_withdrawn =
  "Nothing was approved, because there has been a withdrawal on this stretch since it was shown."

// `seen` comes from the browser, so it's only compared. What's saved is worked out from the book.
// `withdrawals_seen` has the ids of the withdrawn approvals that were shown with it.
export mutation approve(
  user: User,
  edit db: State,
  edit tx: Tx,
  road_id: Text,
  seen: Seen<Stretch>,
  withdrawals_seen: List<Text> = [],
) {
  // A manager is refused only if the stretch that they saw isn't today's, or they weren't shown a
  // withdrawal of some of its miles or households. Anyone else always is.
  claim succeeds
    == (user.role >= Role.manager.rank()
      and (old db).next_stretch(road_id) == seen.value
      and every id: Text {
        if was_withdrawn_along(old db, (road_id, id), seen.value) { withdrawals_seen.has(id) }
      })

  // It saves the stretch that they saw, and touches no other approval.
  claim if succeeds {
    any id: Text {
      db.approvals.differs_only_at(old db.approvals, (road_id, id))
        and (old db).approvals.row((road_id, id)) is none
        and db.approvals.row((road_id, id))?.stretch == seen.value
    }
  }

  road = access.road(db, user, road_id, :decide)
  if road.corner is some(corner) and not db.is_approved_up_to(corner) {
    feeder = access.road(db, user, corner.feeder_id, :decide)
    fail calls.invalid(
      "Nothing was approved, because {feeder.name} must be approved to mile {corner.miles} first."
    )
  }

  if road.corner != seen.value.corner { fail calls.invalid(has_moved) }
  approved = unchanged(seen.value, db.next_stretch(road_id))
  check_withdrawals_seen(user, db, road_id, approved, withdrawals_seen)
  approval = Approval {
    road_name: road.name,
    stretch: approved,
    manager_id: tx.user_id,
    at: tx.now,
  }

  db.approvals.insert((road_id, tx.new_id()), approval)
}

fn check_withdrawals_seen(user: User, db: State, road_id: Text, cable: Stretch, seen_ids: [Text]) {
  claim succeeds == every id: Text {
    if was_withdrawn_along(db, (road_id, id), cable) { seen_ids.has(id) }
  }

  on_road = withdrawn_on(user, db, road_id)
  if withdrawals.has_unseen(cable, on_road, seen_ids) { fail calls.invalid(was_withdrawn) }
}

spec fn was_withdrawn_along(db: State, key: ApprovalKey, cable: Stretch) -> Bool {
  db.approvals.row(key) is some(earlier)
    and earlier.withdrawal is not none
    and (max(earlier.stretch.from, cable.from) < min(earlier.stretch.to, cable.to)
      or any id: Text { earlier.stretch.serves(id) and cable.serves(id) })
}

// This isn't left to `Seen.check_unchanged`, which needs a stretch to compare, when there may no
// longer be one. It would also give its refusal the code "changed_elsewhere", which this one lacks.
fn unchanged(shown: Stretch, current: Stretch?) -> Stretch {
  claim succeeds == (current == shown)

  if current is some(stretch) and stretch == shown { return stretch }
  fail calls.invalid(has_changed)
}

// An approval never changes in any other way, so its id says all that the manager saw.
export mutation withdraw(
  user: User,
  edit db: State,
  edit tx: Tx,
  road_id: Text,
  id: Text,
  reason: Reason,
) {
  // A manager can withdraw a road's farthest approved stretch, and no other, unless an approved
  // side road needs it.
  claim succeeds
    == (user.role >= Role.manager.rank()
      and (old db).standing_stretch(road_id, id) is some(farthest)
      and farthest.to == (old db).approved_to(road_id)
      and not feeds_cable_past(old db, road_id, farthest.from))
  claim if succeeds {
    db.approvals.row((road_id, id))?.withdrawal?.reason == reason
  }

  claim db.approvals.differs_only_at(old db.approvals, (road_id, id))

  key: ApprovalKey = (road_id, id)
  var approval = access.approval(db, user, key, :decide)
  if approval.withdrawal is not none {
    fail calls.invalid("That approval has already been withdrawn.")
  }

  if approval.stretch.to < db.approved_to(road_id) {
    fail calls.invalid("A farther stretch of this road is fed by this one. Withdraw that first.")
  }

  cut_off = db.side_roads_of(road_id)
    .filter(side => side.miles > approval.stretch.from and db.approved_to(side.id) > 0)
  if not cut_off.is_empty() {
    fail calls.invalid(
      "This stretch feeds what's approved on {roads.names_of(cut_off)}. Withdraw that first."
    )
  }

  approval.withdrawal = Withdrawal { manager_id: tx.user_id, at: tx.now, reason }
  db.approvals.put(key, approval)
}

// Whether a side road that has an approval branches off this one beyond a point.
spec fn feeds_cable_past(db: State, road_id: Str, point: Miles) -> Bool {
  any id: Text {
    db.roads.row(id)?.corner is some(corner)
      and corner.feeder_id == road_id
      and corner.miles > point
      and db.approved_to(id) > 0
  }
}

fn described(db: State, key: ApprovalKey, approval: Approval) -> ShownApproval {
  ShownApproval {
    id: key.1,
    road_id: key.0,
    road_name: approval.road_name,
    stretch: approval.stretch,
    manager: account.name_of(db, approval.manager_id),
    at: approval.at,
    withdrawal: withdrawal_of(db, key.1, approval),
  }
}

fn withdrawal_of(db: State, approval_id: Str, approval: Approval) -> ShownWithdrawal? {
  saved = try approval.withdrawal
  ShownWithdrawal {
    approval_id,
    from: approval.stretch.from,
    to: approval.stretch.to,
    households: approval.stretch.households(),
    manager: account.name_of(db, saved.manager_id),
    at: saved.at,
    reason: saved.reason,
  }
}
