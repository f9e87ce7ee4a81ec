// The manager's decisions to build.
import calls { Seen }
import server/backend { Tx, User }
import ../share/stretch { Stretch }
import ./access
import ./book { Approval }
import ./state { State }

const has_changed =
  "Nothing was approved, because this stretch or its signups have changed since it was shown."

// `seen` comes from the browser, so it's only compared. What's saved is worked out from the book.
export mutation approve(
  user: User,
  edit db: State,
  edit tx: Tx,
  road_id: Text,
  seen: Seen<Stretch>,
) {
  road = access.road(db, user, road_id, :decide)
  approved = unchanged(seen.value, db.next_stretch(road_id))
  approval = Approval {
    road_name: road.name,
    stretch: approved,
    manager_id: tx.user_id,
    at: tx.now,
  }

  db.approvals.insert((road_id, tx.new_id()), approval)
}

fn unchanged(shown: Stretch, current: Stretch?) -> Stretch {
  claim succeeds == (current == shown)

  // Nobody is in an approval whom the manager didn't see there, and nobody they saw is left out.
  claim if succeeds { result.signups == shown.signups and result.to == shown.to }

  if current is some(stretch) and stretch == shown { return stretch }
  fail calls.invalid(has_changed)
}
