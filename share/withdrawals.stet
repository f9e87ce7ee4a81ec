// The withdrawn approvals that a manager has to be shown before approving the same miles or
// households again.
import ./stretch { Stretch }
import ./units { Miles }

// `from` and `to` are the ends of the stretch whose approval was withdrawn, and `households` are
// the ids of the farms that it served, wherever they are now.
pub data ShownWithdrawal {
  key approval_id: Text,
  from: Miles,
  to: Miles,
  households: List<Text>,
  manager: Text,
  at: Moment,
  reason: Text,
} where from < to

// Returns those of a road's withdrawals that share some length or a household with a stretch,
// latest first.
pub fn along(cable: Stretch, on_road: [ShownWithdrawal]) -> List<ShownWithdrawal> {
  claim is_permutation(result, on_road.filter(it => it.is_along(cable)))
  claim every i in 1..result.size { result[i - 1].at >= result[i].at }

  served = Set.of(cable.households())

  // Of two in the same instant, the nearer stretch was the later, since it fed the other.
  on_road
    .filter(
      it => (it.from < cable.to and cable.from < it.to) or it.households.any(id => served.has(id))
    )
    .sorted_by(it => (it.at, -it.from.units))
    .reversed()
}

pub spec fn ShownWithdrawal.is_along(self, cable: Stretch) -> Bool {
  max(@from, cable.from) < min(@to, cable.to) or any id in @households { cable.serves(id) }
}

// Whether the stretch has a withdrawal that isn't among those seen. It goes by their approvals'
// ids, so that a manager's change of name doesn't pass for a new withdrawal.
pub fn has_unseen(cable: Stretch, on_road: [ShownWithdrawal], seen_ids: [Text]) -> Bool {
  claim result == any it in on_road { it.is_along(cable) and not seen_ids.has(it.approval_id) }

  along(cable, on_road).any(it => not seen_ids.has(it.approval_id))
}
