// The withdrawn approvals that a manager has to be shown before approving the same miles again.
import ./stretch { Stretch }
import ./units { Miles }

// `from` and `to` are the ends of the stretch whose approval was withdrawn.
pub data ShownWithdrawal {
  key approval_id: Text,
  from: Miles,
  to: Miles,
  manager: Text,
  at: Moment,
  reason: Text,
} where from < to

// Returns those of a road's withdrawals that share some length with a stretch, latest first.
pub fn along(cable: Stretch, on_road: [ShownWithdrawal]) -> List<ShownWithdrawal> {
  claim is_permutation(
    result,
    on_road.filter(it => max(it.from, cable.from) < min(it.to, cable.to)),
  )
  claim every i in 1..result.size { result[i - 1].at >= result[i].at }

  // Of two in the same instant, the nearer stretch was the later, since it fed the other.
  on_road
    .filter(it => it.from < cable.to and cable.from < it.to)
    .sorted_by(it => (it.at, -it.from.units))
    .reversed()
}

// Whether the stretch has a withdrawal that isn't among those seen. It goes by their approvals'
// ids, so that a manager's change of name doesn't pass for a new withdrawal.
pub fn has_unseen(cable: Stretch, on_road: [ShownWithdrawal], seen_ids: [Text]) -> Bool {
  along(cable, on_road).any(it => not seen_ids.has(it.approval_id))
}
