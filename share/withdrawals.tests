import ./stretch { Signup }

fn made(from: Miles, to: Miles, households: List<Text> = []) -> ShownWithdrawal {
  ShownWithdrawal {
    approval_id: "{from}-{to}",
    from,
    to,
    households,
    manager: "",
    at: Moment.epoch(),
    reason: "",
  }
}

fn listed(on_road: [ShownWithdrawal]) -> List<Text> {
  signups: List<Signup> = [
    Signup { farm_id: "ott", name: "", miles: 1, answer_id: "" },
    Signup { farm_id: "pratt", name: "", miles: 2, answer_id: "" },
  ]
  along(Stretch { from: 1, to: 2, rate: 0.5, signups }, on_road).map(it => it.approval_id)
}

test "a hundredth of a mile in common is enough, and touching an end isn't" {
  expect listed([each(made(0, 1.01), made(1.99, 3), made(1.2, 1.3), made(0, 3))]).size == 1
  expect listed([made(0, 0.5), made(0, 1), made(2, 3), made(2.5, 3)]).is_empty()
}

test "a household in common is enough, unless the stretch only passes it on the way to its start" {
  expect listed([made(2, 3, households: ["quinn", "pratt"])]).size == 1
  expect listed([made(2, 3, households: ["quinn", "ott"])]).is_empty()
}

test "of two withdrawals in one instant, the nearer stretch's was the later" {
  expect listed([made(1, 1.5), made(1.5, 2)]) == ["1.00-1.50", "1.50-2.00"]
}
