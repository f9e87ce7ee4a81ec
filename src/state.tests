// These tests break each rule in `State.rules` on purpose. The mutations never do, so nothing else
// would notice if a rule were weakened or removed.

fn sample_state() -> State {
  var sample = State {}
  sample.roads.insert("elm", Road { name: "Elm Road", starts_at: "", rate: 2 })
  sample
}

// Returns the name of the rule that Ann would break by making this edit in this role, if any.
fn broken_by(role: Role, make_edit: fn(edit State)) -> Text? {
  before = sample_state()
  var after = copy before, tx = saved_state.fake_tx("ann", Moment.epoch(), role.rank())
  make_edit(edit after)
  saved_state.run_rules(before, after, edit tx)
  tx.broken_rule.map(rule => "{rule.text()}")
}

fn breaks(rule: Str, role: Role, make_edit: fn(edit State)) -> Bool {
  broken_by(role, make_edit) is some(broken) and broken.contains(rule)
}

test "only a manager can set someone else's name" {
  expect broken_by(:canvasser, db => db.names.put("ann", "Ann")) is none
  expect breaks("someone else's name", :canvasser, db => db.names.put("bo", "Bo"))
  expect broken_by(:manager, db => db.names.put("bo", "Bo")) is none
}

test "only a manager can add, change or remove a road" {
  (id, road) = (each("elm", "oak"), Road { name: "Oak Road", starts_at: "", rate: 1 })
  expect broken_by(:manager, db => db.roads.put(id, road)) is none
  expect breaks("change a road", :canvasser, db => db.roads.put(id, road))
  expect breaks("change a road", :canvasser, db => db.roads.remove("elm"))
}
