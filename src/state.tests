// These tests break each rule in `State.rules` on purpose. The mutations never do, so nothing else
// would notice if a rule were weakened or removed.
import ../share/answers { Outcome }
import ../share/corners { Corner }
import ../share/stretch { Signup }

const ames: FarmKey = ("elm", "ames")

fn sample_state() -> State {
  var sample = State {}
  sample.roads.insert("elm", Road { name: "Elm Road", starts_at: "", rate: 2 })
  put_farm(edit sample, ames, Farm { name: "Ames", miles: 1 })
  put_visit(edit sample, "1", "ann", :signed)
  add_pine_road(edit sample)
  sample
}

fn put_farm(edit db: State, key: FarmKey, farm: Farm) {
  db.farms.put(key, farm)
  db.contacts.put(key, Private(key.1, Contact { address: "", phone: "" }))
}

// Returns the name of the rule that Ann would break by making this edit in this role, if any.
fn broken_by(role: Role, make_edit: fn(edit State)) -> Text? {
  broken_from(sample_state(), role, make_edit)
}

fn broken_from(before: State, role: Role, make_edit: fn(edit State)) -> Text? {
  var after = copy before, tx = saved_state.fake_tx("ann", Moment.epoch(), role.rank())
  make_edit(edit after)
  saved_state.run_rules(before, after, edit tx)
  tx.broken_rule.map(rule => "{rule.text()}")
}

fn breaks(rule: Str, role: Role, make_edit: fn(edit State)) -> Bool {
  broken_by(role, make_edit) is some(broken) and broken.contains(rule)
}

test "only a manager can set someone else's name" {
  expect broken_by(:canvasser, db => db.names.put("ann", "Ann")) is none
  expect breaks("someone else's name", :canvasser, db => db.names.put("bo", "Bo"))
  expect broken_by(:manager, db => db.names.put("bo", "Bo")) is none
}

test "only a manager can change or remove a name, even one's own" {
  var named = sample_state()
  named.names.put("ann", "Ann")
  expect broken_from(named, :manager, db => db.names.put("ann", "Annie")) is none
  for broken in [
    broken_from(named, :canvasser, db => db.names.put("ann", "Annie")),
    broken_from(named, :canvasser, db => db.names.remove("ann")),
  ] {
    expect broken is some(rule) and rule.contains("change a name")
  }
}

// These rules are run with no accounts at all. src/invitations.tests has the real ones.
test "an invitation can't be saved without a manager who sent it" {
  expect breaks("an enabled manager", :manager, db => db.invited_by.put("bo", "ann"))
}

test "only a manager can add, change or remove a road" {
  (id, road) = (each("elm", "oak"), Road { name: "Oak Road", starts_at: "", rate: 1 })
  expect broken_by(:manager, db => db.roads.put(id, road)) is none
  expect breaks("change a road", :canvasser, db => db.roads.put(id, road))
  expect breaks("change a road", :canvasser, db => db.roads.remove("elm"))
}

test "only a manager can add, rename, move or remove a farm" {
  (id, name, miles): (Text, Text, Int) =
    each(("berg", "Berg", 1), ("ames", "Aimes", 1), ("ames", "Ames", 2))
  farm = Farm { name, miles: units.Hundredths(miles) }
  expect broken_by(:manager, db => put_farm(edit db, ("elm", id), farm)) is none
  expect breaks("a farm's details", :canvasser, db => put_farm(edit db, ("elm", id), farm))
  expect breaks("a farm's details", :canvasser, db => db.farms.remove(ames))
}

test "even a manager can't repeat a road's name or a farm" {
  (road, farm) =
    (Road { name: "elm  road", starts_at: "", rate: 1 }, Farm { name: "AMES", miles: 1 })
  expect breaks("another's name", :manager, db => db.roads.put(each("oak", "pine"), road))
  expect breaks("entered twice", :manager, db => put_farm(edit db, ("elm", "twin"), farm))
}

test "look-alikes that an earlier release saved can still be worked on" {
  var saved = sample_state()
  saved.roads.insert("twin", Road { name: "Elm  Road", starts_at: "", rate: 2 })
  put_farm(edit saved, ("elm", "twin"), Farm { name: "Ames\u{200e}", miles: 1 })
  expect broken_from(saved, :manager, db => {
    db.roads.put("twin", Road { name: "Elm  Road", starts_at: "", rate: 3 })
    put_farm(edit db, ("elm", "twin"), Farm { name: "AMES", miles: 1 })
  }) is none
}

test "look-alikes that an earlier release saved can move together, but not onto a third" {
  var saved = sample_state()
  put_farm(edit saved, ("elm", "twin"), Farm { name: "Ames\u{200e}", miles: 1 })
  put_farm(edit saved, ("elm", "cousin"), Farm { name: "Ames", miles: 2 })
  expect broken_from(saved, :manager, db => move_to(edit db, ["ames", "twin"], 3)) is none
  for broken in [
    broken_from(saved, :manager, db => move_to(edit db, ["ames", "twin"], 2)),
    broken_from(saved, :manager, db => move_to(edit db, ["cousin"], 1)),
    broken_from(saved, :manager, db => move_to(edit db, ["ames", "cousin"], 3)),
    broken_from(saved, :manager, db => {
      for id in ["new", "newer"] {
        put_farm(edit db, ("elm", id), Farm { name: "Berg", miles: 1 })
      }
    }),
  ] {
    expect broken is some(rule) and rule.contains("entered twice")
  }
}

test "a saved pair that differs in a space can be answered, shifted, renamed or removed" {
  var saved = sample_state()
  put_farm(edit saved, ames, Farm { name: "Van Wyk", miles: 2 })
  put_farm(edit saved, ("elm", "twin"), Farm { name: "VanWyk", miles: 2 })
  for broken in [
    broken_from(saved, :canvasser, db => {
      put_visit(edit db, "2", "ann", :signed)
      db.farms.put(ames, Farm { name: "Van Wyk", miles: 2, answer: :signed, answer_id: "2" })
    }),
    broken_from(saved, :manager, db => move_to(edit db, ["ames", "twin"], 3)),
    broken_from(saved, :manager, db => put_farm(edit db, ames, Farm { name: "Ott", miles: 2 })),
    broken_from(saved, :manager, db => {
      db.farms.remove(("elm", "twin"))
      db.contacts.remove(("elm", "twin"))
    }),
  ] {
    expect broken is none
  }

  third = Farm { name: "Van  Wyk", miles: 2 }
  expect broken_from(saved, :manager, db => put_farm(edit db, ("elm", "third"), third))
      is some(rule)
    and rule.contains("entered twice")
}

fn move_to(edit db: State, ids: [Str], miles: Distance) {
  for id in ids {
    expect db.farms.update(("elm", id), farm => { farm.miles = miles })
  }
}

test "only a manager can change a phone number" {
  contact = Private("ames", Contact { address: "", phone: "555-0101" })
  expect broken_by(:manager, db => db.contacts.put(ames, contact)) is none
  expect breaks("a farm's details", :canvasser, db => db.contacts.put(ames, contact))
}

test "every farm is on a road, and has a contact" {
  farm = Farm { name: "Berg", miles: 1 }
  expect breaks("on a road", :manager, db => put_farm(edit db, ("oak", "berg"), farm))
  expect breaks("on a road", :manager, db => db.roads.remove("elm"))
  expect breaks("come and go", :manager, db => db.contacts.remove(ames))
  expect breaks("come and go", :manager, db => {
    db.visits.clear()
    db.farms.remove(ames)
  })
}

fn put_visit(edit db: State, id: Str, by: Str, outcome: Outcome, at: Moment = Moment.epoch()) {
  db.visits.put(("elm", "ames", id), Private(by, Visit { outcome, note: "", at }))
}

fn sign_ames(edit db: State, answer_id: Str) {
  db.farms.put(ames, Farm { name: "Ames", miles: 1, answer: :signed, answer_id })
}

test "an answer changes only by a new visit that gave it" {
  expect breaks(
    "only by a visit",
    each(Role.canvasser, Role.manager),
    db => sign_ames(edit db, each("1", "2")),
  )
  for outcome in Outcome.all {
    broken = broken_by(:canvasser, db => {
      put_visit(edit db, "2", "ann", outcome)
      sign_ames(edit db, "2")
    })

    expect (broken is none) == (outcome == :signed)
  }
}

test "an answer keeps its id until it changes, and a new farm has none" {
  expect breaks("keeps its id", :canvasser, db => {
    put_visit(edit db, "2", "ann", :nobody_home)
    db.farms.put(ames, Farm { name: "Ames", miles: 1, answer_id: "2" })
  })

  berg = Farm { name: "Berg", miles: 1, answer_id: "1" }
  expect breaks("keeps its id", :manager, db => put_farm(edit db, ("elm", "berg"), berg))
}

test "a visit can't be put in another's name, backdated, rewritten or removed" {
  expect breaks("who recorded it", :manager, db => put_visit(edit db, "2", "bo", :nobody_home))
  expect breaks(
    "who recorded it",
    :manager,
    db => put_visit(edit db, "2", "ann", :nobody_home, Moment.epoch() - 1h),
  )
  expect breaks("never rewritten", :manager, db => put_visit(edit db, "1", "ann", :declined))
  expect breaks("never rewritten", :manager, db => db.visits.remove(("elm", "ames", "1")))
}

test "a farm's visits don't outlast it" {
  expect breaks("come and go", :manager, db => {
    db.farms.remove(ames)
    db.contacts.remove(ames)
  })
}

fn signup_at(miles: units.Distance) -> Signup {
  Signup { farm_id: "{miles}", name: "Farm", miles, answer_id: "" }
}

// Pine Road's two signups reach mile 2, and its first mile is approved.
fn add_pine_road(edit db: State) {
  db.roads.insert("pine", Road { name: "Pine Road", starts_at: "", rate: 1 })
  for signup in second_mile().stretch.signups {
    put_farm(edit db, ("pine", signup.farm_id), Farm {
      name: "Farm",
      miles: signup.miles,
      answer: :signed,
    })
  }

  db.approvals.insert(("pine", "1"), first_mile())
}

fn first_mile() -> Approval {
  by_ann(Stretch { from: 0, to: 1, rate: 1, signups: [signup_at(1)] })
}

fn second_mile() -> Approval {
  by_ann(Stretch { from: 1, to: 2, rate: 1, signups: [signup_at(1), signup_at(2)] })
}

fn by_ann(approved: Stretch) -> Approval {
  Approval { road_name: "Pine Road", stretch: approved, manager_id: "ann", at: Moment.epoch() }
}

test "only a manager can approve, and only in their own name" {
  expect broken_by(:manager, db => db.approvals.put(("pine", "2"), second_mile())) is none
  expect breaks(
    "only a manager can approve",
    :canvasser,
    db => db.approvals.put(("pine", "2"), second_mile()),
  )
  forged = Approval { ..second_mile(), manager_id: "bo" }
  expect breaks(
    "only a manager can approve",
    :manager,
    db => db.approvals.put(("pine", "2"), forged),
  )
}

test "an approval can't stop short of the reach, or cover a mile twice" {
  short = by_ann(Stretch { from: 1, to: 1.5, rate: 1, signups: [signup_at(1), signup_at(1.5)] })
  wrong = each(short, first_mile())
  expect breaks("what the signups justify", :manager, db => db.approvals.put(("pine", "2"), wrong))
  expect breaks("end to end", :manager, db => {
    for id in ["2", "3"] { db.approvals.put(("pine", id), second_mile()) }
  })
}

test "an approval is never rewritten or removed" {
  expect breaks("only be withdrawn", :manager, db => db.approvals.remove(("pine", "1")))
  renamed = Approval { ..first_mile(), road_name: "Oak Road" }
  expect breaks("only be withdrawn", :manager, db => db.approvals.put(("pine", "1"), renamed))
}

test "a road stays while its approval stands" {
  expect breaks("approved road", :manager, db => {
    _ = db.farms.remove_range(:under("pine"))
    _ = db.contacts.remove_range(:under("pine"))
    db.roads.remove("pine")
  })
}

test "only a manager can withdraw an approval" {
  withdrawal = book.Withdrawal { manager_id: "ann", at: Moment.epoch(), reason: "A slip" }
  withdrawn = Approval { ..first_mile(), withdrawal }
  expect broken_by(:manager, db => db.approvals.put(("pine", "1"), withdrawn)) is none
  expect breaks("approve or withdraw", :canvasser, db => db.approvals.put(("pine", "1"), withdrawn))
}

test "an approval can't be misdated, or added as already withdrawn" {
  withdrawal = book.Withdrawal { manager_id: "ann", at: Moment.epoch(), reason: "A slip" }
  forged = each(
    Approval { ..second_mile(), at: Moment.epoch() - 1h },
    Approval { ..second_mile(), at: Moment.epoch() + 1h },
    Approval { ..second_mile(), withdrawal },
  )
  expect breaks("who made it", :manager, db => db.approvals.put(("pine", "2"), forged))
}

test "a withdrawal can't be put in another's name, or misdated" {
  now = Moment.epoch()
  (manager_id, at): (Text, Moment) = each(("bo", now), ("ann", now - 1h), ("ann", now + 1h))
  forged = Approval {
    ..first_mile(),
    withdrawal: book.Withdrawal { manager_id, at, reason: "A slip" },
  }

  expect breaks("who made it", :manager, db => db.approvals.put(("pine", "1"), forged))
}

fn withdrawn_for(reason: book.Reason, approval: Approval) -> Approval {
  Approval {
    ..approval,
    withdrawal: book.Withdrawal { manager_id: "ann", at: Moment.epoch(), reason },
  }
}

test "a stretch can't be withdrawn while it feeds another" {
  var both = sample_state()
  both.approvals.put(("pine", "2"), second_mile())
  (near, far) = (withdrawn_for("A slip", first_mile()), withdrawn_for("A slip", second_mile()))
  expect broken_from(both, :manager, db => db.approvals.put(("pine", "2"), far)) is none
  expect broken_from(both, :manager, db => db.approvals.put(("pine", "1"), near)) is some(rule)
    and rule.contains("end to end")
}

test "a withdrawal can't be undone or reworded" {
  var withdrawn = sample_state()
  withdrawn.approvals.put(("pine", "1"), withdrawn_for("A slip", first_mile()))
  again = each(first_mile(), withdrawn_for("No easement", first_mile()))
  expect broken_from(withdrawn, :manager, db => db.approvals.put(("pine", "1"), again))
      is some(rule)
    and rule.contains("only once")
}

// ## Side roads

fn branch(edit db: State, id: Str, feeder_id: Str, miles: Distance = 1) {
  is_found = db.roads.update(id, road => { road.corner = Corner { feeder_id, miles } })
  expect is_found
}

test "only a manager can set a corner, which has to be on a road" {
  expect broken_by(:manager, db => branch(edit db, "elm", "pine")) is none
  expect breaks("change a road", :canvasser, db => branch(edit db, "elm", "pine"))
  expect breaks("corner is on a road", :manager, db => branch(edit db, "elm", "oak"))
}

test "a feeder isn't removed, and no road feeds itself" {
  var saved = sample_state()
  saved.roads.insert("oak", Road { name: "Oak Road", starts_at: "", rate: 1 })
  branch(edit saved, "elm", "oak")
  expect broken_from(saved, :manager, db => db.roads.remove("oak")) is some(rule)
    and rule.contains("corner is on a road")
  expect broken_from(saved, :manager, db => branch(edit db, "oak", each("oak", "elm")))
      is some(rule)
    and rule.contains("feeds itself")
}

test "an approved road keeps its corner" {
  expect breaks("keeps its corner", :manager, db => branch(edit db, "pine", "elm"))
}

// Elm Road branches from Pine Road, and Ames has signed, which reaches its first mile.
fn with_elm_at(corner: Distance) -> State {
  var saved = sample_state()
  saved.roads.put("elm", Road { name: "Elm Road", starts_at: "", rate: 1 })
  branch(edit saved, "elm", "pine", corner)
  sign_ames(edit saved, "1")
  saved
}

fn approve_elm(edit db: State) {
  signups: List<Signup> = [Signup { farm_id: "ames", name: "Ames", miles: 1, answer_id: "1" }]
  corner = db.roads.get("elm")?.corner
  db.approvals.put(("elm", "3"), by_ann(Stretch { from: 0, to: 1, rate: 1, signups, corner }))
}

test "a side road is approved only up against approved cable, which then stays" {
  expect broken_from(with_elm_at(1), :manager, db => approve_elm(edit db)) is none
  expect broken_from(with_elm_at(1.01), :manager, db => approve_elm(edit db)) is not none

  var both = with_elm_at(1)
  approve_elm(edit both)
  withdrawn = withdrawn_for("A slip", first_mile())
  expect broken_from(both, :manager, db => db.approvals.put(("pine", "1"), withdrawn)) is some(rule)
    and rule.contains("cable to its corner")
}
