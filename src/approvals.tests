import calls { Edit }
import tasks
import server/scenarios { anonymous, kill, start }
import ./account { joined, signed_in }
import ./farms
import ./fixtures { TestRoad, canvassed_road }
import ./main { play }
import ./people { invited }
import ./roads { RoadDetails }

with scenarios

test "each stretch runs from the last one to the reach, and counts signups from mile 0" {
  play(() => {
    elm = canvassed_road(signed_in("manager"))
    elm.approve()
    expect elm.shown().outlook.approved_to == 0.9 and elm.shown().next_stretch is none

    elm.record("Dahl", :signed)
    second = elm.shown().next_stretch else panic("Dahl's yes opens a stretch")
    expect second.from == 0.9 and second.to == 2.4
    expect second.signups.map(signup => signup.name) == ["Ames", "Berg", "Dahl", "Engel", "Frey"]
    elm.approve()
    kill()
    start([])
    expect elm.shown().outlook.approved_to == 2.4
  })
}

test "only the manager can approve" {
  play(() => {
    elm = canvassed_road(signed_in("manager"))
    expect joined("ann").send(elm.approving()) fails e
      and e.message == "Only the manager can approve a stretch, or withdraw an approval."
    expect anonymous().send(elm.approving()) fails e and e.kind is :signed_out
    expect elm.shown().outlook.approved_to == 0
  })
}

type Upset =
  | backs_out
  | all_back_out
  | joins
  | swaps
  | wavers
  | extends
  | moved
  | renamed
  | removed
  | new_rate

fn cause(upset: Upset, elm: TestRoad) {
  match upset {
    :backs_out => elm.record("Berg", :declined)
    :all_back_out => for name in ["Ames", "Berg"] { elm.record(name, :thinking) }
    :joins => elm.record("Zook", :signed)
    :swaps => {
      elm.record("Ames", :declined)
      elm.record("Zook", :signed)
    }
    :wavers => {
      elm.record("Ames", :declined)
      elm.record("Ames", :signed)
    }
    :extends => elm.record("Dahl", :signed)
    :moved => elm.edit_farm("Ames", farm => { farm.miles = 0.3 })
    :renamed => elm.edit_farm("Ames", farm => { farm.name = "Yoder" })
    :removed => elm.manager.send(Server.farms.remove(Seen.of(elm.farm("Ames"))))
    :new_rate => {
      details = elm.shown().details
      _ = elm.manager.send(Server.roads.update(elm.id, Edit.of(details, RoadDetails {
        ..details,
        rate: 2.1,
      })))
    }
  }
}

test "approval is refused if the signups have changed, even with the same count and reach" {
  play(() => {
    var elm = canvassed_road(signed_in("manager"))
    elm.add_farm("Zook", 0.6)
    as_shown = elm.approving()
    cause(each(Upset.all), elm)
    expect elm.manager.send(as_shown) fails e and e.message == has_changed
    expect elm.shown().outlook.approved_to == 0
  })
}

test "a change that leaves the stretch's signups alone doesn't stop its approval" {
  play(() => {
    var elm = canvassed_road(signed_in("manager"))
    as_shown = elm.approving()
    elm.add_farm("Zook", 0.6)
    elm.record("Zook", :declined)
    elm.record("Iver", :declined)
    elm.record("Ames", :signed, "Still keen")
    elm.record("Berg", :nobody_home)
    elm.edit_farm("Ames", farm => { farm.phone = "555-0101" })
    elm.manager.send(as_shown)
    expect elm.shown().outlook.approved_to == 0.9
  })
}

test "even the manager can't approve a stretch that they've made up" {
  play(() => {
    elm = canvassed_road(signed_in("manager"))
    real = elm.shown().next_stretch else panic("the line reaches Berg")
    made_up = each(Stretch { ..real, to: 1 }, Stretch { ..real, to: 4, rate: 0.5 })
    expect elm.manager.send(Server.approvals.approve(elm.id, Seen.of(made_up))) fails e
      and e.message == has_changed
  })
}

test "of two managers who approve one stretch at once, only one succeeds" {
  play(() => {
    elm = canvassed_road(signed_in("manager"))
    (managers, call) = ([copy elm.manager, invited("bo", :manager).0], elm.approving())
    simulate(only: [], () => {
      replies = tasks.map_index(2, i => managers[i].post_call(call))
      expect replies.count(reply => reply.status() == 200) == 1
    })
  })
}

test "a road with an approved stretch can't be removed" {
  play(() => {
    elm = canvassed_road(signed_in("manager"))
    elm.approve()
    expect elm.manager.send(Server.roads.remove(Seen.of(elm.shown()))) fails e
      and e.message.starts_with("This road has an approved stretch")
  })
}
