import calls { Edit }
import test_tabs { becomes_true, css, wait }
import server/scenarios { anonymous, kill, start }
import ./farms
import ./helpers/fixtures { canvassed_road }
import ./helpers/races { race, successes }
import ./helpers/screens { open_review }
import ./helpers/test_road { TestRoad }
import ./helpers/users { invited, new_canvasser, signed_in }
import ./main { play }
import ./roads { RoadDetails }

with scenarios

test "each stretch runs from the last one to the reach, and counts signups from mile 0" {
  play(() => {
    elm = canvassed_road(signed_in("manager"))
    elm.approve()
    expect elm.shown().outlook.approved_to == 0.9 and elm.shown().next_stretch is none

    elm.record("Dahl", :signed)
    second = elm.shown().next_stretch else panic("Dahl's yes opens a stretch")
    expect second.from == 0.9 and second.to == 2.4
    expect second.signups.map(signup => signup.name) == ["Ames", "Berg", "Dahl", "Engel", "Frey"]
    elm.approve()
    kill()
    start([])
    expect elm.shown().outlook.approved_to == 2.4
  })
}

test "only the manager can approve" {
  play(() => {
    elm = canvassed_road(signed_in("manager"))
    expect new_canvasser("ann").send(elm.approving()) fails e
      and e.message == "Only the manager can approve a stretch, or withdraw an approval."
    expect anonymous().send(elm.approving()) fails e and e.kind is :signed_out
    expect elm.shown().outlook.approved_to == 0
  })
}

type Upset =
  | backs_out
  | all_back_out
  | joins
  | swaps
  | wavers
  | extends
  | moved
  | renamed
  | removed
  | new_rate

fn cause(upset: Upset, elm: TestRoad) {
  match upset {
    :backs_out => elm.record("Berg", :declined)
    :all_back_out => for name in ["Ames", "Berg"] { elm.record(name, :thinking) }
    :joins => elm.record("Zook", :signed)
    :swaps => {
      elm.record("Ames", :declined)
      elm.record("Zook", :signed)
    }
    :wavers => {
      elm.record("Ames", :declined)
      elm.record("Ames", :signed)
    }
    :extends => elm.record("Dahl", :signed)
    :moved => elm.edit_farm("Ames", farm => { farm.miles = 0.3 })
    :renamed => elm.edit_farm("Ames", farm => { farm.name = "Yoder" })
    :removed => elm.manager.send(Server.farms.remove(Seen.of(elm.farm("Ames"))))
    :new_rate => {
      details = elm.shown().details
      _ = elm.manager.send(Server.roads.update(elm.id, Edit.of(details, RoadDetails {
        ..details,
        rate: 2.1,
      })))
    }
  }
}

test "approval is refused if the signups have changed, even with the same count and reach" {
  play(() => {
    var elm = canvassed_road(signed_in("manager"))
    elm.add_farm("Zook", 0.6)
    as_shown = elm.approving()
    cause(each(Upset.all), elm)
    expect elm.manager.send(as_shown) fails e and e.message == has_changed and e.code is none
    expect elm.shown().outlook.approved_to == 0
  })
}

test "a change that leaves the stretch's signups alone doesn't stop its approval" {
  play(() => {
    var elm = canvassed_road(signed_in("manager"))
    as_shown = elm.approving()
    elm.add_farm("Zook", 0.6)
    elm.record("Zook", :declined)
    elm.record("Iver", :declined)
    elm.record("Ames", :signed, "Still keen")
    elm.record("Berg", :nobody_home)
    elm.edit_farm("Ames", farm => { farm.phone = "555-0101" })
    elm.manager.send(as_shown)
    expect elm.shown().outlook.approved_to == 0.9
  })
}

test "even the manager can't approve a stretch that they've made up" {
  play(() => {
    elm = canvassed_road(signed_in("manager"))
    real = elm.shown().next_stretch else panic("the line reaches Berg")
    made_up = each(Stretch { ..real, to: 1 }, Stretch { ..real, to: 4, rate: 0.5 })
    expect elm.manager.send(Server.approvals.approve(elm.id, Seen.of(made_up))) fails e
      and e.message == has_changed
  })
}

test "of two managers who approve one stretch at once, only one succeeds" {
  play(() => {
    elm = canvassed_road(signed_in("manager"))
    ((bo, _), approving) = (invited("bo", :manager), elm.approving())
    expect successes(race([elm.manager.new_call(approving), bo.new_call(approving)])) == 1
  })
}

test "a stretch is approved once, even if the server crashes or its disk fails" {
  set_time_limit(120s)
  play(() => {
    elm = canvassed_road(signed_in("manager"))
    (same_call, approving) = (elm.manager.with_header("idempotency-key", "k1"), elm.approving())
    _ = simulate(() => same_call.post_call(approving))
    same_call.send(approving)
    expect elm.manager.send(Server.approvals.list()).size == 1
  })
}

test "a road with an approved stretch can't be removed" {
  play(() => {
    elm = canvassed_road(signed_in("manager"))
    elm.approve()
    expect elm.manager.send(Server.roads.remove(Seen.of(elm.shown()))) fails e
      and e.message.starts_with("This road has an approved stretch")
  })
}

// ## Through the page

test "the manager reviews a second stretch, and approves it once" with test_tabs {
  play(() => {
    elm = canvassed_road(signed_in("manager"))
    elm.approve()
    for name in ["Cole", "Dahl"] { elm.record(name, :signed) }
    tab = elm.manager.open_tab(elm.address())
    expect tab.is_visible("Mile 0.90 to 2.40")
    expect tab.is_visible("At 2 signups a mile, reaching mile 2.40 takes 5 signups, and it has 6.")
    tab.click("Review and approve")
    expect tab.texts(css(".signups li")) == [
      "Ames Earlier stretch Mile 0.40", "Berg Earlier stretch Mile 0.90", "Cole Mile 1.20",
      "Dahl Mile 1.60", "Engel Mile 1.90", "Frey Mile 2.40",
    ]

    tab.set_network(each(:ok, :lost_reply(1), :repeat(5s)))
    tab.click("Approve")
    wait(45s)
    expect tab.count(css("dialog")) == 0
    expect tab.texts(css(".stats dd")) == ["2.40 mi", "2.40 mi", "6 of 7", "2"]
    expect tab.count(css("td", text: "Approved to build")) == 6
  })
}

test "a review stays as it was when a signup changes, and says whose it was" with test_tabs {
  play(() => {
    elm = canvassed_road(signed_in("manager"))
    tab = open_review(elm.manager, elm)
    elm.record("Berg", :declined)
    expect becomes_true(15s, () => tab.is_disabled("Approve"))
    expect tab.is_visible("The signups have changed since you opened this: Berg.")
    expect tab.count(css(".signups li")) == 2

    tab.click("Show the latest")
    expect tab.texts(css(".signups li")) == ["Ames Mile 0.40"]
    tab.click("Approve")
    expect elm.shown().outlook.approved_to == 0.4
  })
}

test "an approval that a canvasser's answer overtakes is refused, in plain words" with test_tabs {
  play(() => {
    elm = canvassed_road(signed_in("manager"))
    tab = open_review(elm.manager, elm, has_sent: true)
    elm.record("Ames", :declined)
    expect becomes_true(15s, () => tab.is_visible(has_changed))
    wait(10s)  // The page has tried again, and its first request is still on its way.
    expect elm.shown().outlook.approved_to == 0
  })
}

test "a canvasser sees what's waiting, and is warned if signups fall short afterward"
    with test_tabs {
  play(() => {
    elm = canvassed_road(signed_in("manager"))
    tab = new_canvasser("ann").open_tab(elm.address())
    expect tab.is_visible("It's waiting for the manager's approval.")
    expect not tab.is_visible("Review and approve")

    elm.approve()
    expect becomes_true(
      15s,
      () => tab.is_visible("All that today's signups reach has been approved."),
    )
    expect tab.count(css(".alert")) == 0
    elm.record("Berg", :declined)
    warning = "The line is approved to mile 0.90, but today's signups reach only mile 0.40."
    expect becomes_true(15s, () => tab.is_visible(warning))
    expect tab.texts(css(".stats dd")) == ["0.40 mi", "0.90 mi", "1 of 4", "3"]
  })
}

test "a review says if the rate has changed, or if there's nothing left to approve" with test_tabs {
  play(() => {
    elm = canvassed_road(signed_in("manager"))
    tab = open_review(elm.manager, elm)
    cause(:new_rate, elm)
    expect becomes_true(15s, () => tab.has_text(css("dialog .alert"), "The rate"))
    elm.approve()
    expect becomes_true(15s, () => tab.is_visible("This stretch is no longer ready to approve."))
    expect tab.is_disabled("Approve") and not tab.is_visible("Show the latest")
  })
}
