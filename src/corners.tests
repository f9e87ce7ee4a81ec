// Entering a side road, and changing where a road starts.
import calls { Seen }
import test_tabs { BrowserTab, css }
import server/scenarios { kill, start }
import ../share/corners { Corner }
import ./helpers/fixtures { ash_road, birch_road, entered, oak_and_mill, pond_spur }
import ./helpers/races { race, successes }
import ./helpers/test_road { TestRoad }
import ./helpers/users { invited, new_canvasser, signed_in }
import ./main { play }
import ./roads { RoadDetails }

with scenarios

test "a corner is set, moved and cleared, can be shared, and outlasts a restart" {
  play(() => {
    (oak, mill) = oak_and_mill(signed_in("manager"))
    pond = pond_spur(oak, 2)
    kill()
    start([])
    expect [oak, mill, pond].map(road => road.shown().details.corner)
      == [none, oak.corner_at(2), oak.corner_at(2)]

    for corner in [some(pond.corner_at(100)), oak.corner_at(0.01), none] {
      mill.move_to(corner)
      expect mill.shown().details.corner == corner
    }
  })
}

test "a road can't feed itself, directly or through others" {
  play(() => {
    (oak, mill) = oak_and_mill(signed_in("manager"))
    for feeder in [pond_spur(mill, 1), mill, copy oak] {
      expect oak.move_to(feeder.corner_at(0.5)) fails e
        and e.message == "A road can't branch from itself, or from a road that it feeds."
    }

    expect oak.shown().details.corner is none
  })
}

test "a corner has to be on a road that's in the book" {
  play(() => {
    details = RoadDetails { name: "Mill Lane", rate: 2, corner: Corner { feeder_id: "", miles: 1 } }
    expect signed_in("manager").send(Server.roads.add(details)) fails e
      and e.message.starts_with("The road that it branches from isn't in the book.")
  })
}

test "a canvasser can't set, move or clear a corner" {
  play(() => {
    ((oak, mill), ann) = (oak_and_mill(signed_in("manager")), new_canvasser("ann"))
    birch = birch_road(oak.manager, 1, [])
    for call in [
      birch.moving_to(oak.corner_at(1)), mill.moving_to(oak.corner_at(1)), mill.moving_to(none),
    ] {
      expect ann.send(call) fails e and e.kind is :forbidden
    }
  })
}

test "a feeder isn't removed until its side roads are, and the refusal names them" {
  play(() => {
    (oak, mill) = oak_and_mill(signed_in("manager"))
    pond = pond_spur(mill, 1)
    expect oak.manager.send(Server.roads.remove(Seen.of(mill.shown()))) fails e
      and e.message == "This road can't be removed while it feeds Pond Spur."

    pond.move_to(oak.corner_at(1))
    expect oak.manager.send(Server.roads.remove(Seen.of(oak.shown()))) fails e
      and e.message == "This road can't be removed while it feeds Pond Spur and Mill Lane."
    for road in [mill, pond, copy oak] {
      oak.manager.send(Server.roads.remove(Seen.of(road.shown())))
    }
  })
}

test "removing a side road is stopped by an answer on its feeder only if that alters its page" {
  play(() => {
    (oak, mill) = oak_and_mill(signed_in("manager"))
    before_the_wait_ended = Server.roads.remove(Seen.of(mill.shown()))
    oak.record("Pratt", :signed)
    expect oak.manager.send(before_the_wait_ended) fails e and e.code == "changed_elsewhere"
    as_shown = Server.roads.remove(Seen.of(mill.shown()))
    oak.record("Quinn", :signed)
    oak.manager.send(as_shown)
  })
}

test "an approved road isn't given a corner until its approval is withdrawn" {
  play(() => {
    ash = ash_road(signed_in("manager"))
    corner = birch_road(ash.manager, 1, []).corner_at(1)
    ash.approve()
    expect ash.move_to(corner) fails e
      and e.message.starts_with("This road has an approved stretch")
    ash.withdraw("It starts at Birch Road")
    ash.move_to(corner)
  })
}

test "of two managers who would each close half of a loop at once, only one succeeds" {
  play(() => {
    ash = ash_road(signed_in("manager"))
    birch = birch_road(invited("bo", :manager).0, 1, [])
    replies = race([
      ash.manager.new_call(ash.moving_to(birch.corner_at(1))),
      birch.manager.new_call(birch.moving_to(ash.corner_at(1))),
    ])

    expect successes(replies) == 1
  })
}

// ## Through the page

const branches = "It branches off another road"

fn editor_of(road: TestRoad) -> BrowserTab {
  tab = road.manager.open_tab(road.address())
  tab.click("More for this road")
  tab.click("Edit road or rate")
  tab
}

test "the manager adds a side road, and measures its farms from the corner" with test_tabs {
  play(() => {
    tab = ash_road(signed_in("manager")).manager.open_tab("/")
    tab.click("Add a road")
    tab.type("Road name", "Mill Lane")
    tab.type("Signups needed per mile", "2")
    tab.click(branches)
    expect not tab.is_visible("Where the existing line ends")
    tab.type("Branches from", "Ash Road")
    tab.type("At which mile of that road", each("0", "100.01"))
    tab.click("Add road")
    expect tab.is_visible("Enter a distance from 0.01 to 100 miles.")
    tab.type("At which mile of that road", "2.25")
    tab.click("Add road")
    expect tab.is_visible("Needs 2 signups a mile, counted from mile 2.25 of Ash Road")
    expect tab.is_visible("This road is waiting for the line to get to mile 2.25 of Ash Road.")
    tab.click("Add a farm")
    expect tab.is_visible("Miles from the corner")
  })
}

test "the road's form keeps, moves or clears a corner" with test_tabs {
  play(() => {
    (oak, mill) = oak_and_mill(signed_in("manager"))
    birch = birch_road(oak.manager, 1, [])
    keeping = editor_of(mill)
    expect keeping.texts(css("dialog option")) == ["Choose a road", "Birch Road", "Oak Road"]
    keeping.type("Road name", "Mill Road")
    keeping.click("Save")
    expect (mill.shown().details.name, mill.shown().details.corner)
      == ("Mill Road", oak.corner_at(2))

    moving = editor_of(mill)
    moving.type("Branches from", "Birch Road")
    moving.click("Save")
    expect mill.shown().details.corner == birch.corner_at(2)

    clearing = editor_of(mill)
    clearing.click(branches)
    clearing.click("Save")
    expect clearing.is_visible("Needs 2 signups a mile, counted from the existing line")
  })
}

test "a road keeps where its existing line ends while it has a corner" with test_tabs {
  play(() => {
    (oak, _) = oak_and_mill(signed_in("manager"))
    _ = pond_spur(oak, 0.5)
    ash = entered(oak.manager, RoadDetails { name: "Ash Road", starts_at: "the church", rate: 1 })
    setting = editor_of(ash)
    setting.click(branches)
    setting.type("Branches from", "Oak Road")
    setting.type("At which mile of that road", "1.00")
    setting.click("Save")
    expect setting.is_visible("Needs 1 signup a mile, counted from mile 1.00 of Oak Road")
    expect oak.manager.send(Server.roads.remove(Seen.of(oak.shown()))) fails e
      and e.message
        == "This road can't be removed while it feeds Pond Spur, Ash Road and Mill Lane."

    clearing = editor_of(ash)
    clearing.click(branches)
    clearing.click("Save")
    expect clearing.is_visible("Needs 1 signup a mile, counted from the church")
  })
}

test "the road's form says why it can't branch from a road that it feeds" with test_tabs {
  play(() => {
    (oak, _) = oak_and_mill(signed_in("manager"))
    tab = editor_of(oak)
    tab.click(branches)
    tab.type("Branches from", "Mill Lane")
    tab.type("At which mile of that road", "1")
    tab.click("Save")
    expect tab.is_visible("A road can't branch from itself, or from a road that it feeds.")
    tab.click(branches)
    tab.click("Save")
    expect tab.count(css("dialog")) == 0 and oak.shown().details.corner is none
  })
}
