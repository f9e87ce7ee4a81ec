import test_tabs { css }
import server/scenarios { anonymous }
import ../share/answers { Outcome }
import ./helpers/fixtures { birch_road, canvassed_road, elm_road }
import ./helpers/users { new_canvasser, signed_in }
import ./main { play }
import ./roads

with scenarios

test "a canvasser can read a farm but not add, change or remove one" {
  play(() => {
    (elm, ann) = (elm_road(signed_in("manager")), new_canvasser("ann"))
    ames = elm.farm("Ames")
    moved = FarmDetails { ..ames.details, miles: 0.1 }
    expect ann.send(Server.farms.one(elm.id, ames.id)).details == ames.details
    expect ann.send(Server.farms.add(elm.id, moved)) fails e and e.kind is :forbidden
    expect ann.send(Server.farms.update(elm.id, ames.id, Edit.of(ames.details, moved))) fails e
      and e.kind is :forbidden
    expect ann.send(Server.farms.remove(Seen.of(ames))) fails e and e.kind is :forbidden
    expect anonymous().send(Server.farms.one(elm.id, ames.id)) fails e and e.kind is :signed_out
  })
}

test "a farm can't be entered twice, but relatives down the road can share its name" {
  play(() => {
    manager = signed_in("manager")
    elm = elm_road(manager)
    (twin, berg) = (FarmDetails { name: "AMES", miles: 0.4 }, elm.farm("Berg"))
    refusal = "AMES is already in the book at mile 0.40."
    expect manager.send(Server.farms.add(elm.id, twin)) fails e and e.message == refusal
    expect manager.send(Server.farms.update(elm.id, berg.id, Edit.of(berg.details, twin))) fails e
      and e.message == refusal
    _ = manager.send(Server.farms.add(elm.id, FarmDetails { name: "Ames", miles: 0.5 }))
  })
}

test "a farm can't be entered again with a phone's apostrophe, or an extra space" {
  play(() => {
    var elm = elm_road(signed_in("manager"))
    (name, again): (Text, Text) = each(("O'Brien", "O’Brien"), ("Van Wyk", "Van  Wyk"))
    elm.add_farm(name, 1)
    expect elm.manager.send(Server.farms.add(elm.id, FarmDetails { name: again, miles: 1 })) fails e
      and e.message == "{again} is already in the book at mile 1.00."
  })
}

test "a farm isn't changed or removed from a screen that's out of date" {
  play(() => {
    manager = signed_in("manager")
    elm = elm_road(manager)
    ames = elm.farm("Ames")
    change = Edit.of(ames.details, FarmDetails { ..ames.details, phone: "555-0101" })
    _ = manager.send(Server.farms.update(elm.id, ames.id, change))
    expect elm.farm("Ames").details.phone == "555-0101"
    expect manager.send(Server.farms.update(elm.id, ames.id, change)) fails e
      and e.code == "changed_elsewhere"
    expect manager.send(Server.farms.remove(Seen.of(ames))) fails e
      and e.code == "changed_elsewhere"

    manager.send(Server.farms.remove(Seen.of(elm.farm("Ames"))))
    expect elm.farm("Ames") fails e and e.kind is :not_found
  })
}

test "a changed answer stops the removal of a farm or its road, but a new note doesn't" {
  play(() => {
    (elm, outcome) = (canvassed_road(signed_in("manager")), each(Outcome.all))
    removal = each(
      Server.farms.remove(Seen.of(elm.farm("Ames"))),
      Server.roads.remove(Seen.of(elm.shown())),
    )
    elm.record("Ames", outcome, "Call after chores")
    if outcome is :signed | :nobody_home {
      elm.manager.send(removal)
      expect elm.farm("Ames") fails e and e.kind is :not_found
    } else {
      expect elm.manager.send(removal) fails e and e.code == "changed_elsewhere"
    }
  })
}

test "a farm needs a road that's in the book" {
  play(() => {
    adding = Server.farms.add("nowhere", FarmDetails { name: "Ames", miles: 1 })
    expect signed_in("manager").send(adding) fails e and e.kind is :not_found
  })
}

test "a full road takes no more farms, though another road does" {
  var db = State {}
  for number in 1..=500 {
    insert(edit db, ("elm", "{number}"), FarmDetails { name: "Farm {number}", miles: 1 })
  }

  extra = FarmDetails { name: "Ames", miles: 1 }
  expect insert(edit db, ("elm", "extra"), extra) fails e
    and e.message == "A road holds up to 500 farms."
  insert(edit db, ("oak", "extra"), extra)
}

test "a look-alike that an earlier release saved can still be given a phone number" {
  var db = State {}
  twin = Farm { name: "O’Brien", miles: 1 }
  db.farms.insert(("elm", "first"), Farm { name: "O'Brien", miles: 1 })
  db.farms.insert(("elm", "twin"), twin)
  details = FarmDetails { name: twin.name, miles: 1, phone: "555-0101" }
  expect save(edit db, ("elm", "twin"), twin, details) succeeds
}

// ## Through the page

test "the manager adds a farm, and a distance is never rounded for them" with test_tabs {
  play(() => {
    elm = elm_road(signed_in("manager"))
    tab = elm.manager.open_tab(elm.address())
    tab.click("Add a farm")
    tab.type("Household name", "Zook")
    tab.type("Street address", "12 Elm Rd")
    tab.type("Phone", "(319) 555-0101")
    for wrong in ["0", "-1", "100.01", "0.504", "far"] {
      tab.type("Miles from the existing line", wrong)
      tab.click("Add farm")
      expect tab.count(css(".field-error")) == 1
    }

    tab.type("Miles from the existing line", ".5")
    tab.click("Add farm")
    expect tab.texts(css("tbody tr"))[1].starts_with("Zook 0.50 12 Elm Rd Not asked yet")
    tab.click(css("tbody a", text: "Zook"))
    expect tab.texts(css(".whereabouts li")) == ["Mile 0.50", "12 Elm Rd", "(319) 555-0101"]
  })
}

test "moving a farm keeps its answer, and moving or removing it changes the reach" with test_tabs {
  play(() => {
    elm = canvassed_road(signed_in("manager"))
    tab = elm.manager.open_tab(elm.farm_address("Engel"))
    tab.click("Edit farm")
    tab.type("Miles from the existing line", "1.5")
    tab.click("Save")
    tab.click("Close")
    expect tab.texts(css(".stats dd"))[0] == "1.50 mi"

    tab.click(css("tbody a", text: "Berg"))
    tab.click("Remove farm")
    tab.click("Remove")
    expect tab.address() == elm.address() and tab.texts(css(".stats dd"))[0] == "0.40 mi"
  })
}

test "renaming a farm keeps its answer, and the form says so if it has one" with test_tabs {
  play(() => {
    (elm, outcome) = (elm_road(signed_in("manager")), each(Outcome.all))
    elm.record("Ames", outcome)
    before = elm.history("Ames")
    tab = elm.manager.open_tab(elm.farm_address("Ames"))
    tab.click("Edit farm")
    advice = "Changing the name keeps this household's answer. For new owners, remove the farm and add them."
    expect tab.is_visible(advice) == (outcome != :nobody_home)
    tab.type("Household name", "Yoder")
    tab.click("Save")
    expect elm.farm("Ames").details.name == "Yoder" and elm.history("Ames") == before
  })
}

test "a canvasser isn't offered the manager's buttons" with test_tabs {
  play(() => {
    elm = elm_road(signed_in("manager"))
    tab = new_canvasser("ann").open_tab(elm.farm_address("Ames"))
    expect not tab.is_visible("Edit farm") and not tab.is_visible("Remove farm")
    tab.click("Close")
    expect not tab.is_visible("Add a farm") and not tab.is_visible("More for this road")
  })
}

test "a pasted list goes in whole or not at all" with test_tabs {
  play(() => {
    elm = elm_road(signed_in("manager"))
    adding = Server.farms.add_many(elm.id, [FarmDetails { name: "Zook", miles: 5 }])
    expect new_canvasser("ann").send(adding) fails e and e.kind is :forbidden

    tab = elm.manager.open_tab(elm.address())
    tab.click("More for this road")
    tab.click("Paste a list of farms")
    tab.type("Farms", "Zook, 5\nAmes, 0.4")
    tab.click("Add farms")
    expect tab.is_visible("Ames is already in the book at mile 0.40.")
    expect elm.shown().outlook.stops.size == 9

    tab.type("Farms", "Zook, 5\nYoder, 0.4")
    tab.click("Add farms")
    expect tab.is_visible("Added 2 farms.") and tab.count(css("tbody tr")) == 11
  })
}

test "a slipped comma keeps the whole list out, until it's mended" with test_tabs {
  play(() => {
    birch = birch_road(signed_in("manager"), 1, [])
    tab = birch.manager.open_tab(birch.address())
    tab.click("More for this road")
    tab.click("Paste a list of farms")
    tab.type("Farms", "Ames, 0.5\nHansen, 1,25")
    tab.click("Add farms")
    expect birch.shown().outlook.stops.is_empty()
    expect tab.has_text(css("dialog"), "Line 2 may have a comma in its distance.")

    tab.type("Farms", "Ames, 0.5\nHansen, 1.25")
    tab.click("Add farms")
    expect birch.shown().outlook.stops.map(stop => stop.miles) == [0.5, 1.25]
  })
}
