import server/scenarios { anonymous }
import ./account { joined, signed_in }
import ./fixtures { elm_road }
import ./main { play }

with scenarios

test "a canvasser can read a farm but not add, change or remove one" {
  play(() => {
    (elm, ann) = (elm_road(signed_in("manager")), joined("ann"))
    ames = elm.farm("Ames")
    moved = FarmDetails { ..ames.details, miles: 0.1 }
    expect ann.send(Server.farms.one(elm.id, ames.id)).details == ames.details
    expect ann.send(Server.farms.add(elm.id, moved)) fails e and e.kind is :forbidden
    expect ann.send(Server.farms.update(elm.id, ames.id, Edit.of(ames.details, moved))) fails e
      and e.kind is :forbidden
    expect ann.send(Server.farms.remove(Seen.of(ames))) fails e and e.kind is :forbidden
    expect anonymous().send(Server.farms.one(elm.id, ames.id)) fails e and e.kind is :signed_out
  })
}

test "a farm can't be entered twice, but relatives down the road can share its name" {
  play(() => {
    manager = signed_in("manager")
    elm = elm_road(manager)
    (twin, berg) = (FarmDetails { name: "AMES", miles: 0.4 }, elm.farm("Berg"))
    refusal = "AMES is already in the book at mile 0.40."
    expect manager.send(Server.farms.add(elm.id, twin)) fails e and e.message == refusal
    expect manager.send(Server.farms.update(elm.id, berg.id, Edit.of(berg.details, twin))) fails e
      and e.message == refusal
    _ = manager.send(Server.farms.add(elm.id, FarmDetails { name: "Ames", miles: 0.5 }))
  })
}

test "a farm isn't changed or removed from a screen that's out of date" {
  play(() => {
    manager = signed_in("manager")
    elm = elm_road(manager)
    ames = elm.farm("Ames")
    change = Edit.of(ames.details, FarmDetails { ..ames.details, phone: "555-0101" })
    _ = manager.send(Server.farms.update(elm.id, ames.id, change))
    expect elm.farm("Ames").details.phone == "555-0101"
    expect manager.send(Server.farms.update(elm.id, ames.id, change)) fails e
      and e.code == "changed_elsewhere"
    expect manager.send(Server.farms.remove(Seen.of(ames))) fails e
      and e.code == "changed_elsewhere"

    manager.send(Server.farms.remove(Seen.of(elm.farm("Ames"))))
    expect elm.farm("Ames") fails e and e.kind is :not_found
  })
}

test "a farm needs a road that's in the book" {
  play(() => {
    adding = Server.farms.add("nowhere", FarmDetails { name: "Ames", miles: 1 })
    expect signed_in("manager").send(adding) fails e and e.kind is :not_found
  })
}

test "a full road takes no more farms, though another road does" {
  var db = State {}
  for number in 1..=500 {
    insert(edit db, ("elm", "{number}"), FarmDetails { name: "Farm {number}", miles: 1 })
  }

  extra = FarmDetails { name: "Ames", miles: 1 }
  expect insert(edit db, ("elm", "extra"), extra) fails e
    and e.message == "A road holds up to 500 farms."
  insert(edit db, ("oak", "extra"), extra)
}
