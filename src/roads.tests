import test_tabs { becomes_true, css, open_tab }
import server/scenarios { anonymous, kill, start }
import ./helpers/fixtures { canvassed_road, elm_road }
import ./helpers/users { new_canvasser, sign_in_by_form, signed_in }
import ./main { play }
import ./farms

with scenarios

test "the manager adds a road, and is told what's wrong with a rate or a name" with test_tabs {
  play(() => {
    manager = signed_in("manager")
    _ = manager.send(Server.roads.add(RoadDetails { name: "Oak Road", rate: 1 }))
    tab = manager.open_tab("/")
    tab.click("Add a road")
    tab.type("Road name", " oak road")
    tab.type("Signups needed per mile", "0")
    tab.click("Add road")
    expect tab.is_visible("Enter a rate from 0.01 to 100 signups a mile.")
    tab.type("Signups needed per mile", "2.5")
    tab.click("Add road")
    expect tab.is_visible("There's already a road with that name.")
    tab.type("Road name", "Elm Road")
    tab.click("Add road")

    tab.click("Roads")
    expect tab.texts(css(".road-cards h2")) == ["Elm Road", "Oak Road"]
    expect tab.is_visible("Needs 2.5 signups a mile") and tab.is_visible("Needs 1 signup a mile")
  })
}

test "a canvasser can't add a road, and a stranger can't list them" with test_tabs {
  play(() => {
    ann = new_canvasser("ann")
    tab = ann.open_tab("/")
    expect tab.is_visible("The book has no roads yet") and not tab.is_visible("Add a road")
    expect ann.send(Server.roads.add(RoadDetails { name: "Elm Road", rate: 2 })) fails e
      and e.message == "Only the manager can change roads and farms."
    expect anonymous().send(Server.roads.list()) fails e and e.kind is :signed_out
  })
}

test "a road is added once, even if it's sent again after the server is killed" {
  play(() => {
    manager = signed_in("manager")
    same_call = manager.with_header("idempotency-key", "k1")
    adding = Server.roads.add(RoadDetails { name: "Elm Road", rate: 2 })
    id = same_call.send(adding)
    kill()
    start([])
    expect same_call.send(adding) == id
    expect manager.send(Server.roads.list()).size == 1
  })
}

test "a sign-out clears every tab" with test_tabs {
  play(() => {
    _ = signed_in("manager").send(Server.roads.add(RoadDetails { name: "Elm Road", rate: 2 }))
    tab = open_tab("/")
    _ = new_canvasser("ann")
    sign_in_by_form(tab, "ann", "a-password")
    expect tab.is_visible("Elm Road")
    open_tab("/").click("Sign out")
    expect tab.is_visible("Sign in") and not tab.is_visible("Elm Road")
  })
}

test "a lower rate carries the line farther" with test_tabs {
  play(() => {
    elm = canvassed_road(signed_in("manager"))
    tab = elm.manager.open_tab(elm.address())
    tab.click("More for this road")
    tab.click("Edit road or rate")
    tab.type("Signups needed per mile", "1.25")
    tab.click("Save")
    expect tab.texts(css(".stats dd"))[0] == "4.00 mi"
  })
}

test "removing a road takes its farms, and leaves other roads alone" with test_tabs {
  play(() => {
    elm = canvassed_road(signed_in("manager"))
    oak_id = elm.manager.send(Server.roads.add(RoadDetails { name: "Oak Road", rate: 1 }))
    _ = elm.manager.send(Server.farms.add(oak_id, elm.farm("Ames").details))
    tab = elm.manager.open_tab(elm.address())
    tab.click("More for this road")
    tab.click("Remove road")
    expect tab.has_text(css("dialog"), "Its 9 farms")
    tab.click("Remove")
    expect tab.texts(css(".road-cards h2")) == ["Oak Road"]
    expect elm.farm("Ames") fails e and e.kind is :not_found
    expect elm.manager.send(Server.roads.one(oak_id)).outlook.stops.size == 1
  })
}

test "a road isn't changed or removed by a canvasser, or from a screen that's out of date" {
  play(() => {
    (elm, ann) = (elm_road(signed_in("manager")), new_canvasser("ann"))
    seen = elm.shown()
    lowering =
      Server.roads.update(elm.id, Edit.of(seen.details, RoadDetails { ..seen.details, rate: 1 }))
    removing = Server.roads.remove(Seen.of(seen))
    expect ann.send(lowering) fails e and e.kind is :forbidden
    expect ann.send(removing) fails e and e.kind is :forbidden

    elm.record("Iver", :signed)
    expect elm.manager.send(removing) fails e and e.code == "changed_elsewhere"
    _ = elm.manager.send(lowering)
    expect elm.manager.send(lowering) fails e and e.code == "changed_elsewhere"
  })
}

test "only the manager is offered the sample roads, and only in an empty book" with test_tabs {
  play(() => {
    expect not new_canvasser("ann").open_tab("/").is_visible("Try it with sample roads")
    tab = signed_in("manager").open_tab("/")
    tab.click("Try it with sample roads")
    expect becomes_true(1m, () => tab.is_visible("The sample roads are in the book."))
    expect tab.texts(css(".road-cards h2"))
      == ["Old Creamery Road", "Prairie Creek Road", "Schoolhouse Lane", "Windmill Ridge Road"]
    expect not tab.is_visible("Try it with sample roads")
    tab.click("Prairie Creek Road")
    expect tab.texts(css(".stats dd")) == ["1.30 mi", "0.00 mi", "4 of 8", "4"]
  })
}

// This is README.md's example, press for press.
test "on the sample roads, one yes leads to an approved stretch" with test_tabs {
  play(() => {
    tab = signed_in("manager").open_tab("/")
    tab.click("Try it with sample roads")
    expect becomes_true(1m, () => tab.is_visible("The sample roads are in the book."))
    tab.click("Prairie Creek Road")
    expect tab.texts(css(".stats dd"))[0] == "1.30 mi"
    expect tab.texts(css(".stars a")) == ["Schroeder", "Lindqvist"]
    expect tab.texts(css(".stars .number")) == ["+2.05 mi", "+2.05 mi"]

    tab.click(css(".stars a", text: "Schroeder"))
    tab.click("Yes, signed up")
    tab.click("Save answer")
    expect tab.texts(css(".next-stretch h3")) == ["Mile 0.00 to 2.60"]
    expect tab.is_visible("At 3 signups a mile, reaching mile 2.60 takes 8 signups, and it has 8.")

    tab.click("Review and approve")
    expect tab.count(css(".signups li")) == 8
    tab.click("Approve")
    tab.click("Roads")
    expect tab.texts(css(".stats dd"))[..2] == ["5.25 mi", "2.60 mi"]
    tab.click("Schoolhouse Lane")
    expect tab.texts(css(".next-stretch h3")) == ["Mile 0.00 to 0.75"]
  })
}
