import test_tabs { becomes_true, css, wait }
import server/scenarios { anonymous }
import ./helpers/fixtures { canvassed_road, elm_road }
import ./helpers/races { race, successes }
import ./helpers/users { new_canvasser, signed_in }
import ./main { play }
import ./farms

with scenarios

test "the latest answer stands, and finding nobody home doesn't undo it" {
  play(() => {
    (elm, ann) = (elm_road(signed_in("manager")), new_canvasser("ann"))
    elm.record("Ames", :nobody_home)
    expect elm.history("Ames").current.answer == :not_asked
    elm.record("Ames", :thinking)
    ann.send(Server.visits.record(Seen.of(elm.history("Ames").current), :signed, "At the fair"))
    elm.record("Ames", :nobody_home)

    ames = elm.history("Ames")
    expect ames.current.answer == :signed
    expect ames.visits.map(visit => "{visit.canvasser} {visit.outcome.name}")
      == ["Manager nobody_home", "ann signed", "Manager thinking", "Manager nobody_home"]
    expect ames.visits[1].note == "At the fair"
    expect elm.history("Berg").visits.is_empty()
  })
}

test "of canvassers who record one household at once, one is saved and the rest are told" {
  play(() => {
    elm = elm_road(signed_in("manager"))
    canvassers = ["ann", "bo", "cy"].map(name => new_canvasser(name))
    seen = Seen.of(elm.history("Ames").current)
    replies = race(List.filled_by(3, i => {
      canvassers[i].new_call(Server.visits.record(seen, Outcome.all[i], ""))
    }))

    expect successes(replies) == 1
    expect replies.count(reply => reply.contains("Someone else has just recorded")) == 2
    expect elm.history("Ames").visits.size == 1
  })
}

test "a stranger can't read or record an answer" {
  play(() => {
    elm = elm_road(signed_in("manager"))
    ames = elm.history("Ames").current
    expect anonymous().send(Server.visits.history(elm.id, ames.farm_id)) fails e
      and e.kind is :signed_out
    expect anonymous().send(Server.visits.record(Seen.of(ames), :signed, "")) fails e
      and e.kind is :signed_out
  })
}

test "a farm isn't removed if it has signed since it was shown, and takes no answer once it is" {
  play(() => {
    elm = elm_road(signed_in("manager"))
    unsigned = elm.farm("Ames")
    elm.record("Ames", :signed)
    expect elm.manager.send(Server.farms.remove(Seen.of(unsigned))) fails e
      and e.code == "changed_elsewhere"

    seen = Seen.of(elm.history("Ames").current)
    elm.manager.send(Server.farms.remove(Seen.of(elm.farm("Ames"))))
    expect elm.manager.send(Server.visits.record(seen, :declined, "")) fails e
      and e.message == "That farm isn't in the book. It may have been removed."
  })
}

// ## Through the page

test "a canvasser records a yes, and the manager's open screen shows the new reach" with test_tabs {
  play(() => {
    elm = canvassed_road(signed_in("manager"))
    wait(24h)
    (office, tab) =
      (elm.manager.open_tab(elm.address()), new_canvasser("ann").open_tab(elm.address()))
    tab.click(css("tbody a", text: "Dahl"))
    tab.click("Yes, signed up")
    tab.type("Note", "Wants it by harvest")
    tab.click("Save answer")
    expect tab.address() == elm.address() and tab.is_visible("Saved the visit to Dahl.")
    expect becomes_true(15s, () => office.is_visible("2.40 mi") and office.is_visible("5 of 6"))
    expect office.texts(css("tbody tr"))[2..4] == [
      "Cole 1.20 Said no The line would pass it Mar 1, 2027",
      "Dahl 1.60 Signed up Within reach Mar 2, 2027",
    ]

    tab.click(css("tbody a", text: "Dahl"))
    expect tab.texts(css(".visits li")) == [
      "Yes, signed up Wants it by harvest ann, Mar 2, 2027",
      "Thinking it over Manager, Mar 1, 2027",
    ]
  })
}

test "a visit is saved once, whatever the network does" with test_tabs {
  play(() => {
    elm = elm_road(signed_in("manager"))
    tab = elm.manager.open_tab(elm.farm_address("Ames"))
    tab.click("Nobody home")
    tab.set_network(each(:lost_request(1), :lost_reply(1), :repeat(5s)))
    tab.click("Save answer")
    wait(45s)
    expect elm.history("Ames").visits.size == 1 and tab.address() == elm.address()
  })
}

test "a canvasser is stopped once if the answer changed while they were typing" with test_tabs {
  play(() => {
    elm = elm_road(signed_in("manager"))
    tab = new_canvasser("ann").open_tab(elm.farm_address("Ames"))
    expect tab.is_visible("Nobody has called on this household yet.")
    tab.click("No, thank you")
    elm.record("Ames", :signed)
    wait(5s)
    tab.click("Save answer")
    expect tab.has_text(css("dialog"), "has changed since")
    expect elm.history("Ames").current.answer == :signed
    tab.click("Save answer")
    expect elm.history("Ames").current.answer == :declined
  })
}

test "a canvasser is told if the farm that they have open is removed" with test_tabs {
  play(() => {
    elm = elm_road(signed_in("manager"))
    tab = new_canvasser("ann").open_tab(elm.farm_address("Ames"))
    elm.manager.send(Server.farms.remove(Seen.of(elm.farm("Ames"))))
    expect becomes_true(
      15s,
      () => tab.is_visible("That farm isn't in the book. It may have been removed."),
    )
  })
}
