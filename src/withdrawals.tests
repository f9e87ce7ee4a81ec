import calls { Seen }
import test_tabs { BrowserTab, becomes_true, css, wait }
import server/scenarios
import ./approvals
import ./helpers/fixtures { ash_road, ash_with_no_easement, canvassed_road }
import ./helpers/races { race }
import ./helpers/screens { expect_outlooks, open_review }
import ./helpers/test_road { TestRoad }
import ./helpers/users { invited, new_canvasser, signed_in }
import ./main { play }
import ./roads
import ./farms

with scenarios, test_tabs

fn twice_approved() -> TestRoad {
  elm = canvassed_road(signed_in("manager"))
  elm.approve()
  elm.record("Dahl", :signed)
  wait(24h)
  elm.approve()
  elm
}

test "approvals are listed newest first, and keep their signups as they were" {
  play(() => {
    tab = new_canvasser("ann").open_tab("/approvals")
    expect tab.is_visible("No stretch has been approved yet.")
    tab.close()
    ash = ash_road(signed_in("manager"))
    elm = twice_approved()
    ash.approve()
    elm.edit_farm("Frey", farm => { farm.name = "Yoder" })

    office = elm.manager.open_tab("/approvals")
    expect office.texts(css("tbody tr")) == [
      "Ash Road Mile 0.00 to 2.00 2.00 2 Mar 2, 2027 Approved",
      "Elm Road Mile 0.90 to 2.40 1.50 3 Mar 2, 2027 Approved",
      "Elm Road Mile 0.00 to 0.90 0.90 2 Mar 1, 2027 Approved",
    ]

    office.click(test_tabs.in_row("Mile 0.90 to 2.40", "Elm Road"))
    expect office.texts(css(".signups li")).last() == "Frey Mile 2.40"
  })
}

test "a manager withdraws an approval with a reason, and the stretch can be approved again" {
  play(() => {
    elm = twice_approved()
    latest = copy elm.manager.send(Server.approvals.list())[0]
    address: Text = "/approvals/{elm.id}/{latest.id}"
    expect not new_canvasser("ann").open_tab(address).is_visible("Withdraw approval")

    tab = invited("bo", :manager).0.open_tab(address)
    tab.click("Withdraw approval")
    tab.type("Reason", "No easement yet")
    tab.click("Withdraw")
    expect tab.is_visible("Approved by Manager on Mar 2, 2027")
    expect tab.is_visible("Withdrawn by bo on Mar 2, 2027: No easement yet")
    expect elm.shown().outlook.approved_to == 0.9
    elm.approve()
    tab.click("Approvals")
    expect tab.texts(css("tbody .badge")) == ["Approved", "Withdrawn", "Approved"]
  })
}

test "only a manager withdraws, farthest stretch first, and the record outlasts the road" {
  play(() => {
    elm = twice_approved()
    newest_first = elm.manager.send(Server.approvals.list())
    withdrawals =
      newest_first.map(approval => Server.approvals.withdraw(elm.id, approval.id, "A slip"))
    [far, near] = withdrawals else panic("there are two approvals")
    expect new_canvasser("ann").send(far) fails e and e.kind is :forbidden
    expect elm.manager.send(near) fails e and e.message.starts_with("A farther stretch")
    elm.manager.send(far)
    expect elm.manager.send(far) fails e
      and e.message == "That approval has already been withdrawn."
    elm.manager.send(near)

    elm.manager.send(Server.roads.remove(Seen.of(elm.shown())))
    expect elm.manager.send(Server.approvals.list()).count(it => it.road_name == "Elm Road") == 2
  })
}

// ## Approving withdrawn miles again

const no_easement = "Mile 0.00 to 2.00 was approved before. Withdrawn by Manager on Mar 1, 2027: No easement across Pratt"

fn once_withdrawn() -> TestRoad {
  ash = ash_road(signed_in("manager"))
  ash.approve()
  ash.withdraw("No easement across Pratt")
  ash
}

fn withdrawals_on_card(tab: BrowserTab) -> List<Text> {
  tab.texts(css(".next-stretch .withdrawals li"))
}

fn withdrawals_in_review(tab: BrowserTab) -> List<Text> { tab.texts(css("dialog .withdrawals li")) }

test "a withdrawn stretch comes back with its reason, even when it has grown" {
  play(() => {
    ash = once_withdrawn()
    expect withdrawals_on_card(new_canvasser("ann").open_tab(ash.address())) == [no_easement]
    tab = ash.manager.open_tab(ash.address())
    expect withdrawals_on_card(tab) == [no_easement]
    tab.click("Review and approve")
    expect withdrawals_in_review(tab) == [no_easement]
    tab.click("Cancel")

    ash.record("Quinn", :signed)
    expect becomes_true(15s, () => tab.is_visible("Mile 0.00 to 2.50"))
    tab.click("Review and approve")
    expect withdrawals_in_review(tab) == [no_easement]
    tab.click("Approve")
    expect ash.shown().outlook.approved_to == 2.5
  })
}

test "a withdrawal isn't listed if it only touches the stretch, or was on another road" {
  play(() => {
    ash = once_withdrawn()
    ash.approve()
    ash.record("Quinn", :signed)
    (address, span): (Text, Text) = each(
      (ash.address(), "Mile 2.00 to 2.50"),
      (canvassed_road(ash.manager).address(), "Mile 0.00 to 0.90"),
    )
    tab = ash.manager.open_tab(address)
    tab.click("Review and approve")
    expect tab.has_text(css("dialog"), span) and tab.count(css(".withdrawals")) == 0
  })
}

test "withdrawals are listed by when they were made, and name who made them" {
  play(() => {
    elm = twice_approved()
    TestRoad { ..elm, manager: invited("bo", :manager).0 }.withdraw("No permit")
    wait(24h)
    elm.withdraw("No crew")
    elm.approve()
    wait(24h)
    elm.withdraw("No cable")

    tab = open_review(elm.manager, elm)
    expect withdrawals_in_review(tab) == [
      "Mile 0.00 to 2.40 was approved before. Withdrawn by Manager on Mar 4, 2027: No cable",
      "Mile 0.00 to 0.90 was approved before. Withdrawn by Manager on Mar 3, 2027: No crew",
      "Mile 0.90 to 2.40 was approved before. Withdrawn by bo on Mar 2, 2027: No permit",
    ]

    expect withdrawals_on_card(tab) == withdrawals_in_review(tab)
  })
}

// ## Approving a withdrawn household again

const remeasured =
  "Mile 0.00 to 2.00 was approved before. Withdrawn by Manager on Mar 1, 2027: Remeasured"

const quinns_easement =
  "Mile 2.00 to 2.50 was approved before. Withdrawn by Manager on Mar 1, 2027: No easement to Quinn"

fn all_withdrawn() -> TestRoad {
  ash = ash_with_no_easement(signed_in("manager"))
  ash.withdraw("Remeasured")
  ash
}

test "a shift doesn't hide a household's withdrawal from the next review" {
  play(() => {
    ash = all_withdrawn()
    ash.shift(:subtract, 0.5)
    tab = ash.manager.open_tab(ash.address())
    expect withdrawals_on_card(tab) == [remeasured, quinns_easement]

    ready = ash.shown().next_stretch else panic("Quinn is within reach")
    first_id = copy ash.manager.send(Server.approvals.list())[1].id
    expect ash.manager.send(Server.approvals.approve(ash.id, Seen.of(ready), [first_id])) fails e
      and e.message == approvals.was_withdrawn

    tab.click("Review and approve")
    expect tab.has_text(css("dialog"), "Mile 0.00 to 2.00 of Ash Road.")
    expect withdrawals_in_review(tab) == [remeasured, quinns_easement]
    tab.click("Approve")
    expect ash.shown().outlook.approved_to == 2
  })
}

test "a withdrawal isn't listed for the households that it only passed on its way" {
  play(() => {
    ash = all_withdrawn()
    ash.record("Quinn", :declined)
    tab = open_review(ash.manager, ash)
    expect tab.has_text(css("dialog"), "Mile 0.00 to 2.00 of Ash Road.")
    expect withdrawals_in_review(tab) == [remeasured]
  })
}

test "a withdrawal follows a household that's moved and renamed" {
  play(() => {
    ash = all_withdrawn()
    ash.edit_farm("Quinn", farm => {
      farm.name = "Quin"
      farm.miles = 1.5
    })

    expect withdrawals_on_card(ash.manager.open_tab(ash.address())) == [remeasured, quinns_easement]
  })
}

test "editing one farm's distance moves it into or out of what's approved, but not its approval" {
  play(() => {
    ash = ash_with_no_easement(signed_in("manager"))
    move_by_form(ash, "Quinn", "1.50")
    expect_outlooks(ash, ["Quinn"], "Approved to build")
    move_by_form(ash, "Pratt", "2.25")
    expect_outlooks(ash, ["Pratt"], "Within reach")

    tab = ash.manager.open_tab(ash.address())
    expect tab.texts(css(".next-stretch h3")) == ["Mile 2.00 to 2.25"]
    expect withdrawals_on_card(tab) == [quinns_easement]
    tab.click("Approvals")
    tab.click(test_tabs.in_row("Mile 0.00 to 2.00", "Ash Road"))
    expect tab.texts(css(".signups li")) == ["Ott Mile 1.00", "Pratt Mile 2.00"]
  })
}

fn move_by_form(road: TestRoad, name: Str, miles: Str) {
  tab = road.manager.open_tab(road.farm_address(name))
  tab.click("Edit farm")
  tab.type("Miles from the existing line", miles)
  tab.click("Save")
  tab.close()
}

test "a farm or a road that's entered again has none of the old one's withdrawals" {
  play(() => {
    var ash = all_withdrawn()
    ash.manager.send(Server.farms.remove(Seen.of(ash.farm("Quinn"))))
    ash.add_farm("Quinn", 1.5)
    ash.record("Quinn", :signed)
    tab = ash.manager.open_tab(ash.address())
    expect tab.texts(css(".next-stretch h3")) == ["Mile 0.00 to 2.00"]
    expect withdrawals_on_card(tab) == [remeasured]

    ash.manager.send(Server.roads.remove(Seen.of(ash.shown())))
    again = ash_road(ash.manager)
    again.record("Quinn", :signed)
    tab.visit(again.address())
    expect tab.texts(css(".next-stretch h3")) == ["Mile 0.00 to 2.50"]
    expect withdrawals_on_card(tab).is_empty()
    tab.click("Approvals")
    expect tab.texts(css("tbody tr")) == [
      "Ash Road Mile 2.00 to 2.50 0.50 1 Mar 1, 2027 Withdrawn",
      "Ash Road Mile 0.00 to 2.00 2.00 2 Mar 1, 2027 Withdrawn",
    ]
  })
}

// ## A withdrawal while a review is open

const new_withdrawal = "There has been a withdrawal on this stretch since you opened it."

test "a review that a withdrawal overtakes is refused, until its reason has been shown" {
  play(() => {
    (ash, (bo, _)) = (ash_road(signed_in("manager")), invited("bo", :manager))
    has_sent = each(false, true)
    tab = open_review(bo, ash, has_sent)
    ash.approve()
    ash.withdraw("No easement across Pratt")
    wait(30s)
    expect tab.is_visible(approvals.was_withdrawn) == has_sent
    expect tab.is_visible(new_withdrawal) and tab.is_disabled("Approve")
    expect withdrawals_in_review(tab).is_empty() and bo.send(Server.approvals.list()).size == 1

    tab.set_network(:ok)
    tab.click("Show the latest")
    expect withdrawals_in_review(tab) == [no_easement] and not tab.is_visible(new_withdrawal)
    expect not tab.is_visible(approvals.was_withdrawn)
    tab.click("Approve")
    expect ash.shown().outlook.approved_to == 2
  })
}

test "a review tells of a withdrawal even if its signups have changed too" {
  play(() => {
    ash = ash_road(signed_in("manager"))
    tab = open_review(ash.manager, ash)
    ash.approve()
    ash.withdraw("No easement across Pratt")
    ash.record("Quinn", :signed)
    expect becomes_true(
      15s,
      () => tab.is_visible("The signups have changed since you opened this: Quinn."),
    )
    expect tab.is_visible(new_withdrawal)
  })
}

test "having seen one withdrawal doesn't cover the next, even with the same reason" {
  play(() => {
    ash = once_withdrawn()
    as_shown = ash.approving()
    ash.approve()
    ash.withdraw("No easement across Pratt")
    expect ash.manager.send(as_shown) fails e and e.message == approvals.was_withdrawn
    expect ash.manager.send(Server.approvals.list()).size == 2
  })
}

test "a new withdrawal on another road doesn't stop an approval, nor an old one farther out" {
  play(() => {
    ash = once_withdrawn()
    ash.approve()
    ash.record("Quinn", :signed)
    ash.approve()
    for _ in 0..2 { ash.withdraw("No permit") }
    ash.record("Quinn", :declined)
    tab = open_review(ash.manager, ash)
    expect withdrawals_in_review(tab).size == 2

    elm = canvassed_road(ash.manager)
    elm.approve()
    elm.withdraw("No crew")
    wait(15s)
    tab.click("Approve")
    expect ash.shown().outlook.approved_to == 2
  })
}

test "an old review is refused whether it arrives before or after a withdrawal" {
  play(() => {
    (ash, (bo, _)) = (ash_road(signed_in("manager")), invited("bo", :manager))
    as_shown = ash.approving()
    ash.approve()
    id = copy bo.send(Server.approvals.list())[0].id
    replies = race([
      ash.manager.new_call(Server.approvals.withdraw(ash.id, id, "No permit")),
      bo.new_call(as_shown),
      ash.manager.new_call(as_shown),
    ])

    expect replies.map(reply => reply.status() == 200) == [true, false, false]
    expect ash.shown().outlook.approved_to == 0
  })
}
