import calls { Seen }
import test_tabs { css, wait }
import server/scenarios
import ./account { joined, signed_in }
import ./approvals
import ./fixtures { TestRoad, canvassed_road, oak_road }
import ./main { play }
import ./people { invited }
import ./roads

with scenarios, test_tabs

fn twice_approved() -> TestRoad {
  elm = canvassed_road(signed_in("manager"))
  elm.approve()
  elm.record("Dahl", :signed)
  wait(24h)
  elm.approve()
  elm
}

test "approvals are listed newest first, and keep their signups as they were" {
  play(() => {
    tab = joined("ann").open_tab("/approvals")
    expect tab.is_visible("No stretch has been approved yet.")
    tab.close()
    oak = oak_road(signed_in("manager"))
    elm = twice_approved()
    oak.approve()
    elm.edit_farm("Frey", farm => { farm.name = "Yoder" })

    office = elm.manager.open_tab("/approvals")
    expect office.texts(css("tbody tr")) == [
      "Oak Road Mile 0.00 to 2.00 2.00 2 Mar 2, 2027 Approved",
      "Elm Road Mile 0.90 to 2.40 1.50 3 Mar 2, 2027 Approved",
      "Elm Road Mile 0.00 to 0.90 0.90 2 Mar 1, 2027 Approved",
    ]

    office.click(test_tabs.in_row("Mile 0.90 to 2.40", "Elm Road"))
    expect office.texts(css(".signups li")).last() == "Frey Mile 2.40"
  })
}

test "a manager withdraws an approval with a reason, and the stretch can be approved again" {
  play(() => {
    elm = twice_approved()
    latest = copy elm.manager.send(Server.approvals.list())[0]
    address: Text = "/approvals/{elm.id}/{latest.id}"
    expect not joined("ann").open_tab(address).is_visible("Withdraw approval")

    tab = invited("bo", :manager).0.open_tab(address)
    tab.click("Withdraw approval")
    tab.type("Reason", "No easement yet")
    tab.click("Withdraw")
    expect tab.is_visible("Approved by Manager on Mar 2, 2027")
    expect tab.is_visible("Withdrawn by bo on Mar 2, 2027: No easement yet")
    expect elm.shown().outlook.approved_to == 0.9
    elm.approve()
    tab.click("Approvals")
    expect tab.texts(css("tbody .badge")) == ["Approved", "Withdrawn", "Approved"]
  })
}

test "only a manager withdraws, farthest stretch first, and the record outlasts the road" {
  play(() => {
    elm = twice_approved()
    newest_first = elm.manager.send(Server.approvals.list())
    withdrawals =
      newest_first.map(approval => Server.approvals.withdraw(elm.id, approval.id, "A slip"))
    [far, near] = withdrawals else panic("there are two approvals")
    expect joined("ann").send(far) fails e and e.kind is :forbidden
    expect elm.manager.send(near) fails e and e.message.starts_with("A farther stretch")
    elm.manager.send(far)
    expect elm.manager.send(far) fails e
      and e.message == "That approval has already been withdrawn."
    elm.manager.send(near)

    elm.manager.send(Server.roads.remove(Seen.of(elm.shown())))
    expect elm.manager.send(Server.approvals.list()).count(it => it.road_name == "Elm Road") == 2
  })
}
