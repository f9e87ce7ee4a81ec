import test_tabs { css, open_tab, wait }
import server/scenarios { anonymous, checkpoint, kill, start }
import ./approvals
import ./helpers/fixtures { ash_road }
import ./helpers/races { race, successes }
import ./helpers/test_road { TestRoad }
import ./helpers/users { id_of, invited, mailed_code, names_seen_by, signed_in }
import ./main { play }
import ./people
import ./reset
import ./roles { Role }

test "a manager invites someone as a manager, demotes them, and disables them"
    with scenarios, test_tabs {
  play(() => {
    (office, since) = (signed_in("manager").open_tab("/account"), checkpoint())
    office.click("People")
    office.type("Their name", "ann")
    office.type("Their email", "ann@example.com")
    office.type("Their role", "manager")
    office.click("Invite")
    anonymous().send(Server.reset.set_password(mailed_code("ann", since), "a-password"))

    ann = signed_in("ann")
    expect ann.send(Server.people.list()).size == 2
    office.click("Make ann@example.com canvasser")
    expect ann.send(Server.people.list()) fails e and e.kind is :forbidden
    office.click("Disable ann@example.com")
    expect ann.send(Server.people.list()) fails e and e.kind is :signed_out
  })
}

test "a canvasser can't invite anyone, give a role, or disable someone" with scenarios {
  play(() => {
    ((ann, _), _) = (invited("ann"), invited("bo"))
    for role in Role.all {
      inviting = Server.people.invite("cy", "cy@example.com", role)
      expect ann.send(inviting) fails e and e.kind is :forbidden
    }

    for person in signed_in("manager").send(Server.people.list()) {
      expect ann.send(Server.people.set_role(person.id, :manager)) fails e and e.kind is :forbidden
      expect ann.send(Server.people.set_disabled(person.id, true)) fails e and e.kind is :forbidden
    }
  })
}

test "a manager can disable another, even the first, but not themselves" with scenarios {
  play(() => {
    ((ann, ann_id), first) = (invited("ann", :manager), signed_in("manager"))
    _ = ann.send(Server.people.set_disabled(id_of(ann, "manager"), true))
    expect first.send(Server.people.list()) fails e and e.kind is :signed_out
    expect ann.send(Server.people.set_disabled(ann_id, true)) fails e and e.kind is :forbidden
  })
}

// ## Changing a name

test "a manager changes their own name, and their approval shows it" with scenarios, test_tabs {
  play(() => {
    ash = ash_road(signed_in("manager"))
    ash.approve()
    wait(24h)
    tab = ash.manager.open_tab("/people")
    tab.click("Rename manager@example.com")
    for wrong in ["", "  ", "x".repeat(101)] {
      tab.type("Name", wrong)
      tab.click("Save")
      expect tab.count(css(".field-error")) == 1 and names_seen_by(ash.manager) == ["Manager"]
    }

    tab.type("Name", "Treasurer")
    tab.click("Save")
    expect tab.has_text(css("main li"), "Treasurer (manager@example.com)")
    tab.click("Approvals")
    tab.click("Ash Road")
    expect tab.is_visible("Approved by Treasurer on Mar 1, 2027")
    expect tab.texts(css(".signups li")) == ["Ott Mile 1.00", "Pratt Mile 2.00"]

    tab.close()
    kill()
    start([])
    expect names_seen_by(ash.manager) == ["Treasurer"]
  })
}

test "visits and withdrawals follow their account, even after it has shared a name" with scenarios {
  play(() => {
    (ash, (bo, bo_id)) = (ash_road(signed_in("manager")), invited("bo", :manager))
    ash.approve()
    as_bo = TestRoad { ..ash, manager: bo }
    as_bo.withdraw("No permit")
    as_bo.record("Ott", :nobody_home)
    as_shown = ash.approving()
    _ = ash.manager.send(Server.people.rename(bo_id, Edit.of("bo", "Manager")))
    _ = ash.manager.send(Server.people.rename(bo_id, Edit.of("Manager", "Bo Berg")))

    expect ash.history("Ott").visits.map(visit => visit.canvasser) == ["Bo Berg", "Manager"]
    approval = copy bo.send(Server.approvals.list())[0]
    expect approval.manager == "Manager" and approval.withdrawal?.manager == "Bo Berg"

    // The withdrawal is still the one that the review showed.
    expect ash.manager.send(as_shown) succeeds
  })
}

test "a canvasser can't change any name, even their own" with scenarios {
  play(() => {
    ((ann, _), _, manager) = (invited("ann"), invited("bo"), signed_in("manager"))
    for person in manager.send(Server.people.list()) {
      renaming = Server.people.rename(person.id, Edit.of(person.name, "Cy"))
      expect ann.send(renaming) fails e and e.kind is :forbidden
    }

    expect names_seen_by(manager) == ["Manager", "ann", "bo"]
  })
}

test "an invited person's name can be corrected, until their invitation is deleted" with scenarios {
  play(() => {
    manager = signed_in("manager")
    manager.send(Server.people.invite("Anne", "ann@example.com", :canvasser))
    id = id_of(manager, "ann")
    _ = manager.send(Server.people.rename(id, Edit.of("Anne", "Ann")))
    expect names_seen_by(manager) == ["Ann", "Manager"]
    manager.send(Server.people.withdraw(id))
    expect manager.send(Server.people.rename(id, Edit.of("Ann", "Amy"))) fails e
      and e.kind is :not_found
  })
}

test "of two managers who change one name at once, only one succeeds" with scenarios {
  play(() => {
    (bo, id) = invited("bo", :manager)
    replies = race([
      signed_in("manager").new_call(Server.people.rename(id, Edit.of("bo", "Bob"))),
      bo.new_call(Server.people.rename(id, Edit.of("bo", "Beau"))),
    ])

    expect successes(replies) == 1
    expect bo.send(Server.account.my_name())
      == if replies[0].status() == 200 { "Bob" } else { "Beau" }
  })
}
