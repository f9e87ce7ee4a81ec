// Approving a side road, and withdrawing the cable that feeds one.
import calls { Seen }
import test_tabs { becomes_true, css, wait }
import server/scenarios
import ../share/stretch
import ./approvals
import ./helpers/fixtures { oak_and_mill, pond_spur }
import ./helpers/races { race, successes }
import ./helpers/screens { open_review }
import ./helpers/test_road { TestRoad }
import ./helpers/users { invited, signed_in }
import ./main { play }

with scenarios

const oak_first = "Nothing was approved, because Oak Road must be approved to mile 2.00 first."

// Pratt has signed, and Oak Road is approved to Mill Lane's corner.
fn with_oak_approved() -> (TestRoad, TestRoad) {
  (oak, mill) = oak_and_mill(signed_in("manager"))
  oak.record("Pratt", :signed)
  oak.approve()
  (oak, mill)
}

fn with_both_approved() -> (TestRoad, TestRoad) {
  (oak, mill) = with_oak_approved()
  mill.approve()
  (oak, mill)
}

test "a side road is approved only once its feeder is approved to the corner" {
  play(() => {
    (oak, mill) = oak_and_mill(signed_in("manager"))
    if each(false, true) { oak.approve() }
    oak.record("Pratt", :signed)
    expect mill.shown().next_stretch is none
    first_mile = stretch.next(mill.shown().outlook, oak.corner_at(2)) else panic("Berg is reached")
    approving = Server.approvals.approve(mill.id, Seen.of(first_mile))
    expect mill.manager.send(approving) fails e and e.message == oak_first

    oak.approve()
    mill.manager.send(approving)
    expect mill.shown().outlook.approved_to == 1
  })
}

test "a withdrawal is refused only while it would cut off an approved side road" {
  play(() => {
    (oak, mill) = with_both_approved()
    oak.record("Quinn", :signed)
    oak.approve()
    oak.withdraw("No permit")
    expect oak.withdraw("No crew") fails e
      and e.message == "This stretch feeds what's approved on Mill Lane. Withdraw that first."
    mill.withdraw("No crew")
    oak.withdraw("No crew")
    expect oak.shown().outlook.approved_to == 0
  })
}

test "a refused withdrawal names each side road that it would cut off" {
  play(() => {
    (oak, _) = with_both_approved()
    pond_spur(oak, 0.01).approve()
    expect oak.withdraw("No crew") fails e and e.message.contains("on Pond Spur and Mill Lane.")
  })
}

test "an approved side road can be renamed, but its corner can't be moved or cleared" {
  play(() => {
    (oak, mill) = with_both_approved()
    for corner in [some(oak.corner_at(1.5)), none] {
      expect mill.move_to(corner) fails e and e.message.contains("where the road starts")
    }

    _ = mill.manager.send(mill.editing(road => { road.name = "Mill Road" }))
    expect mill.shown().details.name == "Mill Road"
  })
}

test "approval is refused if where the road starts has changed, but not its feeder's name" {
  play(() => {
    (oak, mill) = with_oak_approved()
    pond = pond_spur(oak, 1)
    pond.approve()
    as_shown = mill.approving()
    for corner in [some(oak.corner_at(1.5)), pond.corner_at(0.5), none] {
      mill.move_to(corner)
      expect mill.manager.send(as_shown) fails e and e.message == approvals.has_moved
    }

    from_the_existing_line = mill.approving()
    mill.move_to(oak.corner_at(2))
    expect mill.manager.send(from_the_existing_line) fails e and e.message == approvals.has_moved
    _ = oak.manager.send(oak.editing(road => { road.name = "Oak Avenue" }))
    mill.manager.send(as_shown)
  })
}

test "of a side road's approval and its feeder's withdrawal at once, only one succeeds" {
  play(() => {
    ((oak, mill), (bo, _)) = (with_oak_approved(), invited("bo", :manager))
    id = copy bo.send(Server.approvals.list())[0].id
    withdrawing = Server.approvals.withdraw(oak.id, id, "No permit")
    expect successes(race([mill.manager.new_call(mill.approving()), bo.new_call(withdrawing)])) == 1
    expect (oak.shown().outlook.approved_to, mill.shown().outlook.approved_to) is (2, 1) | (0, 0)
  })
}

// ## Through the page

test "a side road says what must be approved first, and has no badge until then" with test_tabs {
  play(() => {
    (oak, mill) = oak_and_mill(signed_in("manager"))
    first = "Oak Road must be approved to mile 2.00 first."
    (tab, cards) = (mill.manager.open_tab(mill.address()), mill.manager.open_tab("/"))
    badges = css(".road-cards li:first-child .badge")
    expect tab.texts(css(".feeder-first")) == [first] and cards.texts(badges) == ["Waiting"]

    oak.record("Pratt", :signed)
    expect becomes_true(15s, () => cards.texts(badges) == ["1 farm one yes away"])
    expect becomes_true(15s, () => tab.count(css(".wait")) == 0)
    expect tab.texts(css(".feeder-first")) == [first] and not tab.is_visible("Review and approve")

    oak.approve()
    expect becomes_true(15s, () => cards.texts(badges).has("Ready to approve"))
    expect becomes_true(15s, () => tab.is_visible("Mile 0.00 to 1.00"))
    tab.click("Review and approve")
    expect tab.is_visible("This road starts at its corner, at mile 2.00 of Oak Road.")
    tab.click("Approve")
    expect mill.shown().outlook.approved_to == 1
  })
}

test "a refusal gives a side road's new name, and Approvals its old one" with test_tabs {
  play(() => {
    (oak, mill) = with_both_approved()
    _ = mill.manager.send(mill.editing(road => { road.name = "240th Street" }))
    expect oak.withdraw("No crew") fails e
      and e.message == "This stretch feeds what's approved on 240th Street. Withdraw that first."
    expect oak.manager.open_tab("/approvals").texts(css("tbody tr")) == [
      "Mill Lane Mile 0.00 to 1.00 1.00 2 Mar 1, 2027 Approved",
      "Oak Road Mile 0.00 to 2.00 2.00 2 Mar 1, 2027 Approved",
    ]
  })
}

test "a review is refused once the feeder's approval is withdrawn" with test_tabs {
  play(() => {
    ((oak, mill), has_sent) = (with_oak_approved(), each(false, true))
    tab = open_review(invited("bo", :manager).0, mill, has_sent)
    oak.withdraw("No permit")
    wait(30s)
    expect tab.is_visible(oak_first) == has_sent
    expect tab.is_visible("This stretch is no longer ready to approve.")
    expect tab.is_disabled("Approve") and mill.shown().outlook.approved_to == 0
  })
}

test "a review is refused once the corner has moved, until the new one is shown" with test_tabs {
  play(() => {
    ((oak, mill), has_sent) = (with_oak_approved(), each(false, true))
    tab = open_review(invited("bo", :manager).0, mill, has_sent)
    mill.move_to(oak.corner_at(1.5))
    wait(30s)
    expect tab.is_visible(approvals.has_moved) == has_sent
    expect tab.is_visible("Where this road starts has changed since you opened this.")
    expect tab.has_text(css("dialog"), "mile 2.00 of Oak Road")
    expect tab.is_disabled("Approve") and mill.shown().outlook.approved_to == 0

    tab.set_network(:ok)
    tab.click("Show the latest")
    expect tab.has_text(css("dialog"), "mile 1.50 of Oak Road")
    tab.click("Approve")
    expect mill.shown().outlook.approved_to == 1
  })
}
