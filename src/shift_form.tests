// Shifting a road's distances through the page.
import calls { Seen }
import test_tabs { BrowserTab, becomes_true, css, wait }
import server/scenarios
import ./helpers/fixtures { birch_road, oak_and_mill, oak_as_entered, pond_spur }
import ./helpers/test_road { TestRoad }
import ./helpers/users { invited, new_canvasser, signed_in }
import ./main { play }
import ./visits
import ./shifts

with scenarios, test_tabs

fn open_form(tab: BrowserTab) {
  tab.click("More for this road")
  tab.click("Shift distances")
}

fn form_on(road: TestRoad, direction: Str, miles: Str) -> BrowserTab {
  tab = road.manager.open_tab(road.address())
  open_form(tab)
  tab.click(direction)
  tab.type("Miles", miles)
  tab
}

fn preview(tab: BrowserTab) -> Text { tab.texts(css("dialog [role=status]")).join(" ") }

const changed = "A farm or a corner has been added, removed or moved since you opened this."
const approved = "This road can't be shifted, since it's approved to mile 1.00. Its approvals must be withdrawn first."
const shifted_once = "Ott 0.75, Pratt 1.75, Quinn 2.75, Mill Lane 1.75"

test "the form says what will move, and every open screen follows once it's saved" {
  play(() => {
    ((oak, mill), ann) = (oak_and_mill(signed_in("manager")), new_canvasser("ann"))
    (on_mill, doors) = (ann.open_tab(mill.address()), ann.open_tab("/doors"))
    tab = form_on(oak, "Subtract", "0.50")
    expect preview(tab)
      == "3 farms and 1 corner will move, the nearest from 1.00 to 0.50 and the farthest from 3.00 to 2.50."
    expect oak.distances() == oak_as_entered and not tab.is_visible(approved)

    tab.click("Save")
    expect tab.count(css("dialog")) == 0 and tab.texts(css(".stats dd"))[0] == "0.50 mi"
    expect tab.texts(css(".stars li")) == [
      "Pratt A yes carries the line to mile 1.50, and brings fiber to Ames and Berg on Mill Lane. "
        + "It opens Mill Lane, and adds 2.00 mi in all. +2.00 mi",
    ]

    waiting = "This road is waiting for the line to get to mile 1.50 of Oak Road."
    expect becomes_true(15s, () => on_mill.is_visible(waiting))
    best = "Pratt +2.00 mi Ames and Berg on Mill Lane Oak Road 1.50 Not asked yet"
    expect becomes_true(15s, () => doors.texts(css("tbody tr"))[0] == best)

    // The form starts afresh, so that a second press can't repeat the correction.
    open_form(tab)
    expect preview(tab) == "3 farms and 1 corner will move." and tab.value("Miles") == ""
    tab.click("Add")
    tab.type("Miles", "0.5")
    tab.click("Save")
    expect oak.distances() == oak_as_entered
  })
}

test "the nearest and the farthest may be corners" {
  play(() => {
    (oak, _) = oak_and_mill(signed_in("manager"), corner: 0.5)
    _ = pond_spur(oak, 4)
    expect preview(form_on(oak, "Add", "1.25"))
      == "3 farms and 2 corners will move, the nearest from 0.50 to 1.75 and the farthest from 4.00 to 5.25."
  })
}

test "the form says at once that approvals must be withdrawn, and takes a shift once they are" {
  play(() => {
    (oak, _) = oak_and_mill(signed_in("manager"))
    oak.approve()
    tab = oak.manager.open_tab(oak.address())
    open_form(tab)
    expect tab.is_visible(approved) and tab.is_disabled("Save") and preview(tab) == ""

    oak.withdraw("Remeasured")
    expect becomes_true(15s, () => not tab.is_visible(approved))
    tab.click("Subtract")
    tab.type("Miles", "0.25")
    tab.click("Save")
    expect oak.distances() == shifted_once
  })
}

// The page either hears of the approval in time, or has already sent its shift.
test "a form that was opened before any approval is refused once there is one" {
  play(() => {
    ((oak, _), has_sent) = (oak_and_mill(signed_in("manager")), each(false, true))
    tab = form_on(TestRoad { ..oak, manager: invited("bo", :manager).0 }, "Add", "0.01")
    if has_sent {
      tab.set_network(:late_request(5s))
      tab.click("Save")
    }

    oak.approve()
    wait(30s)
    expect tab.is_visible(shifts.has_approvals) == has_sent
    expect tab.is_visible(approved)
      and tab.is_disabled("Save")
      and oak.distances() == oak_as_entered
  })
}

test "the form refuses a number that isn't from 0.01 to 99.99, in hundredths" {
  play(() => {
    (oak, _) = oak_and_mill(signed_in("manager"))
    for miles in ["0", "0.005", "0.255", "100", "-0.5", ""] {
      tab = form_on(oak, "Add", miles)
      tab.click("Save")
      expect tab.count(css("dialog .field-error")) == 1
      expect preview(tab) == "3 farms and 1 corner will move." and oak.distances() == oak_as_entered
      tab.close()
    }
  })
}

test "the form doesn't guess which way, and follows the last choice" {
  play(() => {
    (oak, _) = oak_and_mill(signed_in("manager"))
    tab = oak.manager.open_tab(oak.address())
    open_form(tab)
    tab.type("Miles", "0.5")
    tab.click("Save")
    expect tab.count(css("dialog .field-error")) == 1 and oak.distances() == oak_as_entered
    tab.click("Add")
    tab.click("Subtract")
    expect not tab.is_checked("Add") and preview(tab).contains("from 1.00 to 0.50")
  })
}

test "the form says who would be out of range, and takes a smaller shift" {
  play(() => {
    (oak, _) = oak_and_mill(signed_in("manager"))
    tab = form_on(oak, "Subtract", "1")
    tab.click("Save")
    expect tab.is_visible(
      "Nothing was shifted, because Ott would be at mile 0.00. Distances run from 0.01 to 100 miles."
    )
    tab.type("Miles", "0.25")
    tab.click("Save")
    expect oak.distances() == shifted_once
  })
}

test "only a manager is offered a shift, and only of a road with a farm or a corner" {
  play(() => {
    birch = birch_road(signed_in("manager"), 1, [])
    tab = birch.manager.open_tab(birch.address())
    tab.click("More for this road")
    expect tab.is_visible("Remove road") and not tab.is_visible("Shift distances")
    pond = pond_spur(birch, 1)
    expect becomes_true(15s, () => tab.is_visible("Shift distances"))

    canvasser = new_canvasser("ann").open_tab(pond.address())
    expect canvasser.is_visible("Pond Spur") and not canvasser.is_visible("More for this road")
    expect not canvasser.is_visible("Shift distances")
  })
}

// The second manager's page either hears of the first's shift in time, or has already sent its own.
test "the second of two managers is refused, until they've seen the new distances" {
  play(() => {
    ((oak, _), has_sent) = (oak_and_mill(signed_in("manager")), each(false, true))
    first = form_on(oak, "Subtract", "0.25")
    second = form_on(TestRoad { ..oak, manager: invited("bo", :manager).0 }, "Subtract", "0.25")
    if has_sent {
      second.set_network(:late_request(5s))
      second.click("Save")
    }

    first.click("Save")
    wait(30s)
    expect second.is_visible(shifts.has_changed) == has_sent
    expect second.is_visible(changed) and second.is_disabled("Save")
    expect preview(second).contains("from 1.00 to 0.75") and oak.distances() == shifted_once

    second.set_network(:ok)
    second.click("Show the latest")
    expect not second.is_visible(shifts.has_changed) and second.value("Miles") == ""
    second.click("Add")
    second.type("Miles", "0.25")
    expect preview(second).contains("from 0.75 to 1.00")
    second.click("Save")
    expect oak.distances() == oak_as_entered
  })
}

test "an answer that's recorded while the form is open doesn't stop it" {
  play(() => {
    (oak, mill) = oak_and_mill(signed_in("manager"))
    tab = form_on(oak, "Subtract", "0.25")
    new_canvasser("ann").send(Server.visits.record(Seen.of(oak.history("Pratt").current), :signed))
    expect becomes_true(15s, () => tab.texts(css(".stats dd"))[0] == "2.00 mi")
    tab.click("Save")
    expect (oak.shown().outlook.reach, mill.shown().outlook.reach) == (1.75, 1)
  })
}

test "a shift whose reply is lost is made once" {
  play(() => {
    (oak, _) = oak_and_mill(signed_in("manager"))
    tab = form_on(oak, "Subtract", "0.25")
    tab.set_network(:lost_reply(1))
    tab.click("Save")
    expect becomes_true(1m, () => tab.is_visible("The distances were shifted."))
    expect tab.count(css("dialog")) == 0 and oak.distances() == shifted_once
  })
}
