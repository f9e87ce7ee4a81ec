import calls { ExportCall, Seen }
import test_tabs { becomes_true, browser_only, wait }
import server/access_test { Customer }
import server/scenarios { TestClient, anonymous }
import server/two_worlds
import ../share/answers { Outcome }
import ./helpers/fixtures { entered }
import ./helpers/test_road { TestRoad }
import ./helpers/users { invited, new_canvasser, signed_in }
import ./main { play }
import ./roads { RoadDetails }
import ./visits
import ./farms
import ./people

// Everyone who is signed in works on the same book, so its routes are shared. This finds each
// export by itself, and fails if a canvasser can use one that's for managers, or a stranger or
// someone who has left can read the book.
test "each route refuses those who may not use it" with scenarios {
  set_time_limit(5m)
  access_test.run(play, set_up_users, [:shared("/*")])
}

// The test above lets a `:shared` route send anything. This one plays a scene twice, changing only
// a secret, and fails if any route then sends an outsider something different.
test "only a manager can tell what a canvasser's email address is" with scenarios {
  set_time_limit(5m)
  two_worlds.run(play, worlds => {
    (manager, (bo, _)) = (signed_in("manager"), invited("bo"))
    _ = worlds.secretly_either(
      owner: manager,
      outsiders: [bo, anonymous()],
      () => manager.post_call(Server.people.invite("Ann", "ann@example.com", :canvasser)),
      () => manager.post_call(Server.people.invite("Ann", "amy@example.com", :canvasser)),
    )

    road = set_up_road(manager, "Elm")
    for outsider in [bo, anonymous()] { pry(outsider, road, road.approving()) }
  })
}

test "a stranger or a canvasser who has left can't tell what a household said" with scenarios {
  set_time_limit(5m)
  two_worlds.run(play, worlds => {
    (manager, (leaver, leaver_id)) = (signed_in("manager"), invited("bo"))
    _ = manager.send(Server.people.set_disabled(leaver_id, true))
    elm = set_up_road(manager, "Elm")
    (seen, approving) = (Seen.of(elm.history("Elm far").current), elm.approving())
    _ = worlds.secretly_either(
      owner: manager,
      outsiders: [leaver, anonymous()],
      () => manager.post_call(Server.visits.record(seen, :signed, "Away until May")),
      () => manager.post_call(Server.visits.record(seen, :declined, "Money is tight")),
    )

    for outsider in [leaver, anonymous()] { pry(outsider, elm, approving) }
  })
}

test "a stranger or a manager who has left can't tell that a road was added" with scenarios {
  set_time_limit(5m)
  two_worlds.run(play, worlds => {
    (manager, (leaver, leaver_id)) = (signed_in("manager"), invited("bo", :manager))
    _ = manager.send(Server.people.set_disabled(leaver_id, true))
    elm = set_up_road(manager, "Elm")
    _ = worlds.secretly(
      owner: manager,
      outsiders: [leaver, anonymous()],
      () => manager.post_call(Server.roads.add(RoadDetails { name: "Oak Road", rate: 2 })),
    )

    for outsider in [leaver, anonymous()] { pry(outsider, elm, elm.approving()) }
  })
}

// The server draws the first screen itself, so a page's HTML can hold a query's results.
test "a page's HTML has the book in it only for someone who is still signed in"
    with test_tabs, scenarios {
  browser_only()
  play(() => {
    (manager, (bo, bo_id)) = (signed_in("manager"), invited("bo"))
    elm = set_up_road(manager, "Elm")
    addresses: List<Text> = ["/", "/approvals", elm.address(), elm.farm_address("Elm near")]
    for address in addresses { expect bo.get(address).contains("Elm Road") }
    _ = manager.send(Server.people.set_disabled(bo_id, true))
    for address in addresses {
      for outsider in [bo, anonymous()] { expect not outsider.get(address).contains("Elm ") }
    }
  })
}

test "an open screen stops following the book once its canvasser has left"
    with scenarios, test_tabs {
  play(() => {
    (manager, (bo, bo_id)) = (signed_in("manager"), invited("bo"))
    var elm = set_up_road(manager, "Elm")
    tab = bo.open_tab(elm.address())
    elm.add_farm("Yoder", 2)
    expect becomes_true(15s, () => tab.screen().contains("Yoder"))

    _ = manager.send(Server.people.set_disabled(bo_id, true))
    elm.add_farm("Zook", 3)
    expect not becomes_true(1m, () => tab.screen().contains("Zook"))
    expect not tab.screen().contains("Yoder")
  })
}

// These are the calls whose arguments have to agree, which two_worlds can't make up by itself.
fn pry(outsider: TestClient, road: TestRoad, approving: ExportCall<()>) {
  _ = outsider.post_call(approving)
  _ = outsider.post_call(road.shifting(:add, 1))
  for _, farm_id in road.farm_ids {
    _ = outsider.post_call(Server.visits.history(road.id, farm_id))
    _ = outsider.post_call(Server.farms.one(road.id, farm_id))
  }
}

// What a canvasser may use follows `except`, so that a route that's added later is refused too.
const only_for_managers = """
  /_calls/* except /_calls/account/* /_calls/reset/* /_calls/session /_calls/sign_out
  /_calls/roads/list /_calls/roads/one /_calls/households/on_road
  /_calls/farms/one /_calls/visits/history /_calls/visits/record
  /_calls/approvals/list /_calls/approvals/one /_calls/approvals/withdrawn_on
  /_calls/households/undecided /_calls/short_feeders/on_the_way_to
  """

const only_signed_in = """
  /_calls/* except /_calls/account/sign_in /_calls/account/join /_calls/reset/send_link
  /_calls/reset/set_password /_calls/session /_calls/sign_out
  """

// This is called for each of two canvassers, on one server.
fn set_up_users(name: Str) -> Customer {
  (canvasser, signed_out, manager) =
    (new_canvasser(name), new_canvasser("old-{name}"), signed_in("manager"))
  expect signed_out.post("/_calls/sign_out", "").status() == 204
  (leaver, leaver_id) = invited("left-{name}", :manager)
  _ = manager.send(Server.people.set_disabled(leaver_id, true))
  _ = set_up_road(manager, name)
  Customer {
    people: [copy canvasser],
    staff: [manager],
    staff_only: ["/_calls/people/*"],
    refused: [
      (canvasser, only_for_managers),
      (signed_out, only_signed_in),
      (leaver, only_signed_in),
    ],
  }
}

// The road has one stretch approved and another ready, so that every export has something to work
// on.
fn set_up_road(manager: TestClient, name: Str) -> TestRoad {
  details = RoadDetails { name: "{name} Road", rate: 2 }
  road = entered(manager, details, [("{name} near", 0.5), ("{name} far", 1)])
  for outcome in reverse Outcome.all { road.record("{name} near", outcome, "{name} called") }
  road.approve()
  road.record("{name} far", :signed)
  road
}
