#!/usr/bin/env python3
"""Takes the largest road that the book allows through the built server, from entry to approval."""
import http.cookiejar
import json
import os
import re
import subprocess
import tempfile
import time
import urllib.error
import urllib.request

URL = os.environ["URL"].rstrip("/")
MANAGER = {"email": "manager@example.com", "password": "a long enough password"}
CANVASSER = {"email": "bo@example.com", "password": "another long password"}
cookies = http.cookiejar.CookieJar()
browser = urllib.request.build_opener(
    urllib.request.ProxyHandler({}), urllib.request.HTTPCookieProcessor(cookies)
)


def call(export, **arguments):
    headers = {"content-type": "application/json", "origin": URL}
    request = urllib.request.Request(f"{URL}/_calls/{export}", json.dumps(arguments).encode(), headers)
    try:
        return json.loads(browser.open(request, timeout=30).read() or "null")
    except urllib.error.HTTPError as refusal:
        raise SystemExit(f"{export} got {refusal.code}: {refusal.read()}")


def refusal_of(export, **arguments):
    try:
        call(export, **arguments)
    except SystemExit as refusal:
        return str(refusal)
    raise SystemExit(f"{export} wasn't refused")


def wait_until_serving():
    for _ in range(300):
        try:
            return browser.open(f"{URL}/healthz", timeout=5)
        except OSError:
            time.sleep(0.1)
    raise SystemExit("the server didn't start")


def add_full_road(name, corner=None):
    road_id = call("roads/add", details={"name": name, "starts_at": "", "rate": 2.5, "corner": corner})

    # There's a farm every fifth of a mile out to mile 100, and each field is as long as it may be.
    farms = [
        {"name": str(n).ljust(100, "x"), "miles": n / 5, "address": "a" * 120, "phone": "5" * 40}
        for n in range(1, 501)
    ]
    call("farms/add_many", road_id=road_id, list=farms)
    return road_id, call("roads/one", id=road_id)["outlook"]["stops"]


def sign(road_id, stops):
    for stop in stops:
        seen = {"road_id": road_id, "farm_id": stop["id"], "answer": "not_asked", "answer_id": ""}
        call("visits/record", seen=seen, outcome="signed", note="n" * 500)


def check_full_road():
    road_id, stops = add_full_road("Long Road")
    sign(road_id, stops[:200])

    # The nearest 200 reach mile 40. One more would justify 80.4 miles, which takes in 202 farms.
    started = time.monotonic()
    road = call("roads/one", id=road_id)
    assert road["outlook"]["reach"] == 40
    assert len(road["outlook"]["openings"]) == 202
    assert len(call("households/on_road", road_id=road_id)) == 500
    assert len(call("households/undecided")["doors"]) == 300
    call("approvals/approve", road_id=road_id, seen=road["next_stretch"])
    assert call("roads/one", id=road_id)["outlook"]["approved_to"] == 40
    print(f"Reading and approving the road took {time.monotonic() - started:.2f} seconds.")


def check_signups_short():
    road_id, stops = add_full_road("Lonely Road")
    sign(road_id, stops[-1:])
    assert call("households/on_road", road_id=road_id)[-1]["prospect"] == {"short_by": 249}

    # Mile 100 takes 250 signups, so with the farthest 249, one more yes would reach them all.
    sign(road_id, stops[-249:-1])
    started = time.monotonic()
    households = call("households/on_road", road_id=road_id)
    assert [home["prospect"] for home in households[-249:]] == [{"short_by": 1}] * 249
    print(f"Listing 249 households that are short took {time.monotonic() - started:.2f} seconds.")


def check_withdrawals():
    road_id, stops = add_full_road("Troubled Road")
    sign(road_id, stops[-250:])
    ready = call("roads/one", id=road_id)["next_stretch"]

    def approve():
        seen = [it["approval_id"] for it in call("approvals/withdrawn_on", road_id=road_id)]
        call("approvals/approve", road_id=road_id, seen=ready, withdrawals_seen=seen)
        return len(seen)

    for _ in range(20):
        approve()
        call("approvals/withdraw", road_id=road_id, id=call("approvals/list")[0]["id"], reason="r" * 500)
    started = time.monotonic()
    assert approve() == 20
    print(f"Approving after 20 withdrawals took {time.monotonic() - started:.2f} seconds.")


def check_withdrawn_households():
    road_id = call("roads/add", details={"name": "Remeasured Road", "rate": 0.01})
    farms = [{"name": "’" * 100, "miles": 90 + n / 100} for n in range(1, 501)]
    call("farms/add_many", road_id=road_id, list=[{"name": "Ott", "miles": 90}] + farms[1:])
    stops = call("roads/one", id=road_id)["outlook"]["stops"]
    for part in stops[:1], stops[1:]:
        sign(road_id, part)
        call("approvals/approve", road_id=road_id, seen=call("roads/one", id=road_id)["next_stretch"])
    for approval in call("approvals/list")[:2]:
        call("approvals/withdraw", road_id=road_id, id=approval["id"], reason="Remeasured")

    # Every farm moves out of the miles of the second withdrawal, which still has to be seen.
    seen = {"farms": {stop["id"]: stop["miles"] for stop in stops}, "corners": {}}
    started = time.monotonic()
    call("shifts/apply", road_id=road_id, seen=seen, by={"direction": "subtract", "miles": 50})
    near, far = call("approvals/withdrawn_on", road_id=road_id)
    approving = {"road_id": road_id, "seen": call("roads/one", id=road_id)["next_stretch"]}
    assert len(far["households"]) == 499
    assert "withdrawal" in refusal_of("approvals/approve", **approving, withdrawals_seen=[near["approval_id"]])
    call("approvals/approve", **approving, withdrawals_seen=[near["approval_id"], far["approval_id"]])
    print(f"Shifting and approving 500 withdrawn households took {time.monotonic() - started:.2f} seconds.")


def check_side_roads():
    feeder_id, stops = add_full_road("Trunk Road")
    sign(feeder_id, stops[-249:])
    road_ids = [feeder_id]
    for n in range(3):
        road_id, side_stops = add_full_road(f"Side Road {n}", {"feeder_id": road_ids[-1], "miles": 100})
        sign(road_id, side_stops[-250:])
        road_ids.append(road_id)

    # Any one yes on the first road carries the line to its end, and so down all the others.
    started = time.monotonic()
    to_knock_on = call("households/undecided")
    assert to_knock_on["doors"][0]["gain"] == 400
    assert [len(side["households"]) for side in to_knock_on["branches"][feeder_id]] == [250] * 3
    assert call("households/on_road", road_id=road_ids[-1])[-1]["prospect"] == {"short_by": 1}
    sign(feeder_id, stops[:1])
    for road_id in road_ids:
        call("approvals/approve", road_id=road_id, seen=call("roads/one", id=road_id)["next_stretch"])
    assert call("short_feeders/on_the_way_to", road_id=road_ids[-1]) == []
    print(f"Reading and approving four full roads in a row took {time.monotonic() - started:.2f} seconds.")


def check_long_chain():
    corner = None
    for n in range(500):
        road_id = call("roads/add", details={"name": f"Lane {n}", "rate": 1, "corner": corner})
        call("farms/add", road_id=road_id, details={"name": "Ames", "miles": 1})
        corner = {"feeder_id": road_id, "miles": 1}

    started = time.monotonic()
    sign(road_id, call("roads/one", id=road_id)["outlook"]["stops"])
    assert call("households/on_road", road_id=road_id)[0]["prospect"] == {"short_by": 499}
    assert sum(road["outlook"].get("wait") is not None for road in call("roads/list")) == 499
    assert len(call("short_feeders/on_the_way_to", road_id=road_id)) == 499
    print(f"Reading 500 roads in a row took {time.monotonic() - started:.2f} seconds.")


def check_shift():
    road_id = call("roads/add", details={"name": "Shifted Road", "rate": 1})

    # Each farm has the same name and lands where the next one was, and each has a corner beside it.
    places = [n / 100 for n in range(1, 501)]
    call("farms/add_many", road_id=road_id, list=[{"name": "x" * 100, "miles": at} for at in places])
    for at in places:
        corner = {"feeder_id": road_id, "miles": at}
        call("roads/add", details={"name": f"Spur {at}", "rate": 1, "corner": corner})

    def positions():
        road = call("roads/one", id=road_id)
        return {
            "farms": {stop["id"]: stop["miles"] for stop in road["outlook"]["stops"]},
            "corners": {side["road_id"]: side["miles"] for side in road["turnoffs"]},
        }

    seen = positions()
    started = time.monotonic()
    call("shifts/apply", road_id=road_id, seen=seen, by={"direction": "add", "miles": 0.01})
    print(f"Shifting 500 farms and 500 corners took {time.monotonic() - started:.2f} seconds.")
    for kind, moved in positions().items():
        assert len(moved) == 500
        assert moved == {key: round(at + 0.01, 2) for key, at in seen[kind].items()}


def html_of(address, cookie):
    request = urllib.request.Request(URL + address, headers={"accept": "text/html", "cookie": cookie})
    visitor = urllib.request.build_opener(urllib.request.ProxyHandler({}))
    try:
        return visitor.open(request, timeout=30).read().decode()
    except urllib.error.HTTPError as refusal:
        return refusal.read().decode()


def session_cookie():
    return "; ".join(f"{cookie.name}={cookie.value}" for cookie in cookies)


def mailed_code(log_path):
    for _ in range(300):
        with open(log_path) as log:
            if link := re.search(r"/reset#([\w.~-]+)", log.read()):
                return link[1]
        time.sleep(0.1)
    raise SystemExit("the invitation wasn't mailed")


def invite_canvasser(log_path):
    """Returns their id and their cookie, and leaves the manager signed in."""
    call("people/invite", name="Bo", email=CANVASSER["email"], role="canvasser")
    cookies.clear()
    call("reset/set_password", code=mailed_code(log_path), password=CANVASSER["password"])
    call("account/sign_in", **CANVASSER)
    session = session_cookie()
    cookies.clear()
    call("account/sign_in", **MANAGER)
    return next(person["id"] for person in call("people/list") if person["name"] == "Bo"), session


def check_outsiders(log_path):
    """The built server puts the first screen's data in its HTML, which a simulated one doesn't."""
    road_id = call("roads/add", details={"name": "Quiet Road", "starts_at": "", "rate": 2})
    addresses = ["/", f"/roads/{road_id}"]
    leaver_id, leaver_session = invite_canvasser(log_path)
    session = session_cookie()
    for address in addresses:
        assert "Quiet Road" in html_of(address, session)
        assert "Quiet Road" in html_of(address, leaver_session)
        assert "Quiet Road" not in html_of(address, "")

    call("people/set_disabled", id=leaver_id, is_disabled=True)
    call("sign_out")
    for address in addresses:
        assert "Quiet Road" not in html_of(address, leaver_session)
        assert "Quiet Road" not in html_of(address, session)


with tempfile.TemporaryDirectory() as folder:
    settings = {"ADMIN_EMAIL": MANAGER["email"], "ADMIN_PASSWORD": MANAGER["password"], "SMTP": "log"}
    log_path = os.path.join(folder, "log")
    with open(log_path, "w") as log:
        server = subprocess.Popen(
            [os.environ["PROGRAM"]], cwd=folder, env={**os.environ, **settings}, stdout=log, stderr=log
        )
    try:
        wait_until_serving()
        call("account/sign_in", **MANAGER)
        check_full_road()
        check_signups_short()
        check_withdrawals()
        check_outsiders(log_path)

        # These come last, since they make the book too large to be put in a page's HTML.
        call("account/sign_in", **MANAGER)
        check_withdrawn_households()
        check_side_roads()
        check_long_chain()
        check_shift()
    except BaseException:
        with open(log_path) as log:
            print("The server's log ends:", *log.readlines()[-20:])
        raise
    finally:
        server.terminate()
        server.wait()
