#!/usr/bin/env python3
"""Takes the largest road that the book allows through the built server, from entry to approval."""
import http.cookiejar
import json
import os
import subprocess
import tempfile
import time
import urllib.error
import urllib.request

URL = os.environ["URL"].rstrip("/")
MANAGER = {"email": "manager@example.com", "password": "a long enough password"}
cookies = http.cookiejar.CookieJar()
browser = urllib.request.build_opener(
    urllib.request.ProxyHandler({}), urllib.request.HTTPCookieProcessor(cookies)
)


def call(export, **arguments):
    headers = {"content-type": "application/json", "origin": URL}
    request = urllib.request.Request(f"{URL}/_calls/{export}", json.dumps(arguments).encode(), headers)
    try:
        return json.loads(browser.open(request, timeout=30).read() or "null")
    except urllib.error.HTTPError as refusal:
        raise SystemExit(f"{export} got {refusal.code}: {refusal.read()}")


def wait_until_serving():
    for _ in range(300):
        try:
            return browser.open(f"{URL}/healthz", timeout=5)
        except OSError:
            time.sleep(0.1)
    raise SystemExit("the server didn't start")


def add_full_road(name):
    road_id = call("roads/add", details={"name": name, "starts_at": "", "rate": 2.5})

    # There's a farm every fifth of a mile out to mile 100, and each field is as long as it may be.
    farms = [
        {"name": str(n).ljust(100, "x"), "miles": n / 5, "address": "a" * 120, "phone": "5" * 40}
        for n in range(1, 501)
    ]
    call("farms/add_many", road_id=road_id, list=farms)
    return road_id, call("roads/one", id=road_id)["outlook"]["stops"]


def sign(road_id, stops):
    for stop in stops:
        seen = {"road_id": road_id, "farm_id": stop["id"], "answer": "not_asked", "answer_id": ""}
        call("visits/record", seen=seen, outcome="signed", note="n" * 500)


def check_full_road():
    road_id, stops = add_full_road("Long Road")
    sign(road_id, stops[:200])

    # The nearest 200 reach mile 40. One more would justify 80.4 miles, which takes in 202 farms.
    started = time.monotonic()
    road = call("roads/one", id=road_id)
    assert road["outlook"]["reach"] == 40
    assert len(road["outlook"]["openings"]) == 202
    assert len(call("households/on_road", road_id=road_id)) == 500
    assert len(call("households/undecided")) == 300
    call("approvals/approve", road_id=road_id, seen=road["next_stretch"])
    assert call("roads/one", id=road_id)["outlook"]["approved_to"] == 40
    print(f"Reading and approving the road took {time.monotonic() - started:.2f} seconds.")


def check_shortfalls():
    road_id, stops = add_full_road("Lonely Road")
    sign(road_id, stops[-1:])
    assert call("households/on_road", road_id=road_id)[-1]["prospect"] == {"short_by": 249}

    # Mile 100 takes 250 signups, so with the farthest 249, one more yes would reach them all.
    sign(road_id, stops[-249:-1])
    started = time.monotonic()
    households = call("households/on_road", road_id=road_id)
    assert [home["prospect"] for home in households[-249:]] == [{"short_by": 1}] * 249
    print(f"Listing 249 households that are short took {time.monotonic() - started:.2f} seconds.")


def html_of(address, cookie):
    request = urllib.request.Request(URL + address, headers={"accept": "text/html", "cookie": cookie})
    visitor = urllib.request.build_opener(urllib.request.ProxyHandler({}))
    try:
        return visitor.open(request, timeout=30).read().decode()
    except urllib.error.HTTPError as refusal:
        return refusal.read().decode()


def check_outsiders():
    """The built server puts the first screen's data in its HTML, which a simulated one doesn't."""
    road_id = call("roads/add", details={"name": "Quiet Road", "starts_at": "", "rate": 2})
    addresses = ["/", f"/roads/{road_id}"]
    session = "; ".join(f"{cookie.name}={cookie.value}" for cookie in cookies)
    for address in addresses:
        assert "Quiet Road" in html_of(address, session)
        assert "Quiet Road" not in html_of(address, "")

    call("sign_out")
    for address in addresses:
        assert "Quiet Road" not in html_of(address, session)


with tempfile.TemporaryDirectory() as folder:
    settings = {"ADMIN_EMAIL": MANAGER["email"], "ADMIN_PASSWORD": MANAGER["password"]}
    server = subprocess.Popen([os.environ["PROGRAM"]], cwd=folder, env={**os.environ, **settings})
    try:
        wait_until_serving()
        call("account/sign_in", **MANAGER)
        check_full_road()
        check_shortfalls()
        check_outsiders()
    finally:
        server.terminate()
        server.wait()
