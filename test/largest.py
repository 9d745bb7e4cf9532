#!/usr/bin/env python3
"""Fills the built server to its limits, and checks that a match day still works."""
import http.cookiejar
import json
import os
import subprocess
import tempfile
import time
import urllib.error
import urllib.request
import uuid

URL = os.environ["URL"]
EMAIL, PASSWORD = "admin@example.com", "a-long-test-password"
BILLION = 1_000_000_000
browser = urllib.request.build_opener(
    urllib.request.ProxyHandler({}),
    urllib.request.HTTPCookieProcessor(http.cookiejar.CookieJar()),
)


def call(export, **arguments):
    headers = {
        "content-type": "application/json",
        "origin": URL,
        "idempotency-key": str(uuid.uuid4()),
    }
    body = json.dumps(arguments).encode()
    request = urllib.request.Request(f"{URL}/_calls/{export}", body, headers)
    with browser.open(request, timeout=30) as reply:
        return json.load(reply)


def wait_for_server():
    for _ in range(300):
        try:
            return browser.open(f"{URL}/healthz", timeout=5).close()
        except OSError:
            time.sleep(0.1)
    raise SystemExit("The server didn't start.")


def add_feature(number, needs):
    name = f"Feature {number}".ljust(80, "x")
    details = {"name": name, "rate": 100_000, "needs": needs, "instructions": "y" * 300}
    return call("features/add", details=details)


def expect_refusal(words, attempt):
    try:
        attempt()
    except urllib.error.HTTPError as refusal:
        message = json.load(refusal)["message"]
        assert words in message, message
    else:
        raise SystemExit(f"Expected a refusal with: {words}")


def add_features():
    """Each feature needs the ten before it, which is the longest search that a tick can cause."""
    ids = []
    for number in range(199):
        ids.append(add_feature(number, ids[-10:]))
    expect_refusal("up to 10 others", lambda: add_feature(199, ids[-11:]))
    ids.append(add_feature(199, ids[-10:]))
    expect_refusal("only room for 200", lambda: add_feature(200, []))
    return ids


def add_match(number, kickoff=None):
    """A season's matches, which are all each other's partners. By default they're a minute apart."""
    fixture = {
        "name": f"Match {number}".ljust(80, "x"),
        "kickoff": kickoff or f"2027-05-29T{number // 60:02}:{number % 60:02}:00Z",
        "busy_minutes": 1_440,
        "expected_crowd": BILLION,
        "capacity": BILLION - number,
    }
    return call("matches/add", fixture=fixture)


def play_match(match_id, feature_ids):
    call("duty/start", id=match_id, seen=None)
    call("duty/count_crowd", id=match_id, crowd=BILLION)
    assert len(call("match_day/one", id=match_id)["stage"]["open"]["uncounted"]) == 399
    for feature_id in feature_ids:
        call("duty/tick", id=match_id, feature_id=feature_id, is_off=True)
    call("duty/call_full_time", id=match_id)
    day = call("match_day/one", id=match_id)
    assert [feature["id"] for feature in day["features"]] == feature_ids
    assert len(day["ticks"]) == 200 and day["game"]["is_finished"]
    basis = day["basis"]
    assert basis["total"]["fans"] == 400 * BILLION and basis["capacity"] == BILLION - 399
    assert len(basis["partners"]) == len(day["stage"]["finished"]["neighbours"]) == 399

    # The list mustn't grow with the square of the season, as it would if it named partners.
    listed = call("matches/list")
    assert len(listed) == 400 and len(json.dumps(listed)) < 200_000


def finish_a_kickoff():
    """A whole season at one kick-off, which is over 64 MiB to save in one change."""
    kickoff = "2027-06-05T15:00:00Z"
    ids = [add_match(number, kickoff) for number in range(400)]
    for match_id in ids:
        call("duty/start", id=match_id, seen=None)
    call("duty/call_full_time_for_all", kickoff=kickoff, named=ids)
    assert sum(game["is_finished"] for game in call("matches/list")) == 401
    for match_id in [ids[0], ids[-1]]:
        day = call("match_day/one", id=match_id)
        assert day["basis"]["total"]["fans"] == 400 * BILLION
        assert len(day["basis"]["partners"]) == 399 and len(day["features"]) == 200


with tempfile.TemporaryDirectory() as folder:
    settings = {"DATA": f"{folder}/data", "ADMIN_EMAIL": EMAIL, "ADMIN_PASSWORD": PASSWORD}
    server = subprocess.Popen([os.environ["PROGRAM"]], env=os.environ | settings)
    try:
        wait_for_server()
        call("account/sign_in", email=EMAIL, password=PASSWORD)
        season = [add_match(number) for number in range(400)]
        play_match(season[0], add_features())
        finish_a_kickoff()
    finally:
        server.terminate()
        server.wait()
