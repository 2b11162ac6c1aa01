#!/usr/bin/env python3
"""Runs a large sale through the built server, and checks its list of missing releases against sets."""
import http.cookiejar
import json
import os
import random
import subprocess
import time
import urllib.request
import uuid

PLANES, BIDDERS, SHEETS = 20, 12, 30

SITE = os.environ["URL"]
browser = urllib.request.build_opener(
    urllib.request.ProxyHandler({}), urllib.request.HTTPCookieProcessor(http.cookiejar.CookieJar())
)


def call(export, **arguments):
    headers = {"content-type": "application/json", "origin": SITE, "idempotency-key": str(uuid.uuid4())}
    request = urllib.request.Request(f"{SITE}/_calls/{export}", json.dumps(arguments).encode(), headers)
    return json.loads(browser.open(request, timeout=30).read() or "null")


def wait_for_server():
    for _ in range(300):
        try:
            return browser.open(f"{SITE}/healthz", timeout=5)
        except OSError:
            time.sleep(0.1)
    raise SystemExit("The server didn't start.")


def add_plane(number, bidders):
    """Releases each sheet to some of the bidders, and returns the releases that are then missing."""
    aircraft = {"registration": f"EI-{number}", "model": "A320", "serial_number": "1", "year_built": 2014}
    plane = call("planes/add", terms={"aircraft": aircraft, "minimum_days": 5})
    call("entries/add", plane_id=plane, bidder_ids=bidders)
    missing = set()
    for index in range(SHEETS):
        wording = {"title": f"Sheet {index}", "topic": "technical", "body": "As inspected. " * 200}
        sheet = call("sheets/add", plane_id=plane, corrects=None, wording=wording)
        told = random.sample(bidders, random.randint(1, len(bidders)))
        call("releases/release", seen={"plane_id": plane, "id": sheet, "wording": wording}, bidder_ids=told)
        missing |= {(sheet, bidder) for bidder in bidders if bidder not in told}
    return missing


def timed(export):
    start = time.monotonic()
    result = call(export)
    print(f"{export}: {time.monotonic() - start:.3f} s")
    return result


def run_sale():
    random.seed(1)
    call("account/sign_in", email="lead@example.com", password="a-long-password")
    firms = [{"name": f"Firm {number}", "short_name": f"F{number}"} for number in range(BIDDERS)]
    bidders = [call("bidders/add", firm=firm) for firm in firms]
    expected = [add_plane(number, bidders) for number in range(PLANES)]

    # Every sheet has this firm's name, so each missing release now takes a confirmation.
    call("bidders/add", firm={"name": "Inspected Aero", "short_name": "Inspected"})
    for plane, missing in zip(timed("planes/list"), expected, strict=True):
        remedy = plane["outlook"]["remedy"]
        assert sorted((gap["sheet_id"], gap["bidder_id"]) for gap in remedy["gaps"]) == sorted(missing)
        asked = call("disclosures/ahead_of", plane_id=plane["id"], step={"releases": remedy["gaps"]})
        assert len(asked["mentions"]) == len(missing)
        call("releases/even_out", seen=remedy, confirmed=asked["mentions"])

    assert [plane["outlook"]["stage"] for plane in timed("planes/list")] == ["waiting"] * PLANES
    kinds = [line["what"] for line in timed("record/lines")]
    assert kinds.count("released") == PLANES * BIDDERS * SHEETS
    assert kinds.count("confirmed") == sum(map(len, expected))


# A script starts in an empty folder, so the server starts with no data.
settings = {"ADMIN_EMAIL": "lead@example.com", "ADMIN_PASSWORD": "a-long-password"}
with open("server.log", "w") as log:
    server = subprocess.Popen([os.environ["PROGRAM"]], env=os.environ | settings, stdout=log, stderr=log)
try:
    wait_for_server()
    run_sale()
finally:
    server.terminate()
    server.wait()
