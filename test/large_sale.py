#!/usr/bin/env python3
"""Runs a large sale through the built server, and checks its missing releases and its questions."""
import datetime
import http.cookiejar
import json
import os
import random
import re
import subprocess
import time
import urllib.request
import uuid

PLANES, BIDDERS, SHEETS = 20, 12, 30

# Every bidder asks all 100 of its questions about this many of the planes.
ASKED_ABOUT = int(os.environ.get("ASKED_ABOUT", 1))

SITE = os.environ["URL"]


def new_browser():
    return urllib.request.build_opener(
        urllib.request.ProxyHandler({}), urllib.request.HTTPCookieProcessor(http.cookiejar.CookieJar())
    )


browser = new_browser()


def call(export, browser=browser, **arguments):
    headers = {"content-type": "application/json", "origin": SITE, "idempotency-key": str(uuid.uuid4())}
    request = urllib.request.Request(f"{SITE}/_calls/{export}", json.dumps(arguments).encode(), headers)
    return json.loads(browser.open(request, timeout=30).read() or "null")


def wait_for_server():
    for _ in range(300):
        try:
            return browser.open(f"{SITE}/healthz", timeout=5)
        except OSError:
            time.sleep(0.1)
    raise SystemExit("The server didn't start.")


def add_plane(number, bidders):
    """Releases each sheet to some of the bidders, and returns the releases that are then missing."""
    aircraft = {"registration": f"EI-{number}", "model": "A320", "serial_number": "1", "year_built": 2014}
    terms = {"aircraft": aircraft, "minimum_days": 5}
    mistaken = terms | {"aircraft": aircraft | {"registration": "EI-NEW"}}
    plane = call("planes/add", terms=mistaken)
    call("entries/add", plane_id=plane, bidder_ids=bidders)
    call("planes/update", id=plane, change={"was": mistaken, "now": terms})
    missing = set()
    for index in range(SHEETS):
        wording = {"title": f"Sheet {index}", "topic": "technical", "body": "As inspected. " * 200}
        sheet = call("sheets/add", plane_id=plane, corrects=None, wording=wording)
        told = random.sample(bidders, random.randint(1, len(bidders)))
        call("releases/release", seen={"plane_id": plane, "id": sheet, "wording": wording}, bidder_ids=told)
        missing |= {(sheet, bidder) for bidder in bidders if bidder not in told}
    return missing


def timed(export, **arguments):
    start = time.monotonic()
    result = call(export, **arguments)
    print(f"{export}: {time.monotonic() - start:.3f} s")
    return result


def mailed_codes():
    with open("server.log") as log:
        return re.findall(r"http://\S+#([\w.-]+)", log.read())


def person_at(bidder):
    """Returns the browser of someone who has accepted an invitation. The server logs its mail."""
    earlier, email, person = len(mailed_codes()), f"{bidder}@example.com", new_browser()
    call("people/invite_to_room", bidder_id=bidder, name="Pat", email=email)
    for _ in range(300):
        if len(mailed_codes()) > earlier:
            break
        time.sleep(0.05)
    call("reset/set_password", person, code=mailed_codes()[earlier], password="a-long-password")
    call("account/sign_in", person, email=email, password="a-long-password")
    return person


def ask_and_answer(bidders):
    """One release answers all of the first plane's questions."""
    people = [person_at(bidder) for bidder in bidders]
    asked = [(f"EI-{plane}", n, who) for plane in range(ASKED_ABOUT) for n in range(1, 101) for who in range(BIDDERS)]
    for registration, _, who in asked:
        call("room/ask", people[who], registration=registration, text="?" * 1000)
    waiting = timed("questions/waiting")
    assert [(it["registration"], it["number"], bidders.index(it["bidder_id"])) for it in waiting] == asked

    plane, wording = waiting[0]["plane_id"], {"title": "Answers", "topic": "technical", "body": "Yes."}
    sheet = call("sheets/add", plane_id=plane, corrects=None, wording=wording)
    for it in timed("questions/of_plane", plane_id=plane):
        seen = {"plane_id": plane, "bidder_id": it["bidder_id"], "number": it["number"], "sheet_id": None}
        call("questions/choose", seen=seen, sheet_id=sheet)
    timed("releases/release", seen={"plane_id": plane, "id": sheet, "wording": wording}, bidder_ids=bidders)

    held_up = [bool(plane["outlook"]["unanswered"]) for plane in timed("planes/list")]
    assert held_up == [0 < number < ASKED_ABOUT for number in range(PLANES)]
    own = timed("room/mine", browser=people[0])["planes"][0]["questions"]
    assert [it["status"] for it in own] == [{"answered": PLANES * SHEETS + 1}] * 100
    kinds = [filed["line"]["what"] for filed in timed("record/lines")]
    assert (kinds.count("asked"), kinds.count("answered")) == (len(asked), 100 * BIDDERS)
    withdraw_and_reinstate(bidders[0], people[0])


def withdraw_and_reinstate(bidder, person):
    """The bidder keeps its time to ask about the last plane."""
    plane = call("planes/list")[-1]["id"]
    cut_off = datetime.datetime.now(datetime.timezone.utc).replace(microsecond=0) + datetime.timedelta(days=2)
    call("cut_offs/set", seen={"plane_id": plane, "at": None}, at=cut_off.isoformat())
    for is_withdrawn in (True, False):
        entrant = next(it for it in call("entries/of_plane", plane_id=plane) if it["bidder_id"] == bidder)
        timed("entries/set_withdrawn", seen=entrant, is_withdrawn=is_withdrawn)

    asking = call("room/mine", person)["planes"][-1]["asking"]
    if ASKED_ABOUT == PLANES:
        assert asking == "used_up"
    else:
        assert datetime.datetime.fromisoformat(asking["open"]) == cut_off


def run_sale():
    random.seed(1)
    call("account/sign_in", email="lead@example.com", password="a-long-password")
    firms = [{"name": f"Firm {number}", "short_name": f"F{number}"} for number in range(BIDDERS)]
    bidders = [call("bidders/add", firm=firm) for firm in firms]
    expected = [add_plane(number, bidders) for number in range(PLANES)]

    # Every sheet has this firm's short name and spells its full one, so each missing release now
    # takes a confirmation.
    call("bidders/add", firm={"name": "AsInspected", "short_name": "Inspected"})
    for plane, missing in zip(timed("planes/list"), expected, strict=True):
        remedy = plane["outlook"]["remedy"]
        assert sorted((gap["sheet_id"], gap["bidder_id"]) for gap in remedy["gaps"]) == sorted(missing)
        asked = call("disclosures/ahead_of", plane_id=plane["id"], step={"releases": remedy["gaps"]})
        assert len(asked["mentions"]) == len(missing)
        call("releases/even_out", seen=remedy, confirmed=asked["mentions"])

    assert [plane["outlook"]["stage"] for plane in timed("planes/list")] == ["waiting"] * PLANES
    record = timed("record/lines")
    lines = [filed["line"] for filed in record]
    kinds = [line["what"] for line in lines]
    assert [line["plane_then"] for line in lines].count("EI-NEW") == PLANES * (1 + BIDDERS)
    assert kinds.count("edited") == PLANES
    assert {filed["filing"]["own_plane"] for filed in record} == {f"EI-{number}" for number in range(PLANES)}
    assert kinds.count("released") == PLANES * BIDDERS * SHEETS
    assert kinds.count("confirmed") == sum(map(len, expected))
    ask_and_answer(bidders)


# A script starts in an empty folder, so the server starts with no data.
settings = {"ADMIN_EMAIL": "lead@example.com", "ADMIN_PASSWORD": "a-long-password"}
settings |= {"SMTP": "log", "MAIL_FROM": "app@example.com", "SITE_URL": SITE}
with open("server.log", "w") as log:
    server = subprocess.Popen([os.environ["PROGRAM"]], env=os.environ | settings, stdout=log, stderr=log)
try:
    wait_for_server()
    run_sale()
finally:
    server.terminate()
    server.wait()
