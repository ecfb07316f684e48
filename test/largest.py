#!/usr/bin/env python3
"""Fills the built server with the largest worksheets, and reads them after a restart."""
import http.cookiejar
import json
import os
import re
import subprocess
import tempfile
import time
import urllib.request
import uuid

URL = os.environ["URL"]
EMAIL, PASSWORD = "admin@example.com", "a-long-password"
browser = urllib.request.build_opener(
    urllib.request.ProxyHandler({}), urllib.request.HTTPCookieProcessor(http.cookiejar.CookieJar())
)


def start(log=subprocess.DEVNULL, **more):
    settings = dict(os.environ, ADMIN_EMAIL=EMAIL, ADMIN_PASSWORD=PASSWORD, **more)
    server = subprocess.Popen([os.environ["PROGRAM"]], env=settings, stderr=log)
    for _ in range(300):
        try:
            browser.open(URL + "/healthz", timeout=5)
            return server
        except OSError:
            time.sleep(0.1)
    server.kill()
    raise SystemExit("the server didn't start")


def call(name, /, **arguments):
    headers = {"content-type": "application/json", "origin": URL, "idempotency-key": uuid.uuid4().hex}
    body = json.dumps(arguments, ensure_ascii=False).encode()
    request = urllib.request.Request(f"{URL}/_calls/{name}", body, headers)
    return json.loads(browser.open(request, timeout=30).read() or "null")


def largest_floor():
    """A chain of 60 full rooms with two 480-inch doors at each step, and the longest names."""
    rooms = [
        {
            "id": i + 1,
            "name": "🩰" * 38 + f"{i:02}",
            "occupants": 9999,
            "area": {"left": i % 8 * 8, "top": i // 8 * 6, "width": 8, "height": 6},
            "stamp": 2**32 - 1,
        }
        for i in range(60)
    ]
    doors = [
        {
            "id": i + 1,
            "name": "🚪" * 40,
            "from": i // 2 + 1,
            "to": i // 2 or None,
            "width": 480,
            "stamp": 2**32 - 1,
        }
        for i in range(120)
    ]
    return {"rooms": rooms, "doors": doors}


def change_rule(**figures):
    rule = call("capacity_rules/book")["current"]
    call("capacity_rules/set", change={"was": rule, "now": dict(rule, **figures)})


def submit(floor):
    id = call("worksheets/create", premises={"name": "🩰" * 80, "address": "🚪" * 160})
    call("worksheets/save_floor", id=id, seen={}, edited=floor)
    call("worksheets/save_floor", id=id, seen=floor, edited=floor)
    application = call("worksheets/open", id=id)["application"]
    call("worksheets/submit", id=id, seen=application, rounds_seen=0, note="🩰" * 2000)
    return id


def fill_account():
    """The first 50 fail under their own rule. The rest pass under theirs, which is then taken back."""
    floor = largest_floor()
    for number in range(100):
        if number == 50:
            change_rule(people=1000)
        submit(floor)
    change_rule(people=5)


def fill_account_under_the_check():
    """Every door is full, so each has to be tried at the share too, and under two rules."""
    floor = largest_floor()
    for room in floor["rooms"]:
        room["occupants"] = 80
    for door in floor["doors"]:
        door["width"] = 8 * (61 - door["from"])

    change_rule(min_width=0, allowance=0, share=50)
    for _ in range(100):
        submit(floor)
    change_rule(share=51)


def join(email, log):
    """Signs in as a new applicant, by the code in the mail that the server logs."""
    person = dict(name="🩰" * 100, email=email, password=PASSWORD)
    log.seek(0, os.SEEK_END)
    call("account/join", **person, code=None)
    logged = ""
    for _ in range(300):
        logged += log.read()
        if found := re.search(r"mail: +(\w+-\w+-\w+)\n", logged):
            return call("account/join", **person, code=found[1])
        time.sleep(0.1)
    raise SystemExit("no code was mailed")


def fill_address(log):
    """Twenty applicants submit 100 worksheets each, all for one address."""
    floor, ids = largest_floor(), []
    for number in range(20):
        join(f"applicant-{number}@example.com", log)
        ids += [submit(floor) for _ in range(100)]
    return ids


def timed(what, name, **arguments):
    began = time.monotonic()
    reply = call(name, **arguments)
    print(f"{what} took {time.monotonic() - began:.3f} s")
    return reply


def faults(listed):
    """Why a worksheet fails under its own rule, and under today's."""
    verdict = listed["verdict"]
    return verdict.get("fault"), verdict.get("recheck", {}).get("fault")


def counts(page):
    return [(case["occupants"], *faults(case)) for case in page["cases"]]


server = start()
scratch = tempfile.TemporaryDirectory()
try:
    call("account/sign_in", email=EMAIL, password=PASSWORD)
    fill_account()
    server.kill()
    server.wait()
    server = start()

    listed = timed("a full list", "worksheets/list")
    first = timed("a full page of the tray", "office/list", tray="waiting", search="", cursor="")
    second = timed("one under two rules", "office/list", tray="waiting", search="", cursor=first["next"])

    # The two exits serve 480 * 5 people each.
    stuck = {"stuck": 595_140}
    assert counts(first) == [(599_940, stuck, None)] * 50
    assert counts(second) == [(599_940, None, stuck)] * 50
    assert [faults(sheet) for sheet in listed] == [(None, stuck)] * 50 + [(stuck, None)] * 50

    server.kill()
    server.wait()
    server = start(DATA=os.path.join(scratch.name, "data"))
    call("account/sign_in", email=EMAIL, password=PASSWORD)
    fill_account_under_the_check()
    listed = timed("a full list with the check", "worksheets/list")
    page = timed("a page of the tray with it", "office/list", tray="waiting", search="", cursor="")

    # Either door of a pair serves just half of those behind it.
    critical = {"critical": list(range(1, 121))}
    assert [faults(it) for it in listed + page["cases"]] == [(None, critical)] * 150

    server.kill()
    server.wait()
    data, path = os.path.join(scratch.name, "one-address"), os.path.join(scratch.name, "log")
    with open(path, "a") as written, open(path, errors="replace") as log:
        server = start(log=written, DATA=data, SMTP="log")
        ids = fill_address(log)
    server.kill()
    server.wait()
    server = start(DATA=data)

    timed("her worksheet, of 2,000", "worksheets/open", id=ids[-1])
    hers = timed("her others at its address", "worksheets/others", id=ids[-1])
    call("account/sign_in", email=EMAIL, password=PASSWORD)
    timed("the inspector's", "office/open", id=ids[-1])
    everyones = timed("everyone's at its address", "office/others", id=ids[-1])
    for others, more in [(hers, 89), (everyones, 1989)]:
        assert [it["id"] for it in others["latest"]] == ids[-2:-12:-1] and others["more"] == more
finally:
    server.kill()
    server.wait()
    scratch.cleanup()
