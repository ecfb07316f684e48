#!/usr/bin/env python3
"""Fills an account with the largest worksheets on the built server, and reads them after a restart."""
import http.cookiejar
import json
import os
import subprocess
import time
import urllib.request
import uuid

URL = os.environ["URL"]
EMAIL, PASSWORD = "admin@example.com", "a-long-password"
browser = urllib.request.build_opener(
    urllib.request.ProxyHandler({}), urllib.request.HTTPCookieProcessor(http.cookiejar.CookieJar())
)


def start():
    settings = dict(os.environ, ADMIN_EMAIL=EMAIL, ADMIN_PASSWORD=PASSWORD)
    server = subprocess.Popen([os.environ["PROGRAM"]], env=settings, stderr=subprocess.DEVNULL)
    for _ in range(300):
        try:
            browser.open(URL + "/healthz", timeout=5)
            return server
        except OSError:
            time.sleep(0.1)
    server.kill()
    raise SystemExit("the server didn't start")


def call(name, **arguments):
    headers = {"content-type": "application/json", "origin": URL, "idempotency-key": uuid.uuid4().hex}
    body = json.dumps(arguments, ensure_ascii=False).encode()
    request = urllib.request.Request(f"{URL}/_calls/{name}", body, headers)
    return json.loads(browser.open(request, timeout=30).read() or "null")


def largest_floor():
    """A chain of 60 full rooms with two 480-inch doors at each step, and the longest names."""
    rooms = [
        {
            "id": i + 1,
            "name": "🩰" * 38 + f"{i:02}",
            "occupants": 9999,
            "area": {"left": i % 8 * 8, "top": i // 8 * 6, "width": 8, "height": 6},
        }
        for i in range(60)
    ]
    doors = [
        {"id": i + 1, "name": "🚪" * 40, "from": i // 2 + 1, "to": i // 2 or None, "width": 480}
        for i in range(120)
    ]
    return {"rooms": rooms, "doors": doors}


def fill_account():
    floor = largest_floor()
    for _ in range(100):
        id = call("worksheets/create", premises={"name": "🩰" * 80, "address": "🚪" * 160})
        call("worksheets/save_floor", id=id, seen={}, edited=floor)
        call("worksheets/save_floor", id=id, seen=floor, edited=floor)
        application = call("worksheets/open", id=id)["application"]
        call("worksheets/submit", id=id, seen=application, note="🩰" * 2000)


server = start()
try:
    call("account/sign_in", email=EMAIL, password=PASSWORD)
    fill_account()
    server.kill()
    server.wait()
    server = start()

    assert len(call("worksheets/list")) == 100
    began = time.monotonic()
    cases = call("office/list", tray="waiting", search="", cursor="")["cases"]
    print(f"a full page of the waiting tray took {time.monotonic() - began:.3f} s")

    # The two exits serve 480 * 5 people each.
    assert [(case["occupants"], case["stuck"]) for case in cases] == [(599_940, 595_140)] * 50
finally:
    server.kill()
    server.wait()
