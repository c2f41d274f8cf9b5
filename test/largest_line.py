#!/usr/bin/env python3
"""Gives the built server the largest line that it allows, and checks its forecast and its speed."""
import json
import os
import subprocess
import time
import urllib.request

URL = os.environ["URL"]
browser = urllib.request.build_opener(urllib.request.ProxyHandler({}), urllib.request.HTTPCookieProcessor())


def call(export, **arguments):
    headers = {"content-type": "application/json", "origin": URL}
    request = urllib.request.Request(f"{URL}/_calls/{export}", json.dumps(arguments).encode(), headers)
    return json.loads(browser.open(request, timeout=30).read() or "null")


def wait_until_up():
    for _ in range(300):
        try:
            return browser.open(f"{URL}/healthz", timeout=5)
        except OSError:
            time.sleep(0.1)
    raise SystemExit("the server didn't start")


def plan_largest_day():
    """The first table has 71 steps and one volunteer. The other 29 have one step and 500 each."""
    step = "x" * 80 + ", 3600\n"
    details = dict(title="Largest", place="", date="9999-12-31", kits=1_000_000, starts="09:00", ends="17:00")
    details["zone"] = "UTC"
    day_id = call("planning/create", new_day=dict(details=details, steps=step * 71 + ("\n" + step) * 29))
    for at, table in enumerate(call("board/show", id=day_id)["tables"]):
        change = dict(was=0, now=1 if at == 0 else 500)
        call("counts/set_headcount", day_id=day_id, table_id=table["id"], change=change)
    return day_id


settings = dict(os.environ, ADMIN_EMAIL="admin@example.com", ADMIN_PASSWORD="a-long-password")
server = subprocess.Popen([os.environ["PROGRAM"]], env=settings)
try:
    wait_until_up()
    call("account/sign_in", email="admin@example.com", password="a-long-password")
    day_id = plan_largest_day()
    started = time.monotonic()
    board = call("board/show", id=day_id)
    elapsed = time.monotonic() - started
    print(f"The largest line took {elapsed * 1000:.0f} ms to show.")

    assert board["forecast"]["finish"] == 9 * 60 + 100 * 60 + 999_999 * 71 * 60, board["forecast"]
    # At best the first table has no steps, and none of the others has more than four.
    assert board["advice"]["route"]["forecast"]["pace"] == dict(seconds=4 * 3600, volunteers=500)
    assert elapsed < 5
finally:
    server.terminate()
    server.wait()
