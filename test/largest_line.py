#!/usr/bin/env python3
"""Gives the built server the largest line that it allows, and checks its answers and its speed."""
import itertools
import json
import os
import subprocess
import time
import urllib.request

URL = os.environ["URL"]
browser = urllib.request.build_opener(urllib.request.ProxyHandler({}), urllib.request.HTTPCookieProcessor())


def call(export, **arguments):
    headers = {"content-type": "application/json", "origin": URL}
    request = urllib.request.Request(f"{URL}/_calls/{export}", json.dumps(arguments).encode(), headers)
    return json.loads(browser.open(request, timeout=30).read() or "null")


def wait_until_up():
    for _ in range(300):
        try:
            return browser.open(f"{URL}/healthz", timeout=5)
        except OSError:
            time.sleep(0.1)
    raise SystemExit("the server didn't start")


def plan_largest_day():
    """The first table has 71 steps and one volunteer. The other 29 have one step and 500 each."""
    step = "x" * 80 + ", 3600\n"
    details = dict(title="Largest", place="", date="9999-12-31", kits=1_000_000, starts="09:00", ends="17:00")
    details["zone"] = "UTC"
    day_id = call("planning/create", new_day=dict(details=details, steps=step * 71 + ("\n" + step) * 29))
    for at, table in enumerate(call("board/show", id=day_id)["tables"]):
        change = dict(was=0, now=1 if at == 0 else 500)
        call("counts/set_headcount", day_id=day_id, table_id=table["id"], change=change)
    return day_id


def timed(deed, export, **arguments):
    started = time.monotonic()
    reply = call(export, **arguments)
    elapsed = time.monotonic() - started
    print(f"{deed} took {elapsed * 1000:.0f} ms.")
    assert elapsed < 5
    return reply


def take_longest_break(day_id, board):
    """It costs nothing here, since the first kit is on its way for 100 hours."""
    was = board["details"]
    now = dict(was, break_times=dict(begins="09:01", ends="16:59"))
    timed("Adding the longest break", "planning/update", day_id=day_id, change=dict(was=was, now=now))
    paused = timed("Showing the line with it", "board/show", id=day_id)
    assert paused["details"]["break_times"] and paused["forecast"] == board["forecast"], paused["forecast"]
    assert timed("Listing it", "days/list")[0]["finish"] == board["forecast"]["finish"]


def headcounts(day_id):
    return [table["volunteers"] for table in call("board/show", id=day_id)["tables"]]


def offer_everyone(day_id):
    """The admin captains every table, and offers one volunteer from each to each of the others."""
    me = call("people/list")[0]["id"]
    tables = call("board/show", id=day_id)["tables"]
    for table in tables:
        was = dict(name=table["name"], captain_id=None)
        call("tables/update", day_id=day_id, table_id=table["id"], change=dict(was=was, now=dict(was, captain_id=me)))
        change = dict(was=table["volunteers"], now=250)
        call("counts/set_headcount", day_id=day_id, table_id=table["id"], change=change)
    for giver, receiver in itertools.permutations(tables, 2):
        terms = dict(count=1, giver_id=giver["id"], giver_work=giver["work"], giver_volunteers=250)
        terms.update(receiver_id=receiver["id"], giver_captain_id=me, receiver_captain_id=me)
        call("volunteer_offers/make", day_id=day_id, seen=terms)


def move_volunteers(day_id):
    offer_everyone(day_id)
    board = timed("Showing 870 offers", "board/show", id=day_id)
    timed("Accepting one", "volunteer_offers/accept", day_id=day_id, seen=board["volunteer_offers"][0]["question"])
    board = call("board/show", id=day_id)
    assert len(board["volunteer_offers"]) == 870 - 1 - 29  # The receiver's own have lapsed.
    assert headcounts(day_id) == [249, 251] + [250] * 28
    timed("Applying the seating", "seating/apply", day_id=day_id, seen=board["seating"]["better"]["basis"])
    seated = headcounts(day_id)
    assert seated[0] == 500 and sum(seated) == 7500 and set(seated[1:]) == {241, 242}, seated


settings = dict(os.environ, ADMIN_EMAIL="admin@example.com", ADMIN_PASSWORD="a-long-password")
server = subprocess.Popen([os.environ["PROGRAM"]], env=settings)
try:
    wait_until_up()
    call("account/sign_in", email="admin@example.com", password="a-long-password")
    day_id = plan_largest_day()
    board = timed("Showing the largest line", "board/show", id=day_id)

    assert board["forecast"]["finish"] == 9 * 60 + 100 * 60 + 999_999 * 71 * 60, board["forecast"]
    # At best the first table has no steps, and none of the others has more than four.
    assert board["advice"]["route"]["forecast"]["pace"] == dict(seconds=4 * 3600, volunteers=500)
    assert board["needs"] == "cannot_finish", board["needs"]
    take_longest_break(day_id, board)
    move_volunteers(day_id)
finally:
    server.terminate()
    server.wait()
