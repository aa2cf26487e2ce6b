#!/usr/bin/env python3
"""Runs the built server on the largest list that the app allows.

That's twelve siblings and fifty needs of twenty steps each, after years of finished ones, and then
a notice for everyone in each, and twenty routines that wait for room. Last, one sibling loses every
step that's left. It fails if a call is refused, as it would be at the server's limit on CPU time, or
if a total is wrong.
"""
import datetime
import json
import os
import re
import subprocess
import time
import urllib.request
import uuid

URL = os.environ["URL"]
SIBLINGS, NEEDS, STEPS, FINISHED, ROUTINES = 12, 50, 20, 500, 20
DETAILS = dict(title="x" * 100, notes="x" * 2000)
slowest = {}


class Person:
    def __init__(self, name):
        self.browser = urllib.request.build_opener(urllib.request.HTTPCookieProcessor())
        details = dict(name=name, email=f"{name}@example.com", password="a-long-password")
        seen = len(mailed_codes())
        self.call("account/join", **details)
        wait_for(lambda: len(mailed_codes()) > seen)
        self.call("account/join", **details, code=mailed_codes()[-1])

    def call(self, route, **arguments):
        headers = {"Content-Type": "application/json", "Idempotency-Key": str(uuid.uuid4())}
        request = urllib.request.Request(f"{URL}/_calls/{route}", json.dumps(arguments).encode(), headers)
        began = time.monotonic()
        body = self.browser.open(request).read()
        slowest[route] = max(slowest.get(route, 0), time.monotonic() - began)
        return json.loads(body) if body else None


def mailed_codes():
    with open("server.log") as log:
        return re.findall(r"mail: +(\w{4}-\w{4}-\w{4})\n", log.read())


def wait_for(condition):
    deadline = time.monotonic() + 30
    while not condition():
        assert time.monotonic() < deadline, open("server.log").read()[-2000:]
        time.sleep(0.05)


def is_up():
    try:
        return urllib.request.urlopen(f"{URL}/healthz").status == 200
    except OSError:
        return False


def gather_family():
    organizer = Person("sibling0")
    organizer.call("families/start", father="Dad", lives="nearby")
    code = organizer.call("families/roster")["invitation"]
    others = [Person(f"sibling{number}") for number in range(1, SIBLINGS)]
    for number, sibling in enumerate(others, 1):
        sibling.call("joining/ask", code=code)
        [waiting] = organizer.call("families/roster")["waiting"]
        organizer.call("joining/let_in", id=waiting["id"], lives="far" if number % 3 else "nearby")
    return organizer, others


def add_need(sibling, step_count):
    tasks = [
        dict(id=i, title="x" * 100, minutes=10, place="anywhere" if i % 4 else "in_person")
        for i in range(step_count)
    ]
    return sibling.call("needs/add", plan=dict(DETAILS, tasks=tasks)), tasks


def add_finished_need(sibling):
    need_id, [task] = add_need(sibling, 1)
    seen = dict(need_id=need_id, task=task)
    sibling.call("steps/volunteer", seen=seen, details=DETAILS)
    [step] = sibling.call("needs/one", id=need_id)["steps"]
    sibling.call("steps/finish", seen=step["terms"], minutes=10, note="x" * 2000)


def give_everyone_a_notice(editor, others, need_id, tasks):
    for sibling, task in zip(others, tasks):
        sibling.call("steps/volunteer", seen=dict(need_id=need_id, task=task), details=DETAILS)
    saved = dict(DETAILS, tasks=tasks)
    typed = dict(saved, title="y" * 100, notes="y" * 2000)
    editor.call("needs/revise", id=need_id, change=dict(was=saved, now=typed))


def call_off(organizer, need):
    finished_ids = [step["terms"]["task"]["id"] for step in need["steps"] if "done" in step["status"]]
    asked = dict(details=need["details"], finished_ids=finished_ids)
    organizer.call("needs/call_off", id=need["id"], seen=[step["terms"] for step in need["steps"]], asked=asked)


def use_routines(organizer, needs):
    tomorrow = datetime.datetime.now(datetime.timezone.utc).date() + datetime.timedelta(days=1)
    weekly = dict(count=1, unit="weeks")
    plan = dict(DETAILS, tasks=needs[0][1], next=tomorrow.isoformat(), interval=weekly, lead=14)
    ids = [organizer.call("routines/add", plan=plan) for _ in range(ROUTINES)]
    assert [routine["holds"] for routine in organizer.call("routines/all")] == [["full_list"]] * ROUTINES

    # Each need that's called off makes room for the next routine's first date.
    for need_id, _ in needs[:ROUTINES]:
        call_off(organizer, organizer.call("needs/one", id=need_id))
    wait_for(lambda: all(routine["terms"]["next"] > plan["next"] for routine in organizer.call("routines/all")))
    listed = organizer.call("board/under_way")["under_way"]
    assert len(listed) == NEEDS and sum(need["is_from_routine"] for need in listed) == ROUTINES

    saved = organizer.call("routines/plan", id=ids[0])
    organizer.call("routines/revise", id=ids[0], change=dict(was=saved, now=dict(saved, title="y" * 100)))
    for route in ["routines/skip", "routines/stop"]:
        organizer.call(route, seen=organizer.call("routines/all")[0]["terms"])


def record_first_steps(sibling):
    for need in sibling.call("board/under_way")["under_way"]:
        if need["is_from_routine"]:
            seen = need["steps"][0]["terms"]
            sibling.call("steps/record", seen=seen, details=need["details"], minutes=1440, note="x" * 2000)
    [load] = [load for load in sibling.call("balance/loads") if load["person"]["is_me"]]
    assert load["done"] == ROUTINES * 1440


def undo_first_steps(sibling):
    for need in sibling.call("board/under_way")["under_way"]:
        if need["is_from_routine"]:
            sibling.call("steps/undo", seen=need["steps"][0]["terms"], minutes=10)
    [load] = [load for load in sibling.call("balance/loads") if load["person"]["is_me"]]
    assert load["done"] == 0


def lose_every_step(organizer, sibling):
    for routine in organizer.call("routines/all"):
        organizer.call("routines/stop", seen=routine["terms"])
    earlier = len(sibling.call("my_share/share")["losses"])
    for need in sibling.call("board/under_way")["under_way"]:
        for step in need["steps"]:
            terms = step["terms"]
            if "accepted" in step["status"]:
                if step["status"]["accepted"]["is_me"]:
                    continue
                organizer.call("steps/release", seen=terms)
            sibling.call("steps/volunteer", seen=dict(terms, holder_id=None), details=need["details"])
        call_off(organizer, organizer.call("needs/one", id=need["id"]))

    losses = sibling.call("my_share/share")["losses"]
    assert len(losses) == earlier + NEEDS * STEPS
    sibling.call("losses/acknowledge", seen=losses[0])
    assert sibling.call("my_share/share")["losses"] == losses[1:]
    sibling.call("leaving/leave")


def exercise():
    organizer, others = gather_family()
    for _ in range(FINISHED):
        add_finished_need(organizer)
    needs = [add_need(organizer, STEPS) for _ in range(NEEDS)]

    loads = organizer.call("balance/loads")
    assert sum(load["done"] for load in loads) == FINISHED * 10
    assert sum(load["suggested"] for load in loads) == NEEDS * STEPS * 10
    assert len(organizer.call("balance/turns")) == NEEDS * STEPS
    assert len(organizer.call("board/under_way")["under_way"]) == NEEDS
    assert len(organizer.call("board/finished")) == FINISHED
    assert organizer.call("my_share/share")["has_needs"]

    for need_id, tasks in needs:
        give_everyone_a_notice(organizer, others, need_id, tasks)
    notices = others[0].call("my_share/share")["notices"]
    assert len(notices) == NEEDS
    others[0].call("notices/acknowledge", need_id=notices[0]["need_id"], seen=notices[0]["present"])
    assert len(others[0].call("my_share/share")["notices"]) == NEEDS - 1
    assert len(others[1].call("board/under_way")["under_way"]) == NEEDS
    use_routines(organizer, needs)
    record_first_steps(others[0])
    organizer.call("leaving/remove", id=loads[-1]["id"])
    undo_first_steps(others[0])
    lose_every_step(organizer, others[0])


with open("server.log", "w") as log:
    server = subprocess.Popen([os.environ["PROGRAM"]], env={**os.environ, "SMTP": "log"}, stdout=log, stderr=log)
try:
    wait_for(is_up)
    exercise()
finally:
    server.terminate()
    server.wait()

for route, seconds in sorted(slowest.items()):
    print(f"{route}: {seconds * 1000:.0f} ms at worst")
