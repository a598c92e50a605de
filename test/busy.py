#!/usr/bin/env python3
"""Replaces tokens and approves plans on two copies of the built server, while other requests keep it busy."""
import contextlib, datetime, itertools, threading, time
from concurrent.futures import ThreadPoolExecutor

from client import ADMIN, Mission, ask, longest, send, serving, sign_up, step

DAYS = (str(datetime.date(2030, 1, 1) + datetime.timedelta(i)) for i in itertools.count())
NUMBERS = itertools.count()


def add_routines(mission):
    camera = {"equipment": mission.camera}
    mission.routine("snap", [step(0, "on", **camera), step(10, "off", **camera)])
    uses = [step(1, "use", command=longest("expose"), **camera)] * 998
    parts = [mission.routine(f"part-{i}", [step(1, "on", **camera), *uses, step(1, "off", **camera)]) for i in range(49)]
    mission.routine("big", [step(0, "call", routine=part) for part in parts])


def drafts(mission, routine, count=62):
    """Drafts the next days, and returns what a director has seen of each."""
    plans = [mission.plan(next(DAYS), [(0, longest(routine))]) for _ in range(count)]
    with ThreadPoolExecutor(4) as readers:
        return list(readers.map(mission.seen, plans))


def statuses(mission, plans):
    return [send(mission.planner, "GET", f"/plans/{plan['id']}")["status"] for plan in plans]


def refused_at_the_last(plans):
    return {"approve": plans[:-1] + [{**plans[-1], "fingerprint": "wrong"}]}


def deleter(radio):
    """Returns a function that deletes another of radio's unused routines at each call."""
    names = [f"unused-{next(NUMBERS)}" for _ in range(60)]
    for name in names:
        send(radio, "POST", "/routines", {"name": name, "steps": []}, 201)
    return lambda _: ask(radio, "DELETE", f"/routines/{names.pop()}")[0]


def approver(mission):
    """Returns a function that has another director approve a small plan for 2040 at each call."""
    plans = [mission.seen(mission.plan(f"2040-{1 + i // 20:02}-{1 + i % 20:02}", [(0, longest("snap"))])) for i in range(60)]
    _, token = new_director()

    def approve(_):
        plan = plans.pop(0)
        return ask(token, "POST", f"/plans/{plan['id']}/approve", {"fingerprint": plan["fingerprint"]})[0]

    return approve


def new_director():
    account = send(ADMIN, "POST", "/accounts", {"name": "someone", "role": "director"}, 201)["id"]
    return account, replace_token(account)


def replace_token(account):
    began = time.monotonic()
    token = send(ADMIN, "POST", f"/accounts/{account}/token", None, 201)["token"]
    assert time.monotonic() - began < 5, time.monotonic() - began
    return token


@contextlib.contextmanager
def repeating(clients, request, pause=0, times=float("inf")):
    """Has each client call `request` with its number, again and again. Yields all that they get."""
    answers, done = [], threading.Event()

    def repeat(client):
        while not done.wait(pause) and len(answers) < times:
            answers.append(request(client))

    with ThreadPoolExecutor(clients) as pool:
        running = [pool.submit(repeat, client) for client in range(clients)]
        try:
            yield answers
        finally:
            done.set()
        for each in running:
            each.result()


def replacing_a_token_that_repeats_refused_approvals(mission):
    sets, (account, old) = [drafts(mission, "snap") for _ in range(4)], new_director()
    with repeating(4, lambda i: ask(old, "POST", "/approvals", refused_at_the_last(sets[i]))[0]) as got:
        time.sleep(2)
        new = replace_token(account)
    assert 409 in got and set(got) <= {409, 401}, set(got)

    first = sets[0][0]
    for token, status in [(old, 401), (new, 200)]:
        send(token, "POST", f"/plans/{first['id']}/approve", {"fingerprint": first["fingerprint"]}, status)
    assert statuses(mission, sum(sets, [])) == ["approved"] + ["draft"] * 247


def replacing_a_token_during_a_large_approval(mission, radio):
    plans, (account, token), delete = drafts(mission, "big"), new_director(), deleter(radio)
    with ThreadPoolExecutor(1) as director, repeating(1, delete, pause=2, times=8) as deletions:
        approving = director.submit(ask, token, "POST", "/approvals", {"approve": plans})
        time.sleep(1)
        replace_token(account)
        replaced = time.monotonic()
        status, _ = approving.result()
        late = time.monotonic() - replaced

    assert status == 401 or (status == 200 and late <= 5), (status, late)
    assert statuses(mission, plans) == ["approved" if status == 200 else "draft"] * 62
    assert set(deletions) <= {204}, deletions


def approving_large_plans_beside(mission, other_work, status):
    plans = drafts(mission, "big")
    with repeating(1, other_work, pause=2) as got:
        assert len(mission.decide(200, approve=plans)["plans"]) == 62
    assert statuses(mission, plans) == ["approved"] * 62
    assert set(got) <= {status}, got


def approving_large_plans_beside_a_crowd(mission):
    """Drafts share their turns, and there are more writers than a copy has connections."""
    plans, draft = drafts(mission, "big", 10), {"day": "2050-01-01", "calls": []}
    with repeating(40, lambda i: ask(mission.planner, "POST", "/plans", draft, copy=i % 2)[0]) as got:
        time.sleep(0.5)
        mission.decide(200, approve=plans)
    assert set(got) == {201}, set(got)


def replacing_a_token_that_sends_a_crowd_of_large_approvals(mission):
    body, (account, token) = refused_at_the_last(drafts(mission, "big", 20)), new_director()
    with repeating(40, lambda i: ask(token, "POST", "/approvals", body, copy=i % 2)[0]) as got:
        time.sleep(1)
        replace_token(account)
    assert 401 in got and set(got) <= {409, 401}, set(got)


def at_once(*requests):
    """Sends one request to each copy, and returns their statuses."""
    with ThreadPoolExecutor(2) as pool:
        return list(pool.map(lambda copy: ask(*requests[copy], copy=copy)[0], range(2)))


def racing_across_copies(mission):
    engineer, planner, director = mission.engineer, mission.planner, mission.director
    for turn in range(40):
        a, b = mission.routine(f"a-{turn}", []), mission.routine(f"b-{turn}", [])
        halves = [
            (engineer, "POST", f"/routines/{caller}/versions", {"based_on": 1, "steps": [step(0, "call", routine=callee)]})
            for caller, callee in [(a, b), (b, a)]
        ]
        assert sorted(at_once(*halves)) == [201, 422]

        name = mission.routine(f"raced-{turn}", [])
        draft = {"day": "2050-01-01", "calls": [{"at": 0, "routine": name}]}
        got = at_once((engineer, "DELETE", f"/routines/{name}"), (planner, "POST", "/plans", draft))
        assert got in [[204, 422], [409, 201]], got

        day = next(DAYS)
        rivals = [(director, "POST", "/approvals", {"approve": [mission.seen(mission.plan(day, []))]}) for _ in range(2)]
        assert sorted(at_once(*rivals)) == [200, 409]


with serving(), serving(copy=1):
    mission = Mission()
    send(ADMIN, "POST", "/teams", {"name": "radio"}, 201)
    radio = sign_up(role="engineer", team="radio")
    add_routines(mission)
    replacing_a_token_that_repeats_refused_approvals(mission)
    replacing_a_token_during_a_large_approval(mission, radio)
    approving_large_plans_beside(mission, deleter(radio), 204)
    approving_large_plans_beside(mission, approver(mission), 200)
    approving_large_plans_beside_a_crowd(mission)
    replacing_a_token_that_sends_a_crowd_of_large_approvals(mission)
    racing_across_copies(mission)
