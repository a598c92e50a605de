#!/usr/bin/env python3
"""Replaces tokens and approves plans on the built server, while other requests keep it busy."""
import contextlib, datetime, itertools, threading, time
from concurrent.futures import ThreadPoolExecutor

from client import ADMIN, Mission, ask, longest, send, serving, step

DAYS = (str(datetime.date(2030, 1, 1) + datetime.timedelta(i)) for i in itertools.count())


def add_routines(mission):
    camera = {"equipment": mission.camera}
    mission.routine("snap", [step(0, "on", **camera), step(10, "off", **camera)])


def drafts(mission, routine):
    """Drafts the next 62 days, and returns what a director has seen of each."""
    plans = [mission.plan(next(DAYS), [(0, longest(routine))]) for _ in range(62)]
    with ThreadPoolExecutor(4) as readers:
        return list(readers.map(mission.seen, plans))


def statuses(mission, plans):
    return [send(mission.planner, "GET", f"/plans/{plan['id']}")["status"] for plan in plans]


def refused_at_the_last(plans):
    return {"approve": plans[:-1] + [{**plans[-1], "fingerprint": "wrong"}]}


def new_director():
    account = send(ADMIN, "POST", "/accounts", {"name": "someone", "role": "director"}, 201)["id"]
    return account, replace_token(account)


def replace_token(account):
    began = time.monotonic()
    token = send(ADMIN, "POST", f"/accounts/{account}/token", None, 201)["token"]
    assert time.monotonic() - began < 5, time.monotonic() - began
    return token


@contextlib.contextmanager
def repeating(clients, request, pause=0):
    """Has each client call `request` with its number, again and again. Yields all that they get."""
    answers, done = [], threading.Event()

    def repeat(client):
        while not done.wait(pause):
            answers.append(request(client))

    with ThreadPoolExecutor(clients) as pool:
        running = [pool.submit(repeat, client) for client in range(clients)]
        try:
            yield answers
        finally:
            done.set()
        for each in running:
            each.result()


def replacing_a_token_that_repeats_refused_approvals(mission):
    sets, (account, old) = [drafts(mission, "snap") for _ in range(4)], new_director()
    with repeating(4, lambda i: ask(old, "POST", "/approvals", refused_at_the_last(sets[i]))[0]) as got:
        time.sleep(2)
        new = replace_token(account)
    assert 409 in got and set(got) <= {409, 401}, set(got)

    first = sets[0][0]
    for token, status in [(old, 401), (new, 200)]:
        send(token, "POST", f"/plans/{first['id']}/approve", {"fingerprint": first["fingerprint"]}, status)
    assert statuses(mission, sum(sets, [])) == ["approved"] + ["draft"] * 247


with serving():
    mission = Mission()
    add_routines(mission)
    replacing_a_token_that_repeats_refused_approvals(mission)
