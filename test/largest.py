#!/usr/bin/env python3
"""Sends the built server the largest routines and plans that its limits allow."""
import datetime, json, os, secrets, subprocess, time, urllib.error, urllib.request
from concurrent.futures import ThreadPoolExecutor

URL = os.environ["URL"]
ADMIN = secrets.token_hex(16)
opener = urllib.request.build_opener(urllib.request.ProxyHandler({}))


def ask(token, method, path, body=None):
    data = None if body is None else json.dumps(body, separators=(",", ":")).encode()
    headers = {"authorization": f"Bearer {token}", "content-type": "application/json"}
    began = time.monotonic()
    try:
        reply = opener.open(urllib.request.Request(URL + path, data, headers, method=method), timeout=60)
    except urllib.error.HTTPError as refusal:
        reply = refusal
    text = reply.read()
    took = time.monotonic() - began
    if took > 0.25:
        print(f"{method} {path[:40]}: {took:.2f} s, {len(text)} bytes")
    return reply.status, text


def send(token, method, path, body=None, status=200):
    got, text = ask(token, method, path, body)
    assert got == status, (method, path, got, text[:300])
    return json.loads(text) if text else None


def wait_until_up():
    for _ in range(600):
        try:
            return opener.open(URL + "/healthz", timeout=5)
        except OSError:
            time.sleep(0.1)
    raise SystemExit("the server didn't start")


def sign_up(**account):
    id = send(ADMIN, "POST", "/accounts", {"name": "someone", **account}, 201)["id"]
    return send(ADMIN, "POST", f"/accounts/{id}/token", None, 201)["token"]


def longest(name):
    return name.ljust(64, "_")


def step(after, do, **fields):
    return {"after": after, "do": do, **fields}


class Mission:
    def __init__(self):
        send(ADMIN, "POST", "/teams", {"name": "optics"}, 201)
        self.engineer = sign_up(role="engineer", team="optics")
        self.planner, self.director = sign_up(role="planner"), sign_up(role="director")
        self.camera = longest("camera")
        send(ADMIN, "POST", "/equipment", {"name": self.camera}, 201)

    def routine(self, name, steps, status=201):
        send(self.engineer, "POST", "/routines", {"name": longest(name), "steps": steps}, status)
        return longest(name)

    def delete(self, name, status=204):
        return send(self.engineer, "DELETE", f"/routines/{longest(name)}", status=status)

    def plan(self, day, routines, **lists):
        calls = [{"at": at, "routine": name} for at, name in routines]
        return "/plans/%d" % send(self.planner, "POST", "/plans", {"day": day, "calls": calls, **lists}, 201)["id"]

    def nest(self, name, leaves):
        """Returns a routine that calls each of these in turn, 32 levels down."""
        inner = self.routine(f"{name}-0", [step(0, "call", routine=leaf) for leaf in leaves])
        for level in range(1, 31):
            inner = self.routine(f"{name}-{level}", [step(0, "call", routine=inner)])
        return inner

    def reports(self, plan):
        return [send(self.director, "GET", f"{plan}/{name}") for name in ["timeline", "check", "aborts"]]

    def approve(self, plan, check, status):
        send(self.director, "POST", f"{plan}/approve", {"fingerprint": check["fingerprint"]}, status)

    def seen(self, plan, fingerprint=None):
        fingerprint = fingerprint or send(self.director, "GET", f"{plan}/check")["fingerprint"]
        return {"id": int(plan.split("/")[-1]), "fingerprint": fingerprint}

    def decide(self, status, **body):
        return send(self.director, "POST", "/approvals", body, status)


def deepest_plan_with_no_clash(mission):
    pair = [step(1, "on", equipment=mission.camera), step(1, "off", equipment=mission.camera)]
    mission.routine("too-long", pair * 500 + pair[:1], 400)
    leaves = [mission.routine(f"leaf-{i}", pair * (500 if i < 49 else 460)) for i in range(50)]
    top = mission.nest("clear", leaves)  # 49,920 commands and 80 calls
    send(mission.director, "PUT", "/limits", {"max_running": 32})

    plan = mission.plan("2027-03-01", [(0, top)])
    timeline, check, aborts = mission.reports(plan)
    assert [command["at"] for command in timeline["commands"]] == list(range(1, 49_921))
    assert check["clashes"] == []
    assert len(aborts["hazards"]) == 24_960 and len(aborts["hazards"][-1]["windows"]) == 32
    mission.approve(plan, check, 200)
    assert mission.reports(plan) == [timeline, check, aborts]

    one_more = mission.plan("2027-03-01", [(0, top), (0, mission.routine("one", pair[:1]))])
    assert send(mission.director, "GET", f"{one_more}/check", status=422)["code"] == "too_many_steps"
    refusal = mission.decide(422, approve=[mission.seen(one_more, "none")])
    assert refusal["code"] == "too_many_steps" and refusal["error"].startswith(f"Plan {one_more[7:]}:")
    too_much = [step(0, "call", routine=top), step(0, "call", routine=longest("one"))]
    mission.routine("too-much", too_much, 422)
    return plan, one_more


def plan_in_which_everything_clashes(mission):
    on, off = step(0, "on", equipment=mission.camera), step(1, "off", equipment=mission.camera)
    ons, last = mission.routine("ons", [on] * 1000), mission.routine("last", [on] * 919 + [off])
    plan = mission.plan("2027-03-02", [(0, mission.nest("clashing", [ons] * 49 + [last]))])
    _, check, aborts = mission.reports(plan)
    assert len(check["clashes"]) > 2 * 49_900 and len(aborts["hazards"]) == 49_919
    mission.approve(plan, check, 409)

    with ThreadPoolExecutor(4) as readers:
        assert all(readers.map(lambda _: send(mission.director, "GET", f"{plan}/aborts") == aborts, range(4)))


def plan_of_the_most_calls_and_runs(mission):
    idle = mission.routine("idle", [])
    names = [mission.routine(f"wide-{i}", [step(1, "start", routine=idle)] * 10) for i in range(1000)]
    plan = mission.plan("2027-03-03", [(i * 17, names[i % 1000]) for i in range(5000)])
    timeline, check, _ = mission.reports(plan)
    assert len(timeline["runs"]) == 55_000
    mission.approve(plan, check, 200)


def plan_of_the_most_routines_called_in_turn(mission):
    top = mission.nest("in-turn", [mission.routine("instant", [])] * 1000)  # 1,030 steps, 32 deep
    _, check, _ = mission.reports(mission.plan("2027-03-04", [(0, top)] * 48))
    assert check["clashes"] == [{"kind": "too_many_routines", "at": 0, "running": 48 * 32}]

    plan = mission.plan("2027-03-04", [(at, top) for at in range(48)])
    timeline, check, _ = mission.reports(plan)
    assert len(timeline["runs"]) == 48 * 1031 and check["clashes"] == []
    mission.approve(plan, check, 200)


def the_most_plans_at_once(mission):
    days = [str(datetime.date(2027, 4, 1) + datetime.timedelta(i)) for i in range(62)]
    seen = [mission.seen(mission.plan(day, [(0, longest("clear-30"))])) for day in days]
    assert len(mission.decide(200, approve=seen)["plans"]) == 62
    assert len(mission.decide(200, withdraw=[each["id"] for each in seen])["plans"]) == 62


def deleting_all_that_the_largest_plans_call(mission, plan, draft):
    """By now, 63 plans have been approved with each of these routines."""
    before = mission.reports(plan)
    assert mission.delete("clear-30", 409)["error"].startswith(f"Plan {draft[7:]} ")
    send(mission.planner, "PUT", draft, {"based_on": 1, "day": "2027-03-01", "calls": []})
    assert longest("clear-0") in mission.delete("leaf-49", 409)["error"]
    for name in [f"clear-{level}" for level in range(30, -1, -1)] + [f"leaf-{i}" for i in range(50)]:
        mission.delete(name)
        mission.routine(name, [])
    assert mission.reports(plan) == before


def deleting_while_the_longest_draft_is_saved(mission):
    calls = [{"at": i, "routine": longest(f"wide-{i % 1000}")} for i in range(4999)]
    for turn in range(20):
        name = mission.routine(f"raced-{turn}", [])
        body = {"day": "2027-03-05", "calls": calls + [{"at": 0, "routine": name}]}
        with ThreadPoolExecutor(1) as planner:
            saving = planner.submit(ask, mission.planner, "POST", "/plans", body)
            time.sleep(turn * 0.003)  # so that the deletion meets each stage of the save
            deleted, _ = ask(mission.engineer, "DELETE", f"/routines/{name}")
            assert (deleted, saving.result()[0]) in [(204, 422), (409, 201)], (deleted, saving.result())


def night_of_the_most_equipment(mission):
    names = [longest(f"heater-{i}") for i in range(15_600)]  # One list of these nearly fills a request.
    with ThreadPoolExecutor(4) as admins:
        list(admins.map(lambda name: send(ADMIN, "POST", "/equipment", {"name": name}, 201), names))

    def switch_all(do):
        parts = [[step(0, do, equipment=name) for name in names[i : i + 1000]] for i in range(0, len(names), 1000)]
        return mission.nest(f"all-{do}", [mission.routine(f"{do}-{i}", part) for i, part in enumerate(parts)])

    evening = mission.plan("2028-01-01", [(79_200, switch_all("on"))], ends_on=names)
    morning = mission.plan("2028-01-02", [(21_600, switch_all("off"))], starts_on=names)
    assert len(mission.reports(morning)[2]["hazards"]) == len(names)
    assert mission.reports(evening)[2]["left_on"] == []

    refusal = mission.decide(409, approve=[mission.seen(morning)])
    assert refusal["code"] == "handover" and ", ".join(sorted(names)) in refusal["error"]
    mission.decide(200, approve=[mission.seen(morning), mission.seen(evening)])
    assert send(mission.planner, "GET", "/handover?day=2028-01-02")["starts_on"] == sorted(names)

    wrong = mission.plan("2028-01-03", [], starts_on=names[::2], ends_on=names[1::2])
    assert len(mission.reports(wrong)[1]["clashes"]) == len(names)


server = subprocess.Popen([os.environ["PROGRAM"]], env={**os.environ, "ADMIN_TOKEN": ADMIN})
try:
    wait_until_up()
    mission = Mission()
    deepest, draft = deepest_plan_with_no_clash(mission)
    plan_in_which_everything_clashes(mission)
    plan_of_the_most_calls_and_runs(mission)
    plan_of_the_most_routines_called_in_turn(mission)
    the_most_plans_at_once(mission)
    deleting_all_that_the_largest_plans_call(mission, deepest, draft)
    deleting_while_the_longest_draft_is_saved(mission)
    night_of_the_most_equipment(mission)
finally:
    server.terminate()
    server.wait()
