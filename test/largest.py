#!/usr/bin/env python3
"""Sends the built server the largest routines and plans that its limits allow."""
import datetime, time
from concurrent.futures import ThreadPoolExecutor

from client import ADMIN, Mission, ask, longest, send, serving, step


def deepest_plan_with_no_clash(mission):
    pair = [step(1, "on", equipment=mission.camera), step(1, "off", equipment=mission.camera)]
    mission.routine("too-long", pair * 500 + pair[:1], 400)
    leaves = [mission.routine(f"leaf-{i}", pair * (500 if i < 49 else 460)) for i in range(50)]
    top = mission.nest("clear", leaves)  # 49,920 commands and 80 calls
    send(mission.director, "PUT", "/limits", {"max_running": 32})

    plan = mission.plan("2027-03-01", [(0, top)])
    timeline, check, aborts = mission.reports(plan)
    assert [command["at"] for command in timeline["commands"]] == list(range(1, 49_921))
    assert check["clashes"] == []
    assert len(aborts["hazards"]) == 24_960 and len(aborts["hazards"][-1]["windows"]) == 32
    mission.approve(plan, check, 200)
    assert mission.reports(plan) == [timeline, check, aborts]

    one_more = mission.plan("2027-03-01", [(0, top), (0, mission.routine("one", pair[:1]))])
    assert send(mission.director, "GET", f"/plans/{one_more}/check", status=422)["code"] == "too_many_steps"
    refusal = mission.decide(422, approve=[mission.seen(one_more, "none")])
    assert refusal["code"] == "too_many_steps" and refusal["error"].startswith(f"Plan {one_more}:")
    too_much = [step(0, "call", routine=top), step(0, "call", routine=longest("one"))]
    mission.routine("too-much", too_much, 422)
    return plan, one_more


def plan_in_which_everything_clashes(mission):
    on, off = step(0, "on", equipment=mission.camera), step(1, "off", equipment=mission.camera)
    ons, last = mission.routine("ons", [on] * 1000), mission.routine("last", [on] * 919 + [off])
    plan = mission.plan("2027-03-02", [(0, mission.nest("clashing", [ons] * 49 + [last]))])
    _, check, aborts = mission.reports(plan)
    assert len(check["clashes"]) > 2 * 49_900 and len(aborts["hazards"]) == 49_919
    mission.approve(plan, check, 409)

    with ThreadPoolExecutor(4) as readers:
        assert all(readers.map(lambda _: send(mission.director, "GET", f"/plans/{plan}/aborts") == aborts, range(4)))


def plan_of_the_most_calls_and_runs(mission):
    idle = mission.routine("idle", [])
    names = [mission.routine(f"wide-{i}", [step(1, "start", routine=idle)] * 10) for i in range(1000)]
    plan = mission.plan("2027-03-03", [(i * 17, names[i % 1000]) for i in range(5000)])
    timeline, check, _ = mission.reports(plan)
    assert len(timeline["runs"]) == 55_000
    mission.approve(plan, check, 200)


def plan_of_the_most_routines_called_in_turn(mission):
    top = mission.nest("in-turn", [mission.routine("instant", [])] * 1000)  # 1,030 steps, 32 deep
    _, check, _ = mission.reports(mission.plan("2027-03-04", [(0, top)] * 48))
    assert check["clashes"] == [{"kind": "too_many_routines", "at": 0, "running": 48 * 32}]

    plan = mission.plan("2027-03-04", [(at, top) for at in range(48)])
    timeline, check, _ = mission.reports(plan)
    assert len(timeline["runs"]) == 48 * 1031 and check["clashes"] == []
    mission.approve(plan, check, 200)


def the_most_plans_at_once(mission):
    days = [str(datetime.date(2027, 4, 1) + datetime.timedelta(i)) for i in range(62)]
    seen = [mission.seen(mission.plan(day, [(0, longest("clear-30"))])) for day in days]
    assert len(mission.decide(200, approve=seen)["plans"]) == 62
    assert len(mission.decide(200, withdraw=[each["id"] for each in seen])["plans"]) == 62


def deleting_all_that_the_largest_plans_call(mission, plan, draft):
    """By now, 63 plans have been approved with each of these routines."""
    before = mission.reports(plan)
    assert mission.delete("clear-30", 409)["error"].startswith(f"Plan {draft} ")
    send(mission.planner, "PUT", f"/plans/{draft}", {"based_on": 1, "day": "2027-03-01", "calls": []})
    assert longest("clear-0") in mission.delete("leaf-49", 409)["error"]
    for name in [f"clear-{level}" for level in range(30, -1, -1)] + [f"leaf-{i}" for i in range(50)]:
        mission.delete(name)
        mission.routine(name, [])
    assert mission.reports(plan) == before


def deleting_while_the_longest_draft_is_saved(mission):
    calls = [{"at": i, "routine": longest(f"wide-{i % 1000}")} for i in range(4999)]
    for turn in range(20):
        name = mission.routine(f"raced-{turn}", [])
        body = {"day": "2027-03-05", "calls": calls + [{"at": 0, "routine": name}]}
        with ThreadPoolExecutor(1) as planner:
            saving = planner.submit(ask, mission.planner, "POST", "/plans", body)
            time.sleep(turn * 0.003)  # so that the deletion meets each stage of the save
            deleted, _ = ask(mission.engineer, "DELETE", f"/routines/{name}")
            assert (deleted, saving.result()[0]) in [(204, 422), (409, 201)], (deleted, saving.result())


def night_of_the_most_equipment(mission):
    names = [longest(f"heater-{i}") for i in range(15_600)]  # One list of these nearly fills a request.
    with ThreadPoolExecutor(4) as admins:
        list(admins.map(lambda name: send(ADMIN, "POST", "/equipment", {"name": name}, 201), names))

    def switch_all(do):
        parts = [[step(0, do, equipment=name) for name in names[i : i + 1000]] for i in range(0, len(names), 1000)]
        return mission.nest(f"all-{do}", [mission.routine(f"{do}-{i}", part) for i, part in enumerate(parts)])

    evening = mission.plan("2028-01-01", [(79_200, switch_all("on"))], ends_on=names)
    morning = mission.plan("2028-01-02", [(21_600, switch_all("off"))], starts_on=names)
    assert len(mission.reports(morning)[2]["hazards"]) == len(names)
    assert mission.reports(evening)[2]["left_on"] == []

    refusal = mission.decide(409, approve=[mission.seen(morning)])
    assert refusal["code"] == "handover" and ", ".join(sorted(names)) in refusal["error"]
    mission.decide(200, approve=[mission.seen(morning), mission.seen(evening)])
    assert send(mission.planner, "GET", "/handover?day=2028-01-02")["starts_on"] == sorted(names)

    wrong = mission.plan("2028-01-03", [], starts_on=names[::2], ends_on=names[1::2])
    assert len(mission.reports(wrong)[1]["clashes"]) == len(names)


with serving():
    mission = Mission()
    deepest, draft = deepest_plan_with_no_clash(mission)
    plan_in_which_everything_clashes(mission)
    plan_of_the_most_calls_and_runs(mission)
    plan_of_the_most_routines_called_in_turn(mission)
    the_most_plans_at_once(mission)
    deleting_all_that_the_largest_plans_call(mission, deepest, draft)
    deleting_while_the_longest_draft_is_saved(mission)
    night_of_the_most_equipment(mission)
