import keys
import tasks
import server/scenarios
import ./carryover { Carryover }
import ./names
import ./scenes {
  add_account, add_team, create, draft, expect_refusal, replan, snap_mission, with_server,
}
import ./timeline { SecondOfDay }

with scenarios
with Keys, keys.KeyChecks = scenes.test_keys()

test "a planner arranges calls of routines that exist, within the day" {
  with_server(() => {
    (optics, pat) = (add_team("optics"), add_account("pat", "planner"))
    _ = create(optics, "nap", [])
    expect draft(optics, [(60, "nap")]).status() == 403
    expect draft(pat, [(60, "npa")]).text_at("code") == "unknown_routine"
    expect pat.post("/plans", `{"day":"2027-03-02","calls":[{"at":86400,"routine":"nap"}]}`)
        .status()
      == 400
    expect draft(pat, [], "2027-02-29").status() == 400

    id = draft(pat, [(60, "nap")]).int_at("id")
    _ = draft(pat, [], "9999-12-31")
    expect optics.get("/plans/{id}").json_at("calls") == `[{"at":60,"routine":"nap"}]`
    expect optics.get("/plans").int_at("items.size") == 2
    expect optics.get("/plans?day=2027-03-02").int_at("items.size") == 1
    expect optics.get("/plans/99").status() == 404

    expect replan(optics, id, 1, []).status() == 403
    expect replan(pat, id, 1, [(60, "npa")]).text_at("code") == "unknown_routine"
    expect replan(pat, id, 1, [(90, "nap")]).int_at("revision") == 2
    expect optics.get("/plans/{id}").int_at("calls.0.at") == 90
  })
}

test "a plan lists equipment that exists, once in each list, and shows it sorted" {
  with_server(() => {
    pat = add_account("pat", "planner")
    scenes.add_equipment(["heater", "camera", "null", "a_b", "a-b", "a1"])
    lists = Carryover {
      starts_on: ["null", "heater", "a_b", "a1", "a-b"],
      ends_on: ["heater", "camera"],
    }

    id = draft(pat, [], carry: lists).int_at("id")
    expect pat.get("/plans/{id}").json_at("starts_on") == `["a-b","a1","a_b","heater","null"]`
    expect pat.get("/plans/{id}").json_at("ends_on") == `["camera","heater"]`

    bad: List<(List<names.Name>, Int)> = [(["heatre"], 422), (["heater", "camera", "heater"], 400)]
    for (list, status) in bad {
      for carry in [Carryover { starts_on: list }, Carryover { ends_on: list }] {
        for refusal in [draft(pat, [], carry: carry), replan(pat, id, 1, [], carry: carry)] {
          expect refusal.status() == status
          if status == 422 { expect refusal.text_at("code") == "unknown_equipment" }
        }
      }
    }

    // A list that an edit leaves out is emptied.
    _ = replan(pat, id, 1, [], carry: Carryover { starts_on: ["heater", "camera"] })
    expect pat.get("/plans/{id}").json_at("starts_on") == `["camera","heater"]`
    expect pat.get("/plans/{id}").json_at("ends_on") == "[]"
    _ = replan(pat, id, 2, [], carry: Carryover { ends_on: ["heater", "camera"] })
    expect pat.get("/plans/{id}").json_at("starts_on") == "[]"
    expect pat.get("/plans/{id}").json_at("ends_on") == `["camera","heater"]`
  })
}

test "when two planners edit the same revision at once, one is told that it has changed" {
  with_server(() => {
    planners = [add_account("pat", "planner"), add_account("pia", "planner")]
    id = draft(planners[0], []).int_at("id")
    statuses =
      simulate(only: [], () => tasks.map_index(2, i => replan(planners[i], id, 1, []).status()))
    expect statuses.sorted() == [200, 409]
  })
}

test "an edit is refused for its plan's status, then its revision, then its routines" {
  with_server(() => {
    crew = snap_mission()
    id = draft(crew.planner, [(0, "snap")], "2027-03-01").int_at("id")
    calls: List<(SecondOfDay, Name)> = [(0, "snpa")]
    carry = Carryover { ends_on: ["heatre"] }
    expect_refusal(draft(crew.planner, calls, "2027-03-01", carry), 422, "unknown_routine")
    expect_refusal(replan(crew.planner, id, 1, calls, "2027-03-01", carry), 422, "unknown_routine")
    expect_refusal(replan(crew.planner, id, 7, calls, "2027-03-01", carry), 409, "stale")
    expect crew.planner.get("/plans/{id}").int_at("revision") == 1

    expect scenes.check_and_approve(crew, id).status() == 200
    expect_refusal(replan(crew.planner, id, 7, calls, "2027-03-01", carry), 409, "not_a_draft")
  })
}

test "a plan has at most 5,000 calls, whether it's new or edited" {
  with_server(() => {
    planner = snap_mission().planner
    calls = List.filled_by(5_001, i => (SecondOfDay(12 * i), Name("snap")))
    expect draft(planner, calls, "2027-03-01").status() == 400
    saved = draft(planner, calls[..5_000], "2027-03-01")
    expect saved.status() == 201

    id = saved.int_at("id")
    expect replan(planner, id, 1, calls, "2027-03-01").status() == 400
    plan = planner.get("/plans/{id}")
    expect plan.int_at("calls.size") == 5_000 and plan.int_at("revision") == 1
  })
}

test "an edit with several bad fields is refused for the first of them" {
  with_server(() => {
    planner = add_account("pat", "planner")
    path = "/plans/{draft(planner, []).int_at("id")}"
    expect planner.put(path, "\{}").text_at("field") == "based_on"
    expect planner.put(path, `{"day":"x","based_on":null,"calls":[]}`).text_at("field") == "day"
  })
}
