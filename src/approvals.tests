import json
import keys
import tasks
import time
import server/scenarios { Reply, TestClient, kill, start }
import ./carryover
import ./samples { off, on }
import ./scenes {
  Crew, approve_as, check_and_approve, decide, decisions, draft, expect_refusal, fingerprint,
  mission, replan, reports_of, revise, set_limit, starts_wrongly, status_of, with_server,
}

with scenarios
with Keys, keys.KeyChecks = scenes.test_keys()

test "only a flight director approves a plan, and only once it has no clash" {
  with_server(() => {
    crew = mission()
    id = draft(crew.planner, [(100, "survey"), (165, "thaw")]).int_at("id")
    expect check_and_approve(crew, id).text_at("code") == "has_clash"

    _ = replan(crew.planner, id, 1, [(100, "survey"), (166, "thaw")])
    set_limit(crew, 1)
    expect check_and_approve(crew, id).text_at("code") == "has_clash"

    set_limit(crew, 2)
    for other in [crew.planner, crew.optics, scenes.admin()] {
      expect approve_as(other, id, fingerprint(crew, id)).status() == 403
    }

    expect crew.planner.get("/plans/{id}").text_at("status") == "draft"
    expect check_and_approve(crew, id).status() == 200
    expect crew.planner.get("/plans/{id}").text_at("status") == "approved"
    expect check_and_approve(crew, id).text_at("code") == "not_a_draft"
  })
}

test "a plan isn't approved if anything has changed since the director's report" {
  with_server(() => {
    crew = mission()
    id = draft(crew.planner, [(100, "survey")]).int_at("id")
    seen = fingerprint(crew, id)
    match each(0..3) {
      0 => {
        expect replan(crew.planner, id, 1, [(100, "survey")], "2027-03-09").status() == 200
      }
      1 => { expect revise(crew.thermal, "thaw", 1, []).status() == 201 }
      else => set_limit(crew, 9)
    }

    expect approve_as(crew.director, id, seen).text_at("code") == "stale"
    expect check_and_approve(crew, id).status() == 200
  })
}

test "a plan is approved by its own lists, as the director saw them" {
  with_server(() => {
    crew = scenes.night_mission()
    id = draft(crew.planner, [(79_200, "warm")]).int_at("id")
    seen = fingerprint(crew, id)
    expect approve_as(crew.director, id, seen).text_at("code") == "has_clash"

    _ = replan(crew.planner, id, 1, [(79_200, "warm")], carry: scenes.ends_warm)
    expect approve_as(crew.director, id, seen).text_at("code") == "stale"
    expect check_and_approve(crew, id).status() == 200
    expect replan(crew.planner, id, 2, [(79_200, "warm")]).text_at("code") == "not_a_draft"

    cold = draft(crew.planner, [], "2027-03-01", scenes.ends_warm).int_at("id")
    expect check_and_approve(crew, cold).text_at("code") == "has_clash"
  })
}

test "one plan's report doesn't approve another" {
  with_server(() => {
    crew = mission()
    ids = [100, 200].map(at => draft(crew.planner, [(at, "survey")]).int_at("id"))
    expect approve_as(crew.director, ids[1], fingerprint(crew, ids[0])).text_at("code") == "stale"
  })
}

test "an approved plan stays as it was checked, while a draft of the same calls moves on" {
  with_server(() => {
    crew = mission()
    id = draft(crew.planner, [(100, "survey")]).int_at("id")
    twin = draft(crew.planner, [(100, "survey")]).int_at("id")
    checked = reports_of(crew, id)
    _ = check_and_approve(crew, id)
    approved = reports_of(crew, id)
    expect approved[1..] == checked[1..]

    expect revise(crew.thermal, "thaw", 1, [on(0, "camera"), off(1, "camera")]).status() == 201
    set_limit(crew, 1)
    expect replan(crew.planner, id, 1, []).text_at("code") == "not_a_draft"
    kill()
    start([])
    expect reports_of(crew, id) == approved
    expect crew.director.get("/plans/{twin}/check").int_at("clashes.size") == 4
  })
}

test "an approval that races with a clashing edit gets what was checked, or nothing" {
  with_server(() => {
    crew = mission()
    id = draft(crew.planner, [(100, "survey")]).int_at("id")
    seen = fingerprint(crew, id)
    statuses = simulate(only: [], () => tasks.map_index(3, i => match i {
      0 => approve_as(crew.director, id, seen).status()
      1 => replan(crew.planner, id, 1, [(100, "survey"), (100, "survey")]).status()
      else => revise(crew.thermal, "thaw", 1, [on(0, "heater")]).status()
    }))

    expect statuses == [200, 409, 201] or statuses == [409, 200, 201]
    is_approved = status_of(crew, id) == "approved"
    expect is_approved == (statuses[0] == 200)
    expect is_approved == (crew.director.get("/plans/{id}/check").int_at("clashes.size") == 0)
  })
}

test "of two plans for one day that are approved at once, only one is" {
  with_server(() => {
    crew = mission()
    ids = List.filled_by(2, _ => draft(crew.planner, [(100, "survey")]).int_at("id"))
    seen = ids.map(id => fingerprint(crew, id))
    statuses = simulate(
      only: [],
      () => tasks.map_index(2, i => approve_as(crew.director, ids[i], seen[i]).status()),
    )
    expect statuses.sorted() == [200, 409]

    loser = ids[if statuses[0] == 200 { 1 } else { 0 }]
    expect check_and_approve(crew, loser).text_at("code") == "day_taken"
    _ = replan(crew.planner, loser, 1, [(100, "survey")], "2027-03-03")
    expect check_and_approve(crew, loser).status() == 200
  })
}

test "a withdrawn plan frees its day, and stays as it was approved" {
  with_server(() => {
    crew = mission()
    id = draft(crew.planner, [(100, "survey")]).int_at("id")
    expect scenes.withdraw(crew, id).text_at("code") == "not_approved"
    _ = check_and_approve(crew, id)
    approved = reports_of(crew, id)
    expect crew.planner.post("/plans/{id}/withdraw", "").status() == 403
    expect scenes.withdraw(crew, id).text_at("status") == "withdrawn"

    _ = revise(crew.thermal, "thaw", 1, [])
    expect reports_of(crew, id)[1..] == approved[1..]
    expect check_and_approve(crew, id).text_at("code") == "not_a_draft"
    expect replan(crew.planner, id, 1, []).text_at("code") == "not_a_draft"
    expect check_and_approve(crew, draft(crew.planner, []).int_at("id")).status() == 200
  })
}

test "a plan shows who approved it and who withdrew it, once they have" {
  with_server(() => {
    crew = scenes.snap_mission()
    id = draft(crew.planner, [(0, "snap")], "2027-03-01").int_at("id")
    drafted = crew.planner.get("/plans/{id}")
    for field in ["basis", "approved_by", "withdrawn_by"] { expect not drafted.contains(field) }

    expect check_and_approve(crew, id).status() == 200
    approved = crew.planner.get("/plans/{id}")
    expect approved.int_at("approved_by") == scenes.account_of(crew.director)
    expect not approved.contains("withdrawn_by")

    fay = scenes.add_account("fay", "director")
    expect scenes.withdraw(Crew { ..crew, director: fay }, id).status() == 200
    withdrawn = crew.planner.get("/plans/{id}")
    expect withdrawn.body
      == approved.body.replace(`"status":"approved"`, `"status":"withdrawn"`).trim_suffix("}")
        + `,"withdrawn_by":`
        + "{scenes.account_of(fay)}"
        + `,"withdrawn_at":`
        + withdrawn.json_at("withdrawn_at")
        + "}"
  })
}

// ## Several plans at once

// Approves plans with no calls for the 1st, 2nd and 3rd.
fn approve_quiet_days(crew: Crew) -> (Int, Int, Int) {
  ids = [1, 2, 3].map(date => draft(crew.planner, [], "2027-03-0{date}").int_at("id"))
  for id in ids { expect check_and_approve(crew, id).status() == 200 }
  (ids[0], ids[1], ids[2])
}

fn statuses_of(crew: Crew, ids: [Int]) -> List<Text> { ids.map(id => status_of(crew, id)) }

test "a night is added to an approved week by changing both of its days together" {
  with_server(() => {
    crew = scenes.night_mission()
    (p, q, r) = approve_quiet_days(crew)
    (a, b) = scenes.draft_night(crew)
    expect check_and_approve(crew, a).text_at("code") == "day_taken"
    expect_refusal(decide(crew, [p], [a]), 409, "handover", starts_wrongly(q))
    expect statuses_of(crew, [p, a]) == ["approved", "draft"]

    reply = decide(crew, [p, q], [b, a])
    expect reply.status() == 200
    expect reply.json_at("plans") == json.encode([
      Outcome { id: p, status: :withdrawn },
      Outcome { id: q, status: :withdrawn },
      Outcome { id: b, status: :approved },
      Outcome { id: a, status: :approved },
    ])
    expect statuses_of(crew, [p, q, r, a, b])
      == ["withdrawn", "withdrawn", "approved", "approved", "approved"]
    expect decide(crew, [a, b], []).status() == 200
  })
}

test "if one of several plans is stale, nothing is saved" {
  with_server(() => {
    crew = scenes.night_mission()
    (p, q, _) = approve_quiet_days(crew)
    (a, b) = scenes.draft_night(crew)
    body = decisions(crew, [p, q], if each(true, false) { [b, a] } else { [a, b] })
    _ = revise(crew.thermal, "cool", 1, [off(1, "heater")])
    expect_refusal(
      crew.director.post("/approvals", body),
      409,
      "stale",
      "Plan {b}: The plan, a routine or the limit has changed since that report.",
    )
    expect statuses_of(crew, [p, q, a, b]) == ["approved", "approved", "draft", "draft"]
    expect crew.planner.post("/approvals", body).status() == 403
  })
}

test "a request takes 1 to 62 plans, with none twice" {
  with_server(() => {
    crew = mission()
    first = time.Date.of(2027, 3, 1) else panic("a date")
    ids = List.filled_by(
      63,
      i => draft(crew.planner, [], "{first.plus_days(i) else first}").int_at("id"),
    )
    for body in [`{}`, `{"withdraw":[],"approve":[]}`, `{"approve":[{"id":1}]}`] {
      expect crew.director.post("/approvals", body).status() == 400
    }

    expect decide(crew, [], [ids[0], ids[0]]).status() == 400
    expect decide(crew, [], ids).status() == 400
    expect decide(crew, [], ids[..62]).int_at("plans.size") == 62
    expect decide(crew, [ids[0], ids[0]], []).status() == 400
    expect decide(crew, [ids[0]], [ids[0]]).status() == 400
    expect decide(crew, ids[..62], [ids[62]]).status() == 400
    expect crew.director.post("/approvals", `{"withdraw":[1]}`).int_at("plans.size") == 1
    expect decide(crew, ids[1..62], [ids[62]]).int_at("plans.size") == 62
  })
}

test "each of several plans is held to the single routes' rules, and the first refusal names it" {
  with_server(() => {
    crew = scenes.night_mission()
    (p, q, _) = approve_quiet_days(crew)
    (a, b) = scenes.draft_night(crew)
    clashing = draft(crew.planner, [(0, "warm")], "2027-03-09").int_at("id")
    twin = draft(crew.planner, [], "2027-03-01").int_at("id")
    expect_refusal(
      decide(crew, [p, a, b], [clashing]),
      409,
      "not_approved",
      "Plan {a}: The plan isn't approved.",
    )
    expect_refusal(
      decide(crew, [p], [q, clashing]),
      409,
      "not_a_draft",
      "Plan {q}: The plan is no longer a draft.",
    )
    expect_refusal(
      decide(crew, [p], [a, clashing, q]),
      409,
      "has_clash",
      "Plan {clashing}: The plan has a clash.",
    )
    expect_refusal(
      decide(crew, [p], [a, b]),
      409,
      "day_taken",
      "Plan {b}: Plan {q} is approved for that day.",
    )
    expect_refusal(
      decide(crew, [p], [a, twin]),
      409,
      "day_taken",
      "Plan {twin}: Plan {a} is approved for that day.",
    )

    for body in [`{"withdraw":[1,99]}`, `{"approve":[{"id":99,"fingerprint":""}]}`] {
      missing = crew.director.post("/approvals", body)
      expect missing.status() == 404 and missing.body == `{"error":"Plan 99: it wasn't found"}`
    }

    expect statuses_of(crew, [p, q, a, b]) == ["approved", "approved", "draft", "draft"]
  })
}

test "of several plans that would start wrongly, the earliest is named, whatever the order given" {
  with_server(() => {
    crew = scenes.night_mission()
    ids = ["20", "10", "15"].map(date => {
      carry = if date == "15" { carryover.Carryover {} } else { scenes.stays_warm }
      draft(crew.planner, [], "2027-03-{date}", carry).int_at("id")
    })

    expect_refusal(decide(crew, [], ids), 409, "handover", starts_wrongly(ids[1]))
  })
}

test "of two directors who replace the same days at once, one saves all and the other nothing" {
  with_server(() => {
    crew = scenes.night_mission()
    directors = [crew.director, scenes.add_account("fay", "director")]
    (p, q, _) = approve_quiet_days(crew)
    ((a, b), (c, d)) = (scenes.draft_night(crew), scenes.draft_night(crew))
    bodies = [decisions(crew, [p, q], [a, b]), decisions(crew, [q, p], [d, c])]
    replies =
      simulate(only: [], () => tasks.map_index(2, i => directors[i].post("/approvals", bodies[i])))
    if replies[0].status() == 200 {
      expect_refusal(replies[1], 409, "not_approved", "Plan {q}: The plan isn't approved.")
      expect statuses_of(crew, [a, b, c, d]) == ["approved", "approved", "draft", "draft"]
    } else {
      expect_refusal(replies[0], 409, "not_approved", "Plan {p}: The plan isn't approved.")
      expect statuses_of(crew, [a, b, c, d]) == ["draft", "draft", "approved", "approved"]
    }
  })
}
