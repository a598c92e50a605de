import keys
import tasks
import server/scenarios { Reply, anonymous }
import ./carryover { Carryover }
import ./scenes {
  Crew, check_and_approve, draft, draft_night, expect_refusal, night_mission, starts_wrongly,
  status_of, with_server, withdraw,
}

with scenarios
with Keys, keys.KeyChecks = scenes.test_keys()

fn handover(crew: Crew, day: Str) -> Text { copy crew.optics.get("/handover?day={day}").body }

test "a night is approved from its evening on" {
  with_server(() => {
    crew = night_mission()
    (evening, morning) = draft_night(crew)
    expect_refusal(check_and_approve(crew, morning), 409, "handover", starts_wrongly(morning))
    expect status_of(crew, morning) == "draft"
    expect check_and_approve(crew, evening).status() == 200
    expect check_and_approve(crew, morning).status() == 200
  })
}

test "equipment is handed to the next approved plan, however many days lie between" {
  with_server(() => {
    crew = night_mission()
    (evening, morning) = draft_night(crew)
    expect handover(crew, "2027-03-02") == `{"starts_on":[]}`
    for id in [evening, morning] { _ = check_and_approve(crew, id) }

    from_evening = `{"starts_on":["heater"],"from":` + "{evening}}"
    expect handover(crew, "2027-03-01") == `{"starts_on":[]}`
    expect handover(crew, "2027-03-02") == from_evening
    expect handover(crew, "2027-03-09") == `{"starts_on":[],"from":` + "{morning}}"

    expect_refusal(withdraw(crew, evening), 409, "handover", starts_wrongly(morning))
    expect status_of(crew, evening) == "approved"
    expect withdraw(crew, morning).status() == 200
    expect handover(crew, each("2027-03-09", "9999-12-31")) == from_evening

    cold = draft(crew.planner, [], "2027-03-09").int_at("id")
    expect_refusal(check_and_approve(crew, cold), 409, "handover", starts_wrongly(cold))
    warm = draft(crew.planner, [], "2027-03-09", scenes.stays_warm).int_at("id")
    expect check_and_approve(crew, warm).status() == 200
  })
}

test "a plan that goes before another has to hand over what that one starts with" {
  with_server(() => {
    crew = night_mission()
    later = draft(crew.planner, [], "2027-03-20").int_at("id")
    _ = check_and_approve(crew, later)
    expect_refusal(
      check_and_approve(crew, draft_night(crew).0),
      409,
      "handover",
      starts_wrongly(later),
    )

    // Both would start wrongly, and the earlier is named.
    both = Carryover { starts_on: ["heater", "camera"], ends_on: ["heater", "camera"] }
    id = draft(crew.planner, [], "2027-03-05", both).int_at("id")
    expect_refusal(
      check_and_approve(crew, id),
      409,
      "handover",
      starts_wrongly(id, "camera, heater"),
    )
  })
}

test "the refusal names what's on and shouldn't be, and what's off and shouldn't be" {
  with_server(() => {
    crew = night_mission()
    _ = check_and_approve(crew, draft_night(crew).0)
    camera = Carryover { starts_on: ["camera"], ends_on: ["camera"] }
    id = draft(crew.planner, [], carry: camera).int_at("id")
    expect_refusal(
      check_and_approve(crew, id),
      409,
      "handover",
      starts_wrongly(id, "camera, heater"),
    )

    both = Carryover { starts_on: ["heater", "camera"], ends_on: ["heater", "camera"] }
    _ = scenes.replan(crew.planner, id, 1, [], carry: both)
    expect_refusal(check_and_approve(crew, id), 409, "handover", starts_wrongly(id, "camera"))

    // Any other refusal comes first.
    _ = scenes.replan(crew.planner, id, 2, [], "2027-03-01", both)
    expect check_and_approve(crew, id).text_at("code") == "day_taken"
    _ = scenes.replan(crew.planner, id, 3, [(0, "warm")], carry: both)
    expect check_and_approve(crew, id).text_at("code") == "has_clash"
  })
}

test "asking for a handover takes a token and a day" {
  with_server(() => {
    expect anonymous().get("/handover?day=2027-03-01").status() == 401
    for query in ["", "?day=", "?day=tomorrow", "?day=2027-02-29", "?day=0000-01-01"] {
      expect scenes.admin().get("/handover{query}").status() == 400
    }
  })
}

test "an evening isn't withdrawn just as its morning is approved" {
  with_server(() => {
    crew = night_mission()
    other = scenes.add_account("fay", "director")
    (evening, morning) = draft_night(crew)
    _ = check_and_approve(crew, evening)
    seen = scenes.fingerprint(crew, morning)
    replies = simulate(only: [], () => tasks.map_index(2, i => match i {
      0 => withdraw(crew, evening)
      else => scenes.approve_as(other, morning, seen)
    }))

    expect replies.map(reply => reply.status()).sorted() == [200, 409]
    is_withdrawn = replies[0].status() == 200
    expect_refusal(
      replies[if is_withdrawn { 1 } else { 0 }],
      409,
      "handover",
      starts_wrongly(morning),
    )
    expect [status_of(crew, evening), status_of(crew, morning)]
      == if is_withdrawn { ["withdrawn", "draft"] } else { ["approved", "approved"] }
  })
}

test "two plans that don't fit together aren't both approved at once" {
  with_server(() => {
    crew = night_mission()
    ids = [draft_night(crew).0, draft(crew.planner, [], "2027-03-09").int_at("id")]
    seen = ids.map(id => scenes.fingerprint(crew, id))
    replies = simulate(
      only: [],
      () => tasks.map_index(2, i => scenes.approve_as(crew.director, ids[i], seen[i])),
    )
    expect replies.map(reply => reply.status()).sorted() == [200, 409]
    expect_refusal(
      replies[if replies[0].status() == 200 { 1 } else { 0 }],
      409,
      "handover",
      starts_wrongly(ids[1]),
    )
  })
}
