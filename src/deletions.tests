// A team deletes its routines. Plans that were approved with them keep what they need.
import json
import keys
import random
import sim
import tasks
import server/scenarios { Reply, TestClient, anonymous }
import ./samples { call, off, on, pause, start }
import ./scenes {
  Crew, add_team, approve_as, check_and_approve, commands_of, create, draft, expect_refusal,
  fingerprint, mission, replan, reports_of, revise, tour_mission, with_server, withdraw,
}
import ./steps { Step }

with scenarios
with Keys, keys.KeyChecks = scenes.test_keys()

test "a routine that's deleted can't be read, revised or named" {
  with_server(() => {
    Crew { optics, planner, .. } = tour_mission()
    deletion = optics.delete("/routines/tour")
    expect deletion.status() == 204 and deletion.body == ""
    expect optics.get("/routines").json_at("items")
      == `[{"name":"snap","team":"optics","version":1}]`

    expect optics.get("/routines/tour").status() == 404
    expect optics.get("/routines/tour/versions/1").status() == 404
    expect revise(optics, "tour", 1, []).status() == 404
    expect optics.delete("/routines/tour").status() == 404
    expect_refusal(draft(planner, [(100, "tour")]), 422, "unknown_routine")
    expect_refusal(
      replan(planner, draft(planner, []).int_at("id"), 1, [(100, "tour")]),
      422,
      "unknown_routine",
    )
    expect_refusal(create(optics, "sweep", [start(0, "tour")]), 422, "unknown_routine")
    expect optics.delete("/routines/snap").status() == 204
  })
}

test "only its team deletes a routine, whichever of them wrote it" {
  with_server(() => {
    Crew { optics, thermal, planner, director } = tour_mission()
    for other in [planner, director, scenes.admin()] {
      for name in ["tour", "snap", "other", "No-Name"] {
        expect other.delete("/routines/{name}").status() == 403
      }
    }

    for name in ["tour", "snap"] { expect thermal.delete("/routines/{name}").status() == 403 }
    for name in ["other", "No-Name"] { expect thermal.delete("/routines/{name}").status() == 404 }
    expect anonymous().delete("/routines/tour").status() == 401
    expect optics.get("/routines").json_at("items.1")
      == `{"name":"tour","team":"optics","version":1}`

    teammate = scenes.sign_up("oli", `{"name":"oli","role":"engineer","team":"optics"}`)
    expect teammate.delete("/routines/tour").status() == 204
  })
}

test "another routine's latest version stops a deletion, and an older one doesn't" {
  with_server(() => {
    optics = tour_mission().optics
    expect_refusal(
      optics.delete("/routines/snap"),
      409,
      "in_use",
      "The routine tour calls or starts it.",
    )
    _ = revise(optics, "tour", 1, [start(5, "snap")])
    expect_refusal(
      optics.delete("/routines/snap"),
      409,
      "in_use",
      "The routine tour calls or starts it.",
    )
    _ = revise(optics, "tour", 2, [pause(0, 5)])
    expect optics.delete("/routines/snap").status() == 204

    first: List<Step> = [call(5, "snap")]
    expect optics.get("/routines/tour/versions/1").json_at("steps") == json.encode(first)
    expect_refusal(revise(optics, "tour", 3, first), 422, "unknown_routine")
  })
}

test "another team's routine stops a deletion too" {
  with_server(() => {
    Crew { optics, thermal, .. } = tour_mission()
    _ = create(thermal, "relay", [call(0, "snap"), start(0, "tour")])
    expect_refusal(
      optics.delete("/routines/tour"),
      409,
      "in_use",
      "The routine relay calls or starts it.",
    )
  })
}

test "a draft stops the deletion of a routine for as long as it calls it" {
  with_server(() => {
    Crew { optics, planner, .. } = tour_mission()
    _ = create(optics, "tour-2", [])
    _ = draft(planner, [(100, "tour-2")])
    id = draft(planner, [(100, "tour")], "2027-03-01").int_at("id")
    expect_refusal(
      optics.delete("/routines/tour"),
      409,
      "in_use",
      "Plan {id} is a draft that calls it.",
    )
    expect commands_of(planner, id) == ["on at 105", "off at 115"]

    _ = replan(planner, id, 1, [(0, "snap"), (100, "tour")], "2027-03-01")
    expect_refusal(
      optics.delete("/routines/tour"),
      409,
      "in_use",
      "Plan {id} is a draft that calls it.",
    )
    _ = replan(planner, id, 2, [], "2027-03-01")
    expect optics.delete("/routines/tour").status() == 204
  })
}

test "any team may reuse a deleted routine's name, and carries on from its last version" {
  with_server(() => {
    Crew { optics, thermal, planner, .. } = tour_mission()
    expect revise(optics, "tour", 1, [call(7, "snap")]).status() == 201
    expect optics.delete("/routines/tour").status() == 204

    saved = create(thermal, "tour", [call(30, "snap")])
    expect saved.status() == 201 and saved.int_at("version") == 3
    expect optics.get("/routines/tour").text_at("team") == "thermal"
    expect optics.get("/routines/tour/versions/2").status() == 404
    expect revise(optics, "tour", 3, []).status() == 403
    expect optics.delete("/routines/tour").status() == 403

    id = draft(planner, [(100, "tour")]).int_at("id")
    expect commands_of(planner, id) == ["on at 130", "off at 140"]
    expect revise(thermal, "tour", 3, []).int_at("version") == 4
  })
}

test "a new routine of a deleted one's name is checked like any other, and a refusal uses no number" {
  with_server(() => {
    optics = scenes.snap_mission().optics
    expect optics.delete("/routines/snap").status() == 204
    expect_refusal(create(optics, "snap", [on(0, "camrea")]), 422, "unknown_equipment")
    expect_refusal(create(optics, "snap", [call(0, "snap")]), 422, "cycle")
    expect optics.get("/routines/snap").status() == 404
    expect_saved(create(add_team("radio"), "snap", [on(0, "camera"), off(10, "camera")]), 2)
  })
}

test "a deletion that's retried under its key leaves a new routine of that name alone" {
  with_server(() => {
    optics = tour_mission().optics
    retrying = optics.with_header("idempotency-key", "k")
    expect retrying.delete("/routines/tour").status() == 204
    _ = create(optics, "tour", [])
    expect retrying.delete("/routines/tour").status() == 204
    expect optics.get("/routines/tour").status() == 200
  })
}

test "of a deletion and a save that names the routine at the same moment, just one succeeds" {
  with_server(() => {
    Crew { optics, thermal, planner, .. } = tour_mission()
    _ = create(thermal, "relay", [])
    id = draft(planner, []).int_at("id")
    way = each(0..4)
    replies = simulate(only: [], () => tasks.map_index(2, i => match (i, way) {
      (0, _) => optics.delete("/routines/tour")
      (_, 0) => draft(planner, [(100, "tour")])
      (_, 1) => replan(planner, id, 1, [(100, "tour")])
      (_, 2) => create(thermal, "sweep", [start(0, "tour")])
      else => revise(thermal, "relay", 1, [call(0, "tour")])
    }))

    if replies[0].status() == 204 {
      expect_refusal(replies[1], 422, "unknown_routine")
      expect optics.get("/routines/tour").status() == 404
    } else {
      expect_refusal(replies[0], 409, "in_use")
      expect replies[1].status() == if way == 1 { 200 } else { 201 }
      expect optics.get("/routines/tour").status() == 200
    }
  })
}

fn expect_saved(reply: Reply, version: Int) {
  expect reply.status() == 201 and reply.int_at("version") == version
}

test "an edit of a deleted routine doesn't replace a new one of the same name" {
  with_server(() => {
    Crew { optics, thermal, .. } = tour_mission()
    expect optics.delete("/routines/tour").status() == 204
    waiting: List<Step> = [pause(0, 5)]
    expect_saved(create(optics, "tour", waiting), 2)

    refusal = revise(optics, "tour", 1, [call(6, "snap")])
    expect_refusal(refusal, 409, "stale")
    expect optics.get("/routines/tour").json_at("steps") == json.encode(waiting)
    expect_saved(revise(optics, "tour", 2, [call(6, "snap")]), 3)

    expect optics.delete("/routines/tour").status() == 204
    scenarios.kill()
    scenarios.start([])
    expect_saved(create(thermal, "tour", []), 4)
    for version in 1..=3 {
      expect thermal.get("/routines/tour/versions/{version}").status() == 404
    }

    expect_saved(create(thermal, "scan", []), 1)
  })
}

// This doesn't know how versions are numbered. Each save waits a different time, to tell them
// apart.
test "a name and a version number never come to mean other steps" (seed: sim.Seed) {
  set_time_limit(2m)
  with_server(() => {
    teams = [add_team("optics"), add_team("thermal")]
    var rng = random.new(seed), meanings = Map<Text, Int>()
    for turn in 0..30 {
      (team, name) = (teams[rng.below(2)], ["a", "b"][rng.below(2)])
      latest = team.get("/routines/{name}")
      if latest.status() == 200 and rng.below(2) == 0 {
        _ = team.delete("/routines/{name}")
        continue
      }

      saved = if latest.status() == 200 {
        revise(team, name, latest.int_at("version"), [pause(0, turn)])
      } else {
        create(team, name, [pause(0, turn)])
      }

      if saved.status() == 403 { continue }
      path = "/routines/{name}/versions/{saved.int_at("version")}"
      expect not meanings.has(path)
      meanings[path] = turn
    }

    for path, seconds in meanings {
      shown = teams[0].get(path)
      expect shown.status() == 404 or shown.int_at("steps.0.seconds") == seconds
    }
  })
}

// ## What plans keep of them

test "a plan that was approved keeps its routines, however often their names are reused" {
  with_server(() => {
    crew = mission()
    var approved = Map<Int, List<Text>>()
    for round in 1..=3 {
      // One plan has the first version of this "thaw" and is withdrawn, and the other has its
      // second.
      for version in 1..=2 {
        id = draft(crew.planner, [(100, "survey")], "2027-03-0{round}").int_at("id")
        expect check_and_approve(crew, id).status() == 200
        if version == 1 { expect withdraw(crew, id).status() == 200 }

        approved[id] = reports_of(crew, id)
        list: List<Step> = [on(0, "heater"), off(10 * round + version, "heater")]
        expect revise(crew.thermal, "thaw", 3 * (round - 1) + version, list).status() == 201
      }

      for id, seen in approved { expect reports_of(crew, id) == seen }
      expect crew.optics.delete("/routines/survey").status() == 204
      expect crew.thermal.delete("/routines/thaw").status() == 204
      for id, seen in approved { expect reports_of(crew, id) == seen }
      expect create(crew.thermal, "thaw", [pause(0, round)]).status() == 201
      expect create(crew.optics, "survey", [call(round, "thaw")]).status() == 201
    }
  })
}

test "a report on a deleted routine doesn't approve a new one of the same name" {
  with_server(() => {
    crew = mission()
    id = draft(crew.planner, [(100, "survey")]).int_at("id")
    seen = fingerprint(crew, id)

    // To free "thaw", either the draft or "survey" has to let go of it for a while.
    is_replanned = each(true, false)
    if is_replanned {
      _ = replan(crew.planner, id, 1, [])
      expect crew.optics.delete("/routines/survey").status() == 204
    } else {
      _ = revise(crew.optics, "survey", 1, [])
    }

    expect crew.thermal.delete("/routines/thaw").status() == 204
    _ = create(crew.thermal, "thaw", [pause(0, 5)])
    if is_replanned {
      _ = create(crew.optics, "survey", [call(0, "thaw")])
      expect replan(crew.planner, id, 2, [(100, "survey")]).status() == 200
    } else {
      expect revise(crew.optics, "survey", 2, [call(0, "thaw")]).status() == 201
    }

    expect approve_as(crew.director, id, seen).text_at("code") == "stale"
  })
}

test "an approved plan's basis doesn't lead to a new routine of the same name" {
  with_server(() => {
    Crew { optics, thermal, planner, director } = tour_mission()
    id = draft(planner, [(100, "tour")], "2027-03-01").int_at("id")
    seen = planner.get("/plans/{id}/check").text_at("fingerprint")
    expect approve_as(director, id, seen).status() == 200
    expect optics.delete("/routines/tour").status() == 204
    expect_saved(create(thermal, "tour", [on(0, "heater"), off(30, "heater")]), 2)

    expect planner.get("/routines/tour/versions/1").status() == 404
    expect planner.get("/plans/{id}").json_at("basis.versions.1")
      == `{"routine":"tour","version":1}`
    expect planner.get("/plans/{id}/check").text_at("fingerprint") == seen
    expect commands_of(planner, id) == ["on at 105", "off at 115"]
    expect planner.get("/plans/{id}/timeline").text_at("commands.0.equipment") == "camera"

    next = draft(planner, [(100, "tour")]).int_at("id")
    expect commands_of(planner, next) == ["on at 100", "off at 130"]
    expect planner.get("/plans/{next}/timeline").text_at("commands.0.equipment") == "heater"
    expect planner.get("/plans/{next}/check").json_at("basis.versions")
      == `[{"routine":"tour","version":2}]`
  })
}
