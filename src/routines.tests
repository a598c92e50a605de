import json
import keys
import tasks
import server/scenarios
import ./samples { call, off, on, pause, start }
import ./steps { Step }
import ./scenes { add_account, add_equipment, add_team, create, revise, with_server }

with scenarios
with Keys, keys.KeyChecks = scenes.test_keys()

test "a team adds a routine, which anyone on the mission can read" {
  with_server(() => {
    add_equipment(["camera"])
    (optics, pat) = (add_team("optics"), add_account("pat", "planner"))
    list: List<Step> = [on(0, "camera"), off(60, "camera")]
    expect create(pat, "snap", list).status() == 403
    expect create(optics, "snap", list).int_at("version") == 1
    expect create(add_team("radio"), "snap", []).status() == 409

    expect pat.get("/routines/snap").json_at("steps") == json.encode(list)
    expect pat.get("/routines").json_at("items") == `[{"name":"snap","team":"optics","version":1}]`
    expect pat.get("/routines/other").status() == 404
  })
}

test "a routine that names something unknown, or itself, is refused and leaves nothing behind" {
  with_server(() => {
    optics = add_team("optics")
    expect create(optics, "a", [on(0, "camrea")]).text_at("error")
      == "There's no equipment called camrea."
    expect create(optics, "a", [call(0, "b")]).text_at("code") == "unknown_routine"
    expect create(optics, "a", [start(0, "a")]).text_at("error")
      == "A routine can't start itself: a -> a."
    expect optics.get("/routines").int_at("items.size") == 0
  })
}

test "only its team revises a routine, from its latest version, and the old ones stay" {
  with_server(() => {
    (optics, radio) = (add_team("optics"), add_team("radio"))
    _ = create(optics, "nap", [pause(0, 10)])
    expect revise(radio, "nap", 1, []).status() == 403
    expect revise(scenes.admin(), "nap", 1, []).status() == 403
    expect revise(optics, "other", 1, []).status() == 404
    expect revise(optics, "nap", 1, [pause(0, 20)]).int_at("version") == 2
    expect revise(optics, "nap", 1, [pause(0, 30)]).text_at("code") == "stale"

    expect radio.get("/routines/nap").int_at("steps.0.seconds") == 20
    expect radio.get("/routines/nap/versions/1").int_at("steps.0.seconds") == 10
    expect radio.get("/routines/nap/versions/3").status() == 404
  })
}

test "a revision can't close a cycle through other teams' routines, until that's been opened" {
  with_server(() => {
    (optics, radio) = (add_team("optics"), add_team("radio"))
    _ = create(optics, "a", [])
    _ = create(radio, "b", [start(5, "a")])
    _ = create(radio, "c", [call(0, "b")])
    expect revise(optics, "a", 1, [call(0, "c")]).text_at("error")
      == "A routine can't start itself: a -> c -> b -> a."
    expect optics.get("/routines/a").int_at("version") == 1

    expect revise(radio, "b", 1, []).status() == 201
    expect revise(optics, "a", 1, [call(0, "c")]).status() == 201
    expect revise(radio, "b", 2, [start(5, "a")]).text_at("code") == "cycle"
  })
}

test "when three teams each add a third of a cycle at once, one is refused" {
  with_server(() => {
    names: List<Name> = ["a", "b", "c"]
    teams = names.map(name => add_team(name))
    for i, team in teams { _ = create(team, names[i], []) }
    statuses = simulate(only: [], () => {
      tasks.map_index(3, i => revise(teams[i], names[i], 1, [call(0, names[(i + 1) % 3])]).status())
    })

    expect statuses.sorted() == [201, 201, 422]
  })
}

test "a retry doesn't add a version twice, even if a reply is lost" {
  with_server(() => {
    optics = add_team("optics")
    _ = create(optics, "a", [])
    retrying = optics.with_header("idempotency-key", "k")
    _ = simulate(only: [:lost_reply], () => revise(retrying, "a", 1, []))
    expect revise(retrying, "a", 1, []).int_at("version") == 2
    expect optics.get("/routines/a").int_at("version") == 2
  })
}

fn names_in(page: scenarios.Reply) -> List<Text> {
  List.filled_by(page.int_at("items.size"), i => page.text_at("items.{i}.name"))
}

test "routines are listed by name, 100 at a time" {
  with_server(() => {
    optics = scenes.snap_mission().optics
    names = List.filled_by(150, i => "r{i.zero_pad(3)}")
    for name in names { expect create(optics, name, []).status() == 201 }

    first = optics.get("/routines")
    expect names_in(first)[..] == names[..100]
    second = optics.get("/routines?after={first.text_at("next")}")
    expect names_in(second) == names[100..] + ["snap"] and not second.contains(`"next"`)
  })
}
