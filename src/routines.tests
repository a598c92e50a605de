import json
import keys
import tasks
import server/scenarios
import ./samples { call, off, on, pause, start }
import ./steps { Step }
import ./scenes {
  add_account, add_equipment, add_team, create, rule_broken_by, revise, with_server,
}

with scenarios
with Keys, keys.KeyChecks = scenes.test_keys()

test "a team adds a routine, which anyone on the mission can read" {
  with_server(() => {
    add_equipment(["camera"])
    (optics, pat) = (add_team("optics"), add_account("pat", "planner"))
    list: List<Step> = [on(0, "camera"), off(60, "camera")]
    expect create(pat, "snap", list).status() == 403
    expect create(optics, "snap", list).int_at("version") == 1
    expect create(add_team("radio"), "snap", []).status() == 409

    expect pat.get("/routines/snap").json_at("steps") == json.encode(list)
    expect pat.get("/routines").json_at("items") == `[{"name":"snap","team":"optics","version":1}]`
    expect pat.get("/routines/other").status() == 404
  })
}

test "a routine that names something unknown, or itself, is refused and leaves nothing behind" {
  with_server(() => {
    optics = add_team("optics")
    expect create(optics, "a", [on(0, "camrea")]).text_at("error")
      == "There's no equipment called camrea."
    expect create(optics, "a", [call(0, "b")]).text_at("code") == "unknown_routine"
    expect create(optics, "a", [start(0, "a")]).text_at("error")
      == "A routine can't start itself: a -> a."
    expect optics.get("/routines").int_at("items.size") == 0
  })
}

test "only its team revises a routine, from its latest version, and the old ones stay" {
  with_server(() => {
    (optics, radio) = (add_team("optics"), add_team("radio"))
    _ = create(optics, "nap", [pause(0, 10)])
    expect revise(radio, "nap", 1, []).status() == 403
    expect revise(scenes.admin(), "nap", 1, []).status() == 403
    expect revise(optics, "other", 1, []).status() == 404
    expect revise(optics, "nap", 1, [pause(0, 20)]).int_at("version") == 2
    expect revise(optics, "nap", 1, [pause(0, 30)]).text_at("code") == "stale"

    expect radio.get("/routines/nap").int_at("steps.0.seconds") == 20
    expect radio.get("/routines/nap/versions/1").int_at("steps.0.seconds") == 10
    expect radio.get("/routines/nap/versions/3").status() == 404
  })
}

test "a revision can't close a cycle through other teams' routines, until that's been opened" {
  with_server(() => {
    (optics, radio) = (add_team("optics"), add_team("radio"))
    _ = create(optics, "a", [])
    _ = create(radio, "b", [start(5, "a")])
    _ = create(radio, "c", [call(0, "b")])
    expect revise(optics, "a", 1, [call(0, "c")]).text_at("error")
      == "A routine can't start itself: a -> c -> b -> a."
    expect optics.get("/routines/a").int_at("version") == 1

    expect revise(radio, "b", 1, []).status() == 201
    expect revise(optics, "a", 1, [call(0, "c")]).status() == 201
    expect revise(radio, "b", 2, [start(5, "a")]).text_at("code") == "cycle"
  })
}

test "when three teams each add a third of a cycle at once, one is refused" {
  with_server(() => {
    names: List<Name> = ["a", "b", "c"]
    teams = names.map(name => add_team(name))
    for i, team in teams { _ = create(team, names[i], []) }
    statuses = simulate(only: [], () => {
      tasks.map_index(3, i => revise(teams[i], names[i], 1, [call(0, names[(i + 1) % 3])]).status())
    })

    expect statuses.sorted() == [201, 201, 422]
  })
}

test "a retry doesn't add a version twice, even if a reply is lost" {
  with_server(() => {
    optics = add_team("optics")
    _ = create(optics, "a", [])
    retrying = optics.with_header("idempotency-key", "k")
    _ = simulate(only: [:lost_reply], () => revise(retrying, "a", 1, []))
    expect revise(retrying, "a", 1, []).int_at("version") == 2
    expect optics.get("/routines/a").int_at("version") == 2
  })
}

test "the database refuses to change a version, or to delete one without its routine" {
  with_server(() => {
    optics = add_team("optics")
    _ = create(optics, "a", [])
    _ = revise(optics, "a", 1, [])
    expect rule_broken_by("""
      update routine_version
      set steps = '[\{"do":"call","routine":"a"}]', step_count = 1, callees = array['a']
      """)
      == "version_is_final"
    expect rule_broken_by("delete from routine_version where version = 1")
      == "version_only_goes_with_its_routine"
  })
}

// Saves a routine's version with none of the server's checks, and returns the rule that refuses it.
fn force_version(name: Name, version: Int, list: List<Step>, callees: [Name]) -> Text? {
  rule_broken_by("""
    with added as (
      insert into routine_version (routine, version, steps, step_count, callees, author_id)
      select {name}, {version}, {json.AsText(copy list)}, {list.size}, {callees}::text[], id
      from account where team = 'optics')
    insert into routine (name, team, version) values ({name}, 'optics', {version})
    on conflict (name) do update set version = excluded.version
    """)
}

test "the database refuses a version whose callees aren't those of its steps" {
  with_server(() => {
    optics = add_team("optics")
    for name in ["a", "b", "c"] { _ = create(optics, name, []) }
    list: List<Step> = [call(0, "b"), pause(0, 5), start(0, "c"), call(0, "b")]
    expect force_version("a", 2, list, ["b"]) == "constraint"
    expect force_version("a", 2, list, ["c"]) == "constraint"
    expect force_version("a", 2, [call(0, "b")], ["b", "c"]) == "constraint"
    expect force_version("a", 2, list, ["c", "b"]) is none
  })
}

test "the database refuses a cycle, however it's saved" {
  with_server(() => {
    optics = add_team("optics")
    _ = create(optics, "a", [])
    _ = create(optics, "b", [start(0, "a")])
    _ = create(optics, "c", [call(0, "b")])
    expect force_version("d", 1, [call(0, "d")], ["d"]) == "new_routine_has_no_cycle"
    expect force_version("a", 2, [call(0, "c")], ["c"]) == "revised_routine_has_no_cycle"

    // Once it's been opened, it can't be closed by going back to an older version.
    _ = revise(optics, "b", 1, [])
    expect force_version("a", 2, [call(0, "c")], ["c"]) is none
    expect rule_broken_by("update routine set version = 1 where name = 'b'")
      == "routine_is_at_its_latest_version"
  })
}

test "the database refuses a version that names a routine that doesn't exist" {
  with_server(() => {
    _ = create(add_team("optics"), "a", [])
    expect force_version("b", 1, [call(0, "a"), start(0, "c")], ["a", "c"]) == "constraint"
    expect force_version("a", 2, [call(0, "c")], ["c"]) == "constraint"
    expect force_version("b", 1, [call(0, "a")], ["a"]) is none
  })
}

test "the database refuses a version number that a deleted routine had, whoever deleted it" {
  with_server(() => {
    optics = add_team("optics")
    _ = create(optics, "a", [])
    _ = revise(optics, "a", 1, [])
    expect rule_broken_by("delete from routine") is none
    expect force_version("a", each(1, 2), [], []) == "version_number_is_new"
    expect force_version("a", 3, [], []) is none
  })
}
