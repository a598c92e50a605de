import json
import keys
import server/scenarios
import ./samples { call, off, on, start }
import ./scenes { add_account, add_equipment, add_team, create, with_server }

with scenarios
with Keys, keys.KeyChecks = scenes.test_keys()

test "a team adds a routine, which anyone on the mission can read" {
  with_server(() => {
    add_equipment(["camera"])
    (optics, pat) = (add_team("optics"), add_account("pat", "planner"))
    list: List<Step> = [on(0, "camera"), off(60, "camera")]
    expect create(pat, "snap", list).status() == 403
    expect create(optics, "snap", list).int_at("version") == 1
    expect create(add_team("radio"), "snap", []).status() == 409

    expect pat.get("/routines/snap").json_at("steps") == json.encode(list)
    expect pat.get("/routines").json_at("items") == `[{"name":"snap","team":"optics","version":1}]`
    expect pat.get("/routines/other").status() == 404
  })
}

test "a routine that names something unknown, or itself, is refused and leaves nothing behind" {
  with_server(() => {
    optics = add_team("optics")
    expect create(optics, "a", [on(0, "camrea")]).text_at("error")
      == "There's no equipment called camrea."
    expect create(optics, "a", [call(0, "b")]).text_at("code") == "unknown_routine"
    expect create(optics, "a", [start(0, "a")]).text_at("error")
      == "A routine can't start itself: a -> a."
    expect optics.get("/routines").int_at("items.size") == 0
  })
}
