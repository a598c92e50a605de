import keys
import server/scenarios
import ./scenes { add_account, admin, with_server }

with scenarios
with Keys, keys.KeyChecks = scenes.test_keys()

test "the admin adds each piece of equipment once" {
  with_server(() => {
    expect add_account("pat", "planner").post("/equipment", `{"name":"camera"}`).status() == 403
    expect admin().post("/equipment", `{"name":"camera"}`).status() == 201
    expect admin().post("/equipment", `{"name":"camera"}`).status() == 409
    expect admin().post("/equipment", `{"name":"Camera"}`).status() == 400
    expect admin().get("/equipment").json_at("items") == `[{"name":"camera"}]`
  })
}

test "only a flight director sets how many routines may run at once" {
  with_server(() => {
    (pat, flo) = (add_account("pat", "planner"), add_account("flo", "director"))
    expect pat.get("/limits").int_at("max_running") == 8
    for other in [pat, admin()] {
      expect other.put("/limits", `{"max_running":99}`).status() == 403
    }

    expect flo.put("/limits", `{"max_running":0}`).status() == 400
    expect flo.put("/limits", `{"max_running":3}`).status() == 200
    expect pat.get("/limits").int_at("max_running") == 3
  })
}
