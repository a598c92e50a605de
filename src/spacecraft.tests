import keys
import server/scenarios
import ./scenes { add_account, admin, with_server }

with scenarios
with Keys, keys.KeyChecks = scenes.test_keys()

test "the admin adds each piece of equipment once" {
  with_server(() => {
    expect add_account("pat", "planner").post("/equipment", `{"name":"camera"}`).status() == 403
    expect admin().post("/equipment", `{"name":"camera"}`).status() == 201
    expect admin().post("/equipment", `{"name":"camera"}`).status() == 409
    expect admin().post("/equipment", `{"name":"Camera"}`).status() == 400
  })
}
