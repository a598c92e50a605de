import server/scenarios { anonymous }
import ./scenes { add_account, admin, with_server }

with scenarios
with Keys, KeyChecks = scenes.test_keys()

test "only the admin hands out tokens, and a new token ends the last one" {
  with_server(() => {
    pat = add_account("pat", "planner")
    expect anonymous().post("/accounts/2/token", "").status() == 401
    expect pat.post("/accounts/2/token", "").status() == 403
    expect admin().post("/accounts/2/token", "").status() == 201
    expect pat.post("/accounts/2/token", "").status() == 401
  })
}
