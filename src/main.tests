import server/scenarios { anonymous }
import ./scenes { add_account, admin, with_server }

with scenarios
with Keys, KeyChecks = scenes.test_keys()

test "only the admin hands out tokens, and a new token ends the last one" {
  with_server(() => {
    pat = add_account("pat", "planner")
    expect anonymous().post("/accounts/2/token", "").status() == 401
    expect pat.post("/accounts/2/token", "").status() == 403
    expect admin().post("/accounts/2/token", "").status() == 201
    expect pat.post("/accounts/2/token", "").status() == 401
  })
}

test "an engineer belongs to a team that exists, and nobody else has one" {
  with_server(() => {
    expect scenes.add_team("optics").get("/limits").status() == 200
    expect admin().post("/teams", `{"name":"optics"}`).status() == 409
    expect admin().post("/accounts", `{"name":"x","role":"engineer"}`).status() == 400
    expect admin().post("/accounts", `{"name":"x","role":"engineer","team":"radio"}`).status()
      == 422
    expect admin().post("/accounts", `{"name":"x","role":"planner","team":"optics"}`).status()
      == 400
  })
}
