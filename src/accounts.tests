import keys
import server/scenarios { anonymous }
import ./scenes { admin, with_server }

with scenarios
with Keys, keys.KeyChecks = scenes.test_keys()

test "only the admin hands out tokens, and a new token ends the last one" {
  with_server(() => {
    pat = scenes.add_account("pat", "planner")
    path = "/accounts/{scenes.account_of(pat)}/token"
    expect anonymous().post(path, "").status() == 401
    expect pat.post(path, "").status() == 403
    expect admin().post(path, "").status() == 201
    expect pat.post(path, "").status() == 401
  })
}

test "the first admin's token is a setting, so a request can't replace it" {
  with_server(() => {
    scenes.expect_refusal(admin().post("/accounts/1/token", ""), 409, "token_is_a_setting")

    ada = scenes.add_account("ada", "admin")
    expect ada.post("/accounts/1/token", "").status() == 409
    expect ada.post("/accounts/{scenes.account_of(ada)}/token", "").status() == 201
    expect ada.get("/limits").status() == 401
  })
}

test "an engineer belongs to a team that exists, and nobody else has one" {
  with_server(() => {
    expect scenes.add_team("optics").get("/limits").status() == 200
    expect admin().post("/teams", `{"name":"optics"}`).status() == 409
    expect admin().post("/accounts", `{"name":"x","role":"engineer"}`).status() == 400
    expect admin().post("/accounts", `{"name":"x","role":"engineer","team":"radio"}`).status()
      == 422
    expect admin().post("/accounts", `{"name":"x","role":"planner","team":"optics"}`).status()
      == 400
  })
}
