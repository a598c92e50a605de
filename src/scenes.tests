// Helpers for the tests that run the real server beside an empty database.
import json
import keys { FakeKeys }
import sql
import server/db { Schema }
import server/scenarios { Reply, TestClient, as_user }
import server/test_db
import ./database
import ./main
import ./names { Name }
import ./samples { off, on, start, use }
import ./steps { Step }
import ./timeline { Call, SecondOfDay }

const admin_token: Str = "the admin's token for tests"

// The test database accepts any client, so its password is empty.
pub fn test_keys() -> FakeKeys {
  FakeKeys.with_keys([("DATABASE_URL", "".bytes), ("ADMIN_TOKEN", admin_token.bytes)])
}

pub fn with_server(scene: fn()) { test_db.run(main.main, database.Migrations.steps, scene) }

fn with_token(name: Str, token: Str) -> TestClient {
  as_user(name).with_header("authorization", "Bearer {token}")
}

pub fn admin() -> TestClient { with_token("admin", admin_token) }

fn sign_up(name: Str, account: Str) -> TestClient {
  id = admin().post("/accounts", account).int_at("id")
  with_token(name, admin().post("/accounts/{id}/token", "").text_at("token"))
}

pub fn add_account(name: Str, role: Str) -> TestClient {
  sign_up(name, json.object().text("name", name).text("role", role).finish())
}

// Adds a team, and returns an engineer of it.
pub fn add_team(name: Str) -> TestClient {
  expect admin().post("/teams", json.object().text("name", name).finish()).status() == 201
  sign_up(
    name,
    json.object().text("name", name).text("role", "engineer").text("team", name).finish(),
  )
}

pub fn add_equipment(names: [Str]) {
  for name in names {
    expect admin().post("/equipment", json.object().text("name", name).finish()).status() == 201
  }
}

pub fn create(engineer: TestClient, name: Str, list: List<Step>) -> Reply {
  engineer.post("/routines", json.object().text("name", name).put("steps", list).finish())
}

pub fn revise(engineer: TestClient, name: Str, based_on: Int, list: List<Step>) -> Reply {
  engineer.post(
    "/routines/{name}/versions",
    json.object().int("based_on", based_on).put("steps", list).finish(),
  )
}

fn calls_of(list: [(SecondOfDay, Name)]) -> List<Call> {
  list.map(((at, routine)) => Call { at, routine })
}

pub fn draft(planner: TestClient, list: [(SecondOfDay, Name)], day: Str = "2027-03-02") -> Reply {
  planner.post("/plans", json.object().text("day", day).put("calls", calls_of(list)).finish())
}

pub fn replan(
  planner: TestClient,
  id: Int,
  based_on: Int,
  list: [(SecondOfDay, Name)],
  day: Str = "2027-03-02",
) -> Reply {
  body = json.object().int("based_on", based_on).text("day", day).put("calls", calls_of(list))
  planner.put("/plans/{id}", body.finish())
}

pub data Crew { optics: TestClient, thermal: TestClient, planner: TestClient, director: TestClient }

// "warm" has the heater on for 60 seconds. "survey" has the camera on for 30, and starts "warm"
// alongside it after 5.
pub fn mission() -> Crew {
  add_equipment(["camera", "heater"])
  (optics, thermal) = (add_team("optics"), add_team("thermal"))
  expect create(thermal, "warm", [on(0, "heater"), off(60, "heater")]).status() == 201
  survey: List<Step> = [on(0, "camera"), start(5, "warm"), use(5, "camera", 20), off(20, "camera")]
  expect create(optics, "survey", survey).status() == 201
  Crew {
    optics,
    thermal,
    planner: add_account("pat", "planner"),
    director: add_account("flo", "director"),
  }
}

// Sends the database a statement that no route does, and returns the rule that refuses it.
pub fn rule_broken_by(statement: sql.Statement) -> Text? {
  with db.Pool = db.new_pool(), db.Db = test_db.of_scene() {
    db.transaction(tx => tx.execute(statement)) catch e { return "{e.log_tag()}" }
  }

  none
}
