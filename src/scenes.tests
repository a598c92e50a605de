// Helpers for the tests that run the real server beside an empty database.
import json
import keys { FakeKeys }
import sql
import server/db { Schema }
import server/scenarios { Reply, TestClient, as_user }
import server/test_db
import ./approvals { Decisions, Seen }
import ./carryover { Carryover }
import ./database
import ./main
import ./names { Name }
import ./samples { call, off, on, start, use }
import ./steps { Step }
import ./timeline { Call, SecondOfDay }

const admin_token: Str = "the admin's token for tests"

// The test database accepts any client, so its password is empty.
pub fn test_keys() -> FakeKeys {
  FakeKeys.with_keys([("DATABASE_URL", "".bytes), ("ADMIN_TOKEN", admin_token.bytes)])
}

pub fn with_server(scene: fn()) { test_db.run(main.main, database.Migrations.steps, scene) }

fn with_token(name: Str, token: Str) -> TestClient {
  as_user(name).with_header("authorization", "Bearer {token}")
}

// ## Accounts, routines and drafts

pub fn admin() -> TestClient { with_token("admin", admin_token) }

pub fn sign_up(name: Str, account: Str) -> TestClient {
  id = admin().post("/accounts", account).int_at("id")
  with_token(name, admin().post("/accounts/{id}/token", "").text_at("token"))
}

pub fn add_account(name: Str, role: Str) -> TestClient {
  sign_up(name, json.object().text("name", name).text("role", role).finish())
}

// No route tells this, so it's looked up by the client's name.
pub fn account_of(client: TestClient) -> Int {
  test_db.rows("select id from account where name = {client.name}")[0][0]?.to_int()
    else panic("an id is a number")
}

// Adds a team, and returns an engineer of it.
pub fn add_team(name: Str) -> TestClient {
  expect admin().post("/teams", json.object().text("name", name).finish()).status() == 201
  sign_up(
    name,
    json.object().text("name", name).text("role", "engineer").text("team", name).finish(),
  )
}

pub fn add_equipment(names: [Str]) {
  for name in names {
    expect admin().post("/equipment", json.object().text("name", name).finish()).status() == 201
  }
}

pub fn create(engineer: TestClient, name: Str, list: List<Step>) -> Reply {
  engineer.post("/routines", json.object().text("name", name).put("steps", list).finish())
}

pub fn revise(engineer: TestClient, name: Str, based_on: Int, list: List<Step>) -> Reply {
  engineer.post(
    "/routines/{name}/versions",
    json.object().int("based_on", based_on).put("steps", list).finish(),
  )
}

// A list that's empty is left out.
data PlanBody {
  based_on: Int? = none,
  day: Text,
  calls: List<Call>,
  starts_on: List<Name> = [],
  ends_on: List<Name> = [],
}

PlanBody is json.Json { omits_defaults = true }

fn plan_body(based_on: Int?, list: [(SecondOfDay, Name)], day: Str, carry: Carryover) -> Text {
  calls = list.map(((at, routine)) => Call { at, routine })
  json.encode(PlanBody { based_on, day, calls, starts_on: carry.starts_on, ends_on: carry.ends_on })
}

pub fn draft(
  planner: TestClient,
  list: [(SecondOfDay, Name)],
  day: Str = "2027-03-02",
  carry: Carryover = Carryover {},
) -> Reply {
  planner.post("/plans", plan_body(none, list, day, carry))
}

pub fn replan(
  planner: TestClient,
  id: Int,
  based_on: Int,
  list: [(SecondOfDay, Name)],
  day: Str = "2027-03-02",
  carry: Carryover = Carryover {},
) -> Reply {
  planner.put("/plans/{id}", plan_body(based_on, list, day, carry))
}

// ## Missions to start from

pub data Crew { optics: TestClient, thermal: TestClient, planner: TestClient, director: TestClient }

// Adds two teams, a planner and a director, and a camera and a heater for them to use.
fn add_crew() -> Crew {
  add_equipment(["camera", "heater"])
  Crew {
    optics: add_team("optics"),
    thermal: add_team("thermal"),
    planner: add_account("pat", "planner"),
    director: add_account("flo", "director"),
  }
}

// "snap" has the camera on for 10 seconds.
pub fn snap_mission() -> Crew {
  crew = add_crew()
  expect create(crew.optics, "snap", [on(0, "camera"), off(10, "camera")]).status() == 201
  crew
}

// Adds to `snap_mission`. "tour" calls "snap" after 5.
pub fn tour_mission() -> Crew {
  crew = snap_mission()
  expect create(crew.optics, "tour", [call(5, "snap")]).status() == 201
  crew
}

// "thaw" has the heater on for 60 seconds. "survey" has the camera on for 30, and starts "thaw"
// alongside it after 5.
pub fn mission() -> Crew {
  crew = add_crew()
  expect create(crew.thermal, "thaw", [on(0, "heater"), off(60, "heater")]).status() == 201
  survey: List<Step> = [on(0, "camera"), start(5, "thaw"), use(5, "camera", 20), off(20, "camera")]
  expect create(crew.optics, "survey", survey).status() == 201
  crew
}

// Adds to `mission`. "warm" switches the heater on, and "cool" switches it off. "morning" calls
// "cool" after 60, and "soak" uses the heater for 60 seconds.
pub fn night_mission() -> Crew {
  crew = mission()
  expect create(crew.thermal, "warm", [on(0, "heater")]).status() == 201
  expect create(crew.thermal, "cool", [off(0, "heater")]).status() == 201
  expect create(crew.thermal, "morning", [call(60, "cool")]).status() == 201
  expect create(crew.thermal, "soak", [use(0, "heater", 60)]).status() == 201
  crew
}

pub const starts_warm = Carryover { starts_on: ["heater"] }
pub const ends_warm = Carryover { ends_on: ["heater"] }
pub const stays_warm = Carryover { starts_on: ["heater"], ends_on: ["heater"] }

// Drafts two plans that keep the heater on from 22:00 on the 1st to 06:00 on the 2nd.
pub fn draft_night(crew: Crew) -> (Int, Int) {
  evening = draft(crew.planner, [(79_200, "warm")], "2027-03-01", ends_warm)
  morning = draft(crew.planner, [(21_540, "morning")], "2027-03-02", starts_warm)
  (evening.int_at("id"), morning.int_at("id"))
}

// ## What the director does

pub fn fingerprint(crew: Crew, id: Int) -> Text {
  crew.director.get("/plans/{id}/check").text_at("fingerprint")
}

pub fn approve_as(client: TestClient, id: Int, seen: Str) -> Reply {
  client.post("/plans/{id}/approve", json.object().text("fingerprint", seen).finish())
}

pub fn check_and_approve(crew: Crew, id: Int) -> Reply {
  approve_as(crew.director, id, fingerprint(crew, id))
}

pub fn withdraw(crew: Crew, id: Int) -> Reply { crew.director.post("/plans/{id}/withdraw", "") }

// Reads each draft's fingerprint, and returns a body for POST /approvals.
pub fn decisions(crew: Crew, withdrawn: List<Int>, approved: [Int]) -> Text {
  json.encode(Decisions {
    withdraw: withdrawn,
    approve: approved.map(id => Seen { id, fingerprint: fingerprint(crew, id) }),
  })
}

pub fn decide(crew: Crew, withdrawn: List<Int>, approved: [Int]) -> Reply {
  crew.director.post("/approvals", decisions(crew, withdrawn, approved))
}

pub fn set_limit(crew: Crew, max_running: Int) {
  body = json.object().int("max_running", max_running).finish()
  expect crew.director.put("/limits", body).status() == 200
}

// Returns the plan, and then each of its reports.
pub fn reports_of(crew: Crew, id: Int) -> List<Text> {
  ["", "/timeline", "/check", "/aborts"].map(
    path => copy crew.director.get("/plans/{id}{path}").body
  )
}

pub fn commands_of(client: TestClient, id: Int) -> List<Text> {
  shown = client.get("/plans/{id}/timeline")
  List.filled_by(shown.int_at("commands.size"), i => {
    "{shown.text_at("commands.{i}.do")} at {shown.int_at("commands.{i}.at")}"
  })
}

pub fn clashes_of(crew: Crew, id: Int) -> Text {
  crew.director.get("/plans/{id}/check").json_at("clashes")
}

pub fn status_of(crew: Crew, id: Int) -> Text { crew.director.get("/plans/{id}").text_at("status") }

// ## Refusals

// The whole of its message has to be `message`, if that's given.
pub fn expect_refusal(reply: Reply, status: Int, code: Str, message: Str? = none) {
  expect reply.status() == status and reply.text_at("code") == code
  if message is some(whole) { expect reply.text_at("error") == whole }
}

// Returns the message of a `handover` refusal.
pub fn starts_wrongly(id: Int, equipment: Str = "heater") -> Text {
  "Plan {id} would start wrongly. What's left on before it differs from its starts_on in: {equipment}."
}

// ## Behind the server's back

// Sends the database a statement that no route does.
pub fn run_sql(statement: sql.Statement) {
  with db.Pool = db.new_pool(), db.Db = test_db.of_scene() {
    db.transaction(tx => tx.execute(statement))
  }
}

// Returns the rule that refuses the statement, or none if it's carried out.
pub fn rule_broken_by(statement: sql.Statement) -> Text? {
  run_sql(statement) catch e { return "{e.log_tag()}" }
  none
}
