import sim
import sql
import server/access_test { Customer }
import server/db
import server/request_search
import server/scenarios { anonymous }
import server/test_db
import ./carryover { Carryover }
import ./samples { call, off, on }
import ./scenes { add_account, add_team, admin, create, draft, replan, revise, with_server }
import ./names

with scenarios
with Keys, KeyChecks = scenes.test_keys()

test "only the admin hands out tokens, and a new token ends the last one" {
  with_server(() => {
    pat = add_account("pat", "planner")
    path = "/accounts/{scenes.account_of(pat)}/token"
    expect anonymous().post(path, "").status() == 401
    expect pat.post(path, "").status() == 403
    expect admin().post(path, "").status() == 201
    expect pat.post(path, "").status() == 401
  })
}

test "the first admin's token is a setting, so a request can't replace it" {
  with_server(() => {
    scenes.expect_refusal(admin().post("/accounts/1/token", ""), 409, "token_is_a_setting")

    ada = add_account("ada", "admin")
    expect ada.post("/accounts/1/token", "").status() == 409
    expect ada.post("/accounts/{scenes.account_of(ada)}/token", "").status() == 201
    expect ada.get("/limits").status() == 401
  })
}

// Returns the migrations before the first whose SQL has these words. The library doesn't tell a
// step's name.
fn migrations_before(words: Str) -> List<db.Step> {
  all = database.Migrations.steps
  position = all.find_where(step => step.statement().with_placeholders().contains(words))
    else panic("there's no such migration")
  copy all[..position]
}

test "a token that's stored for the first admin is ended, and the database takes no other" {
  earlier = migrations_before("add constraint first_admin_has_no_stored_token")
  inserts: [Sql] = [
    "update account set token_hash = sha256('first') where id = 1",
    "insert into account (name, role, token_hash) values ('ada', 'admin', sha256('second'))",
  ]
  test_db.run(main, earlier, inserts: inserts, () => {
    for (token, status) in [("first", 401), ("second", 200)] {
      expect anonymous().with_header("authorization", "Bearer {token}").get("/limits").status()
        == status
    }

    expect admin().get("/limits").status() == 200
    expect scenes.rule_broken_by("update account set token_hash = 'x' where id = 1") == "constraint"
  })
}

test "plans from before there were lists have them empty, and keep their status and fingerprint" {
  earlier = migrations_before("add starts_on")
  inserts: [Sql] = [
    "insert into plan (day, calls) values ('2027-03-01', '[]'), ('2027-03-02', '[]')",
    """
      update plan set status = 'approved', approved_by = 1, approved_at = now(),
        basis = '\{"max_running":8,"versions":[]}' where id = 1
      """,
  ]

  test_db.run(main, earlier, inserts: inserts, () => {
    for (id, status, fingerprint) in [
      (1, "approved", "c12e1154fc243675cff9729fdfe1d2a38b8c0599c03a291c6b333e48b54c8023"),
      (2, "draft", "e7866a1592af7e21d3cc505543318b27884a77b1f8b80e751bf941093c01a76d"),
    ] {
      (plan, check) = (admin().get("/plans/{id}"), admin().get("/plans/{id}/check"))
      expect plan.text_at("status") == status
      expect plan.json_at("starts_on") == "[]" and plan.json_at("ends_on") == "[]"
      expect check.text_at("fingerprint") == fingerprint and check.json_at("clashes") == "[]"
    }
  })
}

test "a plan that was approved before routines could be deleted keeps its version of one" {
  earlier = migrations_before("create table kept_version")
  inserts: [Sql] = [
    "insert into team values ('radio')",
    """
      with added as (insert into routine values ('nap', 'radio', 1))
      insert into routine_version (routine, version, steps, step_count, callees, author_id)
      values ('nap', 1, '[\{"after":0,"do":"wait","seconds":10}]', 1, '\{}', 1)
      """,
    """
      insert into plan (day, calls) values ('2027-03-01', '[\{"at":100,"routine":"nap"}]')
      """,
    """
      update plan set status = 'approved', approved_by = 1, approved_at = now(),
        basis = '\{"max_running":8,"versions":[\{"routine":"nap","version":1}]}'
      """,
  ]

  test_db.run(main, earlier, inserts: inserts, () => {
    shown = admin().get("/plans/1/timeline")
    expect shown.int_at("runs.0.end") == 110

    radio = scenes.sign_up("ray", `{"name":"ray","role":"engineer","team":"radio"}`)
    expect radio.delete("/routines/nap").status() == 204
    expect create(radio, "nap", []).int_at("version") == 2
    expect admin().get("/plans/1/timeline").body == shown.body
  })
}

test "a name that an earlier build started again at 1 keeps that number, and its plan its copy" {
  earlier = migrations_before("create table deleted_routine")
  add_nap: Sql = """
    with added as (insert into routine values ('nap', 'radio', 1))
    insert into routine_version (routine, version, steps, step_count, callees, author_id)
    select 'nap', 1, jsonb_build_array(jsonb_build_object('do', 'wait', 'seconds', 10 + count(*))),
      1, '\{}', 1
    from plan
    """
  inserts: [Sql] = [
    "insert into team values ('radio')",
    add_nap,
    """
      insert into plan (day, calls) values ('2027-03-01', '[\{"at":100,"routine":"nap"}]')
      """,
    """
      update plan set status = 'approved', approved_by = 1, approved_at = now(),
        basis = '\{"max_running":8,"versions":[\{"routine":"nap","version":1}]}'
      """,
    "delete from routine",
    add_nap,
  ]

  test_db.run(main, earlier, inserts: inserts, () => {
    expect admin().get("/routines/nap/versions/1").int_at("steps.0.seconds") == 11
    expect admin().get("/plans/1/timeline").int_at("runs.0.end") == 110

    radio = scenes.sign_up("ray", `{"name":"ray","role":"engineer","team":"radio"}`)
    expect revise(radio, "nap", 1, []).int_at("version") == 2
    expect radio.delete("/routines/nap").status() == 204
    expect create(radio, "nap", []).int_at("version") == 3
    expect admin().get("/plans/1/timeline").int_at("runs.0.end") == 110
  })
}

test "an engineer belongs to a team that exists, and nobody else has one" {
  with_server(() => {
    expect scenes.add_team("optics").get("/limits").status() == 200
    expect admin().post("/teams", `{"name":"optics"}`).status() == 409
    expect admin().post("/accounts", `{"name":"x","role":"engineer"}`).status() == 400
    expect admin().post("/accounts", `{"name":"x","role":"engineer","team":"radio"}`).status()
      == 422
    expect admin().post("/accounts", `{"name":"x","role":"planner","team":"optics"}`).status()
      == 400
  })
}

// The access test below only limits what the other roles change.
test "the admin can't change a routine or a plan, or decide on one" {
  with_server(() => {
    crew = scenes.mission()
    id = draft(crew.planner, []).int_at("id")
    expect create(admin(), "nap", []).status() == 403
    expect revise(admin(), "thaw", 1, []).status() == 403
    expect admin().delete("/routines/survey").status() == 403
    expect draft(admin(), []).status() == 403
    expect replan(admin(), id, 1, []).status() == 403
    expect admin().post("/plans/{id}/approve", `{"fingerprint":""}`).status() == 403
    expect admin().post("/plans/{id}/withdraw", "").status() == 403
    expect admin().post("/approvals", scenes.decisions(crew, [], [id])).status() == 403
  })
}

// Takes a team's routine through to an approved plan and a withdrawn one, and leaves a draft.
fn set_up_crew(name: Str) -> Customer {
  (engineer, device) = (add_team(name), names.Name(name))
  (planner, director) =
    (add_account("{name} planner", "planner"), add_account("{name} director", "director"))
  scenes.add_equipment([name])
  _ = create(add_team("{name}-rival"), "{name}-rival", [])
  _ = create(engineer, name, [])
  _ = create(engineer, "{name}-caller", [call(1, device)])
  _ = revise(engineer, name, 1, [on(0, device), off(5, device)])
  _ = create(engineer, "{name}-trial", [call(1, device)])
  expect engineer.delete("/routines/{name}-trial").status() == 204
  crew = scenes.Crew { optics: engineer, thermal: engineer, planner, director }
  scenes.set_limit(crew, 2)

  // The withdrawn plan's day stays free, so that the search can replay its approval.
  month = if name == access_test.names[0] { "2027-03" } else { "2027-04" }
  for round, date in ["01", "02", "02"] {
    day = "{month}-{date}"
    id = draft(planner, [], day).int_at("id")
    _ = replan(planner, id, 1, [(10, "{name}-caller")], day)
    seen = scenes.fingerprint(crew, id)
    if round < 2 { expect scenes.approve_as(director, id, seen).status() == 200 }

    if round == 0 { expect scenes.withdraw(crew, id).status() == 200 }
  }

  // A night is approved at once and then withdrawn, which leaves its days free too.
  pair: List<names.Name> = [device, "{name}-spare"]
  scenes.add_equipment([pair[1]])
  _ = create(engineer, "{name}-on", pair.map(it => on(0, it)))
  _ = create(engineer, "{name}-off", pair.map(it => off(0, it)))
  night: List<Int> = [
    draft(planner, [(10, "{name}-on")], "{month}-10", Carryover { ends_on: pair }).int_at("id"),
    draft(planner, [(10, "{name}-off")], "{month}-11", Carryover { starts_on: pair }).int_at("id"),
  ]
  expect scenes.decide(crew, [], night).status() == 200
  expect director.get("/handover?day={month}-11").int_at("from") == night[0]
  expect scenes.decide(crew, night, []).status() == 200

  Customer {
    people: [director, planner, engineer],
    staff: [admin(), add_account("{name} admin", "admin")],
    staff_only: ["/accounts/*", "/teams"],
    never_changes: [
      ([director, planner], "select * from routine_version"),
      ([engineer], "select * from routine where team <> {name}"),
      ([engineer], "select * from plan"),
      ([director], "select id, day, revision, calls, starts_on, ends_on from plan"),
      ([planner], "select * from plan where status <> 'draft'"),
      ([engineer, planner], "select * from spacecraft"),
      ([director, planner, engineer], "select * from equipment"),
    ],
  }
}

// This finds each route by itself, including any that's added later. The whole mission shares its
// data, so what it tests is who may change what.
test "no route lets a role change what isn't theirs" {
  set_time_limit(5m)
  access_test.run(with_server, set_up_crew, [:shared("/*")], read_rows: test_db.rows)
}

test "no sequence of requests breaks a rule of the database or gets a 500" (seed: sim.Seed) {
  set_time_limit(5m)
  request_search.run(with_server, seed, set_up_crew, requests: 250)
}
