// Starts the server on databases that earlier builds left behind.
import keys
import sql
import server/db
import server/scenarios { anonymous }
import server/test_db
import ./database
import ./main
import ./scenes { admin, create, revise }

with scenarios
with Keys, keys.KeyChecks = scenes.test_keys()

// Returns the migrations before the first whose SQL has these words. The library doesn't tell a
// step's name.
fn migrations_before(words: Str) -> List<db.Step> {
  all = database.Migrations.steps
  position = all.find_where(step => step.statement().with_placeholders().contains(words))
    else panic("there's no such migration")
  copy all[..position]
}

test "a token that's stored for the first admin is ended, and the database takes no other" {
  earlier = migrations_before("add constraint first_admin_has_no_stored_token")
  inserts: [Sql] = [
    "update account set token_hash = sha256('first') where id = 1",
    "insert into account (name, role, token_hash) values ('ada', 'admin', sha256('second'))",
  ]
  test_db.run(main.main, earlier, inserts: inserts, () => {
    for (token, status) in [("first", 401), ("second", 200)] {
      expect anonymous().with_header("authorization", "Bearer {token}").get("/limits").status()
        == status
    }

    expect admin().get("/limits").status() == 200
    expect scenes.rule_broken_by("update account set token_hash = 'x' where id = 1") == "constraint"
  })
}

test "plans from before there were lists have them empty, and keep their status and fingerprint" {
  earlier = migrations_before("add starts_on")
  inserts: [Sql] = [
    "insert into plan (day, calls) values ('2027-03-01', '[]'), ('2027-03-02', '[]')",
    """
      update plan set status = 'approved', approved_by = 1, approved_at = now(),
        basis = '\{"max_running":8,"versions":[]}' where id = 1
      """,
  ]

  test_db.run(main.main, earlier, inserts: inserts, () => {
    for (id, status, fingerprint) in [
      (1, "approved", "c12e1154fc243675cff9729fdfe1d2a38b8c0599c03a291c6b333e48b54c8023"),
      (2, "draft", "e7866a1592af7e21d3cc505543318b27884a77b1f8b80e751bf941093c01a76d"),
    ] {
      (plan, check) = (admin().get("/plans/{id}"), admin().get("/plans/{id}/check"))
      expect plan.text_at("status") == status
      expect plan.json_at("starts_on") == "[]" and plan.json_at("ends_on") == "[]"
      expect check.text_at("fingerprint") == fingerprint and check.json_at("clashes") == "[]"
    }
  })
}

test "a plan that was approved before routines could be deleted keeps its version of one" {
  earlier = migrations_before("create table kept_version")
  inserts: [Sql] = [
    "insert into team values ('radio')",
    """
      with added as (insert into routine values ('nap', 'radio', 1))
      insert into routine_version (routine, version, steps, step_count, callees, author_id)
      values ('nap', 1, '[\{"after":0,"do":"wait","seconds":10}]', 1, '\{}', 1)
      """,
    """
      insert into plan (day, calls) values ('2027-03-01', '[\{"at":100,"routine":"nap"}]')
      """,
    """
      update plan set status = 'approved', approved_by = 1, approved_at = now(),
        basis = '\{"max_running":8,"versions":[\{"routine":"nap","version":1}]}'
      """,
  ]

  test_db.run(main.main, earlier, inserts: inserts, () => {
    shown = admin().get("/plans/1/timeline")
    expect shown.int_at("runs.0.end") == 110

    radio = scenes.sign_up("ray", `{"name":"ray","role":"engineer","team":"radio"}`)
    expect radio.delete("/routines/nap").status() == 204
    expect create(radio, "nap", []).int_at("version") == 2
    expect admin().get("/plans/1/timeline").body == shown.body
  })
}

test "a name that an earlier build started again at 1 keeps that number, and its plan its copy" {
  earlier = migrations_before("create table deleted_routine")
  add_nap: Sql = """
    with added as (insert into routine values ('nap', 'radio', 1))
    insert into routine_version (routine, version, steps, step_count, callees, author_id)
    select 'nap', 1, jsonb_build_array(jsonb_build_object('do', 'wait', 'seconds', 10 + count(*))),
      1, '\{}', 1
    from plan
    """
  inserts: [Sql] = [
    "insert into team values ('radio')",
    add_nap,
    """
      insert into plan (day, calls) values ('2027-03-01', '[\{"at":100,"routine":"nap"}]')
      """,
    """
      update plan set status = 'approved', approved_by = 1, approved_at = now(),
        basis = '\{"max_running":8,"versions":[\{"routine":"nap","version":1}]}'
      """,
    "delete from routine",
    add_nap,
  ]

  test_db.run(main.main, earlier, inserts: inserts, () => {
    expect admin().get("/routines/nap/versions/1").int_at("steps.0.seconds") == 11
    expect admin().get("/plans/1/timeline").int_at("runs.0.end") == 110

    radio = scenes.sign_up("ray", `{"name":"ray","role":"engineer","team":"radio"}`)
    expect revise(radio, "nap", 1, []).int_at("version") == 2
    expect radio.delete("/routines/nap").status() == 204
    expect create(radio, "nap", []).int_at("version") == 3
    expect admin().get("/plans/1/timeline").int_at("runs.0.end") == 110
  })
}
