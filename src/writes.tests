// Stops each kind of write partway, and looks at what happens to other requests meanwhile.
import json
import keys
import sql
import tasks
import server/db
import server/scenarios { Reply, TestClient, wait }
import server/test_db
import ./roles { Role }
import ./samples { on }
import ./scenes {
  Crew, account_of, admin, check_and_approve, clashes_of, create, draft, mission, replan, revise,
  with_server,
}

with scenarios
with Keys, keys.KeyChecks = scenes.test_keys()

// A request that would succeed, from the account with that id and role.
data Write { route: Text, account: Int, role: Role, client: TestClient, path: Text, body: Text }

fn Write.send(self) -> Reply {
  @client.with_timeout(2m).call(@route.cut(' ').0, @path, @body)
}

const write_count = 13

// Returns a request to each route that saves something.
fn every_write(crew: Crew) -> List<Write> {
  engineer = (Role.engineer, crew.optics)
  planner = (Role.planner, crew.planner)
  director = (Role.director, crew.director)
  ada = (Role.admin, scenes.add_account("ada", "admin"))
  expect create(crew.optics, "unused", []).status() == 201
  for day in ["2027-03-01", "2027-03-02"] { _ = draft(crew.planner, [(100, "survey")], day) }
  expect check_and_approve(crew, 1).status() == 200
  seen = json.object().text("fingerprint", scenes.fingerprint(crew, 2)).finish()

  requests: List<(Text, (Role, TestClient), Text, Text)> = [
    ("POST /teams", ada, "/teams", `{"name":"radio"}`),
    ("POST /accounts", ada, "/accounts", `{"name":"spare","role":"admin"}`),
    ("POST /accounts/:id/token", ada, "/accounts/{account_of(crew.thermal)}/token", ""),
    ("POST /equipment", ada, "/equipment", `{"name":"radar"}`),
    ("POST /routines", engineer, "/routines", `{"name":"nap","steps":[]}`),
    (
      "POST /routines/:name/versions",
      engineer,
      "/routines/unused/versions",
      `{"based_on":1,"steps":[]}`,
    ),
    ("DELETE /routines/:name", engineer, "/routines/unused", ""),
    ("POST /plans", planner, "/plans", `{"day":"2027-03-03","calls":[]}`),
    ("PUT /plans/:id", planner, "/plans/2", `{"based_on":1,"day":"2027-03-03","calls":[]}`),
    ("PUT /limits", director, "/limits", `{"max_running":8}`),
    ("POST /plans/:id/approve", director, "/plans/2/approve", seen),
    ("POST /plans/:id/withdraw", director, "/plans/1/withdraw", ""),
    ("POST /approvals", director, "/approvals", scenes.decisions(crew, [1], [2])),
  ]
  requests.map(((route, (role, client), path, body)) => Write {
    route,
    account: account_of(client),
    role,
    client,
    path,
    body,
  })
}

test "these tests cover each route that writes" {
  with_server(() => {
    served = scenarios.served_routes().filter(((method, _)) => method != "GET")
    writes = every_write(mission())
    expect Set.of(writes.map(write => copy write.route))
      == Set.of(served.map(((method, path)) => "{method} {path}"))
    expect writes.size == write_count
  })
}

fn add_stalls() {
  scenes.run_sql("""
    do $do$ declare name text; begin
      create function stall() returns trigger language plpgsql as $$
      begin
        perform pg_advisory_xact_lock_shared(-1);
        return null;
      end $$;
      create trigger stall after insert on account for each row execute function stall();
      foreach name in array array['team', 'equipment', 'spacecraft', 'routine', 'plan'] loop
        execute format('create trigger stall after insert or update or delete on %I
          for each row execute function stall()', name);
      end loop;
    end $do$
    """)
}

// Runs `f` while a transaction of the test's own holds the locks that this statement takes.
fn holding(locks: sql.Statement, f: fn()) {
  var database = test_db.of_scene()
  database.idle_transaction_timeout = none
  with db.Pool = db.new_pool(), db.Db = database {
    db.transaction_no_retry(tx => {
      _ = tx.execute_and_count(locks)
      f()
    })
  }
}

// Sends these at once, and calls `meanwhile` a second later. Until that returns, each of them stops
// once it has changed a row, or as it comes to the thermal engineer's token.
fn stalled(requests: [Write], meanwhile: fn()) -> List<Reply> {
  add_stalls()
  locks: sql.Statement =
    "select pg_advisory_xact_lock(-1) from account where name = 'thermal' for update"
  (_, replies) = tasks.all(
    () => holding(locks, () => {
      wait(2s)
      meanwhile()
    }),
    () => {
      wait(1s)
      tasks.map(requests, write => write.send())
    },
  )
  replies
}

fn replace_token(account: Int) {
  expect admin().with_timeout(5s).post("/accounts/{account}/token", "").end is :status(201)
}

test "the wrong role gets 403 before a body that's too large gets 413" {
  with_server(() => {
    (crew, body) = (mission(), " ".repeat(2 << 20))
    expect crew.director.post("/routines", body).status() == 403
    expect crew.optics.post("/routines", body).status() == 413
  })
}

test "a draft or an approval that's repeated under its key is saved once, and answered the same" {
  with_server(() => {
    crew = scenes.snap_mission()
    planner = crew.planner.with_header("idempotency-key", "drafting")
    drafts = List.filled_by(2, _ => draft(planner, [(0, "snap")], "2027-03-01"))
    id = drafts[0].int_at("id")
    for reply in drafts { expect reply.status() == 201 and reply.int_at("id") == id }
    expect crew.planner.get("/plans").int_at("items.size") == 1

    body = scenes.decisions(crew, [], [id])
    director = crew.director.with_header("idempotency-key", "approving")
    approvals = List.filled_by(2, _ => director.post("/approvals", body))
    for reply in approvals {
      expect reply.status() == 200 and reply.body == approvals[0].body
    }

    scenes.expect_refusal(crew.director.post("/approvals", body), 409, "not_a_draft")
  })
}

// ## Replacing a token

test "a token is replaced within 5 seconds, whichever of its writes is under way" {
  with_server(() => {
    write = every_write(mission())[each(0..write_count)]
    _ = stalled([write], () => replace_token(write.account))
  })
}

test "a token is replaced within 5 seconds, though it has more writes than there are connections" {
  with_server(() => {
    write = every_write(mission())[each(0..write_count)]

    // Replacements don't pile up, since one only ever waits for a commit.
    count = if write.route == "POST /accounts/:id/token" { 1 } else { 20 }
    _ = stalled(List.filled(count, write), () => replace_token(write.account))
  })
}

test "a write that would be saved over 5 seconds after its token ended gets 401, and saves nothing" {
  with_server(() => {
    write = every_write(mission())[each(0..write_count)]
    var rows = List<scenarios.StoredRow>()
    replies = stalled(List.filled(6, write), () => {
      replace_token(write.account)
      wait(5_001ms)
      rows = test_db.read_rows()
    })

    expect test_db.read_rows() == rows
    usual = write.send()
    for reply in replies {
      expect reply.status() == 401 and reply.body == usual.body
      expect reply.header("www-authenticate").starts_with("Bearer ")
    }
  })
}

test "a write whose body arrives after its token ended gets 401" {
  with_server(() => {
    crew = mission()
    (reply, _) = tasks.all(
      () => crew.director.with_slow_body(8s).put("/limits", `{"max_running":1}`),
      () => {
        wait(1s)
        replace_token(account_of(crew.director))
      },
    )
    expect reply.status() == 401 and admin().get("/limits").int_at("max_running") == 8
  })
}

test "an admin whose token is replaced can't get another by replacing it at the same moment" {
  with_server(() => {
    ada = scenes.add_account("ada", "admin")
    (clients, path) = ([admin(), ada], "/accounts/{account_of(ada)}/token")
    replies = simulate(only: [], () => tasks.map(clients, it => it.post(path, "")))
    given =
      scenarios.anonymous().with_header("authorization", "Bearer {replies[0].text_at("token")}")
    expect given.get("/limits").status() == 200
  })
}

// ## Beside a long approval

// Drafts two days in 2030 that call "survey", and returns their ids.
fn draft_two_days(crew: Crew) -> List<Int> {
  ["01", "02"].map(date => draft(crew.planner, [(100, "survey")], "2030-01-{date}").int_at("id"))
}

data Raced { approval: Reply, tries: Int, other: Reply, is_other_first: Bool }

// Approves these together, and sends `other` once the last has been checked. The approval then
// takes another minute, which is longer than the largest does.
fn beside_approval(crew: Crew, ids: [Int], other: concurrent fn() -> Reply) -> Raced {
  scenes.run_sql("""
    do $do$ begin
      create sequence tries;
      create function stall() returns trigger language plpgsql as $$
      begin
        perform nextval('tries'), pg_advisory_xact_lock_shared(-1);
        return null;
      end $$;
      create trigger stall after update on plan for each row
        when (new.day = '2030-01-02' and new.status = 'approved') execute function stall();
    end $do$
    """)
  body = scenes.decisions(crew, [], ids)
  (_, answered) = tasks.all(
    () => holding("select pg_advisory_xact_lock(-1)", () => wait(62s)),
    () => tasks.map_index(2, i => {
      wait(1s * (1 + i))
      reply = if i == 0 { crew.director.with_timeout(2m).post("/approvals", body) } else { other() }
      (reply, Clock.now())
    }),
  )
  tries = test_db.rows("select last_value from tries")[0][0]?.to_int() else panic("a number")
  Raced {
    approval: answered[0].0,
    tries,
    other: answered[1].0,
    is_other_first: answered[1].1 < answered[0].1,
  }
}

test "no unrelated write makes an approval fail or start again, and each succeeds too" {
  with_server(() => {
    crew = mission()
    write = every_write(crew)[each(0..write_count)]
    raced = beside_approval(crew, draft_two_days(crew), () => write.send())
    expect raced.approval.status() == 200 and raced.tries == 1
    expect raced.other.status() is 200 | 201 | 204
  })
}

test "a change to an approval's plans, routines, limit or handovers never slips past its checks" {
  with_server(() => {
    crew = scenes.night_mission()
    ids = draft_two_days(crew)
    rivals = [
      draft(crew.planner, [], "2030-01-01"),
      draft(crew.planner, [(0, "warm")], "2029-12-31", scenes.ends_warm),
    ].map(reply => reply.int_at("id"))
    seen = rivals.map(id => scenes.fingerprint(crew, id))
    fay = scenes.add_account("fay", "director").with_timeout(2m)

    way = each(0..5)
    raced = beside_approval(crew, ids, () => match way {
      0 => revise(crew.thermal.with_timeout(2m), "thaw", 1, [on(0, "heater")])
      1 => fay.put("/limits", `{"max_running":1}`)
      2 => replan(crew.planner.with_timeout(2m), ids[0], 1, [(0, "warm")], "2030-01-01")
      else => scenes.approve_as(fay, rivals[way - 3], seen[way - 3])
    })

    // The approval had begun, so the change waits, and is judged by what that saved.
    expect raced.approval.status() == 200 and not raced.is_other_first
    expect raced.other.status() == [201, 200, 409, 409, 409][way]
    for id in ids { expect clashes_of(crew, id) == "[]" }
  })
}

// One copy's own writes queue before they reach the database, so only this tests the turn there.
test "a write waits for another copy's turn, unless both can share it" {
  with_server(() => {
    (write, is_shared) = (every_write(mission())[each(0..write_count)], each(true, false))
    turn: sql.Statement = if is_shared {
      "select pg_advisory_xact_lock_shared(1)"
    } else {
      "select pg_advisory_xact_lock(1)"
    }

    began = Clock.now()
    _ = tasks.all(
      () => holding(turn, () => wait(10s)),
      () => {
        wait(1s)
        expect write.send().status() is 200 | 201 | 204
        is_alone = write.role is :engineer | :director
        waits = write.route != "POST /accounts/:id/token" and (is_alone or not is_shared)
        expect (Clock.now() - began >= 10s) == waits
      },
    )
  })
}
