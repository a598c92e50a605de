// Who may change what, by any route.
import keys
import sim
import server/access_test { Customer }
import server/request_search
import server/scenarios
import server/test_db
import ./carryover { Carryover }
import ./names
import ./samples { call, off, on }
import ./scenes { add_account, add_team, admin, create, draft, replan, revise, with_server }

with scenarios
with Keys, keys.KeyChecks = scenes.test_keys()

// The access test below only limits what the other roles change.
test "the admin can't change a routine or a plan, or decide on one" {
  with_server(() => {
    crew = scenes.mission()
    id = draft(crew.planner, []).int_at("id")
    expect create(admin(), "nap", []).status() == 403
    expect revise(admin(), "thaw", 1, []).status() == 403
    expect admin().delete("/routines/survey").status() == 403
    expect draft(admin(), []).status() == 403
    expect replan(admin(), id, 1, []).status() == 403
    expect admin().post("/plans/{id}/approve", `{"fingerprint":""}`).status() == 403
    expect admin().post("/plans/{id}/withdraw", "").status() == 403
    expect admin().post("/approvals", scenes.decisions(crew, [], [id])).status() == 403
  })
}

// Takes a team's routine through to an approved plan and a withdrawn one, and leaves a draft.
fn set_up_crew(name: Str) -> Customer {
  (engineer, device) = (add_team(name), names.Name(name))
  (planner, director) =
    (add_account("{name} planner", "planner"), add_account("{name} director", "director"))
  scenes.add_equipment([name])
  _ = create(add_team("{name}-rival"), "{name}-rival", [])
  _ = create(engineer, name, [])
  _ = create(engineer, "{name}-caller", [call(1, device)])
  _ = revise(engineer, name, 1, [on(0, device), off(5, device)])
  _ = create(engineer, "{name}-trial", [call(1, device)])
  expect engineer.delete("/routines/{name}-trial").status() == 204
  crew = scenes.Crew { optics: engineer, thermal: engineer, planner, director }
  scenes.set_limit(crew, 2)

  // The withdrawn plan's day stays free, so that the search can replay its approval.
  month = if name == access_test.names[0] { "2027-03" } else { "2027-04" }
  for round, date in ["01", "02", "02"] {
    day = "{month}-{date}"
    id = draft(planner, [], day).int_at("id")
    _ = replan(planner, id, 1, [(10, "{name}-caller")], day)
    seen = scenes.fingerprint(crew, id)
    if round < 2 { expect scenes.approve_as(director, id, seen).status() == 200 }

    if round == 0 { expect scenes.withdraw(crew, id).status() == 200 }
  }

  // A night is approved at once and then withdrawn, which leaves its days free too.
  pair: List<names.Name> = [device, "{name}-spare"]
  scenes.add_equipment([pair[1]])
  _ = create(engineer, "{name}-on", pair.map(it => on(0, it)))
  _ = create(engineer, "{name}-off", pair.map(it => off(0, it)))
  night: List<Int> = [
    draft(planner, [(10, "{name}-on")], "{month}-10", Carryover { ends_on: pair }).int_at("id"),
    draft(planner, [(10, "{name}-off")], "{month}-11", Carryover { starts_on: pair }).int_at("id"),
  ]
  expect scenes.decide(crew, [], night).status() == 200
  expect director.get("/handover?day={month}-11").int_at("from") == night[0]
  expect scenes.decide(crew, night, []).status() == 200

  Customer {
    people: [director, planner, engineer],
    staff: [admin(), add_account("{name} admin", "admin")],
    staff_only: ["/accounts/*", "/teams"],
    never_changes: [
      ([director, planner], "select * from routine_version"),
      ([engineer], "select * from routine where team <> {name}"),
      ([engineer], "select * from plan"),
      ([director], "select id, day, revision, calls, starts_on, ends_on from plan"),
      ([planner], "select * from plan where status <> 'draft'"),
      ([engineer, planner], "select * from spacecraft"),
      ([director, planner, engineer], "select * from equipment"),
    ],
  }
}

// This finds each route by itself, including any that's added later. The whole mission shares its
// data, so what it tests is who may change what.
test "no route lets a role change what isn't theirs" {
  set_time_limit(5m)
  access_test.run(with_server, set_up_crew, [:shared("/*")], read_rows: test_db.rows)
}

test "no sequence of requests breaks a rule of the database or gets a 500" (seed: sim.Seed) {
  set_time_limit(5m)
  request_search.run(with_server, seed, set_up_crew, requests: 250)
}
