// Compares the server with a model that keeps routines and plans in plain lists. The model uses the
// proved functions for a timeline and its reports, so this tests what's saved and what's loaded.
import json
import keys
import random
import sim
import server/scenarios { Reply }
import ./aborts
import ./approvals { Decisions, Seen }
import ./carryover { Carryover }
import ./clashes
import ./names { Name }
import ./samples { call, off, on, start }
import ./scenes { Crew, create, draft, replan, revise, with_server }
import ./steps { Routine, Step }
import ./timeline { Call, SecondOfDay, Timeline }

with scenarios
with Keys, keys.KeyChecks = scenes.test_keys()

const routine_names: List<Name> = ["a", "b", "c"]
const days: List<Text> = ["2027-03-02", "2027-03-03", "2027-03-09", "2027-04-01", "2028-01-01"]

// Each has a routine that switches it on, and one that switches it off.
const carried_names: List<Name> = ["camera", "radar"]

// All that a plan's reports depend on.
type View {
  revision: Int,
  calls: List<Call>,
  carry: Carryover,
  library: Map<Name, Routine>,
  max_running: Size,
}

type ModelPlan {
  id: Int,
  day: Text,
  revision: Int = 1,
  calls: List<Call> = [],
  carry: Carryover = Carryover {},
  approved: View? = none,
  is_withdrawn: Bool = false,
  read: (Text, View)? = none,  // The fingerprint that the director last read, and what it was of.
}

type Model {
  day_count: Int,       // How many of `days` its plans are for.
  carries_one_in: Int,  // How rarely a list has the camera.
  latest: Map<Name, Routine> = Map(),
  deleted_at: Map<Name, Int> = Map(),  // The version that each name had when it was last deleted.
  max_running: Size = 8,
  plans: List<ModelPlan> = [],
}

fn Model.leads_to(self, from: Name, to: Name) -> Bool {
  if from == to { return true }
  routine = @latest.get(from) else panic("a draft or a routine names one that doesn't exist")
  routine.steps.filter_map(step => step.target()).any(next => @leads_to(next, to))
}

fn Model.view(self, plan: ModelPlan) -> View {
  if plan.approved is some(pinned) { return pinned }
  var library = copy @latest
  library.retain((name, _) => plan.calls.any(each => @leads_to(each.routine, name)))
  View {
    revision: plan.revision,
    calls: plan.calls,
    carry: plan.carry,
    library,
    max_running: @max_running,
  }
}

fn View.unfold(self) -> Timeline { timeline.unfold(@library, @calls) }

fn View.clashes(self) -> List<clashes.Clash> {
  clashes.find_clashes(@unfold(), @carry, @max_running)
}

fn code_of(reply: Reply) -> Text {
  if reply.status() < 300 { "ok" } else { reply.text_at("code") }
}

// Saves it as a new routine if it has been deleted.
fn Model.revise_routine(edit self, crew: Crew, edit rng: random.Rng) {
  (name, callee) = (routine_names[rng.below(3)], routine_names[rng.below(3)])
  var list = List<Step>()
  if rng.below(3) > 0 { list.push(on(1 + rng.below(3), "heater")) }
  if not list.is_empty() and rng.below(5) > 0 { list.push(off(1 + rng.below(3), "heater")) }
  match rng.below(3) {
    0 => list.push(call(1, callee))
    1 => list.push(start(1, callee))
    else => {}
  }

  version = @latest.get(name)?.version else @deleted_at.get(name) else 0
  reply = if @latest.has(name) {
    revise(crew.thermal, name, version, list)
  } else {
    create(crew.thermal, name, list)
  }

  code = code_of(reply)
  has_callee = list.any(step => step.target() is not none)
  if has_callee and callee != name and not @latest.has(callee) {
    expect code == "unknown_routine"
  } else if has_callee and @leads_to(callee, name) {
    expect code == "cycle"
  } else {
    expect code == "ok" and reply.int_at("version") == version + 1
    @latest[name] = Routine { version: version + 1, steps: list }
  }
}

// Returns a refusal for each routine and draft that's a reason to keep this one.
fn Model.reasons_to_keep(self, name: Name) -> List<Text> {
  var reasons = List<Text>()
  for other, routine in @latest {
    if routine.steps.any(step => step.target() == name) {
      reasons.push("The routine {other} calls or starts it.")
    }
  }

  for plan in @plans {
    if plan.approved is none and plan.calls.any(each => each.routine == name) {
      reasons.push("Plan {plan.id} is a draft that calls it.")
    }
  }

  reasons
}

fn Model.delete_routine(edit self, crew: Crew, name: Name) {
  (reply, reasons) = (crew.thermal.delete("/routines/{name}"), @reasons_to_keep(name))
  if not @latest.has(name) {
    expect reply.status() == 404
  } else if reasons.is_empty() {
    expect reply.status() == 204
    @deleted_at[name] = @latest[name].version
    _ = @latest.swap_remove(name)
  } else {
    expect code_of(reply) == "in_use" and reasons.has(reply.text_at("error"))
  }
}

// Returns lists, and calls that usually take the equipment from one to the other.
fn random_carryover(edit rng: random.Rng, one_in: Int) -> (Carryover, List<(SecondOfDay, Name)>) {
  var carry = Carryover {}, calls = List<(SecondOfDay, Name)>()
  for position, name in carried_names {
    odds = one_in * (1 + 3 * position)
    (starts_on, ends_on) = (rng.below(odds) == 0, rng.below(odds) == 0)
    if starts_on { carry.starts_on.push(name) }
    if ends_on { carry.ends_on.push(name) }
    if starts_on != ends_on and rng.below(10) > 0 {
      calls.push((SecondOfDay(1_000 + position), if ends_on { "{name}-on" } else { "{name}-off" }))
    }
  }

  (carry, calls)
}

fn Model.revise_plan(edit self, crew: Crew, edit rng: random.Rng, which: Int) {
  day = days[rng.below(@day_count)]
  var calls: List<(SecondOfDay, Name)> = List.filled_by(
    1 + rng.below(2),
    _ => (SecondOfDay(rng.below(40)), copy routine_names[rng.below(3)]),
  )
  (carry, switches) = random_carryover(edit rng, @carries_one_in)
  calls.extend(switches)
  @save_plan(crew, which, calls, day, carry)
}

fn Model.save_plan(
  edit self,
  crew: Crew,
  which: Int,
  calls: [(SecondOfDay, Name)],
  day: Text,
  carry: Carryover,
) {
  are_known = calls.all(((_, routine)) => @latest.has(routine))
  edit plan = @plans[which]
  code = code_of(replan(crew.planner, plan.id, plan.revision, calls, day, carry))
  if plan.approved is not none {
    expect code == "not_a_draft"
  } else if not are_known {
    expect code == "unknown_routine"
  } else {
    expect code == "ok"
    plan.day = day
    plan.revision += 1
    plan.calls = calls.map(((at, routine)) => Call { at, routine })
    plan.carry = carry
  }
}

fn Model.read_reports(edit self, crew: Crew, which: Int) {
  view = @view(@plans[which])
  path = "/plans/{@plans[which].id}"
  (shown, check) = (crew.director.get("{path}/timeline"), crew.director.get("{path}/check"))
  unsafe = crew.director.get("{path}/aborts")
  expect shown.json_at("runs") == json.encode(view.unfold().runs)
  expect shown.json_at("commands") == json.encode(view.unfold().commands)
  expect check.json_at("clashes") == json.encode(view.clashes())
  expect check.int_at("basis.max_running") == view.max_running
  expect check.int_at("basis.versions.size") == view.library.size
  expected = aborts.report(view.unfold(), view.carry, aborts.WhatIf {})
  expect unsafe.json_at("hazards") == json.encode(expected.hazards)
  expect unsafe.json_at("left_on") == json.encode(expected.left_on)
  expect unsafe.json_at("has_overlap") == "{check.contains(`"overlap"`)}"

  fingerprint = check.text_at("fingerprint")
  expect [shown, unsafe].all(reply => reply.text_at("fingerprint") == fingerprint)
  @plans[which].read = (fingerprint, view)
}

fn ModelPlan.is_approved(self) -> Bool { @approved is not none and not @is_withdrawn }

fn Model.in_order(self) -> List<ModelPlan> {
  @plans.filter(plan => plan.is_approved()).sorted_by(plan => plan.day[..])
}

// Returns the first refusal's code, and the id of the plan that it's about.
fn Model.carry_out(edit self, withdraw: [Int], approve: [Int]) -> (Text, Int)? {
  for which in withdraw {
    if not @plans[which].is_approved() { return ("not_approved", @plans[which].id) }
    @plans[which].is_withdrawn = true
  }

  for which in approve {
    plan = copy @plans[which]
    (_, seen) = plan.read else panic("a plan is read when it's added")
    if plan.approved is not none { return ("not_a_draft", plan.id) }
    if seen != @view(plan) { return ("stale", plan.id) }
    if not seen.clashes().is_empty() { return ("has_clash", plan.id) }
    if @in_order().any(other => other.day == plan.day) { return ("day_taken", plan.id) }
    @plans[which].approved = seen
  }

  var left_on = List<Name>()
  for plan in @in_order() {
    if plan.carry.starts_on != left_on { return ("handover", plan.id) }
    left_on = plan.carry.ends_on
  }

  none
}

fn Model.expect_reply(
  edit self,
  reply: Reply,
  withdraw: [Int],
  approve: [Int],
  always_names: Bool = false,
) {
  var after = copy self
  (code, id) = after.carry_out(withdraw, approve) else {
    expect reply.status() == 200
    self = after
    return
  }

  expect code_of(reply) == code
  if always_names or code == "handover" {
    expect reply.text_at("error").replace(":", "").starts_with("Plan {id} ")
  }
}

fn Model.seen(self, which: Int) -> Seen {
  (fingerprint, _) = @plans[which].read else panic("a plan is read when it's added")
  Seen { id: @plans[which].id, fingerprint }
}

fn Model.approve(edit self, crew: Crew, which: Int) {
  Seen { id, fingerprint } = @seen(which)
  @expect_reply(scenes.approve_as(crew.director, id, fingerprint), [], [which])
}

fn Model.withdraw(edit self, crew: Crew, which: Int) {
  @expect_reply(scenes.withdraw(crew, @plans[which].id), [which], [])
}

// Asks for up to three plans, and usually for what their status allows.
fn Model.decide_together(edit self, crew: Crew, edit rng: random.Rng) {
  var chosen = List.filled_by(@plans.size, which => which)
  var withdraw = List<Int>()
  var approve = List<Int>()
  chosen.retain(which => not @plans[which].is_withdrawn or which == @plans.size - 1)
  rng.shuffle(edit chosen)
  for which in chosen.first_items(1 + rng.below(3)) {
    if @plans[which].is_approved() == (rng.below(20) > 0) {
      withdraw.push(which)
    } else {
      approve.push(which)
    }
  }

  body = Decisions {
    withdraw: withdraw.map(which => @plans[which].id),
    approve: approve.map(which => @seen(which)),
  }

  @expect_reply(
    crew.director.post("/approvals", json.encode(body)),
    withdraw,
    approve,
    always_names: true,
  )
}

fn Model.read_handover(self, crew: Crew, day: Text) {
  var expected = json.object().put("starts_on", List<Name>())
  if @in_order().last_where(plan => plan.day < day) is some(plan) {
    expected = json.object().put("starts_on", plan.carry.ends_on).int("from", plan.id)
  }

  expect crew.director.get("/handover?day={day}").body == expected.finish()
}

fn Model.add_routines(edit self, crew: Crew) {
  scenes.add_equipment(["radar"])
  for name in routine_names { @latest[name] = Routine { version: 1, steps: [] } }
  for name in carried_names {
    @latest["{name}-on"] = Routine { version: 1, steps: [on(0, name)] }
    @latest["{name}-off"] = Routine { version: 1, steps: [off(0, name)] }
  }

  for name, routine in @latest { _ = create(crew.thermal, name, routine.steps) }
}

fn Model.add_plan(edit self, crew: Crew, edit rng: random.Rng) {
  @plans.push(ModelPlan { id: draft(crew.planner, [], days[0]).int_at("id"), day: days[0] })
  @revise_plan(crew, edit rng, @plans.size - 1)
  @read_reports(crew, @plans.size - 1)
}

test "the server agrees with a plain model of its routines, plans and approvals" (seed: sim.Seed) {
  set_time_limit(5m)
  with_server(() => {
    crew = scenes.mission()
    var model = Model { day_count: 2, carries_one_in: 6 }, rng = random.new(seed)
    model.add_routines(crew)

    for turn in 0..100 {
      if turn % 15 == 0 { model.add_plan(crew, edit rng) }

      // Most turns are about one of the last two plans, which are likely to be drafts.
      which = max(model.plans.size - 1 - rng.below(2), 0)
      match rng.below(12) {
        0..=2 => model.revise_routine(crew, edit rng)
        3 => model.revise_plan(crew, edit rng, which)
        4 => {
          model.max_running = 1 + rng.below(3)
          scenes.set_limit(crew, model.max_running)
        }
        5..=7 => model.read_reports(crew, which)
        8..=10 => model.approve(crew, which)
        else => model.withdraw(crew, rng.below(model.plans.size))
      }
    }

    for which in 0..model.plans.size { model.read_reports(crew, which) }
  })
}

// No routine changes here, so most refusals are about days and handovers.
test "the server agrees with the model on what each day hands over" (seed: sim.Seed) {
  set_time_limit(5m)
  with_server(() => {
    crew = scenes.mission()
    var model = Model { day_count: days.size, carries_one_in: 2 }, rng = random.new(seed)
    model.add_routines(crew)
    for turn in 0..80 {
      if turn % 5 == 0 { model.add_plan(crew, edit rng) }
      which = rng.below(model.plans.size)
      match rng.below(8) {
        0..=2 => model.approve(crew, which)
        3 => model.withdraw(crew, which)
        4..=6 => model.decide_together(crew, edit rng)
        else => model.read_handover(crew, days[rng.below(days.size)])
      }
    }

    for plan in model.plans {
      expect (scenes.status_of(crew, plan.id) == "approved") == plan.is_approved()
    }
  })
}

// Most plans are soon approved or emptied here, since a draft keeps what it calls from being
// deleted.
test "the server agrees with the model as routines are deleted and their names reused" (
  seed: sim.Seed,
) {
  set_time_limit(5m)
  with_server(() => {
    crew = scenes.mission()
    var model = Model { day_count: days.size, carries_one_in: 1_000 }, rng = random.new(seed)
    model.add_routines(crew)
    for _ in 0..10 {
      model.add_plan(crew, edit rng)
      newest = model.plans.size - 1
      if rng.below(3) > 0 { model.approve(crew, newest) }
      for _ in 0..8 {
        match rng.below(8) {
          0..=3 => model.revise_routine(crew, edit rng)
          4..=6 => model.delete_routine(crew, routine_names[rng.below(3)])
          else => model.withdraw(crew, rng.below(model.plans.size))
        }
      }

      model.approve(crew, newest)
      model.save_plan(crew, newest, [], days[0], Carryover {})
      model.read_reports(crew, rng.below(model.plans.size))
    }

    for which in 0..model.plans.size { model.read_reports(crew, which) }
  })
}
