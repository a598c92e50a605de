// Compares the server with a model that keeps routines and plans in plain lists. The model uses the
// proved functions for a timeline and its reports, so this tests what's saved and what's loaded.
import json
import keys
import random
import sim
import server/scenarios { Reply }
import ./aborts
import ./carryover { Carryover }
import ./clashes
import ./names { Name }
import ./samples { call, off, on, start }
import ./scenes { Crew, create, draft, replan, revise, with_server }
import ./steps { Routine, Step }
import ./timeline { Call, SecondOfDay, Timeline }

with scenarios
with Keys, keys.KeyChecks = scenes.test_keys()

const routine_names: List<Name> = ["a", "b", "c"]
const days: List<Text> = ["2027-03-02", "2027-03-03"]

// All that a plan's reports depend on.
type View { revision: Int, calls: List<Call>, library: Map<Name, Routine>, max_running: Size }

type ModelPlan {
  id: Int,
  day: Text,
  revision: Int = 1,
  calls: List<Call> = [],
  approved: View? = none,
  is_withdrawn: Bool = false,
  read: (Text, View)? = none,  // The fingerprint that the director last read, and what it was of.
}

type Model {
  latest: Map<Name, Routine> = Map(),
  max_running: Size = 8,
  plans: List<ModelPlan> = [],
}

fn Model.leads_to(self, from: Name, to: Name) -> Bool {
  routine = @latest.get(from) else panic("one of routine_names")
  from == to or routine.steps.filter_map(step => step.target()).any(next => @leads_to(next, to))
}

fn Model.view(self, plan: ModelPlan) -> View {
  if plan.approved is some(pinned) { return pinned }
  var library = copy @latest
  library.retain((name, _) => plan.calls.any(each => @leads_to(each.routine, name)))
  View { revision: plan.revision, calls: plan.calls, library, max_running: @max_running }
}

fn View.unfold(self) -> Timeline { timeline.unfold(@library, @calls) }

fn View.clashes(self) -> List<clashes.Clash> {
  clashes.find_clashes(@unfold(), Carryover {}, @max_running)
}

fn code_of(reply: Reply) -> Text {
  if reply.status() < 300 { "ok" } else { reply.text_at("code") }
}

fn Model.revise_routine(edit self, crew: Crew, edit rng: random.Rng) {
  (name, callee) = (routine_names[rng.below(3)], routine_names[rng.below(3)])
  var list = List<Step>()
  if rng.below(3) > 0 { list.push(on(1 + rng.below(3), "heater")) }
  if not list.is_empty() and rng.below(5) > 0 { list.push(off(1 + rng.below(3), "heater")) }
  match rng.below(3) {
    0 => list.push(call(1, callee))
    1 => list.push(start(1, callee))
    else => {}
  }

  version = (@latest.get(name) else panic("one of routine_names")).version
  code = code_of(revise(crew.thermal, name, version, list))
  if list.any(step => step.target() is not none) and @leads_to(callee, name) {
    expect code == "cycle"
  } else {
    expect code == "ok"
    @latest[name] = Routine { version: version + 1, steps: list }
  }
}

fn Model.revise_plan(edit self, crew: Crew, edit rng: random.Rng, which: Int) {
  day = days[rng.below(2)]
  calls: List<(SecondOfDay, Name)> = List.filled_by(
    1 + rng.below(2),
    _ => (SecondOfDay(rng.below(40)), copy routine_names[rng.below(3)]),
  )
  edit plan = @plans[which]
  code = code_of(replan(crew.planner, plan.id, plan.revision, calls, day))
  if plan.approved is not none {
    expect code == "not_a_draft"
  } else {
    expect code == "ok"
    plan.day = day
    plan.revision += 1
    plan.calls = calls.map(((at, routine)) => Call { at, routine })
  }
}

fn Model.read_reports(edit self, crew: Crew, which: Int) {
  view = @view(@plans[which])
  path = "/plans/{@plans[which].id}"
  (shown, check) = (crew.director.get("{path}/timeline"), crew.director.get("{path}/check"))
  unsafe = crew.director.get("{path}/aborts")
  expect shown.json_at("runs") == json.encode(view.unfold().runs)
  expect shown.json_at("commands") == json.encode(view.unfold().commands)
  expect check.json_at("clashes") == json.encode(view.clashes())
  expect check.int_at("basis.max_running") == view.max_running
  expect check.int_at("basis.versions.size") == view.library.size
  expect unsafe.json_at("hazards") == json.encode(aborts.find_hazards(view.unfold(), Carryover {}))
  expect unsafe.json_at("left_on") == json.encode(aborts.find_left_on(view.unfold(), Carryover {}))

  fingerprint = check.text_at("fingerprint")
  expect [shown, unsafe].all(reply => reply.text_at("fingerprint") == fingerprint)
  @plans[which].read = (fingerprint, view)
}

fn Model.approve(edit self, crew: Crew, which: Int) {
  plan = copy @plans[which]
  (fingerprint, seen) = plan.read else return
  body = json.object().text("fingerprint", fingerprint).finish()
  code = code_of(crew.director.post("/plans/{plan.id}/approve", body))
  if plan.approved is not none {
    expect code == "not_a_draft"
  } else if seen != @view(plan) {
    expect code == "stale"
  } else if not seen.clashes().is_empty() {
    expect code == "has_clash"
  } else if @plans.any(
    other => other.day == plan.day and other.approved is not none and not other.is_withdrawn
  ) {
    expect code == "day_taken"
  } else {
    expect code == "ok"
    @plans[which].approved = seen
  }
}

fn Model.withdraw(edit self, crew: Crew, which: Int) {
  edit plan = @plans[which]
  code = code_of(crew.director.post("/plans/{plan.id}/withdraw", ""))
  if plan.approved is none or plan.is_withdrawn {
    expect code == "not_approved"
  } else {
    expect code == "ok"
    plan.is_withdrawn = true
  }
}

fn Model.add_plan(edit self, crew: Crew, edit rng: random.Rng) {
  @plans.push(ModelPlan { id: draft(crew.planner, [], days[0]).int_at("id"), day: days[0] })
  @revise_plan(crew, edit rng, @plans.size - 1)
  @read_reports(crew, @plans.size - 1)
}

test "the server agrees with a plain model of its routines, plans and approvals" (seed: sim.Seed) {
  set_time_limit(5m)
  with_server(() => {
    crew = scenes.mission()
    var model = Model {}, rng = random.new(seed)
    for name in routine_names {
      _ = create(crew.thermal, name, [])
      model.latest[name] = Routine { version: 1, steps: [] }
    }

    for turn in 0..100 {
      if turn % 15 == 0 { model.add_plan(crew, edit rng) }

      // Most turns are about one of the last two plans, which are likely to be drafts.
      which = max(model.plans.size - 1 - rng.below(2), 0)
      match rng.below(12) {
        0..=2 => model.revise_routine(crew, edit rng)
        3 => model.revise_plan(crew, edit rng, which)
        4 => {
          model.max_running = 1 + rng.below(3)
          _ = crew.director.put(
            "/limits",
            json.object().int("max_running", model.max_running).finish(),
          )
        }
        5..=7 => model.read_reports(crew, which)
        8..=10 => model.approve(crew, which)
        else => model.withdraw(crew, rng.below(model.plans.size))
      }
    }

    for which in 0..model.plans.size { model.read_reports(crew, which) }
  })
}
