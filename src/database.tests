// The rules that the database keeps by itself, whoever writes to it.
import json
import keys
import sql
import server/scenarios
import ./names { Name }
import ./samples { call, pause, start }
import ./scenes {
  Crew, add_team, check_and_approve, create, draft, draft_night, mission, night_mission, replan,
  revise, rule_broken_by, tour_mission, with_server,
}
import ./steps { Step }

with scenarios
with Keys, keys.KeyChecks = scenes.test_keys()

// ## Routines

// Saves a routine's version with none of the server's checks, and returns the rule that refuses it.
fn force_version(name: Name, version: Int, list: List<Step>, callees: [Name]) -> Text? {
  rule_broken_by("""
    with added as (
      insert into routine_version (routine, version, steps, step_count, callees, author_id)
      select {name}, {version}, {json.AsText(copy list)}, {list.size}, {callees}::text[], id
      from account where team = 'optics')
    insert into routine (name, team, version) values ({name}, 'optics', {version})
    on conflict (name) do update set version = excluded.version
    """)
}

test "the database refuses to change a version, or to delete one without its routine" {
  with_server(() => {
    optics = add_team("optics")
    _ = create(optics, "a", [])
    _ = revise(optics, "a", 1, [])
    expect rule_broken_by("""
      update routine_version
      set steps = '[\{"do":"call","routine":"a"}]', step_count = 1, callees = array['a']
      """)
      == "version_is_final"
    expect rule_broken_by("delete from routine_version where version = 1")
      == "version_only_goes_with_its_routine"
  })
}

test "the database refuses a version whose callees aren't those of its steps" {
  with_server(() => {
    optics = add_team("optics")
    for name in ["a", "b", "c"] { _ = create(optics, name, []) }
    list: List<Step> = [call(0, "b"), pause(0, 5), start(0, "c"), call(0, "b")]
    expect force_version("a", 2, list, ["b"]) == "constraint"
    expect force_version("a", 2, list, ["c"]) == "constraint"
    expect force_version("a", 2, [call(0, "b")], ["b", "c"]) == "constraint"
    expect force_version("a", 2, list, ["c", "b"]) is none
  })
}

test "the database refuses a cycle, however it's saved" {
  with_server(() => {
    optics = add_team("optics")
    _ = create(optics, "a", [])
    _ = create(optics, "b", [start(0, "a")])
    _ = create(optics, "c", [call(0, "b")])
    expect force_version("d", 1, [call(0, "d")], ["d"]) == "new_routine_has_no_cycle"
    expect force_version("a", 2, [call(0, "c")], ["c"]) == "revised_routine_has_no_cycle"

    // Once it's been opened, it can't be closed by going back to an older version.
    _ = revise(optics, "b", 1, [])
    expect force_version("a", 2, [call(0, "c")], ["c"]) is none
    expect rule_broken_by("update routine set version = 1 where name = 'b'")
      == "routine_is_at_its_latest_version"
  })
}

test "the database refuses a version that names a routine that doesn't exist" {
  with_server(() => {
    _ = create(add_team("optics"), "a", [])
    expect force_version("b", 1, [call(0, "a"), start(0, "c")], ["a", "c"]) == "constraint"
    expect force_version("a", 2, [call(0, "c")], ["c"]) == "constraint"
    expect force_version("b", 1, [call(0, "a")], ["a"]) is none
  })
}

test "the database refuses a version number that a deleted routine had, whoever deleted it" {
  with_server(() => {
    optics = add_team("optics")
    _ = create(optics, "a", [])
    _ = revise(optics, "a", 1, [])
    expect rule_broken_by("delete from routine") is none
    expect force_version("a", each(1, 2), [], []) == "version_number_is_new"
    expect force_version("a", 3, [], []) is none
  })
}

// ## Deleted routines

test "the database refuses to delete a routine that a draft or a latest version names" {
  with_server(() => {
    Crew { optics, planner, .. } = tour_mission()
    id = draft(planner, [(100, "tour")]).int_at("id")
    expect rule_broken_by("delete from routine where name = 'snap'") == "constraint"
    expect rule_broken_by("delete from routine where name = 'tour'") == "constraint"

    _ = revise(optics, "tour", 1, [])
    expect rule_broken_by("delete from routine where name = 'snap'") is none
    _ = replan(planner, id, 1, [])
    expect rule_broken_by("delete from routine where name = 'tour'") is none
  })
}

test "the database refuses a draft that calls a deleted routine" {
  with_server(() => {
    expect tour_mission().optics.delete("/routines/tour").status() == 204
    good: Text = `[{"at":0,"routine":"snap"}]`
    bad: Text = `[{"at":0,"routine":"snap"},{"at":60,"routine":"tour"}]`
    expect rule_broken_by("insert into plan (day, calls) values ('2027-03-01', {bad})")
      == "constraint"
    expect rule_broken_by("insert into plan (day, calls) values ('2027-03-01', {good})") is none
    expect rule_broken_by("update plan set calls = {bad}, revision = 2") == "constraint"
  })
}

test "the database refuses a change to the copies that a plan keeps of deleted routines" {
  with_server(() => {
    crew = mission()
    _ = check_and_approve(crew, draft(crew.planner, [(100, "survey")]).int_at("id"))
    expect rule_broken_by("insert into kept_version values (1, 'thaw', 1, '[]')")
      == "copy_is_of_a_deleted_routine"

    // With its versions gone first, there would be nothing to copy.
    expect rule_broken_by("""
      do $$ begin delete from routine_version; delete from routine; end $$
      """)
      == "constraint"

    expect crew.optics.delete("/routines/survey").status() == 204
    expect crew.thermal.delete("/routines/thaw").status() == 204
    expect rule_broken_by("update kept_version set steps = '[]'") == "copy_is_final"
    expect rule_broken_by("delete from kept_version") == "copy_is_kept"
  })
}

// ## Plans

test "the database refuses to change or delete an approved plan" {
  with_server(() => {
    crew = mission()
    _ = check_and_approve(crew, draft(crew.planner, [(100, "survey")]).int_at("id"))
    expect rule_broken_by("update plan set calls = '[]'") == "approval_can_only_be_withdrawn"
    expect rule_broken_by("update plan set basis = '[]'") == "approval_can_only_be_withdrawn"
    expect rule_broken_by("""
      update plan set status = 'withdrawn', withdrawn_by = 1, withdrawn_at = now(), calls = '[]'
      """)
      == "approval_can_only_be_withdrawn"
    expect rule_broken_by("delete from plan") == "approval_is_kept"
  })
}

test "the database refuses a change to a plan that its fingerprint wouldn't show" {
  with_server(() => {
    _ = draft(mission().planner, [(100, "survey")])
    expect rule_broken_by("update plan set calls = '[]'") == "edit_is_a_new_revision"
    expect rule_broken_by("update plan set day = day + 1") == "edit_is_a_new_revision"
    expect rule_broken_by("update plan set revision = 0") == "edit_is_a_new_revision"
    expect rule_broken_by("""
      update plan set calls = '[]', revision = 2,
        status = 'approved', basis = '[]', approved_by = 1, approved_at = now()
      """)
      == "edit_is_a_new_revision"
    expect rule_broken_by("""
      insert into plan (day, calls, status, basis, approved_by, approved_at)
      values ('2027-03-02', '[]', 'approved', '[]', 1, now())
      """)
      == "plan_starts_as_a_draft"
    expect rule_broken_by("update plan set calls = '[]', revision = 2") is none
  })
}

test "the database only lets a plan's lists change in a new revision of a draft" {
  with_server(() => {
    crew = mission()
    id = draft(crew.planner, []).int_at("id")
    rule = "only_an_edit_changes_the_lists"
    expect rule_broken_by("update plan set starts_on = array['heater']") == rule
    expect rule_broken_by("update plan set ends_on = array['heater']") == rule

    _ = check_and_approve(crew, id)
    expect rule_broken_by("""
      update plan set status = 'withdrawn', withdrawn_by = 1, withdrawn_at = now(),
        ends_on = array['heater']
      """)
      == rule
    expect rule_broken_by("update plan set ends_on = array['heater'], revision = 2")
      == "approval_can_only_be_withdrawn"
  })
}

test "the database refuses a second approved plan for a day" {
  with_server(() => {
    crew = mission()
    _ = check_and_approve(crew, draft(crew.planner, []).int_at("id"))
    _ = draft(crew.planner, [])
    approval: sql.Statement = """
      update plan set status = 'approved', basis = '[]', approved_by = 1, approved_at = now()
      where status = 'draft'
      """
    expect rule_broken_by(approval) == "duplicate"
  })
}

test "the database refuses an approval or a withdrawal that breaks a handover" {
  with_server(() => {
    crew = night_mission()
    (evening, morning) = draft_night(crew)
    expect rule_broken_by("""
      update plan set status = 'approved', basis = '[]', approved_by = 1, approved_at = now()
      where id = {morning}
      """)
      == "constraint"

    // Together they're fine.
    expect rule_broken_by("""
      update plan set status = 'approved', basis = '[]', approved_by = 1, approved_at = now()
      """)
      is none
    expect rule_broken_by("""
      update plan set status = 'withdrawn', withdrawn_by = 1, withdrawn_at = now()
      where id = {evening}
      """)
      == "constraint"

    // It would start rightly itself, but the evening after it wouldn't.
    early = draft(crew.planner, [], "2027-02-01", scenes.ends_warm).int_at("id")
    expect rule_broken_by("""
      update plan set status = 'approved', basis = '[]', approved_by = 1, approved_at = now()
      where id = {early}
      """)
      == "constraint"
  })
}
