// The tables. `stet test` checks every statement in the program against them.
import server/db
import server/db_rules
import server/idempotency_sql

pub type Migrations {}

// At startup the server runs any of these that it hasn't run before. To change a table, add a step
// at the end, and never edit one that has run. For a rule that spans rows, such as a total, add a
// step from server/db_rules (`stet doc SQL-RULES.checked`).
pub Migrations is db.Schema {
  steps = [
    // Another app has another id, so neither starts on the other's database. Only change it if you
    // copy this project to begin a new app.
    db.app_id("dd6746b12ce7c493"),
    idempotency_sql.create_table,
    db.step(
      "create_account",
      """
        create table account (
          id bigserial primary key,
          name text not null,
          role text not null,
          token_hash bytea unique);
        insert into account (name, role) values ('admin', 'admin')
        """,
    ),
    db.step("create_equipment", "create table equipment (name text primary key)"),
    db.step(
      "create_team",
      """
        create table team (name text primary key);
        alter table account add team text references team,
          add constraint only_engineers_have_teams check ((role = 'engineer') = (team is not null))
        """,
    ),
    db.step(
      "create_spacecraft",
      """
        create table spacecraft (
          is_the_one boolean primary key default true check (is_the_one),
          max_running bigint not null check (max_running >= 1));
        insert into spacecraft (max_running) values (8)
        """,
    ),
    db.step(
      "create_routine",
      """
        create table routine (
          name text primary key,
          team text not null references team,
          version bigint not null); -- the latest
        create table routine_version (
          routine text not null references routine,
          version bigint not null,
          steps jsonb not null,
          step_count bigint not null check (step_count = jsonb_array_length(steps)),
          callees text[] not null, -- the routines that its steps start
          author_id bigint not null references account,
          created_at timestamptz not null default now(),
          primary key (routine, version));
        alter table routine add foreign key (name, version) references routine_version
          deferrable initially deferred
        """,
    ),
    db_rules.on_update("version_is_final", "routine_version", "false"),
    db_rules.on_delete("version_is_kept", "routine_version", "false"),
    db.step(
      "create_plan",
      """
        create table plan (
          id bigserial primary key,
          day date not null,
          revision bigint not null default 1,
          calls jsonb not null);
        create index plan_by_day on plan (day, id)
        """,
    ),
    db.step(
      "add_approval",
      """
        alter table plan
          add status text not null default 'draft',
          add basis jsonb, -- the routine versions and the limit that it was approved with
          add approved_by bigint references account,
          add approved_at timestamptz,
          add constraint approval_is_whole check (
            num_nonnulls(basis, approved_by, approved_at) = case status when 'draft' then 0 else 3 end);
        create unique index one_approved_plan_a_day on plan (day) where status = 'approved'
        """,
    ),
    db_rules.on_update("approval_is_final", "plan", "old.status = 'draft'"),
    db_rules.on_delete("approval_is_kept", "plan", "old.status = 'draft'"),
    db.step(
      "add_withdrawal",
      """
        alter table plan
          add withdrawn_by bigint references account,
          add withdrawn_at timestamptz,
          add constraint withdrawal_is_whole check (
            num_nonnulls(withdrawn_by, withdrawn_at) = case status when 'withdrawn' then 2 else 0 end)
        """,
    ),
    db_rules.drop("approval_is_final"),
    db_rules.on_update(
      "approval_can_only_be_withdrawn",
      "plan",
      """
        old.status = 'draft' or (old.status = 'approved' and new.status = 'withdrawn'
          and (new.id, new.day, new.revision, new.calls, new.basis, new.approved_by, new.approved_at)
            = (old.id, old.day, old.revision, old.calls, old.basis, old.approved_by, old.approved_at))
        """,
    ),
    // What a routine leads to is loaded by `callees`, so one that's left out could hide a cycle.
    db.step(
      "check_callees",
      """
        alter table routine_version add constraint callees_match_steps check (
          jsonb_path_query_array(steps, '$[*].routine') <@ to_jsonb(callees)
            and jsonb_path_query_array(steps, '$[*].routine') @> to_jsonb(callees))
        """,
    ),
    // An older version may have been half of a cycle whose other half was saved since.
    db_rules.always(
      "routine_is_at_its_latest_version",
      "routine",
      "version = (select max(version) from routine_version where routine_version.routine = routine.name)",
    ),
    db_rules.on_insert("new_routine_has_no_cycle", "routine", does_not_lead_to_itself),
    db_rules.on_update("revised_routine_has_no_cycle", "routine", does_not_lead_to_itself),
    // A fingerprint knows a plan's day and calls by its revision alone.
    db_rules.on_update(
      "edit_is_a_new_revision",
      "plan",
      """
        (new.id, new.day, new.revision, new.calls) = (old.id, old.day, old.revision, old.calls)
          or (new.id = old.id and new.revision > old.revision and new.status = 'draft')
        """,
    ),
    db_rules.on_insert("plan_starts_as_a_draft", "plan", "new.status = 'draft'"),
    // Its token is ADMIN_TOKEN, and a stored one would outlast a change of that.
    db.step(
      "first_admin_has_no_stored_token",
      """
        update account set token_hash = null where id = 1;
        alter table account add constraint first_admin_has_no_stored_token
          check (id <> 1 or token_hash is null)
        """,
    ).ignorable(),
    // Each list is sorted by name. An older build would approve a plan without reading them.
    db.step(
      "add_carryover",
      """
        alter table plan
          add starts_on text[] not null default '\{}',
          add ends_on text[] not null default '\{}'
        """,
    ).block_rollback(),
    // A fingerprint knows these by the revision too.
    db_rules.on_update(
      "only_an_edit_changes_the_lists",
      "plan",
      """
        (new.starts_on, new.ends_on) = (old.starts_on, old.ends_on)
          or (old.status = 'draft' and new.status = 'draft' and new.revision > old.revision)
        """,
    ),
    // A decision can only make a plan start wrongly if that's on its day, or is the next after it.
    // As one of db_rules, this would have every save of a draft check all the plans, and planners
    // could no longer commit side by side. As a plain trigger, it only holds because each decision
    // has its turn alone (writes.stet).
    db.step(
      "approved_plans_hand_over",
      """
        create function check_handovers() returns trigger language plpgsql as $$
        begin
          if exists (
            select from (
              select day, starts_on from plan
              where status = 'approved' and day >= new.day order by day limit 2) later
            where later.starts_on <> coalesce(
              (select earlier.ends_on from plan earlier
                where earlier.status = 'approved' and earlier.day < later.day
                order by earlier.day desc limit 1),
              '\{}'))
          then
            raise check_violation using constraint = 'approved_plans_hand_over';
          end if;
          return null;
        end $$;
        create constraint trigger approved_plans_hand_over after update on plan
          deferrable initially deferred for each row when (new.status <> old.status)
          execute function check_handovers()
        """,
    ),
    // A basis only has names and numbers, and a routine's versions are deleted with it. So as that
    // happens, each plan that was approved with it gets a copy of its version. No approval is under
    // way then, since a deletion has its turn alone. A plan that already has a copy was approved
    // with an earlier routine of that name. An older build wouldn't read them.
    db.step(
      "keep_deleted_versions_for_plans",
      """
        create table kept_version (
          plan_id bigint not null references plan,
          routine text not null,
          version bigint not null,
          steps jsonb not null,
          primary key (plan_id, routine));
        create function keep_versions() returns trigger language plpgsql as $$
        begin
          insert into kept_version (plan_id, routine, version, steps)
          select plan.id, old.name, pinned::bigint,
            (select steps from routine_version where routine = old.name and version = pinned::bigint)
          from plan, jsonb_path_query_first(
            plan.basis, '$.versions[*] ? (@.routine == $name).version',
            jsonb_build_object('name', old.name)) pinned
          where pinned is not null
            and not exists (select from kept_version where plan_id = plan.id and routine = old.name);
          return old;
        end $$;
        create trigger keep_versions before delete on routine
          for each row execute function keep_versions();
        alter table routine_version drop constraint routine_version_routine_fkey,
          add constraint routine_version_routine_fkey
            foreign key (routine) references routine on delete cascade
        """,
    ).block_rollback(),
    db_rules.on_insert(
      "copy_is_of_a_deleted_routine",
      "kept_version",
      "not exists (select from routine where routine.name = new.routine)",
    ),
    db_rules.on_update("copy_is_final", "kept_version", "false"),
    db_rules.on_delete("copy_is_kept", "kept_version", "false"),
    db_rules.on_delete(
      "version_only_goes_with_its_routine",
      "routine_version",
      "not exists (select from routine where routine.name = old.routine)",
    ),
    db_rules.drop("version_is_kept"),
    // These are plain triggers for the same reason as approved_plans_hand_over. They only hold
    // because a deletion has its turn alone, so that no save can name the routine meanwhile.
    db.step(
      "named_routines_exist",
      """
        create function check_calls() returns trigger language plpgsql as $$
        begin
          if exists (
            select from jsonb_to_recordset(new.calls) as called (routine text)
            where not exists (select from routine where name = called.routine))
          then
            raise check_violation using constraint = 'named_routines_exist';
          end if;
          return null;
        end $$;
        create constraint trigger calls_exist after insert or update of calls on plan
          deferrable initially deferred for each row execute function check_calls();

        create function check_callees() returns trigger language plpgsql as $$
        begin
          if exists (
            select from unnest(new.callees) callee
            where not exists (select from routine where name = callee))
          then
            raise check_violation using constraint = 'named_routines_exist';
          end if;
          return null;
        end $$;
        create constraint trigger callees_exist after insert on routine_version
          deferrable initially deferred for each row execute function check_callees();

        create function check_unused() returns trigger language plpgsql as $$
        begin
          if exists (
              select from routine join routine_version
                on routine_version.routine = routine.name and routine_version.version = routine.version
              where old.name = any(callees))
            or exists (
              select from plan where status = 'draft'
                and calls @> jsonb_build_array(jsonb_build_object('routine', old.name)))
          then
            raise check_violation using constraint = 'named_routines_exist';
          end if;
          return null;
        end $$;
        create constraint trigger is_unused after delete on routine
          deferrable initially deferred for each row execute function check_unused()
        """,
    ),
    // Postgres takes a column with a whole unique index for a key, and a change to a key waits for
    // each transaction that refers to the row, as an approval does to its director's.
    db.step(
      "token_is_not_a_key",
      """
        alter table account drop constraint account_token_hash_key;
        create unique index account_token_hash_key on account (token_hash)
          where token_hash is not null
        """,
    ).ignorable(),
    // Each name that has been deleted, and the last version that it then had. An older build would
    // start a new routine of that name at 1.
    db.step(
      "remember_deleted_routines",
      """
        create table deleted_routine (name text primary key, version bigint not null);
        create function remember_deletion() returns trigger language plpgsql as $$
        begin
          insert into deleted_routine (name, version) values (old.name, old.version)
          on conflict (name) do update set version = excluded.version;
          return null;
        end $$;
        create trigger remember_deletion after delete on routine
          for each row execute function remember_deletion()
        """,
    ).block_rollback(),
    db_rules.on_insert(
      "version_number_is_new",
      "routine_version",
      """
        not exists (
          select from deleted_routine
          where deleted_routine.name = new.routine and deleted_routine.version >= new.version)
        """,
    ),
  ]
}

// This is part of two steps, so it can't be edited either.
const does_not_lead_to_itself: Literal = """
  not exists (
    with recursive reached (name) as (
      select unnest(callees) from routine_version
      where routine_version.routine = new.name and routine_version.version = new.version
      union
      select unnest(routine_version.callees) from reached
      join routine on routine.name = reached.name
      join routine_version
        on routine_version.routine = routine.name and routine_version.version = routine.version)
    select from reached where reached.name = new.name)
  """
