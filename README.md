# Spacecraft sequence unfolding

An HTTP service on Postgres for a probe whose stored routines start other routines. Instrument teams maintain the routines, and a planner arranges a day's calls. The service unfolds those into one timeline, finds its clashes, and shows the flight director when canceling a branch would leave equipment on. NOTES.md has the rules.

## Running it

    stet build
    export ADMIN_TOKEN=$(openssl rand -hex 16)
    kit/bin/with-database tmp/main &

That serves http://127.0.0.1:8080 on a development database, and needs Postgres 14 or later installed. To use your own database, set `DATABASE_URL` and run the program by itself. `HOST` and `PORT` say where it listens, and `HOSTS` lists the names that it answers to. A copy has 16 connections to the database unless you set `SQL_POOL`. With fewer than 7, other writes can take all that a token's replacement could use.

Stop every copy of an older build before you start a newer one, since it may not keep the newer one's rules.

Once it's up, this takes a plan from nothing to approved:

    api() { curl -s "127.0.0.1:8080$2" -H "Authorization: Bearer $1" ${3:+--json "$3"}; echo; }
    field() { sed "s/.*\"$1\":\"\{0,1\}\([^\",}]*\).*/\1/"; }
    hire() { api $ADMIN_TOKEN /accounts/$(api $ADMIN_TOKEN /accounts "$1" | field id)/token '{}' | field token; }

    api $ADMIN_TOKEN /teams '{"name":"optics"}'
    api $ADMIN_TOKEN /equipment '{"name":"camera"}'
    engineer=$(hire '{"name":"Eve","role":"engineer","team":"optics"}')
    planner=$(hire '{"name":"Pat","role":"planner"}')
    director=$(hire '{"name":"Flo","role":"director"}')

    api $engineer /routines '{"name":"snap","steps":[
      {"do":"use","equipment":"camera","command":"expose","seconds":20}, {"do":"wait","seconds":20}]}'
    api $engineer /routines '{"name":"survey","steps":[
      {"do":"on","equipment":"camera"}, {"after":5,"do":"call","routine":"snap"},
      {"after":2,"do":"off","equipment":"camera"}]}'
    api $planner /plans '{"day":"2027-03-02","calls":[{"at":3600,"routine":"survey"}]}'

    api $director /plans/1/timeline  # on at 3600, expose at 3605, off at 3627
    api $director /plans/1/aborts    # canceling run 0 from 3601 to 3627 leaves the camera on
    seen=$(api $director /plans/1/check | field fingerprint)
    api $director /plans/1/approve "{\"fingerprint\":\"$seen\"}"

And this keeps a heater on from 22:00 on the 2nd to 06:00 on the 3rd, in place of that plan:

    api $ADMIN_TOKEN /equipment '{"name":"heater"}'
    api $engineer /routines '{"name":"warm","steps":[{"do":"on","equipment":"heater"}]}'
    api $engineer /routines '{"name":"cool","steps":[{"do":"off","equipment":"heater"}]}'
    api $planner /plans '{"day":"2027-03-02","ends_on":["heater"],
      "calls":[{"at":3600,"routine":"survey"}, {"at":79200,"routine":"warm"}]}'
    api $planner /plans '{"day":"2027-03-03","starts_on":["heater"],
      "calls":[{"at":21600,"routine":"cool"}]}'

    api $director /plans/3/aborts    # canceling run 0 from 0 to 21600 leaves the heater on
    evening=$(api $director /plans/2/check | field fingerprint)
    morning=$(api $director /plans/3/check | field fingerprint)
    api $director /approvals "{\"withdraw\":[1],\"approve\":[
      {\"id\":2,\"fingerprint\":\"$evening\"}, {\"id\":3,\"fingerprint\":\"$morning\"}]}"
    api $planner '/handover?day=2027-03-03'  # the heater, from plan 2

## Routines

A step is taken `after` seconds (0 if that's left out) from the end of the step before it, or from the routine's start. Only `wait` and `call` take any of the routine's time.

| `do` | Other fields | What it does |
|-|-|-|
| `on`, `off` | `equipment` | Switches it, which keeps it busy for one second |
| `use` | `equipment`, `command`, `seconds` (1 if left out) | Sends it a command that keeps it busy that long |
| `wait` | `seconds` | Waits |
| `call` | `routine` | Starts it, and waits for its last step, but not for what it started alongside |
| `start` | `routine` | Starts it, and carries on alongside |

A new routine starts at one more than the last version that its name ever had, whichever team saves it, or at 1 if the name was never used. A deleted routine's versions get 404. That doesn't cover a deletion that was made before the server kept these numbers (the migration `remember_deleted_routines`), so a name that was deleted then may have its numbers given out again.

## Routes

Send a token as `Authorization: Bearer …`. Anyone who has one may read anything. Times in a plan are seconds from the start of its day. A refusal is `{"error": …}`, often with a `code`. A list has `items`, and a `next` to pass as `?after=`. A write may have an `idempotency-key`.

Writes take turns, across all copies of the server, so one may wait for a large approval, which takes up to about half a minute. It only gets 503 if it isn't done in 5 minutes. Reads don't wait, and nor does replacing a token.

Replacing a token takes under 5 seconds, whatever its account is doing. Nothing is saved under the old token more than 5 seconds after that's answered. A write checks its token again just before it commits, and if that has been replaced, it gets 401 and saves nothing.

| Route | Who | Body, or what it shows |
|-|-|-|
| `POST /teams`, `POST /equipment` | admin | `name` |
| `POST /accounts` | admin | `name`, `role` (`engineer`, `planner`, `director` or `admin`), and an engineer's `team` |
| `POST /accounts/:id/token` | admin | A new token, which ends the last one. Account 1 gets 409, since its token is `ADMIN_TOKEN` |
| `PUT /limits` | director | `max_running` |
| `POST /routines` | engineer | `name`, `steps`. It shows the `version` |
| `POST /routines/:name/versions` | its team | `based_on` (the latest version), `steps` |
| `DELETE /routines/:name` | its team | Answers 204, and frees its name for any team. It gets 409 `in_use` if a draft or another routine's latest version names it, and the message says which |
| `POST /plans` | planner | `day`, and `calls`, each with `at` and `routine`. `starts_on` and `ends_on` list equipment, and are empty if they're left out |
| `PUT /plans/:id` | planner | `based_on` (the latest revision), `day`, `calls`, `starts_on`, `ends_on`. A list that's left out is emptied |
| `POST /plans/:id/approve` | director | `fingerprint`, from a report that's still current |
| `POST /plans/:id/withdraw` | director | Frees an approved plan's day for another |
| `POST /approvals` | director | `withdraw`, a list of ids, and `approve`, a list of `id` and `fingerprint`. It shows `plans`, with each `id` and new `status` |
| `GET /handover?day=` | anyone | `starts_on`, which is the `ends_on` of the nearest approved plan before that day, and `from`, which is that plan's id if there is one |
| `GET /equipment`, `/limits`, `/routines`, `/routines/:name`, `/routines/:name/versions/:version`, `/plans?day=`, `/plans/:id` | anyone | What's stored |
| `GET /plans/:id/timeline` | anyone | Each run of a routine, and each command in order of time |
| `GET /plans/:id/check` | anyone | The `clashes`, and the versions and limit that it was checked with |
| `GET /plans/:id/aborts?run=&at=` | anyone | The `hazards`, or just those of canceling one run, or in one second, what's `left_on`, and `has_overlap` |

A draft's reports use the latest routines and limit. An approved plan's use those that it was approved with, even if one of its routines has since been deleted, or a new one has taken the name. Its check is still worked out afresh, so one that was approved under an earlier count of routines may show a clash, and stays approved. A change to a draft or its routines can renumber its runs, so a run's `id` only carries over to a report with the same `fingerprint`.

| A clash's `kind` | Means |
|-|-|
| `overlap` | A command reaches equipment that's still busy |
| `already_on`, `already_off`, `used_while_off` | A command finds its equipment in the wrong state |
| `left_on` | The plan ends with equipment on that isn't in `ends_on` |
| `not_left_on` | The plan ends with `equipment` off that's in `ends_on` |
| `busy_past_midnight` | A `command` keeps equipment that's in `ends_on` busy past midnight |
| `too_many_routines` | A routine starts, and more than `max_running` are then running. It's reported once for that second, with the count as `running` |
| `past_midnight` | A routine doesn't end before midnight |

A run counts from its `start` to its `last_second`, including both. That's its `end` if it sends a command then, but the second before if it only finishes a wait. In each second that it counts, it needs one place, plus the most that any one of the runs that it calls needs then, since those come one after another. A run that the plan or a `start` step began may overlap any other, so a second's count is the sum of what those runs need.

A hazard is an `on` command, the `off` that follows it, and `windows`. Canceling a window's `run`, with all that it starts, in any second from `from` to `until` skips that `off` but not that `on`. If the `on` is in another branch, the window is from second 0, since canceling the run before it starts skips the `off` too.

**A cancel is only shown to be safe if `hazards` and `left_on` are both empty, and `has_overlap` is false.** `has_overlap` is true just when the plan's check lists an `overlap`, whichever `run` and `at` you ask about. The probe may send two commands of one second in either order, and the rest of the report only goes by the timeline's.

A draft that never switches something off has no `off` to skip, and so no hazard for it. `left_on` has the `on` for each such piece of equipment that isn't in `ends_on`, whichever `run` and `at` you ask about. A plan like that can't be approved. Safe only means that nothing is on when it shouldn't be. A cancel that skips an `on`, and so leaves equipment in `ends_on` off, isn't reported.

A routine has at most 1,000 steps, and a plan 5,000 calls. A plan may unfold into 50,000 steps, nested 32 routines deep, and past that its reports and its approval get 422.

## From one day to the next

A plan's reports go by its own `starts_on` and `ends_on`, and never by other plans, so a week can be drafted in any order. Equipment in `starts_on` is on, and not busy, as the day starts. Where a report would give its `on` command, it gives `{"equipment": NAME, "carried": true}`. Its first `off` is a hazard, with each window from second 0.

In order of day, each approved plan's `starts_on` has to equal the `ends_on` of the one before, however many days lie between. The first starts with everything off, and the last may end with anything on. An approval or a withdrawal that would break this gets 409 `handover`, unless another refusal applies. Its message names the earliest plan that would start wrongly, and the equipment that differs.

To change several days together, use `POST /approvals`, which takes 1 to 62 plans with none twice. It makes the withdrawals and then the approvals, in the order given and under the single routes' rules, and only judges the handovers at the end. The first refusal is the answer and names its plan, and nothing is then saved.

## What's proved, and what's only tested

The proofs are about the functions that work out a timeline and its reports, and about the checks that an approval has to pass. Three gaps apply to all of them:
- **What goes in and comes out is only tested.** That's every SQL statement and the JSON that's sent. It's also that a draft is loaded with the latest routines and the director's current limit, and that each report is given the plan's own lists and limit.
- **They take the probe to work as NOTES.md says.** For example, all that a cancel doesn't skip keeps its planned time, and a run that only finishes a wait makes room before another starts.
- **Two commands to the same equipment in one second are taken in the order that the timeline lists them,** though the probe may send them either way. That's always an `overlap`, so it can't be approved, and its abort report says so.

| Proved | Only tested |
|-|-|
| **Times are exact.** A timeline has just the commands that its routines send, each from the right run, at the sum of the offsets and waits that lead to it. Each run has the right start, end, version and parent, and is waited for just if it was called. | |
| **A plan is never cut short.** Unfolding refuses it just when it's past the limit on steps or on nesting. | That those limits are 50,000 and 32, and the earlier refusal of routines that are too large to load. |
| **The search for a routine that starts itself is right.** It misses no cycle through that routine among those that it's given, and reports none that isn't there. | That it's run on the right routines before each save, and so that no cycle is ever saved. The database checks that too (below). |
| **The check is empty just when the plan has no clash** of any kind in the table above, starting the day with just `starts_on` on. No equipment at all is then busy past midnight. | |
| **Each clash is real.** It has the right kind and time, and names what causes it. Every `past_midnight`, `not_left_on` and `busy_past_midnight` is listed. `too_many_routines` is listed once for each crowded second in which a run starts, with the count that's described above. | That all clashes of the other kinds are listed, when there are several. That clashes are in order of time. |
| **A plan with no clash never runs more routines than the limit,** in whatever order separate branches act within a second. Routines that one run calls in turn are never counted together. | |
| **Only a draft with no clash is approved,** and only if it has the fingerprint that the director sent. It's loaded and checked in the transaction that approves it, and the versions and limit that it was checked with are the ones passed on to be saved. | That the fingerprint changes whenever the plan, a version or the limit does. That a plan with no clash can be approved. |
| **An approval or a withdrawal only succeeds once it has asked for a handover check** of each day that it changed. Given plans in order of day, the comparison finds the first that starts wrongly, and just the equipment that differs. | That the check compares the right plans for every one of those days, and refuses what it finds. So it's only tested that each approved plan starts with what the one before leaves on, though the database checks that too (below). That several plans are saved together or not at all. |
| **An approved or withdrawn plan is loaded with the limit that it was approved with,** and asks the database for the versions that it was approved with. | That it gets those versions, even once a routine has been deleted or its name reused. |
| **No cancel leaves equipment on without a warning.** If a cancel would leave something on at any point when the plan has it off, the abort report has a hazard for it. That includes a branch that has yet to start, equipment that started the day on, and equipment that a later command switches off. | |
| **Each hazard is real.** Its `off` is the plan's and undoes its `on`, and its windows have only cancels that skip the `off` and not the `on`. The report's `runs` are just those that the windows name. Narrowing by `run` and `at` keeps every warning about the cancels that fit, and no window that doesn't fit. | The order of the hazards, and of their windows. |
| **An empty abort report means that nothing extra ends the day on.** `left_on` has just the equipment that the plan leaves on and doesn't have in `ends_on`. If it and `hazards` are both empty, the cancel that you asked about ends the day with nothing on outside `ends_on`. | |
| **No abort report reads as safe because of the order within a second.** `has_overlap` is true just when the check lists an `overlap`. If the report reads as safe, no equipment gets two commands in one second. | |

Who may change or delete what is only tested, and so are when a routine is `in_use`, how versions are numbered, when a token ends and what happens when people act at once. Random plans are also compared with a model probe that flies them a second at a time, in a random order within each, and the server with a plain model of its routines, deletions, plans, approvals and handovers.

The database checks these on each commit, whoever makes it:
- No routine's latest version leads back to it. The list of callees that this follows is just what a version's steps start.
- A saved version never changes, and is only deleted with its routine. A routine is always at its latest one.
- A new version never has a number that a deleted routine of that name had.
- As a routine is deleted, each approved or withdrawn plan that used it gets a copy of its version, which never changes.
- A plan starts as a draft. A change to its day, calls or lists raises its revision, and can't come with its approval.
- An approved plan can only be withdrawn, and a day has at most one.
- Each approved plan starts with what the one before it leaves on.
- No draft, and no routine's latest version, names a routine that doesn't exist.

Transactions only make those copies and keep the last two rules if they take turns, as the server's do. So any other that writes has to be at read committed, and begin with `select pg_advisory_xact_lock(1)`.
