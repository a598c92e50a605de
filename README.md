# Spacecraft sequence unfolding

A distant science probe runs stored routines, which send timed commands and start other routines. This HTTP service checks a day's plan before the probe flies it. Instrument teams maintain the routines, and a planner arranges a day's calls to them. The service unfolds those calls into one timeline and finds its clashes, such as two commands that need the same equipment at once. It also shows the flight director when canceling a routine would leave equipment on. The director can only approve a plan that has no clash.

## Running it

You need Stet, Postgres 14 or later, and curl 7.82 or later. These commands start the server at http://127.0.0.1:8080 on a development database, and wait until it's up. The example expects that database to be empty.

    stet build
    export ADMIN_TOKEN=$(openssl rand -hex 16)
    kit/bin/with-database tmp/main &
    curl -s --retry 30 --retry-delay 1 --retry-connrefused 127.0.0.1:8080/healthz

The admin adds a team, a camera and three people. **No route lists accounts, so the admin has to keep each account's id.** The only way to shut someone out is to replace their token, and that takes the id.

    api() { curl -s "127.0.0.1:8080$2" -H "Authorization: Bearer $1" ${3:+--json} ${3:+"$3"}; echo; }
    field() { sed "s/.*\"$1\":\"\{0,1\}\([^\",}]*\).*/\1/"; }
    new_token() { api $ADMIN_TOKEN /accounts/$1/token '{}' | field token; }

    api $ADMIN_TOKEN /teams '{"name":"optics"}'
    api $ADMIN_TOKEN /equipment '{"name":"camera"}'
    eve=$(api $ADMIN_TOKEN /accounts '{"name":"Eve","role":"engineer","team":"optics"}' | field id)
    pat=$(api $ADMIN_TOKEN /accounts '{"name":"Pat","role":"planner"}' | field id)
    flo=$(api $ADMIN_TOKEN /accounts '{"name":"Flo","role":"director"}' | field id)
    engineer=$(new_token $eve) planner=$(new_token $pat) director=$(new_token $flo)

The engineer saves two routines. The planner drafts a day that calls `survey` at second 3600, which is 01:00.

    api $engineer /routines '{"name":"snap","steps":[
      {"do":"use","equipment":"camera","command":"expose","seconds":20}, {"do":"wait","seconds":20}]}'
    api $engineer /routines '{"name":"survey","steps":[
      {"do":"on","equipment":"camera"}, {"after":5,"do":"call","routine":"snap"},
      {"after":2,"do":"off","equipment":"camera"}]}'
    api $planner /plans '{"day":"2027-03-02","calls":[{"at":3600,"routine":"survey"}]}'

The director reads the plan's timeline, in which the camera goes on at 3600, exposes at 3605 and goes off at 3627. The next request asks for its abort report.

    api $director /plans/1/timeline
    api $director /plans/1/aborts

The abort report comes on one line. Here it's laid out, with its fingerprint cut short.

```json
{
  "fingerprint": "6fc7d20c…",
  "hazards": [{
    "on":  {"at": 3600, "do": "on",  "equipment": "camera", "seconds": 1, "run": 0, "step": 0},
    "off": {"at": 3627, "do": "off", "equipment": "camera", "seconds": 1, "run": 0, "step": 2},
    "windows": [{"run": 0, "from": 3601, "until": 3627}]
  }],
  "left_on": [],
  "has_overlap": false,
  "runs": [{"id": 0, "routine": "survey", "version": 1, "step": 0, "start": 3600, "end": 3627, "last_second": 3627}]
}
```

A *run* is one running of a routine, and `runs` says that run 0 is `survey`. The one hazard says that if you cancel run 0 in any second from 3601 to 3627, the camera has had its `on` and never gets its `off`. The empty `left_on` says that the plan leaves nothing on by mistake if nobody cancels. `has_overlap` is false, so no two commands compete for the camera.

You can also ask about one cancel. **It's only shown to be safe if `hazards` and `left_on` are both empty, and `has_overlap` is false.** That's so here, since the cancel comes in time to skip the `on` too.

    api $director "/plans/1/aborts?run=0&at=3600"

A hazard doesn't stop an approval, but a clash does. The check lists no clashes, so the director approves the plan. The fingerprint makes sure that nothing has changed since the director looked.

    api $director /plans/1/check
    seen=$(api $director /plans/1/check | field fingerprint)
    api $director /plans/1/approve "{\"fingerprint\":\"$seen\"}"

## What's proved, and what's only tested

`stet prove` proves the claims in the code for every input, and `stet test --scripts` runs the tests.

- **Times are exact.** A timeline has just the commands that its routines send, each from the right run and at the sum of the offsets and waits that lead to it. Each run has the right times, version and parent.
- **A plan is never cut short.** Unfolding refuses it just when it's past the limit on steps or on nesting. The values of those limits are only tested, and so is the earlier refusal of routines that are too large to load.
- **The search for a routine that starts itself is right** about the routines that it's given. It's only tested that each save gives it the right ones.
- **The check is empty just when the plan has no clash,** and no equipment is then busy past midnight. Each clash that it lists is real and names its cause. It lists every `past_midnight`, `not_left_on`, `busy_past_midnight` and `too_many_routines`. It's only tested that it lists every clash of the other kinds, and that they're in order of time.
- **A plan with no clash never runs more routines than the limit,** in whatever order separate branches act within a second. Routines that one run calls in turn are never counted together.
- **Only a draft with no clash is approved,** and only if it has the fingerprint that the director sent. It's checked in the transaction that approves it, and the versions and limit that it was checked with are passed on to be saved. It's only tested that each change gives a new fingerprint, and that a good plan can be approved.
- **An approved or withdrawn plan is loaded with the limit that it was approved with,** and asks the database for the same versions. It's only tested that it gets them, even once a routine is deleted.
- **An approval or a withdrawal asks for a handover check of each day that it changes.** Given plans in order of day, that finds the first which starts with the wrong equipment on. It's only tested that it's given the right plans and that the request is then refused, and so that each approved plan starts with what the one before leaves on.
- **No cancel leaves equipment on without a warning.** If a cancel would leave something on at any point when the plan has it off, the abort report has a hazard for it, even if you only ask about that cancel.
- **Each hazard is real.** Its windows only have cancels that skip its `off` and not its `on`, and `runs` has just the runs that they name. The order of hazards and windows is only tested.
- **A report that reads as safe hides nothing that stays on.** The cancel that you asked about ends the day with nothing on outside `ends_on`, and no equipment gets two commands in one second. `left_on` has just what the plan wrongly leaves on, and `has_overlap` is true just when the check lists an `overlap`.

The proofs take the probe to work as the reference below says. They take two commands to the same equipment in one second in the timeline's order, though the probe may send them either way. That's always an `overlap`, so such a plan can't be approved.

Everything else is only tested. That includes every SQL statement, the JSON that's sent, and that each report is given the right routines, lists and limit. It also includes who may change what, deletions, version numbers, the end of a token, saving several plans together, and what happens when people act at once. The tests compare random plans with a model probe that flies them a second at a time, and the server with a plain model of what it stores.

## Reference

NOTES.md has the rules that must always hold, and a few smaller ones that aren't here.

### Routes

Send a token as `Authorization: Bearer …`. Anyone who has one may read anything. Times in a plan are seconds from the start of its day. A refusal is `{"error": …}`, often with a `code`. A list has `items`, and a `next` to pass as `?after=` if there are more. A write that's repeated under the same `idempotency-key` header gets its first answer, unless it's for a new token.

| Route | Who | Body, or what it shows |
|-|-|-|
| `POST /teams`, `POST /equipment` | admin | `name` |
| `POST /accounts` | admin | `name`, `role` (`engineer`, `planner`, `director` or `admin`), and an engineer's `team`. It shows the `id` |
| `POST /accounts/:id/token` | admin | A new token, which ends the last one. Account 1 gets 409, since its token is `ADMIN_TOKEN` |
| `PUT /limits` | director | `max_running` |
| `POST /routines` | engineer | `name`, `steps`. It shows the `version` |
| `POST /routines/:name/versions` | its team | `based_on` (the latest version), `steps` |
| `DELETE /routines/:name` | its team | 204, or 409 `in_use` with the draft or the routine whose latest version names it |
| `POST /plans` | planner | `day`, `calls` (each with `at` and `routine`), and optional lists `starts_on` and `ends_on` |
| `PUT /plans/:id` | planner | The same, and `based_on` (the latest revision). A list that's left out is emptied |
| `POST /plans/:id/approve` | director | `fingerprint`, from a report that's still current |
| `POST /plans/:id/withdraw` | director | Frees an approved plan's day for another |
| `POST /approvals` | director | `withdraw`, a list of ids, and `approve`, a list of `id` and `fingerprint`. It shows each plan's new `status` |
| `GET /handover?day=` | anyone | `starts_on`, which is what the nearest approved plan before that day leaves on, and that plan's id as `from` |
| `GET /equipment`, `/limits`, `/routines`, `/routines/:name`, `/routines/:name/versions/:version`, `/plans?day=`, `/plans/:id` | anyone | What's stored |
| `GET /plans/:id/timeline` | anyone | Each run, and each command in order of time |
| `GET /plans/:id/check` | anyone | The `clashes`, and the versions and limit that it was checked with |
| `GET /plans/:id/aborts?run=&at=` | anyone | The abort report, for every cancel or just those of one run or second |

### A routine's steps

A step is taken `after` seconds (0 if that's left out) from the end of the step before it, or from the routine's start. Only `wait` and `call` take any of the routine's time.

| `do` | Other fields | What it does |
|-|-|-|
| `on`, `off` | `equipment` | Switches it, which keeps it busy for one second |
| `use` | `equipment`, `command`, `seconds` (1 if left out) | Sends it a command that keeps it busy that long |
| `wait` | `seconds` | Waits |
| `call` | `routine` | Starts it, and waits for its last step, but not for what it started alongside |
| `start` | `routine` | Starts it, and carries on alongside |

### Versions and deleted routines

A draft's reports use the latest routines and limit. An approved or withdrawn plan's use those that it was approved with, even once a routine is deleted. Its check is still worked out afresh, so a plan that an older build approved may show a clash, and stays approved. A change to a draft or its routines can renumber its runs, so a run's `id` only carries over to a report with the same `fingerprint`.

A deleted routine's versions get 404, and any team may reuse its name. The new routine starts at one more than the last version that the name ever had. That doesn't cover a name that was deleted before the migration `remember_deleted_routines`, whose numbers may be given out again.

### Clashes

| A clash's `kind` | Means |
|-|-|
| `overlap` | A command reaches equipment that's still busy, even with a command of the same routine |
| `already_on`, `already_off`, `used_while_off` | A command finds its equipment in the wrong state |
| `left_on` | The plan ends with equipment on that isn't in `ends_on` |
| `not_left_on` | The plan ends with `equipment` off that's in `ends_on` |
| `busy_past_midnight` | A `command` keeps equipment that's in `ends_on` busy past midnight |
| `too_many_routines` | A routine starts, and more than `max_running` are then running. It's reported once for that second, with the count as `running` |
| `past_midnight` | A routine doesn't end before midnight |

### How routines at once are counted

A run counts from its `start` to its `last_second`, including both, and including while it waits for another. That's its `end` if it starts then, sends a command or starts another then, or is waiting for a run that counts then. A run that only finishes a wait makes room a second earlier.

In each second that it counts, a run needs one place, plus the most that any one of the runs that it calls needs then, since those come one after another. A run that the plan or a `start` step began may overlap any other, even one that its parent had finished calling earlier in that second. So a second's count is the sum of what those runs need.

### Abort reports

Canceling a run skips each command that it, or anything that it starts, would send in that second or later. The rest of the plan keeps its times, and that includes the run's caller. A run can be canceled before it starts, so if a hazard's `on` is in another branch, the window is from second 0.

Equipment that a draft never switches off has no `off` to skip, and so no hazard. `left_on` has its `on` instead, unless it's in `ends_on`. `run` and `at` never narrow `left_on` or `has_overlap`.

Safe only means that nothing is on when it shouldn't be. A cancel that skips an `on` isn't reported, even if a later command or `ends_on` needs that equipment.

### From one day to the next

A plan's `starts_on` lists the equipment that's on, and not busy, as its day starts. Its `ends_on` lists what it means to leave on. Its reports go by those lists and never by other plans, so a week can be drafted in any order. Where a report would give the `on` command of equipment in `starts_on`, it gives `{"equipment": NAME, "carried": true}`.

A day has at most one approved plan. Each one's `starts_on` has to equal the `ends_on` of the one before, however many days lie between. The first starts with everything off, and the last may end with anything on. An approval or a withdrawal that would break this gets 409 `handover`, unless another refusal applies. Its message names the earliest plan that would start wrongly, and the equipment that differs.

To change several days together, use `POST /approvals`. It makes the withdrawals and then the approvals, in the order given and under the single routes' rules, and only judges the handovers at the end. The first refusal is the answer and names its plan, and nothing is then saved. This replaces the example's plan with two that keep a heater on from 22:00 to 06:00.

    api $ADMIN_TOKEN /equipment '{"name":"heater"}'
    api $engineer /routines '{"name":"warm","steps":[{"do":"on","equipment":"heater"}]}'
    api $engineer /routines '{"name":"cool","steps":[{"do":"off","equipment":"heater"}]}'
    api $planner /plans '{"day":"2027-03-02","ends_on":["heater"],"calls":[{"at":79200,"routine":"warm"}]}'
    api $planner /plans '{"day":"2027-03-03","starts_on":["heater"],"calls":[{"at":21600,"routine":"cool"}]}'

    evening=$(api $director /plans/2/check | field fingerprint)
    morning=$(api $director /plans/3/check | field fingerprint)
    api $director /approvals "{\"withdraw\":[1],\"approve\":[
      {\"id\":2,\"fingerprint\":\"$evening\"}, {\"id\":3,\"fingerprint\":\"$morning\"}]}"

### Limits

A routine has at most 1,000 steps, and a plan 5,000 calls. A plan may unfold into 50,000 steps, nested 32 routines deep, and past that its reports and its approval get 422. `POST /approvals` takes 1 to 62 plans, with none twice. The probe may run 8 routines at once, until a director sets another `max_running`.

### When a write waits

Writes take turns, across all copies of the server, so one may wait for a large approval, which takes up to about half a minute. It only gets 503 if it isn't done in 5 minutes. Reads don't wait, and nor does replacing a token. A write checks its token again just before it commits, and if that has been replaced, it gets 401 and saves nothing.

### Settings and upgrades

To use your own database, set `DATABASE_URL` and run the program by itself. `HOST` and `PORT` say where it listens, and `HOSTS` lists the names that it answers to. A copy has 16 connections to the database unless you set `SQL_POOL`. With fewer than 7, other writes can take all that a token's replacement could use.

Stop every copy of an older build before you start a newer one, since it may not keep the newer one's rules.

### What the database checks

The database checks these rules on each commit, whoever makes it.
- No routine's latest version leads back to it.
- A saved version never changes, and is only deleted with its routine. A routine is always at its latest one.
- A new version never has a number that a deleted routine of that name had.
- As a routine is deleted, each approved or withdrawn plan that used it gets a copy of its version, which never changes.
- A plan starts as a draft. A change to its day, calls or lists raises its revision, and can't come with its approval.
- An approved plan can only be withdrawn, and a day has at most one.
- Each approved plan starts with what the one before it leaves on.
- No draft, and no routine's latest version, names a routine that doesn't exist.

The copies and the last two rules depend on writes taking turns. So any other program that writes has to be at read committed, and begin each transaction with `select pg_advisory_xact_lock(1)`.
