# Reviews

## 2027-01-09, at b8f969c
One bug, which only shows on large requests and loses nothing. I found no wrong timeline, clash or hazard, and no way for a team to change another's routine.

### What I tried
All of it was over HTTP, on the built server and Postgres 15.
- 400 random plans against a model of my own: the timeline, whether equipment clashes, and a cancel of each run in each of the first 60 seconds.
- 1,100 races: a deletion against each kind of save, and against an approval that only reaches the routine through another; deleting, revising and reusing one name; two halves of a cycle; and plans that don't hand over.
- Deleting and reusing names such as `null`, `1`, `-` and `versions` under approved and withdrawn plans. Their reports stayed the same.
- Misspelled, repeated and out-of-range fields, the first and last dates, other roles and teams, and repeats under an `idempotency-key`.
- Killing the server during an approval of 62 plans. None was saved, and after a restart an approved plan still had its deleted routine.
- A chain of 1,500 routines, and a deletion beside 365 approved plans of 5,000 routines each, which took 0.4 s.

### Bug: deleting unrelated routines makes a large approval fail
**Input.** Save 49 routines of 1,000 steps each: an `on`, 998 `use` steps and an `off`, all with `after` 1, and with 64-character names for the equipment and the command. Save one more that calls the 49 in turn, and draft 62 days that each call it at 0. A director sends all 62 to `POST /approvals`. Meanwhile another team deletes one of its own routines every 10 seconds. Those have no steps, and no plan or routine has ever named them.

**Right answer.** 200, in about the 13 s that it takes alone. The request is within README.md's limits, the plans have no clash, their fingerprints are current, and the deletions touch nothing that they use.

**What it did.** It worked for 104 s, and then answered 503 `it can't be done now`. The plans were still drafts, and all ten deletions got 204.

With plans of 49,000 `on` and `off` steps and short names, 62 take 7 s alone. They got 503 after 50 s beside a deletion every 5 s, and after 20 s beside one every 2 s. So did 31 of them, after 25 s. Approving a small plan for a day years away every 2 s had the same effect as deleting. Saving drafts or routines didn't, nor did a single deletion. Smaller requests all got through: 62 plans of 10,000 steps, or 7 of 49,000.

### For the owner to decide
README.md or NOTES.md allows each of these, but each could hurt someone. I saw them all.
1. **An old edit can replace a new routine of the same name.** Eve opens `survey` at version 1. A teammate deletes it, and saves a different `survey`. Eve saves her edit with `based_on: 1` and gets 201, so drafts now run her steps in place of the teammate's. Had the teammate revised it, she'd have got 409 `stale`.
2. **An approved plan's `basis` can lead to the wrong steps.** It says `survey`, version 1. Once that's deleted, `GET /routines/survey/versions/1` gets 404, and once `radio` reuses the name, it shows radio's steps with no warning. The plan's reports stay right, but no route shows the steps that it kept. A planner who copies its calls into a new draft gets radio's routine too.
3. **A cancel in a draft with an `overlap` can read as safe because of the order of its calls.** Call `warm` (heater on) at 0, then `warm` at 100, then `cool` (heater off) at 100. `aborts?run=0&at=50` has no `hazards` and no `left_on`. List the last two calls the other way round, and `left_on` has the heater. The probe may send them in either order. Such a draft can't be approved, but its abort report doesn't say that it clashes. README.md didn't name this gap before this review.
4. **A cancel that skips an `on` reads as safe, though a later command then finds the equipment off.** Call `warm` at 100, a routine that uses the heater at 200, and `cool` at 300. `aborts?run=0&at=0` is empty. The owner has already accepted this for equipment in `ends_on`, and this is the same within a day.

## 2027-01-09, second review, at cb91f8b
Two bugs, both in shutting a director out. I found no wrong report and no lost data. The bug above is still there: 62 large plans got 503 after 21 s beside a deletion every 2 s.

### What I tried
I looked where the review above didn't, over HTTP, on the built server and Postgres 15.
- Replacing a token during its owner's requests, including ones whose body is held back for up to 280 s. Those that were held for 3 s or more were refused.
- 1,500 random plans against a model of my own, with `starts_on`, `ends_on`, limits of 1 to 5 and calls near midnight. It compared every clash of all nine kinds, the counts of routines, the order of clashes, hazards and windows, and whether approval got `has_clash`.
- 600 writes, each sent to two copies of the server at once under one `idempotency-key`, while 347 connections to the database were cut. Each was saved once, and both copies gave the same answer.
- Ten years of approved plans, 12,000 routines and a routine with 5,000 versions. A check, an approval or a deletion took under a second by itself.
- Up to 32 people saving, approving or deleting at once, and 24 reading a 62 MB abort report, which took 2.5 s and 1.5 GB.
- Upgrading from the builds at 1d09dd5 and 58826f2. Commands, hazards and fingerprints stayed the same.
- Paging through routines and plans, empty and repeated query values, odd paths and account names, and handing over equipment called `null` or `-`.

### Bug 1: whoever has a director's token can keep it from being replaced
**Input.** Save `snap`, which switches the camera on, and off after 10. Draft four sets of 62 plans, all for different days, that each call it at 0. With one director's token, four clients each send their own set to `POST /approvals`, again as soon as they're answered. Each has the right fingerprints but for the last plan's, so it gets 409 `stale` and saves nothing. Meanwhile the admin sends `POST /accounts/:id/token` for that director.

**Right answer.** 201 within a few seconds, and 401 for the old token from then on. NOTES.md says "To shut someone out, replace their token", and no other route does that. It matters most when a token has been stolen.

**What it did.** The admin waited 30 s and got 503 `it can't be done now`, on each of three tries in a row. The old token went on working, and approved another plan with 200. In a second run it also withdrew one. Once the four clients stopped, the replacement got 201.

Two clients were enough with plans of 49,000 steps. With the small plans, two clients only delayed it by 1 s, and eight with 7 plans each by 7 s. An engineer who saved routines from eight clients didn't delay it.

### Bug 2: an approval is saved over half a minute after its token was replaced
**Input.** Draft the 62 large plans of the first review's bug, which took 6 s to approve here. A director sends them to `POST /approvals`, and 1 s later the admin replaces that director's token. Another team deletes an unused routine at 4 s, and seven more at intervals of 4 s.

**Right answer.** The approval is either saved within a few seconds of the replacement, or refused. README.md and NOTES.md both say that a request may outlast its token "by a few seconds". After that, the admin can take it that the director changes nothing more.

**What it did.** The replacement got 201 at 4 s. The approval got 200 at 37.5 s, and the plans were approved, 33 s after the token had ended. A second run gave 32 s. With four deletions it was 17 s, and with one, 5 to 6 s. With none, the replacement waited until the approval had been saved.

### For the owner to decide
I saw each of these.
1. **An older build that's left running after an upgrade gives wrong answers with no warning.** README.md doesn't say to stop it first. After the new build had deleted an approved plan's routines, the one at 58826f2 answered 500 for that plan's timeline. Once the names were reused, it showed the new routines' steps and an empty abort report, under the approved fingerprint. The one at 1d09dd5 approved a plan that has a `not_left_on` clash.
2. **An account can only be shut out by its id, and no route lists accounts.** An admin who didn't keep the reply to `POST /accounts` has to look in the database. Nor does any route say whose id is in `approved_by`, `withdrawn_by` or `author_id`.
3. **Many deletions at once can fail on a large database.** With the ten years of plans, 32 deletions of unused routines from 16 clients took 24 s, and two got 503. From 8 clients, they all got 204.
