# Reviews

## 2027-01-09, at b8f969c
One bug, which only shows on large requests and loses nothing. I found no wrong timeline, clash or hazard, and no way for a team to change another's routine.

### What I tried
All of it was over HTTP, on the built server and Postgres 15.
- 400 random plans against a model of my own: the timeline, whether equipment clashes, and a cancel of each run in each of the first 60 seconds.
- 1,100 races: a deletion against each kind of save, and against an approval that only reaches the routine through another; deleting, revising and reusing one name; two halves of a cycle; and plans that don't hand over.
- Deleting and reusing names such as `null`, `1`, `-` and `versions` under approved and withdrawn plans. Their reports stayed the same.
- Misspelled, repeated and out-of-range fields, the first and last dates, other roles and teams, and repeats under an `idempotency-key`.
- Killing the server during an approval of 62 plans. None was saved, and after a restart an approved plan still had its deleted routine.
- A chain of 1,500 routines, and a deletion beside 365 approved plans of 5,000 routines each, which took 0.4 s.

### Bug: deleting unrelated routines makes a large approval fail
**Input.** Save 49 routines of 1,000 steps each: an `on`, 998 `use` steps and an `off`, all with `after` 1, and with 64-character names for the equipment and the command. Save one more that calls the 49 in turn, and draft 62 days that each call it at 0. A director sends all 62 to `POST /approvals`. Meanwhile another team deletes one of its own routines every 10 seconds. Those have no steps, and no plan or routine has ever named them.

**Right answer.** 200, in about the 13 s that it takes alone. The request is within README.md's limits, the plans have no clash, their fingerprints are current, and the deletions touch nothing that they use.

**What it did.** It worked for 104 s, and then answered 503 `it can't be done now`. The plans were still drafts, and all ten deletions got 204.

With plans of 49,000 `on` and `off` steps and short names, 62 take 7 s alone. They got 503 after 50 s beside a deletion every 5 s, and after 20 s beside one every 2 s. So did 31 of them, after 25 s. Approving a small plan for a day years away every 2 s had the same effect as deleting. Saving drafts or routines didn't, nor did a single deletion. Smaller requests all got through: 62 plans of 10,000 steps, or 7 of 49,000.

### For the owner to decide
README.md or NOTES.md allows each of these, but each could hurt someone. I saw them all.
1. **An old edit can replace a new routine of the same name.** Eve opens `survey` at version 1. A teammate deletes it, and saves a different `survey`. Eve saves her edit with `based_on: 1` and gets 201, so drafts now run her steps in place of the teammate's. Had the teammate revised it, she'd have got 409 `stale`.
2. **An approved plan's `basis` can lead to the wrong steps.** It says `survey`, version 1. Once that's deleted, `GET /routines/survey/versions/1` gets 404, and once `radio` reuses the name, it shows radio's steps with no warning. The plan's reports stay right, but no route shows the steps that it kept. A planner who copies its calls into a new draft gets radio's routine too.
3. **A cancel in a draft with an `overlap` can read as safe because of the order of its calls.** Call `warm` (heater on) at 0, then `warm` at 100, then `cool` (heater off) at 100. `aborts?run=0&at=50` has no `hazards` and no `left_on`. List the last two calls the other way round, and `left_on` has the heater. The probe may send them in either order. Such a draft can't be approved, but its abort report doesn't say that it clashes. README.md didn't name this gap before this review.
4. **A cancel that skips an `on` reads as safe, though a later command then finds the equipment off.** Call `warm` at 100, a routine that uses the heater at 200, and `cool` at 300. `aborts?run=0&at=0` is empty. The owner has already accepted this for equipment in `ends_on`, and this is the same within a day.
