# Notes

## Open questions
None.

## Rules that must always hold
1. Every command's time is the exact sum of the offsets and waits that lead to it, and no command is lost or made up.
2. A routine can never start itself, directly or through others.
3. A plan with a clash can't be approved.
4. An approved plan never changes. It keeps the calls, the routine versions and the limit that the flight director saw it checked with.
5. The flight director is shown every moment at which canceling a branch would leave equipment on. If a draft leaves equipment on even with no cancel, each abort report says that too.
6. Only its own team changes a routine, only a planner changes a plan, and only a flight director approves one.
7. Routines that are called one after another are never counted as running together.
8. A plan can't be approved if more routines than the limit could be running at once, in whatever order separate branches send commands and start routines within a second.
9. Each clash and hazard names the commands and runs that really cause it.

## Other rules
- A routine counts as running from its start until its last step ends, including while it waits for another. It only counts in the second that it ends if it starts then, sends a command or starts another then, or is waiting for one that counts then. One that only finishes a wait makes room first.
- A run that a `start` step began is counted with all that its parent calls in that second, even a routine that had returned before that step.
- The limit on routines at once is 8, until the flight director sets another.
- Nothing carries over from one day to the next. A plan starts with all equipment off, and it's a clash to leave something on or to run past midnight. A day has at most one approved plan.
- A conflicting use of equipment is two commands that keep it busy in the same second, even from one routine, or a command that finds it in the wrong state: on when it's on, or off or in use when it's off. A routine may use or switch off what another switched on.
- After a cancel, the caller and the rest of the plan keep their planned times.
- A branch can be canceled before it starts, and all of it is then skipped. So one that switches off what another switched on is unsafe to cancel from second 0.
- A cancel skips the commands of its own second too.
- Asking about a cancel of a run that doesn't exist gets 422, since an empty report would read as safe.
- A day is 86,400 seconds, with no time zone or leap second. A plan may be for a date that has passed.
- A step can only name equipment and routines that exist, so a misspelling can't hide a clash. A name is 1 to 64 of a-z, 0-9, `_` and `-`.
- A routine may start another team's. Saving one is refused if the routines that it leads to have over 50,000 steps between them.
- A draft may have clashes. Any planner may edit any draft.
- A withdrawn plan can't be edited or approved again.
- Nothing is ever deleted or renamed, and an account keeps its role and team. To shut someone out, replace their token.
- A request that's under way may outlast its token by a few seconds.
- The admin can't edit routines or plans, or approve one.
