# Notes

## Open questions
None.

## Rules that must always hold
1. Every command's time is the exact sum of the offsets and waits that lead to it, and no command is lost or made up.
2. A routine can never start itself, directly or through others.
3. A plan with a clash can't be approved, by any route.
4. An approved plan never changes. It keeps the calls, `starts_on`, `ends_on`, the routine versions and the limit that the flight director saw it checked with, even once one of those routines is deleted, or its name is another's.
5. The flight director is shown every moment at which canceling a branch would leave equipment on when the plan has it off, including equipment that started the day on. If a draft leaves equipment on even with no cancel, and it isn't in `ends_on`, each abort report says that too.
6. Only its own team changes or deletes a routine, only a planner changes a plan, and only a flight director approves one.
7. Routines that are called one after another are never counted as running together.
8. A plan can't be approved if more routines than the limit could be running at once, in whatever order separate branches send commands and start routines within a second.
9. Each clash and hazard names the commands and runs that really cause it.
10. Each approved plan starts with just the equipment on that the approved plan before it leaves on, even when directors act at the same moment. The first starts with everything off.
11. A request that decides on several plans saves all of it, or none.
12. No draft, and no routine's latest version, ever names a routine that doesn't exist, even when people act at the same moment.
13. Replacing a token shuts its holder out, whatever they're doing. It's answered within 5 seconds, and nothing is saved under the old token more than 5 seconds after that.
14. A routine's name and version number never come to mean other steps.
15. An abort report never reads as safe when that depends on the order of commands within a second.
16. No change to a plan, a routine, the limit or a handover slips past an approval's checks, and no unrelated write makes an approval fail.

## Other rules
- A routine counts as running from its start until its last step ends, including while it waits for another. It only counts in the second that it ends if it starts then, sends a command or starts another then, or is waiting for one that counts then. One that only finishes a wait makes room first.
- A run that a `start` step began is counted with all that its parent calls in that second, even a routine that had returned before that step.
- The limit on routines at once is 8, until the flight director sets another.
- A plan starts with just its `starts_on` on, and it's a clash to end with anything but its `ends_on` on. Nothing else carries over, so it's a clash to run or to keep equipment busy past midnight. A day has at most one approved plan.
- How equipment ends the day goes by all of the plan's commands, even those that a late routine sends after midnight. Such a command is `busy_past_midnight` too, if its equipment is in `ends_on`.
- A name in `starts_on` or `ends_on` that isn't spelled as a name can be gets 400, as it does in a step.
- A conflicting use of equipment is two commands that keep it busy in the same second, even from one routine, or a command that finds it in the wrong state: on when it's on, or off or in use when it's off. A routine may use or switch off what another switched on.
- After a cancel, the caller and the rest of the plan keep their planned times.
- A branch can be canceled before it starts, and all of it is then skipped. So one that switches off what another switched on is unsafe to cancel from second 0.
- A cancel skips the commands of its own second too.
- Asking about a cancel of a run that doesn't exist gets 422, since an empty report would read as safe.
- A day is 86,400 seconds, with no time zone or leap second. A plan may be for a date that has passed.
- A step can only name equipment and routines that exist, so a misspelling can't hide a clash. A name is 1 to 64 of a-z, 0-9, `_` and `-`.
- A routine may start another team's. Saving one is refused if the routines that it leads to have over 50,000 steps between them.
- A draft may have clashes. Any planner may edit any draft.
- A withdrawn plan can't be edited or approved again.
- An approved or withdrawn plan is no reason to refuse to delete a routine. Its reports stay as they were.
- A step only knows a routine by its name. So once that's reused, an older version of another routine can't be followed to the routine that it meant.
- Nothing but a routine is ever deleted, nothing is renamed, and an account keeps its role and team. To shut someone out, replace their token.
- A read that's under way when its token is replaced is still answered.
- The admin can't edit routines or plans, or approve one.
