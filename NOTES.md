# Notes

## Open questions
None.

## Rules that must always hold
1. Every command's time is the exact sum of the offsets and waits that lead to it, and no command is lost or made up.
2. A routine can never start itself, directly or through others.
3. A plan with a clash can't be approved, by any route. That includes one that could run more routines than the limit, in whatever order separate branches act within a second. No change to a plan, a routine, the limit or a handover slips past an approval's checks, and no unrelated write makes an approval fail.
4. Routines that are called one after another are never counted as running together.
5. An approved plan never changes. It keeps the calls, `starts_on`, `ends_on`, the routine versions and the limit that the flight director saw it checked with, even once one of those routines is deleted, or its name is another's.
6. The flight director is shown every moment at which canceling a branch would leave equipment on when the plan has it off, including equipment that started the day on. An abort report never reads as safe if the plan leaves equipment on that isn't in `ends_on`, or if that depends on the order of commands within a second.
7. Each clash and hazard names the commands and runs that really cause it.
8. Each approved plan starts with just the equipment on that the approved plan before it leaves on, even when directors act at the same moment. The first starts with everything off.
9. A request that decides on several plans saves all of it, or none.
10. No draft, and no routine's latest version, ever names a routine that doesn't exist, even when people act at the same moment.
11. A routine's name and version number never come to mean other steps.
12. Only its own team changes or deletes a routine, only a planner changes a plan, and only a flight director approves one. The admin does none of those.
13. Replacing a token shuts its holder out, whatever they're doing. It's answered within 5 seconds, and nothing is saved under the old token more than 5 seconds after that.

## Other rules
- The name of a team, a routine, a command or a piece of equipment is 1 to 64 of a-z, 0-9, `_` and `-`, and any other in a request's body gets 400.
- A step or a plan can only name equipment and routines that exist, so a misspelling can't hide a clash.
- A routine may start another team's, and may use or switch off what another routine switched on.
- Saving a routine is refused if the routines that it leads to have over 50,000 steps between them.
- A step only knows a routine by its name. So once that's reused, an older version of another routine can't be followed to the routine that it meant.
- A day is 86,400 seconds, with no time zone or leap second. A plan may be for a date that has passed.
- A draft may have clashes. Any planner may edit any draft.
- A withdrawn plan can't be edited or approved again.
- How equipment ends the day goes by all of the plan's commands, even those that a late routine sends after midnight. Such a command is `busy_past_midnight` too, if its equipment is in `ends_on`.
- Asking about a cancel of a run that doesn't exist gets 422, since an empty report would read as safe.
- Nothing but a routine is ever deleted, nothing is renamed, and an account keeps its role and team.
- A read that's under way when its token is replaced is still answered.
