# Notes

## Open questions
SPEC.md is silent on these, so each has the answer that seemed safest.

1. **May anything carry over from one day to the next?** For now, no. A plan starts with all equipment off, and it's a clash to leave something on or to run past midnight. A day has at most one approved plan. Otherwise two plans could each pass their checks and still clash with each other. This rules out a heater that stays on overnight.
2. **What is a conflicting use of equipment?** For now, two commands that keep it busy in the same second, even from one routine, or a command that finds it in the wrong state: on when it's on, or off or in use when it's off. A routine may use or switch off what another switched on.
3. **What does a caller do when the routine that it's waiting for is canceled?** For now, it and the rest of the plan keep their planned times. If the probe resumes the caller at once, or cancels it too, the abort report needs to change. Say that a routine waits for a 100-second nap and then switches off a heater, which another switches on at 50. Canceling the nap at 10 is shown as safe, but a caller that resumed then would send its off too soon, and the heater would stay on.
4. **How many routines at once are too many?** More than 8, until the flight director sets another limit. They're counted by whole seconds, which may not be how the probe does it. A routine that sends its last command in the second that another starts is taken to make room first. But one that calls eight in turn within a second counts as nine, and can't be approved.
5. **Can a branch be canceled before it starts?** For now, yes, and all of it is then skipped. So one that switches off what another switched on is unsafe to cancel from second 0, and shows up when the flight director asks about any second before its off. If the probe can only cancel what's running, those early warnings are needless, and each window should begin at its run's start.
6. **Should replacing a token stop a request that's already under way?** For now, no. A request that has just been signed in may still be saved, even an approval. Otherwise each write has to check its token again in its transaction.

## Rules that must always hold
1. Every command's time is the exact sum of the offsets and waits that lead to it, and no command is lost or made up.
2. A routine can never start itself, directly or through others.
3. A plan with a clash can't be approved.
4. An approved plan never changes. It keeps the calls, the routine versions and the limit that the flight director saw it checked with.
5. The flight director is shown every moment at which canceling a branch would leave equipment on. If a draft leaves equipment on even with no cancel, each abort report says that too.
6. Only its own team changes a routine, only a planner changes a plan, and only a flight director approves one.

## Other rules
- A routine counts as running from its start until its last step ends, including while it waits for another. It only counts in the second that it ends if it starts then, starts another then, or is waiting for one that counts then.
- A cancel skips the commands of its own second too.
- Asking about a cancel of a run that doesn't exist gets 422, since an empty report would read as safe.
- A day is 86,400 seconds, with no time zone or leap second. A plan may be for a date that has passed.
- A step can only name equipment and routines that exist, so a misspelling can't hide a clash. A name is 1 to 64 of a-z, 0-9, `_` and `-`.
- A routine may start another team's. Saving one is refused if the routines that it leads to have over 50,000 steps between them.
- A draft may have clashes. Any planner may edit any draft.
- A withdrawn plan can't be edited or approved again.
- Nothing is ever deleted or renamed, and an account keeps its role and team. To shut someone out, replace their token.
- The admin can't edit routines or plans, or approve one.
