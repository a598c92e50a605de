# Spacecraft sequence unfolding

An HTTP service on Postgres that unfolds a probe's stored routines into a day's timeline, and checks it. SPEC.md has the brief, and NOTES.md has the rules.
