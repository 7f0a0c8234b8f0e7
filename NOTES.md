# Notes

## Open questions
SPEC.md is a short brief. These are the choices that its owner is most likely to want changed.

- **Is a job that will be late anyway worth a reliable machine?** For now, yes, if that finishes it
  sooner, and takes neither the time nor the money that the other jobs are projected to need.
- **What does a machine cost while it has no job?** For now, nothing. Only time on an assignment is
  charged, so the rent of an idle machine isn't in the budget or the reports.
- **Should part of a job be bought when the budget can't pay for all of it?** For now, no. An
  assignment is for all of the work that's left.

## Rules that must always hold
1. I never spend more than my budget. No assignment is made if its maximum charge is more than
   what's left, counting what other assignments may still charge.
2. Every cent that I spend is reported against one job, and no assignment charges more than its
   maximum.
3. An interrupted job resumes from its latest confirmed checkpoint, even if the server crashed.
4. Only the worker that has a job now can save a checkpoint for it, or charge for it.
5. A job stays off the reliable machines until its move time, and moving then is early enough for
   it and the jobs ahead of it, even if every cheap machine vanishes.
6. A job that's projected to miss its deadline is flagged, and no job is ever dropped.
