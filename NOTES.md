# Notes

## Open questions
Each example starts from an empty queue at time T.

- **May a takeover use another job's two minutes to spare?** Send `BUDGET 1000`, `SUBMIT a 995 T+1500 x`,
  `WORK slow reliable 100 900` and `SUBMIT b 995 T+2100 x`. `WORK r2 reliable 300 3600` gets `OK idle`, since
  a would keep it past b's `move=T+980`, and so a stays late. A takeover would leave b only 100 seconds to spare.
- **May `RENT` count a cheap machine on a backup's money?** It does, for a job that can't afford its own move,
  and leaves only the money for moves that are near or certain. The backed-up job is then `exposed`.
- **Is rule 21 worth slower replies in a large queue?** With over 100 jobs it has the limit that's given
  below. Looking further ahead made each request in a crowded queue of 5,000 take six times as long.

## Rules that must always hold
1. I never spend more than my budget. No assignment is made if its maximum charge is more than
   what's left, counting what other assignments may still charge.
2. Every cent that I spend is reported against one job, and no assignment charges more than its
   maximum.
3. An interrupted job resumes from its latest confirmed checkpoint, even if the server crashed.
4. Only the worker that has a job now can save a checkpoint for it, or charge for it.
5. A job stays off the reliable machines until its move time, and moving then is early enough for
   it and the jobs ahead of it, even if every cheap machine vanishes.
6. A job that's projected to miss its deadline is flagged, and no job is ever dropped.
7. A waiting or cheap job that isn't late never lacks a move time while it would fit in a present
   reliable worker's line.
8. A backup never takes the time or the money of a job that only a reliable machine can save.
9. A job that has a place is never made late for the sake of one that has none, except that rules 7
   and 8 win when a new cheap machine could finish the job that had the place.
10. While a pressing job is flagged `late` and isn't on a reliable machine, `RENT` asks for more
    reliable machines than I have, if more would save it.
11. If my reliable machines match the quote and I have as many as `RENT` says, no pressing job is
    flagged `late` for want of one.
12. `short` is never 0 while what's left of my budget can't cover all of the certain moves.
13. However many cheap workers I have, they never keep a reliable one from calling in.
14. Giving a late job a machine never takes the money for another job's place.
15. What a job has spent, plus what it holds, never passes its cap.
16. A job is only paused by me or by its third failure, and then gets no machine until I resume it.
17. No job is flagged `ok` on the strength of a machine that its cap rules out.
18. No assignment lasts more than twice the time that it was first allowed.
19. Only the worker that has a job now can extend it.
20. `RENT`'s `cheap` count is never below the number of cheap machines that have jobs.
21. Neither a new reliable worker nor a checkpoint makes a job with a stored place late for the sake of
    one that has none.
22. No worker is taken to have vanished because the running server kept it waiting.

A cap rules out any machine or quote whose maximum charge, plus what the job has spent, would pass it,
but never an assignment that's running. In every rule here, a job doesn't fit on such a machine, and
can't be finished or saved by one. A paused job has no place, and isn't pressing or certain to move.
Caps have two limits:
- A cap keeps no room for a move time that only comes from the quote. So while no reliable worker is
  calling in, a job can get a cheap machine whose charges then rule out its move.
- `RENT` counts a cheap machine for a job whose cap covers the cheap quote, even if it doesn't cover the
  move as well, so that the machine gets `OK idle`.

Rule 5 is for jobs that aren't late. It needs the reliable workers to be there, and the money for
the move to be left, and so does rule 9. In each case, the job's flag says so. Rule 9 holds once the
place is stored, which is by the time that each reliable worker has been heard from again.

Where rules 5 and 8 can't both hold, rule 8 wins. A job that a cheap machine is projected to finish
can lose its place: to rule 8, to a job with an earlier deadline, or because another assignment takes
the money. It's then flagged `exposed`, and rule 9 no longer protects it. That's so as soon as a new
cheap machine could finish it, even before it has that machine. On a tight budget it can then lose its
money as well, and go straight from `ok` to `late`. Unless a cheap worker has just arrived, a job
that could be late in the next plan without its place keeps that place, and counts as one that must move.

Rule 21 is kept by trying out the next three plans. With over 100 jobs only the next one is tried, and
only if some job is already in time thanks to its stored place. So there a job can, rarely, still be made late.

Rules 5 and 9 have three more limits on a tight budget:
- The plan doesn't keep from a new job what another will spend on its cheap machine before it moves.
  So those charges can leave a move short, and make an `ok` job `late`.
- A job that must move can borrow the cheap machine that another was to finish on. That one then has to
  move too, and is late if the first one's charges leave too little for it.
 and only stops if its own worker would get the other
  job. So a job can be late for want of that money beside another, idle reliable worker.

A job is pressing if a reliable machine at the quote could still finish it in time, it's within
`RENT`'s ten minutes of needing one to itself, and the budget can pay for its move without taking
money that's kept for another job.

A job's move is certain if it isn't on a reliable machine, one at the quote could still finish it in
time, and neither the cheap machine that it's on nor one at the cheap quote could.

Rule 13 needs the server to have a connection to spare, which only its files and memory limit.

Rule 14 holds when the late job is given its machine. A backup can still lose its place in the ways
above, as when a late job's move gives back money that saves another job. It can also lose it because
its own cheap machine's charges use up the money. The rule has two more limits:
- A late job needn't leave what a backup's cheap machine will still charge. If it leaves just enough
  for the move, that machine's next cent makes the other job `exposed`.
- While no reliable worker is calling in, no job has a place. So a late job can then get a cheap
  machine with the money for a move time that comes from the quote.

An extension gives way to rules 1, 5, 8, 9, 14 and 15, and gets the time that they leave, if any:
- Its maximum charge has to fit in what's left of the budget, and in the job's cap.
- It never makes a job that has a place late. One that must move keeps its money, including what its
  cheap machine will charge first, and what it has of its two minutes to spare. So a reliable machine's
  extension stops at that job's move time, unless another machine can take its line.
- A late job's extension leaves every backup its time and money too. Any other can take them, and the
  job that loses its place is flagged `exposed`.
- If the next plan would still do such harm, by sharing out what's left differently, it gets no time.
  Asking for less may then work.
- A job that has no place isn't protected, and no job has one while no reliable worker is calling in.
- It leaves the money for those cheap charges even if the job that must move already holds it.
- A job that it leaves `exposed` keeps its stored place until the lines are next stored. If its cheap
  machine vanishes first, it can take the place of a job that must move.

## Other rules
- Every assignment is expected to take five seconds more than its work, for starting up. A
  checkpoint that's on schedule never puts its job's finish off.
- Projections go by the speed that a worker states, counted from its latest checkpoint.
- A reliable machine whose assignment has been extended counts as busy until its `until`, in the other
  jobs' plans and in `RENT`. A cheap one is still expected to be free at its job's `finish`.
- An extension that can't be had in full is cut short, not refused, and can be asked for again. One to a
  time after the year 9999 is `ERR bad`.
- An extended assignment can still be taken over or told to stop, as any other can.
- Jobs with the same deadline go in order of their names. A deadline that has passed is accepted.
- Finishing exactly at the deadline is in time. A job that finished after it stays flagged as late.
- `state` is `waiting`, `cheap`, `reliable`, `paused`, `finished` or `canceled`. A running job also
  shows its `worker`, and a canceled one has the flag `none`.
- Jobs that only a reliable machine can save come first for its time and for money. Then each other
  job that isn't late, by deadline and then name, gets a place (a backup) if it fits. It fits if the
  money that remains covers its move, and some reliable worker's line can take it, in deadline order,
  with every job there still finishing by its deadline. A job that doesn't fit costs no other job
  its place.
- The reliable machines' time goes by deadline among the jobs that only they can save, unless that
  would make a job late that has a place. Then it's the job that has none that's late, even if it's
  a new one with an earlier deadline.
- A job gets a place even with less than two minutes to spare. Its move time has then passed, and
  its line can be late by as long as the reliable worker takes to ask for work.
- The money that remains for backups leaves out what waiting jobs need for their cheap machines, if
  they're ahead of a job that only a reliable machine can save. A job's own share counts toward its
  move. Other waiting jobs' money is free for backups, so on a tight budget a move can leave one late.
- A job that will be late anyway gets a reliable machine if that finishes it sooner, and takes neither
  the time nor the money that the other jobs are projected to need. If one machine's line is in its
  way, it gets another that beats waiting for the first job in that line. Its `finish` doesn't allow
  for such a wait. While it waits, it can keep that idle machine from a later late job that would fit.
- A late job gets a machine of either tier only with money that no job's place needs, and starts once
  that's free. Meanwhile it keeps no machine from a late job that needs less, and its `finish` doesn't
  allow for the wait. An assignment that's already running isn't stopped for this.
- A machine costs nothing while it has no job. Only time on an assignment is charged.
- An assignment is for all of the work that's left, so a job that the budget can't cover in full waits.
- An assignment only fails by `FAIL`, or as an `overrun`: `until` passes, and its worker last reported
  no more than 60 seconds before `until`. That's so even if the server was down as `until` passed.
- Only a checkpoint with more work done, or resuming a paused job, clears its failures. Pausing or
  canceling it keeps them, and a finished or canceled job still shows its cap.
- A resumed job has no claim to its old place. Nor has a job while its cap rules out that machine, so
  it can't take another job's place on a different one.
- A running job's cap doesn't count against its own machine when it's asked to make way. One that's on
  course only stops if its cap lets it finish in time on a cheap machine afterwards. A late one stops
  as any late job does, even if its cap won't let it start again.
- If a job's cap rules out the cheap quote, `RENT` goes by the reliable one, unless the job is on a
  cheap machine already.
- `move` is `none` if the job is on a reliable worker already, or has no place in a line because
  there isn't the time or the money. `finish` is `none` if there's no worker or no money for it.
- While no reliable worker is calling in, move times are for one machine at the latest quote, and no
  unfinished job is `ok`. All jobs then go by deadline, even those that only that machine could save.
- A reliable worker that comes back gets its old line, if no lines were stored meanwhile. A job that
  came in between can then be `late`, and `RENT` only asks for its machine once the worker is back.
- A job goes to the worker of its tier that would finish it soonest, and price only breaks ties.
- A job that's on course on a reliable worker stays there. A late one stops at a checkpoint when
  another job is due to move.
- A takeover comes after a line that's due, and before any job that's late anyway. A job stays flagged
  `late` until it has been taken over.
- A job that must move anyway only keeps another from a cheap worker if no job is exposed, and none
  is late that a reliable worker could save by taking it next.
- A job that must move only gets a cheap machine if what it could spend there first isn't needed by
  any job that's in time, including itself. A late job can't have that money, but a new one can. Its
  cap has to cover both that and the move to the machine whose line it's in.
- A faster cheap worker takes a job from a slower one only if the slower one would be late.
- Money goes to the jobs that can be in time, by deadline unless that would make a job late that has
  a place, and then to the late ones.
- A refused checkpoint isn't a heartbeat.
- Each new worker replaces its tier's quote, even the owner's. One that only changes tier doesn't.
- The budget can't be set below what's spent and held.
- A worker that sends `WORK` gives up any job that it had, and its old ticket stops working. So
  repeating a checkpoint that got `OK finished` or `OK stop` gets `ERR ended`.
- Time that the server is down counts as its workers' silence, but a wait from before that doesn't, up to
  its last saved change. A server that's frozen, or waiting for its disk, isn't down.
- Waiting for the server doesn't put `until` off, and is charged like any other time on an assignment.
- `RENT` counts the machines that are already here. It recommends a reliable one ten minutes before a
  job would need one to itself, none for a job that the budget can't pay for, and a single machine
  for all the jobs that can't be saved. A count is `none` until its tier has a quote, except that
  cheap machines with jobs always count.
- A job falls back on a cheap machine in `RENT` if it's within those ten minutes, or on a cheap machine
  that's too slow. The moves whose money it leaves are those of other such jobs and the certain ones,
  if they can be paid for: first the jobs with stored places, and then by deadline.
- The `reliable` count only goes beyond that for the sake of a pressing job, and doesn't fall just
  because a machine that it asked for has arrived. It can fall as soon as a job has moved.
- `RENT` doesn't let a machine go by taking another job's place, since it supposes that the other had
  its place before the pressing job did. So it can keep a machine that the pressing job might have
  done without, but never asks for a new one on those grounds.
- The money that's kept from a pressing job is that of the jobs that aren't late, and either have a
  stored place or are ahead of it by deadline.
- Any token but the one named `owner` is for workers, who are trusted to state their own name, price
  and speed.
- The connection is closed after `ERR auth`, `busy`, `unknown`, `long` and `down`, and after five
  idle minutes.
- Finished and canceled jobs are kept for good, and their names can't be used again. Each stays in
  memory, with up to 32 KiB of payload and checkpoint. The store refuses to grow once memory is short,
  which would stop checkpoints too.
