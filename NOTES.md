# Notes
README.md explains lines, places, backups and flags.

## Rules that must always hold
1. I never spend more than my budget. No assignment is made if its maximum charge is more than
   what's left, counting what other assignments may still charge.
2. Every cent that I spend is reported against one job, and no assignment charges more than its
   maximum.
3. An interrupted job resumes from its latest confirmed checkpoint, even if the server crashed.
4. Only the worker that has a job now can save a checkpoint for it, or charge for it.
5. A job stays off the reliable machines until its move time, and moving then is early enough for
   it and the jobs ahead of it, even if every cheap machine vanishes.
6. A job that's projected to miss its deadline is flagged, and no job is ever dropped.
7. A waiting or cheap job that isn't late never lacks a move time while it would fit in a present
   reliable worker's line.
8. A backup never takes the time or the money of a job that only a reliable machine can save.
9. A job that has a place is never made late for the sake of one that has none, except that rules 7
   and 8 win when a new cheap machine could finish the job that had the place.
10. While a pressing job is flagged `late` and isn't on a reliable machine, `RENT` asks for more
    reliable machines than I have, if more would save it.
11. If my reliable machines match the quote and I have as many as `RENT` says, no pressing job is
    flagged `late` for want of one.
12. `short` is never 0 while what's left of my budget can't cover all of the certain moves.
13. However many cheap workers I have, they never keep a reliable one from calling in. This needs the
    server to have a connection to spare, which only its files and memory limit.
14. Giving a late job a machine never takes the money for another job's place.
15. What a job has spent, plus what it holds, never passes its cap.
16. A job is only paused by me or by its third failure, and then gets no machine until I resume it.
17. No job is flagged `ok` on the strength of a machine that its cap rules out.
18. No assignment lasts more than twice the time that it was first allowed.
19. Only the worker that has a job now can extend it.
20. `RENT`'s `cheap` count is never below the number of cheap machines that have jobs.
21. Neither a new reliable worker nor a checkpoint makes a job with a stored place late for the sake of
    one that has none. This is kept by trying out the next three plans. With over 100 jobs only the next
    one is tried, and only if some job is already in time thanks to its stored place. So there a job can,
    rarely, still be made late.
22. No worker is taken to have vanished because the running server kept it waiting.

### What their terms mean
- A place is *stored* by the time that each reliable worker has been heard from again. src/places.stet says
  exactly when.
- A cap *rules out* any machine or quote whose maximum charge, plus what the job has spent, would pass it,
  but never an assignment that's running. In every rule here, a job doesn't fit on such a machine, and can't
  be finished or saved by one.
- A job *fits* if the money that remains covers its move, and some reliable worker's line can take it, in
  deadline order, with every job there still finishing by its deadline.
- A job is *pressing* if a reliable machine at the quote could still finish it in time, it's within ten
  minutes of needing one to itself, and the budget can pay for its move without money that's kept for another
  job. That's the money of the jobs that aren't late, and either have a stored place or are ahead by deadline.
- A job's move is *certain* if it isn't on a reliable machine, one at the quote could still finish it in
  time, and neither the cheap machine that it's on nor one at the cheap quote could.

### Limits of rules 5, 8 and 9
Rule 5 is for jobs that aren't late. It needs the reliable workers to be there, and the money for the move
to be left, and so does rule 9. In each case, the job's flag says so. Rule 9 holds once the place is stored.

Where rules 5 and 8 can't both hold, rule 8 wins. A job can lose its backup: to rule 8, to a job with an
earlier deadline, or because another assignment takes the money. It's then flagged `exposed`, and rule 9 no
longer protects it. That's so as soon as a new cheap machine could finish it, even before it has that machine.
On a tight budget it can then lose its money as well, and go straight from `ok` to `late`. Unless a cheap
worker has just arrived, a job that could be late in the next plan without its place keeps that place, and
counts as one that must move.

Rules 5 and 9 have three more limits on a tight budget:
- The plan doesn't keep from a new job what another will spend on its cheap machine before it moves.
  So those charges can leave a move short, and make an `ok` job `late`.
- A job that must move can borrow the cheap machine that another was to finish on. That one then has to
  move too, and is late if the first one's charges leave too little for it.
- A late job that's running keeps its money, and only stops if its own worker would get the other
  job. So a job can be late for want of that money beside another, idle reliable worker.

### Limits of rule 14
It holds when the late job is given its machine. A backup can still be lost in the ways above, as when a late
job's move gives back money that saves another job.
- A late job needn't leave what a backup's cheap machine will still charge. If it leaves just enough for the
  move, that machine's next cent makes the other job `exposed`.
- While no reliable worker is calling in, a late job can get a cheap machine with the money for a move time
  that comes from the quote.

## Other rules
### Projections
- Every assignment is expected to take five seconds more than its work, for starting up. Projections go by the
  speed that a worker states, from its latest checkpoint, and one that's on schedule never puts the finish off.
- Jobs with the same deadline go in order of their names. A deadline that has passed is accepted.
- Finishing exactly at the deadline is in time. A job that finished after it stays flagged as late.
- `state` is `waiting`, `cheap`, `reliable`, `paused`, `finished` or `canceled`. A running job also shows its
  `worker`, and a canceled one has the flag `none`. After `spent=` come `cap=`, `failures=` and the latest
  `reason=`, if the job has them, even once it has finished or been canceled.
- `move` is `none` if the job is on a reliable worker already, or has no place in a line because there isn't
  the time or the money. `finish` is `none` if there's no worker or no money for it.

### Places
- Reliable time and money go by deadline to the jobs that can be in time, unless that would make a job late
  that has a place. Then it's the job that has none that's late, even if it's a new one with an earlier deadline.
- Backups are given out by deadline and then name, and a job that doesn't fit costs no other job its place.
- A job gets a place even with less than two minutes to spare. Its move time has then passed, and its line can
  be late by as long as the reliable worker takes to ask for work.
- The money that remains for backups leaves out what waiting jobs need for their cheap machines, if they're
  ahead of a job that must move. A job's own share counts toward its move. Other waiting jobs' money is free
  for backups, so on a tight budget a move can leave one late.
- While no reliable worker is calling in, no job has a place or is `ok`, and move times are for one machine at
  the latest quote. All jobs then go by deadline, even those that only that machine could save.
- A reliable worker that comes back gets its old line, if no lines were stored meanwhile. A job that came in
  between can then be `late`, and `RENT` only asks for its machine once the worker is back.
- A resumed job has no claim to its old place. Nor has a job while its cap rules out that machine, so it can't
  take another job's place on a different one.

### Which job a worker gets
- A job goes to the worker of its tier that would finish it soonest, and price only breaks ties. A faster cheap
  worker takes a job from a slower one only if the slower one would be late.
- A job that must move only gets a cheap machine if what it could spend there first isn't needed by any job
  that's in time, including itself. A late job can't have that money, but a new one can. Its cap has to cover
  both that and the move to the machine whose line it's in.
- Such a job only keeps another from a cheap worker if no job is exposed, and none is late that a reliable
  worker could save by taking it next.
- A late job gets a reliable machine if that finishes it sooner. On either tier it takes no time or money that
  the other jobs or their places need, and waits until that's free. Its `finish` doesn't allow for the wait.
- While it waits for money, a late job keeps no machine from a late job that needs less. If one machine's line
  is in its way, it gets another that beats waiting for the first job in that line. Failing that, it can keep
  the idle machine from a later late job that would fit.
- A job that's on course stays on a reliable machine. It only stops on a cheap one for a job that's ahead of it,
  and if its cap lets it finish in time on a cheap machine afterwards. No cap counts against its present machine.
- A late job stops at a checkpoint for one that can be in time, even if its cap won't let it start again. On a
  reliable machine, that's when the other job is due to move.
- A takeover needs the new worker to finish the job in time from its checkpoint, within its cap, and within the
  budget counting what that frees. Every other job that's in time has to stay so, and keep any place, with what
  it has of its two minutes to spare. The old ticket ends, which isn't a failure.
- A takeover comes after a line that's due, and before any job that's late anyway. One request tries out three
  jobs at most, by deadline and then name. A job stays flagged `late` until it has been taken over, and `RENT`
  asks for no machine for that.

### Extensions
An extension gives way to rules 1, 5, 8, 9, 14, 15 and 18, and gets the time that they leave, if any. It's cut
short, not refused, and can be asked for again. One to a time after the year 9999 is `ERR bad`.
- The maximum charge becomes the price of the whole time.
- It never makes a job that has a place late. One that must move keeps what it has of its two minutes to spare,
  so a reliable machine's extension stops at that job's move time, unless another machine can take its line.
- That job keeps its money too, including what its cheap machine will charge first. The extension leaves those
  charges even if the job already holds them.
- A late job's extension leaves every backup its time and money. Any other can take them, and a job that it
  leaves `exposed` keeps its stored place until the lines are next stored. If that job's cheap machine vanishes
  first, it can take the place of a job that must move.
- If the next plan would still do harm, by sharing out what's left differently, the extension gets no time.
  Asking for less may then work.
- Even a late job's extension can take the money of a job that has no place. Until a reliable worker calls in,
  that includes a job whose move is certain.
- An extended reliable machine counts as busy until its `until`, in the other jobs' plans and in `RENT`.
- The job's own `finish` only changes if it's for another machine.

### Failures, pauses and caps
- An assignment fails with the reason `overrun` if `until` passes, and its worker last reported no more than 60
  seconds before then. That's so even if the server was down as `until` passed.
- Only a checkpoint with more work done, or resuming a paused job, clears its failures.
- A paused job counts among the 5,000, and stays in `PLAN`, flagged `late`. It gets no place or money, isn't
  pressing or certain to move, and `RENT` ignores it.
- A cap sets no money aside, and keeps no room for a move in these cases: it was set after the job got its cheap
  machine, the job wasn't then planned to move, or the assignment is extended. No job is planned to move until a
  reliable worker calls in. Cheap charges can then leave an `ok` job `exposed` or `late`.

### What `RENT` counts
- A count is `none` until its tier has a quote, except that cheap machines with jobs always count. A worker that
  only changes tier gives its new tier no quote.
- A job that can safely wait shares a busy cheap machine, and the jobs that can't be saved share a single machine.
- No new machine or money is counted for a job at a quote that its cap rules out. If that's the cheap quote, it
  goes by the reliable one, unless it's on a cheap machine already. A cheap machine is counted if the cap covers
  that but not the move as well, and then gets `OK idle`.
- If the budget can't pay for a job's move, a machine at the cheap quote is counted that would finish it in time.
  That's for a job that's within ten minutes of needing a reliable machine, or on a cheap one that's too slow. It
  leaves the money for the moves of other such jobs and for the certain ones, if they can be paid for: first the
  jobs with stored places, and then by deadline. It may use a backup's money, and leave that job `exposed`.
  `standby` and `short` go by the move.
- The `reliable` count starts from the machines that the running jobs, and those within their ten minutes that
  the budget can pay for, would need alone. It only goes beyond that for the sake of a pressing job, by trying out
  new machines at the quote until no more would save one. It doesn't fall just because a machine that it asked for
  has arrived, except rarely, when the plan then fits on fewer. It can fall as soon as a job has moved.
- It supposes that the new machines call in one at a time, before anything else happens, with names that sort
  after the others. Names break the planner's ties, so others occasionally change the count.
- It counts a machine that's already here unless the pressing jobs would fit without it, even if the other jobs
  that must move had got their places first. So it can keep a machine that a pressing job might have done
  without, but never asks for a new one on those grounds.
- Workers count at their own price and speed. When the count is fewer than I have, it supposes that I give back
  idle ones at the quote first, and then the fastest. Giving back another can make a pressing job late, and a
  mixed fleet's count can be more than it needs.
- To answer within a second, it tries out from one new machine, when the queue and both tiers are nearly full, up
  to about 100 with 500 jobs, and none past 250 reliable workers. For the rest, it fits the late jobs on new
  machines by deadline, which can be a little over or under. Other requests wait meanwhile.
- `short` is what the jobs need beyond what's left. Each needs the maximum charge of the kind of machine that
  `RENT` has in mind for it, less what it holds, unless it's on one. However far off a certain move is, its job
  needs at least that move's maximum charge, plus what its cheap machine would still charge up to the last second
  at which it could move, less what it holds.

### Workers and the server
- Any token but the one named `owner` is for workers.
- A worker that sends `WORK` gives up any job that it had, and its old ticket stops working, unless it's refused
  for changing to a full tier. Repeating a checkpoint that got `OK finished` or `OK stop` gets `ERR ended`.
- Rule 22 holds to within a second or two. While the server is behind, a worker that has really gone takes up to
  about three of its waits longer to vanish. Waiting is charged like any other time on an assignment.
- A server that's frozen, or waiting for its disk, isn't down. A wait from before it went down isn't silence, up
  to its last saved change.
- A journal that has been cut short opens with a warning, and without its later changes.
