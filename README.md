# Cheap Worker Deadline Queue
A TCP job queue that keeps work on cheap, interruptible machines for as long as deadlines allow. It
stores checkpoints, works out when each job must move to a reliable machine, recommends how many
machines to rent, and keeps spending within a budget.

## Running it
Build it with `stet build`, and start it with a secret token for the owner and one for the workers:

    export TOKENS=owner:change-me-owner-token,workers:change-me-worker-token
    tmp/main --listen 127.0.0.1:7000 --data data

The protocol isn't encrypted, so keep it on a private network. To try it, in bash:

    exec 3<> /dev/tcp/127.0.0.1/7000
    ask() { echo "$1" >&3; read -r reply <&3; echo "$reply"; }
    ask 'AUTH change-me-owner-token'
    ask 'BUDGET 5000'
    ask 'QUOTE reliable 300 100'
    ask "SUBMIT film 200 $(($(date +%s) + 6 * 3600)) s3://scenes/1"
    ask 'WORK spot-1 cheap 30 100'
    ticket=$(grep -o 'ticket=[^ ]*' <<< "$reply" | cut -d= -f2)
    ask "CHECKPOINT $ticket 1 s3://frames/1"
    ask 'STATUS film'
    ask 'RENT'

## The protocol
A request is one line of words, and the first is `AUTH token`. The reply is `OK …` or `ERR reason`,
and a listing is `OK n` followed by n lines. A write is on disk before it's confirmed.

Times are Unix seconds, and money is whole cents. Work is in units of your choosing, up to a
billion. A `tier` is `cheap` or `reliable`, a `price` is cents an hour, up to a million, and a
`speed` is units an hour. Names (64 bytes), payloads and checkpoint data (16 KiB) are single words of
printable ASCII, such as a URL or base64. There's room for 5,000 unfinished jobs, and 250 workers of
each tier. A worker that asks to join or change to a full tier gets `ERR full`, and nothing changes.
`RENT` may advise more machines than there's room for.

| The owner sends | To |
|-|-|
| `BUDGET cents` | set the total that may ever be spent, which starts at 0 |
| `BUDGET` | see its `limit`, what's `spent`, what's `held` for running jobs and what's `left` |
| `SUBMIT job work deadline payload` | add a job. Sending the same one again is harmless |
| `CANCEL job` | stop a job. Its checkpoint and its spending are kept |
| `PAUSE job` | set a job aside, ending any assignment |
| `RESUME job` | clear a paused job's failures, and make it wait again as a new job would |
| `CAP job cents` | set the most that a job may ever spend, or remove that with `none`. It can't be below what the job has spent and holds |
| `STATUS job` | see its `state`, progress, `move` time, projected `finish`, `flag` and checkpoint `data` |
| `PLAN` | list the same, less the data, for the unfinished jobs by deadline |
| `SPENDING [after-job]` | list what each job has cost on each tier, by name, 1,000 at a time |
| `QUOTE tier price speed` | say what can be rented. Each new worker updates its tier's quote too |
| `RENT` | see how many `cheap` and `reliable` machines to have now, how many reliable ones it would take if the cheap ones vanished (`standby`), and how many cents the budget is `short` |

| A worker (or the owner) sends | And gets |
|-|-|
| `WORK name tier price speed` | `OK idle`, or `OK job= ticket= done= work= until= max_charge= payload= data=` |
| `HEARTBEAT ticket` | `OK continue` |
| `CHECKPOINT ticket done data` | `OK continue`, `OK finished` once `done` is all the work, or `OK stop` if a more urgent job needs the machine |
| `FAIL ticket reason` | `OK stop`. It's charged as a heartbeat is, and the `reason` has the form of a name |
| `EXTEND ticket until` | `OK until= max_charge=`, as they now stand. It counts as a heartbeat, and **may get less time than it asked for** |

A worker should send something every 10 seconds, and is taken to have vanished after 60. It resumes
from `done` and `data` (`-` for a new job), and has the job until the latest `until` that it was given, at
most. After `OK finished`, `OK stop` or `ERR ended`, it drops the job and sends `WORK` at once. Each worker
needs its own name.

Time that the server keeps a worker waiting isn't silence, to within a second or two. So wait for each
reply, however long it takes, and keep the connection open. While the server is behind, a worker that
has really gone takes up to about three of those waits longer to vanish. Time that it's down still counts.

**In a full queue, replies wait for minutes.** Most requests plan for the whole queue, which takes about a
tenth of a second with 5,000 jobs and 500 workers on a tight budget. When each worker sent `WORK` or
`CHECKPOINT` every ten seconds, beside one `STATUS` after another, half of the workers' replies waited over
90 seconds, and the longest 130. The `STATUS` replies took under a second. A wait doesn't put `until` off,
and can outlast the two minutes that a move has to spare. Heartbeats cost far less than checkpoints.

In `STATUS` and `PLAN`, `spent=` is followed by `cap=` if the job has one, and then by `failures=` and
the latest `reason=` if it has any.

src/rejection.stet explains the reasons, apart from `long` (the line) and `down` (the disk). After
`ERR down` or no reply, a write may or may not have been saved, and it's safe to send it again.

## How it decides
- **Moving.** Jobs line up for the reliable workers by deadline. A job's move time is its deadline,
  less the time there for its unconfirmed work and that of the jobs ahead of it, less two minutes.
  It's earlier if a job behind it needs that. Each checkpoint puts it off. Once it comes, the
  reliable worker starts on its line, taking jobs from cheap workers if they have them.
- **Places.** Jobs that only a reliable machine can save come first for its time and for money. Then
  each other job that isn't late, by deadline and then name, gets a place in a line if the money that
  remains covers its move, and every job in that line would still be in time. One that doesn't fit
  has no move time, and costs no other job its place. A job that has a place and depends on it keeps
  its time and money, even from a job with an earlier deadline. One that a cheap machine will finish
  can lose its place, and is then flagged `exposed`.
- **A tight budget** can still turn an `ok` job `late`. It can lose its place and then its money when a
  new cheap machine arrives, and what cheap machines charge between checkpoints can leave a move short.
  NOTES.md gives these limits beside its rules.
- **Flags.** A job is `late` if it's projected to miss its deadline on the workers and the money that
  there are now. It's `exposed` if it will be in time only if the cheap machines last, and otherwise
  `ok`. A late job is kept, and runs behind the ones that can be saved. It only gets a machine with
  money that no job's place needs, and waits until that's free. It isn't stopped for a place's money.
- **Takeovers.** A reliable worker that asks for work at once takes over a job that's projected to be late on
  another reliable machine, if it would finish it in time from its checkpoint. Among several, it goes by
  deadline and then name. The budget, counting what that frees, and the job's cap have to allow it. Every
  other job that's in time has to stay so, and keep any place, with what it has of its two minutes. The old
  ticket ends, which isn't a failure. One request tries out three jobs at most, and `RENT` asks for no
  machine for a takeover.
- **Charges.** An assignment is for all the work that's left. It's allowed the time that should take,
  plus a tenth and a minute, and the price of that time is held from the budget. It's charged until
  its worker was last heard from, rounded up to a cent. An idle machine's rent isn't counted, in the
  budget or in the reports.
- **Extensions.** `EXTEND` moves `until` later, up to twice the time that the assignment was first allowed,
  and the maximum charge becomes the price of the whole time. It stops short where the budget or the
  job's cap runs out, or where it would make a job that has a place late. A late job's extension takes no
  place at all, but any other can leave a backed-up job `exposed`, and **any can take the money of a job
  that has no place.** The job's own failures stay as they were, and so does its `finish`, unless that's
  for another machine. Other jobs don't count on a reliable machine until its extension ends. So ask for no more time than you need.
- **Failures.** An assignment fails by `FAIL`, or with the reason `overrun` if `until` passes and its
  worker reported in the 60 seconds up to then. A vanished machine isn't a failure. The third failure
  pauses the job, and a checkpoint with more work done clears the count. Workers aren't judged, so **a
  broken worker can pause good jobs,** one after another.
- **A paused job** keeps its checkpoint and spending, and counts among the 5,000. It stays in `PLAN`,
  flagged `late`, but gets no machine, place or money, and `RENT` ignores it.
- **Caps.** A cap sets no money aside. It rules out any machine or quote whose maximum charge, plus what
  the job has spent, would pass it, but never an assignment that's running. The job's assignments,
  place and flag go by the other machines, and `RENT` counts no new machine or money for it at such a
  quote. A job that must move only gets a cheap machine if its cap covers both the move and what it
  could spend there first. Even so, **cheap charges can use up a cap's room for a move,** and leave an
  `ok` job `exposed` or `late`. That can happen if the cap was set after it started, or if it wasn't
  then planned to move, as no job is until a reliable worker calls in. An extension keeps no such room.
- **Renting.** A job is pressing if a reliable machine at the quote could still finish it in time,
  it's within ten minutes of needing one to itself, and the budget can pay for its move without money
  that's kept for another job. `RENT` starts from the reliable machines that those jobs and the running
  ones would need alone. It then tries out new ones at the quote, calling in one at a time, until no
  more would save a pressing job. It counts a machine that's already here unless the pressing jobs
  would fit without it, even if the other jobs that must move had got their places first. Once a
  pressing job has moved, the count can fall, so give back only idle machines.
- **Renting cheap machines.** `RENT` counts every cheap machine that has a job, as busy for as long as the
  plan takes it to be. A job that can safely wait shares it. The queue can't know when a job will next
  save, so **`RENT` can advise a machine that a checkpoint would have made needless.** If the budget
  can't pay for a job's move, `RENT` counts a machine at the cheap quote that would finish it in time, so
  long as the money for that isn't needed for another job's move. `standby` and `short` still go by the move.
- **Money that's short.** `short` is what the jobs need beyond what's left. Each needs the maximum
  charge of the kind of machine that `RENT` has in mind for it, less what it holds, unless it's on one.
  A job's move is certain if it isn't on a reliable machine, one at the quote could still finish it in
  time, and neither the cheap machine that it's on nor one at the cheap quote could. However far off
  that move is, the job then needs at least its maximum charge, plus what its cheap machine would still
  charge up to the last second at which it could move, less what it holds.

The `cheap` count takes every machine that's free to match the quote. It adds no faster one for a job
that's on a slow one, unless the budget can't pay for that job's move.

The `reliable` count has these limits. Ask again once the new machines have called in, since it's
always more than you have while more would save a pressing job.
- **Workers that differ from the quote** count at their own price and speed. When the count is fewer
  than you have, it supposes that you give back idle ones at the quote first, and then the fastest.
  Giving back another can make a pressing job late, and a mixed fleet's count can be more than it needs.
- **Order.** It supposes that the new machines call in before anything else happens, with new names
  that sort after the others. Names break the planner's ties, so others occasionally change the count.
- **Large queues.** To answer within a second, it tries out from one new machine, when the queue and
  both tiers are nearly full, up to about 100 with 500 jobs, and none past 250 reliable workers. For
  the rest, it fits the late jobs on new machines by deadline, which can be a little over or under.
  Other requests wait meanwhile.
- **Rarely, an arrival lowers the count,** if the plan that's then drawn up fits on fewer machines.

## What's proved, and what's tested
These are proved for every command that's accepted. A rejected one saves nothing. That the right commands
are accepted is only tested, except where the next list says so.
- What's spent, plus all that running assignments may still charge, never passes the budget. Those
  two totals always change by exactly as much as the jobs' own figures, and a job is only charged
  what was held for it. The budget itself only changes to what a `BUDGET` command says.
- No job is dropped, and its work and deadline never change. It stays in the queue until its work is
  done or it's canceled. Its checkpoint only ever gives way to one with more work done.
- A job's checkpoint and its spending only change by a report with its current ticket, before the
  assignment lapses, which it does after `until`, or after 60 silent seconds and a grace for the server's
  delays. The length of that grace is only tested. The job is then billed for exactly
  its time so far, rounded up to a cent, under its machine's tier. A checkpoint that's accepted is the
  one that the job then has.
- An assignment's `until` only changes by an `EXTEND` with its current ticket, before it lapses. It never
  moves earlier, or past the time that was asked for. No assignment gets more than twice its first time.
- What a job has spent, plus what it holds, never passes its cap, which only a `CAP` command changes.
- A job is only paused by `PAUSE`, or as its count of failures goes from two to three. It then stays
  paused, with no machine, until it's resumed or canceled. That only `FAIL` and an overrun add to the
  count is only tested.

These are proved of the functions that decide them:
- A new assignment is allowed exactly the time that its work needs, plus a tenth and a minute. Its
  maximum charge is the price of that, rounded up by less than a cent, and a charge never passes it.
  No assignment is made if that's more than what's left, counting what a takeover frees.
- Given the time and the money that it may have, an extension only gets less at twice its first time, or
  where that money or the job's cap runs out. How much it may have isn't proved. A trial plan checks that
  the other jobs' places are spared at that moment, and only examples test that it isn't cut short needlessly.
- An extension doesn't change the job's failures, or when it's expected to finish on the machine that it's
  on. The `finish` that's shown can be for another machine, and isn't proved to stay the same.
- A checkpoint is accepted exactly when it has the job's current ticket, the assignment hasn't lapsed,
  and it either repeats the saved one or is further on without passing the end. Interrupting or
  reassigning the job doesn't change it.
- After a checkpoint, an assignment's projected finish leaves time for the rest of the work at the
  worker's stated speed, and is only put off as far as that needs.
- When a job is taken back because its assignment lapsed, that's a failure exactly if it overran. That
  every such job is taken back, and its held money freed, is only tested.
- The third failure pauses the job, and a checkpoint clears the count exactly when it has more work done.
- Given what each job's cap has left, no plan gives it a place or a finish on a machine that's ruled out,
  unless it's running there. A job that must move is only chosen for a cheap worker if its cap covers
  the move and what it could spend first. What caps do to `RENT`, and to move times that come from the
  quote, is only tested.
- A worker is refused as one too many exactly when it would join 250 others of its own tier.
- In every plan, a job is `late` exactly when its `finish` is `none` or after its deadline. Otherwise
  it's `ok` exactly when it's on a reliable machine or has a place in the line of one.
- When jobs are planned by deadline alone, none is called late needlessly. It isn't if it's on course, or if
  it's free to change machines, and the jobs ahead that are in time leave it the time and the money for
  one that its cap allows. That isn't proved of a plan that's redrawn to keep a job's place.
- Asked to fit a job on a tier, the planner finds a machine exactly when one can finish it by its deadline
  and within its cap, without the time or the money that's been set aside for other jobs.
- Given who's in which line, each move time is the latest that leaves two minutes to spare for that
  job and those behind it, going by their unconfirmed work. The finish of each place is in time, and
  allows for the jobs ahead and the one that the machine has now, if it keeps its stated speed.
- Given a plan, the job that's chosen for a reliable worker is the first in its line as soon as any job
  there is due. One that isn't due is only chosen if it's late. That the budget then allows the
  assignment is only tested.
- Given a plan, a late job is only chosen for a worker if it needs no more than it holds, or leaves the
  money for the move of every job that has a place. That the next plan keeps it for them is checked
  before each such assignment. That the late job starts once its money is free is only tested.
- Given a plan, a job is only chosen for a takeover if it's late on a reliable machine, and a reliable
  worker would finish it in time and within its cap. That the other jobs are spared is checked by a trial
  plan before each takeover. That one is made when it can be, and in the right order, is only tested.
- Given the jobs as the plan reads them, `RENT`'s `cheap` count is never below the number that are on
  cheap machines.
- `RENT`'s `reliable` count is never below the one that it starts from (see Renting). In a large queue, its
  estimate adds machines exactly when one of the late jobs that it found is pressing. Finding those jobs,
  and that the count is enough, are only tested.
- What's left of the budget, plus `short`, covers what all of the certain moves need. Which moves are
  certain, what each needs, and that `short` is no more than it should be, are only tested.

The proofs trust the library that stores the rows. They don't cover a call that panics, which saves
nothing. That a job which must move fits in the time and money reserved for it is checked on every
plan, by such a panic.

The rest is only tested. That includes how a plan's jobs and machines are read from the stored data,
what's reserved, who goes in which line, which job a cheap worker gets, the rest of the advice, the
wording of replies and sign-in. Nothing about what happens over time is proved, so **it isn't proved that
an `ok` job keeps its place or meets its deadline.** No worker extends in the generated tests of deadlines
or of `RENT`.
- Generated queues test that every job that must move has its time and money, and that each other job
  has a place exactly if it fits. The plan that follows a new job, worker or more money makes no job
  late whose place had just been stored. Nor does a new reliable worker's whole request, or a checkpoint
  that brings no charge.
- Generated queues test that giving a late job a machine leaves the money for every place. If it takes any
  money, no job then loses its place for want of money.
- Generated fleets on a budget that just covers the jobs that must move finish them in time, without
  spending that money on cheap machines or late jobs.
- Generated crowded queues are followed as jobs arrive and cheap machines vanish. With ample money, a
  job that's `ok` once the reliable workers have called in meets its deadline, unless it's flagged
  `exposed` afterwards. On any budget, a move never makes an `ok` job late. The reliable workers there
  stay, keep their stated speed, and ask for work within the second.
- Generated queues rent what `RENT` says. On any budget, no pressing job is then late for want of a
  machine. With ample money, no machine is added needlessly, and the count holds as idle ones arrive.
  An owner who follows it every minute as jobs arrive meets every deadline. With ample money and the
  cheap machines that it asks for, no job is flagged late, though none makes way at a checkpoint. On a
  budget that pays for no reliable machine, none is left late that the spare money could save.
- Generated queues compare `short` with each job's need, to the cent. They find what a cheap machine
  would still charge by letting it run.
- Generated requests are compared with a plain ledger, and no reply may depend on a ticket but the one
  that hands it out.
- Generated queues are capped, paused, resumed and made to fail. Every plan keeps within the stored caps,
  and a job that can afford no machine changes nothing in `RENT`, or in the others' plans.
- Generated queues extend their assignments. On any budget, the next plan has no job late that had a
  place, and a late job's extension takes no place.
- Generated queues compare takeovers with moving each late job by hand.
- Workers that keep calling a server that's frozen, flooded or on a slow disk keep their jobs, and a silent
  one vanishes. slow/overload.py tries that on the built server with a full queue, and prints the waits.
- Confirmed checkpoints, failures, extensions and their charges survive crashes and disk faults. Pauses
  and caps survive a power failure.

The planner is greedy, so it can flag a job that a cleverer order would have saved. It plans afresh
after each move, and if there isn't room for every job, an `exposed` one may then become late for
another's sake, even though no machine vanished.
