# Cheap Worker Deadline Queue
This is a TCP job queue for an owner who can rent cheap machines that vanish without warning, or reliable
ones that cost much more. It keeps each job on cheap machines for as long as its deadline allows, and
resumes an interrupted job from its latest checkpoint. It also recommends how many machines to rent,
reports what each job has cost, and keeps spending within a budget.

## Running it
Build it, and start it with a secret token for the owner and another for the workers:

    stet build
    export TOKENS=owner:change-me-owner-token,workers:change-me-worker-token
    tmp/main --listen 127.0.0.1:7000 --data data

Then paste this into bash in another terminal. It plays both the owner and the workers of an empty queue,
and takes about a minute. Each reply is shown after `#>`, though your tickets and times will differ.

```bash
exec 3<> /dev/tcp/127.0.0.1/7000
receive() { read -r reply <&3; echo "$reply"; }
ask() { echo "$1" >&3; receive; }
ticket() { grep -o 'ticket=[^ ]*' <<< "$reply" | cut -d= -f2; }

# Allow 500 cents, and submit 100 units of work that are due in six hours.
ask 'AUTH change-me-owner-token'
#> OK owner
ask 'BUDGET 500'
#> OK
ask "SUBMIT film 100 $(($(date +%s) + 6 * 3600)) scene-1"
#> OK

# A cheap machine, at 30 cents and 100 units an hour, gets the job and saves part of it.
ask 'WORK spot-1 cheap 30 100'
#> OK job=film ticket=06648ec4201b206451230e1b159638c6 done=0 work=100 until=1799418223 max_charge=34 payload=scene-1 data=-
sleep 2; ask "CHECKPOINT $(ticket) 40 frame-40"
#> OK continue

# It vanishes. After a minute of silence, the job is waiting again, and is late while there's no worker.
sleep 62; ask 'STATUS film'
#> OK job=film state=waiting done=40 work=100 deadline=1799435798 spent=1 move=none finish=none flag=late data=frame-40

# Another machine resumes it from the checkpoint, and finishes it.
ask 'WORK spot-2 cheap 30 100'
#> OK job=film ticket=06648ec7f0f558ff7c1c78171d518413 done=40 work=100 until=1799416703 max_charge=21 payload=scene-1 data=frame-40
sleep 2; ask "CHECKPOINT $(ticket) 100 film.mp4"
#> OK finished

# Each machine's few seconds were rounded up to a cent.
ask 'SPENDING'; receive
#> OK 1
#> job=film spent=2 cheap=2 reliable=0 held=0
```

## How it decides
**Assignments.** A worker is given all the work that a job has left, and a ticket to report with. It's
allowed the time that the work should take, plus a tenth and a minute. The price of that time is its
maximum charge, which is held from the budget, so a job that the budget can't cover in full waits. The
job is charged until its worker was last heard from, rounded up to a cent.

**Lines, places and backups.** Each reliable worker has a *line*, which is the jobs that it would run, by
deadline, if every cheap machine vanished. A job in a line has a *place*, which means that there's the time
and the money to finish it there. The jobs that only a reliable machine can save *must move*, and get their
places first. Each other job that isn't late then gets one if it fits. Its place is a *backup*, since a
cheap machine is expected to finish it.

**Moving.** A job's move time is its deadline, less the reliable machine's time for its unsaved work and
that of the jobs ahead of it, less two minutes to spare. It's earlier if a job behind it needs that, and each
checkpoint puts it off. Once it comes, the reliable worker starts on its line, taking jobs from cheap
workers if they have them. A reliable worker also takes over a job that would be late on another reliable
machine, if that saves the job and harms no other.

**Flags.** A job is `late` if it's projected to miss its deadline on the workers and the money that there
are now. It's kept, and runs behind the jobs that can be saved. Any other job is `ok` if it has a place or
is on a reliable machine, and otherwise `exposed`, since it will be in time only if the cheap machines last.

**Failures.** An assignment fails if its worker sends `FAIL`, or is still reporting when its time runs out.
A vanished machine isn't a failure. The third failure pauses the job, and saving more work clears the count.

**Renting.** `RENT` goes by the latest quote for each tier, and counts the machines that you already have.
It recommends a reliable one ten minutes before a job would need one to itself, and none for a job that the
budget can't pay for. Ask again every minute or so, and give back only idle machines.

NOTES.md has the numbered rules that must always hold, and the finer points of all this.

## The protocol
A request is one line of words, and a connection's first is `AUTH token`. The reply is `OK …` or
`ERR reason`, and a listing is `OK n` followed by n lines. A write is on disk before it's confirmed.

Times are Unix seconds, money is whole cents, and work is in units of your choosing. A `tier` is `cheap` or
`reliable`, a `price` is cents an hour, and a `speed` is units an hour. Names, payloads and checkpoint data
are single words of printable ASCII, such as a URL or base64.

| The owner sends | To |
|-|-|
| `BUDGET cents` | set the total that may ever be spent, which starts at 0 |
| `BUDGET` | see its `limit`, what's `spent`, what's `held` for running jobs and what's `left` |
| `SUBMIT job work deadline payload` | add a job. Sending the same one again is harmless |
| `CANCEL job` | stop a job. Its checkpoint and its spending are kept |
| `PAUSE job` | set a job aside, ending any assignment. Its checkpoint and its spending are kept |
| `RESUME job` | clear a paused job's failures, and make it wait again as a new job would |
| `CAP job cents` | set the most that a job may ever spend, or remove that with `none` |
| `STATUS job` | see its `state`, progress, spending, `move` time, projected `finish`, `flag` and checkpoint `data` |
| `PLAN` | list the same, less the data, for the unfinished jobs by deadline |
| `SPENDING [after-job]` | list what each job has cost on each tier, by name, 1,000 at a time |
| `QUOTE tier price speed` | say what can be rented |
| `RENT` | see how many `cheap` and `reliable` machines to have now, how many reliable ones it would take if the cheap ones vanished (`standby`), and how many cents the budget is `short` |

| A worker (or the owner) sends | And gets |
|-|-|
| `WORK name tier price speed` | `OK idle`, or `OK job= ticket= done= work= until= max_charge= payload= data=` |
| `HEARTBEAT ticket` | `OK continue` |
| `CHECKPOINT ticket done data` | `OK continue`, `OK finished` once `done` is all the work, or `OK stop` if a more urgent job needs the machine |
| `FAIL ticket reason` | `OK stop`. It's charged as a heartbeat is, and the `reason` has the form of a name |
| `EXTEND ticket until` | `OK until= max_charge=`, as they now stand. It counts as a heartbeat, and may get less time than it asked for |

Each worker needs its own name. It should call every 10 seconds, and is taken to have vanished after 60
silent ones. Time that the server keeps it waiting isn't silence, so it should wait for each reply, however
long that takes, and keep its connection open. It resumes from `done` and `data` (`-` for a new job), and
has the job until the latest `until` that it was given, at most. After `OK finished`, `OK stop` or
`ERR ended`, it drops the job and sends `WORK` at once.

| `ERR` | Means |
|-|-|
| `auth` | The first line wasn't `AUTH` with a valid token. |
| `busy` | The server can't take this client now. |
| `unknown` | There's no such command. |
| `long` | The line is too long. |
| `down` | The change couldn't be confirmed on disk. |
| `denied` | Only the owner may do that. |
| `args` | The command has the wrong number of arguments. |
| `bad` | An argument is malformed or out of range. |
| `missing` | There's no such job. |
| `exists` | A different job has that name, even if it has finished or been canceled. |
| `finished` | The job can't be changed, because it has finished or been canceled. |
| `full` | There's no room for another unfinished job, or for another worker of that tier. |
| `budget` | The budget or the cap would be less than what's already spent and held. |
| `ended` | The ticket's assignment is over, or there never was one. |
| `stale` | The checkpoint is no further on than the saved one, and isn't a repeat of it. |
| `over` | The checkpoint has more work done than the job has. |

The first five close the connection, as do five idle minutes. After `ERR down` or no reply, a write may or
may not have been saved, and it's safe to send it again. Any other refused request changes nothing.

## Limits
**The server**
- The protocol isn't encrypted, so keep it on a private network.
- There's room for 5,000 unfinished jobs, and 250 workers of each tier, though `RENT` may advise more. Work
  and speed go up to a billion, a price to a million, a name to 64 bytes, and a payload or checkpoint to 16 KiB.
- Finished and canceled jobs stay in memory for good. Once memory is short, the store refuses to grow, which
  would stop checkpoints too.
- In a full queue, replies wait for minutes, because most requests plan for the whole queue. With 5,000 jobs
  and 500 workers that each sent `WORK` or `CHECKPOINT` every ten seconds, half of the workers' replies waited
  over 90 seconds, and the longest 130. That was beside one `STATUS` after another, each of which took under a
  second, and many at once make the waits longer. Heartbeats cost far less than checkpoints. A wait doesn't put
  `until` off, and can outlast the two minutes that a move has to spare.
- Time that the server is down counts as silence, so a minute of it ends every assignment, even an extended one.

**Workers**
- A refused checkpoint isn't a heartbeat, so a worker with no progress to save has to send `HEARTBEAT`.
- Workers are trusted to state their own name, price and speed, and aren't judged. So a broken worker can pause
  good jobs, one after another.
- An extension can leave a job with a backup `exposed`, and can take the money of a job that has no place. So
  ask for no more time than you need.

**Deadlines and money**
- The planner is greedy, so it can flag a job that a cleverer order would have saved. If there isn't room for
  every job, an `exposed` one may become late for another's sake, even though no machine vanished.
- On a tight budget, an `ok` job can still become `late`. It can lose its place and then its money when a new
  cheap machine arrives, and what cheap machines charge between checkpoints can leave a move short. Those
  charges can also use up the room that a job's cap had for its move.
- A new reliable worker or a checkpoint shouldn't make a job with a place late for the sake of one that has
  none (rule 21). With over 100 jobs, that rule can fail, though rarely.
- An idle machine's rent isn't counted, in the budget or in the reports.

**`RENT`**
- A new worker replaces its tier's quote, even the owner's, so one slow worker can change the advice.
- It takes a cheap machine to be free at its job's projected finish, even if the machine is slower than it said
  or has extended. So do the other jobs' flags.
- It can't know when a job will next save, so it can advise a machine that a checkpoint would have made needless.
- It takes every free cheap machine to match the quote. It adds no faster one for a job that's on a slow one,
  unless the budget can't pay for that job's move.
- The `reliable` count can be a little off in a large queue or a mixed fleet, so ask again once the new machines
  have called in.

## What's proved, and what's tested
These are proved of every command that's accepted:
- What's spent, plus all that running assignments may still charge, never passes the budget or a job's cap.
  Only the `BUDGET` and `CAP` commands change those limits, and the budget's totals always follow the jobs' own.
- No job is dropped, and its work and deadline never change. Its checkpoint only gives way to one with more
  work done, and one that's accepted is the one that the job then has.
- Only a request with a job's current ticket changes its checkpoint or its spending, or extends its assignment.
  The job is billed for exactly its time so far, rounded up to a cent, and never more than was held for it.
- An extension never moves `until` earlier, past the time that was asked for, or past twice the first time allowed.
- A job is only paused by `PAUSE` or its third failure, and then has no machine until it's resumed.

These are proved of the functions that decide them, given the jobs and machines as the planner reads them:
- An assignment's time and maximum charge are as described above, and it's only made if the budget covers it.
- A checkpoint is accepted exactly when its ticket is current, and it repeats the saved one or is further on
  without passing the end.
- A job's flag agrees with its `finish` and its place, and no plan sends it to a machine that its cap rules out.
- Given who's in which line, each move time is the latest that leaves two minutes to spare.
- Once any job in a reliable worker's line is due, the first in that line is chosen for it. A job that isn't due
  is only chosen for it if it's late.
- A late job is only chosen if that leaves the money for every place, or takes no more than the job holds.
- A job is only chosen for a takeover if it's late, and the new worker would finish it in time.
- `RENT`'s `cheap` count is never below the number of cheap machines that have jobs. What's left of the budget,
  plus `short`, covers the moves that were found to be certain. Finding and pricing those is only tested.

The proofs trust the library that stores the rows, and don't cover a call that panics, which saves nothing.
What an extension, a takeover or a late job's assignment would do to the other jobs' places is checked beforehand,
by a trial plan. That a job which must move fits in the time and money set aside for it is checked on every plan.

The rest is only tested. That includes which other commands are accepted, what counts as a failure, who goes in
which line, which job a cheap worker gets, the rest of `RENT`, the wording of replies and sign-in. Nothing about
what happens over time is proved, so **it isn't proved that an `ok` job keeps its place or meets its deadline.**
- Generated queues check places, caps, extensions, takeovers and `RENT` against plain models, and generated
  requests are compared with a plain ledger.
- Generated fleets are followed as jobs arrive and cheap machines vanish. With ample money, an `ok` job meets its
  deadline unless it's flagged `exposed` afterwards, and an owner who follows `RENT` meets every deadline that a
  machine could. The workers there keep their stated speed and never extend, and the reliable ones stay and ask
  for work promptly.
- The real server runs on a simulated network and disk, with races, crashes, disk faults and long waits.

`stet prove` and `stet test --scripts` run all of that. After `stet build`, `slow/overload.py tmp/main` overloads
a full queue and prints the waits, and `slow/readme.py tmp/main` runs the example above.
