# Reviews

## 2027-01-08, of ba41e71

### What I tried
- On the built server: a stranger, a worker's token on the owner's commands, odd numbers and names, repeats,
  a checkpoint cut off in mid-line, 20 extensions at once, a kill and restart, a second server on the same
  data, and 5,000 jobs with 500 workers. A journal cut in half opens with a warning, and without its later jobs.
- Through a caller of `commands.run` with a clock that I could set: about 185,000 random fleets, with slow
  workers, extensions, caps and tight budgets. None panicked, passed the budget or had spending that didn't
  add up. With ample money and no caps, renting what `RENT` said left no pressing job late.

### Bugs, worst first
I saw each on the built server. Each starts from an empty queue at time T.

**1. Lending a cheap machine makes an `ok` job miss a deadline that a smaller budget meets.**

    BUDGET 194
    WORK r1 reliable 300 3600
    WORK r2 reliable 300 3600
    WORK c1 cheap 60 1800
    SUBMIT big 995 T+1900 x
    SUBMIT small 995 T+2100 x
    WORK r1 reliable 300 3600
    WORK r2 reliable 300 3600     (both jobs are ok, and small has move=T+980 finish=T+1995)
    WORK c1 cheap 60 1800         (gets big, and both are still ok)
    HEARTBEAT c1's-ticket         (at T+10)

- Right: small stays in time. NOTES.md says that a job that must move only gets a cheap machine "if what it
  could spend there first isn't needed by any job that's in time". Without c1, small has to move, and the two
  moves take all 194 cents. The limit on new jobs doesn't apply, since small already had its place. With
  `BUDGET 150`, c1 gets small, and both are projected to be in time.
- Did: after the first cent, small has `move=none finish=T+3990 flag=late`. I followed it on with the set
  clock, with big saving no checkpoint on c1. small is never moved, though r2 stays idle, and misses its deadline.

**2. Just after an extension, an `exposed` job can take the place of an `ok` one that must move.**

    BUDGET 1000
    SUBMIT rush 995 T+1100 x
    WORK r1 reliable 300 3600
    SUBMIT film 495 T+2900 x
    WORK c1 cheap 60 620          (gets film, and is never heard from again)
    SUBMIT must 995 T+3300 x
    HEARTBEAT r1's-ticket         (at T+5, T+15 and so on to T+45, when all three are ok)
    EXTEND r1's-ticket T+2180     (at T+55: film is now exposed, and must is ok with move=T+2180)
    PLAN                          (at T+61, once c1 has vanished)

- Right: must keeps its place, and film is late. That's rule 9: must has had a stored place since T+5, and
  once film is `exposed`, "rule 9 no longer protects it". It's what happens if the same `EXTEND` comes at
  T+45, and the heartbeat at T+55.
- Did: film is `ok` with `move=T+2280`, and must has `move=none finish=T+3680 flag=late`. Later heartbeats
  don't undo it. In the random fleets, a slow checkpoint in those ten seconds did the same.

**3. In a full queue, one `EXTEND` from each worker makes about 100 live workers lose their jobs.**

Set `BUDGET 1000000000000`. Submit 250 jobs of 3000 units due at T+3100, and give them to 250 reliable workers
(prices 300 to 549, speeds 3600 to 3619). Submit 250 of 1000 units due at T+4000, and give them to 250 cheap
ones (prices 60 to 68, speeds 1800 to 2049). Add 4,500 random jobs of 500 to 3000 units, due from T+5000 to
T+30000, and lower the budget until 300,000 cents are left. Each worker has its own connection, and sends
`EXTEND ticket T+9999` once, at some time in the same ten seconds. It then sends a heartbeat every ten
seconds, or as soon as it has its reply.
- Right: every worker keeps its job. None was silent for more than ten seconds, except to wait for a reply,
  and the queue is within README.md's limits. A batch that starts together on machines that are all a
  little slow would ask together.
- Did: on four cores, each `EXTEND` took 0.09 to 0.2 s, and replies waited up to 52 s. In two runs, 105 and
  102 workers got `ERR ended`, and so would lose their unsaved work. With heartbeats alone, none did, and no
  reply took over 0.1 s. With the budget left ample, none did, and replies waited up to 21 s.

**4. An extension is denied money that no job needs.**

    BUDGET 1000
    SUBMIT slow 1000 T+100000 x
    WORK c1 cheap 60 1800
    SUBMIT next 995 T+1500 x
    WORK r1 reliable 300 3600
    WORK c2 cheap 60 360          (gets next, which holds 184 cents)
    BUDGET 231                    (left=9)
    EXTEND c1's-ticket T+2400

- Right: `OK until=T+2400 max_charge=40`, since an extension "gets the time that [the rules] leave". It takes
  2 of the 9 cents. next needs at most 9 for c2 and 97 for its move, and already holds 184. With `BUDGET 222`,
  which leaves nothing, next still moves in time.
- Did: `OK until=T+2280 max_charge=38`, so the ticket's slow worker would be cut off again.

**5. An extension can change its own job's `finish`.**

Send `BUDGET 150`, `WORK c1 cheap 60 1800`, `SUBMIT a 995 T+1400 x`, `SUBMIT b 495 T+2300 x` and
`WORK c2 cheap 60 900`. c2 gets a, which has `finish=T+2990`. Then send `EXTEND ticket T+9999`.
- Right: the ticket and README.md both say that a's `finish` stays as it was.
- Did: a has `finish=T+1995`. In the random fleets it also got later, and changed with ample money. This one
  does little harm, and the owner may prefer to reword the rule.

### Known gaps that could hurt, for the owner to decide
README.md or NOTES.md allows each of these. I saw them with the set clock.
- **A hopeless job's extension can take the money of a job that's in time.** Send `BUDGET 80`,
  `SUBMIT old 1000 0 x`, `WORK c1 cheap 60 1800`, `SUBMIT next 1000 T+9000 x` and `EXTEND ticket T+9999`. next
  goes from `exposed` to `late`, and a second cheap worker gets `OK idle`.
- **That includes a certain move, until a reliable worker calls in.** Do the same with `BUDGET 140`,
  `QUOTE reliable 300 3600` and `SUBMIT next 995 T+1500 x`. `RENT` goes from `reliable=1 short=0` to
  `reliable=0 short=33`, and a reliable worker that comes anyway is given old.
- **The plan ignores a cheap machine's extension.** Send `BUDGET 1000`, `SUBMIT slow 1000 T+4000 x`,
  `WORK c1 cheap 60 1800`, `SUBMIT next 1000 T+4100 x` and `EXTEND ticket T+3900`. next keeps `finish=T+4010`
  until c1 is overdue. It's `late` by T+2100, when no new machine like c1 could save it.
- **An extension can use up a cap's room for the job's backup.** Have r1 and c1 call in as in bug 1, with
  `BUDGET 1000`. Send `SUBMIT a 995 T+4000 x` and `CAP a 136`, which covers both machines, and extend c1's
  assignment. a is `ok` at T+2330 and `exposed` at T+2400, and `late` if c1 then vanishes.
- **One broken worker can pause the whole queue.** It gets the same job again after each `FAIL`, so six
  `WORK` and `FAIL` pairs paused both of two good jobs, within the same second.
- **A server that's down for over a minute ends every assignment,** however long it was extended for. A job
  that only saves at its end then starts again, and is paid for again.

## 2027-01-08, second review, of 0527b24

The code is as the first review saw it, and its findings aren't repeated here. It looked hardest at `EXTEND`,
so I looked at `RENT`'s `cheap` count, places on a tight budget, late jobs, ordinary load and older data.

### What I tried
- On the built server: a full queue with no extensions, 4,000 pipelined `STATUS` requests, a worker that changes
  tier, and `PLAN` against `STATUS` after pauses, ties and restarts. Data from the builds before extensions
  and before caps opens with the same jobs, money and running tickets.
- Through a caller of `commands.run` with a clock that I could set: about 560,000 random histories, checking
  the flags after each step, and 8,000 fleets followed to their end, half with an owner who follows `RENT`.
  Another 84,000 histories had the largest numbers, tier changes and a clock that went back. None panicked,
  and no fleet left a job undone that it had the machine and the money for. With ample money, no job that
  must move lost a stored place.

### Bugs, worst first
I saw each on the built server, and followed those that take an hour with the set clock. Each starts from
an empty queue at time T.

**1. `RENT` advises no machine at all for a job that a cheap one can finish in time and within the budget.**

    BUDGET 60
    QUOTE reliable 300 3600
    QUOTE cheap 60 3600
    SUBMIT a 995 T+1600 x
    RENT
    WORK c1 cheap 60 3600         (gets a, with max_charge=20 and finish=T+1000)
    RENT

- Right: `cheap=1` both times. NOTES.md only leaves out "a job that the budget can't pay for", and c1 finishes
  this one ten minutes early, for 17 of the 60 cents. `RENT` does say `cheap=1` without the reliable quote, or
  after `CAP a 60`.
- Did: `cheap=0 reliable=0 standby=1 short=37` both times. An owner who follows it never starts a, or gives
  back the machine that's about to finish it.

**2. `RENT` counts on a busy cheap machine for another job, which then misses its deadline.**

    BUDGET 1000
    SUBMIT long 5000 T+100000 x
    WORK c1 cheap 60 1800         (gets long, which only saves at its end, as the ticket's job does)
    SUBMIT soon 1000 T+5000 x
    RENT

- Right: `cheap=2`, in time to save soon. `STATUS` already has it `late`, with `finish=T+12010`, and a second
  machine at the quote finishes it at T+2010, for the same total. A job only makes way at a checkpoint.
- Did: `cheap=1 short=0` every ten seconds until both were done, and soon finished two hours late. With a
  second machine running soon, it still says `cheap=1`.

**3. In a full queue, ordinary checkpoints and an owner's `STATUS` requests make live workers lose their jobs.**

Set `BUDGET 1000000000000`. Submit 250 jobs of 1000 units due at T+4000, and give them to 250 cheap workers
(prices 60 to 68, speeds 1800 to 2049). Have 250 reliable ones call in (prices 300 to 549, speeds 3600 to 3619).
Add 4,750 random jobs of 500 to 3000 units, due from T+5000 to T+30000, and lower the budget until 300,000 cents
are left. Each worker has its own connection. Every ten seconds, or as soon as it has its reply, it sends
`WORK` if it's idle, and otherwise a `CHECKPOINT` with five more units. The owner asks for one job's `STATUS`
after another, on one connection. Nobody extends, so this isn't the first review's bug 3.
- Right: every worker keeps its job. They send what README.md asks for, and the queue is within its limits.
- Did: on four cores, replies waited up to 61 s, and within 140 s, 62 workers got `ERR ended` after over a
  minute between replies. With the owner on four connections, 43 did. Without the `STATUS` requests none did,
  but replies waited up to 46 s, so a somewhat slower server may not need them.

**4. On a tight budget, a job that must move loses its stored place to one that had none.**

    BUDGET 290
    SUBMIT a 695 T+1100 x
    WORK c1 cheap 60 1800
    SUBMIT b 595 T+1200 x
    SUBMIT film 1495 T+4500 x
    SUBMIT c 995 T+4000 x
    WORK r1 reliable 300 3600     (twice: film is ok with move=T+2180, b is late and c is exposed)
    WORK r2 reliable 300 3600

- Right: film keeps its place, by rule 9. README.md warns of "a new machine", but the exception in NOTES.md is
  for a job that a cheap machine could finish. No plan that was shown has film on one, and none has arrived.
- Did: b and c are `ok`, and film has `move=none finish=T+6385 flag=late`. If the jobs only save at their ends,
  film finishes at T+5290, and without r2 at T+4380. If they save every minute, it recovers.

A checkpoint can do the same with no new machine, job or charge, though I saw that only twice. Send `BUDGET 440`,
`WORK c0 cheap 60 1800`, `SUBMIT a 1295 T+2500 x`, `SUBMIT film 1295 T+6200 x`, `WORK c1 cheap 60 600`,
`SUBMIT b 795 T+2200 x`, `SUBMIT c 1395 T+4500 x` and `SUBMIT d 1495 T+2600 x`, and have r1 and r2 call in twice.
`CHECKPOINT c1's-ticket 1 x` gets `OK continue`, but film goes from `ok` to `late`, and d from `late` to `ok`.
Here film recovered later on.

**5. A late job that can't start keeps an idle reliable machine from one that could.**

Send `BUDGET 1000`, `SUBMIT film 1495 T+6600 x`, `WORK c1 cheap 60 1800`, `SUBMIT big 1795 0 x`,
`SUBMIT small 1095 1 x` and `WORK r1 reliable 300 1800`. big is too long to fit before film's `move=T+3485`.
- Right: r1 gets small, and finishes it at T+2195, as it does after `CANCEL big`. NOTES.md says that a late job
  "gets a reliable machine if that finishes it sooner", and takes no time or money that others need.
- Did: `OK idle`, and small has `finish=T+5190`. With film saving only at its end, r1 stood idle for 50 minutes.
  This does little harm, since small is late either way.

### Known gaps that could hurt, for the owner to decide
README.md or NOTES.md allows each of these, or doesn't rule it out. I saw them on the built server.
- **A job on a slow reliable machine misses its deadline beside an idle one that could save it.** Send
  `BUDGET 1000`, `SUBMIT a 995 T+1500 x`, `WORK r1 reliable 100 900` and `WORK r2 reliable 300 3600`. r1's
  checkpoints get `OK continue`, and a has `finish=T+3985`. `PAUSE a` and `RESUME a` make it `ok`, with
  `finish=T+1380`. I'd mend this one first.
- **One slow worker overwrites the owner's `QUOTE`.** With `QUOTE reliable 300 3600` and two jobs like that a,
  `RENT` says `reliable=2`. Once that r1 calls in, it says `reliable=1 short=0`, and both are `late`.
- **A worker that changes tier gives its new tier no quote.** After `WORK w cheap 60 1800` and
  `WORK w reliable 300 3600`, `RENT` says `reliable=none`, even while a second such machine would save a late job.
- **`RENT` counts a slow cheap machine as one at the quote.** Send `BUDGET 1000`, `SUBMIT a 995 T+3000 x`,
  `WORK c1 cheap 30 900` and `QUOTE cheap 60 1800`. It says `cheap=1`, though a is `late`, and a machine at
  the quote would save it. README.md only gives limits for the `reliable` count.
- **A new cheap machine can make an `ok` job late.** With `BUDGET 240` and r1 as in bug 4, let
  `SUBMIT film 1995 T+5800 x` get its place. Add `SUBMIT a 595 T+1700 x` and `SUBMIT b 1995 T+2300 x`.
  `WORK c1 cheap 60 1800` then gives film `finish=none`, and b has its money.
- **A cheap machine's first cent can rule out a capped job's only way to be in time.** Send `BUDGET 1000`,
  `QUOTE reliable 300 3600`, `SUBMIT a 995 T+1900 x`, `CAP a 97` and `WORK c1 cheap 60 1800`. After one heartbeat,
  a is `late` even once r1 calls in, and `RENT` says `reliable=0 short=0`.
- **A refused checkpoint isn't a heartbeat.** A worker with long units that only sends `CHECKPOINT ticket 0` with
  new data gets `ERR stale`, and after a minute `ERR ended`. README.md only says to "send something".
