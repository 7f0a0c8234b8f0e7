# Reviews

## 2027-01-08, of ba41e71

### What I tried
- On the built server: a stranger, a worker's token on the owner's commands, odd numbers and names, repeats,
  a checkpoint cut off in mid-line, 20 extensions at once, a kill and restart, a second server on the same
  data, and 5,000 jobs with 500 workers. A journal cut in half opens with a warning, and without its later jobs.
- Through a caller of `commands.run` with a clock that I could set: about 185,000 random fleets, with slow
  workers, extensions, caps and tight budgets. None panicked, passed the budget or had spending that didn't
  add up. With ample money and no caps, renting what `RENT` said left no pressing job late.

### Bugs, worst first
I saw each on the built server. Each starts from an empty queue at time T.

**1. Lending a cheap machine makes an `ok` job miss a deadline that a smaller budget meets.**

    BUDGET 194
    WORK r1 reliable 300 3600
    WORK r2 reliable 300 3600
    WORK c1 cheap 60 1800
    SUBMIT big 995 T+1900 x
    SUBMIT small 995 T+2100 x
    WORK r1 reliable 300 3600
    WORK r2 reliable 300 3600     (both jobs are ok, and small has move=T+980 finish=T+1995)
    WORK c1 cheap 60 1800         (gets big, and both are still ok)
    HEARTBEAT c1's-ticket         (at T+10)

- Right: small stays in time. NOTES.md says that a job that must move only gets a cheap machine "if what it
  could spend there first isn't needed by any job that's in time". Without c1, small has to move, and the two
  moves take all 194 cents. The limit on new jobs doesn't apply, since small already had its place. With
  `BUDGET 150`, c1 gets small, and both are projected to be in time.
- Did: after the first cent, small has `move=none finish=T+3990 flag=late`. I followed it on with the set
  clock, with big saving no checkpoint on c1. small is never moved, though r2 stays idle, and misses its deadline.

**2. Just after an extension, an `exposed` job can take the place of an `ok` one that must move.**

    BUDGET 1000
    SUBMIT rush 995 T+1100 x
    WORK r1 reliable 300 3600
    SUBMIT film 495 T+2900 x
    WORK c1 cheap 60 620          (gets film, and is never heard from again)
    SUBMIT must 995 T+3300 x
    HEARTBEAT r1's-ticket         (at T+5, T+15 and so on to T+45, when all three are ok)
    EXTEND r1's-ticket T+2180     (at T+55: film is now exposed, and must is ok with move=T+2180)
    PLAN                          (at T+61, once c1 has vanished)

- Right: must keeps its place, and film is late. That's rule 9: must has had a stored place since T+5, and
  once film is `exposed`, "rule 9 no longer protects it". It's what happens if the same `EXTEND` comes at
  T+45, and the heartbeat at T+55.
- Did: film is `ok` with `move=T+2280`, and must has `move=none finish=T+3680 flag=late`. Later heartbeats
  don't undo it. In the random fleets, a slow checkpoint in those ten seconds did the same.

**3. In a full queue, one `EXTEND` from each worker makes about 100 live workers lose their jobs.**

Set `BUDGET 1000000000000`. Submit 250 jobs of 3000 units due at T+3100, and give them to 250 reliable workers
(prices 300 to 549, speeds 3600 to 3619). Submit 250 of 1000 units due at T+4000, and give them to 250 cheap
ones (prices 60 to 68, speeds 1800 to 2049). Add 4,500 random jobs of 500 to 3000 units, due from T+5000 to
T+30000, and lower the budget until 300,000 cents are left. Each worker has its own connection, and sends
`EXTEND ticket T+9999` once, at some time in the same ten seconds. It then sends a heartbeat every ten
seconds, or as soon as it has its reply.
- Right: every worker keeps its job. None was silent for more than ten seconds, except to wait for a reply,
  and the queue is within README.md's limits. A batch that starts together on machines that are all a
  little slow would ask together.
- Did: on four cores, each `EXTEND` took 0.09 to 0.2 s, and replies waited up to 52 s. In two runs, 105 and
  102 workers got `ERR ended`, and so would lose their unsaved work. With heartbeats alone, none did, and no
  reply took over 0.1 s. With the budget left ample, none did, and replies waited up to 21 s.

**4. An extension is denied money that no job needs.**

    BUDGET 1000
    SUBMIT slow 1000 T+100000 x
    WORK c1 cheap 60 1800
    SUBMIT next 995 T+1500 x
    WORK r1 reliable 300 3600
    WORK c2 cheap 60 360          (gets next, which holds 184 cents)
    BUDGET 231                    (left=9)
    EXTEND c1's-ticket T+2400

- Right: `OK until=T+2400 max_charge=40`, since an extension "gets the time that [the rules] leave". It takes
  2 of the 9 cents. next needs at most 9 for c2 and 97 for its move, and already holds 184. With `BUDGET 222`,
  which leaves nothing, next still moves in time.
- Did: `OK until=T+2280 max_charge=38`, so the ticket's slow worker would be cut off again.

**5. An extension can change its own job's `finish`.**

Send `BUDGET 150`, `WORK c1 cheap 60 1800`, `SUBMIT a 995 T+1400 x`, `SUBMIT b 495 T+2300 x` and
`WORK c2 cheap 60 900`. c2 gets a, which has `finish=T+2990`. Then send `EXTEND ticket T+9999`.
- Right: the ticket and README.md both say that a's `finish` stays as it was.
- Did: a has `finish=T+1995`. In the random fleets it also got later, and changed with ample money. This one
  does little harm, and the owner may prefer to reword the rule.

### Known gaps that could hurt, for the owner to decide
README.md or NOTES.md allows each of these. I saw them with the set clock.
- **A hopeless job's extension can take the money of a job that's in time.** Send `BUDGET 80`,
  `SUBMIT old 1000 0 x`, `WORK c1 cheap 60 1800`, `SUBMIT next 1000 T+9000 x` and `EXTEND ticket T+9999`. next
  goes from `exposed` to `late`, and a second cheap worker gets `OK idle`.
- **That includes a certain move, until a reliable worker calls in.** Do the same with `BUDGET 140`,
  `QUOTE reliable 300 3600` and `SUBMIT next 995 T+1500 x`. `RENT` goes from `reliable=1 short=0` to
  `reliable=0 short=33`, and a reliable worker that comes anyway is given old.
- **The plan ignores a cheap machine's extension.** Send `BUDGET 1000`, `SUBMIT slow 1000 T+4000 x`,
  `WORK c1 cheap 60 1800`, `SUBMIT next 1000 T+4100 x` and `EXTEND ticket T+3900`. next keeps `finish=T+4010`
  until c1 is overdue. It's `late` by T+2100, when no new machine like c1 could save it.
- **An extension can use up a cap's room for the job's backup.** Have r1 and c1 call in as in bug 1, with
  `BUDGET 1000`. Send `SUBMIT a 995 T+4000 x` and `CAP a 136`, which covers both machines, and extend c1's
  assignment. a is `ok` at T+2330 and `exposed` at T+2400, and `late` if c1 then vanishes.
- **One broken worker can pause the whole queue.** It gets the same job again after each `FAIL`, so six
  `WORK` and `FAIL` pairs paused both of two good jobs, within the same second.
- **A server that's down for over a minute ends every assignment,** however long it was extended for. A job
  that only saves at its end then starts again, and is paid for again.
