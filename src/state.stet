// The stored data, and the rules that every change to it has to follow.
import server/saved_state
import server/store
import ./budget { Budget }
import ./jobs { Checkpoint, Job, Order }
import ./offers { Offer, Quotes }
import ./rejection { Rejection }
import ./units { Cents, Data, Name, Time }

// Each request for work plans for every unfinished job and every worker, so both are limited. Each
// tier has its own room, so that cheap workers can't keep a reliable one out.
pub const max_open_jobs = 5_000
pub const max_workers_per_tier = 250

pub data Worker { offer: Offer, last_heard: Time }

// The jobs that would move to one reliable worker, as they were last planned.
pub data Line { jobs: List<Name> = [] }

pub data JobIndexes {
  open: store.Index<Time>,
  active: store.Index<Time>,
  ticket: store.Index<Name>,
  worker: store.Index<Name>,
}

pub JobIndexes is store.Indexes<Name, Job> {
  fn add_keys(edit self, _name: Name, job: Job) {
    if job.is_open() { @open.add(job.order.deadline) }
    if job.is_active() { @active.add(job.order.deadline) }
    if job.status is :running(assignment) {
      @ticket.add_unique(assignment.ticket)
      @worker.add_unique(assignment.worker)
    }
  }
}

pub type State {
  pub readonly jobs: store.Table<Name, Job, store.InMemory, JobIndexes> = store.Table(),
  // Payloads are kept apart, since planning reads the whole row of every unfinished job.
  payloads: store.Table<Name, Data> = store.Table(),
  pub readonly workers: store.Table<Name, Worker> = store.Table(),
  pub readonly lines: store.Table<Name, Line> = store.Table(),  // by reliable worker
  pub readonly budget: Budget = Budget.new(),
  pub quotes: Quotes = Quotes {},
  // How many seconds of a worker's silence may be the server's own doing, as of the latest request.
  // It's saved so that a restart doesn't turn those seconds into silence.
  pub readonly grace: Size = 0,
}

pub State is store.Tables

pub const database = saved_state.Database<State>.new()

pub fn State.new() -> State { State {} }

pub State is saved_state.Stored {
  // This runs after every change, and nothing is saved if a rule is broken.
  fn rules(before: State, after: State, edit tx: saved_state.Tx) {
    orders_are_kept = after.jobs.all_changes(before.jobs, (_, earlier, later) => {
      earlier is none or earlier?.order == later?.order
    })

    kept_orders = tx.keeps_rule("no job is dropped or rewritten", orders_are_kept)
    proved require kept_orders

    checkpoints_advance = after.jobs.all_changes(before.jobs, (_, earlier, later) => {
      match (earlier?.checkpoint, later?.checkpoint) {
        (some(saved), some(next)) => next == saved or next.done > saved.done
        else => true
      }
    })

    kept_checkpoints =
      tx.keeps_rule("a checkpoint only gives way to a later one", checkpoints_advance)
    proved require kept_checkpoints

    charges_were_held = after.jobs.all_changes(before.jobs, (_, earlier, later) => {
      charge = (later?.spent() else 0) - (earlier?.spent() else 0)
      0 <= charge <= (earlier?.held() else 0)
    })

    kept_charges = tx.keeps_rule("a job is only charged what was held for it", charges_were_held)
    proved require kept_charges

    spending_adds_up = after.jobs.total_change(before.jobs, job => job.spent())
      == i128(after.budget.spent) - before.budget.spent
    kept_spending = tx.keeps_rule("what's spent is what the jobs were charged", spending_adds_up)
    proved require kept_spending

    holds_add_up = after.jobs.total_change(before.jobs, job => job.held())
      == i128(after.budget.held) - before.budget.held
    kept_holds = tx.keeps_rule("what's held is what the assignments may still charge", holds_add_up)
    proved require kept_holds
  }
}

pub fn State.set_budget(edit self, limit: Cents) { @budget.set_limit(limit) }

// ## Jobs

pub fn State.job(self, name: Name) -> Job { @jobs.get(name) else fail Rejection.missing }

pub fn State.payload(self, name: Name) -> Data {
  @payloads.get(name) else panic("every job has a payload")
}

// Submitting the same job again does nothing, so a client can retry after a lost reply.
pub fn State.submit(edit self, name: Name, order: Order, payload: Data) {
  claim if succeeds {
    @has_only_charges_since(old self) and @books_follow(old self)
  }

  if @jobs.get(name) is some(job) {
    if job.order != order or @payload(name) != payload { fail Rejection.exists }
    return
  }

  if @jobs.all_by(it => it.open).count() >= max_open_jobs { fail Rejection.full }
  @jobs.insert(name, Job(order))
  @payloads.put(name, payload)
}

// Every job has the same order, checkpoint and spending, and none has been closed or reopened.
spec fn State.has_same_work_as(self, earlier: State) -> Bool {
  every name: Name {
    @jobs.row(name)?.order == earlier.jobs.row(name)?.order
      and @jobs.row(name)?.checkpoint == earlier.jobs.row(name)?.checkpoint
      and @jobs.row(name)?.spent() == earlier.jobs.row(name)?.spent()
      and @jobs.row(name)?.is_open() == earlier.jobs.row(name)?.is_open()
  }
}

pub spec fn State.has_same_caps_as(self, earlier: State, except: Name?) -> Bool {
  every name: Name {
    name == except or @jobs.row(name)?.cap == earlier.jobs.row(name)?.cap
  }
}

// No other job has been paused or resumed, or had its count changed while it's paused.
pub spec fn State.has_same_pauses_as(self, earlier: State, except: Name?) -> Bool {
  every name: Name {
    name == except or @count_if_paused(name) == earlier.count_if_paused(name)
  }
}

// No other job has been given an assignment, or had one extended.
pub spec fn State.has_no_more_time_than(self, earlier: State, except: Name?) -> Bool {
  every name: Name {
    if name != except and @jobs.row(name) is some(job) {
      job.has_no_more_time_than(earlier.jobs.row(name))
    }
  }
}

spec fn State.count_if_paused(self, name: Name) -> Int? {
  if @jobs.row(name) is some(job) and job.status is :paused { job.failure_count() } else { none }
}

pub spec fn State.books_follow(self, earlier: State) -> Bool {
  @totals_follow(earlier) and @budget.limit == earlier.budget.limit
}

pub spec fn State.totals_follow(self, earlier: State) -> Bool {
  @jobs.sum_change(earlier.jobs, job => job.spent()) == @budget.spent - earlier.budget.spent
    and @jobs.sum_change(earlier.jobs, job => job.held()) == @budget.held - earlier.budget.held
}

// Every job has the same order, and has only been charged what it held.
pub spec fn State.has_only_charges_since(self, earlier: State) -> Bool {
  every name: Name {
    was = earlier.jobs.row(name)
    charge = (@jobs.row(name)?.spent() else 0) - (was?.spent() else 0)
    (was is none or @jobs.row(name)?.order == was?.order) and 0 <= charge <= (was?.held() else 0)
  }
}

// Every edit of a job goes through here, so that the budget follows it.
fn State.replace_job(edit self, name: Name, take job: Job) {
  earlier = @job(name)
  @budget.record(job.spent() - earlier.spent(), job.held() - earlier.held())
  @jobs.put(name, job)
}

pub fn State.assign(edit self, name: Name, ticket: Name, worker: Name, offer: Offer, now: Time) {
  // **Assignments.** The maximum charge has to fit in what's left, together with whatever the job's
  // previous assignment gives back.
  claim if succeeds {
    (old @jobs).row(name) is some(earlier)
      and offer.max_charge(earlier.work_left()) <= old @budget.remaining() + earlier.held()
  }

  claim @has_same_work_as(old self) and @books_follow(old self)
  claim @has_same_caps_as(old self, except: none) and @has_same_pauses_as(old self, except: none)
  claim @has_no_more_time_than(old self, except: name)
  claim if succeeds { @jobs.row(name)?.is_newly_assigned(ticket, now) == true }

  var job = @job(name)
  job.assign(ticket, worker, offer, now)
  @replace_job(name, job)
}

pub fn State.cancel(edit self, name: Name) {
  claim if succeeds {
    @has_only_charges_since(old self) and @books_follow(old self)
  }

  var job = @job(name)
  job.cancel()
  @replace_job(name, job)
}

pub fn State.interrupt(edit self, name: Name) {
  claim if succeeds {
    @has_only_charges_since(old self) and @books_follow(old self)
  }

  var job = @job(name)
  job.interrupt()
  @replace_job(name, job)
}

pub fn State.record_failure(edit self, name: Name, reason: Name) {
  claim @has_same_work_as(old self) and @books_follow(old self)
  claim @has_same_caps_as(old self, except: none) and @has_same_pauses_as(old self, except: name)
  claim @has_no_more_time_than(old self, except: none)
  claim if succeeds and @jobs.row(name) is some(later) and later.status is :paused {
    (old @jobs).row(name) is some(earlier) and later.is_third_failure_since(earlier)
  }

  var job = @job(name)
  job.record_failure(reason)
  @replace_job(name, job)
}

pub fn State.set_cap(edit self, name: Name, cap: Cents?) {
  claim @has_same_work_as(old self) and @books_follow(old self)
  claim @has_same_caps_as(old self, except: name) and @has_same_pauses_as(old self, except: none)
  claim @has_no_more_time_than(old self, except: none)
  claim if succeeds { @jobs.row(name)?.cap == cap }

  var job = @job(name)
  job.set_cap(cap)
  @replace_job(name, job)
}

pub fn State.pause(edit self, name: Name) {
  claim @has_same_work_as(old self) and @books_follow(old self)
  claim @has_same_caps_as(old self, except: none) and @has_same_pauses_as(old self, except: name)
  claim @has_no_more_time_than(old self, except: none)

  var job = @job(name)
  job.pause()
  @replace_job(name, job)
}

pub fn State.resume(edit self, name: Name) {
  claim @has_same_work_as(old self) and @books_follow(old self)
  claim @has_same_caps_as(old self, except: none) and @has_same_pauses_as(old self, except: name)
  claim @has_no_more_time_than(old self, except: none)
  claim if succeeds { @count_if_paused(name) is none }

  var job = @job(name)

  // The lines may not have been stored since the pause, and the job has no claim to its old place.
  if job.status is :paused { @remove_from_lines(name) }
  job.resume()
  @replace_job(name, job)
}

fn State.remove_from_lines(edit self, name: Name) {
  claim identical(@jobs, old @jobs) and @budget == old @budget

  for (worker, line) in @lines.all().to_list() {
    if line.jobs.has(name) {
      @lines.put(worker, Line { jobs: line.jobs.filter(it => it != name) })
    }
  }
}

pub fn State.set_lines(edit self, lines: Map<Name, Line>) {
  claim identical(@jobs, old @jobs) and @budget == old @budget

  for worker in @lines.all().keys() {
    if not lines.has(worker) { @lines.remove(worker) }
  }

  for worker, line in lines {
    if @lines.get(worker) != line { @lines.put(worker, line) }
  }
}

// ## Workers

pub fn State.worker(self, name: Name) -> Worker {
  @workers.get(name) else panic("the worker has called in")
}

// A worker that asks for work has given up any job that it had, perhaps because it was restarted.
pub fn State.call_in(edit self, worker: Name, offer: Offer, now: Time) {
  claim @has_same_work_as(old self) and @books_follow(old self)
  claim @has_same_caps_as(old self, except: none) and @has_same_pauses_as(old self, except: none)
  claim @has_no_more_time_than(old self, except: none)

  // **Room.** A worker is refused as one too many exactly when it would join 250 of its own tier.
  spec peers = (old @workers).entries().count(((_, it)) => it.offer.tier == offer.tier)
  spec is_joining = (old @workers).row(worker)?.offer.tier != offer.tier

  claim (fails Rejection.full) == (is_joining and peers >= 250)

  if @workers.get(worker)?.offer.tier != offer.tier {
    in_tier = @workers.all().to_list().count(((_, it)) => it.offer.tier == offer.tier)
    if in_tier >= max_workers_per_tier { fail Rejection.full }
  }

  if not @workers.has(worker) { @quotes.update(offer) }
  if @jobs.find(it => it.worker, worker) is some((name, _)) { @interrupt(name) }
  @workers.put(worker, Worker { offer, last_heard: now })
}

pub fn State.job_with_ticket(self, ticket: Name) -> Name {
  (name, _) = @jobs.find(it => it.ticket, ticket) else fail Rejection.ended
  name
}

// Records a worker's heartbeat, and the checkpoint that came with it, if any.
pub fn State.report(edit self, name: Name, ticket: Name, checkpoint: Checkpoint?, now: Time) {
  // **Confirming.** A checkpoint that's accepted is the one that the job then has.
  claim if succeeds and checkpoint is some(saved) { @jobs.row(name)?.checkpoint == saved }

  // **Billing.** Only the job's own worker is heard, and what's stored is its time up to now.
  claim if succeeds {
    (old @jobs).row(name) is some(earlier)
      and earlier.is_held_by(ticket, now, old @grace)
      and @jobs.row(name) is some(later)
      and later.is_billed_until(now, earlier)
  }

  claim if succeeds {
    @has_only_charges_since(old self) and @books_follow(old self)
  }

  claim if checkpoint is none {
    @jobs.row(name)?.failure_count() == (old @jobs).row(name)?.failure_count()
  }

  claim @has_same_caps_as(old self, except: none) and @has_same_pauses_as(old self, except: none)
  claim @has_no_more_time_than(old self, except: none)
  claim every other: Name {
    if other != name { @jobs.row(other) == (old @jobs).row(other) }
  }

  var job = @job(name)
  assignment = job.hear_from(ticket, now, @grace)
  if checkpoint is some(saved) { job.save_checkpoint(ticket, saved, now, @grace) }
  @replace_job(name, job)

  // The clock may have been set back, and a worker mustn't be forgotten while it has a job.
  last_heard = max(now, assignment.started + assignment.billed)
  @workers.put(assignment.worker, Worker { offer: assignment.offer, last_heard })
}

// Holds the money for a longer assignment. It's charged by `report`.
pub fn State.extend(edit self, name: Name, ticket: Name, until: Time, now: Time) {
  claim if succeeds {
    (old @jobs).row(name) is some(earlier)
      and earlier.is_held_by(ticket, now, old @grace)
      and @jobs.row(name) is some(later)
      and later.is_extended_since(earlier, until)
      and later.differs_only_in_time_from(earlier)
  }

  claim @has_same_work_as(old self) and @books_follow(old self)
  claim @has_same_caps_as(old self, except: none) and @has_same_pauses_as(old self, except: none)
  claim every other: Name {
    if other != name { @jobs.row(other) == (old @jobs).row(other) }
  }

  var job = @job(name)
  job.extend(ticket, until, @budget.remaining(), now, @grace)
  @replace_job(name, job)
}

// Each job is as it was, unless its assignment has lapsed and been ended, at no charge.
spec fn State.has_only_lapses_since(self, earlier: State, now: Time, grace: Size) -> Bool {
  every name: Name {
    @jobs.row(name) == earlier.jobs.row(name)
      or (earlier.jobs.row(name) is some(was)
        and @jobs.row(name) is some(job)
        and was.status is :running(assignment)
        and assignment.has_lapsed(now, grace)
        and job.failure_count()
          == was.failure_count() + if assignment.has_overrun(now) { 1 } else { 0 }
        and (job.status is :waiting or (job.status is :paused and job.is_third_failure_since(was)))
        and job.cap == was.cap
        and job.spent_on_cheap == was.spent_on_cheap
        and job.spent_on_reliable == was.spent_on_reliable)
  }
}

// Forgets the workers that have vanished, and takes back the jobs whose assignments have lapsed.
// Every request begins with this, so there's no need for a timer. The `grace` holds for the rest of
// the request.
pub fn State.expire(edit self, now: Time, grace: Size) {
  // **Interruptions.** A job keeps its checkpoint when its worker vanishes.
  claim @has_same_work_as(old self) and @books_follow(old self)
  claim @has_only_lapses_since(old self, now, grace)
  claim @grace == grace

  @grace = grace
  for name in @jobs.all_by(it => it.worker).keys() {
    invariant @has_same_work_as(old self) and @books_follow(old self)
    invariant @has_only_lapses_since(old self, now, grace)

    if @job(name).status is :running(assignment) and assignment.has_lapsed(now, grace) {
      if assignment.has_overrun(now) { @record_failure(name, "overrun") } else { @interrupt(name) }
    }
  }

  for (name, worker) in @workers.all().to_list() {
    if now > worker.last_heard + jobs.silence_limit + grace { @workers.remove(name) }
  }
}
