// One job, and the rules for changing it. Other modules can't write its fields.
import server/store
import ./offers { Offer, Seconds }
import ./rejection { Rejection }
import ./units { Cents, Data, Name, Progress, Time, Work }

// A worker that hasn't been heard from for this many seconds is taken to have vanished. A `grace`
// adds to that, for the seconds that the server may have kept it waiting.
pub const silence_limit = 60

// A job is paused once it has this many failures.
const max_failures = 3

// What the owner asked for, which never changes.
pub data Order { work: Work, deadline: Time }

pub data Checkpoint { done: Progress = 0, data: Data = "-" }

// One worker's turn at all the work that a job has left.
pub data Assignment {
  ticket: Name,  // Only its worker knows this, and it's never used again.
  worker: Name,
  offer: Offer,
  started: Time,
  allowed: Seconds,
  billed: Seconds = 0,   // from the start until the worker was last heard from
  expected_finish: Int,  // going by the latest checkpoint
  added: Seconds = 0,    // how much of what's allowed came from extensions
} where billed <= allowed and added <= allowed - added

pub fn Assignment.first_allowed(self) -> Int { @allowed - @added }
pub fn Assignment.ends(self) -> Int { @started + @allowed }
pub fn Assignment.charge(self) -> Int { @offer.charge(@billed) }
pub fn Assignment.max_charge(self) -> Int { @offer.charge(@allowed) }

// What it would charge on top of its charge so far, if its worker carried on until `time`.
pub fn Assignment.extra_charge_until(self, time: Time) -> Int {
  // It comes out of what's held, and covers any report that could come by then.
  claim 0 <= result <= @max_charge() - @charge()
  claim every seconds in 0..=@allowed {
    if @started + seconds <= time { @offer.charge(seconds) <= @charge() + result }
  }

  @offer.charge((time - @started).clamp(@billed, @allowed)) - @charge()
}

pub fn Assignment.has_lapsed(self, now: Time, grace: Size) -> Bool {
  // It lasts for the time that's allowed, and through a minute of silence, but no longer.
  claim result == (now - @started > min(@allowed, @billed + 60 + grace))

  now > @ends() or now > @started + @billed + silence_limit + grace
}

// Whether its time ran out while its worker was still there.
pub fn Assignment.has_overrun(self, now: Time) -> Bool {
  spec until = @started + @allowed
  spec last_report = @started + @billed

  claim result == (now > until and last_report >= until - 60)

  // A worker that had vanished by then never counts against the job.
  claim if result { until <= last_report + silence_limit and @has_lapsed(now, 0) }

  now > @ends() and @allowed - @billed <= silence_limit
}

// The assignments that have failed since the job last saved more work, or was resumed.
pub data Failures { count: Int, latest_reason: Name } where 1 <= count <= max_failures

pub type Status = waiting | running(Assignment) | finished(at: Time) | canceled | paused

fn Status.held(self) -> Int {
  if self is :running(assignment) { assignment.max_charge() - assignment.charge() } else { 0 }
}

pub type Job {
  pub readonly order: Order,
  pub readonly checkpoint: Checkpoint = Checkpoint {},
  pub readonly status: Status = :waiting,
  pub readonly spent_on_cheap: Cents = 0,
  pub readonly spent_on_reliable: Cents = 0,
  pub readonly failures: Failures? = none,
  pub readonly cap: Cents? = none,  // the most that it may ever spend
}
  // A job is finished exactly when all of its work is in a checkpoint.
  claim @checkpoint.done <= @order.work
  claim (@status is :finished(_)) == (@checkpoint.done == @order.work)

  // **Caps.** Even if its assignment charges its maximum, the job doesn't pass its cap.
  claim if @cap is some(cap) { @spent_on_cheap + @spent_on_reliable + @status.held() <= cap }

pub Job is store.Row

pub fn Job.new(order: Order) -> Job { Job { order } }

pub fn Job.is_open(self) -> Bool { @status is :waiting | :running(_) | :paused }

// Only these jobs are planned for.
pub fn Job.is_active(self) -> Bool { @status is :waiting | :running(_) }

pub fn Job.work_left(self) -> Progress { @order.work - @checkpoint.done }

pub fn Job.assignment(self) -> read Assignment? {
  if @status is :running(assignment) { assignment } else { none }
}

pub fn Job.spent(self) -> Int { @spent_on_cheap + @spent_on_reliable }

pub fn Job.failure_count(self) -> Int { @failures?.count else 0 }

// What the job's assignment may still charge.
pub fn Job.held(self) -> Int { @status.held() }

// If another worker has the job, this takes it away from that worker.
pub fn Job.assign(edit self, ticket: Name, worker: Name, offer: Offer, now: Time) {
  require @is_active()

  // **Resuming.** The worker starts from the latest checkpoint, and is charged only for the rest.
  claim @checkpoint == old @checkpoint and @spent() == old @spent()
  claim if succeeds { @held() == offer.max_charge(@work_left()) }

  // It's only refused if it could pass the cap.
  claim fails == (@cap is some(cap) and @spent() + offer.max_charge(@work_left()) > cap)

  // Its time starts now, on the terms that the worker offered.
  claim if succeeds {
    @status is :running(given)
      and (given.ticket, given.worker, given.offer) == (ticket, worker, offer)
      and (given.started, given.billed) == (now, 0)
      and given.allowed == offer.time_allowed(@work_left())
      and given.first_allowed() == given.allowed
  }

  if @cap is some(cap) and @spent() + offer.max_charge(@work_left()) > cap { fail Rejection.budget }
  @status = :running(Assignment {
    ticket,
    worker,
    offer,
    started: now,
    allowed: offer.time_allowed(@work_left()),
    expected_finish: now + offer.time_needed(@work_left()),
  })
}

// Puts a running job back in the queue. Its worker's time since it was last heard from is free.
pub fn Job.interrupt(edit self) {
  claim @checkpoint == old @checkpoint and @spent() == old @spent() and @held() == 0

  if @status is :running(_) { @status = :waiting }
}

// Ends the assignment as an interruption does, but counts it against the job.
pub fn Job.record_failure(edit self, reason: Name) {
  require @status is :running(_)

  // **Failures.** The third pauses the job, and no earlier one does.
  claim @failure_count() == old @failure_count() + 1 and @failures?.latest_reason == reason
  claim @status == if @failure_count() == 3 { :paused } else { :waiting }

  count = @failure_count() + 1
  @failures = Failures { count, latest_reason: reason }
  @status = if count < max_failures { :waiting } else { :paused }
}

// The job keeps its checkpoint and its spending. Canceling it again does nothing.
pub fn Job.cancel(edit self) {
  claim succeeds == (old @status is not :finished(_))
  claim @checkpoint == old @checkpoint and @spent() == old @spent() and @held() == 0

  if @status is :finished(_) { fail Rejection.finished }
  @status = :canceled
}

// This ends any assignment. The job keeps its checkpoint and its spending.
pub fn Job.pause(edit self) {
  if not @is_open() { fail Rejection.finished }
  @status = :paused
}

pub fn Job.resume(edit self) {
  if not @is_open() { fail Rejection.finished }
  if @status is not :paused { return }
  @status = :waiting
  @failures = none
}

pub fn Job.set_cap(edit self, cap: Cents?) {
  spec is_too_low = cap is some(cents) and cents < old @spent() + old @held()

  claim succeeds == (old @is_open() and not is_too_low)
  claim @cap == if succeeds { cap } else { old @cap }

  if not @is_open() { fail Rejection.finished }
  if cap is some(cents) and cents < @spent() + @held() { fail Rejection.budget }
  @cap = cap
}

pub spec fn Job.is_third_failure_since(self, earlier: Job) -> Bool {
  earlier.status is :running(_) and earlier.failure_count() == 2 and @failure_count() == 3
}

pub spec fn Job.is_held_by(self, ticket: Name, now: Time, grace: Size) -> Bool {
  @status is :running(assignment)
    and assignment.ticket == ticket
    and not assignment.has_lapsed(now, grace)
}

pub spec fn Job.is_newly_assigned(self, ticket: Name, now: Time) -> Bool {
  @status is :running(given)
    and (given.ticket, given.started) == (ticket, now)
    and given.allowed == given.offer.time_allowed(@work_left())
    and given.first_allowed() == given.allowed
}

// If the job is running, it already was, with the same ticket, start and time allowed.
pub spec fn Job.has_no_more_time_than(self, earlier: Job?) -> Bool {
  :running(later) = @status else return true
  earlier?.status is some(:running(was))
    and (later.ticket, later.started, later.allowed, later.added)
      == (was.ticket, was.started, was.allowed, was.added)
}

// Since `earlier`, the job has been charged for its assignment's time up to `now`, to the tier of
// its machine, and for nothing else. Time that was billed before the clock was set back stays
// billed.
pub spec fn Job.is_billed_until(self, now: Time, earlier: Job) -> Bool {
  :running(assignment) = earlier.status else return false
  seconds = max(now - assignment.started, assignment.billed)
  cents = (assignment.offer.price * seconds + 3_599) / 3_600 - assignment.charge()
  on_cheap = if assignment.offer.tier is :cheap { cents } else { 0 }
  @spent_on_cheap == earlier.spent_on_cheap + on_cheap
    and @spent_on_reliable == earlier.spent_on_reliable + cents - on_cheap
    and if @status is :running(later) {
      later.billed == seconds
        and (later.ticket, later.worker, later.offer, later.started, later.first_allowed())
          == (
            assignment.ticket,
            assignment.worker,
            assignment.offer,
            assignment.started,
            assignment.first_allowed(),
          )
    }
}

// Notes that the worker is still there, and charges for its time so far. Returns its assignment.
pub fn Job.hear_from(edit self, ticket: Name, now: Time, grace: Size) -> Assignment {
  claim succeeds == (old self).is_held_by(ticket, now, grace)
  claim if fails { self == old self }

  // **Charges.** A charge comes out of what was held for it, and so can't pass the maximum.
  claim @spent() + @held() == old @spent() + old @held()
  claim @spent() >= old @spent() and @held() >= 0

  // **Billing.** It's charged up to now, and its assignment goes on.
  claim if succeeds {
    @is_billed_until(now, old self) and @status == :running(result)
  }

  claim @has_no_more_time_than(old self)

  :running(earlier) = @status else fail Rejection.ended
  if earlier.ticket != ticket or earlier.has_lapsed(now, grace) { fail Rejection.ended }

  // If the clock has been set back, the time that was already billed stays billed.
  assignment = Assignment { ..earlier, billed: max(earlier.billed, now - earlier.started) }
  extra = assignment.charge() - earlier.charge()
  match assignment.offer.tier {
    :cheap => @spent_on_cheap += extra
    :reliable => @spent_on_reliable += extra
  }

  @status = :running(assignment)
  assignment
}

// When the assignment would end if it were extended to `until`, holding at most `funds` more.
pub fn Job.extended_end(self, until: Time, funds: Size) -> Int {
  assignment = @assignment() else panic("the job is running")
  room = if @cap is some(cap) { min(funds, cap - @spent() - @held()) } else { funds }
  wanted = (until - assignment.started).clamp(assignment.allowed, 2 * assignment.first_allowed())
  assignment.started + assignment.offer.time_paid_for(wanted, assignment.max_charge() + room)
}

// It has the same assignment, which ends no sooner than it did, and no later than it had to for
// `until`.
pub spec fn Job.is_extended_since(self, earlier: Job, until: Time) -> Bool {
  :running(was) = earlier.status else return false
  :running(later) = @status else return false
  (later.ticket, later.worker, later.offer, later.started)
      == (was.ticket, was.worker, was.offer, was.started)
    and later.first_allowed() == was.first_allowed()
    and was.ends() <= later.ends() <= max(was.ends(), until)
    and later.allowed <= 2 * was.first_allowed()
}

pub spec fn Job.differs_only_in_time_from(self, earlier: Job) -> Bool {
  :running(was) = earlier.status else return false
  :running(later) = @status else return false
  (later.billed, later.expected_finish) == (was.billed, was.expected_finish)
    and (@order, @checkpoint) == (earlier.order, earlier.checkpoint)
    and (@failures, @cap) == (earlier.failures, earlier.cap)
    and (@spent_on_cheap, @spent_on_reliable) == (earlier.spent_on_cheap, earlier.spent_on_reliable)
}

// Gives the worker as much of the time up to `until` as the rules and the `funds` allow.
pub fn Job.extend(edit self, ticket: Name, until: Time, funds: Size, now: Time, grace: Size) {
  claim succeeds == (old self).is_held_by(ticket, now, grace)
  claim if fails { self == old self }

  claim if succeeds { @differs_only_in_time_from(old self) }
  claim if succeeds {
    @is_extended_since(old self, until) and @held() <= old @held() + funds
  }

  // **Extending.** It only gets less than it asked for if it has twice its first time, or another
  // second would pass the funds or the cap.
  claim if succeeds and @status is :running(later) and later.ends() < until {
    more = (later.offer.price * (later.allowed + 1) + 3_599) / 3_600 - later.max_charge()
    later.allowed == 2 * later.first_allowed()
      or @held() + more > old @held() + funds
      or (@cap is some(cap) and @spent() + @held() + more > cap)
  }

  :running(earlier) = @status else fail Rejection.ended
  if earlier.ticket != ticket or earlier.has_lapsed(now, grace) { fail Rejection.ended }

  more = @extended_end(until, funds) - earlier.ends()
  @status =
    :running(Assignment { ..earlier, allowed: earlier.allowed + more, added: earlier.added + more })
}

// Repeating the latest checkpoint is accepted, so a worker can retry after a lost reply.
pub fn Job.save_checkpoint(
  edit self,
  ticket: Name,
  checkpoint: Checkpoint,
  now: Time,
  grace: Size,
) {
  // **Checkpoints.** Only the job's worker can save one, and it can always save further progress.
  spec is_further = old @checkpoint.done < checkpoint.done <= old @order.work

  claim succeeds
    == ((old self).is_held_by(ticket, now, grace) and (is_further or checkpoint == old @checkpoint))
  claim @checkpoint == if succeeds { checkpoint } else { old @checkpoint }
  claim @spent() + @held() <= old @spent() + old @held()
  claim if succeeds { @is_billed_until(now, old self) }
  claim @has_no_more_time_than(old self)

  // Only further progress clears the failures.
  claim @failures == if succeeds and is_further { none } else { old @failures }

  // **Projecting.** The finish leaves time for the rest at the stated speed, and no more than a
  // startup besides. It's only put off as far as that time needs.
  claim if succeeds
      and is_further
      and (old @status) is :running(earlier)
      and @status is :running(later) {
    speed = later.offer.speed
    surplus = (later.expected_finish - now) * speed - @work_left() * 3_600
    0 <= surplus < 6 * speed
      and (later.expected_finish <= earlier.expected_finish or surplus < speed)
  }

  assignment = @hear_from(ticket, now, grace)
  if checkpoint == @checkpoint { return }
  if checkpoint.done <= @checkpoint.done { fail Rejection.stale }
  if checkpoint.done > @order.work { fail Rejection.over }

  // The assignment keeps what it hasn't used of its time for starting up, and gets no more.
  left = @order.work - checkpoint.done
  latest = now + assignment.offer.time_needed(left)
  expected_finish = assignment.expected_finish.clamp(latest - offers.startup_seconds, latest)
  @status = if left == 0 {
    :finished(now)
  } else {
    :running(Assignment { ..assignment, expected_finish })
  }

  @checkpoint = checkpoint
  @failures = none
}
