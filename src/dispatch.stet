// Decides which job a worker should have.
import ./harm {
  FundsUntilMove, charge_until_move, funds_for_late_jobs, funds_until_move, late_job_harms,
  plan_if_assigned,
}
import ./offers { Offer }
import ./places
import ./plan { Entry, Plan }
import ./schedule { Slot, Task }
import ./state { State }
import ./units { Name, Time }

// The worker has called in, and has no job. The one that's returned may be on a cheap machine now,
// and is then to be taken from it.
pub fn next_job(current: Plan, worker: Name, offer: Offer, now: Time) -> Entry? {
  // **Staying cheap.** A reliable worker only gets a job whose move time has come, or a late one.
  claim if offer.tier is :reliable and result is some(entry) {
    entry.flag() is :late or (entry.move_at is some(move_at) and move_at <= now)
  }

  // **Moving.** Once any job in its line is due, it gets the first job in that line.
  claim every due in current.entries {
    if offer.tier is :reliable
        and due.place is some(place)
        and place.move_at <= now
        and current.workers.find(worker) == place.lane {
      result is not none
        and result == current.entries.first_where(it => it.place?.lane == place.lane)
    }
  }

  // **Places.** If a late job takes any money, what's left still pays for the move of every job
  // that has a place.
  claim if result is some(entry) and entry.flag() is :late {
    harm.leaves_money_for_places(current, entry.task.cost_on(offer))
  }

  // **Caps.** A job that must move can spend all that it might on a cheap machine, and still move.
  claim if offer.tier is :cheap and result is some(entry) and entry.outlook is :reliable(_) {
    leaves_room_to_move(current, entry, offer, now)
  }

  lane = current.workers.find(worker) else panic("the worker has called in")
  match offer.tier {
    :cheap => for_cheap(current, lane, offer, now)
    :reliable => for_reliable(current, lane, offer, now)
  }
}

// Whether the job that was chosen is late, and would leave another without the money for its place.
pub fn would_cost_a_place(
  state: State,
  current: Plan,
  name: Name,
  ticket: Name,
  worker: Name,
  now: Time,
) -> Bool {
  chosen = current.entry(name)
  offer = state.worker(worker).offer
  if chosen.flag() is not :late or chosen.task.cost_on(offer) == 0 { return false }
  if current.entries.all(entry => entry.place is none) { return false }

  late_job_harms(current, plan_if_assigned(state, name, ticket, worker, now), now)
}

// Whether a running job's worker would be better used on another job. This is asked just after a
// checkpoint, when stopping loses no work. All that it may change is the stored lines.
pub fn should_make_way(edit state: State, name: Name, now: Time) -> Bool {
  claim identical(state.jobs, old state.jobs) and state.budget == old state.budget

  job = state.job(name)
  assignment = job.assignment() else panic("the job is running")
  is_too_slow = assignment.expected_finish > job.order.deadline
  if assignment.offer.tier is :reliable and not is_too_slow { return false }

  var stopped = copy state

  // allow(lost-edit): this only tries the stop out.
  stopped.interrupt(name)

  // In a full queue most stops would displace some job, and it's too slow to look further each
  // time.
  var trial = places.draft_plan(stopped, now, assignment.worker)

  // The cap limits where the job could start again, but it needn't start again to keep its worker.
  trial.lift_cap(name)
  next = next_job(trial, assignment.worker, assignment.offer, now) else return false

  // A job that has to move anyway may be keeping its worker only because the trial has places for
  // the jobs that it delays. So those lines are the ones to keep.
  if next.task.name == name and next.outlook is :reliable(_) {
    places.store_if_safe(edit state, trial, now)
  }

  if next.task.name == name or next.outlook is :late(_) { return false }

  // A job that's on course only stops for one that's ahead of it, and if it can still finish in
  // time on a cheap machine.
  is_ahead = (next.task.deadline, next.task.name) < (job.order.deadline, name)
  is_too_slow or (is_ahead and trial.entry(name).outlook is :cheap(_))
}

fn for_reliable(current: Plan, lane: Size, offer: Offer, now: Time) -> Entry? {
  head = current.head_of_line(lane)
  line_starts = head?.place?.move_at
  if line_starts is some(move_at) and move_at <= now { return head }

  funds = funds_for_late_jobs(current, now)
  heads = current.heads_of_lines()
  current.late_entries(funds).first_where(entry => {
    finish = now + offer.time_needed(entry.task.work_left)
    is_in_the_way = line_starts is some(move_at) and finish > move_at
    entry.outlook is :late(some(slot))
      and (slot.lane == lane or beats_waiting(current, heads, entry.task, slot, finish))
      and not is_in_the_way
      and entry.task.cost_on(offer) <= funds
      and entry.task.cap_allows(offer)
  })
}

// A late job can't have its slot while that machine's line is in the way. This is whether it would
// do better to `finish` on another machine than to wait for the first job in that line.
fn beats_waiting(
  current: Plan,
  heads: Map<Size, Entry>,
  task: Task,
  slot: Slot,
  finish: Int,
) -> Bool {
  if task.running is some(running) and (running.tier is :reliable or running.finish <= finish) {
    return false
  }

  head = heads.get(slot.lane) else return false
  starts = head.move_at else panic("a job with a place has a move time")
  ends = head.finish() else panic("a job with a place is in time")
  slot.finish > starts
    and finish < ends + current.present.lanes[slot.lane].offer.time_needed(task.work_left)
}

// A job that no cheap machine can finish in time still runs on one until it has to move, since that
// leaves less to pay for. But it only delays other jobs to do so if they all have a place, and
// none is crowded out.
fn for_cheap(current: Plan, lane: Size, offer: Offer, now: Time) -> Entry? {
  funds = funds_until_move(current, now)
  is_safe =
    current.entries.all(entry => entry.flag() is not :exposed) and not current.crowds_out_a_job()
  on_time = current.entries.first_where(entry => match entry.outlook {
    :cheap(slot) => slot.lane == lane
    :reliable(_) => is_safe and can_run_until_move(current, entry, offer, funds, now)
    :late(_) => false
  })

  on_time
    else current.entries.first_where(
      it => it.outlook is :reliable(_) and can_run_until_move(current, it, offer, funds, now)
    )
    else late_for_cheap(current, lane, offer, now)
}

fn late_for_cheap(current: Plan, lane: Size, offer: Offer, now: Time) -> Entry? {
  funds = funds_for_late_jobs(current, now)
  late = current.late_entries(funds)
  unbooked = funds - late.sum(it => it.outlook.cost())
  late.first_where(it => {
    (is_late_on(it, lane) or can_borrow(it, offer, unbooked)) and it.task.cost_on(offer) <= funds
  })
}

fn is_late_on(entry: Entry, lane: Size) -> Bool {
  entry.outlook is :late(some(slot)) and slot.lane == lane
}

// Whether a waiting job can use a machine that it isn't booked on, with no other job's money.
fn can_borrow(entry: Entry, offer: Offer, unbooked: Int) -> Bool {
  entry.task.running is none
    and entry.task.cost_on(offer) <= entry.outlook.cost() + unbooked
    and entry.task.cap_allows(offer)
}

// What a job spends on a cheap machine is gone even if it saves no checkpoint there, so that
// mustn't be the money for its move, or the room that its cap has for that.
fn can_run_until_move(
  current: Plan,
  entry: Entry,
  offer: Offer,
  funds: FundsUntilMove,
  now: Time,
) -> Bool {
  can_borrow(entry, offer, funds.to_hold)
    and charge_until_move(current, entry, offer, now) <= funds.to_spend
    and cap_covers_both(current, entry, offer, now)
}

fn cap_covers_both(current: Plan, entry: Entry, offer: Offer, now: Time) -> Bool {
  allowance = entry.task.allowance else return true
  place = entry.place else panic("a job that must move has a place")
  move_charge = current.present.lanes[place.lane].offer.max_charge(entry.task.work_left)
  charge_until_move(current, entry, offer, now) + move_charge <= allowance
}

// ## Terms for the claims

spec fn leaves_room_to_move(current: Plan, entry: Entry, cheap: Offer, now: Time) -> Bool {
  allowance = entry.task.allowance else return true
  place = entry.place else return false
  reliable = current.present.lanes[place.lane].offer
  work = entry.task.work_left
  seconds = min(entry.task.deadline - reliable.time_needed(work) - now, cheap.time_allowed(work))
  cheap.price * seconds <= (allowance - reliable.max_charge(work)) * 3_600
}
