// Says whether giving a worker a job, or more time, would harm another job. There are two tests.
// What it needs has to fit in the money that the other jobs leave. But the plan is greedy, and the
// next one can share out what's left differently, so a trial plan is compared with the current one.
import ./moves
import ./offers { Offer }
import ./places
import ./plan { Entry, Plan }
import ./state { State }
import ./units { Name, Time }

// ## The money that the other jobs leave

// A job may need money for its slot, which is where it's projected to finish, for the move to its
// place, and for what its cheap machine charges until that move. Each sum below leaves a different
// part of that. A move can use what's held for a cheap machine, so no job needs both of the first
// two.
fn funds_after(current: Plan, need_of: fn(Entry) -> Int) -> Size {
  max(current.present.funds - current.entries.sum(entry => need_of(entry)), 0)
}

// For a job that runs on a cheap machine until it must move. What it may hold leaves every job's
// slot, even a late one's. What it may spend leaves each job that's in time its slot and its
// charges.
pub data FundsUntilMove { to_hold: Size, to_spend: Size }

pub fn funds_until_move(current: Plan, now: Time) -> FundsUntilMove {
  FundsUntilMove {
    to_hold: funds_after(current, entry => entry.outlook.cost()),
    to_spend: funds_after(current, entry => {
      cost_in_time(entry) + running_charge(current, entry, now)
    }),
  }
}

// This leaves each job that's in time its slot or its place, and its charges until it moves.
pub fn funds_for_late_jobs(current: Plan, now: Time) -> Size {
  claim result >= 0 and leaves_money_for_places(current, result)

  funds_after(current, entry => {
    max(cost_in_time(entry), place_cost(current, entry)) + running_charge(current, entry, now)
  })
}

// This leaves the same, except that what a job holds counts toward those charges as well.
pub fn funds_for_takeover(current: Plan, now: Time) -> Size {
  claim leaves_money_for_places(current, result)

  funds_after(current, entry => {
    place = entry.place else return cost_in_time(entry)
    charge = current.present.lanes[place.lane].offer.max_charge(entry.task.work_left)
    max(cost_in_time(entry), charge + running_charge(current, entry, now) - entry.task.held)
  })
}

// This is as for a late job, but it only leaves money for the other jobs that have places, and for
// their moves only if they outrank the asker. What the asker holds counts toward its own move.
pub fn funds_for_extension(current: Plan, asker: Entry, now: Time) -> Size {
  funds_after(current, entry => {
    if entry.place is none or entry.task.name == asker.task.name { return 0 }
    for_place = if outranks(entry, asker) { place_cost(current, entry) } else { 0 }
    max(cost_in_time(entry), for_place) + running_charge(current, entry, now)
  })
}

// Whether the job's place comes before an extension. A backup's only does if the asker is late.
pub fn outranks(entry: Entry, asker: Entry) -> Bool {
  entry.place is not none and (entry.outlook is :reliable(_) or asker.flag() is :late)
}

fn cost_in_time(entry: Entry) -> Int {
  if entry.outlook is :late(_) { 0 } else { entry.outlook.cost() }
}

// What a job would need, beyond what it holds, to move to the machine whose line it's in.
pub fn place_cost(current: Plan, entry: Entry) -> Int {
  place = entry.place else return 0
  entry.task.cost_on(current.present.lanes[place.lane].offer)
}

// The most that a cheap machine would charge from now for a job that must move, before it does.
pub fn charge_until_move(current: Plan, entry: Entry, offer: Offer, now: Time) -> Int {
  place = entry.place else panic("a job that must move has a place")
  work = entry.task.work_left
  last_start = entry.task.deadline - current.present.lanes[place.lane].offer.time_needed(work)
  offer.charge(min(last_start - now, offer.time_allowed(work)))
}

// The same for the cheap machine that a job is on, if it must move from one.
pub fn running_charge(current: Plan, entry: Entry, now: Time) -> Int {
  slot = entry.task.running else return 0
  if entry.outlook is not :reliable(_) or slot.tier is :reliable { return 0 }
  charge_until_move(current, entry, current.present.lanes[slot.lane].offer, now)
}

// ## Trial plans

pub fn plan_if_assigned(state: State, name: Name, ticket: Name, worker: Name, now: Time) -> Plan {
  var assigned = copy state

  // allow(lost-edit): this only tries the assignment out.
  assigned.assign(name, ticket, worker, state.worker(worker).offer, now)
  places.make_plan(assigned, now)
}

// A late job does harm if a place is lost for want of money.
pub fn late_job_harms(current: Plan, trial: Plan, now: Time) -> Bool {
  funds = funds_for_late_jobs(trial, now)
  harms_any(current, trial, (earlier, later) => {
    later.place is none and place_cost(current, earlier) > funds
  })
}

// A takeover does harm if it makes any job late, or sets back any place.
pub fn takeover_harms(current: Plan, trial: Plan) -> Bool {
  harms_any(current, trial, (earlier, later) => {
    is_made_late(earlier, later) or is_set_back(earlier, later)
  })
}

// An extension does harm if it makes a job with a place late, or sets back one that outranks it.
pub fn extension_harms(current: Plan, trial: Plan, asker: Entry) -> Bool {
  harms_any(current, trial, (earlier, later) => {
    (earlier.place is not none and is_made_late(earlier, later))
      or (outranks(earlier, asker) and is_set_back(earlier, later))
  })
}

// Both plans have the same jobs, in the same order.
fn harms_any(current: Plan, trial: Plan, is_harmed: fn(Entry, Entry) -> Bool) -> Bool {
  for at, entry in current.entries {
    if is_harmed(entry, trial.entries[at]) { return true }
  }

  false
}

fn is_made_late(earlier: Entry, later: Entry) -> Bool {
  earlier.flag() is not :late and later.flag() is :late
}

// Whether the job has lost its place, or some of what it had of the margin.
fn is_set_back(earlier: Entry, later: Entry) -> Bool {
  place = earlier.place else return false
  finish = later.place?.finish else return true
  finish > max(place.finish, later.task.deadline - moves.margin)
}

// ## Terms for the claims

pub spec fn leaves_money_for_places(current: Plan, cost: Int) -> Bool {
  cost == 0 or current.present.funds - cost >= current.entries.sum(it => move_cost(current, it))
}

spec fn move_cost(current: Plan, entry: Entry) -> Int {
  place = entry.place else return 0
  max(current.present.lanes[place.lane].offer.max_charge(entry.task.work_left) - entry.task.held, 0)
}
