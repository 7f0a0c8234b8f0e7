// Says what kind of machine RENT has in mind for each job, going by the latest quotes, and how much
// money that takes.
import ./moves
import ./offers { Offer, Quotes }
import ./schedule { Task }
import ./state { State }
import ./units { Time }

// A reliable machine is recommended this many seconds before it's needed, to leave time to rent it.
pub const lead_time = 600

pub type Need =
  | move_soon(Offer)   // It's urgent.
  | stay_cheap(Offer)  // It can start or stay on a cheap machine, even if it has to move later.
  | move_later(Offer)  // It can't use the cheap quote. It will need the money, but no machine yet.
  | run_late(Offer)    // No machine at a quote would save it.
  | nothing            // It's on a reliable machine, or there's no quote that it can use.

pub fn need_of(task: Task, quotes: Quotes, now: Time) -> Need {
  if task.is_on(:reliable) { return :nothing }
  rescue = rescue_for(task, quotes, now)
  if rescue is some(offer) and is_urgent(task, offer, now) { return :move_soon(offer) }

  cheap = usable_by(task, quotes.cheap)
  if cheap is some(offer) and (rescue is not none or can_finish(task, offer, now)) {
    return :stay_cheap(offer)
  }

  if rescue is some(offer) { return :move_later(offer) }
  offer = cheap else usable_by(task, quotes.reliable) else return :nothing
  :run_late(offer)
}

// Returns the quote, unless the job would need a new machine there and its cap rules that out.
fn usable_by(task: Task, quote: Offer?) -> Offer? {
  offer = try quote
  if task.is_on(offer.tier) or task.cap_allows(offer) { offer } else { none }
}

// Returns the reliable quote, if a machine on those terms could still save the job.
pub fn rescue_for(task: Task, quotes: Quotes, now: Time) -> Offer? {
  offer = try quotes.reliable
  if can_finish(task, offer, now) { offer } else { none }
}

// Whether a job that has yet to move will soon need a machine at the reliable quote to itself.
pub fn is_urgent(task: Task, quote: Offer, now: Time) -> Bool {
  not task.is_on(:reliable)
    and can_finish(task, quote, now)
    and spare_time(task, quote, now) <= lead_time
}

pub fn can_finish(task: Task, offer: Offer, now: Time) -> Bool {
  (task.is_on(offer.tier) and task.is_on_course())
    or (now + offer.time_needed(task.work_left) <= task.deadline and task.cap_allows(offer))
}

// How long a job can wait for a machine of its own, and still have the margin to spare.
pub fn spare_time(task: Task, offer: Offer, now: Time) -> Int {
  task.deadline - moves.margin - offer.time_needed(task.work_left) - now
}

// ## Money

// What the job needs beyond what it holds. That's nothing if it's on such a machine already.
pub fn Need.cost(self, task: Task) -> Size {
  match self {
    :move_soon(offer) | :stay_cheap(offer) | :move_later(offer) | :run_late(offer) => if task.is_on(
      offer.tier
    ) {
      0
    } else {
      task.cost_on(offer)
    }
    :nothing => 0
  }
}

// How much more it would take to meet every need, and to make the certain moves however far off.
pub fn shortfall(state: State, tasks: [Task], job_needs: [Need], now: Time) -> i128 {
  var wanted: i128 = 0
  for at, task in tasks {
    invariant wanted >= tasks[..at].sum(it => cost_of_certain_move(state, it, now))

    wanted += max(job_needs[at].cost(task), cost_of_certain_move(state, task, now))
  }

  max(wanted - state.budget.remaining(), 0)
}

// A move is certain if a machine at the reliable quote could save the job, and neither its own
// machine nor one at the cheap quote could. For any other job, this is 0.
pub fn cost_of_certain_move(state: State, task: Task, now: Time) -> Int {
  rescue = rescue_for(task, state.quotes, now) else return 0
  if task.running is some(slot) and (slot.tier is :reliable or task.is_in_time(slot)) { return 0 }
  if state.quotes.cheap is some(offer) and can_finish(task, offer, now) { return 0 }
  cost_of_move(state, task, rescue)
}

// What a job needs beyond what it holds, if its cheap machine charges up to the last second and
// saves nothing.
pub fn cost_of_move(state: State, task: Task, rescue: Offer) -> Int {
  last_start = task.deadline - rescue.time_needed(task.work_left)
  job = state.jobs.get(task.name) else panic("every task is a stored job")
  until_then = job.assignment()?.extra_charge_until(last_start) else 0
  max(rescue.max_charge(task.work_left) + until_then - task.held, 0)
}
