// Finds the jobs that RENT counts a new cheap machine for, because the budget can't pay for their
// moves. Such a machine mustn't have the money for another job's move, even one that's due later.
// So this shares out the budget in the plan's order, before the advice books anything by deadline.
import ./needs { can_finish, cost_of_move, is_urgent }
import ./offers { Offer, Quotes }
import ./schedule { Task }
import ./state { State }
import ./units { Name, Time }

// A job whose move can't be made, and that a machine at the cheap quote would finish in time.
data Stranded {
  name: Name,
  cost: Size,  // of that machine
  funds: Int,  // what the jobs ahead of it and every move leave, for it and the stranded ones ahead
}

pub fn choose(state: State, tasks: [Task], now: Time) -> Set<Name> {
  cheap_quote = state.quotes.cheap else return Set()
  var chosen = Set<Name>(), spent_on_chosen = 0
  for job in stranded_jobs(state, tasks, cheap_quote, now) {
    if spent_on_chosen + job.cost > job.funds { continue }
    spent_on_chosen += job.cost
    chosen.add(job.name)
  }

  chosen
}

// Pays for the moves, and for the cheap machines of the jobs that needn't move. The jobs with
// stored places come first, and then the rest by deadline.
fn stranded_jobs(state: State, tasks: [Task], cheap_quote: Offer, now: Time) -> List<Stranded> {
  lanes = state.workers.all().values().map(worker => worker.offer)
  var left = state.budget.remaining(), left_after_last_move = left, stranded = List<Stranded>()
  for task in tasks.sorted_by(task => task.stored_lane is none) {
    if task.is_on(:reliable) { continue }
    target = task.stored_lane.map(lane => lanes[lane]) else state.quotes.reliable
    needs_move = needs_move_money(task, state.quotes, now)
    if needs_move
        and target is some(offer)
        and can_finish(task, offer, now)
        and task.cost_on(offer) <= left {
      // This adds the job's cheap charges until it moves, and so can leave less than nothing.
      left -= cost_of_move(state, task, offer)
      left_after_last_move = left
    } else if can_finish(task, cheap_quote, now) and not task.is_on_course() {
      cost = task.cost_on(cheap_quote)
      if needs_move {
        stranded.push(Stranded { name: task.name, cost, funds: left })
      } else if cost <= left {
        left -= cost
      }
    }
  }

  // The moves behind a stranded job come before it too.
  for edit job in stranded { job.funds = max(min(job.funds, left_after_last_move), 0) }
  stranded
}

// Whether the advice is for the job to move, either soon or because it can't be in time otherwise.
fn needs_move_money(task: Task, quotes: Quotes, now: Time) -> Bool {
  if quotes.reliable is some(offer) and is_urgent(task, offer, now) { return true }
  if task.running is not none {
    return not task.is_on_course() and quotes.reliable is not none
  }

  not (quotes.cheap is some(offer) and can_finish(task, offer, now))
}
