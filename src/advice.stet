// Recommends how many machines to have, counting those that are already here. It goes by the latest
// quotes, and supposes that the advice will be followed, and asked for again every few minutes.
import ./fallbacks
import ./needs {
  Need, can_finish, cost_of_certain_move, is_urgent, lead_time, need_of, rescue_for, spare_time,
}
import ./offers { Offer, Tier }
import ./plan
import ./pressing
import ./schedule { Task }
import ./state { State }
import ./units { Time }

// A count is none if there's no quote for that kind of machine, but busy cheap ones always count.
pub data Advice {
  cheap: Size?,
  reliable: Size?,
  standby: Size?,   // how many reliable machines it would take if the cheap ones all vanished
  shortfall: i128,  // how much more it would take to assign every job and make the certain moves
}

// Some work for one machine. Its times are in seconds from now.
data Booking { latest_start: Size, seconds: Int }

pub fn recommend(state: State, now: Time) -> Advice {
  // **Short.** What's left and what's short cover all of the certain moves.
  spec open = plan.open_tasks(state, state.workers.all().keys(), now)

  claim state.budget.remaining() + result.shortfall
    >= open.sum(it => cost_of_certain_move(state, it, now))

  // **Busy machines.** No cheap machine that has a job is given back.
  claim (result.cheap else 0) >= open.count(it => it.is_on(:cheap))

  tasks = plan.open_tasks(state, state.workers.all().keys(), now)
  quotes = state.quotes
  busy = tasks.count(task => task.is_on(:cheap))
  job_needs = tasks.map(task => need_of(task, quotes, now))
  bookings = book_machines(state, tasks, job_needs, now)
  Advice {
    cheap: if quotes.cheap is none and busy == 0 {
      none
    } else {
      fewest_machines(bookings.cheap, busy)
    },
    reliable: quotes.reliable.map(offer => {
      least = fewest_machines(bookings.reliable)
      if not tasks.any(task => is_urgent(task, offer, now)) { return least }
      pressing.machines_needed(state, offer, least, now)
    }),
    standby: quotes.reliable.map(offer => standby(tasks, offer, now)),
    shortfall: needs.shortfall(state, tasks, job_needs, now),
  }
}

data Bookings { cheap: List<Booking>, reliable: List<Booking> }

// The jobs are paid for by deadline, and one that the money doesn't cover gets no machine.
fn book_machines(state: State, tasks: [Task], job_needs: [Need], now: Time) -> Bookings {
  quotes = state.quotes
  falling_back = fallbacks.choose(state, tasks, now)
  var cheap = busy_machines(tasks, :cheap, now), reliable = busy_machines(tasks, :reliable, now)
  var purse = Purse { funds: state.budget.remaining() }
  for at, need in job_needs {
    task = tasks[at]
    match need {
      :move_soon(offer) => {
        if purse.spend(need.cost(task)) { reliable.push(reliable_booking(task, offer, now)) }
      }
      :stay_cheap(offer) => {
        if task.running is none and purse.spend(need.cost(task)) {
          cheap.push(cheap_booking(task, offer, rescue_for(task, quotes, now), now))
        }
      }
      :move_later(_) => _ = purse.spend(need.cost(task))
      :run_late(_) | :nothing => {}
    }

    // Its money has been found already, so it gets its machine whatever this purse has left.
    if falling_back.has(task.name) and quotes.cheap is some(offer) {
      _ = purse.spend(task.cost_on(offer))
      cheap.push(cheap_booking(task, offer, none, now))
    }
  }

  // More machines wouldn't save the late jobs, so they only need one, whenever it's free.
  for at, need in job_needs {
    :run_late(offer) = need else continue
    task = tasks[at]
    edit bookings = if offer.tier is :cheap { cheap } else { reliable }
    if purse.spend(need.cost(task)) and bookings.is_empty() {
      bookings.push(Booking { latest_start: 0, seconds: offer.time_needed(task.work_left) })
    }
  }

  Bookings { cheap, reliable }
}

data Purse { funds: Int }

// Returns false, and spends nothing, if the funds don't cover the cost.
fn Purse.spend(edit self, cost: Size) -> Bool {
  if cost > @funds { return false }
  @funds -= cost
  true
}

fn reliable_booking(task: Task, offer: Offer, now: Time) -> Booking {
  Booking {
    latest_start: max(spare_time(task, offer, now), 0),
    seconds: offer.time_needed(task.work_left),
  }
}

// A job has to start soon enough that a reliable machine is never recommended for it. If it's too
// late for that, it gets a cheap machine at once, which does what it can before the move.
fn cheap_booking(task: Task, offer: Offer, rescue: Offer?, now: Time) -> Booking {
  spare = min(spare_time(task, offer, now), spare_time(task, rescue else offer, now))
  Booking {
    latest_start: max(spare - lead_time, 0),
    seconds: min(offer.time_needed(task.work_left), task.deadline - now),
  }
}

// A job may make way at a checkpoint, but there's no knowing when it will next save one.
fn busy_machines(tasks: [Task], tier: Tier, now: Time) -> List<Booking> {
  running = tasks.filter(task => task.is_on(tier))
  running.map(task => Booking { latest_start: 0, seconds: max(task.frees_machine_at() - now, 1) })
}

fn standby(tasks: [Task], offer: Offer, now: Time) -> Size {
  var bookings = busy_machines(tasks, :reliable, now)
  for task in tasks {
    if not task.is_on(:reliable) and can_finish(task, offer, now) {
      bookings.push(reliable_booking(task, offer, now))
    }
  }

  fewest_machines(bookings)
}

// Another machine never makes a booking start later, so this can search by halves.
fn fewest_machines(bookings: [Booking], least: Size = 0) -> Size {
  claim result >= least

  var low = least, high = bookings.size
  while low < high {
    middle = (low + high) / 2
    if is_enough(middle, bookings) { high = middle } else { low = middle + 1 }
  }

  low
}

// As in the plan, each booking in turn goes to the machine that's free first.
fn is_enough(machines: Size, bookings: [Booking]) -> Bool {
  var free_at = Heap.of(List.filled(machines, 0), (a, b) => a < b)
  for booking in bookings {
    start = free_at.pop((a, b) => a < b) else return false
    if start > booking.latest_start { return false }
    free_at.push(start + booking.seconds, (a, b) => a < b)
  }

  true
}
