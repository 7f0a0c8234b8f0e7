// Counts the reliable machines that it takes for no pressing job to be late. A job is pressing if
// it's urgent, and the budget can pay for its move without money that's kept for another. The plan
// gives other jobs reliable time as well, so this goes by the plan.
import ./commands
import ./moves
import ./needs { can_finish, is_urgent }
import ./offers { Offer }
import ./places
import ./plan { Plan }
import ./schedule { Lane, Schedule, Task }
import ./state { State, max_workers_per_tier }
import ./takeovers
import ./units { Name, Time }

// The planning that one count may do, which is about a quarter of a second's worth.
const max_effort = 6_000_000

// Reading a job takes about as long as trying it on 60 machines. Those beyond one tier's worth
// count double, since the largest plans can take a tenth of a second each on a tight budget.
fn effort_to_plan(current: Plan) -> Int {
  machines = current.workers.size
  current.entries.size * (60 + machines + max(machines - max_workers_per_tier, 0))
}

// What it took to try out one more machine, which led from one plan to the next. That's the usual
// two plans, and one more to try each takeover, or to give out a late job.
fn effort_of_arrival(before: Plan, after: Plan, quote: Offer, now: Time) -> Int {
  savable = before.entries.count(entry => takeovers.would_save(entry, quote, now))
  for_takeovers = min(savable, takeovers.max_trials) * effort_to_plan(before) / 2
  has_given_late_job = late_on_reliable(after) > late_on_reliable(before)
  for_late_job = if has_given_late_job { effort_to_plan(after) / 2 } else { 0 }
  effort_to_plan(before) + for_takeovers + for_late_job
}

fn late_on_reliable(current: Plan) -> Int {
  current.entries.count(entry => entry.flag() is :late and entry.task.is_on(:reliable))
}

// `least` is how many there would be if the urgent jobs had the machines to themselves.
pub fn machines_needed(
  state: State,
  quote: Offer,
  least: Int,
  now: Time,
  effort: Int = max_effort,
) -> Int {
  claim result >= least

  current = places.make_plan(state, now)
  needed = rehearse(copy state, copy current, quote, least, now, effort)
  if needed >= current.reliable_count() { return needed }
  fewest_to_keep(current, quote, least, now)
}

// ## Renting more

// Has new machines call in, and returns the count at which the last pressing job was saved, if
// that's over `least`. They come one at a time, since the places that each gives out are then kept.
fn rehearse(
  take state: State,
  take current: Plan,
  quote: Offer,
  least: Int,
  now: Time,
  effort: Int,
) -> Int {
  claim result >= least

  var needed = least, effort_left = effort
  loop {
    count = current.reliable_count()
    wanting = wanting_jobs(state, current, quote, now)
    if count >= least and not wanting.any(job => job.is_pressing) { return needed }

    // allow(lost-edit): this only tries the machine out.
    if effort_left < effort_to_plan(current) or not call_in_another(edit state, quote, now) {
      // With a machine to spare, it isn't for want of one that the jobs are late.
      if has_unused_machine(current, quote) { return needed }
      return max(needed, count + estimate(wanting))
    }

    next = places.make_plan(state, now)
    effort_left -= effort_of_arrival(current, next, quote, now)
    current = next
    if wanting.any(job => job.is_pressing and current.entries[job.at].flag() is not :late) {
      needed = max(needed, count + 1)
    }
  }
}

// Returns false if it's refused, as it is when there's no room for another reliable worker. Its
// name goes after the usual ones.
fn call_in_another(edit state: State, quote: Offer, now: Time) -> Bool {
  var number: Int = state.workers.size()
  while state.workers.has(stand_in(number)) { number += 1 }
  name = stand_in(number)
  _ = commands.run(edit state, :work(name, quote), now, state.grace, name) catch _ { return false }
  true
}

fn stand_in(number: Int) -> Name {
  Name.of("~{number.zero_pad(3)}") else panic("a number is a short word")
}

// A late job, as it would run on a new machine. Its times are in seconds from now.
data Wanting {
  at: Size,  // among the plan's entries
  is_pressing: Bool,
  latest_start: Int,
  seconds: Int,
  cost: Int,
  funds: Int,  // the money that isn't kept for other jobs
}

// Returns the late jobs that there's the time and the money for on a new machine each.
fn wanting_jobs(state: State, current: Plan, quote: Offer, now: Time) -> List<Wanting> {
  // A job that's in time keeps its money from those behind it, and with a stored place, from all.
  tasks = plan.open_tasks(state, current.workers, now)
  kept = current.entries.map(entry => match entry.outlook {
    :cheap(slot) | :reliable(slot) => slot.cost
    :late(_) => 0
  })

  var funds = current.present.funds
  for at, task in tasks {
    if task.stored_lane is not none { funds -= kept[at] }
  }

  var wanting = List<Wanting>()
  for at, task in tasks {
    if task.stored_lane is none { funds -= kept[at] }
    if current.entries[at].flag() is not :late or task.is_on(:reliable) { continue }
    cost = task.cost_on(quote)
    if cost > funds or not can_finish(task, quote, now) { continue }
    seconds = quote.time_needed(task.work_left)
    latest_start = task.deadline - seconds - now
    is_pressing = is_urgent(task, quote, now)
    wanting.push(Wanting { at, is_pressing, latest_start, seconds, cost, funds })
  }

  wanting
}

fn has_unused_machine(current: Plan, quote: Offer) -> Bool {
  var is_unused = current.present.lanes.map(lane => lane.offer == quote)
  for entry in current.entries {
    if entry.task.running is some(slot) { is_unused[slot.lane] = false }
    if entry.outlook is :reliable(slot) { is_unused[slot.lane] = false }
  }

  is_unused.has(true)
}

// How many more machines it takes if each job in turn goes to the first that can fit it in, while
// the money lasts. The plan may do better or worse, since it can also redraw the present lines.
fn estimate(wanting: [Wanting]) -> Int {
  // **Asking.** It's for more machines exactly when one of the jobs is pressing.
  claim (result > 0) == any job in wanting { job.is_pressing }

  var free_at = List<Int>(), spent = 0
  var needed = if wanting.any(job => job.is_pressing) { 1 } else { 0 }
  for job in wanting {
    if spent + job.cost > job.funds { continue }
    spent += job.cost
    machine = free_at.find_where(time => time <= job.latest_start) else free_at.size
    free_at.grow_to(machine + 1, 0)
    free_at[machine] += job.seconds
    if job.is_pressing { needed = max(needed, machine + 1) }
  }

  needed
}

// ## Giving some back

// How many steps one count may spend on looking for a line that's in the way.
const max_search = 500_000

// Returns how many of the present machines have room for the pressing jobs, even if the other jobs
// that must move got their places first, as they may have before the last machine came.
fn fewest_to_keep(current: Plan, quote: Offer, least: Int, now: Time) -> Int {
  claim result >= least

  must_move = current.entries
    .filter(entry => entry.outlook is :reliable(_) and entry.place is not none)
    .map(entry => Task { ..entry.task, stored_lane: none })
  last_pressing = must_move.find_last_where(task => is_urgent(task, quote, now)) else return least

  // Lines are drawn up greedily, so a smaller count can fit where a larger one doesn't. Trying one
  // fewer first means that this never skips past the count that was just too few.
  lanes = lanes_to_keep(current, quote, now)
  var low = least, high: Int = lanes.size, count = high - 1
  while low < high {
    fewer = Schedule { lanes: copy lanes[..count], funds: current.present.funds }
    if has_room(fewer, must_move, last_pressing + 1) { high = count } else { low = count + 1 }
    count = (low + high) / 2
  }

  low
}

// The busy machines stay. Those at the quote go first, as they came last, and then the fastest.
fn lanes_to_keep(current: Plan, quote: Offer, now: Time) -> List<Lane> {
  reliable = current.present.lanes.filter(lane => lane.offer.tier is :reliable)
  reliable.sorted_by(lane => (lane.free_at == now, lane.offer == quote, lane.offer.speed))
}

// Whether the first `front` tasks are sure of places. If the others don't all fit as well, any of
// them might be the ones that have theirs.
fn has_room(fewer: Schedule, tasks: [Task], front: Size) -> Bool {
  lined_up = moves.line_up(fewer, tasks, _ => true)
  if lined_up.all(place => place is not none) { return true }

  var seconds_by_lane = Map<Size, Int>()
  for at in 0..front {
    lane = lined_up[at]?.lane else return false
    seconds_by_lane.get_or_insert(lane, 0) += fewer.lanes[lane].offer.time_needed(
      tasks[at].work_left
    )
  }

  seconds_by_lane.all((lane, seconds) => {
    can_all_wait(tasks[front..], fewer.lanes[lane], seconds, max_search / seconds_by_lane.size)
  })
}

// Whether every line of these tasks that the machine has time for could start `delay` seconds
// later. It's false if there are too many to try in that many steps.
fn can_all_wait(tasks: [Task], lane: Lane, delay: Int, steps: Int) -> Bool {
  var latest_starts: List<Int> = [Int.max_value()], steps_left = steps
  for task in reverse tasks {
    if not task.cap_allows(lane.offer) { continue }
    seconds = lane.offer.time_needed(task.work_left)
    with_task = latest_starts
      .map(start => min(start, task.deadline) - seconds)
      .filter(start => start >= lane.free_at)
    steps_left -= latest_starts.size
    if steps_left < 0 or with_task.any(start => start < lane.free_at + delay) { return false }
    latest_starts = thinned(latest_starts + with_task, delay)
  }

  true
}

// Leaves out what times it can, so that every span of `width` that had one of them still has one.
fn thinned(times: [Int], width: Int) -> List<Int> {
  var kept = List<Int>()
  for time in times.sorted() {
    if kept.size >= 2 and time - kept[kept.size - 2] <= width { kept.truncate(kept.size - 1) }
    kept.push(time)
  }

  kept
}
