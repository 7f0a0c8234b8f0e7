// Makes the plan so that a job keeps the place that it has been given. Going by deadline alone,
// each new plan could give that place to another job. So a plan's lines are stored, and later plans
// protect a place in up to three ways, each stronger than the last:
//
// - It's *stored* if it's in those lines. Its job tries that machine first, but the jobs ahead of
//   it can still take its time or its money. That includes a backup, which is just the place of a
//   job that a cheap machine is to finish.
// - It's *reserved* if its job would otherwise be late in this plan. Its time and money are set
//   aside before the jobs ahead are booked. The job still goes to a cheap machine that has room.
// - It's *pinned* if its job would otherwise be late in a later plan. It's reserved, and the job
//   counts as one that must move, even if a cheap machine has room.
//
// Reservations and pins last for one plan. The lines are stored at these times:
//
// - at every request for work, and before an extension is tried out (`store`)
// - after each report from the first reliable worker (`store_on_report`)
// - before a checkpoint or a new reliable worker, if they no longer fit (`store_if_any_is_lost`)
// - after a checkpoint, if a job that must move keeps its worker (`store_if_safe`)
//
// The owner's requests store none, though resuming a job takes it out of its line.
import ./jobs { Checkpoint }
import ./moves { Place }
import ./offers { Offer }
import ./plan { Plan }
import ./schedule { Schedule, Task }
import ./state { State }
import ./units { Name, Time }

// Each round of reserving plans for the whole queue, while other requests wait.
const max_reserving_rounds = 3

// Looking ahead takes several drafts. So a queue with more jobs than this looks only one plan
// ahead, for one round, and only if its draft has reservations.
const large_queue = 100
const max_plans_ahead = 3
const max_pinning_rounds = 5

// Returns the jobs that had a place, but are late in the plan and have yet to move. Every plan here
// has the same jobs in the same order, so `had_place` goes by position.
fn let_down(current: Plan, had_place: [Bool]) -> Set<Name> {
  var names = Set<Name>()
  for at, entry in current.entries {
    if had_place[at] and entry.flag() is :late and not entry.task.is_on(:reliable) {
      names.add(entry.task.name)
    }
  }

  names
}

// Whether each job is in a stored line. Unlike `Task.stored_lane`, that's so even if its cap now
// rules the machine out.
fn in_stored_lines(state: State, current: Plan) -> List<Bool> {
  lanes = plan.stored_lanes(state, current.workers)
  current.entries.map(entry => lanes.has(entry.task.name))
}

// ## Pinning

// A draft can take a job's place because a cheap machine has room for it. But there may only be
// that room while its stored place keeps other jobs away. The job is then pinned to its place.
pub fn make_plan(
  state: State,
  now: Time,
  asking: Name? = none,
  ahead: Size = max_plans_ahead,
) -> Plan {
  var best = draft_plan(state, now, asking), pinned = Set<Name>()
  is_large = best.entries.size > large_queue
  if ahead == 0 or (is_large and not best.has_reservations) { return best }

  // Pinning one job can push another out of its place.
  (rounds, further) = if is_large { (1, 0) } else { (max_pinning_rounds, ahead - 1) }
  for _ in 0..rounds {
    endangered = endangered_jobs(state, best, asking, now, further)
    if pinned.has_all(endangered) { break }

    pinned.add_all(endangered)
    redrawn = draft_plan(state, now, asking, pinned)
    had_place = in_stored_lines(state, best)
    if not let_down(best, had_place).has_all(let_down(redrawn, had_place)) { break }
    best = redrawn
  }

  best
}

// Returns the displaced jobs that would be late once the draft's lines had been stored, or the
// moves that are due had been made. The plans that follow look `ahead` in their turn.
fn endangered_jobs(state: State, draft: Plan, asking: Name?, now: Time, ahead: Size) -> Set<Name> {
  displaced = displaced_jobs(state, draft)
  if not displaced.has(true) { return Set() }

  var next = copy state

  // allow(lost-edit): this only tries the lines out.
  store(edit next, draft)

  // allow(may-not-terminate): each plan looks one fewer ahead.
  var endangered = let_down(make_plan(next, now, none, ahead), displaced)

  // The worker that's asking moves first.
  for movers in [draft.workers.filter(name => name == asking), draft.workers] {
    // allow(lost-edit): this only tries the moves out.
    if endangered.is_empty() and make_due_moves(edit next, draft, movers, now) {
      endangered = let_down(make_plan(next, now, none, ahead), displaced)
    }
  }

  endangered
}

// Whether each job loses a stored place, and depends on a cheap machine that it has yet to get.
fn displaced_jobs(state: State, draft: Plan) -> List<Bool> {
  is_at_risk = draft.entries.map(it => it.flag() is :exposed and not it.task.is_on_course())
  if not is_at_risk.has(true) { return is_at_risk }
  had_place = in_stored_lines(state, draft)
  List.filled_by(is_at_risk.size, at => is_at_risk[at] and had_place[at])
}

// Returns whether there were any. Each worker's name serves as its ticket.
fn make_due_moves(edit state: State, current: Plan, movers: [Name], now: Time) -> Bool {
  var has_moved = false
  for entry in current.entries {
    place = entry.place else continue
    worker = current.workers[place.lane]
    if place.move_at > now or not movers.has(worker) { continue }
    if state.jobs.find(it => it.worker, worker) is not none { continue }

    offer = state.worker(worker).offer
    state.assign(entry.task.name, worker, worker, offer, now) catch _ {
      panic("the budget and the job's cap cover its place")
    }

    has_moved = true
  }

  has_moved
}

// ## Reserving

// A draft doesn't look ahead, and pins only the jobs that it's told to.
pub fn draft_plan(
  state: State,
  now: Time,
  asking: Name? = none,
  pinned: Set<Name> = Set(),
) -> Plan {
  // A cheap worker that's asking goes first, and so wins any tie. The reliable ones keep their
  // order, or each would be shown the same line, and the other lines would never start.
  workers = state.workers.all().keys().sorted_by(name => {
    not (name == asking and state.worker(name).offer.tier is :cheap)
  })

  var tasks = plan.open_tasks(state, workers, now)
  for edit task in tasks {
    task.is_pinned = task.stored_lane is not none and pinned.has(task.name)
  }

  had_place = tasks.map(task => task.stored_lane is not none)
  present = plan.present_schedule(state, workers, tasks, now)
  var best = reserve_as_needed(present, tasks, workers, had_place)

  // Lines that are drawn up afresh can be worse than the last ones. While one machine waits for its
  // move time, its jobs drift to the others, and crowd out jobs that fit nowhere else. So the last
  // lines stand unless new ones are better.
  if best.reliable_count() > 1 and pinned.is_empty() {
    fresh = plan.arrange(present, tasks.map(task => Task { ..task, stored_lane: none }), workers)
    if risk(fresh, had_place) < risk(best, had_place) { best = fresh }
  }

  if state.quotes.reliable is some(quote) { best.time_moves_by_quote(quote, tasks, now) }
  best
}

// If a job is let down, the stored places are reserved, and the jobs that had none make do
// with the rest. That can push out another job that had a place, so there are several rounds, and
// the last reserves for all that could be.
fn reserve_as_needed(
  present: Schedule,
  tasks: [Task],
  workers: List<Name>,
  had_place: [Bool],
) -> Plan {
  claim result.present == present

  var reserved = lanes_of(moves.line_up(present, tasks, i => tasks[i].is_pinned))
  var best = plan.arrange(present, tasks, workers, reserved)
  if let_down(best, had_place).is_empty() { return best }

  var latest = copy best
  for round in 1..=max_reserving_rounds {
    wanted = lanes_to_reserve(latest, tasks, reserved, with_waiting: round == max_reserving_rounds)
    if wanted == reserved { break }

    reserved = wanted
    latest = plan.arrange(present, tasks, workers, reserved)
    if risk(latest, had_place) < risk(best, had_place) { best = copy latest }
    if let_down(latest, had_place).is_empty() { break }
  }

  best
}

// Returns a lane for each job that has a stored place, and still fits now that no cheap machine can
// save it. Those that are `reserved` already come first. A backup gives way to any job that must
// move, so it's only among them `with_waiting`, and while its job has yet to get its cheap machine.
fn lanes_to_reserve(
  latest: Plan,
  tasks: [Task],
  reserved: Map<Int, Size>,
  with_waiting: Bool,
) -> Map<Int, Size> {
  is_wanted = latest.entries.map(entry => {
    entry.task.stored_lane is not none and match entry.outlook {
      :cheap(slot) => with_waiting and entry.task.running != slot
      :reliable(_) | :late(_) => true
    }
  })

  lanes_of(moves.line_up(latest.present, tasks, i => is_wanted[i], reserved))
}

fn lanes_of(places: [Place?]) -> Map<Int, Size> {
  var lanes = Map<Int, Size>()
  for i, place in places {
    if place is some(kept) { lanes[i] = kept.lane }
  }

  lanes
}

// Plans are compared by the jobs that they let down, then all their late jobs, then their
// exposed ones, and then their tightest line.
fn risk(current: Plan, had_place: [Bool]) -> (Int, Int, Int, Int) {
  overruns = current.entries
    .filter_map(entry => entry.place)
    .map(place => current.present.lanes[place.lane].free_at - place.move_at)
  (
    let_down(current, had_place).size,
    current.entries.count(entry => entry.flag() is :late),
    current.entries.count(entry => entry.flag() is :exposed),
    overruns.max() else Int.min_value(),
  )
}

// ## Storing

// Records a worker's request for work, and returns the plan that answers it.
pub fn call_in(edit state: State, worker: Name, offer: Offer, now: Time) -> Plan {
  is_new = state.workers.get(worker)?.offer.tier != offer.tier
  if is_new and offer.tier is :reliable { store_if_any_is_lost(edit state, now) }
  state.call_in(worker, offer, now)

  // No job is pinned to its place against a new cheap machine, by the exception in rule 9.
  current = if is_new and offer.tier is :cheap {
    draft_plan(state, now, worker)
  } else {
    make_plan(state, now, worker)
  }

  store(edit state, current)
  current
}

// Records any report that comes with a ticket, and returns its job.
pub fn hear_from(edit state: State, ticket: Name, checkpoint: Checkpoint?, now: Time) -> Name {
  // To the jobs and the budget, it's just `State.report`.
  claim if succeeds {
    (old state).jobs.row(result) is some(earlier)
      and earlier.is_held_by(ticket, now, (old state).grace)
      and state.jobs.row(result) is some(later)
      and later.is_billed_until(now, earlier)
      and later.checkpoint == (checkpoint else earlier.checkpoint)
      and (later.is_open() or later.work_left() == 0)
      and if checkpoint is none { later.failure_count() == earlier.failure_count() }
  }

  claim every other: Name {
    if succeeds and other != result { state.jobs.row(other) == (old state).jobs.row(other) }
  }

  claim if succeeds {
    state.has_only_charges_since(old state)
      and state.books_follow(old state)
      and state.has_same_caps_as(old state, except: none)
      and state.has_same_pauses_as(old state, except: none)
      and state.has_no_more_time_than(old state, except: none)
  }

  name = state.job_with_ticket(ticket)
  if checkpoint is not none { store_if_any_is_lost(edit state, now) }
  state.report(name, ticket, checkpoint, now)
  if state.job(name).is_open() { store_on_report(edit state, name, now) }
  name
}

pub fn store(edit state: State, current: Plan) {
  claim identical(state.jobs, old state.jobs) and state.budget == old state.budget

  state.set_lines(current.lines())
}

// Every worker may be too busy to ask for work, so reports store the lines too. One worker's are
// enough, and planning for each would take most of the server's time in a full queue.
fn store_on_report(edit state: State, name: Name, now: Time) {
  claim identical(state.jobs, old state.jobs) and state.budget == old state.budget

  assignment = state.job(name).assignment() else panic("the job is running")
  if assignment.offer.tier is :cheap { return }
  first = state.workers.all().keys().first_where(it => state.worker(it).offer.tier is :reliable)
  if first == assignment.worker { store(edit state, make_plan(state, now)) }
}

// If the stored places no longer all fit, some job has lost its own. This records which, so that it
// can't win it back from another.
fn store_if_any_is_lost(edit state: State, now: Time) {
  claim identical(state.jobs, old state.jobs) and state.budget == old state.budget

  if not stored_places_fit(state, now) { store(edit state, make_plan(state, now)) }
}

// Whether there's still the time and the money for every stored place, each in its own line.
fn stored_places_fit(state: State, now: Time) -> Bool {
  if state.lines.size() == 0 { return true }
  workers = state.workers.all().keys()
  tasks = plan.open_tasks(state, workers, now)
  present = plan.present_schedule(state, workers, tasks, now)
  for i, place in moves.line_up(present, tasks, at => tasks[at].stored_lane is not none) {
    if place?.lane != tasks[i].stored_lane and not tasks[i].is_on(:reliable) { return false }
  }

  true
}

// A trial can have money or a machine that isn't really free, and so give out too many places. Its
// lines aren't stored if that would be at the expense of a job that has one now.
pub fn store_if_safe(edit state: State, trial: Plan, now: Time) {
  claim identical(state.jobs, old state.jobs) and state.budget == old state.budget

  lines = trial.lines()
  var relined = copy state

  // allow(lost-edit): this only tries the lines out.
  relined.set_lines(lines)
  had_place = in_stored_lines(state, trial)
  late = let_down(make_plan(relined, now), had_place)
  if late.is_empty() or let_down(make_plan(state, now), had_place).has_all(late) {
    state.set_lines(lines)
  }
}
