// Keeps a job that has a stored place from being made late by a later plan. Each plan protects the
// places that were stored before it, so what matters here is which lines are stored, and when.
import ./plan { Entry, Plan }
import ./state { State }
import ./units { Name, Time }

// If the stored places no longer all fit, some job has lost its own. This records which, so that it
// can't win it back from another.
pub fn forget_lost(edit state: State, now: Time) {
  claim identical(state.jobs, old state.jobs) and state.budget == old state.budget

  if not plan.stored_places_fit(state, now) { state.set_lines(plan.make(state, now).lines()) }
}

// A trial can have money or a machine that isn't really free, and so give out too many places. Its
// lines aren't stored if that would be at the expense of a job that has one now.
pub fn store_if_safe(edit state: State, trial: Plan, now: Time) {
  claim identical(state.jobs, old state.jobs) and state.budget == old state.budget

  lines = trial.lines()
  var relined = copy state

  // allow(lost-edit): this only tries the lines out.
  relined.set_lines(lines)
  late = let_down(state, plan.make(relined, now))
  if late.is_empty() or let_down(state, plan.make(state, now)).has_all(late) {
    state.set_lines(lines)
  }
}

// Returns the jobs that have a stored place, and are late in the plan.
pub fn let_down(state: State, current: Plan) -> Set<Name> {
  placed_jobs(state, current, entry => entry.flag() is :late and not entry.task.is_on(:reliable))
}

// Returns the jobs that lose a stored place, and depend on a cheap machine that they've yet to get.
fn displaced_jobs(state: State, current: Plan) -> Set<Name> {
  placed_jobs(state, current, entry => entry.flag() is :exposed and not entry.task.is_on_course())
}

// Returns the displaced jobs that would be late once the draft's lines had been stored, or the
// moves that are due had been made. The plans that follow look `ahead` in their turn.
pub fn endangered_jobs(
  state: State,
  draft: Plan,
  asking: Name?,
  now: Time,
  ahead: Size,
) -> Set<Name> {
  displaced = displaced_jobs(state, draft)
  if displaced.is_empty() { return displaced }

  var next = copy state

  // allow(lost-edit): this only tries the lines out.
  next.set_lines(draft.lines())

  // allow(may-not-terminate): each plan looks one fewer ahead.
  var endangered = late_among(displaced, plan.make(next, now, none, ahead))

  // The worker that's asking moves first.
  for movers in [draft.workers.filter(name => name == asking), draft.workers] {
    // allow(lost-edit): this only tries the moves out.
    if endangered.is_empty() and make_due_moves(edit next, draft, movers, now) {
      endangered = late_among(displaced, plan.make(next, now, none, ahead))
    }
  }

  endangered
}

fn late_among(names: Set<Name>, current: Plan) -> Set<Name> {
  late = current.entries.filter(entry => entry.flag() is :late and names.has(entry.task.name))
  Set.of(late.map(entry => entry.task.name))
}

// Returns whether there were any. Each worker's name serves as its ticket.
fn make_due_moves(edit state: State, current: Plan, movers: [Name], now: Time) -> Bool {
  var has_moved = false
  for entry in current.entries {
    place = entry.place else continue
    worker = current.workers[place.lane]
    if place.move_at > now or not movers.has(worker) { continue }
    if state.jobs.find(it => it.worker, worker) is not none { continue }

    offer = state.worker(worker).offer
    state.assign(entry.task.name, worker, worker, offer, now) catch _ {
      panic("the budget and the job's cap cover its place")
    }

    has_moved = true
  }

  has_moved
}

fn placed_jobs(state: State, current: Plan, is_wanted: fn(Entry) -> Bool) -> Set<Name> {
  if not current.entries.any(entry => is_wanted(entry)) { return Set() }
  backups = plan.backup_lanes(state, state.workers.all().keys())
  var names = Set<Name>()
  for entry in current.entries {
    if is_wanted(entry) and backups.has(entry.task.name) { names.add(entry.task.name) }
  }

  names
}
