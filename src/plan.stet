// The plan for all of the unfinished jobs. It's never stored, but is worked out afresh from the
// State whenever it's needed, so it can't go stale.
import ./forecast { Outlook }
import ./schedule { Lane, Schedule, Slot, Task }
import ./state { State }
import ./units { Name, Time }

pub data Entry { task: Task, outlook: Outlook }

pub data Plan {
  entries: List<Entry>,  // in order of their deadlines, and then of their names
}

pub fn make(state: State, now: Time) -> Plan {
  workers = state.workers.all().keys()
  tasks = open_tasks(state, workers, now)
  var projected = present_schedule(state, workers, tasks, now)
  outlooks = forecast.project(edit projected, tasks)
  Plan { entries: List.filled_by(tasks.size, i => Entry { task: tasks[i], outlook: outlooks[i] }) }
}

// A running task's lane is its worker's position in `workers`.
fn open_tasks(state: State, workers: [Name], now: Time) -> List<Task> {
  var tasks = List<Task>()
  for row in state.jobs.all_by(it => it.open) {
    job = row.value()
    running = job.assignment().map(assignment => Slot {
      lane: workers.find(assignment.worker) else panic("a worker is known while it has a job"),
      tier: assignment.offer.tier,
      finish: max(assignment.expected_finish, now),
      cost: 0,
    })

    tasks.push(Task {
      name: row.key(),
      deadline: job.order.deadline,
      work_left: job.work_left(),
      held: job.held(),
      running,
    })
  }

  tasks
}

// Returns a lane for each worker, with only the running jobs booked.
fn present_schedule(state: State, workers: [Name], tasks: [Task], now: Time) -> Schedule {
  lanes = workers.map(name => Lane { offer: state.worker(name).offer, free_at: now })
  var schedule = Schedule { lanes, funds: state.budget.remaining() }
  for task in tasks {
    if task.running is some(slot) { schedule.book(slot) }
  }

  schedule
}
