// The plan for the waiting and running jobs: where each will finish, and its place in a reliable
// worker's line. It's worked out from the State whenever it's needed, so it can't go stale. This
// module arranges the jobs once. `places.make_plan` does so until the stored places are kept too.
import ./forecast { Outlook }
import ./moves { Place }
import ./offers { Offer }
import ./schedule { Lane, Schedule, Slot, Task }
import ./state { Line, State }
import ./units { Name, Time }

pub data Entry {
  task: Task,
  outlook: Outlook,
  place: Place?,  // in the line of a reliable worker that's here now
  move_at: Int?,
}

pub type Flag =
  | ok       // It's on a reliable machine, or there's the time and the money to move it to one.
  | exposed  // It's projected to be in time, but only if the cheap machines last.
  | late     // It's projected to miss its deadline.

pub fn Entry.flag(self) -> Flag {
  claim (result is :late) == (@outlook is :late(_))

  if @outlook is :late(_) { return :late }
  if @task.is_on(:reliable) or @place is not none { :ok } else { :exposed }
}

// A job that has to move doesn't finish as soon as it could, since it waits for its move time.
pub fn Entry.finish(self) -> Int? {
  if @outlook is :reliable(_) and @place is some(place) { return place.finish }
  @outlook.slot()?.finish
}

spec fn Entry.is_truthful(self) -> Bool {
  is_in_time = @finish() is some(finish) and finish <= @task.deadline
  has_machine = @task.is_on(:reliable) or @place is not none
  match @flag() {
    :ok => is_in_time and has_machine
    :exposed => is_in_time and not has_machine
    :late => not is_in_time
  }
}

pub type Plan {
  pub readonly entries: List<Entry>,    // in order of their deadlines, and then of their names
  pub readonly workers: List<Name>,     // whose machine each lane is
  pub readonly present: Schedule,       // with only the running jobs booked
  pub readonly has_reservations: Bool,  // whether any job's stored place was reserved
}
  // **Flags.** A job is late exactly when the finish that's shown is none or after its deadline.
  // Otherwise it's ok exactly when it's on a reliable machine, or has a place in the line of one.
  claim every entry in @entries { entry.is_truthful() }

  // A late job has no place.
  claim every entry in @entries { entry.place is none or entry.outlook is not :late(_) }

  // **Caps.** Neither a job's place nor its outlook is on a machine that its cap rules out.
  claim every entry in @entries {
    forecast.keeps_cap(@present, entry.task, entry.outlook)
      and if entry.place is some(place) { @present.is_within_cap(entry.task, place.lane) }
  }

  // The move time that's shown is the place's.
  claim every entry in @entries {
    if entry.place is some(place) {
      moves.is_reliable(@present, place.lane) and entry.move_at == place.move_at
    }
  }

  claim moves.are_in_order(@entries.map(entry => entry.place))

// Whether a job is late only because others are ahead of it for the reliable machines or the money.
pub fn Plan.crowds_out_a_job(self) -> Bool {
  @entries.any(entry => {
    entry.outlook is :late(_)
      and not entry.task.is_on(:reliable)
      and @present.in_time(entry.task, :reliable) is not none
  })
}

// Returns the late jobs, as they'd be booked with only `funds` between them. So one that those
// can't pay for keeps no machine or money from the next.
pub fn Plan.late_entries(self, funds: Int) -> List<Entry> {
  claim every entry in result { entry.outlook is :late(_) }

  var late = @entries.filter(entry => entry.outlook is :late(_))
  if late.sum(entry => entry.outlook.cost()) <= funds { return late }

  var schedule = copy @present
  for entry in @entries {
    if entry.outlook is :cheap(slot) | :reliable(slot) { schedule.book(slot) }
  }

  schedule.funds = funds
  for edit entry in late {
    slot = forecast.soonest_anywhere(schedule, entry.task)
    if slot is some(booked) { schedule.book(booked) }
    entry.outlook = :late(slot)
  }

  late
}

pub fn Plan.entry(self, name: Name) -> Entry {
  @entries.first_where(entry => entry.task.name == name) else panic("the job is in the plan")
}

// The job's outlook and its place stay as they were planned, within its cap.
pub fn Plan.lift_cap(edit self, name: Name) {
  at = @entries.find_where(entry => entry.task.name == name) else panic("the job is in the plan")
  @entries[at].task.allowance = none
}

// Returns the first job in a machine's line, of those that count.
pub fn Plan.first_in_line(self, lane: Size, counts: fn(Entry) -> Bool) -> read Entry? {
  @entries.first_where(entry => entry.place?.lane == lane and counts(entry))
}

pub fn Plan.head_of_line(self, lane: Size) -> read Entry? { @first_in_line(lane, _ => true) }

// The same for every lane at once.
pub fn Plan.heads_of_lines(self) -> Map<Size, Entry> {
  var heads = Map<Size, Entry>()
  for entry in @entries {
    if entry.place is some(place) and not heads.has(place.lane) { heads[place.lane] = entry }
  }

  heads
}

pub fn Plan.lines(self) -> Map<Name, Line> {
  var lines = Map<Name, Line>()
  for entry in @entries {
    if entry.place is some(place) {
      lines.get_or_insert(@workers[place.lane], Line {}).jobs.push(entry.task.name)
    }
  }

  lines
}

pub fn Plan.reliable_count(self) -> Size {
  @present.lanes.count(lane => lane.offer.tier is :reliable)
}

// The owner needs the move times before renting a reliable machine. So while there's none, they're
// worked out for a single one at the latest quote.
pub fn Plan.time_moves_by_quote(edit self, quote: Offer, tasks: [Task], now: Time) {
  if @reliable_count() > 0 { return }
  rented = Schedule { lanes: [Lane { offer: quote, free_at: now }], funds: @present.funds }
  for i, place in moves.line_up(rented, tasks, _ => true) { @entries[i].move_at = place?.move_at }
}

// ## Arranging the jobs

// `reserved` has the lanes of any tasks whose time and money the ones ahead of them mustn't take.
pub fn arrange(
  present: Schedule,
  tasks: [Task],
  workers: List<Name>,
  reserved: Map<Int, Size> = Map(),
) -> Plan {
  var projected = copy present
  outlooks = forecast.project(edit projected, tasks, reserved)
  places = give_places(present, tasks, outlooks)
  entries = List.filled_by(tasks.size, i => Entry {
    task: tasks[i],
    outlook: outlooks[i],
    place: places[i],
    move_at: places[i]?.move_at,
  })

  Plan { entries, workers, present, has_reservations: not reserved.is_empty() }
}

// The jobs that no cheap machine can save always get a place. Each of the others that isn't late
// gets one, in turn, if it fits in what's left.
fn give_places(present: Schedule, tasks: [Task], outlooks: [Outlook]) -> List<Place?> {
  must_move = List.filled_by(tasks.size, i => i).filter(i => {
    outlooks[i] is :reliable(_) and not tasks[i].is_on(:reliable)
  })

  // A waiting job gets the money for its cheap machine before a later job gets any for its move. So
  // up to the last job that must move, that money counts as held, and isn't there for the backups.
  var schedule = copy present, funded = copy tasks
  for i in 0..(must_move.last() else 0) {
    if outlooks[i] is :cheap(slot) {
      schedule.funds -= slot.cost
      funded[i].held += slot.cost
    }
  }

  line_up_around(must_move, schedule, funded, outlooks)
}

fn line_up_around(
  must_move: [Int],
  present: Schedule,
  tasks: [Task],
  outlooks: [Outlook],
) -> List<Place?> {
  // Lining them all up together lets the jobs that must move choose lanes around the backups.
  places = moves.line_up(present, tasks, i => outlooks[i] is not :late(_))
  if must_move.all(i => places[i] is not none) { return places }

  // Failing that, they choose around just the backups that were stored, so that a job that
  // doesn't fit has no say. Their forecast's lanes are the last resort, and always fit.
  kept = moves.line_up(present, tasks, i => match outlooks[i] {
    :cheap(_) => tasks[i].stored_lane is not none
    :reliable(_) => true
    :late(_) => false
  })

  can_keep = must_move.all(i => kept[i] is not none)
  reserved = Map.of(must_move, i => {
    lane = if can_keep { kept[i]?.lane } else { outlooks[i].slot()?.lane }
    (i, lane else panic("a job that must move has a lane"))
  })

  moves.line_up(present, tasks, i => outlooks[i] is not :late(_), reserved)
}

// ## Reading the State

// A running task's lane is its worker's position in `workers`.
pub fn open_tasks(state: State, workers: [Name], now: Time) -> List<Task> {
  stored = stored_lanes(state, workers)
  var tasks = List<Task>()
  for row in state.jobs.all_by(it => it.active) {
    job = row.value()
    running = job.assignment().map(assignment => Slot {
      lane: workers.find(assignment.worker) else panic("a worker is known while it has a job"),
      tier: assignment.offer.tier,
      finish: max(assignment.expected_finish, now),
      cost: 0,
    })

    var task = Task {
      name: row.key(),
      deadline: job.order.deadline,
      work_left: job.work_left(),
      held: job.held(),
      running,
      allowance: job.cap.map(cap => cap - job.spent()),
    }

    if job.assignment() is some(assignment) and assignment.added > 0 {
      task.extended_to = assignment.ends()
    }

    // A place that the cap now rules out gives the job no claim on any machine.
    if stored.get(task.name) is some((lane, offer)) and task.cap_allows(offer) {
      task.stored_lane = lane
    }

    tasks.push(task)
  }

  tasks
}

// Returns the lane whose stored line each job is in, and that machine's terms.
pub fn stored_lanes(state: State, workers: [Name]) -> Map<Name, (Size, Offer)> {
  var lanes = Map<Name, (Size, Offer)>()
  for lane, worker in workers {
    offer = state.worker(worker).offer
    if offer.tier is :reliable and state.lines.get(worker) is some(line) {
      for job in line.jobs { lanes[job] = (lane, offer) }
    }
  }

  lanes
}

// Returns a lane for each worker, with only the running jobs booked.
pub fn present_schedule(state: State, workers: [Name], tasks: [Task], now: Time) -> Schedule {
  lanes = workers.map(name => Lane { offer: state.worker(name).offer, free_at: now })
  var schedule = Schedule { lanes, funds: state.budget.remaining() }
  for task in tasks {
    if task.running is some(slot) {
      schedule.book(Slot { ..slot, finish: task.frees_machine_at() })
    }
  }

  schedule
}
