// Projects where each job will finish and when, on the machines and the money that there are now.
import ./schedule { Schedule, Slot, Task, sooner }

pub type Outlook =
  | cheap(Slot)  // A cheap machine will finish it in time.
  | reliable(Slot)  // Only a reliable machine will.
  | late(Slot?)  // It will miss its deadline. With no slot, there's no machine or no money for it.

pub fn Outlook.slot(self) -> Slot? {
  match self {
    :cheap(slot) | :reliable(slot) => slot
    :late(slot) => slot
  }
}

pub fn Outlook.cost(self) -> Size { @slot()?.cost else 0 }

// Books the tasks, which are in order of their deadlines, and returns an outlook for each. The late
// ones are booked last, so that a job that can't be saved doesn't make others late too. `reserved`
// has the lanes of any tasks whose time and money the ones ahead of them mustn't take.
pub fn project(
  edit schedule: Schedule,
  tasks: [Task],
  reserved: Map<Int, Size> = Map(),
) -> List<Outlook> {
  // **Flags.** A job is called late exactly when it has no slot that ends by its deadline.
  claim result.size == tasks.size
  claim every i in 0..tasks.size { is_honest(tasks[i], result[i]) }

  // **No false alarms.** A job isn't late if it's on course, or if a machine that its cap allows
  // has the time and the money for it after the jobs ahead of it that are in time.
  claim every i in 0..tasks.size {
    if reserved.is_empty() and can_be_saved(old schedule, tasks[i], result[..i]) {
      result[i] is not :late(_)
    }
  }

  // **Caps.** A job is only booked where it's running, or where its cap allows.
  claim every i in 0..tasks.size { keeps_cap(old schedule, tasks[i], result[i]) }

  spec start = schedule
  var outlooks = book_in_time(edit schedule, tasks, reserved)
  spec first = outlooks
  for at, task in tasks {
    invariant every i in 0..tasks.size { first[i] is :late(_) or outlooks[i] == first[i] }
    invariant has_same_machines(schedule, start)
    invariant every i in 0..tasks.size { keeps_cap(start, tasks[i], outlooks[i]) }

    // It may be in time after all, with something that was reserved and then not needed.
    if outlooks[at] is :late(_) and soonest_anywhere(schedule, task) is some(slot) {
      schedule.book(slot)
      outlooks[at] = outlook_on(task, slot)
    }
  }

  prove every i in 0..tasks.size { cost_in_time(first[..i]) <= cost_in_time(outlooks[..i]) } by {
    more_in_time_cost_more(first[..i], outlooks[..i])
  }

  outlooks
}

fn book_in_time(edit schedule: Schedule, tasks: [Task], reserved: Map<Int, Size>) -> List<Outlook> {
  claim result.size == tasks.size
  claim every i in 0..tasks.size { is_honest(tasks[i], result[i]) }
  claim every i in 0..tasks.size {
    if reserved.is_empty() and can_be_saved(old schedule, tasks[i], result[..i]) {
      result[i] is not :late(_)
    }
  }

  claim has_same_machines(schedule, old schedule)
  claim every i in 0..tasks.size { keeps_cap(old schedule, tasks[i], result[i]) }

  spec start = schedule
  reservations = schedule.reserve(tasks, reserved)
  var outlooks = List<Outlook>()
  for at, task in tasks {
    invariant outlooks.size == at and every i in 0..at { is_honest(tasks[i], outlooks[i]) }
    invariant has_same_machines(schedule, start)
    invariant if reserved.is_empty() { has_only_booked(schedule, start, outlooks) }
    invariant every i in 0..at {
      if reserved.is_empty() and can_be_saved(start, tasks[i], outlooks[..i]) {
        outlooks[i] is not :late(_)
      }
    }

    if reservations[at] is some(reservation) { schedule.release(reservation) }
    outlook =
      outlook_for(schedule, task, must_move: task.is_pinned and reservations[at] is not none)
    if outlook.slot() is some(slot) { schedule.book(slot) }
    outlooks.push(outlook)
  }

  outlooks
}

fn outlook_on(task: Task, slot: Slot) -> Outlook {
  if not task.is_in_time(slot) { return :late(slot) }
  if slot.tier is :cheap { :cheap(slot) } else { :reliable(slot) }
}

fn outlook_for(schedule: Schedule, task: Task, must_move: Bool) -> Outlook {
  if task.running is some(slot) and task.is_in_time(slot) { return outlook_on(task, slot) }

  // No plan counts on a takeover from a reliable machine.
  if task.is_on(:reliable) { return :late(none) }
  if not must_move and schedule.in_time(task, :cheap) is some(slot) { return :cheap(slot) }
  if schedule.in_time(task, :reliable) is some(slot) { return :reliable(slot) }
  :late(none)
}

pub fn soonest_anywhere(schedule: Schedule, task: Task) -> Slot? {
  if task.is_on(:reliable) { return task.running }
  sooner(task.running, sooner(schedule.soonest(task, :cheap), schedule.soonest(task, :reliable)))
}

// ## Terms for the claims

pub spec fn is_honest(task: Task, outlook: Outlook) -> Bool {
  match outlook {
    :cheap(slot) | :reliable(slot) => slot.finish <= task.deadline
    :late(some(slot)) => slot.finish > task.deadline
    :late(none) => true
  }
}

pub spec fn keeps_cap(start: Schedule, task: Task, outlook: Outlook) -> Bool {
  if outlook.slot() is some(slot) { task.running == slot or start.is_within_cap(task, slot.lane) }
}

spec fn has_same_machines(schedule: Schedule, start: Schedule) -> Bool {
  schedule.lanes.size == start.lanes.size
    and every i in 0..start.lanes.size { schedule.lanes[i].offer == start.lanes[i].offer }
}

spec fn Outlook.slot_in_time(self) -> Slot? {
  match self {
    :cheap(slot) | :reliable(slot) => slot
    :late(_) => none
  }
}

spec fn cost_in_time(outlooks: [Outlook]) -> Int {
  outlooks.sum(it => it.slot_in_time()?.cost else 0)
}

// No plan counts on a takeover, so a job that's on a reliable machine can only be saved there.
spec fn can_be_saved(start: Schedule, task: Task, ahead: [Outlook]) -> Bool {
  (task.running is some(slot) and slot.finish <= task.deadline)
    or (not task.is_on(:reliable)
      and any lane in 0..start.lanes.size { can_take(start, lane, task, ahead) })
}

spec fn can_take(start: Schedule, index: Int, task: Task, ahead: [Outlook]) -> Bool {
  lane = start.lanes.get(index) else return false
  latest_start = min(task.deadline, lane.needed_at) - lane.offer.time_needed(task.work_left)
  lane.free_at <= latest_start
    and lane.offer.max_charge(task.work_left) - task.held <= start.funds - cost_in_time(ahead)
    and start.is_within_cap(task, index)
    and 0 <= start.funds - cost_in_time(ahead)
    and every k in 0..ahead.size {
      if ahead[k].slot_in_time() is some(slot) and slot.lane == index {
        slot.finish <= latest_start
      }
    }
}

// The schedule is `start`, with the time and the money taken for the outlooks that are in time.
spec fn has_only_booked(schedule: Schedule, start: Schedule, outlooks: [Outlook]) -> Bool {
  schedule.funds == start.funds - cost_in_time(outlooks)
    and schedule.lanes.size == start.lanes.size
    and every index in 0..start.lanes.size {
      lane = schedule.lanes[index]
      lane.offer == start.lanes[index].offer
        and lane.needed_at == start.lanes[index].needed_at
        and (lane.free_at == start.lanes[index].free_at or any k in 0..outlooks.size {
          outlooks[k].slot_in_time() is some(slot)
            and slot.lane == index
            and slot.finish == lane.free_at
        })
    }
}

// A job that turns out to be in time after all can only leave less money for those behind it.
proof fn more_in_time_cost_more(fewer: [Outlook], more: [Outlook]) {
  require fewer.size == more.size
  require every i in 0..fewer.size { fewer[i] is :late(_) or more[i] == fewer[i] }
  claim cost_in_time(fewer) <= cost_in_time(more)

  if fewer.size > 0 {
    more_in_time_cost_more(fewer[..fewer.size - 1], more[..more.size - 1])
  }
}
