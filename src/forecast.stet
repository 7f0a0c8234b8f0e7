// Projects where each job will finish and when, on the machines and the money that there are now.
import ./schedule { Schedule, Slot, Task, sooner }

pub type Outlook =
  | cheap(Slot)  // A cheap machine will finish it in time.
  | reliable(Slot)  // Only a reliable machine will.
  | late(Slot?)  // It will miss its deadline. With no slot, there's no machine or no money for it.

pub fn Outlook.slot(self) -> Slot? {
  match self {
    :cheap(slot) | :reliable(slot) => slot
    :late(slot) => slot
  }
}

// Books the tasks, which are in order of their deadlines, and returns an outlook for each. The late
// ones are booked last, so that a job that can't be saved doesn't make others late too. `reserved`
// has the lanes of any tasks whose time and money the ones ahead of them mustn't take.
pub fn project(
  edit schedule: Schedule,
  tasks: [Task],
  reserved: Map<Int, Size> = Map(),
) -> List<Outlook> {
  // **Flags.** A job is called late unless it has a slot that ends by its deadline.
  claim result.size == tasks.size
  claim every i in 0..tasks.size { is_honest(tasks[i], result[i]) }

  reservations = schedule.reserve(tasks, reserved)
  var outlooks = List<Outlook>()
  for at, task in tasks {
    invariant outlooks.size == at and every i in 0..at { is_honest(tasks[i], outlooks[i]) }

    if reservations[at] is some(reservation) { schedule.release(reservation) }
    outlook = outlook_for(schedule, task)
    if outlook.slot() is some(slot) { schedule.book(slot) }
    outlooks.push(outlook)
  }

  for at, task in tasks {
    if outlooks[at] is :late(_) and soonest_anywhere(schedule, task) is some(slot) {
      schedule.book(slot)
      outlooks[at] = :late(slot)
    }
  }

  outlooks
}

spec fn is_honest(task: Task, outlook: Outlook) -> Bool {
  match outlook {
    :cheap(slot) | :reliable(slot) => slot.finish <= task.deadline
    :late(_) => true
  }
}

fn outlook_for(schedule: Schedule, task: Task) -> Outlook {
  if task.running is some(slot) and task.is_in_time(slot) {
    return if slot.tier is :cheap { :cheap(slot) } else { :reliable(slot) }
  }

  // A job is never taken from a reliable machine.
  if task.is_on(:reliable) { return :late(none) }
  if schedule.in_time(task, :cheap) is some(slot) { return :cheap(slot) }
  if schedule.in_time(task, :reliable) is some(slot) { return :reliable(slot) }
  :late(none)
}

fn soonest_anywhere(schedule: Schedule, task: Task) -> Slot? {
  if task.is_on(:reliable) { return task.running }
  sooner(task.running, sooner(schedule.soonest(task, :cheap), schedule.soonest(task, :reliable)))
}
