// Works out when each job must move to a reliable machine. It supposes the worst, which is that no
// cheap machine ever saves another checkpoint, and lines the jobs up for the reliable ones.
import ./offers { Seconds }
import ./schedule { Schedule, Task }
import ./units { Time }

// A job moves this many seconds before it strictly has to. That covers a reliable worker's wait
// between requests, and the minute that it takes to notice that another one has gone.
pub const margin = 120

// A job's place in one reliable machine's line.
pub data Place {
  lane: Size,
  move_at: Int,
  finish: Int,  // if the machine starts on its line at `move_at`, or as soon after as it's free
}

// A job in one machine's line, and how long it would take there.
data Turn { task: Size, deadline: Time, seconds: Seconds }

// Returns a place for each task that's wanted, and that there's the time and the money to finish by
// its deadline. The tasks are in order of their deadlines. `reserved` has the lanes of any that
// come first for both, and the caller has found that those fit.
pub fn line_up(
  present: Schedule,
  tasks: [Task],
  is_wanted: fn(Size) -> Bool,
  reserved: Map<Int, Size> = Map(),
) -> List<Place?> {
  var schedule = copy present
  reservations = schedule.reserve(tasks, reserved)
  var lines = List.filled(present.lanes.size, List<Turn>())
  for at, task in tasks {
    if task.is_on(:reliable) or not is_wanted(at) { continue }
    slot = if reservations[at] is some(reservation) {
      schedule.release(reservation)
      schedule.in_time(Task { ..task, backup: reservation.lane }, :reliable)
        else panic("a reserved job fits")
    } else {
      schedule.in_time(task, :reliable) else continue
    }

    seconds = slot.finish - schedule.lanes[slot.lane].free_at
    lines[slot.lane].push(Turn { task: at, deadline: task.deadline, seconds })
    schedule.book(slot)
  }

  var places = List<Place?>.filled(tasks.size, none)
  for lane, line in lines {
    var elapsed = 0
    for at, move_at in move_times(line) {
      elapsed += line[at].seconds
      finish = max(move_at, present.lanes[lane].free_at) + elapsed
      places[line[at].task] = Place { lane, move_at, finish }
    }
  }

  places
}

// Returns, for each job, the latest time at which the machine can start on its line and still
// finish that job and those behind it. So a job moves sooner if others are ahead of it, and a job
// that's ahead moves in time to be out of the way.
fn move_times(line: [Turn]) -> List<Int> {
  claim result.size == line.size

  // **Early enough.** Starting then, this job and each one behind it has the margin to spare.
  claim every i in 0..line.size {
    every k in i..line.size {
      result[i] + seconds_through(line, k) + margin <= line[k].deadline
    }
  }

  // **No earlier.** A second later, one of them wouldn't.
  claim every i in 0..line.size { is_tight(line, result, i) }

  var times = List.filled(line.size, 0), total = line.sum(turn => turn.seconds)
  for at, turn in reverse line {
    invariant times.size == line.size and total == line[..at].sum(each => each.seconds)

    own = turn.deadline - margin - total
    times[at] = if at + 1 < line.size { min(own, times[at + 1]) } else { own }
    total -= turn.seconds
  }

  times
}

// How long the machine takes over a job and all of those ahead of it.
spec fn seconds_through(line: [Turn], last: Int) -> Int {
  line[..last + 1].sum(turn => turn.seconds)
}

// The time is the last that suits this job, or else is that of the job behind it.
spec fn is_tight(line: [Turn], times: [Int], i: Int) -> Bool {
  times[i] + seconds_through(line, i) + margin == line[i].deadline
    or (i + 1 < line.size and times[i] == times[i + 1])
}
