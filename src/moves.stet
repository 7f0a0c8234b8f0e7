// Works out when each job must move to a reliable machine. It supposes the worst, which is that no
// cheap machine ever saves another checkpoint, and lines the jobs up for the reliable ones.
import ./schedule { Schedule, Slot, Task }

// A job moves this many seconds before it strictly has to. That covers a reliable worker's wait
// between requests, and the minute that it takes to notice that another one has gone.
pub const margin = 120

// A job's place in one reliable machine's line.
pub data Place {
  lane: Size,
  move_at: Int,
  finish: Int,  // if the machine starts on its line at `move_at`, or as soon after as it's free
}

// Returns a place for each task that's wanted, and that there's the time and the money to finish by
// its deadline. The tasks are in order of their deadlines. `reserved` has the lanes of any that
// come first for both, and the caller has found that those fit.
pub fn line_up(
  present: Schedule,
  tasks: [Task],
  is_wanted: fn(Size) -> Bool,
  reserved: Map<Int, Size> = Map(),
) -> List<Place?> {
  claim result.size == tasks.size and are_in_order(result)
  claim every i in 0..tasks.size { result[i] is none or is_wanted(i) or reserved.has(i) }

  // **Early enough, and no earlier.** If the machine starts on its line at a job's move time, that
  // job has the margin to spare after those ahead of it. The times are in order, so the jobs behind
  // it have too. The finish that's shown allows for the machine's present job as well, and is in
  // time.
  claim every i in 0..tasks.size {
    if result[i] is some(place) {
      seconds = line_seconds(present, tasks, result.map(it => it?.lane)[..i + 1], place.lane)
      is_reliable(present, place.lane)
        and present.is_within_cap(tasks[i], place.lane)
        and place.finish <= tasks[i].deadline
        and is_timed(result, i, present, seconds, tasks[i].deadline)
    }
  }

  slots = book_lines(present, tasks, is_wanted, reserved)

  // A job moves sooner if others are ahead of it, and a job that's ahead moves in time to be out of
  // the way. So this works from the back of each line.
  var places = List<Place?>.filled(tasks.size, none)
  var starts = List<Int?>.filled(present.lanes.size, none)
  for at, booked in reverse slots {
    invariant are_in_order(places) and are_starts(starts, places)

    invariant every i in at..tasks.size {
      if slots[i] is some(slot) {
        seconds = slot.finish - present.lanes[slot.lane].free_at
        is_timed(places, i, present, seconds, tasks[i].deadline)
      }
    }

    slot = booked else continue
    free_at = present.lanes[slot.lane].free_at
    seconds = slot.finish - free_at
    own = tasks[at].deadline - margin - seconds
    move_at = min(own, starts[slot.lane] else own)
    starts[slot.lane] = move_at
    places[at] = Place { lane: slot.lane, move_at, finish: max(move_at, free_at) + seconds }
  }

  prove places.map(it => it?.lane) == slots.map(it => it?.lane)

  places
}

// Each slot finishes when it would if its machine started on the line as soon as it's free.
fn book_lines(
  present: Schedule,
  tasks: [Task],
  is_wanted: fn(Size) -> Bool,
  reserved: Map<Int, Size>,
) -> List<Slot?> {
  claim result.size == tasks.size
  claim every i in 0..tasks.size { is_booked(result, i, present, tasks) }
  claim every i in 0..tasks.size { result[i] is none or is_wanted(i) or reserved.has(i) }

  var schedule = copy present, slots = List<Slot?>()
  reservations = schedule.reserve(tasks, reserved)
  for at, task in tasks {
    invariant slots.size == at and schedule.lanes.size == present.lanes.size
    invariant every i in 0..at { is_booked(slots, i, present, tasks) }
    invariant every index in 0..present.lanes.size {
      seconds = line_seconds(present, tasks, slots.map(it => it?.lane), index)
      schedule.lanes[index].offer == present.lanes[index].offer
        and schedule.lanes[index].free_at == present.lanes[index].free_at + seconds
    }

    var slot: Slot? = none
    if reservations[at] is some(reservation) {
      // The reserved machine is tried first, as that of a stored place would be.
      schedule.release(reservation)
      slot = schedule.in_time(Task { ..task, stored_lane: reservation.lane }, :reliable)
      if slot is none { panic("a reserved job fits") }
    } else if is_wanted(at) and not task.is_on(:reliable) {
      slot = schedule.in_time(task, :reliable)
    }

    if slot is some(booked) { schedule.book(booked) }
    slots.push(slot)
  }

  slots
}

// ## Terms for the claims

// In each line, no job moves before one that's ahead of it.
pub spec fn are_in_order(places: [Place?]) -> Bool {
  every i in 0..places.size {
    every k in i..places.size {
      if places[i] is some(ahead) and places[k] is some(behind) and ahead.lane == behind.lane {
        ahead.move_at <= behind.move_at
      }
    }
  }
}

// The job and those ahead of it take `seconds`. Its move time is the last that leaves it two
// minutes to spare, or else is that of a job behind it.
spec fn is_timed(places: [Place?], i: Int, present: Schedule, seconds: Int, deadline: Int) -> Bool {
  place = places[i] else return false
  spare = deadline - place.move_at - seconds
  is_hurried = any k in i + 1..places.size {
    places[k]?.lane == place.lane and places[k]?.move_at == place.move_at
  }

  place.finish == max(place.move_at, present.lanes[place.lane].free_at) + seconds
    and (spare == 120 or (spare > 120 and is_hurried))
}

// `starts` has the earliest move time in each line.
spec fn are_starts(starts: [Int?], places: [Place?]) -> Bool {
  none_is_earlier = every i in 0..places.size {
    if places[i] is some(place) { starts[place.lane] is some(start) and start <= place.move_at }
  }

  none_is_earlier and every lane in 0..starts.size {
    if starts[lane] is some(start) {
      any i in 0..places.size { places[i]?.lane == lane and places[i]?.move_at == start }
    }
  }
}

// How long a machine takes over its line. `lanes` says which line each of the first tasks is in.
spec fn line_seconds(present: Schedule, tasks: [Task], lanes: [Size?], index: Int) -> Int {
  if lanes.is_empty() { return 0 }
  last = lanes.size - 1
  ahead = line_seconds(present, tasks, lanes[..last], index)
  lane = present.lanes.get(index) else return ahead
  task = tasks.get(last) else return ahead
  if lanes[last] == index { ahead + lane.offer.time_needed(task.work_left) } else { ahead }
}

pub spec fn is_reliable(present: Schedule, index: Int) -> Bool {
  present.lanes.get(index)?.offer.tier == :reliable
}

spec fn is_booked(slots: [Slot?], i: Int, present: Schedule, tasks: [Task]) -> Bool {
  slot = slots[i] else return true
  seconds = line_seconds(present, tasks, slots.map(it => it?.lane)[..i + 1], slot.lane)
  is_reliable(present, slot.lane)
    and present.is_within_cap(tasks[i], slot.lane)
    and slot.finish == present.lanes[slot.lane].free_at + seconds
    and slot.finish <= tasks[i].deadline
}
