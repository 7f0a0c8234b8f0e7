// Books jobs on machines, one after another, while the money lasts. The forecast and the move times
// are both worked out on one of these.
import ./offers { Offer, Tier }
import ./units { Name, Progress, Time }

// One machine.
pub data Lane {
  offer: Offer,
  free_at: Int,                      // when it will have finished what's booked on it
  needed_at: Int = Int.max_value(),  // when it has to start on the jobs that have reserved it
}

fn Lane.is_as_good_as(self, other: Lane) -> Bool {
  @offer == other.offer and @free_at <= other.free_at and @needed_at >= other.needed_at
}

// `cost` is the money that's needed on top of what the job already holds.
pub data Slot { lane: Size, tier: Tier, finish: Int, cost: Size }

// What planning needs to know about an unfinished job.
pub data Task {
  name: Name,
  deadline: Time,
  work_left: Progress,
  held: Int = 0,
  running: Slot? = none,      // where it is now, and when it would finish there
  stored_lane: Size? = none,  // the machine whose stored line it's in, if its cap allows that one
  allowance: Int? = none,     // its cap, less what it has spent
  extended_to: Int = 0,       // when its assignment ends, if that has been extended
  is_pinned: Bool = false,    // whether it must move even if a cheap machine has room for it
}

// When the machine of a running job can be counted on for another. A reliable one is only free
// after any extension, or a place in its line would have a move time that it might not keep.
pub fn Task.frees_machine_at(self) -> Int {
  slot = @running else panic("the job is running")
  if slot.tier is :reliable { max(slot.finish, @extended_to) } else { slot.finish }
}

pub fn Task.is_on(self, tier: Tier) -> Bool { @running?.tier == tier }

pub fn Task.is_in_time(self, slot: Slot) -> Bool { slot.finish <= @deadline }

pub fn Task.is_on_course(self) -> Bool { @running is some(slot) and @is_in_time(slot) }

// If the job holds more than it would need, the rest can't be counted on until the job has moved.
pub fn Task.cost_on(self, offer: Offer) -> Size { max(offer.max_charge(@work_left) - @held, 0) }

// Whether the job's cap lets it start an assignment on these terms.
pub fn Task.cap_allows(self, offer: Offer) -> Bool {
  allowance = @allowance else return true
  offer.max_charge(@work_left) <= allowance
}

pub data Schedule { lanes: List<Lane>, funds: Int }

fn Schedule.slot_on(self, task: Task, index: Size) -> Slot {
  lane = @lanes[index]
  finish = lane.free_at + lane.offer.time_needed(task.work_left)
  Slot { lane: index, tier: lane.offer.tier, finish, cost: task.cost_on(lane.offer) }
}

// Returns the slot that finishes first, of those that the funds and the job's cap allow, and that
// leave the reserved time alone. A tie goes to the one that costs less, and then to the first lane.
pub fn Schedule.soonest(self, task: Task, tier: Tier) -> Slot? {
  claim @is_soonest(result, task, tier, @lanes.size)

  var best: Slot? = none
  for index, lane in @lanes {
    if lane.offer.tier != tier or (best is some(slot) and lane.free_at >= slot.finish) { continue }

    // Most of planning's time goes here, and most machines in a large fleet are alike.
    if index > 0 and @lanes[index - 1].is_as_good_as(lane) { continue }

    finish = lane.free_at + lane.offer.time_needed(task.work_left)
    if finish > lane.needed_at or (best is some(slot) and finish > slot.finish) { continue }

    cost = task.cost_on(lane.offer)
    if cost <= @funds and task.cap_allows(lane.offer) {
      best = sooner(best, Slot { lane: index, tier, finish, cost })
    }
  }

  best
}

spec fn Schedule.finish_on(self, task: Task, index: Int) -> Int {
  @lanes[index].free_at + @lanes[index].offer.time_needed(task.work_left)
}

pub spec fn Schedule.is_within_cap(self, task: Task, index: Int) -> Bool {
  lane = @lanes.get(index) else return false
  if task.allowance is some(cents) { lane.offer.max_charge(task.work_left) <= cents }
}

spec fn Schedule.has_room(self, task: Task, tier: Tier, index: Int) -> Bool {
  0 <= index < @lanes.size
    and @lanes[index].offer.tier == tier
    and @finish_on(task, index) <= @lanes[index].needed_at
    and task.cost_on(@lanes[index].offer) <= @funds
    and @is_within_cap(task, index)
}

spec fn Schedule.is_open(self, slot: Slot, task: Task, tier: Tier) -> Bool {
  @has_room(task, tier, slot.lane)
    and slot.finish == @finish_on(task, slot.lane)
    and slot.cost == task.cost_on(@lanes[slot.lane].offer)
}

// None of the first `count` lanes has room to finish the job sooner.
spec fn Schedule.is_soonest(self, best: Slot?, task: Task, tier: Tier, count: Int) -> Bool {
  (if best is some(slot) { @is_open(slot, task, tier) }) and every i in 0..count {
    if @has_room(task, tier, i) { best is some(slot) and slot.finish <= @finish_on(task, i) }
  }
}

// Returns a slot that meets the job's deadline: on the machine of its stored place if that still
// suits, and otherwise the soonest.
pub fn Schedule.in_time(self, task: Task, tier: Tier) -> Slot? {
  // **Fitting.** A slot takes no reserved time or money, and there's one if any lane has room.
  claim if result is some(slot) { @is_open(slot, task, tier) and slot.finish <= task.deadline }
  claim if result is none {
    every i in 0..@lanes.size {
      if @has_room(task, tier, i) { @finish_on(task, i) > task.deadline }
    }
  }

  if task.stored_lane is some(index) and @lanes[index].offer.tier == tier {
    kept = @slot_on(task, index)
    is_free = kept.finish <= @lanes[index].needed_at
    can_pay = kept.cost <= @funds and task.cap_allows(@lanes[index].offer)
    if is_free and task.is_in_time(kept) and can_pay { return kept }
  }

  slot = try @soonest(task, tier)
  if task.is_in_time(slot) { slot } else { none }
}

// A running job's own slot is booked already, so booking it again changes nothing.
pub fn Schedule.book(edit self, slot: Slot) {
  edit lane = @lanes[slot.lane]
  lane.free_at = max(lane.free_at, slot.finish)
  @funds -= slot.cost
}

// `next_needed_at` is when the lane is needed for the reservations behind this one.
pub data Reservation { lane: Size, next_needed_at: Int, cost: Size }

// Keeps the time and the money for jobs that will be booked later, and returns each task's
// reservation, if it has one. The tasks are in order of their deadlines, and `lanes` is by position
// among them.
pub fn Schedule.reserve(edit self, tasks: [Task], lanes: Map<Int, Size>) -> List<Reservation?> {
  claim result.size == tasks.size and @lanes.size == old @lanes.size
  claim every i in 0..@lanes.size {
    @lanes[i].offer == (old @lanes)[i].offer and @lanes[i].free_at == (old @lanes)[i].free_at
  }

  claim every i in 0..tasks.size { result[i] is none or lanes.has(i) }
  claim if lanes.is_empty() {
    self == old self and every it in result { it is none }
  }

  var reservations = List<Reservation?>.filled(tasks.size, none)
  for at, task in reverse tasks {
    index = lanes.get(at) else continue
    edit lane = @lanes[index]
    cost = task.cost_on(lane.offer)
    reservations[at] = Reservation { lane: index, next_needed_at: lane.needed_at, cost }
    lane.needed_at = min(lane.needed_at, task.deadline) - lane.offer.time_needed(task.work_left)
    @funds -= cost
  }

  reservations
}

// Ends the first of a lane's reservations, so that its job can be booked.
pub fn Schedule.release(edit self, reservation: Reservation) {
  @lanes[reservation.lane].needed_at = reservation.next_needed_at
  @funds += reservation.cost
}

// A tie goes to the one that costs less, and then to the first.
pub fn sooner(first: Slot?, second: Slot?) -> Slot? {
  a = first else return second
  b = second else return first
  if (b.finish, b.cost) < (a.finish, a.cost) { b } else { a }
}
