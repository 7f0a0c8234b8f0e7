// Decides whether a reliable worker saves a job that would be late on another reliable machine.
import ./harm { funds_for_takeover, plan_if_assigned, takeover_harms }
import ./offers { Offer }
import ./plan { Entry, Plan }
import ./state { State }
import ./units { Name, Time }

// Each trial plans for the whole queue, while other requests wait.
pub const max_trials = 3

// The worker has called in and has no job, and the `current` plan's lines are stored.
pub fn choose(state: State, current: Plan, ticket: Name, worker: Name, now: Time) -> Entry? {
  // **Takeovers.** A job is only taken if it's late, and would be in time and within its cap.
  claim if succeeds and result is some(entry) {
    current.entries.has(entry)
      and state.workers.row(worker) is some(asker)
      and is_rescue(entry, asker.offer, now)
  }

  // **Moving.** It never comes before a line that's due.
  claim every due in current.entries {
    if succeeds
        and due.place is some(place)
        and place.move_at <= now
        and current.workers.find(worker) == place.lane {
      result is none
    }
  }

  // **Places.** If it takes any money, what's left still pays for every place.
  claim if succeeds and result is some(entry) and state.workers.row(worker) is some(asker) {
    harm.leaves_money_for_places(current, entry.task.cost_on(asker.offer))
  }

  offer = state.worker(worker).offer
  if offer.tier is :cheap { return none }
  lane = current.workers.find(worker) else panic("the worker has called in")
  line_starts = current.head_of_line(lane)?.move_at
  if line_starts is some(move_at) and move_at <= now { return none }

  funds = funds_for_takeover(current, now)
  var trials_left = max_trials
  for entry in current.entries {
    if not would_save(entry, offer, now) or entry.task.cost_on(offer) > funds { continue }

    // A line that's in the way may fit on other machines, but the last trial isn't spent on that.
    finish = now + offer.time_needed(entry.task.work_left)
    if trials_left == 1 and line_starts is some(move_at) and finish > move_at { continue }

    trial = plan_if_assigned(state, entry.task.name, ticket, worker, now)
    if not takeover_harms(current, trial) { return entry }
    trials_left -= 1
    if trials_left == 0 { break }
  }

  none
}

pub fn would_save(entry: Entry, offer: Offer, now: Time) -> Bool {
  entry.outlook is :late(_)
    and entry.task.is_on(:reliable)
    and now + offer.time_needed(entry.task.work_left) <= entry.task.deadline
    and entry.task.cap_allows(offer)
}

// ## Terms for the claims

spec fn is_rescue(entry: Entry, offer: Offer, now: Time) -> Bool {
  task = entry.task
  offer.tier is :reliable
    and task.running?.tier == :reliable
    and entry.flag() is :late
    and task.work_left * 3_600 <= (task.deadline - now - 5) * offer.speed
    and if task.allowance is some(cents) { offer.max_charge(task.work_left) <= cents }
}
