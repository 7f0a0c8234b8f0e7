// The commands that write. Each one edits a draft of the State, which is discarded if the command
// is rejected.
import ./dispatch
import ./extensions
import ./jobs { Assignment }
import ./places
import ./plan { Plan }
import ./protocol { Command }
import ./state { State }
import ./takeovers
import ./units { Name, Time }

// Returns the reply. `grace` is how many seconds of a worker's silence may be the server's own
// doing, and `new_ticket` is used if the command makes an assignment.
pub fn run(edit state: State, command: Command, now: Time, grace: Size, new_ticket: Name) -> Text {
  // **Tickets.** A job's checkpoint or spending only changes by a report with its current ticket,
  // and it's then billed for exactly its time so far.
  claim every name: Name {
    if succeeds
        and (old state).jobs.row(name) is some(earlier)
        and state.jobs.row(name) is some(later) {
      (later.checkpoint == earlier.checkpoint and later.spent() == earlier.spent())
        or (command is :report(ticket, _) | :report_failure(ticket, _) | :extend(ticket, _)
          and earlier.is_held_by(ticket, now, grace)
          and later.is_billed_until(now, earlier))
    }
  }

  // **Keeping.** A job stays in the queue until its work is done, or it's canceled by name.
  claim every name: Name {
    if succeeds and (old state).jobs.row(name)?.is_open() == true {
      state.jobs.row(name) is some(job)
        and (job.is_open() or job.work_left() == 0 or command == :cancel(name))
    }
  }

  // **Confirming.** If a checkpoint is accepted, the ticket's job has it.
  claim if succeeds and command is :report(ticket, some(saved)) {
    any name: Name {
      (old state).jobs.row(name) is some(earlier)
        and earlier.is_held_by(ticket, now, grace)
        and state.jobs.row(name)?.checkpoint == saved
    }
  }

  // **The owner's limit.** The budget only ever changes to what a BUDGET command says.
  claim if succeeds {
    state.budget.limit
      == if command is :set_budget(limit) { limit } else { (old state).budget.limit }
  }

  // **Pausing.** A job is only paused by name or by its third failure. It then stays paused, and so
  // has no machine, until it's resumed or canceled by name.
  claim every name: Name {
    if succeeds
        and (old state).jobs.row(name) is some(earlier)
        and state.jobs.row(name) is some(later) {
      if earlier.status is :paused {
        later.status is :paused or command == :resume(name) or command == :cancel(name)
      } else {
        later.status is not :paused
          or command == :pause(name)
          or later.is_third_failure_since(earlier)
      }
    }
  }

  // **The owner's caps.** A job's cap only ever changes to what a CAP command says.
  claim every name: Name {
    if succeeds
        and (old state).jobs.row(name) is some(earlier)
        and state.jobs.row(name) is some(later) {
      later.cap == if command is :set_cap(job, cap) and job == name { cap } else { earlier.cap }
    }
  }

  // **Extending.** An assignment keeps the time that it has, unless the worker that has it now asks
  // for more. It then gets no more than it asked for, or than twice what it was first allowed.
  claim every name: Name {
    if succeeds and state.jobs.row(name) is some(later) {
      later.has_no_more_time_than((old state).jobs.row(name))
        or (command is :work(_, _) and later.is_newly_assigned(new_ticket, now))
        or (command is :extend(ticket, until)
          and (old state).jobs.row(name) is some(earlier)
          and earlier.is_held_by(ticket, now, grace)
          and later.is_extended_since(earlier, until))
    }
  }

  // The rules that are checked on every save rest on these.
  claim if succeeds { state.has_only_charges_since(old state) }
  claim if succeeds { state.totals_follow(old state) }

  state.expire(now, grace)
  match command {
    :submit(name, order, payload) => {
      state.submit(name, order, payload)
      "OK"
    }
    :cancel(name) => {
      state.cancel(name)
      "OK"
    }
    :pause(name) => {
      state.pause(name)
      "OK"
    }
    :resume(name) => {
      state.resume(name)
      "OK"
    }
    :set_cap(name, cap) => {
      state.set_cap(name, cap)
      "OK"
    }
    :set_budget(limit) => {
      state.set_budget(limit)
      "OK"
    }
    :quote(offer) => {
      state.quotes.update(offer)
      "OK"
    }
    :work(worker, offer) => {
      current = places.call_in(edit state, worker, offer, now)
      name = choose_job(state, current, new_ticket, worker, now) else return "OK idle"
      state.assign(name, new_ticket, worker, offer, now)
      assignment_reply(state, name)
    }
    :report(ticket, checkpoint) => {
      name = places.hear_from(edit state, ticket, checkpoint, now)
      if not state.job(name).is_open() { return "OK finished" }
      if checkpoint is none or not dispatch.should_make_way(edit state, name, now) {
        return "OK continue"
      }

      state.interrupt(name)
      "OK stop"
    }
    :report_failure(ticket, reason) => {
      name = places.hear_from(edit state, ticket, none, now)
      state.record_failure(name, reason)
      "OK stop"
    }
    :extend(ticket, until) => {
      name = places.hear_from(edit state, ticket, none, now)
      granted = extensions.limit_for_places(edit state, name, ticket, until, now)
      state.extend(name, ticket, granted, now)
      "OK {describe_limits(state.job(name).assignment() else panic("the job is running"))}"
    }
  }
}

fn choose_job(state: State, current: Plan, ticket: Name, worker: Name, now: Time) -> Name? {
  if takeovers.choose(state, current, ticket, worker, now) is some(entry) { return entry.task.name }
  name = try dispatch.next_job(current, worker, state.worker(worker).offer, now)?.task.name
  if dispatch.would_cost_a_place(state, current, name, ticket, worker, now) { none } else { name }
}

fn assignment_reply(state: State, name: Name) -> Text {
  job = state.job(name)
  assignment = job.assignment() else panic("the job has just been assigned")
  "OK job={name} ticket={assignment.ticket} done={job.checkpoint.done} work={job.order.work} "
    + "{describe_limits(assignment)} payload={state.payload(name)} data={job.checkpoint.data}"
}

fn describe_limits(assignment: Assignment) -> Text {
  "until={assignment.ends()} max_charge={assignment.max_charge()}"
}
