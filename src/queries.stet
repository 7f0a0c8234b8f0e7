// The commands that only read.
import ./advice
import ./jobs { Job }
import ./plan { Entry }
import ./protocol { Query }
import ./state { State }
import ./units { Name, Time }

const page_size = 1_000

// Returns the reply, as it stands once the workers that have vanished are left out.
pub fn run(take state: State, query: Query, now: Time) -> Text {
  // allow(lost-edit): the next command makes the same changes, and saves them.
  state.expire(now)
  match query {
    :status(name) => {
      job = state.job(name)
      "OK {describe(name, job)} {prospects(state, name, job, now)} data={job.checkpoint.data}"
    }
    :plan => listing(plan.make(state, now).entries.map(entry => {
      "{describe(entry.task.name, state.job(entry.task.name))} {describe_entry(entry)}"
    }))
    :rent => {
      rent = advice.recommend(state, now)
      "OK cheap={or_none(rent.cheap)} reliable={or_none(rent.reliable)} "
        + "standby={or_none(rent.standby)} short={rent.shortfall}"
    }
    :budget => {
      budget = state.budget
      "OK limit={budget.limit} spent={budget.spent} held={budget.held} left={budget.remaining()}"
    }
    :spending(after) => {
      page = state.jobs.all().after(after else "").limit(page_size)
      listing(page.to_list().map(((name, job)) => describe_spending(name, job)))
    }
  }
}

fn listing(lines: [Text]) -> Text {
  var reply = "OK {lines.size}"
  for line in lines { reply.add("\n{line}") }
  reply
}

fn describe_spending(name: Name, job: Job) -> Text {
  "job={name} spent={job.spent()} cheap={job.spent_on_cheap} reliable={job.spent_on_reliable} "
    + "held={job.held()}"
}

fn describe(name: Name, job: Job) -> Text {
  status: Text = match job.status {
    :waiting => "waiting"
    :running(assignment) => "{assignment.offer.tier.name} worker={assignment.worker}"
    :finished(_) => "finished"
    :canceled => "canceled"
  }

  "job={name} state={status} done={job.checkpoint.done} work={job.order.work} "
    + "deadline={job.order.deadline} spent={job.spent()}"
}

fn prospects(state: State, name: Name, job: Job, now: Time) -> Text {
  match job.status {
    :waiting | :running(_) => describe_entry(plan.make(state, now).entry(name))
    :finished(at) =>
      "move=none finish={at} flag={if at <= job.order.deadline { "ok" } else { "late" }}"
    :canceled => "move=none finish=none flag=none"
  }
}

fn describe_entry(entry: Entry) -> Text {
  "move={or_none(entry.move_at)} finish={or_none(entry.finish())} " + "flag={entry.flag().name}"
}

fn or_none(time: Int?) -> Text {
  if time is some(at) { "{at}" } else { "none" }
}
