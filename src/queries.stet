// The commands that only read.
import ./advice
import ./jobs { Job }
import ./places
import ./plan { Entry }
import ./protocol { Query }
import ./state { State }
import ./units { Name, Time }

const page_size = 1_000
const paused_prospects = "move=none finish=none flag=late"

// Returns the reply, as it stands once the workers that have vanished are left out.
pub fn run(take state: State, query: Query, now: Time, grace: Size) -> Text {
  // allow(lost-edit): the next command makes the same changes, and saves them.
  state.expire(now, grace)
  match query {
    :status(name) => {
      job = state.job(name)
      "OK {describe(name, job)} {prospects(state, name, job, now)} data={job.checkpoint.data}"
    }
    :plan => listing(describe_open_jobs(state, now))
    :rent => {
      rent = advice.recommend(state, now)
      "OK cheap={or_none(rent.cheap)} reliable={or_none(rent.reliable)} "
        + "standby={or_none(rent.standby)} short={rent.shortfall}"
    }
    :budget => {
      budget = state.budget
      "OK limit={budget.limit} spent={budget.spent} held={budget.held} left={budget.remaining()}"
    }
    :spending(after) => {
      page = state.jobs.all().after(after else "").limit(page_size)
      listing(page.to_list().map(((name, job)) => describe_spending(name, job)))
    }
  }
}

fn listing(lines: [Text]) -> Text {
  var reply = "OK {lines.size}"
  for line in lines { reply.add("\n{line}") }
  reply
}

// The plan has these jobs in the same order, but leaves out the paused ones.
fn describe_open_jobs(state: State, now: Time) -> List<Text> {
  current = places.make_plan(state, now)
  var lines = List<Text>(), planned = 0
  for row in state.jobs.all_by(it => it.open) {
    job = row.value()
    if job.status is :paused {
      lines.push("{describe(row.key(), job)} {paused_prospects}")
    } else {
      lines.push("{describe(row.key(), job)} {describe_entry(current.entries[planned])}")
      planned += 1
    }
  }

  lines
}

fn describe_spending(name: Name, job: Job) -> Text {
  "job={name} spent={job.spent()} cheap={job.spent_on_cheap} reliable={job.spent_on_reliable} "
    + "held={job.held()}"
}

fn describe(name: Name, job: Job) -> Text {
  status: Text = match job.status {
    :waiting => "waiting"
    :running(assignment) => "{assignment.offer.tier.name} worker={assignment.worker}"
    :paused => "paused"
    :finished(_) => "finished"
    :canceled => "canceled"
  }

  var line = "job={name} state={status} done={job.checkpoint.done} work={job.order.work} "
    + "deadline={job.order.deadline} spent={job.spent()}"
  if job.cap is some(cap) { line.add(" cap={cap}") }
  if job.failures is some(failures) {
    line.add(" failures={failures.count} reason={failures.latest_reason}")
  }

  line
}

fn prospects(state: State, name: Name, job: Job, now: Time) -> Text {
  match job.status {
    :waiting | :running(_) => describe_entry(places.make_plan(state, now).entry(name))
    :paused => paused_prospects
    :finished(at) =>
      "move=none finish={at} flag={if at <= job.order.deadline { "ok" } else { "late" }}"
    :canceled => "move=none finish=none flag=none"
  }
}

fn describe_entry(entry: Entry) -> Text {
  "move={or_none(entry.move_at)} finish={or_none(entry.finish())} " + "flag={entry.flag().name}"
}

fn or_none(time: Int?) -> Text {
  if time is some(at) { "{at}" } else { "none" }
}
