// Draws queues on tight budgets, and checks rule 21 of NOTES.md by what PLAN says before and after
// whole requests, each of which may plan and store the lines more than once.
import ./helpers { Queue, field, queue_after }

type Size100 = Int where 1 <= it <= 15  // in hundreds of units

// the time until the deadline, in halves of a second a unit
type Patience = Int where 3 <= it <= 10
type Few = Int where 1 <= it <= 3

data Terms { pace: Few, rate: Few }

type Event = nothing | cheap_arrives(Terms) | reliable_arrives(Terms) | all_save(Few)

data Arrival { size: Size100, patience: Patience, event: Event }

fn Queue.jobs_where(edit self, test: fn(Str) -> Bool) -> List<Text> {
  listing = @ask("PLAN")
  listing.lines()[1..].filter(line => test(line)).map(line => field(line, "job"))
}

fn Queue.has_stored_place(self, job: Str) -> Bool {
  @state.lines.all().values().any(line => line.jobs.any(name => name == job))
}

fn Queue.expect_places_kept(edit self, request: Str) {
  placed = @jobs_where(line => field(line, "flag") == "ok" and field(line, "move") != "none")
    .filter(job => @has_stored_place(job))
  expect @ask(request).starts_with("OK")
  expect @jobs_where(line => field(line, "flag") == "late").filter(job => placed.has(job)) == []
}

// No time passes, so no checkpoint brings a charge or is behind its schedule.
fn expect_places_kept(arrivals: [Arrival], budget: Int) {
  var queue = queue_after(["BUDGET {budget}"])
  for i, arrival in arrivals {
    work = 100 * arrival.size
    expect queue.ask("SUBMIT j{i} {work} {work * arrival.patience / 2} x") == "OK"
    match arrival.event {
      :nothing => {}
      :cheap_arrives(terms) =>
        expect queue.ask("WORK c{i} cheap {30 * terms.rate} {900 * terms.pace}").starts_with("OK")
      :reliable_arrives(terms) =>
        queue.expect_places_kept("WORK r{i} reliable {150 * terms.rate} {1_800 * (terms.pace + 1)}")
      :all_save(gain) => {
        for job in queue.state.jobs.all().values() {
          ticket = job.assignment()?.ticket else continue
          queue.expect_places_kept("CHECKPOINT {ticket} {job.checkpoint.done + gain * gain} x")
        }
      }
    }
  }
}

test "on any budget, no new reliable worker or checkpoint makes a job with a stored place late" (
  arrivals: [Arrival; 9],
) {
  set_time_limit(120s)
  for budget in 100..=700 by 20 { expect_places_kept(arrivals, budget) }
}
