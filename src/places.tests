// Jobs that keep their stored places, by rules 9 and 21 of NOTES.md.
import ./helpers { Few, Queue, field, queue_after, r1_asks, r2_asks }

// ## New jobs, lost machines and less money

// r1 has the time for only one of these, and only it can save b.
test "a job that must move keeps its place when an exposed one loses its cheap machine" {
  var queue = queue_after([
    "BUDGET 100000",
    r1_asks,
    "SUBMIT a 600 1300 x",
    "SUBMIT b 900 1400 x",
    "WORK c1 cheap 30 1800",
    "WORK c2 cheap 30 1800",
  ])
  expect queue.ask_for("STATUS a", "worker move flag") == "c1 none exposed"
  for now in 0..375 by 5 {
    queue.now = now
    expect queue.ask("HEARTBEAT t2") == "OK continue"
    expect queue.ask(r1_asks) == "OK idle"
    expect queue.ask_for("STATUS b", "move flag") == "375 ok"
    expect queue.ask_for("STATUS a", "flag") == if now <= 60 { "exposed" } else { "late" }
  }

  queue.now = 375
  expect queue.ask_for(r1_asks, "job") == "b"
}

test "a new job goes ahead of one that must move only if both are then in time" {
  var queue = queue_after(["BUDGET 100000", "SUBMIT b 900 1400 x", r1_asks])
  work = each(490, 491)
  expect queue.ask("SUBMIT a {work} 1300 x") == "OK"
  expect queue.ask_for("STATUS a", "flag") == if work == 490 { "ok" } else { "late" }
  expect queue.ask_for("STATUS b", "move flag") == if work == 490 { "-120 ok" } else { "375 ok" }
}

test "a backup still gives way to a job that must move, while another job's place is being kept" {
  var queue = queue_after([
    "BUDGET 100000",
    "SUBMIT backed 900 3000 x",
    "WORK c1 cheap 30 1800",
    "SUBMIT b 900 1400 x",
    r1_asks,
  ])
  expect queue.ask_for("STATUS backed", "state flag") == "cheap ok"
  queue.send(["SUBMIT a 600 1300 x", "SUBMIT c 2000 2950 x"])
  expect queue.flags("a b c backed") == "late ok ok exposed"
}

test "a job keeps a place that it got while the reliable worker was busy" {
  var queue =
    queue_after(["BUDGET 100000", "SUBMIT first 95 100 x", r1_asks, "SUBMIT b 900 1400 x"])
  expect queue.ask(each("HEARTBEAT t1", "CHECKPOINT t1 1 x")) == "OK continue"
  expect queue.ask("SUBMIT a 600 1300 x") == "OK"
  expect queue.ask_for("STATUS a", "flag") == "late"
  expect queue.ask_for("STATUS b", "move flag") == "375 ok"
}

// The move of a needs 61 cents, and that of b needs 88.
test "a new job gets money ahead of one that must move only if there's enough for both" {
  budget = each(148, 149)
  var queue =
    queue_after(["BUDGET {budget}", "SUBMIT b 900 9000 x", r1_asks, "SUBMIT a 600 5000 x"])
  expect queue.ask_for("STATUS a", "flag") == if budget == 149 { "ok" } else { "late" }
  expect queue.ask_for("STATUS b", "flag") == "ok"
}

test "if the budget is cut, the jobs that had a place get what's left by deadline" {
  var queue = queue_after(["BUDGET 149", "SUBMIT b 900 9000 x", "SUBMIT a 600 5000 x", r1_asks])
  expect queue.ask("BUDGET 148") == "OK"
  expect queue.ask_for("STATUS a", "flag") == "ok"
  expect queue.ask_for("STATUS b", "move flag") == "none late"
}

// Rules 5 and 8 pull against each other here, and rule 8 wins.
test "a backup gives way to a job that has lost its cheap machine, and its flag says so" {
  var queue = queue_after([
    "BUDGET 100000",
    "SUBMIT a 900 1400 x",
    "WORK c1 cheap 30 3600",
    "SUBMIT b 900 1500 x",
    "WORK c2 cheap 30 3600",
    r1_asks,
  ])
  expect queue.ask_for("STATUS a", "move flag") == "375 ok"
  expect queue.ask_for("STATUS b", "move flag") == "none exposed"

  queue.now = 60
  expect queue.ask(r1_asks) == "OK idle"
  a_lasts = each(true, false)
  if a_lasts { expect queue.ask("HEARTBEAT t1") == "OK continue" }
  queue.now = 61
  expect queue.ask_for("STATUS a", "flag") == if a_lasts { "exposed" } else { "ok" }
  expect queue.ask_for("STATUS b", "flag") == if a_lasts { "ok" } else { "late" }
}

// Keeping b's money from the new job is what would leave a without any.
test "keeping one job's place doesn't make another job late that has one" {
  var queue = queue_after([
    "BUDGET 53",
    "WORK c1 cheap 90 3600",
    "SUBMIT a 700 1400 x",
    "SUBMIT b 1100 2750 x",
    "WORK rex reliable 150 7200",
  ])
  expect queue.ask("PLAN").count("flag=ok") == 2
  expect queue.ask("SUBMIT new 600 1100 x") == "OK"
  expect queue.flags("a b new") == "ok ok late"
}

test "a new job doesn't get the money of any of the jobs that have places, however many" {
  count = each(1..=8)
  var queue = queue_after(["BUDGET {count * 97}", "WORK c1 cheap 300 3600"])
  for i in 0..count { expect queue.ask("SUBMIT j{i} 995 90000 x") == "OK" }
  expect queue.ask(r1_asks) == "OK idle"
  expect queue.ask("SUBMIT new 995 9000 x") == "OK"
  expect queue.ask_for("STATUS new", "flag") == "late"
  expect queue.ask("PLAN").count("flag=ok") == count
}

// Rules 7 and 8 win over rule 9: a's place goes to b by deadline, and then its money goes to c.
test "a job's place isn't protected once a new cheap machine could finish it" {
  var queue = queue_after([
    "BUDGET 97",
    "SUBMIT a 500 2450 x",
    r1_asks,
    "SUBMIT b 700 1550 x",
    "SUBMIT c 600 2000 x",
  ])
  expect queue.ask_for("STATUS a", "flag") == "ok"
  expect queue.ask_for("WORK c1 cheap 60 1800", "job") == "b"
  expect queue.ask_for("STATUS a", "flag") == "late"
}

// ## New reliable workers and checkpoints

test "a job that must move keeps its time and money when another reliable worker calls in" {
  var queue = queue_after([
    "BUDGET 290",
    "SUBMIT a 695 1100 x",
    "WORK c1 cheap 60 1800",
    "SUBMIT b 595 1200 x",
    "SUBMIT film 1495 4500 x",
    "SUBMIT c 995 4000 x",
    r1_asks,
    r1_asks,
  ])

  // A large queue looks less far ahead. These jobs get no machine or money.
  for i in 0..each(0, 200) { queue.send(["SUBMIT j{i} 995 9000 x", "CAP j{i} 0"]) }

  expect queue.flags("a film b c") == "ok ok late exposed"
  for request in [r2_asks, r1_asks, r2_asks] {
    expect queue.ask(request) == "OK idle"
    expect queue.flags("a film") == "ok ok"
  }
}

test "a job that must move keeps its time and money when another saves a checkpoint" {
  var queue = queue_after([
    "BUDGET 440",
    "WORK c0 cheap 60 1800",
    "SUBMIT a 1295 2500 x",
    "SUBMIT film 1295 6200 x",
    "WORK c1 cheap 60 600",
    "SUBMIT b 795 2200 x",
    "SUBMIT c 1395 4500 x",
    "SUBMIT d 1495 2600 x",
    r1_asks,
    r2_asks,
    r1_asks,
    r2_asks,
  ])
  expect queue.flags("a b film d") == "ok ok ok late"
  for request in ["CHECKPOINT t1 1 x", r1_asks, r2_asks] {
    expect queue.ask(request).starts_with("OK")
    expect queue.flags("a b film") == "ok ok ok"
  }
}

// ## Drawn queues

// These check rule 21 on tight budgets, by what PLAN says before and after whole requests, each of
// which may plan and store the lines more than once.

type Size100 = Int where 1 <= it <= 15  // in hundreds of units

// the time until the deadline, in halves of a second a unit
type Patience = Int where 3 <= it <= 10

data Terms { pace: Few, rate: Few }

type Event = nothing | cheap_arrives(Terms) | reliable_arrives(Terms) | all_save(Few)

data Arrival { size: Size100, patience: Patience, event: Event }

fn Queue.jobs_where(edit self, test: fn(Str) -> Bool) -> List<Text> {
  @plan_lines().filter(line => test(line)).map(line => field(line, "job"))
}

fn Queue.has_stored_place(self, job: Str) -> Bool {
  @state.lines.all().values().any(line => line.jobs.any(name => name == job))
}

fn Queue.expect_places_kept(edit self, request: Str) {
  placed = @jobs_where(line => field(line, "flag") == "ok" and field(line, "move") != "none")
    .filter(job => @has_stored_place(job))
  expect @ask(request).starts_with("OK")
  expect @jobs_where(line => field(line, "flag") == "late").filter(job => placed.has(job)) == []
}

// No time passes, so no checkpoint brings a charge or is behind its schedule.
fn expect_arrivals_keep_places(arrivals: [Arrival], budget: Int) {
  var queue = queue_after(["BUDGET {budget}"])
  for i, arrival in arrivals {
    work = 100 * arrival.size
    expect queue.ask("SUBMIT j{i} {work} {work * arrival.patience / 2} x") == "OK"
    match arrival.event {
      :nothing => {}
      :cheap_arrives(terms) =>
        expect queue.ask("WORK c{i} cheap {30 * terms.rate} {900 * terms.pace}").starts_with("OK")
      :reliable_arrives(terms) =>
        queue.expect_places_kept("WORK r{i} reliable {150 * terms.rate} {1_800 * (terms.pace + 1)}")
      :all_save(gain) => {
        for job in queue.state.jobs.all().values() {
          ticket = job.assignment()?.ticket else continue
          queue.expect_places_kept("CHECKPOINT {ticket} {job.checkpoint.done + gain * gain} x")
        }
      }
    }
  }
}

test "on any budget, no new reliable worker or checkpoint makes a job with a stored place late" (
  arrivals: [Arrival; 9],
) {
  set_time_limit(120s)
  for budget in 100..=700 by 20 { expect_arrivals_keep_places(arrivals, budget) }
}

// ## Rare queues

// The requests are separated by commas, and the last is the one that's checked.
fn expect_last_keeps_places(history: Str) {
  requests = history.split(',').map(request => request.trim())
  var queue = queue_after(requests[..requests.size - 1])
  queue.expect_places_kept(requests[requests.size - 1])
}

test "a job keeps its place if the new worker's first move would leave it late" {
  expect_last_keeps_places("""
    BUDGET 236, SUBMIT a 295 750 x, WORK c1 cheap 60 1800, SUBMIT b 1195 4800 x,
    SUBMIT c 595 900 x, WORK c2 cheap 60 1800, SUBMIT film 695 1750 x, SUBMIT d 395 1600 x,
    WORK r1 reliable 300 3600, SUBMIT e 195 300 x, WORK r2 reliable 300 3600
    """)
}

test "a job keeps its place if just one of the moves that are due would leave it late" {
  expect_last_keeps_places("""
    BUDGET 755, SUBMIT a 495 730 x, SUBMIT b 1395 2080 x, SUBMIT c 995 1480 x,
    SUBMIT d 1395 4880 x, SUBMIT e 395 1200 x, SUBMIT f 695 3850 x, CAP f 49,
    SUBMIT g 1095 5500 x, WORK c1 cheap 60 1800, SUBMIT h 1195 3600 x, SUBMIT film 1495 6750 x,
    WORK r2 reliable 300 3600, SUBMIT i 95 300 x, CHECKPOINT t1 1 x, SUBMIT j 595 2100 x,
    WORK r1 reliable 300 3600
    """)
}

test "a job keeps its place if pinning another in the next plan would leave it late" {
  expect_last_keeps_places("""
    BUDGET 282, SUBMIT film 1195 6000 x, SUBMIT a 95 350 x, WORK r1 reliable 300 3600,
    SUBMIT b 1395 6300 x, WORK c1 cheap 60 1800, SUBMIT c 595 900 x, SUBMIT d 1195 4200 x,
    WORK r2 reliable 300 3600
    """)
}

test "a job that has just lost its place doesn't take another's when a new worker comes" {
  expect_last_keeps_places("""
    BUDGET 237, SUBMIT a 1195 3000 x, SUBMIT b 1195 3000 x, SUBMIT c 1495 6750 x,
    WORK r1 reliable 300 7200, SUBMIT d 1295 6500 x, SUBMIT e 95 300 x, SUBMIT film 1095 3300 x,
    WORK c1 cheap 30 1800, SUBMIT f 995 1500 x, WORK r2 reliable 450 7200
    """)
}

test "a checkpoint gives out no places with money that its job still holds" {
  expect_last_keeps_places("""
    BUDGET 251, SUBMIT a 595 2100 x, WORK r1 reliable 300 7200, SUBMIT b 695 1050 x,
    WORK c1 cheap 90 900, SUBMIT film 1195 5400 x, CHECKPOINT t1 1 x, SUBMIT c 1295 1950 x,
    CHECKPOINT t1 2 x, SUBMIT d 295 1350 x, CHECKPOINT t1 418 x
    """)
}

test "a job that has just lost its place doesn't take another's by stopping" {
  expect_last_keeps_places("""
    BUDGET 144, SUBMIT a 295 1200 x, SUBMIT film 995 1500 x, WORK r1 reliable 300 3600,
    SUBMIT b 895 4950 x, WORK c1 cheap 60 1800, SUBMIT c 1395 4900 x, WORK c2 cheap 60 1800,
    SUBMIT d 795 2800 x, CHECKPOINT t1 1 x, CHECKPOINT t2 1 x, SUBMIT e 195 700 x,
    CHECKPOINT t1 2 x
    """)
}

// By 20, r1 no longer has the time for both. The checkpoint shows that c1 is too slow for a.
test "a job that has just lost its place doesn't take another's by falling behind" {
  var queue = queue_after([
    "BUDGET 900",
    "SUBMIT film 795 1200 x",
    "WORK r1 reliable 150 3600",
    "SUBMIT a 395 800 x",
    "WORK c1 cheap 90 1800",
  ])
  queue.now = 20
  queue.expect_places_kept("CHECKPOINT t1 1 x")
  expect queue.flags("film a") == "ok late"
}

// The lines are redrawn at each request, and some backups are displaced each time.
test "no job is pinned in a crowded queue that cheap machines can finish" {
  var queue = queue_after(["BUDGET 1000000"])
  for i in 0..each(90, 300) {
    expect queue.ask("SUBMIT j{i} {500 + i * 7_919 % 2_500} {20_000 + i * 104_729 % 9_000} x")
      == "OK"
    if i % 3 == 0 {
      expect queue.ask("WORK c{i} cheap 60 1800").starts_with("OK job")
    }
  }

  for i in 0..12 {
    expect queue.ask("WORK r{i % 4} reliable 300 {3_600 + i % 4}").starts_with("OK")
    expect make_plan(queue.state, 0).entries.all(entry => not entry.task.is_pinned)
  }
}
