// Draws queues, rents the machines that RENT asks for, and checks the count against the flags that
// PLAN then shows. Every reliable machine matches the quote, and does a unit a second.
import ./helpers { Queue, field, number, queue_after }

const reliable_terms = "reliable 300 3600"

type Size100 = Int where 1 <= it <= 30   // in hundreds of units
type Slack100 = Int where 0 <= it <= 24  // how long a job can wait, in hundreds of seconds

// What follows a job's arrival.
type Event = nothing | reliable_arrives | cheap_arrives | time_passes

data Arrival { size: Size100, slack: Slack100, event: Event }

fn queue_of(arrivals: [Arrival], budget: Int) -> Queue {
  var queue = queue_after(["BUDGET {budget}", "QUOTE {reliable_terms}", "QUOTE cheap 30 900"])
  for i, arrival in arrivals {
    deadline = queue.now + 5 + 100 * (arrival.size + arrival.slack)
    expect queue.ask("SUBMIT j{i} {100 * arrival.size} {deadline} x") == "OK"
    match arrival.event {
      :nothing => {}
      :reliable_arrives => _ = queue.rent_one()
      :cheap_arrives => expect queue.ask("WORK c{i} cheap 30 900").starts_with("OK")
      :time_passes => queue.now += 25
    }
  }

  // A write makes the queue forget the workers that have vanished.
  expect queue.ask("QUOTE {reliable_terms}") == "OK"
  queue
}

fn Queue.advised(edit self) -> Int { number(@ask("RENT"), "reliable") }

fn Queue.reliable_names(self) -> List<Text> {
  @state.workers.all().keys().filter(name => name.starts_with("r")).map(name => Text(name))
}

fn Queue.rented(self) -> Int { @reliable_names().size }

// Returns whether the new machine was given a job.
fn Queue.rent_one(edit self) -> Bool {
  reply = @ask("WORK r{@now.zero_pad(3)}-{@rented().zero_pad(3)} {reliable_terms}")
  expect reply.starts_with("OK")
  reply != "OK idle"
}

fn Queue.rent_up_to(edit self, count: Int) {
  while @rented() < count { _ = @rent_one() }
}

fn seconds(line: Str) -> Int { number(line, "work") + 5 }

fn slack(line: Str, now: Int) -> Int { number(line, "deadline") - seconds(line) - now }

fn move_cost(line: Str) -> Int { (seconds(line) * 11 / 10 + 60).ceil_div(12) }

// Whether it's pressing, apart from the budget, and has yet to move.
fn is_near(line: Str, now: Int) -> Bool {
  if field(line, "cap").to_int() is some(cap) and number(line, "spent") + move_cost(line) > cap {
    return false
  }

  field(line, "state") != "reliable" and 0 <= slack(line, now) <= 720
}

// Returns those that the budget covers even if every job that isn't late has to move.
fn Queue.pressing_and_late(edit self) -> List<Text> {
  lines = @plan_lines()
  kept = lines.filter(line => field(line, "flag") != "late").sum(line => move_cost(line))
  funds = number(@ask("BUDGET"), "left") - kept
  lines
    .filter(
      line => field(line, "flag") == "late" and is_near(line, @now) and move_cost(line) <= funds
    )
    .map(line => field(line, "job"))
}

// Whether more machines would save a pressing job.
fn Queue.is_short(edit self) -> Bool {
  late = @pressing_and_late()
  if late.is_empty() { return false }
  var richer = copy self
  richer.rent_up_to(@rented() + @plan_lines().size)
  late.any(job => richer.ask_for("STATUS {job}", "flag") != "late")
}

// How many machines the running and the pressing jobs would need if there were no others.
fn Queue.count_alone(edit self) -> Int {
  lines = @plan_lines()
  running = lines.filter(line => field(line, "state") == "reliable")
  for idle in 0..=lines.size {
    var waits = running.map(line => max(number(line, "finish") - @now, 1)) + List.filled(idle, 0)
    var all_start = true
    for line in lines.filter(it => is_near(it, @now)) {
      waits.sort()
      all_start = waits.first() is some(wait) and wait <= max(slack(line, @now) - 120, 0)
      if not all_start { break }
      waits[0] += seconds(line)
    }

    if all_start { return waits.size }
  }

  panic("a machine each is enough")
}

fn expect_enough_advised(take queue: Queue) {
  advised = queue.advised()
  if queue.is_short() { expect advised > queue.rented() }
  queue.rent_up_to(advised)
  expect not queue.is_short()
}

test "on any budget, RENT asks for more machines while they'd save a pressing job" (
  arrivals: [Arrival; 8],
  tight_budget: u8,
) {
  set_time_limit(120s)
  for budget in [1_000_000, 300 + 4 * Int(tight_budget)] {
    for size in 2..=arrivals.size { expect_enough_advised(queue_of(arrivals[..size], budget)) }
  }
}

test "RENT asks for enough machines when jobs have caps" (arrivals: [Arrival; 8], extras: [u8; 8]) {
  set_time_limit(120s)
  var queue = queue_of(arrivals, 1_000_000)
  for i, extra in extras {
    job = queue.state.job("j{i}")
    expect queue.ask("CAP j{i} {job.held() + extra}") == "OK"
    expect_enough_advised(copy queue)
  }
}

// A third machine would take j1 from its cheap one, which could then finish j0.
test "no machine is asked for a job whose cap rules it out, even if it would free a cheap one" {
  events: List<(Slack100, Event)> = [
    (4, :nothing),
    (0, :cheap_arrives),
    (1, :time_passes),
    (0, :cheap_arrives),
    (0, :cheap_arrives),
    (0, :time_passes),
    (0, :time_passes),
    (0, :reliable_arrives),
  ]
  var queue = queue_of(events.map(((slack, event)) => Arrival { size: 1, slack, event }), 1_000_000)
  expect queue.ask("CAP j0 5") == "OK"
  expect queue.advised() == 2
  expect_enough_advised(queue)
}

fn expect_steady_count(arrivals: [Arrival]) {
  var queue = queue_of(arrivals, 1_000_000), has_started_a_job = false
  advised = queue.advised()
  least = queue.count_alone()
  expect advised >= least
  for count in queue.rented()..advised {
    if count >= least { expect not queue.pressing_and_late().is_empty() }
    has_started_a_job = queue.rent_one() or has_started_a_job
    if not has_started_a_job { expect queue.advised() == advised }
  }

  expect queue.pressing_and_late() == []
}

test "RENT asks for no machine that isn't needed, and doesn't take back one that's waiting" (
  arrivals: [Arrival; 6],
) {
  set_time_limit(120s)
  for size in 2..=arrivals.size { expect_steady_count(arrivals[..size]) }
}

test "the count doesn't fall when the old lines held more than new ones would" {
  expect_steady_count([
    Arrival { size: 10, slack: 8, event: :time_passes },
    Arrival { size: 8, slack: 10, event: :reliable_arrives },
    Arrival { size: 8, slack: 10, event: :reliable_arrives },
    Arrival { size: 3, slack: 8, event: :cheap_arrives },
    Arrival { size: 2, slack: 1, event: :time_passes },
    Arrival { size: 1, slack: 0, event: :cheap_arrives },
  ])
}

// ## Cheap machines

const spot_terms = "cheap 60 3600"

fn Queue.cheap_rented(self) -> Int {
  @state.workers.all().values().count(worker => worker.offer.tier is :cheap)
}

fn Queue.rent_cheap_as_advised(edit self) {
  for i in @cheap_rented()..number(@ask("RENT"), "cheap") {
    expect @ask("WORK c{i} {spot_terms}").starts_with("OK")
  }
}

// No checkpoint is sent, so no job makes way.
test "with the cheap machines that RENT asks for, no job is late for want of one" (
  arrivals: [(Size100, Slack100); 8],
) {
  var queue = queue_after(["BUDGET 1000000", "QUOTE {spot_terms}"])
  for i, (size, slack) in arrivals {
    expect queue.ask("SUBMIT j{i} {100 * size} {5 + 100 * size + 400 * slack} x") == "OK"
    queue.rent_cheap_as_advised()
    expect queue.ask("PLAN").count("flag=late") == 0
  }
}

fn spot_cost(line: Str) -> Int { (seconds(line) * 11 / 10 + 60).ceil_div(60) }

// A cheap machine is as fast as a reliable one here, so no move is certain.
test "on any budget, RENT leaves no job late that a cheap machine could save with spare money" (
  arrivals: [(Size100, Slack100); 5],
) {
  set_time_limit(120s)
  for budget in 0..=250 by 5 {
    var queue = queue_after(["BUDGET {budget}", "QUOTE {reliable_terms}", "QUOTE {spot_terms}"])
    for i, (size, slack) in arrivals {
      expect queue.ask("SUBMIT j{i} {100 * size} {5 + 100 * (size + slack)} x") == "OK"
      if queue.advised() > 0 { break }

      queue.rent_cheap_as_advised()
      (late, in_time) = (queue.lines_with("flag=late"), queue.lines_with("flag=exposed"))
      spare = number(queue.ask("BUDGET"), "left")
        - in_time.filter(line => line.contains("state=waiting")).sum(line => spot_cost(line))
      for line in late { expect spot_cost(line) > spare }
    }
  }
}

fn Queue.lines_with(edit self, word: Str) -> List<Text> {
  @plan_lines().filter(line => line.contains(word))
}
