// Draws queues, and checks RENT's `short` against what NOTES.md says that each job needs. It goes
// by the replies, and finds what a cheap machine would still charge by letting it run.
import ./helpers { Queue, field, listed, number, queue_after }

type Size100 = Int where 1 <= it <= 12  // in hundreds of units
type Patience = Int where 1 <= it <= 9  // the time until the deadline, in halves of a second a unit
type Pace = Int where 1 <= it <= 4      // in quarters of a unit a second
type Pause = Int where 0 <= it <= 4     // in steps of 13 seconds

data Terms { price: u8, pace: Pace }

fn Terms.words(self) -> Text { "{@price} {900 * @pace}" }
fn Terms.seconds(self, work: Int) -> Int { 5 + (4 * work).ceil_div(@pace) }

fn Terms.max_charge(self, work: Int) -> Int {
  ((@seconds(work) * 11 / 10 + 60) * @price).ceil_div(3_600)
}

// What follows a job's arrival.
type Event = nothing | cheap_arrives(Terms) | reliable_arrives | workers_save(Pace)

data Arrival { size: Size100, patience: Patience, event: Event, pause: Pause }

fn queue_of(arrivals: [Arrival]) -> Queue {
  var queue = queue_after(["BUDGET 1000000"])
  for i, arrival in arrivals {
    work = 100 * arrival.size
    deadline = queue.now + 5 + work * arrival.patience / 2
    expect queue.ask("SUBMIT j{i} {work} {deadline} x") == "OK"
    match arrival.event {
      :nothing => {}
      :cheap_arrives(terms) => expect queue.ask("WORK c{i} cheap {terms.words()}").starts_with("OK")
      :reliable_arrives => expect queue.ask("WORK r{i} reliable 300 3600").starts_with("OK")
      :workers_save(gain) => queue.save_checkpoints(gain)
    }

    queue.now += 13 * arrival.pause
  }

  queue
}

fn Queue.save_checkpoints(edit self, gain: Int) {
  for job in @state.jobs.all().values() {
    ticket = job.assignment()?.ticket else continue
    reply = @ask("CHECKPOINT {ticket} {job.checkpoint.done + gain} x")
    expect reply is "OK continue" | "OK stop" | "ERR ended"
  }
}

// Returns what more is spent if this ticket's worker sends only heartbeats until `end`.
fn spending_until(take queue: Queue, ticket: Str, end: Int) -> Int {
  before = number(queue.ask("BUDGET"), "spent")
  loop {
    expect queue.ask("HEARTBEAT {ticket}") == "OK continue"
    if queue.now == end { return number(queue.ask("BUDGET"), "spent") - before }
    queue.now = min(queue.now + 60, end)
  }
}

// `line` is the job's line in SPENDING.
fn Queue.need_of(self, line: Str, cheap: Terms, reliable: Terms) -> Int {
  job = @state.job(field(line, "job"))
  running = job.assignment()
  if running?.offer.tier == :reliable { return 0 }

  (work, deadline) = (job.work_left(), job.order.deadline)
  room = job.cap.map(cap => cap - job.spent()) else Int.max_value()
  (allows_cheap, allows_move) = (cheap.max_charge(work) <= room, reliable.max_charge(work) <= room)
  if not allows_move {
    return if running is none and allows_cheap { cheap.max_charge(work) } else { 0 }
  }

  if running is none and not allows_cheap { return reliable.max_charge(work) }

  last_second = deadline - reliable.seconds(work)
  move_cost = reliable.max_charge(work) - number(line, "held")
  cheap_cost = if running is none { cheap.max_charge(work) } else { 0 }
  for_now = if 0 <= last_second - @now <= 720 { max(move_cost, 0) } else { cheap_cost }
  if @now > last_second or (allows_cheap and @now + cheap.seconds(work) <= deadline) {
    return for_now
  }

  assignment = running else return max(for_now, move_cost)
  if assignment.expected_finish <= deadline { return for_now }
  end = min(last_second, assignment.ends())
  max(for_now, move_cost + spending_until(copy self, assignment.ticket, end))
}

fn expect_exact_short(take queue: Queue, cheap: Terms, reliable: Terms) {
  expect queue.ask("QUOTE cheap {cheap.words()}") == "OK"
  expect queue.ask("QUOTE reliable {reliable.words()}") == "OK"

  needed = listed(queue.ask("SPENDING")).sum(line => queue.need_of(line, cheap, reliable))
  budget = queue.ask("BUDGET")
  for left in [0, max(needed - 1, 0), needed, needed + 1] {
    expect queue.ask("BUDGET {number(budget, "spent") + number(budget, "held") + left}") == "OK"
    expect number(queue.ask("RENT"), "short") == max(needed - left, 0)
  }
}

test "`short` is exactly what the jobs need, certain moves included, beyond what's left" (
  arrivals: [Arrival; 8],
  cheap: Terms,
  reliable: Terms,
) {
  set_time_limit(120s)
  expect_exact_short(queue_of(arrivals), cheap, reliable)
}

test "`short` has nothing for a quote that a job's cap rules out" (
  arrivals: [Arrival; 8],
  extras: [u8; 8],
  cheap: Terms,
  reliable: Terms,
) {
  set_time_limit(120s)
  var queue = queue_of(arrivals)
  for i, extra in extras {
    job = queue.state.job("j{i}")
    expect queue.ask("CAP j{i} {job.spent() + job.held() + extra / 2}") == "OK"
  }

  expect_exact_short(queue, cheap, reliable)
}
