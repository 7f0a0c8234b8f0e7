// Draws crowded queues, and checks who has a place in the reliable workers' lines against the rules
// in NOTES.md. The outlooks come from the plan, and the times and costs are worked out here.
import ./helpers { Few, Queue, number, queue_after }
import ./offers { Offer }
import ./plan { Entry }
import ./units { Name }

type Pace = Int where 1 <= it <= 3      // in units a second, or halves of one on a cheap machine
type Rate = Int where 1 <= it <= 3      // in hundreds of cents an hour, or tens on a cheap machine
type Size100 = Int where 1 <= it <= 9   // in hundreds of units
type Patience = Int where 1 <= it <= 9  // the time until the deadline, in halves of a second a unit

data Terms { pace: Pace, rate: Rate }

// What follows a job's arrival.
type Event = nothing | workers_call_in | time_passes

data Arrival { size: Size100, patience: Patience, event: Event }

// The plan's reliable lines, rebuilt one job at a time.
data Lines { offers: List<Offer>, now: Int, entries: List<Entry>, placed: List<Entry>, funds: Int }

fn seconds_on(offer: Offer, entry: Entry) -> Int {
  5 + (entry.task.work_left * 3_600).ceil_div(offer.speed)
}

fn charge_on(offer: Offer, entry: Entry) -> Int {
  allowed = seconds_on(offer, entry) * 11 / 10 + 60
  (allowed * offer.price).ceil_div(3_600)
}

fn cost_on(offer: Offer, entry: Entry) -> Int { max(charge_on(offer, entry) - entry.task.held, 0) }

fn Lines.cost_of_move(self, entry: Entry) -> Int {
  cost_on(@offers[entry.place?.lane else panic("the job has a place")], entry)
}

fn must_move(entry: Entry) -> Bool {
  entry.outlook is :reliable(_) and not entry.task.is_on(:reliable)
}

// What's kept for a job's cheap machine, because it's ahead of a job that must move.
fn Lines.set_aside(self, entry: Entry) -> Int {
  :cheap(slot) = entry.outlook else return 0
  is_ahead = @entries.any(it => must_move(it) and turn(entry) < turn(it))
  if is_ahead { slot.cost } else { 0 }
}

fn turn(entry: Entry) -> (Int, Text) { (entry.task.deadline, entry.task.name) }

fn Lines.fits(self, entry: Entry, lane: Size) -> Bool {
  offer = @offers[lane]
  if offer.tier is :cheap or cost_on(offer, entry) > @funds + @set_aside(entry) { return false }
  if entry.task.allowance is some(cents) and charge_on(offer, entry) > cents { return false }

  running = @entries.first_where(it => it.task.running?.lane == lane)
  var time = max(running?.task.running?.finish else @now, running?.task.extended_to else @now)
  line = @placed.filter(it => it.place?.lane == lane) + [entry]
  for member in line.sorted_by(turn) {
    time += seconds_on(offer, member)
    if time > member.task.deadline { return false }
  }

  true
}

fn Lines.expect_place(edit self, entry: Entry) {
  place = entry.place else panic("the job has a place")
  expect @fits(entry, place.lane) and entry.move_at == place.move_at
  @funds -= max(@cost_of_move(entry) - @set_aside(entry), 0)
  @placed.push(entry)
}

pub fn expect_right_places(queue: Queue) {
  current = plan.make(queue.state, queue.now)
  var lines = Lines {
    offers: current.workers.map(name => queue.state.worker(name).offer),
    now: queue.now,
    entries: current.entries,
    placed: [],
    funds: queue.state.budget.remaining(),
  }

  lines.funds -= current.entries.sum(it => lines.set_aside(it))
  for entry in current.entries {
    if must_move(entry) {
      lines.expect_place(entry)
    } else if entry.outlook is not :cheap(_) {
      expect entry.place is none
    }
  }

  for entry in current.entries.filter(it => it.outlook is :cheap(_)) {
    if entry.place is not none {
      lines.expect_place(entry)
    } else {
      for lane in 0..current.workers.size { expect not lines.fits(entry, lane) }
    }
  }

  expect_money_for_rescues(lines, queue.state.budget.remaining())
}

// Makes every backup's move on paper, and then pays for the other jobs by deadline, as projected.
fn expect_money_for_rescues(lines: Lines, remaining: Int) {
  backups = lines.entries.filter(it => it.outlook is :cheap(_) and it.place is not none)
  var funds = remaining - backups.sum(it => lines.cost_of_move(it))
  for entry in lines.entries {
    if entry.place is none and entry.outlook is :cheap(slot) { funds -= slot.cost }
    if must_move(entry) {
      funds -= lines.cost_of_move(entry)
      expect funds >= 0
    }
  }
}

// Each worker says that it's still there, and asks for work if it has none.
fn call_in(edit queue: Queue, workers: [(Text, Text)]) {
  for (name, terms) in workers {
    ticket = queue.state.jobs.find(it => it.worker, name)?.1.assignment()?.ticket
    if ticket is none or queue.ask("HEARTBEAT {ticket else ""}") == "ERR ended" {
      expect queue.ask("WORK {name} {terms}").starts_with("OK")
    }
  }
}

test "jobs that must move get a place, and then each other job in turn gets one if it fits" (
  reliable: [Terms; 3],
  cheap: [Terms; 3],
  counts: (Few, Few),
  arrivals: [Arrival; 10],
  tight_budget: u8,
) {
  set_time_limit(120s)
  var workers = List<(Text, Text)>()
  for i, terms in reliable[..counts.0] {
    workers.push(("r{i}", "reliable {100 * terms.rate} {3_600 * terms.pace}"))
  }

  for i, terms in cheap[..counts.1] {
    workers.push(("c{i}", "cheap {10 * terms.rate} {1_800 * terms.pace}"))
  }

  for budget in [1_000_000, Int(tight_budget)] {
    var queue = queue_after(["BUDGET {budget}"])
    call_in(edit queue, workers)
    for i, arrival in arrivals {
      work = 100 * arrival.size
      expect queue.ask("SUBMIT j{i} {work} {queue.now + work * arrival.patience / 2} x") == "OK"
      expect_right_places(queue)
      if arrival.event is :nothing { continue }
      if arrival.event is :time_passes { queue.now += 50 }
      call_in(edit queue, workers)
      expect_right_places(queue)
    }
  }
}

// None of these takes a machine or money away. A new worker has yet to be given a job.
type News = job(Arrival) | cheap_worker(Terms) | reliable_worker(Terms) | more_money(Few)

fn hear(edit queue: Queue, name: Name, news: News) {
  match news {
    :job(arrival) => {
      work = 100 * arrival.size
      expect queue.ask("SUBMIT {name} {work} {work * arrival.patience} x") == "OK"
    }
    :cheap_worker(terms) => {
      offer = Offer { tier: :cheap, price: 30 * terms.rate, speed: 1_800 * terms.pace }
      queue.state.call_in(name, offer, queue.now)
    }
    :reliable_worker(terms) => {
      offer = Offer { tier: :reliable, price: 100 * terms.rate, speed: 3_600 * terms.pace }
      queue.state.call_in(name, offer, queue.now)
    }
    :more_money(cents) => queue.state.set_budget(queue.state.budget.limit + 5 * cents)
  }
}

test "no new job, worker or money makes a job late whose place has just been stored" (
  terms: (Terms, Terms),
  arrivals: [Arrival; 5],
  later: [News; 5],
) {
  set_time_limit(120s)
  var history: List<News> = [:cheap_worker(terms.0), :reliable_worker(terms.1)]
  for arrival in arrivals { history.push(:job(arrival)) }
  history.extend(later)

  for budget in 10..=200 by 10 {
    var queue = queue_after(["BUDGET {budget}"]), placed = List<Entry>()
    for i, news in history {
      hear(edit queue, "n{i}", news)
      current = plan.make(queue.state, queue.now)
      for entry in placed { expect current.entry(entry.task.name).flag() is not :late }
      queue.state.set_lines(current.lines())
      placed = current.entries.filter(entry => entry.place is not none)
    }
  }
}

test "no late job waits for a reliable worker while one like it has no job and no line" (
  reliable: Terms,
  cheap: Terms,
  arrivals: [Arrival; 8],
) {
  set_time_limit(120s)
  var workers: List<(Text, Text)> = [("c", "cheap {10 * cheap.rate} {1_800 * cheap.pace}")]
  for i in 0..3 {
    workers.push(("r{i}", "reliable 100 {3_600 * reliable.pace}"))
  }

  var queue = queue_after(["BUDGET 1000000"])
  for i, arrival in arrivals {
    work = 100 * arrival.size
    expect queue.ask("SUBMIT j{i} {work} {work * arrival.patience / 2} x") == "OK"
    for _ in workers { call_in(edit queue, workers) }

    current = plan.make(queue.state, queue.now)
    is_waiting = current.entries.any(it => {
      it.task.running is none and it.outlook is :late(some(slot)) and slot.tier is :reliable
    })

    for lane in 1..workers.size {
      is_used = current.entries.any(it => it.task.running?.lane == lane or it.place?.lane == lane)
      expect is_used or not is_waiting
    }
  }
}

// Has an idle worker ask for work. What its arrival alone does to the places isn't counted.
fn expect_late_job_spares_places(edit queue: Queue, worker: Name, offer: Offer) {
  queue.state.call_in(worker, offer, queue.now)
  before = plan.make(queue.state, queue.now, worker)
  job = queue.ask_for("WORK {worker} {offer.tier.name} {offer.price} {offer.speed}", "job")
  if job == "OK idle" or before.entry(job).flag() is not :late { return }

  after = plan.make(queue.state, queue.now)
  var funds = queue.state.budget.remaining()
  unneeded = funds - after.entries.sum(entry => {
    entry.place.map(place => cost_on(after.present.lanes[place.lane].offer, entry)) else 0
  })

  for entry in before.entries {
    place = entry.place else continue
    cost = cost_on(before.present.lanes[place.lane].offer, entry)
    funds -= cost
    expect funds >= 0

    // The place can still go for want of time, or to a job that fits now that the late one has
    // given a cheap machine or money back.
    if after.present.funds < before.present.funds and cost > unneeded {
      expect after.entry(entry.task.name).flag() is :ok
    }
  }
}

test "on any budget, giving a late job a machine costs no job the money for its place" (
  reliable: [Terms; 2],
  cheap: [Terms; 3],
  arrivals: [(Arrival, Size100); 4],
) {
  set_time_limit(120s)
  offers = cheap.map(it => Offer { tier: :cheap, price: 30 * it.rate, speed: 1_800 * it.pace })
    + reliable.map(it => Offer { tier: :reliable, price: 100 * it.rate, speed: 3_600 * it.pace })

  for budget in 10..=200 by 10 {
    var queue = queue_after(["BUDGET {budget}"])
    for i, (arrival, overdue) in arrivals {
      hear(edit queue, "j{i}", :job(arrival))
      expect queue.ask("SUBMIT overdue{i} {100 * overdue} 0 x") == "OK"
      if arrival.event is :nothing { continue }
      for at, offer in offers {
        worker: Name = "w{at}"
        if queue.state.jobs.find(it => it.worker, worker) is none {
          expect_late_job_spares_places(edit queue, worker, offer)
        }
      }
    }
  }
}

// ## Caps, pauses and failures

type Which = Int where 0 <= it <= 5
type Extra = Int where 0 <= it <= 40  // what a cap has beyond what's spent and held

type Upset = cap(Extra) | uncap | pause | resume | crash | save

fn Upset.request(self, queue: Queue, name: Name) -> Text {
  job = queue.state.job(name)
  ticket = job.assignment()?.ticket else "none"
  match self {
    :cap(extra) => "CAP {name} {job.spent() + job.held() + extra}"
    :uncap => "CAP {name} none"
    :pause => "PAUSE {name}"
    :resume => "RESUME {name}"
    :crash => "FAIL {ticket} oom"
    :save => "CHECKPOINT {ticket} {job.checkpoint.done + 5} x"
  }
}

// Goes by the stored jobs, and not by what the plan read of their caps.
fn expect_plan_within_caps(queue: Queue) {
  current = plan.make(queue.state, queue.now)
  for entry in current.entries {
    job = queue.state.job(entry.task.name)
    expect job.status is not :paused
    cap = job.cap else continue
    expect job.spent() + job.held() <= cap

    next_lane = if entry.outlook.slot() == entry.task.running {
      none
    } else {
      entry.outlook.slot()?.lane
    }

    for lane in [entry.place?.lane, next_lane].filter_map(it => it) {
      expect job.spent() + charge_on(current.present.lanes[lane].offer, entry) <= cap
    }
  }
}

// A job that can't spend a cent is the most urgent of all, and changes nothing for the others.
fn expect_penniless_job_ignored(take queue: Queue) {
  (listing, advice) = (queue.plan_lines(), queue.ask("RENT"))
  expect queue.ask("SUBMIT penniless 100 {queue.now + 110} x") == "OK"
  expect queue.ask("CAP penniless 0") == "OK"
  expect queue.plan_lines().filter(it => not it.contains("penniless")) == listing
  expect queue.ask("RENT") == advice
}

test "places and assignments keep within the caps, as jobs are capped, paused and fail" (
  reliable: [Terms; 2],
  cheap: [Terms; 2],
  jobs: [(Arrival, Extra); 6],
  upsets: [(Which, Upset, Event); 12],
  tight_budget: u8,
) {
  set_time_limit(120s)
  var workers = List<(Text, Text)>()
  for i in 0..2 {
    workers.push(("r{i}", "reliable {100 * reliable[i].rate} {3_600 * reliable[i].pace}"))
    workers.push(("c{i}", "cheap {30 * cheap[i].rate} {1_800 * cheap[i].pace}"))
  }

  for budget in [1_000_000, Int(tight_budget)] {
    var queue = queue_after(["BUDGET {budget}"])
    for i, (arrival, cap) in jobs {
      hear(edit queue, "j{i}", :job(arrival))
      expect queue.ask("CAP j{i} {cap}") == "OK"
    }

    call_in(edit queue, workers)
    for (which, upset, event) in upsets {
      reply = queue.ask(upset.request(queue, "j{which}"))
      expect reply is "OK" | "OK stop" | "OK continue" | "ERR ended"
      if event is :time_passes { queue.now += 50 }
      if event is not :nothing { call_in(edit queue, workers) }
      expect_right_places(queue)
      expect_plan_within_caps(queue)
      expect_penniless_job_ignored(copy queue)
    }
  }
}

// ## Extensions

// Returns how many seconds the job was denied for the sake of the places.
fn expect_extension_spares_places(edit queue: Queue, name: Name, until: Int) -> Int {
  assignment = queue.state.job(name).assignment() else return 0
  expect queue.ask("HEARTBEAT {assignment.ticket}") == "OK continue"
  before = plan.make(queue.state, queue.now)
  most = queue.state.job(name).extended_end(until, queue.state.budget.remaining())
  granted = number(queue.ask("EXTEND {assignment.ticket} {until}"), "until")
  expect assignment.ends() <= granted <= most
  if granted == assignment.ends() { return most - granted }

  after = plan.make(queue.state, queue.now)
  for entry in before.entries.filter(it => it.place is not none) {
    later = after.entry(entry.task.name)
    expect later.flag() is not :late
    if must_move(entry) or before.entry(name).flag() is :late {
      finish = later.place?.finish else panic("the job has lost its place")
      expect finish <= entry.task.deadline - 120 or finish <= (entry.place?.finish else 0)
    }
  }

  most - granted
}

test "on any budget, an extension makes no job with a place late, and a late job's takes no place" (
  reliable: [Terms; 2],
  cheap: [Terms; 2],
  arrivals: [(Arrival, Which, Size100); 6],
) {
  set_time_limit(120s)
  var workers = List<(Text, Text)>()
  for i in 0..2 {
    workers.push(("r{i}", "reliable {100 * reliable[i].rate} {3_600 * reliable[i].pace}"))
    workers.push(("c{i}", "cheap {30 * cheap[i].rate} {1_800 * cheap[i].pace}"))
  }

  for budget in [20, 40, 60, 90, 130, 180, 1_000_000] {
    var queue = queue_after(["BUDGET {budget}"])
    for i, (arrival, which, more) in arrivals {
      work = 100 * arrival.size
      expect queue.ask("SUBMIT j{i} {work} {queue.now + work * arrival.patience / 2} x") == "OK"
      if arrival.event is :time_passes { queue.now += 25 }
      if arrival.event is not :nothing { call_in(edit queue, workers) }

      name: Name = "j{which % (i + 1)}"
      assignment = queue.state.job(name).assignment() else continue
      denied = expect_extension_spares_places(edit queue, name, assignment.ends() + 100 * more)
      expect_right_places(queue)

      // With ample money, a cheap machine's time is in nobody's way.
      if budget == 1_000_000 and assignment.offer.tier is :cheap { expect denied == 0 }
    }
  }
}
