// Draws crowded queues, and checks who has a place in the reliable workers' lines against the rules
// in NOTES.md. The outlooks come from the plan, and the times and costs are worked out here.
import ./crowds { Arrival, Size100, Terms, call_in }
import ./helpers { Few, Queue, queue_after }
import ./offers { Offer }
import ./places
import ./plan { Entry }
import ./units { Name }

// The plan's reliable lines, rebuilt one job at a time.
data Lines { offers: List<Offer>, now: Int, entries: List<Entry>, placed: List<Entry>, funds: Int }

fn seconds_on(offer: Offer, entry: Entry) -> Int {
  5 + (entry.task.work_left * 3_600).ceil_div(offer.speed)
}

pub fn charge_on(offer: Offer, entry: Entry) -> Int {
  allowed = seconds_on(offer, entry) * 11 / 10 + 60
  (allowed * offer.price).ceil_div(3_600)
}

fn cost_on(offer: Offer, entry: Entry) -> Int { max(charge_on(offer, entry) - entry.task.held, 0) }

fn Lines.cost_of_move(self, entry: Entry) -> Int {
  cost_on(@offers[entry.place?.lane else panic("the job has a place")], entry)
}

pub fn must_move(entry: Entry) -> Bool {
  entry.outlook is :reliable(_) and not entry.task.is_on(:reliable)
}

// What's kept for a job's cheap machine, because it's ahead of a job that must move.
fn Lines.set_aside(self, entry: Entry) -> Int {
  :cheap(slot) = entry.outlook else return 0
  is_ahead = @entries.any(it => must_move(it) and turn(entry) < turn(it))
  if is_ahead { slot.cost } else { 0 }
}

fn turn(entry: Entry) -> (Int, Text) { (entry.task.deadline, entry.task.name) }

fn Lines.fits(self, entry: Entry, lane: Size) -> Bool {
  offer = @offers[lane]
  if offer.tier is :cheap or cost_on(offer, entry) > @funds + @set_aside(entry) { return false }
  if entry.task.allowance is some(cents) and charge_on(offer, entry) > cents { return false }

  running = @entries.first_where(it => it.task.running?.lane == lane)
  var time = max(running?.task.running?.finish else @now, running?.task.extended_to else @now)
  line = @placed.filter(it => it.place?.lane == lane) + [entry]
  for member in line.sorted_by(turn) {
    time += seconds_on(offer, member)
    if time > member.task.deadline { return false }
  }

  true
}

fn Lines.expect_place(edit self, entry: Entry) {
  place = entry.place else panic("the job has a place")
  expect @fits(entry, place.lane) and entry.move_at == place.move_at
  @funds -= max(@cost_of_move(entry) - @set_aside(entry), 0)
  @placed.push(entry)
}

pub fn expect_right_places(queue: Queue) {
  current = places.make_plan(queue.state, queue.now)
  var lines = Lines {
    offers: current.workers.map(name => queue.state.worker(name).offer),
    now: queue.now,
    entries: current.entries,
    placed: [],
    funds: queue.state.budget.remaining(),
  }

  lines.funds -= current.entries.sum(it => lines.set_aside(it))
  for entry in current.entries {
    if must_move(entry) {
      lines.expect_place(entry)
    } else if entry.outlook is not :cheap(_) {
      expect entry.place is none
    }
  }

  for entry in current.entries.filter(it => it.outlook is :cheap(_)) {
    if entry.place is not none {
      lines.expect_place(entry)
    } else {
      for lane in 0..current.workers.size { expect not lines.fits(entry, lane) }
    }
  }

  expect_money_for_rescues(lines, queue.state.budget.remaining())
}

// Makes every backup's move on paper, and then pays for the other jobs by deadline, as projected.
fn expect_money_for_rescues(lines: Lines, remaining: Int) {
  backups = lines.entries.filter(it => it.outlook is :cheap(_) and it.place is not none)
  var funds = remaining - backups.sum(it => lines.cost_of_move(it))
  for entry in lines.entries {
    if entry.place is none and entry.outlook is :cheap(slot) { funds -= slot.cost }
    if must_move(entry) {
      funds -= lines.cost_of_move(entry)
      expect funds >= 0
    }
  }
}

test "jobs that must move get a place, and then each other job in turn gets one if it fits" (
  reliable: [Terms; 3],
  cheap: [Terms; 3],
  counts: (Few, Few),
  arrivals: [Arrival; 10],
  tight_budget: u8,
) {
  set_time_limit(120s)
  var workers = List<(Text, Text)>()
  for i, terms in reliable[..counts.0] {
    workers.push(("r{i}", "reliable {100 * terms.rate} {3_600 * terms.pace}"))
  }

  for i, terms in cheap[..counts.1] {
    workers.push(("c{i}", "cheap {10 * terms.rate} {1_800 * terms.pace}"))
  }

  for budget in [1_000_000, Int(tight_budget)] {
    var queue = queue_after(["BUDGET {budget}"])
    call_in(edit queue, workers)
    for i, arrival in arrivals {
      work = 100 * arrival.size
      expect queue.ask("SUBMIT j{i} {work} {queue.now + work * arrival.patience / 2} x") == "OK"
      expect_right_places(queue)
      if arrival.event is :nothing { continue }
      if arrival.event is :time_passes { queue.now += 50 }
      call_in(edit queue, workers)
      expect_right_places(queue)
    }
  }
}

// None of these takes a machine or money away. A new worker has yet to be given a job.
type News = job(Arrival) | cheap_worker(Terms) | reliable_worker(Terms) | more_money(Few)

fn hear(edit queue: Queue, name: Name, news: News) {
  match news {
    :job(arrival) => {
      work = 100 * arrival.size
      expect queue.ask("SUBMIT {name} {work} {work * arrival.patience} x") == "OK"
    }
    :cheap_worker(terms) => {
      offer = Offer { tier: :cheap, price: 30 * terms.rate, speed: 1_800 * terms.pace }
      queue.state.call_in(name, offer, queue.now)
    }
    :reliable_worker(terms) => {
      offer = Offer { tier: :reliable, price: 100 * terms.rate, speed: 3_600 * terms.pace }
      queue.state.call_in(name, offer, queue.now)
    }
    :more_money(cents) => queue.state.set_budget(queue.state.budget.limit + 5 * cents)
  }
}

test "no new job, worker or money makes a job late whose place has just been stored" (
  terms: (Terms, Terms),
  arrivals: [Arrival; 5],
  later: [News; 5],
) {
  set_time_limit(120s)
  var history: List<News> = [:cheap_worker(terms.0), :reliable_worker(terms.1)]
  for arrival in arrivals { history.push(:job(arrival)) }
  history.extend(later)

  for budget in 10..=200 by 10 {
    var queue = queue_after(["BUDGET {budget}"]), placed = List<Entry>()
    for i, news in history {
      hear(edit queue, "n{i}", news)
      current = places.make_plan(queue.state, queue.now)
      for entry in placed { expect current.entry(entry.task.name).flag() is not :late }
      queue.state.set_lines(current.lines())
      placed = current.entries.filter(entry => entry.place is not none)
    }
  }
}

test "no late job waits for a reliable worker while one like it has no job and no line" (
  reliable: Terms,
  cheap: Terms,
  arrivals: [Arrival; 8],
) {
  set_time_limit(120s)
  var workers: List<(Text, Text)> = [("c", "cheap {10 * cheap.rate} {1_800 * cheap.pace}")]
  for i in 0..3 {
    workers.push(("r{i}", "reliable 100 {3_600 * reliable.pace}"))
  }

  var queue = queue_after(["BUDGET 1000000"])
  for i, arrival in arrivals {
    work = 100 * arrival.size
    expect queue.ask("SUBMIT j{i} {work} {work * arrival.patience / 2} x") == "OK"
    for _ in workers { call_in(edit queue, workers) }

    current = places.make_plan(queue.state, queue.now)
    is_waiting = current.entries.any(it => {
      it.task.running is none and it.outlook is :late(some(slot)) and slot.tier is :reliable
    })

    for lane in 1..workers.size {
      is_used = current.entries.any(it => it.task.running?.lane == lane or it.place?.lane == lane)
      expect is_used or not is_waiting
    }
  }
}

// Has an idle worker ask for work. What its arrival alone does to the places isn't counted.
fn expect_late_job_spares_places(edit queue: Queue, worker: Name, offer: Offer) {
  queue.state.call_in(worker, offer, queue.now)
  before = places.make_plan(queue.state, queue.now, worker)
  job = queue.ask_for("WORK {worker} {offer.tier.name} {offer.price} {offer.speed}", "job")
  if job == "OK idle" or before.entry(job).flag() is not :late { return }

  after = places.make_plan(queue.state, queue.now)
  var funds = queue.state.budget.remaining()
  unneeded = funds - after.entries.sum(entry => {
    entry.place.map(place => cost_on(after.present.lanes[place.lane].offer, entry)) else 0
  })

  for entry in before.entries {
    place = entry.place else continue
    cost = cost_on(before.present.lanes[place.lane].offer, entry)
    funds -= cost
    expect funds >= 0

    // The place can still go for want of time, or to a job that fits now that the late one has
    // given a cheap machine or money back.
    if after.present.funds < before.present.funds and cost > unneeded {
      expect after.entry(entry.task.name).flag() is :ok
    }
  }
}

test "on any budget, giving a late job a machine costs no job the money for its place" (
  reliable: [Terms; 2],
  cheap: [Terms; 3],
  arrivals: [(Arrival, Size100); 4],
) {
  set_time_limit(120s)
  offers = cheap.map(it => Offer { tier: :cheap, price: 30 * it.rate, speed: 1_800 * it.pace })
    + reliable.map(it => Offer { tier: :reliable, price: 100 * it.rate, speed: 3_600 * it.pace })

  for budget in 10..=200 by 10 {
    var queue = queue_after(["BUDGET {budget}"])
    for i, (arrival, overdue) in arrivals {
      hear(edit queue, "j{i}", :job(arrival))
      expect queue.ask("SUBMIT overdue{i} {100 * overdue} 0 x") == "OK"
      if arrival.event is :nothing { continue }
      for at, offer in offers {
        worker: Name = "w{at}"
        if queue.state.jobs.find(it => it.worker, worker) is none {
          expect_late_job_spares_places(edit queue, worker, offer)
        }
      }
    }
  }
}
