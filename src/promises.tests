// Follows crowded queues over time, as jobs arrive and cheap machines vanish, and checks that what
// the owner was told comes true. It goes by what PLAN says, and by when each job really finishes.
import ./backups
import ./fleet { Fleet, Minutes, Pace, Size100, Spot, Wish, new_fleet }
import ./helpers { Few, Queue, field }

const ample = 1_000_000

type Patience = Int where 2 <= it <= 9  // the time until the deadline, in halves of a second a unit
type Pause = Int where 0 <= it <= 6     // since the last arrival, in halves of a minute

data Arrival { size: Size100, patience: Patience, pause: Pause }

fn Arrival.wish(self) -> Wish {
  Wish { size: @size, due: min((100 * @size * @patience).ceil_div(2 * 60), 60) }
}

// The reliable machines are the fleet's first ones.
data Watch {
  fleet: Fleet,
  reliable_count: Int,
  promised: Set<Text> = Set(),  // the jobs that have been ok, and not exposed since
}

// Returns each unfinished job's line in the queue's PLAN, and notes those that are exposed.
fn Watch.read_plan(edit self, take queue: Queue) -> Map<Text, Text> {
  current = Map.of(queue.plan_lines(), line => (field(line, "job"), line))
  for job, line in current {
    if field(line, "flag") == "exposed" { @promised.swap_remove(job) }
  }

  current
}

fn is_due(line: Str, now: Int) -> Bool { field(line, "move").to_int() is some(at) and at <= now }

// Has a reliable worker ask for work if it's idle, and returns whether it got any.
fn Watch.try_move(edit self, i: Int) -> Bool {
  if @fleet.shifts.has(i) { return false }
  earlier = copy @fleet.queue
  @fleet.ask_for_work(i)
  moved = @fleet.shifts.get(i)?.job else return false
  before = @read_plan(earlier)
  after = @read_plan(copy @fleet.queue)

  // Rule 5: the job's move time has come, unless it's late.
  expect is_due(before[moved], @fleet.queue.now) or field(before[moved], "flag") == "late"

  // Rule 8: the move takes neither the time nor the money of a job that has a place.
  for job, line in before {
    if field(line, "flag") == "ok" { expect field(after[job], "flag") != "late" }
  }

  true
}

// A line can be full to the second, so the idle workers all ask again after each move.
fn Watch.offer_reliable_machines(edit self) {
  var next = 0
  while next < @reliable_count {
    next = if @try_move(next) { 0 } else { next + 1 }
  }
}

// Runs five seconds, and returns whether any job is unfinished.
fn Watch.tick(edit self) -> Bool {
  // A job may be exposed only from one request to the next, so the plan is read between them.
  _ = @read_plan(copy @fleet.queue)
  for i in 0..@fleet.machines.size {
    was_busy = @fleet.shifts.has(i)
    if was_busy or i >= @reliable_count { @fleet.take_turn(i) }
    if was_busy or @fleet.shifts.has(i) { _ = @read_plan(copy @fleet.queue) }
  }

  @offer_reliable_machines()
  current = @read_plan(copy @fleet.queue)

  // What the owner has seen counts once each reliable worker has been heard from again.
  if @fleet.queue.now % 10 == 0 {
    for job, line in current {
      if field(line, "flag") == "ok" { @promised.add(job) }
    }

    for i in 0..@reliable_count { @fleet.send_heartbeat(i) }
    @offer_reliable_machines()

    // Rule 5: the reliable machines don't all stand idle once a move time has come.
    if current.any((_, line) => is_due(line, @fleet.queue.now)) {
      expect @fleet.shifts.any((i, _) => i < @reliable_count)
    }
  }

  if @fleet.queue.now % 60 == 0 { backups.expect_right_places(@fleet.queue) }
  not current.is_empty()
}

fn follow(arrivals: [Arrival], spots: [Spot], paces: [Pace], budget: Int) -> Watch {
  var watch = Watch { fleet: new_fleet([], spots, paces, budget), reliable_count: paces.size }
  var next = 0, last_arrival = 0

  // Every deadline is within an hour of the last arrival.
  for now in 0..=180 * arrivals.size + 3_600 by 5 {
    watch.fleet.queue.now = now
    while arrivals.get(next) is some(arrival) and now >= last_arrival + 30 * arrival.pause {
      watch.fleet.submit(arrival.wish())
      next += 1
      last_arrival = now
    }

    if not watch.tick() and next == arrivals.size { break }
  }

  watch.fleet.expect_books_agree()
  watch
}

// Returns how many jobs were promised.
fn expect_promises_kept(arrivals: [Arrival], spots: [Spot], paces: [Pace]) -> Size {
  var watch = follow(arrivals, spots, paces, ample)
  for job in copy watch.promised {
    expect watch.fleet.queue.ask_for("STATUS {job}", "state flag") == "finished ok"
  }

  watch.promised.size
}

test "a job that's ok meets its deadline, unless it's flagged as exposed afterwards" (
  arrivals: [Arrival; 6],
  spots: [Spot; 3],
  paces: [Pace; 3],
  counts: (Few, Few),
) {
  set_time_limit(120s)
  _ = expect_promises_kept(arrivals, spots[..counts.0], paces[..counts.1])
}

test "on a tight budget, a move doesn't make a job late that was ok" (
  arrivals: [Arrival; 6],
  spots: [Spot; 3],
  paces: [Pace; 3],
  counts: (Few, Few),
  budget: u8,
) {
  set_time_limit(120s)
  _ = follow(arrivals, spots[..counts.0], paces[..counts.1], 4 * Int(budget))
}

fn arrivals_of(triples: [(Size100, Patience, Pause)]) -> List<Arrival> {
  triples.map(((size, patience, pause)) => Arrival { size, patience, pause })
}

fn free_spot(pace: Pace, arrives: Minutes, lasts: Minutes) -> Spot {
  Spot { pace, price: 0, arrives, lasts, saves_every: 1 }
}

test "a backup's move doesn't hand the money of a job that must move to one that had no place" {
  arrivals = arrivals_of([(9, 3, 0), (5, 7, 0), (7, 6, 0), (4, 7, 0), (6, 7, 0), (6, 7, 0)])
  _ = follow(arrivals, [free_spot(4, 0, 7), free_spot(2, 25, 25)], [1, 1, 3], 276)
}

test "the first job that's promised the only reliable machine gets it" {
  arrivals = arrivals_of([(9, 3, 0), (6, 4, 1), (7, 3, 1)])
  expect expect_promises_kept(arrivals, [], [2]) == 1
}

// The first worker is told to idle, and the next one's request redraws its line with a job that's
// due.
test "a job that falls due while the workers are asking is moved at their next requests" {
  arrivals = arrivals_of([(2, 2, 0), (5, 4, 3), (2, 5, 1), (4, 4, 3), (4, 2, 0)])
  expect expect_promises_kept(arrivals, [], [2, 1, 2]) == 5
}

// Its backup goes to a new job, and in the same second its checkpoint shows that it's too slow.
test "a job that's exposed only for a moment is no longer promised" {
  arrivals = arrivals_of([(1, 5, 0), (2, 4, 1), (2, 2, 2)])
  expect expect_promises_kept(arrivals, [free_spot(1, 0, 5)], [2]) == 2
}

// This worker needs none of its five seconds to start, but takes some of them to report the end.
test "a worker's quick start isn't promised to the jobs in its line" {
  arrivals = arrivals_of([(7, 2, 0), (1, 2, 0), (1, 2, 0), (1, 2, 1), (1, 2, 0), (1, 2, 2)])
  expect expect_promises_kept(arrivals, [], [3]) > 0
}
