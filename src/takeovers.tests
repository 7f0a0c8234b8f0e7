import ./helpers { Few, Queue, queue_after, r1_asks, r2_asks, slow_asks }
import ./places

const dear_asks = "WORK dear reliable 600 3600"

// The job takes 3,985 seconds on slow, and 1,000 on r2 or dear.
fn queue_on_slow(due: Int = 1_500, more: List<Str> = []) -> Queue {
  var queue = queue_after(["BUDGET 1000", "SUBMIT a 995 {due} x"])
  expect queue.ask_for(slow_asks, "job max_charge") == "a 124"
  queue.send(more)
  queue
}

test "a faster reliable worker takes over a job that would be late, from its checkpoint" {
  var queue = queue_on_slow()
  queue.now = 60
  expect queue.ask("CHECKPOINT t1 15 p") == "OK continue"
  expect queue.ask_for(r2_asks, "job done until max_charge data") == "a 15 1203 96 p"
  expect queue.ask("HEARTBEAT t1") == "ERR ended"
  expect queue.ask("STATUS a").ends_with(" spent=2 move=none finish=1045 flag=ok data=p")
  expect queue.ask_for("BUDGET", "spent held left") == "2 96 902"
}

test "a job that's on course, or would be late on both machines, stays where it is" {
  due = each(900, 999, 1_000, 3_984, 3_985, 4_000)
  var queue = queue_on_slow(due)
  expect queue.ask_for(r2_asks, "job") == if 1_000 <= due < 3_985 { "a" } else { "OK idle" }
}

test "a takeover doesn't take the time that another job needs" {
  var queue = queue_on_slow(more: ["SUBMIT b 995 1400 x"])
  expect queue.ask(r2_asks) == "OK idle"
  expect queue.ask_for("STATUS b", "move flag") == "280 ok"
}

test "a takeover doesn't take the two minutes that another job has to spare" {
  due = each(2_119, 2_120)
  var queue = queue_on_slow(more: ["SUBMIT b 995 {due} x"])
  expect queue.ask_for(r2_asks, "job") == if due == 2_120 { "a" } else { "OK idle" }
  expect queue.ask_for("STATUS b", "move flag") == "{due - 1_120} ok"
}

test "a takeover has to fit in the job's cap, and in the budget with what it frees" {
  cents = each(193, 194)
  var queue = queue_on_slow(more: ["{each("BUDGET", "CAP a")} {cents}"])
  expect queue.ask_for(dear_asks, "max_charge") == if cents == 194 { "194" } else { "OK idle" }
}

test "a line isn't in the way if it fits on the machine that the takeover frees" {
  var queue = queue_on_slow(more: ["SUBMIT b 95 800 x"])
  expect queue.ask_for(r2_asks, "job") == "a"
  expect queue.ask_for("STATUS b", "move flag") == "295 ok"
}

// Film holds 38 cents on c1, and its backup on dear needs 156 more.
test "a takeover leaves the money for a backup" {
  budget = each(387, 388)
  var queue =
    queue_on_slow(more: ["SUBMIT film 995 4000 x", "WORK c1 cheap 60 1800", "BUDGET {budget}"])
  expect queue.ask_for(dear_asks, "job") == if budget == 388 { "a" } else { "OK idle" }
  expect queue.ask_for("STATUS film", "flag") == "ok"
}

test "takeovers go by deadline and then name, and before a job that's late anyway" {
  var queue = queue_on_slow(more: [
    "SUBMIT c 995 1400 x",
    "WORK slow2 reliable 100 900",
    "SUBMIT b 995 1400 x",
    "WORK slow3 reliable 100 900",
    "SUBMIT overdue 995 0 x",
  ])
  jobs = List.filled_by(4, i => queue.ask_for("WORK r{i} reliable 300 3600", "job"))
  expect jobs == ["b", "c", "a", "overdue"]
}

test "jobs that a line is in the way of don't keep a shorter one from being saved" {
  var queue = queue_after(["BUDGET 9999"])
  for i, work in [995, 995, 995, 995, 395] {
    expect queue.ask("SUBMIT j{i} {work} 1500 x") == "OK"
    expect queue.ask_for("WORK slow{i} reliable 100 900", "job") == "j{i}"
  }

  expect queue.ask("SUBMIT b 995 1600 x") == "OK"
  expect queue.ask_for(r2_asks, "job") == "j4"
}

test "a takeover ends an extension, and keeps the job's failures" {
  var queue = queue_on_slow(more: ["FAIL t1 oom", slow_asks])
  expect queue.ask("EXTEND t2 6000") == "OK until=6000 max_charge=167"
  queue.now = 60
  expect queue.ask("HEARTBEAT t2") == "OK continue"
  expect queue.ask_for(r2_asks, "job until max_charge") == "a 1220 97"
  expect queue.ask("EXTEND t2 9999") == "ERR ended"
  expect queue.ask_for("STATUS a", "spent failures reason move finish flag")
    == "2 1 oom none 1060 ok"
  expect queue.ask_for("BUDGET", "spent held left") == "2 97 901"
  expect queue.ask("EXTEND t3 9999") == "OK until=2380 max_charge=194"
}

test "a line that's due comes before a takeover" {
  var queue = queue_on_slow(more: ["SUBMIT b 295 400 x"])
  expect queue.ask_for(r2_asks, "job max_charge") == "b 33"
  expect queue.ask_for("STATUS a", "worker finish flag") == "slow 3985 late"
  expect queue.ask_for(r1_asks, "job") == "a"
  expect queue.ask_for("STATUS a", "finish flag") == "1000 ok"
}

test "a cheap worker takes nothing from a reliable one" {
  var queue = queue_on_slow()
  expect queue.ask("WORK c1 cheap 60 3600") == "OK idle"
}

// ## Drawn queues

type Size100 = Int where 1 <= it <= 9   // in hundreds of units
type Patience = Int where 1 <= it <= 9  // the time until the deadline, in halves of a second a unit

type Event = nothing | slow_arrives(Few) | cheap_arrives(Few) | capped(u8)

fn drawn_queue(arrivals: [(Size100, Patience, Event)]) -> Queue {
  var queue = queue_after(["BUDGET 1000000"])
  for i, (size, patience, event) in arrivals {
    expect queue.ask("SUBMIT j{i} {100 * size} {50 * size * patience} x") == "OK"
    request: Text = match event {
      :nothing => continue
      :slow_arrives(pace) => "WORK r{i} reliable 100 {600 * pace}"
      :cheap_arrives(pace) => "WORK c{i} cheap 30 {1_200 * pace}"
      :capped(cents) => "CAP j{i} {cents}"
    }

    expect queue.ask(request).starts_with("OK")
  }

  queue
}

// Whether a job is later flagged worse than it was, or has less of its two minutes to spare.
fn is_worse(before: Plan, after: Plan) -> Bool {
  before.entries.any(was => {
    later = after.entry(was.task.name)
    place = was.place else return was.flag() is not :late and later.flag() is :late
    finish = later.place?.finish else return true
    finish > place.finish and finish > was.task.deadline - 120
  })
}

// Moves each job by hand, and returns those that it saves at no other job's expense. The worker has
// called in, and its line has room for each job that's returned.
fn savable_jobs(queue: Queue, before: Plan, offer: Offer) -> List<Text> {
  lane = before.workers.find("fast")
  given = before.entries.filter_map(entry => entry.place)
  kept = before.entries.filter(entry => entry.flag() is not :late).sum(entry => {
    max(entry.outlook.cost(), harm.place_cost(before, entry))
      + harm.running_charge(before, entry, 0)
  })

  var names = List<Text>()
  for entry in before.entries {
    if entry.flag() is not :late or not entry.task.is_on(:reliable) { continue }
    var moved = copy queue.state
    moved.set_lines(before.lines())
    moved.assign(entry.task.name, "by-hand", "fast", offer, 0) catch _ { continue }
    after = places.make_plan(moved, 0)
    finish = after.entry(entry.task.name).finish() else panic("the job is running")
    if finish <= entry.task.deadline
        and given.all(place => place.lane != lane or finish <= place.move_at)
        and moved.budget.remaining() >= min(kept, queue.state.budget.remaining())
        and not is_worse(before, after) {
      names.push(entry.task.name)
    }
  }

  names
}

test "a reliable worker saves the first job that it can from another, and harms no job to do so" (
  arrivals: [(Size100, Patience, Event); 6],
  rate: Few,
  pace: Few,
) {
  set_time_limit(120s)
  offer = Offer { tier: :reliable, price: 600 * rate, speed: 1_800 * pace }
  for left in [0, 20, 50, 100, 200, 400, 900_000] {
    var queue = drawn_queue(arrivals)
    expect queue.ask("BUDGET {queue.state.budget.held + left}") == "OK"
    queue.state.call_in("fast", offer, 0)
    before = places.make_plan(queue.state, 0)
    savable = savable_jobs(queue, before, offer)

    job = queue.ask_for("WORK fast reliable {offer.price} {offer.speed}", "job")
    if job == "OK idle" or not before.entry(job).task.is_on(:reliable) {
      expect savable == []
      continue
    }

    expect before.entry(job).flag() is :late and queue.ask_for("STATUS {job}", "flag") == "ok"
    expect not is_worse(before, places.make_plan(queue.state, 0))
    for other in savable {
      expect (before.entry(job).task.deadline, job) <= (before.entry(other).task.deadline, other)
    }
  }
}
