// Jobs whose spending is capped.
import ./backups { charge_on, expect_right_places }
import ./crowds { Arrival, Event, Terms, Which, call_in, two_of_each }
import ./helpers { Queue, c1_asks, queue_after, r2_asks, slow_c1_asks }
import ./places
import ./units { Name }

// A job of 995 units needs 194 cents on r1 here, which is twice what it needs on r2.
const dear_r1_asks = "WORK r1 reliable 600 3600"

test "only an unfinished job can be capped" {
  var queue = queue_after(["BUDGET 1000", "SUBMIT film 995 5000 x", c1_asks, "CAP film 50"])
  expect queue.ask("CAP other 50") == "ERR missing"
  expect queue.ask("CAP film") == "ERR args"
  expect queue.ask(each("CANCEL film", "CHECKPOINT t1 995 x")).starts_with("OK")
  expect queue.ask("CAP film {each("0", "none")}") == "ERR finished"
  expect queue.ask_for("STATUS film", "cap") == "50"
}

test "a job whose spending rules out its machine goes to a slower one that costs less" {
  var queue = queue_after(["BUDGET 1000", "SUBMIT bad 1000 100000 x", c1_asks, "CAP bad 40"])
  for answer in ["bad", "bad", "OK idle"] {
    queue.now += 60
    expect queue.ask("HEARTBEAT t{queue.tickets}") == "OK continue"
    expect queue.ask_for(c1_asks, "job") == answer
  }

  expect queue.ask("STATUS bad")
    == "OK job=bad state=waiting done=0 work=1000 deadline=100000 spent=3 cap=40 "
      + "move=none finish=none flag=late data=-"
  expect queue.ask_for("RENT", "cheap short") == "0 0"
  expect queue.ask_for("WORK c2 cheap 20 900", "job max_charge") == "bad 25"
}

test "a job only has a backup if its cap covers the move" {
  var queue = queue_after(["BUDGET 1000", "SUBMIT film 995 5000 x", c1_asks, dear_r1_asks])
  expect queue.ask("CAP film 37") == "ERR budget"
  expect queue.ask("CAP film {each(38, 193)}") == "OK"
  expect queue.ask_for("STATUS film", "move flag") == "none exposed"
  expect queue.ask("RENT") == "OK cheap=1 reliable=0 standby=0 short=0"

  expect queue.ask("CAP film {each("194", "none")}") == "OK"
  expect queue.ask_for("STATUS film", "move flag") == "3880 ok"
  expect queue.ask_for("RENT", "standby") == "1"
  expect queue.ask("BUDGET") == "OK limit=1000 spent=0 held=38 left=962"
}

test "a job that no machine is cheap enough for keeps no time or money from another" {
  var queue =
    queue_after(["BUDGET 194", "SUBMIT a 995 1500 x", dear_r1_asks, "SUBMIT b 995 1600 x"])
  expect queue.ask("CAP a 193") == "OK"
  expect queue.ask_for("STATUS a", "move finish flag") == "none none late"
  expect queue.ask_for("STATUS b", "move flag") == "480 ok"
}

test "a job whose place is ruled out gets another, but not one that's taken" {
  var queue = queue_after([
    "BUDGET 1000",
    "SUBMIT a 995 1500 x",
    dear_r1_asks,
    "SUBMIT b 995 1600 x",
    r2_asks,
  ])
  queue.send(["CAP a 97", "CAP b 97"])
  expect queue.flags("a b") == "late ok"

  expect queue.ask("CANCEL b") == "OK"
  queue.now = 380
  expect queue.ask(dear_r1_asks) == "OK idle"
  expect queue.ask_for(r2_asks, "job max_charge") == "a 97"
}

test "a quote that's ruled out gives no move time" {
  var queue = queue_after(["BUDGET 1000", "QUOTE reliable 600 3600", "SUBMIT film 995 5000 x"])
  for (cap, move_at) in [(193, "none"), (194, "3880")] {
    expect queue.ask("CAP film {cap}") == "OK"
    expect queue.ask_for("STATUS film", "move") == move_at
  }
}

// Film's line is in its way on r2, and it needs 560 cents on r1.
test "a late job only goes to another idle reliable worker if its cap allows that" {
  cap = each(559, 560)
  var queue = queue_after([
    "BUDGET 9999",
    "SUBMIT film 995 3000 x",
    r2_asks,
    "SUBMIT overdue 2995 0 x",
    "CAP overdue {cap}",
  ])
  expect queue.ask_for(dear_r1_asks, "job") == if cap == 560 { "overdue" } else { "OK idle" }
}

test "a job stays ok on a reliable machine that its cap wouldn't let it start on again" {
  var queue = queue_after(["BUDGET 1000", "SUBMIT film 995 1100 x", "CAP film 194", dear_r1_asks])
  queue.now = 60
  expect queue.ask("CHECKPOINT t1 1 x") == "OK continue"
  expect queue.ask_for("STATUS film", "state spent flag") == "reliable 10 ok"
  expect queue.ask("RENT") == "OK cheap=none reliable=1 standby=1 short=0"
}

// ## Jobs that must move

// Film's move needs 281 cents. Its maximum charge on c1 is 111, of which it could spend 17 first.
fn queue_with_capped_film(cap: Int) -> Queue {
  queue_after(["BUDGET 1000", "SUBMIT film 3000 5000 x", "CAP film {cap}", r2_asks])
}

test "a job that must move only gets a cheap machine if its cap covers both" {
  cap = each(297, 298)
  var queue = queue_with_capped_film(cap)
  expect queue.ask_for(slow_c1_asks, "job") == if cap == 298 { "film" } else { "OK idle" }
  for now in 0..1_875 by 10 {
    queue.now = now
    if cap == 298 { expect queue.ask("HEARTBEAT t1") == "OK continue" }
    expect queue.ask(r2_asks) == "OK idle"
    expect queue.ask_for("STATUS film", "move flag") == "1875 ok"
  }

  queue.now = 1_875
  expect queue.ask_for(r2_asks, "job max_charge") == "film 281"
}

test "a job whose move is ruled out runs late on a cheap machine" {
  var queue = queue_with_capped_film(280)
  expect queue.ask_for(slow_c1_asks, "job max_charge") == "film 111"
  expect queue.ask_for("STATUS film", "move flag") == "none late"
  expect queue.ask("RENT") == "OK cheap=1 reliable=0 standby=0 short=0"
}

test "cheap charges can use up the room for a move, if the cap came after the assignment" {
  var queue = queue_with_capped_film(298)
  expect queue.ask_for(slow_c1_asks, "job") == "film"
  expect queue.ask("CAP film 281") == "OK"
  expect queue.ask_for("STATUS film", "flag") == "ok"
  queue.now = 10
  expect queue.ask("HEARTBEAT t1") == "OK continue"
  expect queue.ask_for("STATUS film", "move flag") == "none late"
}

test "a cap keeps no room for a move time that only comes from the quote" {
  var queue = queue_after([
    "BUDGET 1000",
    "SUBMIT film 3000 5000 x",
    "CAP film 285",
    "QUOTE reliable 300 3600",
  ])
  expect queue.ask_for(slow_c1_asks, "job") == "film"
  for now in 60..=540 by 60 {
    queue.now = now
    expect queue.ask("HEARTBEAT t1") == "OK continue"
    expect queue.ask_for("STATUS film", "move flag")
      == if now < 540 { "1875 late" } else { "none late" }
  }
}

// Starting again would round its charges up twice, and pass the cap by a cent.
test "a cap doesn't make a job give up the cheap machine that it's on" {
  var queue = queue_with_capped_film(298)
  expect queue.ask("SUBMIT song 95 90000 x") == "OK"
  expect queue.ask_for(slow_c1_asks, "job") == "film"
  queue.now = 10
  expect queue.ask("CHECKPOINT t1 1 x") == "OK continue"
}

test "a job that's on course only makes way if its cap would let it start again" {
  cap = each(38, 39)
  var queue = queue_after([
    "BUDGET 1000",
    "SUBMIT film 995 90000 x",
    "CAP film {cap}",
    c1_asks,
    "SUBMIT urgent 95 500 x",
  ])
  queue.now = 10
  expect queue.ask("CHECKPOINT t1 1 x") == if cap == 39 { "OK stop" } else { "OK continue" }
  expect queue.ask_for("RENT", "cheap") == if cap == 39 { "1" } else { "2" }
}

// ## Renting

test "a job still counts its cheap machine once its cap rules out another like it" {
  var queue =
    queue_after(["BUDGET 38", "SUBMIT film 995 {each(0, 5_000)} x", c1_asks, "CAP film 38"])
  queue.now = 60
  expect queue.ask("HEARTBEAT t1") == "OK continue"
  expect queue.ask_for("RENT", "cheap short") == "1 0"
}

test "a cheap machine is counted for a job whose cap covers it, but not its move as well" {
  var queue = queue_with_capped_film(285)
  expect queue.ask(slow_c1_asks) == "OK idle"
  expect queue.ask_for("RENT", "cheap") == "1"
}

test "a job isn't pressing if its cap rules out the reliable quote" {
  var queue =
    queue_after(["BUDGET 1000", "SUBMIT batch 3000 5000 x", r2_asks, "SUBMIT rush 2000 2500 x"])
  for (cap, counts) in [(189, "2 2"), (188, "0 1")] {
    expect queue.ask("CAP rush {cap}") == "OK"
    expect queue.ask_for("RENT", "reliable standby") == counts
  }
}

test "a pressing job gets a machine at the quote if the one that's here is ruled out" {
  var queue = queue_after(["BUDGET 1000", "SUBMIT film 995 1500 x", "CAP film 97", dear_r1_asks])
  for (request, flag) in [("QUOTE reliable 300 3600", "late"), (r2_asks, "ok")] {
    expect queue.ask(request).starts_with("OK")
    expect queue.ask_for("STATUS film", "flag") == flag
    expect queue.ask_for("RENT", "reliable") == "2"
  }
}

test "a job whose cap only rules out the cheap quote goes by the reliable one" {
  (deadline, counts) = each((0, "0 1"), (1_500, "0 1"), (90_000, "0 0"))
  var queue = queue_after([
    "QUOTE cheap 300 1800",
    "QUOTE reliable 300 3600",
    "SUBMIT film 995 {deadline} x",
    "CAP film 97",
  ])
  expect queue.ask_for("RENT", "short") == "97"
  expect queue.ask("BUDGET 97") == "OK"
  expect queue.ask_for("RENT", "cheap reliable") == counts
}

test "a move is certain if the only cheap machine that's fast enough is ruled out" {
  var queue = queue_with_capped_film(298)
  queue.send([slow_c1_asks, "BUDGET 200", "QUOTE cheap 600 3600"])
  expect queue.ask_for("RENT", "short") == "98"
}

// ## Drawn queues, with pauses and failures

type Extra = Int where 0 <= it <= 40  // what a cap has beyond what's spent and held

type Upset = cap(Extra) | uncap | pause | resume | crash | save

fn Upset.request(self, queue: Queue, name: Name) -> Text {
  job = queue.state.job(name)
  ticket = job.assignment()?.ticket else "none"
  match self {
    :cap(extra) => "CAP {name} {job.spent() + job.held() + extra}"
    :uncap => "CAP {name} none"
    :pause => "PAUSE {name}"
    :resume => "RESUME {name}"
    :crash => "FAIL {ticket} oom"
    :save => "CHECKPOINT {ticket} {job.checkpoint.done + 5} x"
  }
}

// Goes by the stored jobs, and not by what the plan read of their caps.
fn expect_plan_within_caps(queue: Queue) {
  current = places.make_plan(queue.state, queue.now)
  for entry in current.entries {
    job = queue.state.job(entry.task.name)
    expect job.status is not :paused
    cap = job.cap else continue
    expect job.spent() + job.held() <= cap

    next_lane = if entry.outlook.slot() == entry.task.running {
      none
    } else {
      entry.outlook.slot()?.lane
    }

    for lane in [entry.place?.lane, next_lane].filter_map(it => it) {
      expect job.spent() + charge_on(current.present.lanes[lane].offer, entry) <= cap
    }
  }
}

// A job that can't spend a cent is the most urgent of all, and changes nothing for the others.
fn expect_penniless_job_ignored(take queue: Queue) {
  (listing, advice) = (queue.plan_lines(), queue.ask("RENT"))
  expect queue.ask("SUBMIT penniless 100 {queue.now + 110} x") == "OK"
  expect queue.ask("CAP penniless 0") == "OK"
  expect queue.plan_lines().filter(it => not it.contains("penniless")) == listing
  expect queue.ask("RENT") == advice
}

test "places and assignments keep within the caps, as jobs are capped, paused and fail" (
  reliable: [Terms; 2],
  cheap: [Terms; 2],
  jobs: [(Arrival, Extra); 6],
  upsets: [(Which, Upset, Event); 12],
  tight_budget: u8,
) {
  set_time_limit(120s)
  workers = two_of_each(reliable, cheap)
  for budget in [1_000_000, Int(tight_budget)] {
    var queue = queue_after(["BUDGET {budget}"])
    for i, (arrival, cap) in jobs {
      work = 100 * arrival.size
      queue.send(["SUBMIT j{i} {work} {work * arrival.patience} x", "CAP j{i} {cap}"])
    }

    call_in(edit queue, workers)
    for (which, upset, event) in upsets {
      reply = queue.ask(upset.request(queue, "j{which}"))
      expect reply is "OK" | "OK stop" | "OK continue" | "ERR ended"
      if event is :time_passes { queue.now += 50 }
      if event is not :nothing { call_in(edit queue, workers) }
      expect_right_places(queue)
      expect_plan_within_caps(queue)
      expect_penniless_job_ignored(copy queue)
    }
  }
}
