// Workers that ask for more time.
import ./backups { expect_right_places, must_move }
import ./crowds { Arrival, Size100, Terms, Which, call_in, two_of_each }
import ./helpers { Queue, c1_asks, number, queue_after, r1_asks, r2_asks }

fn queue_with_slow() -> Queue {
  var queue = queue_after(["BUDGET 1000", "SUBMIT slow 1000 100000 x"])
  expect queue.ask_for(c1_asks, "job until max_charge") == "slow 2265 38"
  queue
}

// The first assignment's worker sends a heartbeat every ten seconds, and the last at `time`.
fn Queue.beat_until(edit self, time: Int) {
  while @now < time {
    @now = min(@now + 10, time)
    expect @ask("HEARTBEAT t1") == "OK continue"
  }
}

fn queue_extended_at_2200() -> Queue {
  var queue = queue_with_slow()
  queue.beat_until(2_190)
  queue.now = 2_200
  for _ in 0..2 {
    expect queue.ask("EXTEND t1 2400") == "OK until=2400 max_charge=40"
  }

  expect queue.ask_for("BUDGET", "spent held left") == "37 3 960"
  queue
}

test "a slow worker finishes in its extra time" {
  var queue = queue_extended_at_2200()
  queue.beat_until(2_350)
  queue.now = 2_353
  expect queue.ask("CHECKPOINT t1 1000 a") == "OK finished"
  expect queue.ask_for("BUDGET", "spent held") == "40 0"
  expect queue.ask("EXTEND t1 2500") == "ERR ended"
}

test "an overrun goes by the new time, and the next assignment starts afresh" {
  var queue = queue_extended_at_2200()
  queue.beat_until(2_400)
  expect queue.ask_for("STATUS slow", "state") == "cheap"

  queue.now = 2_401
  expect queue.ask("EXTEND t1 2500") == "ERR ended"
  expect queue.ask_for("STATUS slow", "state spent failures reason") == "waiting 40 1 overrun"
  expect queue.ask_for(c1_asks, "job until max_charge") == "slow 4666 38"
  expect queue.ask("EXTEND t2 9999") == "OK until=6931 max_charge=76"
}

test "a worker that goes silent after extending has vanished, and not overrun" {
  var queue = queue_extended_at_2200()
  queue.now = each(2_261, 2_401)
  expect queue.ask_for("STATUS slow", "state spent") == "waiting 37"
  expect not queue.ask("STATUS slow").contains("failures=")
  expect queue.ask_for("BUDGET", "held") == "0"
  expect queue.ask("EXTEND t1 2400") == "ERR ended"
}

test "an assignment gets at most twice its first time, however often it's extended" {
  var queue = queue_with_slow()
  expect queue.ask("EXTEND t1 3000") == "OK until=3000 max_charge=50"
  for until in [9_999, 9_999, 3_000] {
    expect queue.ask("EXTEND t1 {until}") == "OK until=4530 max_charge=76"
  }

  expect queue.ask_for("BUDGET", "spent held left") == "0 76 924"
  expect queue.ask("PAUSE slow") == "OK"
  expect queue.ask_for("BUDGET", "held") == "0"
  expect queue.ask("EXTEND t1 3000") == "ERR ended"
}

test "asking for an earlier time is only a heartbeat" {
  var queue = queue_with_slow()
  queue.now = 60
  expect queue.ask("EXTEND t1 100") == "OK until=2265 max_charge=38"
  expect queue.ask_for("BUDGET", "spent held") == "1 37"

  queue.now = 120
  expect queue.ask_for("STATUS slow", "state") == "cheap"
  expect queue.ask("EXTEND other 2400") == "ERR ended"
  expect queue.ask("EXTEND t1 soon") == "ERR bad"
  expect queue.ask("EXTEND t1") == "ERR args"
}

test "only the current ticket extends, and that keeps the job's failures and its finish" {
  var queue = queue_with_slow()
  queue.now = 60
  expect queue.ask("FAIL t1 oom") == "OK stop"
  expect queue.ask_for(c1_asks, "job until") == "slow 2325"
  expect queue.ask("EXTEND t1 2460") == "ERR ended"
  expect queue.ask("EXTEND t2 2460") == "OK until=2460 max_charge=40"
  expect queue.ask_for("STATUS slow", "spent failures reason move finish flag")
    == "1 1 oom none 2065 exposed"
}

test "an extended assignment can be told to stop" {
  var queue = queue_after(["BUDGET 1000", "SUBMIT film 995 90000 x", c1_asks])
  expect queue.ask_for("EXTEND t1 4000", "max_charge") == "67"
  expect queue.ask("SUBMIT urgent 95 500 x") == "OK"
  queue.now = 10
  expect queue.ask("CHECKPOINT t1 5 p") == "OK stop"
  expect queue.ask_for("BUDGET", "spent held left") == "1 0 999"
  expect queue.ask_for(c1_asks, "job max_charge") == "urgent 5"
}

fn queue_with_rush() -> Queue {
  var queue = queue_after(["BUDGET 1000", "SUBMIT rush 995 1100 x"])
  expect queue.ask_for(r1_asks, "job until max_charge") == "rush 1160 97"
  queue
}

test "a reliable worker can extend too" {
  var queue = queue_with_rush()
  expect queue.ask("EXTEND t1 1200") == "OK until=1200 max_charge=100"
  expect queue.ask_for("BUDGET", "held") == "100"
  expect queue.ask_for("STATUS rush", "move finish flag") == "none 1000 ok"
}

test "an extension stops where the budget or the cap does, and is still a heartbeat" {
  limit = each("BUDGET", "CAP slow")
  (cents, until) = each((38, 2_280), (39, 2_340), (40, 2_400))
  var queue = queue_with_slow()
  expect queue.ask("{limit} {cents}") == "OK"
  queue.now = 60
  expect queue.ask("EXTEND t1 2400") == "OK until={until} max_charge={cents}"
  expect queue.ask_for("BUDGET", "spent held") == "1 {cents - 1}"
  expect queue.ask("{limit} {cents - 1}") == "ERR budget"

  queue.now = 120
  expect queue.ask("{limit} 50") == "OK"
  expect queue.ask("EXTEND t1 2500") == "OK until=2500 max_charge=42"
}

test "a free machine can be extended with no money" {
  var queue = queue_after(["SUBMIT slow 1000 100000 x", "CAP slow 0", "WORK c1 cheap 0 1800"])
  expect queue.ask("EXTEND t1 9999") == "OK until=4530 max_charge=0"
}

test "the dearest and the longest assignments can ask for the last second there is" {
  (terms, reply) = each(
    ("900000 1", "OK until=3960000000065 max_charge=990000000016250"),
    ("1000000 20", "OK until=253402300799 max_charge=70389527999723"),
  )
  var queue = queue_after(["BUDGET 1000000000000000", "SUBMIT big 1000000000 0 x"])
  expect queue.ask_for("WORK c1 cheap {terms}", "job") == "big"
  expect queue.ask("EXTEND t1 253402300799") == reply
}

// ## Planning around an extension

test "a new job gets no place in the time that a reliable machine has been promised" {
  var queue = queue_with_rush()
  expect queue.ask("EXTEND t1 2000") == "OK until=2000 max_charge=167"
  expect queue.ask("SUBMIT next 995 2500 x") == "OK"
  expect queue.ask_for("STATUS rush", "finish flag") == "1000 ok"
  expect queue.ask_for("STATUS next", "move finish flag") == "none 3000 late"
  expect queue.ask_for("RENT", "reliable standby") == "1 2"

  // It has a place once the machine is free, or another has come.
  expect queue.ask(each("CHECKPOINT t1 995 a", r2_asks)) is "OK finished" | "OK idle"
  expect queue.ask_for("STATUS next", "move flag") == "1380 ok"
}

test "RENT asks for a machine for a pressing job that an extension keeps waiting" {
  var queue = queue_with_rush()
  expect queue.ask("EXTEND t1 2000") == "OK until=2000 max_charge=167"
  expect queue.ask("SUBMIT next 995 2500 x") == "OK"
  queue.beat_until(1_100)
  expect queue.ask_for("RENT", "reliable") == "2"
  expect queue.ask(r2_asks) == "OK idle"
  expect queue.ask_for("STATUS next", "move flag") == "1380 ok"
  expect queue.ask_for("RENT", "reliable") == "2"
}

test "a cheap machine's extension, or one that adds no time, changes no job's plan" {
  (start, request) =
    each((queue_with_slow(), "EXTEND t1 4000"), (queue_with_rush(), "EXTEND t1 1160"))
  var queue = copy start
  expect queue.ask("SUBMIT next 95 100000 x") == "OK"
  expect queue.ask("SUBMIT overdue 95 0 x") == "OK"
  before = (queue.ask("PLAN"), queue.ask("RENT"))
  expect queue.ask(request).starts_with("OK")
  expect (queue.ask("PLAN"), queue.ask("RENT")) == before
}

// ## Other jobs' places

test "a reliable machine's extension stops at its line's move time, and the next job is in time" {
  var queue = queue_with_rush()
  expect queue.ask("SUBMIT next 995 2500 x") == "OK"
  expect queue.ask("EXTEND t1 1300") == "OK until=1300 max_charge=109"
  for until in [1_381, 1_500, 9_999] {
    expect queue.ask("EXTEND t1 {until}") == "OK until=1380 max_charge=115"
  }

  queue.beat_until(1_380)
  expect queue.ask_for("STATUS next", "move finish flag") == "1380 2380 ok"
  queue.now = 1_390
  expect queue.ask("HEARTBEAT t1") == "ERR ended"
  expect queue.ask_for(r1_asks, "job") == "next"
  expect queue.ask_for("STATUS next", "finish flag") == "2390 ok"
}

test "a line that's due before the assignment ends leaves it as it is" {
  var queue = queue_with_rush()
  expect queue.ask("SUBMIT next 995 2200 x") == "OK"
  expect queue.ask("EXTEND t1 1200") == "OK until=1160 max_charge=97"
}

test "an extension isn't cut short if another machine can take the line" {
  var queue = queue_with_rush()
  queue.send(["SUBMIT next 995 2500 x", "HEARTBEAT t1", r2_asks])
  (until, charge) = each((1_450, 121), (2_000, 167))
  expect queue.ask("EXTEND t1 {until}") == "OK until={until} max_charge={charge}"
  queue.beat_until(1_380)
  expect queue.ask_for(r2_asks, "job") == "next"
}

test "a backup gives up its time to a job that's on course, but not to a late one" {
  (deadline, outcome) = each((1_100, "2000 exposed"), (900, "1380 ok"))
  var queue = queue_after([
    "BUDGET 1000",
    "SUBMIT rush 995 {deadline} x",
    r1_asks,
    "SUBMIT next 995 2500 x",
    c1_asks,
  ])
  until = queue.ask_for("EXTEND t1 2000", "until")
  expect "{until} {queue.ask_for("STATUS next", "flag")}" == outcome
}

test "an extension leaves the money for a job that must move" {
  var queue = queue_after([
    "BUDGET 136",
    "SUBMIT slow 1000 {each(0, 100_000)} x",
    c1_asks,
    "SUBMIT next 995 1500 x",
    r1_asks,
  ])
  expect queue.ask("EXTEND t1 9999") == "OK until=2340 max_charge=39"
  expect queue.ask_for("STATUS next", "move flag") == "380 ok"
}

test "an extension leaves what a job's cheap machine will charge before it has to move" {
  var queue = queue_with_slow()
  queue.send(["SUBMIT next 995 1500 x", r1_asks, "WORK c2 cheap 60 1800", "BUDGET 145"])

  // The move takes 97 cents, and c2 can charge 9 before it.
  expect queue.ask("EXTEND t1 9999") == "OK until=2340 max_charge=39"
}

test "a backup gives up its money to a job that's on course, but not to a late one" {
  (deadline, outcome) = each((200_000, "4530 exposed"), (0, "2340 ok"))
  var queue = queue_after([
    "BUDGET 136",
    "SUBMIT slow 1000 {deadline} x",
    c1_asks,
    "SUBMIT film 995 100000 x",
    "WORK c2 cheap 60 1800",
    r1_asks,
  ])
  expect queue.ask_for("STATUS film", "state flag") == "cheap ok"
  until = queue.ask_for("EXTEND t1 9999", "until")
  expect "{until} {queue.ask_for("STATUS film", "flag")}" == outcome
}

test "a waiting job's cheap machine is only kept its money if the job has a place" {
  (call, outcome) = each(
    ("WORK r1 reliable 100 3600", "2340 ok"),
    ("WORK r1 reliable 100 1", "4530 late"),
    ("QUOTE reliable 100 3600", "4530 late"),
  )
  var queue = queue_with_slow()
  queue.send(["SUBMIT film 995 90000 x", "BUDGET 77", call])
  until = queue.ask_for("EXTEND t1 9999", "until")
  expect "{until} {queue.ask_for("STATUS film", "flag")}" == outcome
}

test "a job's own place doesn't keep money from its extension" {
  var queue = queue_with_slow()
  queue.send([r1_asks, "BUDGET 98"])
  expect queue.ask("EXTEND t1 9999") == "OK until=4530 max_charge=76"
  expect queue.ask_for("STATUS slow", "flag") == "ok"
}

// ## Drawn queues

// Returns how many seconds the job was denied for the sake of the places.
fn expect_extension_spares_places(edit queue: Queue, name: Name, until: Int) -> Int {
  assignment = queue.state.job(name).assignment() else return 0
  expect queue.ask("HEARTBEAT {assignment.ticket}") == "OK continue"
  before = places.make_plan(queue.state, queue.now)
  most = queue.state.job(name).extended_end(until, queue.state.budget.remaining())
  granted = number(queue.ask("EXTEND {assignment.ticket} {until}"), "until")
  expect assignment.ends() <= granted <= most
  if granted == assignment.ends() { return most - granted }

  after = places.make_plan(queue.state, queue.now)
  for entry in before.entries.filter(it => it.place is not none) {
    later = after.entry(entry.task.name)
    expect later.flag() is not :late
    if must_move(entry) or before.entry(name).flag() is :late {
      finish = later.place?.finish else panic("the job has lost its place")
      expect finish <= entry.task.deadline - 120 or finish <= (entry.place?.finish else 0)
    }
  }

  most - granted
}

test "on any budget, an extension makes no job with a place late, and a late job's takes no place" (
  reliable: [Terms; 2],
  cheap: [Terms; 2],
  arrivals: [(Arrival, Which, Size100); 6],
) {
  set_time_limit(120s)
  workers = two_of_each(reliable, cheap)
  for budget in [20, 40, 60, 90, 130, 180, 1_000_000] {
    var queue = queue_after(["BUDGET {budget}"])
    for i, (arrival, which, more) in arrivals {
      work = 100 * arrival.size
      expect queue.ask("SUBMIT j{i} {work} {queue.now + work * arrival.patience / 2} x") == "OK"
      if arrival.event is :time_passes { queue.now += 25 }
      if arrival.event is not :nothing { call_in(edit queue, workers) }

      name: Name = "j{which % (i + 1)}"
      assignment = queue.state.job(name).assignment() else continue
      denied = expect_extension_spares_places(edit queue, name, assignment.ends() + 100 * more)
      expect_right_places(queue)

      // With ample money, a cheap machine's time is in nobody's way.
      if budget == 1_000_000 and assignment.offer.tier is :cheap { expect denied == 0 }
    }
  }
}
