import ./helpers { Queue, c1_asks, fay_asks, queue_after }

// Each worker does a unit a second for a cent a minute, so the job's maximum charge is 13 cents.
const bo_asks = "WORK bo cheap 60 3600"

fn queue_with_film() -> Queue { queue_after(["BUDGET 100", "SUBMIT film 600 9000 scene"]) }

test "an assignment holds its maximum charge" {
  var queue = queue_with_film()
  expect queue.ask(fay_asks)
    == "OK job=film ticket=t1 done=0 work=600 until=725 max_charge=13 payload=scene data=-"
  expect queue.ask("BUDGET") == "OK limit=100 spent=0 held=13 left=87"
  expect queue.ask("BUDGET 12") == "ERR budget"
  expect queue.ask(bo_asks) == "OK idle"
}

test "a job waits until the budget covers its maximum charge, to the cent" {
  var queue = queue_with_film()
  expect queue.ask("BUDGET 12") == "OK"
  expect queue.ask(fay_asks) == "OK idle"
  expect queue.ask("BUDGET 13") == "OK"
  expect queue.ask_for(fay_asks, "job") == "film"
}

test "a silent worker loses its job after a minute, and the money is free again" {
  var queue = queue_with_film()
  _ = queue.ask(fay_asks)
  queue.now = 60
  expect queue.ask_for("STATUS film", "state worker") == "cheap fay"
  queue.now = 61
  expect queue.ask_for("STATUS film", "state") == "waiting"
  expect queue.ask_for("BUDGET", "left") == "100"
  expect queue.ask_for(bo_asks, "job") == "film"
}

test "a refused checkpoint isn't a heartbeat" {
  var queue = queue_after(["BUDGET 1000", "SUBMIT a 995 9000 x", c1_asks])
  queue.now = 30
  expect queue.ask("CHECKPOINT t1 0 y") == "ERR stale"
  queue.now = 50
  expect queue.ask("CHECKPOINT t1 996 y") == "ERR over"
  queue.now = 60
  expect queue.ask_for("STATUS a", "state spent") == "cheap 0"

  queue.now = 61
  expect queue.ask_for("STATUS a", "state") == "waiting"
  expect queue.ask("HEARTBEAT t1") == "ERR ended"
  expect queue.ask_for("BUDGET", "spent held left") == "0 0 1000"
}

test "a grace puts off the end of a silence, but not of the time that's allowed" {
  var queue = queue_with_film()
  _ = queue.ask(fay_asks)
  (grace, last) = each((30, 90), (9_999, 725))
  queue.grace = grace
  queue.now = each(last, last + 1)
  expect queue.ask_for("STATUS film", "state")
    == if queue.now == last { "cheap" } else { "waiting" }
  reply = queue.ask(each("HEARTBEAT t1", "CHECKPOINT t1 1 x", "FAIL t1 oom", "EXTEND t1 800"))
  expect reply.starts_with(if queue.now == last { "OK" } else { "ERR ended" })
}

test "a worker that asks again gives up the job that it had" {
  var queue = queue_with_film()
  _ = queue.ask(fay_asks)
  expect queue.ask_for(fay_asks, "job ticket") == "film t2"
  expect queue.ask_for("BUDGET", "held") == "13"
}

test "a full fleet has room again once a worker has vanished" {
  var queue = Queue {}
  for i in 0..250 { expect queue.ask("WORK w{i} cheap 1 1") == "OK idle" }
  expect queue.ask(fay_asks) == "ERR full"
  expect queue.ask("WORK w0 cheap 1 1") == "OK idle"
  queue.now = 61
  expect queue.ask(fay_asks) == "OK idle"
}

fn Queue.fill_tier(edit self, prefix: Str, terms: Str) {
  for i in 1..=250 { expect @ask("WORK {prefix}{i} {terms}") == "OK idle" }
}

test "a reliable worker gets a job that's due, when there's no room for another cheap one" {
  var queue = queue_after(["BUDGET 100000"])
  queue.fill_tier("c", "cheap 30 900")
  expect queue.ask("SUBMIT film 1000 1100 x") == "OK"
  expect queue.ask_for("WORK r1 reliable 300 3600", "job max_charge") == "film 98"
  expect queue.ask("WORK c251 cheap 30 900") == "ERR full"
}

test "each tier has room for 250 workers, and one that can't change tiers stays as it was" {
  var queue = queue_after(["BUDGET 100000"])
  queue.fill_tier("c", "cheap 30 900")
  queue.fill_tier("r", "reliable 300 3600")
  expect queue.ask("WORK r251 reliable 300 3600") == "ERR full"
  expect queue.ask("WORK c1 reliable 300 3600") == "ERR full"
  expect queue.ask("WORK c1 cheap 30 900") == "OK idle"

  expect queue.ask("SUBMIT film 1000 90000 x") == "OK"
  expect queue.ask_for("WORK c1 cheap 30 900", "job") == "film"
  expect queue.ask("WORK c1 reliable 300 3600") == "ERR full"
  expect queue.ask("HEARTBEAT t1") == "OK continue"
}

test "an interrupted job resumes from its checkpoint, and its old worker is shut out" {
  var queue = queue_with_film()
  _ = queue.ask(fay_asks)
  queue.now = 50
  expect queue.ask("CHECKPOINT t1 50 at-50") == "OK continue"
  queue.now = 100
  expect queue.ask("HEARTBEAT t1") == "OK continue"
  expect queue.ask("BUDGET") == "OK limit=100 spent=2 held=11 left=87"

  queue.now = 161
  expect queue.ask("CHECKPOINT t1 150 at-150") == "ERR ended"
  expect queue.ask_for(bo_asks, "done data max_charge") == "50 at-50 12"
  expect queue.ask("HEARTBEAT t1") == "ERR ended"

  queue.now = 200
  expect queue.ask("CHECKPOINT t2 600 result") == "OK finished"
  expect queue.ask_for("STATUS film", "state spent data") == "finished 3 result"
  expect queue.ask("BUDGET") == "OK limit=100 spent=3 held=0 left=97"
  expect queue.ask(bo_asks) == "OK idle"
}

test "a worker keeps its job when the clock is set back" {
  var queue = queue_with_film()
  queue.now = 1_000
  _ = queue.ask(fay_asks)
  queue.now = 0
  expect queue.ask("HEARTBEAT t1") == "OK continue"
  queue.now = 1_000
  expect queue.ask_for("STATUS film", "state worker") == "cheap fay"
}

test "a canceled job stops costing money, and keeps its checkpoint and its spending" {
  var queue = queue_with_film()
  _ = queue.ask(fay_asks)
  queue.now = 50
  expect queue.ask("CHECKPOINT t1 50 at-50") == "OK continue"
  for _ in 0..2 { expect queue.ask("CANCEL film") == "OK" }

  expect queue.ask("HEARTBEAT t1") == "ERR ended"
  expect queue.ask(fay_asks) == "OK idle"
  expect queue.ask_for("STATUS film", "state spent flag data") == "canceled 1 none at-50"
  expect queue.ask("BUDGET") == "OK limit=100 spent=1 held=0 left=99"
}

test "a finished job can't be canceled" {
  var queue = queue_after(["BUDGET 100", "SUBMIT film 1 9000 x", fay_asks, "CHECKPOINT t1 1 x"])
  expect queue.ask("CANCEL film") == "ERR finished"
  expect queue.ask("CANCEL song") == "ERR missing"
}

test "a finished job's name can't be used again" {
  var queue = queue_after(["BUDGET 1000", "SUBMIT a 10 9000 x", c1_asks])
  queue.now = 25
  expect queue.ask("CHECKPOINT t1 10 out") == "OK finished"
  expect queue.ask("SUBMIT a 10 9000 x") == "OK"
  expect queue.ask("SUBMIT a 10 9001 x") == "ERR exists"
  expect queue.ask(c1_asks) == "OK idle"
  expect queue.ask_for("STATUS a", "state spent move finish flag data")
    == "finished 1 none 25 ok out"
}
