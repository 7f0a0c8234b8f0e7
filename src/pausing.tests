// Jobs that are paused, by hand or by their failures, and resumed.
import ./helpers { Queue, c1_asks, queue_after, r1_asks }

const submit_bad = "SUBMIT bad 1000 100000 x"

fn queue_with_bad() -> Queue {
  var queue = queue_after(["BUDGET 1000", submit_bad])
  expect queue.ask_for(c1_asks, "job until max_charge") == "bad 2265 38"
  queue
}

test "a pause ends the assignment, and submitting the job again doesn't resume it" {
  var queue = queue_with_bad()
  queue.now = 60
  expect queue.ask("HEARTBEAT t1") == "OK continue"
  for _ in 0..2 { expect queue.ask("PAUSE bad") == "OK" }
  expect queue.ask("HEARTBEAT t1") == "ERR ended"
  expect queue.ask_for("BUDGET", "spent held") == "1 0"
  expect queue.ask(submit_bad) == "OK"
  expect queue.ask(c1_asks) == "OK idle"
  expect queue.ask(r1_asks) == "OK idle"
  expect queue.ask("RENT") == "OK cheap=0 reliable=0 standby=0 short=0"

  expect queue.ask("CANCEL bad") == "OK"
  expect queue.ask("RESUME bad") == "ERR finished"
}

test "only an unfinished job can be paused or resumed" {
  var queue = queue_with_bad()
  command = each("PAUSE", "RESUME")
  expect queue.ask("{command} other") == "ERR missing"
  expect queue.ask(command) == "ERR args"
  expect queue.ask(each("CANCEL bad", "CHECKPOINT t1 1000 x")).starts_with("OK")
  expect queue.ask("{command} bad") == "ERR finished"
}

test "a paused job resumes from its checkpoint, and resuming a running one changes nothing" {
  var queue = queue_with_bad()
  expect queue.ask("RESUME bad") == "OK"
  expect queue.ask("CHECKPOINT t1 25 a") == "OK continue"
  queue.send(["PAUSE bad", "RESUME bad"])
  expect queue.ask("HEARTBEAT t1") == "ERR ended"
  expect queue.ask_for(c1_asks, "job done data") == "bad 25 a"
}

test "a paused job keeps its turn in the plan's listing" {
  var queue = queue_after([
    "BUDGET 1000",
    r1_asks,
    "SUBMIT c 95 2000 x",
    "SUBMIT b 95 2000 x",
    "SUBMIT a 95 2000 x",
    "SUBMIT d 95 1000 x",
    "PAUSE b",
    "PAUSE d",
  ])
  expect queue.ask("PLAN") == """
    OK 4
    job=d state=paused done=0 work=95 deadline=1000 spent=0 move=none finish=none flag=late
    job=a state=waiting done=0 work=95 deadline=2000 spent=0 move=1680 finish=1780 flag=ok
    job=b state=paused done=0 work=95 deadline=2000 spent=0 move=none finish=none flag=late
    job=c state=waiting done=0 work=95 deadline=2000 spent=0 move=1680 finish=1880 flag=ok
    """
}

test "a paused job's place goes to another, which keeps it when the first is resumed" {
  var queue = queue_after(["BUDGET 1000", "SUBMIT a 995 1500 x", r1_asks, "SUBMIT b 995 1600 x"])
  expect queue.ask_for("STATUS a", "move flag") == "380 ok"
  expect queue.ask_for("STATUS b", "flag") == "late"

  expect queue.ask("PAUSE a") == "OK"
  expect queue.ask(r1_asks) == "OK idle"
  expect queue.ask_for("STATUS b", "move flag") == "480 ok"
  expect queue.ask_for("RENT", "reliable standby") == "1 1"

  expect queue.ask("RESUME a") == "OK"
  expect queue.ask_for("STATUS b", "move flag") == "480 ok"
  expect queue.ask_for("STATUS a", "move flag") == "none late"
  expect queue.ask_for("RENT", "reliable standby") == "2 2"
}

test "only a paused job loses its place by being resumed, even if no worker called in between" {
  var queue = queue_after(["BUDGET 1000", "SUBMIT b 995 1600 x", r1_asks, "SUBMIT a 995 1500 x"])
  expect queue.ask("RESUME b") == "OK"
  expect queue.ask_for("STATUS b", "flag") == "ok"

  queue.now = each(0, 61)  // By 61 the worker has gone, though its line is still stored.
  queue.send(["PAUSE b", "RESUME b"])
  expect queue.ask(r1_asks) == "OK idle"
  expect queue.flags("a b") == "ok late"
}

// ## Failures

// Returns the job's state, and its fields from `spent` up to `move`.
fn Queue.standing(edit self) -> Text {
  reply = @ask("STATUS bad")
  from_spent = reply.cut_text(" spent=").1 else panic("a status has the job's spending")
  "{helpers.field(reply, "state")} spent={from_spent.cut_text(" move=").0}"
}

// A minute later, the latest assignment fails, and its worker asks for work.
fn Queue.fail_again(edit self, reason: Str) {
  @now += 60
  expect @ask("FAIL t{@tickets} {reason}") == "OK stop"
  _ = @ask(c1_asks)
}

test "the third failure since a job last saved more work pauses it" {
  var queue = queue_with_bad()
  queue.now = 60
  expect queue.ask("FAIL t1 oom") == "OK stop"
  expect queue.ask("FAIL t1 oom") == "ERR ended"
  expect queue.standing() == "waiting spent=1 failures=1 reason=oom"
  _ = queue.ask(c1_asks)
  queue.fail_again("oom")
  expect queue.standing() == "cheap spent=2 failures=2 reason=oom"

  queue.now = 180
  expect queue.ask("CHECKPOINT t3 25 a") == "OK continue"
  expect queue.standing() == "cheap spent=3"
  for _ in 0..3 { queue.fail_again("disk") }
  expect queue.standing() == "paused spent=6 failures=3 reason=disk"

  expect queue.ask("RESUME bad") == "OK"
  expect queue.standing() == "waiting spent=6"
  expect queue.ask_for(c1_asks, "job done max_charge data") == "bad 25 37 a"
}

test "a repeated checkpoint, a needless resume, a pause and a cancel all keep the count" {
  var queue = queue_with_bad()
  expect queue.ask("CHECKPOINT t1 25 a") == "OK continue"
  queue.fail_again("oom")
  queue.fail_again("disk")
  for request in ["CHECKPOINT t3 25 a", "RESUME bad", submit_bad, "PAUSE bad", "CANCEL bad"] {
    expect queue.ask(request).starts_with("OK")
    expect queue.ask_for("STATUS bad", "failures reason") == "2 disk"
  }
}

test "a job that fails on a reliable machine doesn't take the place of the one behind it" {
  var queue = queue_after(["BUDGET 1000", "SUBMIT a 995 1100 x", r1_asks, "SUBMIT b 995 2010 x"])
  queue.now = 50
  expect queue.ask("FAIL t1 oom") == "OK stop"
  expect queue.ask(r1_asks) == "OK idle"
  expect queue.flags("a b") == "late ok"
}

// ## Overruns

test "a job that never saves a checkpoint is paused by its third overrun" {
  var queue = queue_with_bad(), answers = List<Text>()
  for now in 10..=6_810 by 10 {
    queue.now = now
    if queue.ask("HEARTBEAT t{queue.tickets}") == "ERR ended" {
      answers.push("{now} {queue.ask_for(c1_asks, "job")}")
    }
  }

  expect answers == ["2270 bad", "4540 bad", "6810 OK idle"]
  expect queue.ask("STATUS bad")
    == "OK job=bad state=paused done=0 work=1000 deadline=100000 spent=114 failures=3 "
      + "reason=overrun move=none finish=none flag=late data=-"
  expect queue.ask_for("BUDGET", "spent held left") == "114 0 886"
  expect queue.ask_for("RENT", "cheap short") == "0 0"
}

fn queue_last_heard_at(last: Int) -> Queue {
  var queue = queue_with_bad()
  while queue.now < last {
    queue.now = min(queue.now + 10, last)
    expect queue.ask("HEARTBEAT t1") == "OK continue"
  }

  queue
}

test "it's an overrun if the worker reported in the last minute, however late that's noticed" {
  (last, failures) = each((2_205, " failures=1 reason=overrun"), (2_204, ""))
  var queue = queue_last_heard_at(last)
  queue.now = each(2_266, 90_000)
  expect queue.standing() == "waiting spent=37{failures}"

  // It only counts once, whatever is sent next.
  expect queue.ask("FAIL t1 oom") == "ERR ended"
  expect queue.ask("BUDGET 1000") == "OK"
  expect queue.standing() == "waiting spent=37{failures}"
}

test "a worker that gives up in the last second hasn't overrun" {
  var queue = queue_last_heard_at(2_265)
  expect queue.ask_for(c1_asks, "job") == "bad"
  expect queue.standing() == "cheap spent=38"
}

test "a worker that vanishes or asks again isn't the job's failure" {
  var queue = queue_with_bad()
  silence = each(0, 61)
  for _ in 0..5 {
    queue.now += silence
    expect queue.ask_for(c1_asks, "job") == "bad"
    expect queue.standing() == "cheap spent=0"
  }
}
