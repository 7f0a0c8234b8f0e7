import ./helpers { Queue, queue_after }

const slow_asks = "WORK slow reliable 100 900"
const r2_asks = "WORK r2 reliable 300 3600"
const dear_asks = "WORK dear reliable 600 3600"

// The job takes 3,985 seconds on slow, and 1,000 on r2 or dear.
fn queue_on_slow(due: Int = 1_500, more: List<Text> = []) -> Queue {
  var queue = queue_after(["BUDGET 1000", "SUBMIT a 995 {due} x"])
  expect queue.ask_for(slow_asks, "job max_charge") == "a 124"
  for request in more { expect queue.ask(request).starts_with("OK") }
  queue
}

test "a faster reliable worker takes over a job that would be late, from its checkpoint" {
  var queue = queue_on_slow()
  queue.now = 60
  expect queue.ask("CHECKPOINT t1 15 p") == "OK continue"
  expect queue.ask_for(r2_asks, "job done until max_charge data") == "a 15 1203 96 p"
  expect queue.ask("HEARTBEAT t1") == "ERR ended"
  expect queue.ask("STATUS a").ends_with(" spent=2 move=none finish=1045 flag=ok data=p")
  expect queue.ask_for("BUDGET", "spent held left") == "2 96 902"
}

test "a job that's on course, or would be late on both machines, stays where it is" {
  due = each(900, 999, 1_000, 3_984, 3_985, 4_000)
  var queue = queue_on_slow(due)
  expect queue.ask_for(r2_asks, "job") == if 1_000 <= due < 3_985 { "a" } else { "OK idle" }
}

test "a takeover doesn't take the time that another job needs" {
  var queue = queue_on_slow(more: ["SUBMIT b 995 1400 x"])
  expect queue.ask(r2_asks) == "OK idle"
  expect queue.ask_for("STATUS b", "move flag") == "280 ok"
}

test "a takeover has to fit in the job's cap, and in the budget with what it frees" {
  cents = each(193, 194)
  var queue = queue_on_slow(more: ["{each("BUDGET", "CAP a")} {cents}"])
  expect queue.ask_for(dear_asks, "max_charge") == if cents == 194 { "194" } else { "OK idle" }
}
