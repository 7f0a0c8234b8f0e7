import ./helpers { Queue, queue_after }

const quote = Offer { tier: :reliable, price: 300, speed: 3_600 }
const rush = "SUBMIT rush 2000 2500 x"

fn asks(name: Str, speed: Int = 3_600) -> Text { "WORK {name} reliable 300 {speed}" }

fn funded_queue(requests: [Text], budget: Int = 1_000_000) -> Queue {
  var queue = queue_after(["BUDGET {budget}"])
  queue.send(requests)
  expect queue.ask("QUOTE reliable 300 3600") == "OK"
  queue
}

fn Queue.count(edit self) -> Text { @ask_for("RENT", "reliable") }

fn Queue.expect_second_machine_saves_rush(edit self) {
  expect @ask_for("STATUS rush", "flag") == "late"
  expect @count() == "2"
  expect @ask(asks(each("r0", "r2"))) == "OK idle"
  expect @ask_for("STATUS rush", "flag") == "ok"
  expect @count() == "2"
}

test "the count doesn't fall when the jobs that were in the way are split between the machines" {
  var queue = funded_queue(["SUBMIT a 1500 5000 x", "SUBMIT b 1500 5000 x", asks("r1"), rush])
  queue.expect_second_machine_saves_rush()
  expect queue.ask(asks("surplus")) == "OK idle"
  expect queue.count() == "2"
}

test "a machine that's here counts at its own speed" {
  var slow = funded_queue([asks("r1", 1_800), rush])
  slow.expect_second_machine_saves_rush()
  var fast = funded_queue(["SUBMIT batch 9000 5400 x", asks("r1", 7_200), rush])
  fast.expect_second_machine_saves_rush()
}

test "the extra machine can go back once the job that was in the way is canceled" {
  var queue = funded_queue(["SUBMIT batch 3000 5000 x", asks("r1"), rush])
  queue.expect_second_machine_saves_rush()
  expect queue.ask("CANCEL batch") == "OK"
  expect queue.count() == "1"
}

test "a worker with a stand-in's name isn't taken for a new one" {
  var queue = funded_queue(["SUBMIT batch 3000 5000 x", asks("~001"), rush])
  expect queue.count() == "2"
}

// If six came at once, each of the first five would get a brief job.
test "machines call in one at a time, so the first takes all that it can" {
  briefs = List.filled_by(5, i => "SUBMIT brief{i} 600 3400 x")
  var queue = funded_queue(briefs + ["SUBMIT long 3000 3500 x"])
  for name in ["r1", "r2"] {
    expect queue.count() == "2"
    expect queue.ask(asks(name)) == "OK idle"
  }

  expect queue.ask("PLAN").count("flag=ok") == 6
  expect queue.count() == "2"
}

test "late jobs that aren't pressing get no machines" {
  batches = List.filled_by(10, i => "SUBMIT batch{i} 3000 5000 x")
  var queue = funded_queue(batches + [asks("r1"), rush])
  expect queue.count() == "2"
}

test "machines aren't kept for jobs that could each wait for the pressing one" {
  due = each(8_009, 8_010)
  batches = List.filled_by(3, i => "SUBMIT batch{i} 6000 {due} x")
  var queue = funded_queue(batches + List.filled_by(4, i => asks("r{i}")) + [rush])
  expect queue.count() == if due == 8_010 { "1" } else { "4" }
}

test "only the pressing jobs that the money covers get machines, even in an estimate" {
  rushes = List.filled_by(4, i => "SUBMIT rush{i} 2000 2500 x")
  queue = funded_queue(["SUBMIT batch 3000 5000 x", asks("r1")] + rushes, 281 + 2 * 189)
  expect machines_needed(queue.state, quote, 0, 0, effort: each(0, 400, max_effort)) == 3
}

test "an estimate shares machines, and stops at the last pressing job" {
  briefs = List.filled_by(5, i => "SUBMIT brief{i} 600 3400 x")
  queue = funded_queue(briefs + ["SUBMIT long 3000 3500 x", "SUBMIT batch 3000 5000 x"])
  expect machines_needed(queue.state, quote, 1, 0, effort: 0) == 2
}

test "a machine is asked for even if there's no room for another worker" {
  cheap = List.filled_by(250, i => "WORK c{i} cheap 30 900")
  too_slow = List.filled_by(each(0, 249), i => asks("slow{i}", 1))
  var queue = funded_queue(cheap + too_slow + ["SUBMIT batch 3000 5000 x", asks("r1"), rush])
  expect queue.count() == "{too_slow.size + 2}"
}

test "can_all_wait agrees with trying every line" (jobs: [(u8, u8); 7], free_at: u8, delay: u8) {
  tasks = jobs
    .map(((work, due)) => Task { name: "j", deadline: 4 * Int(due), work_left: work })
    .sorted_by(task => task.deadline)

  var can_wait = true
  for line in 0..1 << tasks.size {
    var finish = Int(free_at), spare = Int.max_value()
    for i, task in tasks {
      if ((line >> i) & 1) == 0 { continue }
      finish += task.work_left + 5
      spare = min(spare, task.deadline - finish)
    }

    if 0 <= spare < delay { can_wait = false }
  }

  lane = Lane { offer: quote, free_at }
  expect can_all_wait(tasks, lane, delay, max_search) == can_wait
  expect not can_all_wait(tasks, lane, delay, 0)
}
