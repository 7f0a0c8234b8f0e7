import ./helpers { Queue, queue_after, r1_asks, rex_asks }

test "a checkpoint puts the move off, for its job and the one behind it" {
  var queue = queue_after([
    rex_asks,
    "BUDGET 9999",
    "SUBMIT film 995 5000 x",
    "SUBMIT song 995 9000 x",
    "WORK ann cheap 60 1800",
  ])
  expect queue.ask_for("STATUS film", "move finish flag") == "3880 1995 ok"
  expect queue.ask_for("STATUS song", "move finish flag") == "6880 3990 ok"

  queue.now = 60
  expect queue.ask("CHECKPOINT t1 30 x") == "OK continue"
  expect queue.ask_for("STATUS film", "move") == "3910"
  expect queue.ask_for("STATUS song", "move") == "6910"
}

test "with no reliable worker, move times come from the latest quote, and jobs are exposed" {
  var queue = queue_after(["BUDGET 9999", "SUBMIT film 995 5000 x", "WORK ann cheap 60 1800"])
  expect queue.ask_for("STATUS film", "move flag") == "none exposed"
  expect queue.ask("QUOTE reliable 600 1800") == "OK"
  expect queue.ask_for("STATUS film", "move flag") == "2885 exposed"

  expect queue.ask(rex_asks) == "OK idle"
  expect queue.ask_for("STATUS film", "move flag") == "3880 ok"
  queue.now = 60
  expect queue.ask("HEARTBEAT t1") == "OK continue"
  queue.now = 61
  expect queue.ask_for("STATUS film", "move flag") == "3880 exposed"
}

test "a job that only a reliable machine can save isn't crowded out by one that wants a backup" {
  var queue = queue_after([
    rex_asks,
    "WORK ann cheap 60 1800",
    "BUDGET 9999",
    "SUBMIT short 995 2100 x",
    "SUBMIT long 3995 4200 x",
    "SUBMIT later 995 90000 x",
  ])
  expect queue.ask_for("STATUS short", "move flag") == "none exposed"
  expect queue.ask_for("STATUS long", "move finish flag") == "80 4080 ok"
  expect queue.ask_for("STATUS later", "move flag") == "84880 ok"
}

// Only r1 can save big. It has the time for small too, but not for medium.
fn crowded_queue(budget: Int, before_big: List<Str> = []) -> Queue {
  var queue = queue_after([
    "BUDGET {budget}",
    r1_asks,
    "SUBMIT small 450 1000 x",
    "SUBMIT medium 5000 12000 x",
    "WORK c1 cheap 30 1800",
    "WORK c2 cheap 30 1800",
  ])
  queue.send(before_big)
  expect queue.ask_for("STATUS small", "move flag") == "425 ok"
  expect queue.ask("SUBMIT big 9000 12500 x") == "OK"
  queue
}

test "a job keeps its backup when another job's doesn't fit" {
  var queue = crowded_queue(each(100_000, 971))
  expect queue.ask_for("STATUS small", "move flag") == "425 ok"
  expect queue.ask_for("STATUS medium", "move flag") == "none exposed"
  expect queue.ask_for("STATUS big", "move finish flag") == "2920 12380 ok"
}

test "a job that kept its backup moves at its move time, and finishes in time" {
  var queue = crowded_queue(100_000)
  for now in 0..=880 {
    queue.now = now
    if now < 425 { expect queue.ask(r1_asks) == "OK idle" }
    if now == 425 {
      expect queue.ask_for(r1_asks, "job done max_charge") == "small 0 47"
    }

    if now % 10 != 0 { continue }
    expect queue.ask("HEARTBEAT t1") == if now < 425 { "OK continue" } else { "ERR ended" }
    expect queue.ask("HEARTBEAT t2") == "OK continue"
    if now > 425 { expect queue.ask("HEARTBEAT t3") == "OK continue" }
  }

  expect queue.ask("CHECKPOINT t3 450 x") == "OK finished"
  expect queue.ask_for("STATUS small", "state flag") == "finished ok"
}

test "a job gets a backup behind one that doesn't fit" {
  var queue = crowded_queue(100_000, ["SUBMIT tiny 100 12200 x", "WORK c3 cheap 30 1800"])
  expect queue.ask_for("STATUS small", "move flag") == "425 ok"
  expect queue.ask_for("STATUS medium", "move flag") == "none exposed"
  expect queue.ask_for("STATUS tiny", "worker move flag") == "c3 2815 ok"
  expect queue.ask_for("STATUS big", "move flag") == "2815 ok"
}

test "a job has no backup if the money that remains is a cent short" {
  var queue = crowded_queue(970)
  expect queue.ask_for("STATUS small", "move flag") == "none exposed"
  expect queue.ask_for("STATUS medium", "move flag") == "none exposed"
  expect queue.ask_for("STATUS big", "move flag") == "3375 ok"
}

test "a job has no backup if there isn't the time for it as well" {
  var queue = queue_after([
    "BUDGET 100000",
    r1_asks,
    "SUBMIT small 4000 9000 x",
    "WORK c1 cheap 30 1800",
    "SUBMIT big 9000 12500 x",
  ])
  expect queue.ask_for("STATUS small", "move flag") == "none exposed"
  expect queue.ask_for("STATUS big", "move flag") == "3375 ok"
}

// Both of the jobs that must move fit on one reliable worker, which leaves the other for film.
test "a job that doesn't fit costs no other job its place, with two reliable workers" {
  var queue = queue_after([
    "BUDGET 9999",
    "SUBMIT film 2000 2200 x",
    "WORK c1 cheap 30 3600",
    "SUBMIT misfit 1500 2300 x",
    "WORK c2 cheap 30 3600",
    "SUBMIT first 1000 2500 x",
    r1_asks,
    "WORK r2 reliable 300 3600",
  ])
  expect queue.ask_for("STATUS film", "move flag") == "75 ok"
  expect queue.ask_for("STATUS misfit", "move flag") == "none exposed"

  expect queue.ask("SUBMIT second 1000 2505 x") == "OK"
  expect queue.ask_for("STATUS film", "move flag") == "75 ok"
  expect queue.ask_for("STATUS misfit", "move flag") == "none exposed"
  expect queue.ask_for("STATUS first", "move flag") == "375 ok"
  expect queue.ask_for("STATUS second", "move flag") == "375 ok"
}

// Small holds 9 cents, and its move needs 38 more. Medium is ahead of big for money, and needs 93
// when the cheap worker is free. Big needs 831.
test "a backup doesn't take the money of a job that must move, counting the jobs ahead of that" {
  budget = each(933, 970, 971, 975)
  var queue = queue_after([
    "BUDGET {budget}",
    r1_asks,
    "SUBMIT small 450 1000 x",
    "WORK c1 cheap 30 1800",
    "SUBMIT medium 5000 12000 x",
    "SUBMIT big 9000 12500 x",
  ])
  first_move = queue.ask_for("STATUS small", "move")
  for now in 0..=425 by 25 {
    queue.now = now
    expect queue.ask("HEARTBEAT t1") == "OK continue"
    _ = queue.ask(r1_asks)
    expect queue.ask_for("STATUS big", "flag") == "ok"
  }

  expect first_move == if budget >= 971 { "425" } else { "none" }

  // By now it has spent 4 of the cents that it held.
  expect queue.ask_for("STATUS small", "state") == if budget == 975 { "reliable" } else { "cheap" }
}
