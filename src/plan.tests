import ./helpers { Queue, queue_after, r1_asks, rex_asks }

test "a checkpoint puts the move off, for its job and the one behind it" {
  var queue = queue_after([
    rex_asks,
    "BUDGET 9999",
    "SUBMIT film 995 5000 x",
    "SUBMIT song 995 9000 x",
    "WORK ann cheap 60 1800",
  ])
  expect queue.ask_for("STATUS film", "move finish flag") == "3880 1995 ok"
  expect queue.ask_for("STATUS song", "move finish flag") == "6880 3990 ok"

  queue.now = 60
  expect queue.ask("CHECKPOINT t1 30 x") == "OK continue"
  expect queue.ask_for("STATUS film", "move") == "3910"
  expect queue.ask_for("STATUS song", "move") == "6910"
}

test "with no reliable worker, move times come from the latest quote, and jobs are exposed" {
  var queue = queue_after(["BUDGET 9999", "SUBMIT film 995 5000 x", "WORK ann cheap 60 1800"])
  expect queue.ask_for("STATUS film", "move flag") == "none exposed"
  expect queue.ask("QUOTE reliable 600 1800") == "OK"
  expect queue.ask_for("STATUS film", "move flag") == "2885 exposed"

  expect queue.ask(rex_asks) == "OK idle"
  expect queue.ask_for("STATUS film", "move flag") == "3880 ok"
  queue.now = 60
  expect queue.ask("HEARTBEAT t1") == "OK continue"
  queue.now = 61
  expect queue.ask_for("STATUS film", "move flag") == "3880 exposed"
}

test "a job that only a reliable machine can save isn't crowded out by one that wants a backup" {
  var queue = queue_after([
    rex_asks,
    "WORK ann cheap 60 1800",
    "BUDGET 9999",
    "SUBMIT short 995 2100 x",
    "SUBMIT long 3995 4200 x",
    "SUBMIT later 995 90000 x",
  ])
  expect queue.ask_for("STATUS short", "move flag") == "none exposed"
  expect queue.ask_for("STATUS long", "move finish flag") == "80 4080 ok"
  expect queue.ask_for("STATUS later", "move flag") == "84880 ok"
}

// Only r1 can save big. It has the time for small too, but not for medium.
fn crowded_queue(budget: Int, before_big: List<Str> = []) -> Queue {
  var queue = queue_after([
    "BUDGET {budget}",
    r1_asks,
    "SUBMIT small 450 1000 x",
    "SUBMIT medium 5000 12000 x",
    "WORK c1 cheap 30 1800",
    "WORK c2 cheap 30 1800",
  ])
  queue.send(before_big)
  expect queue.ask_for("STATUS small", "move flag") == "425 ok"
  expect queue.ask("SUBMIT big 9000 12500 x") == "OK"
  queue
}

test "a job keeps its backup when another job's doesn't fit" {
  var queue = crowded_queue(each(100_000, 971))
  expect queue.ask_for("STATUS small", "move flag") == "425 ok"
  expect queue.ask_for("STATUS medium", "move flag") == "none exposed"
  expect queue.ask_for("STATUS big", "move finish flag") == "2920 12380 ok"
}

test "a job that kept its backup moves at its move time, and finishes in time" {
  var queue = crowded_queue(100_000)
  for now in 0..=880 {
    queue.now = now
    if now < 425 { expect queue.ask(r1_asks) == "OK idle" }
    if now == 425 {
      expect queue.ask_for(r1_asks, "job done max_charge") == "small 0 47"
    }

    if now % 10 != 0 { continue }
    expect queue.ask("HEARTBEAT t1") == if now < 425 { "OK continue" } else { "ERR ended" }
    expect queue.ask("HEARTBEAT t2") == "OK continue"
    if now > 425 { expect queue.ask("HEARTBEAT t3") == "OK continue" }
  }

  expect queue.ask("CHECKPOINT t3 450 x") == "OK finished"
  expect queue.ask_for("STATUS small", "state flag") == "finished ok"
}

test "a job gets a backup behind one that doesn't fit" {
  var queue = crowded_queue(100_000, ["SUBMIT tiny 100 12200 x", "WORK c3 cheap 30 1800"])
  expect queue.ask_for("STATUS small", "move flag") == "425 ok"
  expect queue.ask_for("STATUS medium", "move flag") == "none exposed"
  expect queue.ask_for("STATUS tiny", "worker move flag") == "c3 2815 ok"
  expect queue.ask_for("STATUS big", "move flag") == "2815 ok"
}

test "a job has no backup if the money that remains is a cent short" {
  var queue = crowded_queue(970)
  expect queue.ask_for("STATUS small", "move flag") == "none exposed"
  expect queue.ask_for("STATUS medium", "move flag") == "none exposed"
  expect queue.ask_for("STATUS big", "move flag") == "3375 ok"
}

test "a job has no backup if there isn't the time for it as well" {
  var queue = queue_after([
    "BUDGET 100000",
    r1_asks,
    "SUBMIT small 4000 9000 x",
    "WORK c1 cheap 30 1800",
    "SUBMIT big 9000 12500 x",
  ])
  expect queue.ask_for("STATUS small", "move flag") == "none exposed"
  expect queue.ask_for("STATUS big", "move flag") == "3375 ok"
}

// Both of the jobs that must move fit on one reliable worker, which leaves the other for film.
test "a job that doesn't fit costs no other job its place, with two reliable workers" {
  var queue = queue_after([
    "BUDGET 9999",
    "SUBMIT film 2000 2200 x",
    "WORK c1 cheap 30 3600",
    "SUBMIT misfit 1500 2300 x",
    "WORK c2 cheap 30 3600",
    "SUBMIT first 1000 2500 x",
    r1_asks,
    "WORK r2 reliable 300 3600",
  ])
  expect queue.ask_for("STATUS film", "move flag") == "75 ok"
  expect queue.ask_for("STATUS misfit", "move flag") == "none exposed"

  expect queue.ask("SUBMIT second 1000 2505 x") == "OK"
  expect queue.ask_for("STATUS film", "move flag") == "75 ok"
  expect queue.ask_for("STATUS misfit", "move flag") == "none exposed"
  expect queue.ask_for("STATUS first", "move flag") == "375 ok"
  expect queue.ask_for("STATUS second", "move flag") == "375 ok"
}

// Small holds 9 cents, and its move needs 38 more. Medium is ahead of big for money, and needs 93
// when the cheap worker is free. Big needs 831.
test "a backup doesn't take the money of a job that must move, counting the jobs ahead of that" {
  budget = each(933, 970, 971, 975)
  var queue = queue_after([
    "BUDGET {budget}",
    r1_asks,
    "SUBMIT small 450 1000 x",
    "WORK c1 cheap 30 1800",
    "SUBMIT medium 5000 12000 x",
    "SUBMIT big 9000 12500 x",
  ])
  first_move = queue.ask_for("STATUS small", "move")
  for now in 0..=425 by 25 {
    queue.now = now
    expect queue.ask("HEARTBEAT t1") == "OK continue"
    _ = queue.ask(r1_asks)
    expect queue.ask_for("STATUS big", "flag") == "ok"
  }

  expect first_move == if budget >= 971 { "425" } else { "none" }

  // By now it has spent 4 of the cents that it held.
  expect queue.ask_for("STATUS small", "state") == if budget == 975 { "reliable" } else { "cheap" }
}

// r1 has the time for only one of these, and only it can save b.
test "a job that must move keeps its place when an exposed one loses its cheap machine" {
  var queue = queue_after([
    "BUDGET 100000",
    r1_asks,
    "SUBMIT a 600 1300 x",
    "SUBMIT b 900 1400 x",
    "WORK c1 cheap 30 1800",
    "WORK c2 cheap 30 1800",
  ])
  expect queue.ask_for("STATUS a", "worker move flag") == "c1 none exposed"
  for now in 0..375 by 5 {
    queue.now = now
    expect queue.ask("HEARTBEAT t2") == "OK continue"
    expect queue.ask(r1_asks) == "OK idle"
    expect queue.ask_for("STATUS b", "move flag") == "375 ok"
    expect queue.ask_for("STATUS a", "flag") == if now <= 60 { "exposed" } else { "late" }
  }

  queue.now = 375
  expect queue.ask_for(r1_asks, "job") == "b"
}

test "a new job goes ahead of one that must move only if both are then in time" {
  var queue = queue_after(["BUDGET 100000", "SUBMIT b 900 1400 x", r1_asks])
  work = each(490, 491)
  expect queue.ask("SUBMIT a {work} 1300 x") == "OK"
  expect queue.ask_for("STATUS a", "flag") == if work == 490 { "ok" } else { "late" }
  expect queue.ask_for("STATUS b", "move flag") == if work == 490 { "-120 ok" } else { "375 ok" }
}

test "a backup still gives way to a job that must move, while another job's place is being kept" {
  var queue = queue_after([
    "BUDGET 100000",
    "SUBMIT backed 900 3000 x",
    "WORK c1 cheap 30 1800",
    "SUBMIT b 900 1400 x",
    r1_asks,
  ])
  expect queue.ask_for("STATUS backed", "state flag") == "cheap ok"
  queue.send(["SUBMIT a 600 1300 x", "SUBMIT c 2000 2950 x"])
  expect queue.flags("a b c backed") == "late ok ok exposed"
}

test "a job keeps a place that it got while the reliable worker was busy" {
  var queue =
    queue_after(["BUDGET 100000", "SUBMIT first 95 100 x", r1_asks, "SUBMIT b 900 1400 x"])
  expect queue.ask(each("HEARTBEAT t1", "CHECKPOINT t1 1 x")) == "OK continue"
  expect queue.ask("SUBMIT a 600 1300 x") == "OK"
  expect queue.ask_for("STATUS a", "flag") == "late"
  expect queue.ask_for("STATUS b", "move flag") == "375 ok"
}

// The move of a needs 61 cents, and that of b needs 88.
test "a new job gets money ahead of one that must move only if there's enough for both" {
  budget = each(148, 149)
  var queue =
    queue_after(["BUDGET {budget}", "SUBMIT b 900 9000 x", r1_asks, "SUBMIT a 600 5000 x"])
  expect queue.ask_for("STATUS a", "flag") == if budget == 149 { "ok" } else { "late" }
  expect queue.ask_for("STATUS b", "flag") == "ok"
}

test "if the budget is cut, the jobs that had a place get what's left by deadline" {
  var queue = queue_after(["BUDGET 149", "SUBMIT b 900 9000 x", "SUBMIT a 600 5000 x", r1_asks])
  expect queue.ask("BUDGET 148") == "OK"
  expect queue.ask_for("STATUS a", "flag") == "ok"
  expect queue.ask_for("STATUS b", "move flag") == "none late"
}

// Rules 5 and 8 pull against each other here, and rule 8 wins.
test "a backup gives way to a job that has lost its cheap machine, and its flag says so" {
  var queue = queue_after([
    "BUDGET 100000",
    "SUBMIT a 900 1400 x",
    "WORK c1 cheap 30 3600",
    "SUBMIT b 900 1500 x",
    "WORK c2 cheap 30 3600",
    r1_asks,
  ])
  expect queue.ask_for("STATUS a", "move flag") == "375 ok"
  expect queue.ask_for("STATUS b", "move flag") == "none exposed"

  queue.now = 60
  expect queue.ask(r1_asks) == "OK idle"
  a_lasts = each(true, false)
  if a_lasts { expect queue.ask("HEARTBEAT t1") == "OK continue" }
  queue.now = 61
  expect queue.ask_for("STATUS a", "flag") == if a_lasts { "exposed" } else { "ok" }
  expect queue.ask_for("STATUS b", "flag") == if a_lasts { "ok" } else { "late" }
}

// Keeping b's money from the new job is what would leave a without any.
test "keeping one job's place doesn't make another job late that has one" {
  var queue = queue_after([
    "BUDGET 53",
    "WORK c1 cheap 90 3600",
    "SUBMIT a 700 1400 x",
    "SUBMIT b 1100 2750 x",
    "WORK rex reliable 150 7200",
  ])
  expect queue.ask("PLAN").count("flag=ok") == 2
  expect queue.ask("SUBMIT new 600 1100 x") == "OK"
  expect queue.flags("a b new") == "ok ok late"
}

test "a new job doesn't get the money of any of the jobs that have places, however many" {
  count = each(1..=8)
  var queue = queue_after(["BUDGET {count * 97}", "WORK c1 cheap 300 3600"])
  for i in 0..count { expect queue.ask("SUBMIT j{i} 995 90000 x") == "OK" }
  expect queue.ask(r1_asks) == "OK idle"
  expect queue.ask("SUBMIT new 995 9000 x") == "OK"
  expect queue.ask_for("STATUS new", "flag") == "late"
  expect queue.ask("PLAN").count("flag=ok") == count
}

// Rules 7 and 8 win over rule 9: a's place goes to b by deadline, and then its money goes to c.
test "a job's place isn't protected once a new cheap machine could finish it" {
  var queue = queue_after([
    "BUDGET 97",
    "SUBMIT a 500 2450 x",
    r1_asks,
    "SUBMIT b 700 1550 x",
    "SUBMIT c 600 2000 x",
  ])
  expect queue.ask_for("STATUS a", "flag") == "ok"
  expect queue.ask_for("WORK c1 cheap 60 1800", "job") == "b"
  expect queue.ask_for("STATUS a", "flag") == "late"
}
