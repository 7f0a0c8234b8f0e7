import ./helpers { Queue, fay_asks, field, queue_after, rex_asks }

// With its startup, a job of 995 units takes Ann 1,995 seconds.
const ann_asks = "WORK ann cheap 60 1800"

test "a job stays on a cheap machine until its move time, and then moves with its checkpoint" {
  var queue = queue_after([rex_asks, "BUDGET 999", "SUBMIT film 995 1150 x"])
  expect queue.ask(rex_asks) == "OK idle"
  expect queue.ask_for(ann_asks, "job") == "film"
  queue.now = 20
  expect queue.ask("CHECKPOINT t1 10 at-10") == "OK continue"

  queue.now = 39
  expect queue.ask(rex_asks) == "OK idle"
  queue.now = 40
  expect queue.ask_for(rex_asks, "job done data") == "film 10 at-10"
  expect queue.ask("CHECKPOINT t1 20 at-20") == "ERR ended"
  expect queue.ask(fay_asks) == "OK idle"
}

test "a move can use the money that the cheap assignment held, but not a cent more than there is" {
  var queue = queue_after(["BUDGET 193", "SUBMIT film 995 1100 x", ann_asks])
  expect queue.ask(rex_asks) == "OK idle"
  expect queue.ask_for("STATUS film", "state flag") == "cheap late"
  expect queue.ask("BUDGET 194") == "OK"
  expect queue.ask_for(rex_asks, "job max_charge") == "film 194"
  expect queue.ask_for("BUDGET", "left") == "0"
}

test "a cheap worker can't take the money that an earlier job needs for its move" {
  var queue =
    queue_after([rex_asks, "BUDGET 203", "SUBMIT film 995 1500 x", "SUBMIT song 995 90000 x"])
  expect queue.ask_for(ann_asks, "job") == "film"
  expect queue.ask("WORK bo cheap 60 1800") == "OK idle"
}

test "a second reliable worker takes a job that's due, while the first one's can wait" {
  sue_asks = "WORK sue reliable 600 3600"
  var queue = queue_after([
    rex_asks,
    sue_asks,
    "BUDGET 9999",
    "SUBMIT short 95 1000 x",
    "SUBMIT long 995 1100 x",
  ])
  expect queue.ask(rex_asks) == "OK idle"
  expect queue.ask_for(sue_asks, "job") == "long"
}

test "a late job gets a reliable worker only if that's done before its line has to start" {
  deadline = each(2_119, 2_120)
  var queue = queue_after(["BUDGET 999", "SUBMIT overdue 995 0 x", "SUBMIT film 995 {deadline} x"])
  expect queue.ask_for(rex_asks, "job") == if deadline == 2_120 { "overdue" } else { "OK idle" }
}

test "a late job stays on a cheap machine unless a reliable one would finish it sooner" {
  cheap_asks = each(ann_asks, fay_asks)
  var queue = queue_after(["BUDGET 999", "SUBMIT overdue 995 0 x", cheap_asks])
  expect queue.ask_for(rex_asks, "job")
    == if cheap_asks == ann_asks { "overdue" } else { "OK idle" }
}

test "a cheap worker starts with a job that it can save" {
  var queue = queue_after(["BUDGET 999", "SUBMIT overdue 995 0 x", "SUBMIT film 995 2000 x"])
  expect queue.ask_for(ann_asks, "job") == "film"
}

test "a faster cheap worker takes a job over only if that saves it" {
  deadline = each(1_994, 1_995)
  var queue = queue_after(["BUDGET 999", "SUBMIT film 995 {deadline} x", ann_asks])
  expect queue.ask_for(fay_asks, "job") == if deadline == 1_994 { "film" } else { "OK idle" }
}

test "a job that must move anyway leaves the cheap worker to one that depends on it" {
  var queue =
    queue_after([rex_asks, "BUDGET 9999", "SUBMIT long 1995 2200 x", "SUBMIT short 995 2300 x"])
  expect queue.ask_for(ann_asks, "job") == "short"
}

test "a job with time to spare makes way for an urgent one, but only at a checkpoint" {
  var queue =
    queue_after(["BUDGET 999", "SUBMIT film 995 90000 x", fay_asks, "SUBMIT urgent 95 500 x"])
  queue.now = 10
  expect queue.ask("HEARTBEAT t1") == "OK continue"
  expect queue.ask("CHECKPOINT t1 5 at-5") == "OK stop"
  expect queue.ask_for(fay_asks, "job") == "urgent"
  expect queue.ask("CHECKPOINT t2 95 x") == "OK finished"
  expect queue.ask_for(fay_asks, "job done data") == "film 5 at-5"
}

test "a job doesn't make way if that would make it late, or for one that's late anyway" {
  (own, other) = each((1_050, 500), (90_000, 50))
  var queue =
    queue_after(["BUDGET 999", "SUBMIT film 995 {own} x", fay_asks, "SUBMIT urgent 95 {other} x"])
  expect queue.ask("CHECKPOINT t1 1 x") == "OK continue"
}

test "a late job gives its reliable worker up to one that's due to move" {
  var queue =
    queue_after(["BUDGET 999", "SUBMIT overdue 995 0 x", rex_asks, "SUBMIT film 95 250 x"])
  expect queue.ask("CHECKPOINT t1 1 x") == "OK continue"
  queue.now = 30
  expect queue.ask("CHECKPOINT t1 25 x") == "OK stop"
  expect queue.ask_for(rex_asks, "job") == "film"
}

// The move needs 194 cents. It can start as late as 500, and by then Ann has cost 9.
test "a job that must move doesn't spend the money for that on a cheap machine" {
  budget = each(194, 200, 202, 203)
  var queue = queue_after(["BUDGET {budget}", "SUBMIT film 995 1500 x", rex_asks])
  is_lent = queue.ask(ann_asks) != "OK idle"
  for now in 10..380 by 10 {
    queue.now = now
    if is_lent { expect queue.ask("HEARTBEAT t1") == "OK continue" }
    expect queue.ask(rex_asks) == "OK idle"
    expect queue.ask_for("STATUS film", "move flag") == "380 ok"
  }

  queue.now = 380
  expect queue.ask_for(rex_asks, "job") == "film"
  expect is_lent == (budget == 203)
}

test "a job that keeps its speed on a reliable machine isn't called late, or stopped" {
  var queue =
    queue_after(["BUDGET 999", "SUBMIT film 995 1003 x", "SUBMIT song 95 1110 x", rex_asks])
  for done in 50..995 by 50 {
    queue.now = 5 + done
    expect queue.ask("CHECKPOINT t1 {done} x") == "OK continue"
  }

  expect queue.ask_for("STATUS film", "finish flag") == "1000 ok"
}

test "a late job goes to an idle reliable worker if another's line is in its way" {
  sue_asks = "WORK sue reliable 600 {each(3_600, 3_000)}"
  var queue = queue_after([
    "BUDGET 9999",
    "SUBMIT film 995 3000 x",
    ann_asks,
    rex_asks,
    sue_asks,
    "SUBMIT overdue 2995 0 x",
  ])
  expect queue.ask(rex_asks) == "OK idle"
  expect queue.ask_for(sue_asks, "job") == "overdue"
  expect queue.ask_for("STATUS film", "move flag") == "1880 ok"
}

// Rex could start it when film is done, and finish at 4,995.
test "a late job waits for a line rather than go to a machine that would take longer still" {
  sue_asks = "WORK sue reliable 600 2000"
  var queue = queue_after(["BUDGET 9999", "SUBMIT film 995 3000 x", ann_asks, rex_asks])
  expect queue.ask("SUBMIT overdue 2995 0 x") == "OK"
  expect queue.ask(sue_asks) == "OK idle"
}

// Fay has vanished, but won't be missed until 61. By then film would be late.
test "a job that's on course doesn't make way for a less urgent one" {
  var queue = queue_after([
    "BUDGET 999",
    "SUBMIT film 995 2010 x",
    ann_asks,
    fay_asks,
    "SUBMIT song 95 90000 x",
  ])
  queue.now = 15
  expect queue.ask("CHECKPOINT t1 5 x") == "OK continue"
}

type Digit = Int where 1 <= it <= 9

test "a worker that stops a job that's on course next gets one that's at least as urgent" (
  arrivals: [(Digit, Digit, Digit?); 6],
) {
  var queue = queue_after(["BUDGET 99999"]), calls = List<Text>(), shifts = List<Text>()
  for i, (size, patience, new_pace) in arrivals {
    expect queue.ask("SUBMIT j{i} {100 * size} {100 * size * patience} x") == "OK"
    for at, call in calls {
      if shifts[at] == "OK idle" { continue }
      status = queue.ask("STATUS {field(shifts[at], "job")}")
      if queue.ask("CHECKPOINT {field(shifts[at], "ticket")} 0 -") != "OK stop" { continue }

      shifts[at] = queue.ask(call)
      next_due = queue.ask_for("STATUS {field(shifts[at], "job")}", "deadline").to_int()
      expect next_due is some(next)
        and field(status, "deadline").to_int() is some(own)
        and next <= own
    }

    // Every worker is fast enough for any job that it starts at once.
    if new_pace is some(pace) {
      calls.push("WORK c{i} cheap 60 {3_600 * (1 + pace)}")
      shifts.push(queue.ask(calls[calls.size - 1]))
    }
  }
}

// ## Late jobs and the money for places

// Film holds 38 cents on Ann's machine, and its move needs 156 more. Overdue needs 285 on Rex's.
fn queue_with_overdue(budget: Int) -> Queue {
  queue_after([
    "BUDGET {budget}",
    "SUBMIT film 995 5000 x",
    ann_asks,
    rex_asks,
    "SUBMIT overdue 1495 0 x",
  ])
}

test "a late job waits for the money that a backup needs, and starts once that's free" {
  var queue = queue_with_overdue(400)
  for now in 0..1_990 by 10 {
    queue.now = now
    expect queue.ask("HEARTBEAT t1") == "OK continue"
    expect queue.ask(rex_asks) == "OK idle"
    expect queue.ask_for("STATUS film", "move flag") == "3880 ok"
    expect queue.ask_for("STATUS overdue", "state flag") == "waiting late"
  }

  queue.now = 1_990
  expect queue.ask("CHECKPOINT t1 995 x") == "OK finished"
  expect queue.ask_for(rex_asks, "job max_charge") == "overdue 285"
}

test "a late job gets a machine of either tier only if the money covers the backup as well" {
  (asks, enough) = each((rex_asks, 479), (fay_asks, 223))
  budget = each(enough - 1, enough)
  var queue = queue_with_overdue(budget)
  expect queue.ask_for(asks, "job") == if budget == enough { "overdue" } else { "OK idle" }
  expect queue.ask_for("STATUS film", "move flag") == "3880 ok"
}

test "a late job that waits for money doesn't hold up one that needs less" {
  var queue = queue_with_overdue(400)
  expect queue.ask("SUBMIT smaller 495 1 x") == "OK"
  expect queue.ask_for(rex_asks, "job") == "smaller"
}

test "a late job gets a slower machine if the money is only free for that" {
  var queue = queue_with_overdue(400)
  expect queue.ask_for("WORK sue reliable 200 1800", "job") == "overdue"
  expect queue.ask_for("STATUS film", "flag") == "ok"
}

test "a late job that's running isn't stopped for a backup's money" {
  var queue = queue_with_overdue(479)
  expect queue.ask_for(rex_asks, "job") == "overdue"
  expect queue.ask("BUDGET 400") == "OK"
  expect queue.ask("CHECKPOINT t2 1 x") == "OK continue"
  expect queue.ask_for("STATUS film", "flag") == "exposed"
}

// Overdue holds 24 cents on c2, and needs 18 on r1. Rush's move needs 24, and only 19 were left.
test "money that a late job gives back can save a job, which then comes before a backup" {
  var queue = queue_after([
    "BUDGET 46",
    "SUBMIT film 100 300 x",
    "SUBMIT rush 600 600 x",
    "SUBMIT overdue 400 0 x",
    "WORK c1 cheap 30 1800",
    "WORK c2 cheap 90 1800",
  ])
  expect queue.ask_for("WORK r1 reliable 300 10800", "job max_charge") == "overdue 18"
  expect queue.flags("rush film") == "ok exposed"
}

// That would leave the 10 cents for c's move. But once c3 could finish c, they'd go to a and b.
test "a late job doesn't pay to change machines if another job's place would then lack money" {
  var queue = queue_after([
    "BUDGET 50",
    "SUBMIT a 500 500 x",
    "WORK c1 cheap 60 5400",
    "WORK r1 reliable 200 7200",
    "SUBMIT old 300 0 x",
    "WORK r2 reliable 100 7200",
    "SUBMIT b 500 500 x",
    "WORK c2 cheap 90 5400",
    "SUBMIT overdue 300 0 x",
    "WORK c3 cheap 90 5400",
    "SUBMIT c 500 500 x",
  ])
  expect queue.ask_for("STATUS c", "flag") == "ok"
  expect queue.ask("WORK r1 reliable 200 7200") == "OK idle"
  expect queue.ask_for("STATUS c", "flag") == "ok"
}

// Rush is late only while b has a stored place, and c3's request stores lines without one.
test "a late job leaves the money for the places that follow from the lines that it stores" {
  c3_asks = "WORK c3 cheap 90 1800"
  var queue = queue_after([
    "BUDGET 70",
    "SUBMIT a 700 2100 x",
    "SUBMIT old 900 0 x",
    "WORK c1 cheap 90 3600",
    "WORK c2 cheap 30 3600",
    "WORK r1 reliable 100 3600",
    "SUBMIT b 800 2400 x",
    "WORK r2 reliable 100 3600",
    "SUBMIT rush 400 800 x",
    "SUBMIT overdue 100 0 x",
    "SUBMIT c 400 1600 x",
  ])
  expect queue.ask(c3_asks) == "OK idle"
  expect queue.flags("a c rush") == "ok ok ok"
}

// With 3 cents less, big is out of reach. Nothing then keeps rush from the money for b's backup.
test "a late job waits if the plan would share out a smaller sum differently" {
  var queue = queue_after([
    "BUDGET 40",
    "SUBMIT a 100 300 x",
    "WORK c1 cheap 90 5400",
    "SUBMIT b 400 800 x",
    "SUBMIT old 100 0 x",
    "WORK r1 reliable 300 10800",
    "SUBMIT rush 200 200 x",
    "SUBMIT big 600 600 x",
    "SUBMIT overdue 100 0 x",
  ])
  expect queue.ask_for("STATUS b", "flag") == "ok"
  expect queue.ask("WORK c2 cheap 30 1800") == "OK idle"
  expect queue.ask_for("STATUS b", "flag") == "ok"
}
