import ./helpers { Queue, c1_asks, queue_after, r1_asks, r2_asks, slow_asks, slow_c1_asks }

// With its startup, a job of 995 units takes 1,995 seconds on a cheap machine, for 38 cents at
// most. On a reliable one it takes 1,000 seconds, for 194 cents at most.
fn queue_with(deadlines: [Int], budget: Int = 9_999) -> Queue {
  var queue = queue_after(["BUDGET {budget}", "QUOTE cheap 60 1800", "QUOTE reliable 600 3600"])
  for i, deadline in deadlines { expect queue.ask("SUBMIT j{i} 995 {deadline} x") == "OK" }
  queue
}

fn advice_for(deadlines: [Int], budget: Int = 9_999) -> Text {
  var queue = queue_with(deadlines, budget)
  queue.ask_for("RENT", "cheap reliable standby short")
}

expect advice_for([]) == "0 0 0 0"
expect advice_for([90_000, 90_000, 90_000]) == "1 0 1 0"
expect advice_for([5_000; 6]) == "3 0 2 0"

// A reliable machine is recommended ten minutes before the move.
expect advice_for([1_721]) == "1 0 1 0"
expect advice_for([1_720]) == "0 1 1 0"
expect advice_for([1_500, 1_500, 90_000]) == "1 2 2 0"

// Jobs that can't be saved get one cheap machine between them.
expect advice_for([0, 0, 999]) == "1 0 0 0"

// No machine is recommended for a job that the budget can't pay for.
expect advice_for([1_500, 1_500, 90_000], budget: 232) == "1 1 2 194"
expect advice_for([90_000], budget: 0) == "0 0 1 38"

test "a count is unknown until there's a quote" {
  var queue = queue_after(["BUDGET 999", "SUBMIT film 995 0 x"])
  expect queue.ask("RENT") == "OK cheap=none reliable=none standby=none short=0"
  expect queue.ask("QUOTE reliable 600 3600") == "OK"
  expect queue.ask("RENT") == "OK cheap=none reliable=1 standby=0 short=0"
}

test "only a new worker replaces the owner's quote" {
  quote = "QUOTE reliable 300 3600"
  var queue = queue_after(["BUDGET 1000", quote, "SUBMIT a 995 1500 x", "SUBMIT b 995 1500 x"])
  expect queue.ask_for("RENT", "reliable") == "2"
  for (request, count) in [(slow_asks, "1"), (quote, "2"), (slow_asks, "2")] {
    queue.send([request])
    expect queue.ask_for("RENT", "reliable") == count
  }
}

test "a machine with a job is still recommended, and its job isn't paid for twice" {
  var queue = queue_with([1_100, 90_000], budget: 232)
  expect queue.ask_for("WORK rex reliable 600 3600", "job") == "j0"
  expect queue.ask_for("WORK ann cheap 60 1800", "job") == "j1"
  expect queue.ask("RENT") == "OK cheap=1 reliable=1 standby=1 short=0"
}

test "the count is the fewest machines that start every booking in time" (pairs: List<(u8, u8)>) {
  bookings = pairs.map(((latest, seconds)) => Booking { latest_start: latest, seconds })
  for count in 0..=bookings.size {
    var free_at = List.filled(count, 0), started = 0
    for booking in bookings {
      free_at.sort()
      if count == 0 or free_at[0] > booking.latest_start { break }
      free_at[0] += booking.seconds
      started += 1
    }

    expect (started == bookings.size) == (count >= fewest_machines(bookings))
  }
}

test "with only a reliable quote, a job that can wait needs its money but no machine yet" {
  var queue = queue_after(["BUDGET 100", "QUOTE reliable 600 3600", "SUBMIT film 995 90000 x"])
  expect queue.ask("RENT") == "OK cheap=none reliable=0 standby=1 short=94"
}

test "with only a cheap quote, a job that's on course still counts as one that can be saved" {
  var queue = queue_after([
    "BUDGET 999",
    "SUBMIT film 995 1000 x",
    "WORK fay cheap 60 3600",
    "QUOTE cheap 60 1800",
    "SUBMIT song 995 2000 x",
  ])
  expect queue.ask("RENT") == "OK cheap=2 reliable=none standby=none short=0"
}

// ## Pressing jobs

// Batch has its place on r1 before rush comes. Their moves need 281 and 189 cents.
fn rush_queue(
  budget: Int = 100_000,
  batch_due: Int = 5_000,
  rush_due: Int = 2_500,
  before_rush: List<Str> = [],
) -> Queue {
  var queue = queue_after(["BUDGET {budget}", "SUBMIT batch 3000 {batch_due} x", r1_asks])
  queue.send(before_rush)
  expect queue.ask("SUBMIT rush 2000 {rush_due} x") == "OK"
  queue
}

test "a pressing job that another's place makes late gets a machine of its own" {
  var queue = rush_queue()
  expect queue.ask("RENT") == "OK cheap=none reliable=2 standby=2 short=0"
  expect queue.ask_for("STATUS batch", "move flag") == "1875 ok"
  expect queue.ask_for("STATUS rush", "flag") == "late"
}

test "the extra machine is still recommended when it's here, until the pressing job has moved" {
  var queue = rush_queue()
  for now in 0..375 by 10 {
    queue.now = now
    expect queue.ask(r2_asks) == "OK idle"
    expect queue.ask_for("STATUS rush", "move flag") == "375 ok"
    expect queue.ask_for("RENT", "reliable") == "2"
    expect queue.ask(r1_asks) == "OK idle"
  }

  queue.now = 375
  expect [r1_asks, r2_asks].map(it => queue.ask_for(it, "job")).sorted() == ["OK idle", "rush"]
  expect queue.ask_for("RENT", "reliable") == "1"
}

test "a place counts while its job is on a cheap machine that's too slow" {
  var queue = rush_queue(before_rush: ["WORK c1 cheap 30 900"])
  expect queue.ask_for("STATUS batch", "worker") == "c1"
  expect queue.ask("RENT") == "OK cheap=1 reliable=2 standby=2 short=0"
}

test "a job isn't pressing if its move would take money that's kept for another" {
  budget = each(469, 470)
  var queue = rush_queue(budget)
  expect queue.ask_for("RENT", "reliable short") == if budget == 470 { "2 0" } else { "1 1" }
}

test "a job is pressing from ten minutes before it needs a machine to itself" {
  due = each(2_725, 2_726)
  var queue = rush_queue(rush_due: due)
  expect queue.ask_for("RENT", "reliable") == if due == 2_725 { "2" } else { "0" }
}

test "a job that isn't pressing counts if it's ahead of one that is" {
  var queue = queue_after([
    "BUDGET 100000",
    "QUOTE reliable 300 3600",
    "SUBMIT brief 1000 2200 x",
    "SUBMIT long 3000 3500 x",
  ])
  expect queue.ask_for("RENT", "reliable") == "2"
  for (request, flag) in [(r1_asks, "late"), (r2_asks, "ok")] {
    expect queue.ask(request) == "OK idle"
    expect queue.ask_for("RENT", "reliable") == "2"
    expect queue.ask_for("STATUS brief", "flag") == "ok"
    expect queue.ask_for("STATUS long", "flag") == flag
  }
}

test "no machine is added for a pressing job that fits" {
  var queue = rush_queue(batch_due: 9_000)
  expect queue.ask("PLAN").count("flag=ok") == 2
  expect queue.ask("RENT") == "OK cheap=none reliable=1 standby=1 short=0"
}

test "no machine is added for a job that none could save" {
  var queue = rush_queue(rush_due: 2_004)
  expect queue.ask("RENT") == "OK cheap=none reliable=1 standby=1 short=0"
}

test "a machine that comes back and finds its old line is counted with it" {
  var queue = rush_queue()
  queue.now = 61
  expect queue.ask_for("RENT", "reliable") == "1"
  expect queue.ask(r1_asks) == "OK idle"
  expect queue.ask_for("STATUS rush", "flag") == "late"
  expect queue.ask_for("RENT", "reliable") == "2"
}

// The plan keeps the whole price of a move for `last`, though it's projected to stay cheap.
test "machines aren't added without end for a job that the plan won't put on them" {
  var queue = queue_after([
    "BUDGET 218",
    "SUBMIT last 700 10780 x",
    r1_asks,
    "SUBMIT a 300 801 x",
    "SUBMIT b 300 1195 x",
    "WORK c1 cheap 30 1800",
    "WORK c2 cheap 30 2700",
    "SUBMIT c 1900 3997 x",
    "SUBMIT rush 1900 2078 x",
    r2_asks,
  ])
  expect queue.ask_for("STATUS rush", "flag") == "late"
  expect queue.ask_for("RENT", "reliable") == "2"
}

// ## Certain moves

// Film holds 111 cents on c1, which needs 12,005 seconds for it. Its move needs 281 cents. If it's
// due at 5,000 it can move as late as 1,995, and by then c1 has cost 17.
fn queue_with_slow_film(budget: Int = 200, due: Int = 5_000) -> Queue {
  queue_after(["BUDGET {budget}", "SUBMIT film 3000 {due} x", r1_asks, slow_c1_asks])
}

test "the budget is short of a certain move, and of the cheap machine's charges until then" {
  var queue = queue_with_slow_film()
  expect queue.ask_for("STATUS film", "worker flag") == "c1 late"
  expect queue.ask("RENT") == "OK cheap=1 reliable=0 standby=1 short=98"
}

test "adding what's short pays for the move, though the cheap machine saves nothing" {
  var queue = queue_with_slow_film()
  for (budget, short) in [(297, "1"), (298, "0")] {
    expect queue.ask("BUDGET {budget}") == "OK"
    expect queue.ask_for("RENT", "short") == short
  }

  for now in 0..1_875 by 10 {
    queue.now = now
    expect queue.ask_for("RENT", "short") == "0"
    expect queue.ask("HEARTBEAT t1") == "OK continue"
    expect queue.ask(r1_asks) == "OK idle"
    expect queue.ask_for("STATUS film", "move flag") == "1875 ok"
    expect queue.ask_for("RENT", "short") == "0"
  }

  queue.now = 1_875
  expect queue.ask_for(r1_asks, "job max_charge") == "film 281"
}

test "a certain move counts while its job is on no machine" {
  var queue = queue_after([
    "BUDGET 200",
    "QUOTE reliable 300 3600",
    "QUOTE cheap 30 900",
    "SUBMIT film 3000 5000 x",
  ])
  expect queue.ask("RENT") == "OK cheap=1 reliable=0 standby=1 short=81"

  // It counts for its cheap machine instead, if that costs more.
  expect queue.ask("QUOTE cheap 90 900") == "OK"
  expect queue.ask("RENT") == "OK cheap=0 reliable=0 standby=1 short=132"
}

test "a move isn't certain if the job's own cheap machine can finish it, whatever the quote" {
  var queue = queue_with_slow_film(due: each(12_005, 13_000))
  expect queue.ask("QUOTE cheap 30 {each(900, 1)}") == "OK"
  expect queue.ask_for("STATUS film", "flag") == "exposed"
  expect queue.ask_for("RENT", "short") == "0"
}

test "a move isn't certain if a machine at the cheap quote could finish the job, or none could" {
  var queue = queue_with_slow_film()
  expect queue.ask(each("QUOTE cheap 30 3600", "QUOTE reliable 300 1800")) == "OK"
  expect queue.ask_for("RENT", "short") == "0"
}

// ## Busy cheap machines

// Long keeps c1 until 10,005, and soon needs 2,005 seconds on a machine like it.
fn queue_with_long(soon_due: Int) -> Queue {
  queue_after([
    "BUDGET 1000",
    "SUBMIT long 5000 100000 x",
    c1_asks,
    "SUBMIT soon 1000 {soon_due} x",
  ])
}

test "a job that can't wait for a busy cheap machine gets another" {
  var queue = queue_with_long(5_000)
  expect queue.ask("RENT") == "OK cheap=2 reliable=none standby=none short=0"
  expect queue.ask_for("WORK c2 cheap 60 1800", "job") == "soon"
  expect queue.ask_for("STATUS soon", "finish") == "2005"
  expect queue.ask("RENT") == "OK cheap=2 reliable=none standby=none short=0"
}

test "a job that can safely wait shares a busy cheap machine" {
  var queue = queue_with_long(20_000)
  expect queue.ask_for("RENT", "cheap") == "1"
}

test "a cheap machine that has a job counts even if the job is about to move" {
  var queue = queue_with([1_500])
  expect queue.ask_for(c1_asks, "job") == "j0"
  expect queue.ask_for("RENT", "cheap reliable") == "1 1"
}

// A worker that changes tier gives its new tier no quote.
test "a cheap machine that has a job counts even without a quote" {
  var queue = queue_after(["BUDGET 99", "WORK w reliable 300 3600", "SUBMIT film 995 9000 x"])
  expect queue.ask_for("WORK w cheap 60 1800", "job") == "film"
  expect queue.ask_for("RENT", "cheap") == "1"
}

// ## Moves that the budget can't pay for

// The job takes 1,000 seconds on either machine. Its move needs 97 cents, and a cheap machine 20.
fn queue_near_deadline(budget: Int, more: List<Str> = []) -> Queue {
  var queue = queue_after([
    "BUDGET {budget}",
    "QUOTE reliable 300 3600",
    "QUOTE cheap 60 3600",
    "SUBMIT a 995 1600 x",
  ])
  queue.send(more)
  queue
}

test "a job whose move can't be paid for gets a cheap machine that would finish it in time" {
  var queue = queue_near_deadline(60)
  expect queue.ask("RENT") == "OK cheap=1 reliable=0 standby=1 short=37"
  expect queue.ask_for("WORK c1 cheap 60 3600", "job max_charge") == "a 20"
  expect queue.ask("RENT") == "OK cheap=1 reliable=0 standby=1 short=37"
}

test "a job falls back on a cheap machine only if the budget covers that, and not its move" {
  (budget, counts) = each((19, "0 0"), (20, "1 0"), (96, "1 0"), (97, "0 1"))
  var queue = queue_near_deadline(budget)
  expect queue.ask_for("RENT", "cheap reliable") == counts
}

test "a job falls back on no cheap machine that's too slow, or that its cap rules out" {
  var queue = queue_near_deadline(60, [each("QUOTE cheap 60 1800", "CAP a 19")])
  expect queue.ask_for("RENT", "cheap reliable") == "0 0"
}

// On c1 it would take 3,985 seconds, and it holds 13 cents there.
test "a job on a slow cheap machine gets a faster one only if it can't afford to move" {
  (budget, count) = each((19, "1"), (20, "2"), (96, "2"), (97, "1"))
  var queue = queue_after([
    "BUDGET {budget}",
    "SUBMIT a 995 {each(1_600, 3_000)} x",
    "WORK c1 cheap 10 900",
    "QUOTE reliable 300 3600",
    "QUOTE cheap 60 3600",
  ])
  expect queue.ask_for("RENT", "cheap") == count
}

test "jobs that fall back get the money by deadline, and no cent is counted twice" {
  (budget, count) = each((39, "1"), (40, "2"), (59, "2"))
  var queue =
    queue_near_deadline(budget, ["SUBMIT b 995 1600 x", "SUBMIT c 995 {each(1_800, 90_000)} x"])
  expect queue.ask_for("RENT", "cheap") == count
}

// Near needs 33 cents to move, or 12 for a cheap machine. First's move needs 51.
test "a cheap machine isn't counted on the money for an earlier job's move" {
  (budget, counts) = each((62, "0 1"), (63, "1 1"))
  var queue = queue_after([
    "BUDGET {budget}",
    "QUOTE reliable 300 3600",
    "QUOTE cheap 60 1800",
    "SUBMIT first 495 800 x",
    "SUBMIT near 295 900 x",
  ])
  expect queue.ask_for("RENT", "cheap reliable") == counts
}

// The move of b needs 88 cents, and its cheap machine 18.
test "a cheap machine isn't counted on the money for a later job's move, if that can be paid for" {
  (budget, counts) = each((87, "2 0"), (88, "0 1"), (96, "0 1"))
  var queue = queue_near_deadline(budget, ["SUBMIT b 895 1610 x"])
  expect queue.ask_for("RENT", "cheap reliable") == counts
}

// Film needs 298 cents in all, which leaves too little for near's move, though near is due first.
test "a cheap machine isn't counted on what a job with a stored place needs, or spends first" {
  (budget, count) = each((309, "1"), (310, "2"))
  var queue = queue_with_slow_film(budget)
  queue.send(["QUOTE cheap 60 1800", "SUBMIT near 295 900 x"])
  expect queue.ask_for("RENT", "cheap") == count
}

test "a cheap machine may be counted on a backup's money" {
  var queue = queue_after([
    "BUDGET 97",
    "SUBMIT film 995 9000 x",
    c1_asks,
    r1_asks,
    "QUOTE cheap 60 3600",
    "SUBMIT a 995 1600 x",
  ])
  expect queue.ask_for("STATUS film", "move") == "7880"
  expect queue.flags("film a") == "ok late"
  expect queue.ask("RENT") == "OK cheap=2 reliable=0 standby=1 short=38"
  expect queue.ask_for("WORK c2 cheap 60 3600", "job max_charge") == "a 20"
  expect queue.flags("film a") == "exposed exposed"
}
