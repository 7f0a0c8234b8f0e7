import ./helpers { Queue, queue_after }

// With its startup, a job of 995 units takes 1,995 seconds on a cheap machine, for 38 cents at
// most. On a reliable one it takes 1,000 seconds, for 194 cents at most.
fn queue_with(deadlines: [Int], budget: Int = 9_999) -> Queue {
  var queue = queue_after(["BUDGET {budget}", "QUOTE cheap 60 1800", "QUOTE reliable 600 3600"])
  for i, deadline in deadlines { expect queue.ask("SUBMIT j{i} 995 {deadline} x") == "OK" }
  queue
}

fn advice_for(deadlines: [Int], budget: Int = 9_999) -> Text {
  var queue = queue_with(deadlines, budget)
  queue.ask_for("RENT", "cheap reliable standby short")
}

expect advice_for([]) == "0 0 0 0"
expect advice_for([90_000, 90_000, 90_000]) == "1 0 1 0"
expect advice_for([5_000; 6]) == "3 0 2 0"

// A reliable machine is recommended ten minutes before the move.
expect advice_for([1_721]) == "1 0 1 0"
expect advice_for([1_720]) == "0 1 1 0"
expect advice_for([1_500, 1_500, 90_000]) == "1 2 2 0"

// Jobs that can't be saved get one cheap machine between them.
expect advice_for([0, 0, 999]) == "1 0 0 0"

// No machine is recommended for a job that the budget can't pay for.
expect advice_for([1_500, 1_500, 90_000], budget: 232) == "1 1 2 194"
expect advice_for([90_000], budget: 0) == "0 0 1 38"

test "a count is unknown until there's a quote" {
  var queue = queue_after(["BUDGET 999", "SUBMIT film 995 0 x"])
  expect queue.ask("RENT") == "OK cheap=none reliable=none standby=none short=0"
  expect queue.ask("QUOTE reliable 600 3600") == "OK"
  expect queue.ask("RENT") == "OK cheap=none reliable=1 standby=0 short=0"
}

test "a machine with a job is still recommended, and its job isn't paid for twice" {
  var queue = queue_with([1_100, 90_000], budget: 232)
  expect queue.ask_for("WORK rex reliable 600 3600", "job") == "j0"
  expect queue.ask_for("WORK ann cheap 60 1800", "job") == "j1"
  expect queue.ask("RENT") == "OK cheap=1 reliable=1 standby=1 short=0"
}

test "the count is the fewest machines that start every booking in time" (pairs: List<(u8, u8)>) {
  bookings = pairs.map(((latest, seconds)) => Booking { latest_start: latest, seconds })
  for count in 0..=bookings.size {
    var free_at = List.filled(count, 0), started = 0
    for booking in bookings {
      free_at.sort()
      if count == 0 or free_at[0] > booking.latest_start { break }
      free_at[0] += booking.seconds
      started += 1
    }

    expect (started == bookings.size) == (count >= fewest_machines(bookings))
  }
}

test "with only a reliable quote, a job that can wait needs its money but no machine yet" {
  var queue = queue_after(["BUDGET 100", "QUOTE reliable 600 3600", "SUBMIT film 995 90000 x"])
  expect queue.ask("RENT") == "OK cheap=none reliable=0 standby=1 short=94"
}

test "with only a cheap quote, a job that's on course still counts as one that can be saved" {
  var queue = queue_after([
    "BUDGET 999",
    "SUBMIT film 995 1000 x",
    "WORK fay cheap 60 3600",
    "QUOTE cheap 60 1800",
    "SUBMIT song 995 2000 x",
  ])
  expect queue.ask("RENT") == "OK cheap=2 reliable=none standby=none short=0"
}
