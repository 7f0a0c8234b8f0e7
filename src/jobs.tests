// It does a unit a second, and costs a cent a minute.
const spot = Offer { tier: :cheap, price: 60, speed: 3_600 }

// Returns a job of 600 units, which a worker took at time 1,000 with the ticket "first".
fn running_job() -> Job {
  var job = Job(Order { work: 600, deadline: 9_000 })
  job.assign("first", "ann", spot, 1_000)
  job
}

fn at(done: Progress) -> Checkpoint { Checkpoint { done, data: "at-{done}" } }

test "a worker's time is charged as it's heard from, and rounded up only once" {
  var job = running_job()
  expect (job.spent(), job.held()) == (0, 13)
  for now in 1_001..=1_061 { _ = job.hear_from("first", now, 0) }
  expect (job.spent(), job.held()) == (2, 11)

  job.interrupt()
  expect (job.spent(), job.held()) == (2, 0)
}

test "the next worker starts from the latest checkpoint, and the old ticket stops working" {
  var job = running_job()
  job.save_checkpoint("first", at(50), 1_050, 0)
  job.assign("second", "bo", Offer { ..spot, tier: :reliable, price: 600 }, 1_055)
  expect job.save_checkpoint("first", at(60), 1_060, 0) fails :ended
  expect job.checkpoint == at(50)

  job.save_checkpoint("second", at(600), 1_115, 0)
  expect job.status == :finished(1_115)
  expect (job.spent_on_cheap, job.spent_on_reliable, job.held()) == (1, 10, 0)
}

test "a checkpoint can be repeated, but can't be rewritten, go back or pass the end" {
  var job = running_job()
  job.save_checkpoint("first", at(50), 1_050, 0)
  job.save_checkpoint("first", at(50), 1_051, 0)
  expect job.save_checkpoint("first", Checkpoint { done: 50, data: "other" }, 1_052, 0) fails :stale
  expect job.save_checkpoint("first", at(49), 1_052, 0) fails :stale
  expect job.save_checkpoint("first", at(601), 1_052, 0) fails :over
}

test "an assignment lapses after more than a minute of silence" {
  var job = running_job()
  _ = job.hear_from("first", 1_060, 0)
  expect job.hear_from("first", 1_121, 0) fails :ended
}

test "an assignment lapses when its time is up, having charged exactly its maximum" {
  var job = running_job()
  for now in 1_000..=1_725 { _ = job.hear_from("first", now, 0) }
  expect job.hear_from("first", 1_726, 0) fails :ended
  expect (job.spent(), job.held()) == (13, 0)
}

test "setting the clock back refunds nothing" {
  var job = running_job()
  _ = job.hear_from("first", 1_060, 0)
  _ = job.hear_from("first", 5, 0)
  expect job.spent() == 1
}
