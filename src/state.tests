// These tests break each rule in `State.rules` on purpose, which the commands never do.

const spot = Offer { tier: :cheap, price: 60, speed: 3_600 }
const order = Order { work: 600, deadline: 9_000 }

// Returns whether the rules allow this edit, starting with one waiting job that has a checkpoint.
// Its worker was free of charge, so it has spent nothing.
fn is_allowed(make_edit: fn(edit State) fails Rejection) -> Bool {
  var before = State.new()
  before.set_budget(100)
  before.submit("film", order, "scene")
  before.assign("film", "t1", "ann", Offer { ..spot, price: 0 }, 0)
  before.report("film", "t1", Checkpoint { done: 5, data: "at-5" }, 5)
  before.interrupt("film")

  var after = copy before, tx = saved_state.fake_tx("", Moment.epoch())
  make_edit(edit after)
  saved_state.run_rules(before, after, edit tx)
  tx.broken_rule is none
}

expect is_allowed(state => state.assign("film", "t2", "bo", spot, 10))

test "a job can't be dropped, or lose its checkpoint" {
  expect not is_allowed(state => state.jobs.remove("film"))
  expect not is_allowed(state => state.jobs.put("film", Job(order)))
}

test "money can't be spent or held except for a job" {
  expect not is_allowed(state => state.budget.record(1, 0))
  expect not is_allowed(state => state.budget.record(0, 1))
}

test "a job can't be charged without an assignment that held the money" {
  expect not is_allowed(state => {
    state.assign("film", "t2", "bo", spot, 10)
    state.report("film", "t2", none, 20)
  })
}
