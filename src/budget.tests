test "the last cent can be used, and no more" {
  var budget = Budget.new()
  budget.set_limit(100)
  budget.record(0, 60)
  budget.record(10, -10)
  expect budget.record(0, 41) fails :budget
  budget.record(0, 40)
  expect budget.remaining() == 0
}

test "the limit can't be set below what's spent and held" {
  var budget = Budget { limit: 100, spent: 10, held: 50 }
  expect budget.set_limit(59) fails :budget
  budget.set_limit(60)
  expect budget.remaining() == 0
}
