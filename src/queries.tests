import ./helpers { Queue, field, queue_after }

test "spending is reported by job and by kind of machine, and adds up to the budget's" {
  var queue = queue_after([
    "BUDGET 1000",
    "SUBMIT film 600 700 x",
    "SUBMIT song 600 9000 x",
    "WORK ann cheap 60 3600",
  ])
  queue.now = 60
  expect queue.ask("CHECKPOINT t1 60 x") == "OK continue"
  queue.now = 121
  expect queue.ask_for("WORK rex reliable 600 3600", "job") == "film"
  queue.now = 181
  expect queue.ask("HEARTBEAT t2") == "OK continue"

  expect queue.ask("SPENDING") == """
    OK 2
    job=film spent=11 cheap=1 reliable=10 held=100
    job=song spent=0 cheap=0 reliable=0 held=0
    """
  expect queue.ask("BUDGET") == "OK limit=1000 spent=11 held=100 left=889"
}

test "spending comes in pages of a thousand jobs" {
  var queue = Queue {}
  for i in 0..1_001 { expect queue.ask("SUBMIT j{i.zero_pad(4)} 1 1 x") == "OK" }
  first_page = queue.ask("SPENDING")
  expect first_page.lines()[0] == "OK 1000"
  expect field(first_page.lines()[1_000], "job") == "j0999"
  expect queue.ask("SPENDING j0999") == "OK 1\njob=j1000 spent=0 cheap=0 reliable=0 held=0"
  expect queue.ask("SPENDING j1000") == "OK 0"
}
