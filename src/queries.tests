import ./helpers { Queue, field, queue_after }

test "spending is reported by job and by kind of machine, and adds up to the budget's" {
  var queue = queue_after([
    "BUDGET 1000",
    "SUBMIT film 600 700 x",
    "SUBMIT song 600 9000 x",
    "WORK ann cheap 60 3600",
  ])
  queue.now = 60
  expect queue.ask("CHECKPOINT t1 60 x") == "OK continue"
  queue.now = 121
  expect queue.ask_for("WORK rex reliable 600 3600", "job") == "film"
  queue.now = 181
  expect queue.ask("HEARTBEAT t2") == "OK continue"

  expect queue.ask("SPENDING") == """
    OK 2
    job=film spent=11 cheap=1 reliable=10 held=100
    job=song spent=0 cheap=0 reliable=0 held=0
    """
  expect queue.ask("BUDGET") == "OK limit=1000 spent=11 held=100 left=889"
}

test "spending comes in pages of a thousand jobs" {
  var queue = Queue {}
  for i in 0..1_001 { expect queue.ask("SUBMIT j{i.zero_pad(4)} 1 1 x") == "OK" }
  first_page = queue.ask("SPENDING")
  expect first_page.lines()[0] == "OK 1000"
  expect field(first_page.lines()[1_000], "job") == "j0999"
  expect queue.ask("SPENDING j0999") == "OK 1\njob=j1000 spent=0 cheap=0 reliable=0 held=0"
  expect queue.ask("SPENDING j1000") == "OK 0"
}

test "a job that's projected to miss its deadline is flagged, kept, and still run" {
  var queue = queue_after(["BUDGET 100", "SUBMIT film 50 54 x"])
  expect queue.ask_for("STATUS film", "finish flag") == "none late"
  expect queue.ask_for("WORK ann cheap 60 3600", "job") == "film"
  expect queue.ask_for("STATUS film", "finish flag") == "55 late"

  queue.now = each(54, 55)
  expect queue.ask("CHECKPOINT t1 50 x") == "OK finished"
  expect queue.ask_for("STATUS film", "flag") == if queue.now == 54 { "ok" } else { "late" }
  expect queue.ask("PLAN") == "OK 0"
}

test "a flag comes and goes with the money" {
  var queue = queue_after(["WORK rex reliable 600 3600", "SUBMIT film 95 5000 x", "BUDGET 28"])
  expect queue.ask_for("STATUS film", "flag") == "late"
  expect queue.ask("BUDGET 29") == "OK"
  expect queue.ask_for("STATUS film", "flag") == "ok"
}

test "the plan lists the unfinished jobs by deadline" {
  var queue = queue_after([
    "BUDGET 100",
    "SUBMIT film 95 199 x",
    "SUBMIT song 95 150 x",
    "WORK ann cheap 60 3600",
  ])
  expect queue.ask("PLAN") == """
    OK 2
    job=song state=cheap worker=ann done=0 work=95 deadline=150 spent=0 move=none finish=100 flag=exposed
    job=film state=waiting done=0 work=95 deadline=199 spent=0 move=none finish=200 flag=late
    """
}
