import ./helpers { queue_after }

// At 3,600 units an hour, and with its startup, a job of 995 units takes 1,000 seconds.
const rex_asks = "WORK rex reliable 600 3600"

test "a checkpoint puts the move off, for its job and the one behind it" {
  var queue = queue_after([
    rex_asks,
    "BUDGET 9999",
    "SUBMIT film 995 5000 x",
    "SUBMIT song 995 9000 x",
    "WORK ann cheap 60 1800",
  ])
  expect queue.ask_for("STATUS film", "move finish flag") == "3880 1995 ok"
  expect queue.ask_for("STATUS song", "move finish flag") == "6880 3990 ok"

  queue.now = 60
  expect queue.ask("CHECKPOINT t1 30 x") == "OK continue"
  expect queue.ask_for("STATUS film", "move") == "3910"
  expect queue.ask_for("STATUS song", "move") == "6910"
}

test "with no reliable worker, move times come from the latest quote, and jobs are exposed" {
  var queue = queue_after(["BUDGET 9999", "SUBMIT film 995 5000 x", "WORK ann cheap 60 1800"])
  expect queue.ask_for("STATUS film", "move flag") == "none exposed"
  expect queue.ask("QUOTE reliable 600 1800") == "OK"
  expect queue.ask_for("STATUS film", "move flag") == "2885 exposed"

  expect queue.ask(rex_asks) == "OK idle"
  expect queue.ask_for("STATUS film", "move flag") == "3880 ok"
  queue.now = 60
  expect queue.ask("HEARTBEAT t1") == "OK continue"
  queue.now = 61
  expect queue.ask_for("STATUS film", "move flag") == "3880 exposed"
}

test "a job that only a reliable machine can save isn't crowded out by one that wants a backup" {
  var queue = queue_after([
    rex_asks,
    "WORK ann cheap 60 1800",
    "BUDGET 9999",
    "SUBMIT short 995 2100 x",
    "SUBMIT long 3995 4200 x",
    "SUBMIT later 995 90000 x",
  ])
  expect queue.ask_for("STATUS short", "move flag") == "none exposed"
  expect queue.ask_for("STATUS long", "move finish flag") == "80 4080 ok"
  expect queue.ask_for("STATUS later", "move flag") == "84880 ok"
}
