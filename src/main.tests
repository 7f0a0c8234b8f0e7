// These tests run the real main on a simulated network, disk and clock.
import tasks
import server/scenarios {
  close, kill, main_host, power_loss, set_disk_fault, start, wait, write_bytes, write_bytes_until,
}
import ./helpers { field, listed, number }

with scenarios

const owner_token = "owner-token-for-tests"
const worker_token = "worker-token-for-tests"

fn with_server(scenario: fn()) {
  tokens = "TOKENS=owner:{owner_token},workers:{worker_token}"
  scenarios.run(main, settings: ["--listen", "127.0.0.1:8090", tokens], scenario)
}

// Signs in on a new connection and sends one request. Returns the reply, which is empty if there
// wasn't one.
fn send(connection: Str, token: Str, request: Str) -> Text {
  received = write_bytes(connection, "AUTH {token}\n{request}\n", 10s).bytes().utf8_lossy()
  close(connection)
  (_, reply) = received.cut('\n')
  (reply else "").trim_end()
}

fn as_owner(request: Str) -> Text { send("owner", owner_token, request) }
fn as_worker(request: Str) -> Text { send("worker", worker_token, request) }

test "a submitted job survives a power failure, and submitting it again is harmless" {
  with_server(() => {
    expect as_owner("SUBMIT film 100 5000 scene-1") == "OK"

    power_loss()
    start([])
    expect as_owner("SUBMIT film 101 5000 scene-1") == "ERR exists"
    expect as_owner("SUBMIT film 100 5000 scene-2") == "ERR exists"
    expect as_owner("SUBMIT film 100 5000 scene-1") == "OK"
    expect as_owner("STATUS other") == "ERR missing"
  })
}

test "nothing runs without a valid token" {
  with_server(() => {
    greeting = each("AUTH wrong-token-for-tests", "AUTH", "SUBMIT film 1 1 x")
    reply = write_bytes("stranger", "{greeting}\nSUBMIT film 1 1 x\n", 1s)
    expect reply.bytes() == "ERR auth\n"
    expect reply.is_closed()
    expect as_owner("STATUS film") == "ERR missing"
  })
}

test "a worker can't use the owner's commands" {
  with_server(() => {
    for request in [
      "SUBMIT film 1 1 x",
      "STATUS film",
      "BUDGET 5",
      "QUOTE cheap 1 1",
      "CANCEL film",
      "PAUSE film",
      "RESUME film",
      "CAP film 50",
      "PLAN",
      "RENT",
      "BUDGET",
      "SPENDING",
    ] {
      expect as_worker(request) == "ERR denied"
    }
  })
}

test "a line that isn't a command closes the connection, and the lines after it aren't run" {
  with_server(() => {
    reply = write_bytes("client", "AUTH {owner_token}\nHELLO\nSUBMIT film 1 1 x\n", 1s)
    expect reply.bytes() == "OK owner\nERR unknown\n"
    expect reply.is_closed()
    expect as_owner("STATUS film") == "ERR missing"
  })
}

test "a line that's too long is refused" {
  with_server(() => { expect as_owner("STATUS {"x".repeat(20_000)}") == "ERR long" })
}

test "the budget starts at nothing, and is kept once it's set" {
  with_server(() => {
    expect as_owner("BUDGET") == "OK limit=0 spent=0 held=0 left=0"
    expect as_owner("BUDGET 500") == "OK"

    power_loss()
    start([])
    expect as_owner("BUDGET") == "OK limit=500 spent=0 held=0 left=500"
  })
}

test "workers that call in at once can't share a job, or the same money" {
  with_server(() => {
    expect as_owner("BUDGET {each(34, 67, 500)}") == "OK"
    expect as_owner("SUBMIT film 100 4000000000 x") == "OK"
    expect as_owner("SUBMIT song 100 4000000000 x") == "OK"
    replies = simulate(only: [], () => {
      tasks.map_index(3, i => send("worker-{i}", worker_token, "WORK w{i} cheap 30 100"))
    })

    given = replies.filter(reply => reply != "OK idle").map(reply => field(reply, "job")).sorted()
    budget = as_owner("BUDGET")
    expect given.join(" ") == if field(budget, "limit") == "500" { "film song" } else { "film" }
    expect field(budget, "held") == "{34 * given.size}"
  })
}

// Returns the ticket of a worker that has been given a job of 100 units.
fn start_film() -> Text {
  expect as_owner("BUDGET 500") == "OK"
  expect as_owner("SUBMIT film 100 4000000000 x") == "OK"
  field(as_worker("WORK ann cheap 30 100"), "ticket")
}

// This runs many times, each with a different fault inside `simulate`: a crash, a power loss, a
// full disk or a failed sync, at each write and sync in turn.
test "whatever fails, the next worker resumes from a checkpoint that was confirmed" {
  with_server(() => {
    ticket = start_film()
    expect as_worker("CHECKPOINT {ticket} 1 first") == "OK continue"
    reply = simulate(() => as_worker("CHECKPOINT {ticket} 2 second"))

    wait(62s)
    next = as_worker("WORK bo cheap 30 100")
    resumed = "{field(next, "done")} {field(next, "data")}"
    expect resumed == "2 second" or (resumed == "1 first" and reply != "OK continue")
  })
}

test "a checkpoint that can't be saved isn't confirmed or shown" {
  with_server(() => {
    ticket = start_film()
    set_disk_fault(:full)
    expect as_worker("CHECKPOINT {ticket} 1 first") == "ERR down"
    expect field(as_owner("STATUS film"), "done") == "0"

    set_disk_fault(:ok)
    expect as_worker("CHECKPOINT {ticket} 1 first") == "OK continue"
  })
}

// Ann costs 30 cents an hour, so two minutes of her time cost one cent, and any more costs two.
test "whatever fails, a charge is saved together with its checkpoint, or neither is" {
  with_server(() => {
    ticket = start_film()
    for _ in 0..2 {
      wait(55s)
      expect as_worker("HEARTBEAT {ticket}") == "OK continue"
    }

    wait(20s)
    reply = simulate(() => as_worker("CHECKPOINT {ticket} 1 first"))

    wait(62s)
    is_saved = field(as_owner("STATUS film"), "done") == "1"
    expect is_saved or reply != "OK continue"
    spent = if is_saved { 2 } else { 1 }
    expect as_owner("SPENDING") == "OK 1\njob=film spent={spent} cheap={spent} reliable=0 held=0"
    expect as_owner("BUDGET") == "OK limit=500 spent={spent} held=0 left={500 - spent}"
  })
}

test "a ticket from before a power failure isn't given out again" {
  with_server(() => {
    old_ticket = start_film()
    power_loss()
    start([])
    expect field(as_worker("WORK ann cheap 30 100"), "job") == "film"
    expect as_worker("CHECKPOINT {old_ticket} 1 first") == "ERR ended"
  })
}

test "a checkpoint that races with a move is either handed to the new worker or refused" {
  with_server(() => {
    expect as_owner("BUDGET 500") == "OK"
    expect as_owner("SUBMIT film 100 0 x") == "OK"
    ticket = field(as_worker("WORK ann cheap 30 100"), "ticket")
    requests: List<Text> = ["CHECKPOINT {ticket} 1 first", "WORK rex reliable 300 3600"]
    replies = simulate(only: [], () => {
      tasks.map_index(2, i => send("worker-{i}", worker_token, requests[i]))
    })

    outcome = "{replies[0]}, {field(replies[1], "done")} {field(replies[1], "data")}"
    expect outcome is "OK continue, 1 first" | "ERR ended, 0 -"
    expect field(as_owner("STATUS film"), "done") == field(replies[1], "done")
  })
}

test "a job's place survives a power failure" {
  with_server(() => {
    now = Clock.now().seconds()
    expect as_owner("BUDGET 500") == "OK"
    expect as_owner("SUBMIT b 900 {now + 1_400} x") == "OK"
    expect as_worker("WORK rex reliable 300 3600") == "OK idle"

    power_loss()
    start([])
    expect as_owner("SUBMIT a 600 {now + 1_300} x") == "OK"
    expect field(as_owner("STATUS a"), "flag") == "late"
    expect field(as_owner("STATUS b"), "move") == "{now + 375}"
  })
}

// Returns the ticket of a worker whose job has failed twice.
fn start_failing_film() -> Text {
  var ticket = start_film()
  for _ in 0..2 {
    expect as_worker("FAIL {ticket} oom") == "OK stop"
    ticket = field(as_worker("WORK ann cheap 30 100"), "ticket")
  }

  ticket
}

fn film_status(keys: Str) -> Text {
  status = as_owner("STATUS film")
  keys.words().map(key => field(status, key)).join(" ")
}

test "a count, a pause and a cap survive a power failure" {
  with_server(() => {
    ticket = start_failing_film()
    expect as_owner("CAP film 50") == "OK"
    (request, failures) = each(("PAUSE film", "2 oom"), ("FAIL ticket disk", "3 disk"))
    expect as_owner(request.replace("ticket", ticket)).starts_with("OK")

    power_loss()
    start([])
    expect film_status("state cap failures reason") == "paused 50 {failures}"
    expect as_worker("WORK ann cheap 30 100") == "OK idle"
  })
}

test "whatever fails, a third failure is saved with its charge and its pause, or none of them is" {
  with_server(() => {
    ticket = start_failing_film()
    wait(20s)
    reply = simulate(() => as_worker("FAIL {ticket} disk"))

    wait(62s)
    saved = film_status("state spent failures")
    expect saved == "paused 1 3" or (saved == "waiting 0 2" and reply != "OK stop")
  })
}

// Sends the requests at the same time, and returns their replies.
fn race(requests: [Text]) -> List<Text> {
  simulate(only: [], () => {
    tasks.map_index(requests.size, i => send("client-{i}", owner_token, requests[i]))
  })
}

test "a failure that's sent twice as the owner pauses the job counts once at most" {
  with_server(() => {
    ticket = start_failing_film()
    replies = race(["FAIL {ticket} disk", "FAIL {ticket} disk", "PAUSE film"])
    outcome = "{replies.sorted().join(", ")}, {film_status("state failures")}"
    expect outcome is "ERR ended, OK, OK stop, paused 3" | "ERR ended, ERR ended, OK, paused 2"
  })
}

test "a cap that races with an assignment either prevents it or is refused" {
  with_server(() => {
    expect as_owner("BUDGET 500") == "OK"
    expect as_owner("SUBMIT film 100 4000000000 x") == "OK"
    replies = race(["CAP film 33", "WORK ann cheap 30 100"])
    outcome = "{replies[0]}, {field(replies[1], "max_charge")}"
    expect outcome is "OK, OK idle" | "ERR budget, 34"
  })
}

test "a worker's extension survives a power failure, and so does its limit" {
  with_server(() => {
    expect as_owner("BUDGET 1000") == "OK"
    expect as_owner("SUBMIT slow 1000 4000000000 x") == "OK"
    first = field(as_worker("WORK c1 cheap 60 1800"), "ticket")
    wait(30s)
    expect as_worker("FAIL {first} oom") == "OK stop"

    given = as_worker("WORK c1 cheap 60 1800")
    ticket = field(given, "ticket")
    started = number(given, "until") - 2_265
    expect as_worker("EXTEND {first} {started + 2_400}") == "ERR ended"
    expect as_worker("EXTEND {ticket} {started + 2_400}")
      == "OK until={started + 2_400} max_charge=40"

    power_loss()
    start([])
    expect as_owner("BUDGET") == "OK limit=1000 spent=1 held=40 left=959"
    expect as_worker("EXTEND {ticket} {started + 9_999}")
      == "OK until={started + 4_530} max_charge=76"
  })
}

// Recovering can outlast the worker's minute, so this looks at how the assignment ended. It's
// allowed 66 seconds at a cent each, and the silence that follows is an overrun unless it was
// extended.
test "whatever fails, an extension is saved together with its charge, or neither is" {
  with_server(() => {
    expect as_owner("BUDGET 500") == "OK"
    expect as_owner("SUBMIT film 1 4000000000 x") == "OK"
    ticket = field(as_worker("WORK ann cheap 3600 3600"), "ticket")
    wait(10s)
    expect as_worker("HEARTBEAT {ticket}") == "OK continue"
    spent_before = film_status("spent")

    wait(10s)
    reply = simulate(() => as_worker("EXTEND {ticket} 4000000000"))

    wait(140s)
    is_saved = not as_owner("STATUS film").contains("reason=overrun")
    expect is_saved or not reply.starts_with("OK")
    expect is_saved == (film_status("spent") != spent_before)
    expect field(as_owner("BUDGET"), "held") == "0"
  })
}

test "workers that extend at once can't share the same money" {
  with_server(() => {
    first = start_film()
    expect as_owner("SUBMIT song 100 4000000000 x") == "OK"
    second = field(as_worker("WORK bo cheap 30 100"), "ticket")
    expect as_owner("BUDGET 110") == "OK"
    replies = race(["EXTEND {first} 4000000000", "EXTEND {second} 4000000000"])
    expect replies.map(reply => field(reply, "max_charge")).sorted() == ["42", "68"]
    expect field(as_owner("BUDGET"), "left") == "0"
  })
}

test "a cap that races with an extension either cuts it short or is refused" {
  with_server(() => {
    ticket = start_film()
    replies = race(["EXTEND {ticket} 4000000000", "CAP film 50"])
    outcome = "{field(replies[0], "max_charge")}, {replies[1]}"
    expect outcome is "50, OK" | "68, ERR budget"
  })
}

// ## A server that keeps its workers waiting

// Each connection stays open, and waits for as long as the server takes.
fn sign_in(connection: Str) {
  expect write_bytes(connection, "AUTH {owner_token}\n", 9m).bytes() == "OK owner\n"
}

fn ask_on(connection: Str, request: Str) -> Text {
  write_bytes(connection, "{request}\n", 9m).bytes().utf8_lossy().trim_end()
}

test "a worker keeps its job while it waits for a reply, or for its request to be read" {
  with_server(() => {
    ticket = start_film()
    sign_in("ann")
    set_disk_fault(:slow(20s))
    expect ask_on("ann", "HEARTBEAT {ticket}") == "OK continue"
    set_disk_fault(:ok)
    wait(50s)
    expect ask_on("ann", "HEARTBEAT {ticket}") == "OK continue"

    main_host().pause(70s)
    expect ask_on("ann", "HEARTBEAT {ticket}") == "OK continue"
  })
}

type Delay = Int where 0 <= it <= 9  // in tens of seconds
type Gap = Int where 1 <= it <= 59   // from a reply to the next call, in seconds

// A frozen process is what a long computation looks like from outside.
type Holdup = frozen(Delay) | slow_disk(Delay) | flooded(Delay)

fn hold_up(holdup: Holdup) {
  match holdup {
    :frozen(delay) => main_host().pause(10s * delay)
    :slow_disk(delay) => set_disk_fault(:slow(10s * delay), optional: true)
    :flooded(delay) => {
      set_disk_fault(:slow(5s), optional: true)
      _ = write_bytes("boss", "BUDGET 600\nBUDGET 500\n".repeat(delay), 1s)
    }
  }

  wait(100s)
}

test "however the server is held up, only the worker that stops calling vanishes" (
  holdups: [Holdup; 2],
  gaps: [Gap; 3],
) {
  set_time_limit(300s)
  with_server(() => {
    expect as_owner("BUDGET 500") == "OK"

    // A minute after it starts, the store syncs in a way that would stop the simulated workers too.
    wait(70s)
    sign_in("boss")
    var calls: List<Text> = ["WORK rex reliable 30 100"]
    for job in ["a", "b", "silent"] {
      expect as_owner("SUBMIT {job} 100 4000000000 x") == "OK"
      calls.push("HEARTBEAT {field(as_worker("WORK on-{job} cheap 30 100"), "ticket")}")
    }

    for i in 0..3 { sign_in("worker-{i}") }
    end = Clock.now() + 500s
    _ = tasks.all(
      () => {
        for holdup in holdups { hold_up(holdup) }
        set_disk_fault(:ok)
        wait(200s)
        shown = listed(as_owner("PLAN")).map(line => "{field(line, "state")} {field(line, "flag")}")
        expect shown == ["cheap ok", "cheap ok", "waiting ok"]
      },
      () => tasks.each_index(3, i => {
        while Clock.now() < end {
          expect ask_on("worker-{i}", calls[i]) == if i == 0 { "OK idle" } else { "OK continue" }
          _ = tasks.sleep(1s * gaps[i])
        }
      }),
    )
  })
}

test "a worker vanishes after 60 silent seconds, even if the server was down for them" {
  with_server(() => {
    _ = start_film()
    is_down = each(false, true)
    if is_down { kill() }
    wait(58s)
    if is_down { start([]) }
    expect film_status("state") == "cheap"
    wait(3s)
    expect film_status("state") == "waiting"
  })
}

test "a restart doesn't turn the time that a worker was kept waiting into silence" {
  with_server(() => {
    ticket = start_film()
    sign_in("boss")
    main_host().pause(90s)
    expect ask_on("boss", "BUDGET 600") == "OK"

    kill()
    start([])
    expect as_worker("HEARTBEAT {ticket}") == "OK continue"
  })
}

test "a heartbeat isn't late for waiting behind other requests on its own connection" {
  with_server(() => {
    ticket = start_film()
    sign_in("shared")
    wait(5s)
    set_disk_fault(:slow(2s))
    _ = write_bytes("shared", "BUDGET 600\n", 1s)
    main_host().pause(70s)
    replies = write_bytes_until("shared", "BUDGET 700\nHEARTBEAT {ticket}\n", 9m, reply => {
      reply.bytes().count(byte => byte == '\n') == 3
    })

    expect replies.bytes() == "OK\nOK\nOK continue\n"
  })
}
