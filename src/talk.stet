// Handles one connection. A write gets its reply only once it's safely on disk, and a read sees
// only what's on disk.
import error
import net
import semaphore
import tasks
import server/config
import server/listener
import server/rules
import ./access { Role }
import ./backlog { Backlog, Waiting }
import ./commands
import ./protocol { Command, Query }
import ./queries
import ./rejection { Rejection }
import ./state { database }
import ./units { Name }

const max_line_size = units.max_data_size + 256

pub const options: listener.Options = listener.Options {
  idle_timeout: 5m,
  request_read_timeout: 30s,
  shutdown_timeout: 4s,
  files_per_connection: 0,
  memory_per_connection: 8 * max_line_size,

  // The backlog couldn't see a client that the listener was holding back.
  queues_new_callers: false,
  limits: tasks.Limits { ..tasks.request_limits, queues_new_callers: false },
}

// Queries take turns, so that however many there are, the workers' requests are read between them.
pub shared port QueryTurn = semaphore.Semaphore

pub fn handle_connection(edit connection: listener.Connection, tokens: config.Tokens) {
  connection.mark_idle()
  greeting = connection.read_line(max_line_size)
  role = access.sign_in(connection.socket, greeting, tokens) catch reason {
    return connection.send("ERR {reason.name}\n")
  }

  connection.send("OK {role.name}\n")
  var waiting: Waiting? = none
  loop {
    connection.mark_idle()  // A shutdown doesn't wait for a connection that is between requests.
    line = connection.read_line(max_line_size)
    if waiting is none { waiting = backlog.begin_wait() }
    reply = respond(role, line) catch e {
      match e {
        // The client may be speaking another protocol, so its later lines mustn't run as commands.
        Rejection(:unknown) => return connection.send("ERR unknown\n")
        Rejection(reason) => "ERR {reason.name}"
        tasks.CancelReason(_) => fail listener.EndReason.draining
        error.Error(failure) => {
          Log.line("can't save a change: {failure}")
          return connection.send("ERR down\n")
        }
      }
    }

    // A request that has arrived behind this one may have waited just as long.
    is_still_waiting = has_sent_more(edit connection)
    connection.send("{reply}\n")
    if not is_still_waiting { waiting = none }
  }
}

// The listener can only look for input without reading it as part of a wait for some other event.
// So this is an event that never comes, for a wait that takes no time.
const never_woken = tasks.Notify.new()

fn has_sent_more(edit connection: listener.Connection) -> Bool {
  // If the connection has ended, the next read finds that out.
  (connection.wait_for_input_or(never_woken, 0s, () => false) is :input) catch _ { false }
}

pub fn send_goodbye(socket: net.Conn, reason: listener.EndReason) {
  match reason {
    :full => _ = Net.write(socket, "ERR busy\n")
    :too_long => _ = Net.write(socket, "ERR long\n")
    :draining | :idle | :stopped(_) | :closed | :aborted => {}
  }
}

fn respond(role: Role, line: [u8]) -> Text {
  request = protocol.parse(line)
  if not role.allows(request) { fail Rejection.denied }
  match request {
    :query(query) => look_up(query)
    :command(command) => save(command)
  }
}

fn look_up(query: Query) -> Text {
  semaphore.with_permit(QueryTurn, () => {
    // A query never waits, so queries that had arrived together would otherwise run back to back.
    // This lets the other connections run first, while any other query waits for its turn.
    _ = tasks.sleep(0s)
    grace = backlog.grace(Backlog.cutoff(), Clock.monotonic())
    queries.run(copy database.state().value, query, units.time_of(Clock.now()), grace)
  })
}

fn save(command: Command) -> Text {
  cutoff = Backlog.cutoff()
  database.change(rules.no_caller(), (state, tx) => {
    grace = backlog.grace(cutoff, Clock.monotonic())
    ticket = Name.of(tx.new_id()) else panic("an id is a short word")
    commands.run(edit state, command, units.time_of(tx.now), grace, ticket)
  })
}
