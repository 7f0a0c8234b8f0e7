// Handles one connection. A write gets its reply only once it's safely on disk, and a read sees
// only what's on disk.
import error
import net
import server/config
import server/listener
import server/rules
import ./access { Role }
import ./commands
import ./protocol { Command }
import ./queries
import ./rejection { Rejection }
import ./state { database }
import ./units { Name }

const max_line_size = units.max_data_size + 256

pub const options: listener.Options = listener.Options {
  idle_timeout: 5m,
  request_read_timeout: 30s,
  shutdown_timeout: 4s,
  files_per_connection: 0,
  memory_per_connection: 8 * max_line_size,
}

pub fn handle_connection(edit connection: listener.Connection, tokens: config.Tokens) {
  connection.mark_idle()
  greeting = connection.read_line(max_line_size)
  role = access.sign_in(connection.socket, greeting, tokens) catch reason {
    return connection.send("ERR {reason.name}\n")
  }

  connection.send("OK {role.name}\n")
  loop {
    connection.mark_idle()  // A shutdown doesn't wait for a connection that is between requests.
    line = connection.read_line(max_line_size)
    reply = respond(role, line) catch e {
      match e {
        // The client may be speaking another protocol, so its later lines mustn't run as commands.
        Rejection(:unknown) => return connection.send("ERR unknown\n")
        Rejection(reason) => "ERR {reason.name}"
        error.Error(failure) => {
          Log.line("can't save a change: {failure}")
          return connection.send("ERR down\n")
        }
      }
    }

    connection.send("{reply}\n")
  }
}

pub fn send_goodbye(socket: net.Conn, reason: listener.EndReason) {
  match reason {
    :full => _ = Net.write(socket, "ERR busy\n")
    :too_long => _ = Net.write(socket, "ERR long\n")
    :draining | :idle | :stopped(_) | :closed | :aborted => {}
  }
}

fn respond(role: Role, line: [u8]) -> Text {
  request = protocol.parse(line)
  if not role.allows(request) { fail Rejection.denied }
  match request {
    :query(query) => queries.run(copy database.state().value, query, units.time_of(Clock.now()))
    :command(command) => save(command)
  }
}

fn save(command: Command) -> Text {
  database.change(rules.no_caller(), (state, tx) => {
    ticket = Name.of(tx.new_id()) else panic("an id is a short word")
    commands.run(edit state, command, units.time_of(tx.now), ticket)
  })
}
