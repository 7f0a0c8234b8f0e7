// TOKENS=owner:TOKEN,workers:TOKEN deadline-queue --listen HOST:PORT [--data DIR]
//
// A job queue that keeps work on cheap machines for as long as its deadlines allow. README.md
// describes the protocol.
import cli
import net
import semaphore
import system
import tasks
import server/config
import server/listener
import server/saved_state
import ./backlog { Backlog, Waits }
import ./state { database }
import ./talk

data Options is cli.Cli {
  listen: net.Address,  // where clients connect
  data: cli.File?,      // the folder that holds the queue (data by default)
}

// The exit code is 2 for a bad setting, 3 if the data is in use, 4 if it's damaged, and 1 for any
// other failure.
fn main() {
  system.private_file_modes()  // so that this machine's other users can't read what it saves
  Options { listen: address, data } = cli.read<Options>("deadline-queue")
  tokens = config.tokens_from_env("TOKENS")
  folder: Path = data?.path() else "data"
  with saved_state.Store = database.open_in(folder) {
    waits = Waits.new(Clock.monotonic(), database.state().grace)
    with Backlog = take waits, talk.QueryTurn = semaphore.Semaphore.new(1) {
      database.upkeep().run(() => {
        has_listened = listener.serve(
          address.host,
          address.port,
          talk.options,
          port => Console.line("listening on {address.line_with_port(port)}"),
          connection => talk.handle_connection(edit connection, tokens),
          talk.send_goodbye,
          background: backlog.keep_ticking,
        )
        if not has_listened { tasks.quit(1) }
      })
    }
  }
}
