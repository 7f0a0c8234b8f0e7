// The commands that write. Each one edits a draft of the State, which is discarded if the command
// is rejected.
import ./protocol { Command }
import ./state { State }

// Returns the reply.
pub fn run(edit state: State, command: Command) -> Text {
  match command {
    :submit(name, order) => {
      state.submit(name, order)
      "OK"
    }
    :set_budget(limit) => {
      state.set_budget(limit)
      "OK"
    }
  }
}
