// The commands that only read.
import ./protocol { Query }
import ./state { State }

// Returns the reply.
pub fn run(state: State, query: Query) -> Text {
  match query {
    :status(name) => {
      order = state.job(name).order
      "OK job={name} work={order.work} deadline={order.deadline}"
    }
  }
}
