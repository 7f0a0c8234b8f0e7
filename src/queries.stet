// The commands that only read.
import ./protocol { Query }
import ./state { State }

// Returns the reply.
pub fn run(state: State, query: Query) -> Text {
  match query {
    :status(name) => {
      order = state.job(name).order
      "OK job={name} work={order.work} deadline={order.deadline}"
    }
    :budget => {
      budget = state.budget
      "OK limit={budget.limit} spent={budget.spent} held={budget.held} left={budget.remaining()}"
    }
  }
}
