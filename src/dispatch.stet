// Decides which job a worker should have.
import ./state { State }
import ./units { Name }

// Returns the waiting job with the earliest deadline, of those that the budget can pay for.
pub fn next_job(state: State, worker: Name) -> Name? {
  offer = state.workers.get(worker)?.offer else panic("the worker has called in")
  for row in state.jobs.all_by(it => it.open) {
    job = row.value()
    if job.status is :waiting and offer.max_charge(job.work_left()) <= state.budget.remaining() {
      return row.key()
    }
  }

  none
}
