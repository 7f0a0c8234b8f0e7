// The stored data, and the rules that every change to it has to follow.
import server/saved_state
import server/store
import ./budget { Budget }
import ./jobs { Job, Order }
import ./rejection { Rejection }
import ./units { Cents, Name, Time }

// Every unfinished job is planned for on each request for work, so their number is limited.
pub const max_open_jobs = 10_000

pub data JobIndexes { open: store.Index<Time> }

pub JobIndexes is store.Indexes<Name, Job> {
  fn add_keys(edit self, _name: Name, job: Job) { @open.add(job.order.deadline) }
}

pub type State {
  pub readonly jobs: store.Table<Name, Job, store.InMemory, JobIndexes> = store.Table(),
  pub readonly budget: Budget = Budget.new(),
}

pub State is store.Tables

pub const database = saved_state.Database<State>.new()

pub fn State.new() -> State { State {} }

pub State is saved_state.Stored {
  // This runs after every change, and nothing is saved if a rule is broken.
  fn rules(before: State, after: State, edit tx: saved_state.Tx) {
    orders_are_kept = after.jobs.all_changes(before.jobs, (_, earlier, later) => {
      earlier is none or earlier?.order == later?.order
    })

    kept_orders = tx.keeps_rule("no job is dropped or rewritten", orders_are_kept)
    proved require kept_orders
  }
}

pub fn State.set_budget(edit self, limit: Cents) { @budget.set_limit(limit) }

pub fn State.job(self, name: Name) -> Job { @jobs.get(name) else fail Rejection.missing }

// Submitting the same job again does nothing, so a client can retry after a lost reply.
pub fn State.submit(edit self, name: Name, order: Order) {
  if @jobs.get(name) is some(job) {
    if job.order != order { fail Rejection.exists }
    return
  }

  if @jobs.all_by(it => it.open).count() >= max_open_jobs { fail Rejection.full }
  @jobs.insert(name, Job(order))
}
