// The owner's money, in whole cents.
import server/store
import ./rejection { Rejection }
import ./units { Cents }

pub type Budget {
  pub readonly limit: Cents = 0,
  pub readonly spent: Int = 0,
  pub readonly held: Int = 0,  // What the running assignments may still charge.
}
  // **Budget.** Even if every assignment charges its maximum, the limit isn't passed.
  claim @spent + @held <= @limit

pub Budget is store.Row

pub fn Budget.new() -> Budget { Budget {} }

pub fn Budget.remaining(self) -> Int { @limit - @spent - @held }

pub fn Budget.set_limit(edit self, limit: Cents) {
  claim succeeds == (limit >= old @spent + old @held)
  claim if succeeds { @limit == limit }
  claim @spent == old @spent and @held == old @held

  if limit < @spent + @held { fail Rejection.budget }
  @limit = limit
}

// Records a change in what one job has spent and holds.
pub fn Budget.record(edit self, spent_change: Int, held_change: Int) {
  claim succeeds == (spent_change + held_change <= old @remaining())
  claim if succeeds {
    @spent == old @spent + spent_change and @held == old @held + held_change
  }

  claim @limit == old @limit

  if spent_change + held_change > @remaining() { fail Rejection.budget }
  @spent += spent_change
  @held += held_change
}
