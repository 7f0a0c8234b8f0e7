// One job, and the rules for changing it. Other modules can't write its fields.
import server/store
import ./units { Data, Time, Work }

// What the owner asked for, which never changes.
pub data Order { work: Work, deadline: Time, payload: Data }

pub type Job { pub readonly order: Order }

pub Job is store.Row

pub fn Job.new(order: Order) -> Job { Job { order } }
