// Why a request was rejected. The client gets "ERR" and the case's name.
pub type Rejection =
  | auth      // The first line wasn't AUTH with a valid token.
  | busy      // The server can't take this client now.
  | denied    // Only the owner may do that.
  | unknown   // There's no such command.
  | args      // It has the wrong number of arguments.
  | bad       // An argument is malformed or out of range.
  | missing   // There's no such job.
  | exists    // A different job already has that name.
  | full      // There's no room for another unfinished job, or another worker of that tier.
  | budget    // More would be spent and held than the budget or the job's cap allows.
  | ended     // The ticket's assignment is over, or there never was one.
  | stale     // The checkpoint is no further on than the one that's saved.
  | over      // The checkpoint has more work done than the job has.
  | finished  // The job can't be changed, because it has finished or been canceled.
