// Why a request was rejected. The client gets "ERR" and the case's name.
pub type Rejection =
  | unknown  // There's no such command.
  | args     // It has the wrong number of arguments.
  | bad      // An argument is malformed or out of range.
  | missing  // There's no such job.
  | exists   // A different job already has that name.
  | full     // The queue has as many unfinished jobs as it can plan for.
