// What the tests of backups, caps and extensions draw their crowded queues from.
import ./helpers { Queue }

pub type Pace = Int where 1 <= it <= 3  // in units a second, or halves of one on a cheap machine
pub type Rate = Int where 1 <= it <= 3  // in hundreds of cents an hour, or tens on a cheap machine
pub type Size100 = Int where 1 <= it <= 9  // in hundreds of units

// the time until the deadline, in halves of a second a unit
pub type Patience = Int where 1 <= it <= 9
pub type Which = Int where 0 <= it <= 5  // of the jobs

pub data Terms { pace: Pace, rate: Rate }

// What follows a job's arrival.
pub type Event = nothing | workers_call_in | time_passes

pub data Arrival { size: Size100, patience: Patience, event: Event }

// Returns each worker's name, and its terms as WORK gives them.
pub fn two_of_each(reliable: [Terms; 2], cheap: [Terms; 2]) -> List<(Text, Text)> {
  var workers = List<(Text, Text)>()
  for i in 0..2 {
    workers.push(("r{i}", "reliable {100 * reliable[i].rate} {3_600 * reliable[i].pace}"))
    workers.push(("c{i}", "cheap {30 * cheap[i].rate} {1_800 * cheap[i].pace}"))
  }

  workers
}

// Each worker says that it's still there, and asks for work if it has none.
pub fn call_in(edit queue: Queue, workers: [(Text, Text)]) {
  for (name, terms) in workers {
    ticket = queue.state.jobs.find(it => it.worker, name)?.1.assignment()?.ticket
    if ticket is none or queue.ask("HEARTBEAT {ticket else ""}") == "ERR ended" {
      expect queue.ask("WORK {name} {terms}").starts_with("OK")
    }
  }
}
