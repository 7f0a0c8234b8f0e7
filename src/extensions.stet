// Decides how far an assignment can be extended without harming the jobs that have places.
import ./harm { extension_harms, funds_for_extension, outranks }
import ./places
import ./state { State }
import ./units { Name, Time }

// Returns `until`, or an earlier time if the places need the money or the machine. All that it may
// change is the stored lines.
pub fn limit_for_places(
  edit state: State,
  name: Name,
  ticket: Name,
  until: Time,
  now: Time,
) -> Time {
  claim if succeeds { result <= until }
  claim identical(state.jobs, old state.jobs) and state.budget == old state.budget

  job = state.job(name)
  ends = job.assignment()?.ends() else panic("the job is running")
  if job.extended_end(until, state.budget.remaining()) == ends { return until }
  if state.workers.all().to_list().all(((_, it)) => it.offer.tier is :cheap) { return until }

  current = places.make_plan(state, now)
  if current.entries.all(entry => entry.place is none) { return until }

  // The trial plans only protect the places that are stored.
  places.store(edit state, current)
  asker = current.entry(name)
  affordable = job.extended_end(until, funds_for_extension(current, asker, now))

  // The machine's line may fit on another. If it doesn't, it has to start at its move time.
  lane = asker.task.running?.lane else panic("the job is running")
  head = current.first_in_line(lane, entry => outranks(entry, asker))
  var choices: List<Int> = [affordable]
  if head?.move_at is some(move_at) and move_at < affordable { choices.push(move_at) }
  for end in choices {
    if end <= ends { break }
    var extended = copy state

    // allow(lost-edit): this only tries the extension out.
    extended.extend(name, ticket, end, now)
    if not extension_harms(current, places.make_plan(extended, now), asker) { return end }
  }

  ends
}
