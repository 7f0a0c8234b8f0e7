// Keeps track of how long the server has kept its clients waiting, so that isn't taken for silence.
import tasks
import ./jobs { silence_limit }

// A server that's keeping up is two of these behind at most, which is too little for a grace.
const tick_time = 100ms

pub shared port Backlog = Waits { begin, end, tick, cutoff }

// A request that may have been sent as early as `sent` had its reply at `answered`.
data Wait { sent: MonotonicTime, answered: MonotonicTime }

pub type Waits {
  started: MonotonicTime,
  old_grace: Duration,  // as it was stored before the server started
  last_tick: MonotonicTime,
  read_up_to: MonotonicTime,  // Idle connections have had a turn to read what was sent before this.
  next_id: Int = 0,
  unanswered: Map<Int, MonotonicTime> = Map(),
  recent: Deque<Wait> = Deque(),  // in order of both times, since one inside another is left out
}

pub fn Waits.new(now: MonotonicTime, old_grace: Size) -> Waits {
  Waits {
    started: now,
    old_grace: Duration.from_seconds(old_grace),
    last_tick: now,
    read_up_to: now,
  }
}

fn Waits.begin(edit self) -> Int {
  @next_id += 1
  @unanswered[@next_id] = @read_up_to
  @next_id
}

fn Waits.end(edit self, id: Int, now: MonotonicTime) {
  if @unanswered.swap_remove(id) is some(sent) { @record(Wait { sent, answered: now }) }
}

// Requests also wait unread, while the server computes. That shows as a late tick.
fn Waits.tick(edit self, now: MonotonicTime) {
  @record(Wait { sent: @read_up_to, answered: now })
  @read_up_to = @last_tick
  @last_tick = now

  start = @minute_start()
  while @recent.first() is some(wait) and wait.answered < start { _ = @recent.pop_front() }
}

fn Waits.record(edit self, wait: Wait) {
  while @recent.last() is some(last) and last.sent >= wait.sent { _ = @recent.pop_back() }
  @recent.push_back(wait)
}

// The start of the latest minute whose requests have all been answered.
fn Waits.minute_start(self) -> MonotonicTime {
  (@unanswered.values().min() else @read_up_to) - 1s * silence_limit
}

// A worker that was last heard from before this had its reply by the start of that minute, and so
// let the whole of it pass without calling.
fn Waits.cutoff(self) -> MonotonicTime {
  start = @minute_start()
  var cutoff = start
  for wait in @recent {
    // It was heard in whole seconds, so the grace has to begin a second early.
    is_long = wait.answered - wait.sent >= 1s
    if is_long and wait.answered >= start { cutoff = min(cutoff, wait.sent - 1s) }
  }

  if cutoff <= @started { cutoff - @old_grace } else { cutoff }
}

// How many whole seconds it takes, on top of the limit on silence, to reach back to the cutoff.
pub fn grace(cutoff: MonotonicTime, now: MonotonicTime) -> Size {
  extra = now - cutoff - 1s * silence_limit
  if extra < 1s { 0 } else { extra.ms().ceil_div(1_000) }
}

// A client counts as waiting until this is dropped.
pub unique type Waiting { id: Int } cleanup end_wait(id)

pub fn begin_wait() -> Waiting { Waiting { id: Backlog.begin() } }

fn end_wait(id: Int) { Backlog.end(id, Clock.monotonic()) }

// This has to run for as long as the server does.
pub fn keep_ticking() {
  while tasks.sleep(tick_time) is :woke { Backlog.tick(Clock.monotonic()) }
}
