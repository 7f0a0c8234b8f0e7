// Sends generated requests in any order, however unruly, and compares each reply with a plain model
// that's written from README.md and NOTES.md. The model leaves only the planner's choices to the
// queue.
import ./helpers { Queue, field }

type Title = film | song
type Hand = ann | bo | rex
type Gap = Int where -1 <= it <= 7  // in tens of seconds, since the clock can be set back
type Gain = Int where -1 <= it <= 3  // in twenties of units
type Age = Int where 0 <= it <= 2  // how many tickets ago
type Cap = Int where 0 <= it <= 50  // A job's maximum charge is 10 cents at most, or 37 with Rex.
type Reach = Int where -1 <= it <= 28  // in tens of seconds from now. A job is first allowed 131.

type Step =
  | submit(Title)
  | cancel(Title)
  | pause(Title)
  | resume(Title)
  | set_cap(Title, Cap?)
  | set_budget(u8)
  | work(Hand)
  | heartbeat(Age)
  | checkpoint(Age, Gain)
  | crash(Age)
  | extend(Age, Reach)

type BasicStep = Step
  where it is :submit(_)
    | :cancel(_)
    | :set_budget(_)
    | :work(_)
    | :heartbeat(_)
    | :checkpoint(_, _)

data Turn { ticket: Int, hand: Hand, started: Int, heard: Int, until: Int, first_until: Int }

data Row {
  done: Int = 0,
  turn: Turn? = none,
  is_canceled: Bool = false,
  is_paused: Bool = false,
  cap: Cap? = none,
  reasons: List<Text> = [],  // one for each failure that counts
  cheap: Int = 0,
  reliable: Int = 0,
}

data Ledger {
  limit: Int = 0,
  rows: Map<Text, Row> = Map(),
  tickets: Int = 0,
  has_seen_rex: Bool = false,
}

// Each job has 60 units of work, and each worker does a unit a second.
fn Hand.price(self) -> Int {
  if self is :rex { 1_000 } else { 250 }
}

fn Hand.tier(self) -> Text {
  if self is :rex { "reliable" } else { "cheap" }
}

fn Turn.cost_until(self, time: Int) -> Int { ((time - @started) * @hand.price()).ceil_div(3_600) }

fn Row.held(self) -> Int {
  turn = @turn else return 0
  turn.cost_until(turn.until) - turn.cost_until(turn.heard)
}

fn Row.passes(self, cap: Cap?) -> Bool {
  cap is some(cents) and @cheap + @reliable + @held() > cents
}

fn Row.state(self) -> Text {
  if @is_canceled { return "canceled" }
  if @is_paused { return "paused" }
  if @done == 60 { "finished" } else { @turn?.hand.tier() else "waiting" }
}

fn Row.count_failure(edit self, reason: Str) {
  @turn = none
  @reasons.push(reason)
  if @reasons.size == 3 { @is_paused = true }
}

// What STATUS shows between `spent` and `move`.
fn Row.extras(self) -> Text {
  var extras = ""
  if @cap is some(cap) { extras.add(" cap={cap}") }
  if @reasons.last() is some(reason) { extras.add(" failures={@reasons.size} reason={reason}") }
  extras
}

fn Ledger.spent(self) -> Int { @rows.values().sum(row => row.cheap + row.reliable) }
fn Ledger.held(self) -> Int { @rows.values().sum(row => row.held()) }

fn Ledger.end_turns(edit self, is_over: fn(Turn) -> Bool) {
  for name in @rows.keys() {
    if @rows[name].turn is some(turn) and is_over(turn) { @rows[name].turn = none }
  }
}

fn Ledger.count_overruns(edit self, now: Int) {
  for name in @rows.keys() {
    if @rows[name].turn is some(turn) and now > turn.until and turn.heard >= turn.until - 60 {
      @rows[name].count_failure("overrun")
    }
  }
}

fn Ledger.holder(self, ticket: Int) -> Text? {
  @rows.keys().first_where(name => @rows[name].turn?.ticket == ticket)
}

// What a checkpoint says is done.
fn Ledger.done_after(self, age: Age, gain: Gain) -> Int {
  name = @holder(@tickets - age) else return 20
  max(@rows[name].done + 20 * gain, 0)
}

fn Ledger.request(self, step: Step, prefix: Str, now: Int) -> Text {
  match step {
    :submit(title) => "SUBMIT {title.name} 60 {if title is :film { 1_200 } else { 1_400 }} x"
    :cancel(title) => "CANCEL {title.name}"
    :pause(title) => "PAUSE {title.name}"
    :resume(title) => "RESUME {title.name}"
    :set_cap(title, some(cents)) => "CAP {title.name} {cents}"
    :set_cap(title, none) => "CAP {title.name} none"
    :set_budget(limit) => "BUDGET {limit}"
    :work(hand) => "WORK {hand.name} {hand.tier()} {hand.price()} 3600"
    :heartbeat(age) => "HEARTBEAT {prefix}{@tickets - age}"
    :crash(age) => "FAIL {prefix}{@tickets - age} crash-{@tickets}"
    :extend(age, reach) => "EXTEND {prefix}{@tickets - age} {now + 10 * reach}"
    :checkpoint(age, gain) => {
      done = @done_after(age, gain)
      "CHECKPOINT {prefix}{@tickets - age} {done} {data_at(done)}"
    }
  }
}

fn data_at(done: Int) -> Text {
  if done == 0 { "-" } else { "at-{done}" }
}

// Returns the reply that the step should get. `actual` only says what the planner chose.
fn Ledger.take_step(edit self, step: Step, now: Int, actual: Str) -> Text {
  match step {
    :submit(title) => _ = @rows.get_or_insert(title.name, Row {})
    :cancel(title) => {
      edit row = @rows.get(title.name) else return "ERR missing"
      if row.done == 60 { return "ERR finished" }
      row = Row { ..row, turn: none, is_canceled: true }
    }
    :pause(title) => {
      if @refusal(title) is some(reply) { return reply }
      edit row = @rows[title.name]
      row = Row { ..row, turn: none, is_paused: true }
    }
    :resume(title) => {
      if @refusal(title) is some(reply) { return reply }
      edit row = @rows[title.name]
      if row.is_paused { row = Row { ..row, is_paused: false, reasons: [] } }
    }
    :set_cap(title, cap) => {
      if @refusal(title) is some(reply) { return reply }
      if @rows[title.name].passes(cap) { return "ERR budget" }
      @rows[title.name].cap = cap
    }
    :set_budget(limit) => {
      if limit < @spent() + @held() { return "ERR budget" }
      @limit = limit
    }
    :work(hand) => {
      @end_turns(turn => turn.hand == hand)
      if hand is :rex { @has_seen_rex = true }
      return if actual == "OK idle" { actual } else { @assign(field(actual, "job"), hand, now) }
    }
    :heartbeat(age) => return @report(age, none, now, false)
    :checkpoint(age, gain) => return @report(age, @done_after(age, gain), now, actual == "OK stop")
    :crash(age) => {
      name = @holder(@tickets - age) else return "ERR ended"
      _ = @report(age, none, now, false)
      @rows[name].count_failure("crash-{@tickets}")
      return "OK stop"
    }
    :extend(age, reach) => {
      name = @holder(@tickets - age) else return "ERR ended"
      _ = @report(age, none, now, false)

      // The planner may cut it short, but only if another job could have a place.
      asked = now + 10 * reach
      has_rival = @has_seen_rex
        and @rows.any((other, row) => other != name and row.state() is "waiting" | "cheap")
      granted = field(actual, "until").to_int() else return "a time"
      return @extend(name, if has_rival { min(asked, granted) } else { asked })
    }
  }

  "OK"
}

// Only an unfinished job can be paused, resumed or capped.
fn Ledger.refusal(self, title: Title) -> Text? {
  row = @rows.get(title.name) else return "ERR missing"
  if row.done == 60 or row.is_canceled { "ERR finished" } else { none }
}

fn Ledger.assign(edit self, name: Text, hand: Hand, now: Int) -> Text {
  row = @rows.get(name) else return "a job that was submitted"
  expect row.done < 60 and not row.is_canceled and not row.is_paused and row.turn?.hand != :rex

  @tickets += 1
  until = now + (60 - row.done + 5) * 11 / 10 + 60
  turn = Turn { ticket: @tickets, hand, started: now, heard: now, until, first_until: until }
  @rows[name].turn = turn
  expect @spent() + @held() <= @limit and not @rows[name].passes(row.cap)

  "OK job={name} ticket=t{@tickets} done={row.done} work=60 until={until} "
    + "max_charge={turn.cost_until(until)} payload=x data={data_at(row.done)}"
}

fn Ledger.report(edit self, age: Age, done: Int?, now: Int, makes_way: Bool) -> Text {
  name = @holder(@tickets - age) else return "ERR ended"
  edit row = @rows[name]
  turn = row.turn else panic("it has the ticket")
  if done is some(saved) {
    if saved < row.done { return "ERR stale" }
    if saved > 60 { return "ERR over" }
    if saved > row.done { row.reasons = [] }
    row.done = saved
  }

  heard = max(turn.heard, now)
  edit spent = if turn.hand is :rex { row.reliable } else { row.cheap }
  spent += turn.cost_until(heard) - turn.cost_until(turn.heard)
  row.turn = if row.done == 60 or makes_way { none } else { Turn { ..turn, heard } }
  if row.done == 60 { "OK finished" } else if makes_way { "OK stop" } else { "OK continue" }
}

// Adds a second at a time, for as long as that breaks no limit.
fn Ledger.extend(edit self, name: Text, asked: Int) -> Text {
  var turn = @rows[name].turn else panic("it has the ticket")
  while turn.until < min(asked, turn.started + 2 * (turn.first_until - turn.started)) {
    @rows[name].turn = Turn { ..turn, until: turn.until + 1 }
    if @spent() + @held() > @limit or @rows[name].passes(@rows[name].cap) { break }
    turn.until += 1
  }

  @rows[name].turn = turn
  "OK until={turn.until} max_charge={turn.cost_until(turn.until)}"
}

fn Ledger.expect_shown_by(self, edit queue: Queue) {
  expect queue.ask("BUDGET")
    == "OK limit={@limit} spent={@spent()} held={@held()} left={@limit - @spent() - @held()}"

  var spending = "OK {@rows.size}"
  for name in @rows.keys().sorted() {
    row = @rows[name]
    spending.add("\njob={name} spent={row.cheap + row.reliable} cheap={row.cheap} ")
    spending.add("reliable={row.reliable} held={row.held()}")
    expect queue.ask_for("STATUS {name}", "state done data")
      == "{row.state()} {row.done} {data_at(row.done)}"
    status = queue.ask("STATUS {name}")
    expect status.contains(" spent={row.cheap + row.reliable}{row.extras()} move=")
  }

  expect queue.ask("SPENDING") == spending
}

// A ticket is what lets a worker save and charge, so a second queue with other tickets has to give
// the same replies, apart from the field that hands one out.
fn expect_agreement(steps: [(Gap, Step)]) {
  var ledger = Ledger {}, queue = Queue { now: 1_000 }, twin = Queue { now: 1_000, prefix: "u" }
  opening: List<(Gap, Step)> = [(0, :set_budget(100)), (0, :submit(:film)), (0, :work(:ann))]
  for (gap, step) in opening + steps {
    queue.now += 10 * gap
    twin.now = queue.now
    var draft = copy ledger
    draft.count_overruns(queue.now)
    draft.end_turns(turn => queue.now > min(turn.until, turn.heard + 60))

    reply = queue.ask(draft.request(step, "t", queue.now))
    expect twin.ask(draft.request(step, "u", queue.now)) == reply.replace(" ticket=t", " ticket=u")
    expect reply == draft.take_step(step, queue.now, reply)
    draft.expect_shown_by(edit queue)
    for query in ["PLAN", "RENT", "BUDGET", "SPENDING", "STATUS film", "STATUS song"] {
      expect twin.ask(query) == queue.ask(query)
    }

    // A request that's rejected saves nothing, not even a lapse.
    if reply.starts_with("OK") { ledger = draft }
  }
}

test "replies agree with a plain ledger, and give no ticket away" (steps: [(Gap, Step); 33]) {
  set_time_limit(120s)
  expect_agreement(steps)
}

// Each new kind of step makes the others rarer in that test, so these six get one of their own.
test "replies agree with the ledger when only the basic requests are sent" (
  steps: [(Gap, BasicStep); 30],
) {
  set_time_limit(120s)
  var widened = List<(Gap, Step)>()
  for (gap, step) in steps { widened.push((gap, step)) }
  expect_agreement(widened)
}

// Each round starts an assignment and may overrun it, which steps in any order seldom do.
test "replies agree with the ledger when assignments keep failing" (
  rounds: [(Gap, Gap, Step?); 8],
) {
  set_time_limit(120s)
  var steps = List<(Gap, Step)>()
  for (first_gap, second_gap, ending) in rounds {
    steps.extend([(6, :heartbeat(0)), (first_gap, :heartbeat(0))])
    steps.extend([(second_gap, ending else :crash(0)), (3, :work(:ann))])
  }

  expect_agreement(steps)
}

// Each round has an assignment to extend, with little to spare in the budget or the cap.
test "replies agree with the ledger when assignments keep being extended" (
  rounds: [(Cap, Reach, Reach, Gap, Step); 4],
) {
  set_time_limit(120s)
  var steps = List<(Gap, Step)>()
  for i, (cents, first, second, gap, ending) in rounds {
    limit: Step = if i % 2 == 0 { :set_budget(u8(cents)) } else { :set_cap(:film, cents) }
    steps.extend([(0, limit), (6, :extend(0, first)), (6, :extend(0, second))])
    steps.extend([(gap, :heartbeat(0)), (gap, ending), (0, :set_budget(100)), (0, :work(:ann))])
  }

  expect_agreement(steps)
}
