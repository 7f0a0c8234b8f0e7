// A queue that tests talk to in the protocol's own words, with no network or disk.
import ./commands
import ./protocol
import ./queries
import ./state { State }
import ./units { Time }

// With its startup, a job of 995 units takes each worker this long, at this maximum charge.
pub const c1_asks = "WORK c1 cheap 60 1800"         // 1,995 seconds and 38 cents
pub const slow_c1_asks = "WORK c1 cheap 30 900"     // 3,985 and 38
pub const fay_asks = "WORK fay cheap 60 3600"       // 1,000 and 20
pub const r1_asks = "WORK r1 reliable 300 3600"     // 1,000 and 97
pub const r2_asks = "WORK r2 reliable 300 3600"     // 1,000 and 97
pub const rex_asks = "WORK rex reliable 600 3600"   // 1,000 and 194
pub const slow_asks = "WORK slow reliable 100 900"  // 3,985 and 124

pub type Few = Int where 1 <= it <= 3

// Its clock starts at 0, and its tickets are t1, t2 and so on, unless it's given another prefix.
pub data Queue {
  state: State = State.new(),
  now: Time = 0,
  grace: Size = 0,
  tickets: Int = 0,
  prefix: Text = "t",
}

pub fn queue_after(requests: [Str]) -> Queue {
  var queue = Queue {}
  queue.send(requests)
  queue
}

// Each request has to be accepted. Only a worker's reply has more to it than "OK".
pub fn Queue.send(edit self, requests: [Str]) {
  for request in requests {
    reply = @ask(request)
    is_from_worker = request.cut(' ').0 is "WORK" | "HEARTBEAT" | "CHECKPOINT" | "FAIL" | "EXTEND"
    expect if is_from_worker { reply.starts_with("OK ") } else { reply == "OK" }
  }
}

pub fn Queue.ask(edit self, request: Str) -> Text {
  @respond(request) catch reason { "ERR {reason.name}" }
}

fn Queue.respond(edit self, request: Str) -> Text {
  match protocol.parse(request) {
    :query(query) => queries.run(copy @state, query, @now, @grace)
    :command(command) => {
      var draft = copy @state
      reply = commands.run(edit draft, command, @now, @grace, "{@prefix}{@tickets + 1}")
      @state = draft
      if reply.contains(" ticket=") { @tickets += 1 }
      reply
    }
  }
}

// Sends a request, and returns the values of some of its reply's fields.
pub fn Queue.ask_for(edit self, request: Str, keys: Str) -> Text {
  reply = @ask(request)
  keys.words().map(key => field(reply, key)).join(" ")
}

// Returns the flags of these jobs. Both are separated by spaces.
pub fn Queue.flags(edit self, jobs: Str) -> Text {
  jobs.words().map(job => @ask_for("STATUS {job}", "flag")).join(" ")
}

pub fn Queue.plan_lines(edit self) -> List<Text> { listed(@ask("PLAN")) }

// Returns the lines that follow a listing's count.
pub fn listed(reply: Str) -> List<Text> { reply.lines()[1..].map(line => Text(line)) }

// Returns the value in a reply's "key=value", or the whole reply if it has no such field.
pub fn field(reply: Str, key: Str) -> Text {
  for word in reply.words() {
    if word.strip_prefix("{key}=") is some(value) { return value }
  }

  reply
}

pub fn number(reply: Str, key: Str) -> Int {
  field(reply, key).to_int() else panic("it's a number")
}
