// A queue that tests talk to in the protocol's own words, with no network or disk.
import ./commands
import ./protocol
import ./queries
import ./state { State }
import ./units { Time }

// Its clock starts at 0, and its tickets are t1, t2 and so on, unless it's given another prefix.
pub data Queue { state: State = State.new(), now: Time = 0, tickets: Int = 0, prefix: Text = "t" }

pub fn queue_after(requests: [Str]) -> Queue {
  var queue = Queue {}
  for request in requests {
    reply = queue.ask(request)
    if not reply.starts_with("OK") { panic("a test's setup was rejected") }
  }

  queue
}

pub fn Queue.ask(edit self, request: Str) -> Text {
  @respond(request) catch reason { "ERR {reason.name}" }
}

fn Queue.respond(edit self, request: Str) -> Text {
  match protocol.parse(request) {
    :query(query) => queries.run(copy @state, query, @now)
    :command(command) => {
      var draft = copy @state
      reply = commands.run(edit draft, command, @now, "{@prefix}{@tickets + 1}")
      @state = draft
      if reply.contains(" ticket=") { @tickets += 1 }
      reply
    }
  }
}

// Sends a request, and returns the values of some of its reply's fields.
pub fn Queue.ask_for(edit self, request: Str, keys: Str) -> Text {
  reply = @ask(request)
  keys.words().map(key => field(reply, key)).join(" ")
}

// Returns the value in a reply's "key=value", or the whole reply if it has no such field.
pub fn field(reply: Str, key: Str) -> Text {
  for word in reply.words() {
    if word.strip_prefix("{key}=") is some(value) { return value }
  }

  reply
}
