// These tests run the real main on a simulated network, disk and clock.
import server/scenarios { power_loss, start, write_bytes }

with scenarios

fn with_server(scenario: fn()) {
  scenarios.run(main, settings: ["--listen", "127.0.0.1:8090"], scenario)
}

// Sends a request on the named connection, which stays open. Returns the reply, which is empty if
// there wasn't one.
fn send(connection: Str, request: Str) -> Text {
  write_bytes(connection, "{request}\n", 10s).bytes().utf8_lossy().trim_end()
}

test "a submitted job survives a power failure, and submitting it again is harmless" {
  with_server(() => {
    expect send("before", "SUBMIT film 100 5000 scene-1") == "OK"

    power_loss()
    start([])
    expect send("after", "SUBMIT film 101 5000 scene-1") == "ERR exists"
    expect send("after", "SUBMIT film 100 5000 scene-1") == "OK"
    expect send("after", "STATUS other") == "ERR missing"
  })
}

test "a line that isn't a command closes the connection, and the lines after it aren't run" {
  with_server(() => {
    reply = write_bytes("stranger", "HELLO\nSUBMIT film 1 1 x\n", 1s)
    expect reply.bytes() == "ERR unknown\n"
    expect reply.is_closed()
    expect send("client", "STATUS film") == "ERR missing"
  })
}

test "a line that's too long is refused" {
  with_server(() => {
    expect send("client", "STATUS {"x".repeat(20_000)}") == "ERR long"
  })
}
