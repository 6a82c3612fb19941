// These tests run the real main on a simulated network, disk and clock.
import server/scenarios { power_loss, set_disk_fault, start, write_bytes }

with scenarios

fn with_server(scene: fn()) {
  scenarios.run(main, settings: ["--listen", "127.0.0.1:8090", "--data", "data"], scene)
}

// Sends a request on the named connection, which stays open. Returns the reply, which is empty if
// there wasn't one.
fn send(connection: Str, request: Str) -> Text {
  write_bytes(connection, "{request}\n", 10s).bytes().utf8_lossy().trim_end()
}

test "a requirement survives a power failure, and can't be reworded" {
  with_server(() => {
    expect send("a", "requirement  req-1\tThe flow is accurate ") == "OK"
    power_loss()
    start([])
    expect send("b", "REQUIREMENT REQ-1 Anything goes") == "ERR exists that id is already in use"
    expect send("b", "\nREQUIREMENTS") == "- REQ-1 The flow is accurate\nOK"
  })
}

test "a write that can't be saved is refused, and isn't visible" {
  with_server(() => {
    set_disk_fault(:full)
    expect send("a", "REQUIREMENT REQ-1 Flow").starts_with("ERR unavailable")
    expect send("a", "REQUIREMENTS") == "OK"
  })
}

test "a malformed line is explained, and one that's too long ends the connection" {
  with_server(() => {
    expect send("a", "REQUIREMENTS now") == "ERR syntax expected the end of the line"
    expect send("a", "REQUIREMENT REQ-1 a\rOK")
      == "ERR syntax expected its text: 1 to 1000 bytes of plain text"

    reply = write_bytes("a", "{"x".repeat(3_000)}\n", 10s)
    expect reply.bytes() == "ERR syntax a line may have at most 2048 bytes\n"
    expect reply.is_closed()
  })
}
