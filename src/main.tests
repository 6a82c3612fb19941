// Scenes of what all requests share: how they're read, how they're saved, and who signed them.
import server/scenarios { move_clock, set_disk_fault, write_bytes }
import ./lab { one_reading, prime_and_read, reach_reading, with_lab }
import ./scenes {
  accept, cut_power_and_restart, send, status, token_of, with_server, without_times,
}

with scenarios

test "a requirement survives a power failure, and can't be reworded" {
  with_server(() => {
    expect send("quinn", "requirement  req-1\tThe flow is accurate ") == "OK"
    cut_power_and_restart()
    expect send("quinn", "REQUIREMENT REQ-1 Anything goes")
      == "ERR exists that id is already in use"
    expect without_times(send("quinn", "\nREQUIREMENTS"))
      == "- REQ-1, registered by quinn at T: The flow is accurate\nOK"
  })
}

test "a write that can't be saved is refused, and isn't visible" {
  with_server(() => {
    set_disk_fault(:full)
    expect send("quinn", "REQUIREMENT REQ-1 Flow").starts_with("ERR unavailable")
    expect send("quinn", "REQUIREMENTS") == "OK"
  })
}

test "a malformed line is explained, and one that's too long ends the connection" {
  with_server(() => {
    expect send("quinn", "REQUIREMENTS now") == "ERR syntax expected the end of the line"
    expect send("quinn", "REQUIREMENT REQ-1 a\rOK")
      == "ERR syntax expected its text: 1 to 1000 bytes of plain text"

    reply = write_bytes("quinn", "{"x".repeat(3_000)}\n", 10s)
    expect reply.bytes() == "ERR syntax a line may have 2048 bytes, and a procedure 2000 lines\n"
    expect reply.is_closed()
  })
}

test "a test unit is registered once, however it's spelled" {
  with_server(() => {
    expect send("audrey", "UNIT SN-1 Pump").starts_with("ERR forbidden")
    expect send("ann", "UNIT sn-1 Pump, build 4") == "OK"
    expect send("bob", "UNIT SN-1 Another pump").starts_with("ERR exists")
    expect without_times(send("audrey", "UNITS"))
      == "- SN-1, registered by ann at T: Pump, build 4\nOK"
  })
}

// ## Faults

// This runs many times, with a crash, a power loss, a full disk or a failed sync at each step.
test "whatever fails, a confirmed failure is kept, and sending it again doesn't record it twice" {
  with_lab(procedure: prime_and_read, () => {
    reach_reading()
    reply = simulate(() => send("ann", "READ 1 2 94 mL/h"))

    accept("again", ["SIGNIN {token_of("ann")}"])
    second_reply = status("again", "READ 1 2 94 mL/h")
    if reply.contains("OK run") { expect second_reply.starts_with("ERR deviation") }
    expect send("again", "RECORD 1").count("failed: 94 mL/h") == 1
    expect status("again", "NEXT 1") == "OK run 1 explain 2.1"
  })
}

// One of each request that writes, and a query whose answer it changes.
const every_write: List<(Text, Text, Text)> = [
  ("quinn", "REQUIREMENT R1 Flow", "REQUIREMENTS"),
  ("ann", "UNIT SN-1 Pump", "UNITS"),
  ("quinn", "CALIBRATE FM-7 0.5 mL/h 2028-01-01 C-70", "INSTRUMENTS"),
  ("quinn", prime_and_read.replace("INSPECT", "INSPECT\nWITNESSED"), "PROCEDURES"),
  ("ann", "START TP-1 SN-1", "RUNS"),
  ("ann", "USE 1 METER FM-7", "RUNS"),
  ("ann", "CHECK 1 1 PASS", "RECORD 1"),
  ("bob", "DISPUTE 1 1.1 It has air", "RECORD 1"),
  ("ann", "EXPLAIN 1 1.1 I missed it", "RECORD 1"),
  ("quinn", "RETEST 1 1.1 Prime it again", "RECORD 1"),
  ("ann", "CHECK 1 1 PASS", "RECORD 1"),
  ("bob", "WITNESS 1 1.2", "RECORD 1"),
  ("ann", "READ 1 2 94 mL/h", "RECORD 1"),
  ("ann", "EXPLAIN 1 2.1 The motor stalled", "RECORD 1"),
  ("quinn", "CONTINUE 1 2.1 A real fault", "RECORD 1"),
  ("quinn", "REVOKE 1 It drifted", "INSTRUMENTS"),
  ("quinn", "RETEST 1 2.1 A new motor", "RECORD 1"),
  ("bob", "START TP-1 SN-1", "RUNS"),
  ("bob", "HANDOVER 2 ann End of shift", "RECORD 2"),
  ("ann", "ABORT 2 The bench is needed", "RUNS"),
]

test "whatever fails, a write that's confirmed is kept, and one that's refused isn't" {
  set_time_limit(300s)
  at = each(0..every_write.size)
  with_server(() => {
    for (name, request, _) in every_write[..at] { accept(name, [request]) }
    (name, request, query) = every_write[at]
    before = send("audrey", query)
    reply = simulate(() => status(name, request))

    cut_power_and_restart()
    after = send("audrey", query)
    if reply.starts_with("OK") { expect after != before }
    if reply.starts_with("ERR") and not reply.starts_with("ERR uncertain") {
      expect after == before
    }

    if after == before { accept(name, [request]) }
  })
}

// ## Who entered what

fn dated(query: Str) -> Text { without_times(send("audrey", query), keeps_dates: true) }

test "what's registered is shown with who entered it, and when" {
  with_server(() => {
    for (name, request) in [
      ("quinn", "REQUIREMENT R1 Flow"),
      ("quinn", one_reading),
      ("quinn", "CALIBRATE FM-7 0.5 mL/h 2099-06-30 Cert 12"),
      ("bob", "UNIT SN-1 Pump"),
      ("rita", one_reading.replace("95", "96")),
    ] {
      accept(name, [request])
      move_clock(24h)
    }

    cut_power_and_restart()
    expect dated("REQUIREMENTS") == "- R1, registered by quinn at 2027-03-01: Flow\nOK"
    expect dated("SHOW TP-1 1").ends_with("- END\nOK revision 1, released by quinn at 2027-03-02")
    expect dated("INSTRUMENTS")
      == "- FM-7 +/-0.5 mL/h, calibration 1 (Cert 12), due 2099-06-30, "
        + "entered by quinn at 2027-03-03: current\nOK"
    expect dated("UNITS") == "- SN-1, registered by bob at 2027-03-04: Pump\nOK"
    expect dated("SHOW TP-1").ends_with("- END\nOK revision 2, released by rita at 2027-03-05")
  })
}

// Each write has a day of its own. USE is the only one whose signature isn't saved.
test "an auditor can see who signed each kind of write, and when" {
  with_server(() => {
    for (name, request, _) in every_write {
      accept(name, [request])
      move_clock(24h)
    }

    accept("rita", [prime_and_read])
    queries = ["REQUIREMENTS", "UNITS", "INSTRUMENTS", "SHOW TP-1 1", "RECORD 1", "RECORD 2"]
    shown = queries.map(query => dated(query)).join("\n")
    var hidden = List<Text>()
    for index, (name, request, _) in every_write {
      if not shown.contains("by {name} at 2027-03-{(index + 1).zero_pad(2)}") {
        hidden.push(request.cut(' ').0)
      }
    }

    expect hidden == ["USE"]
  })
}
