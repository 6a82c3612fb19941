// These tests run the real main on a simulated network, disk and clock.
import server/scenarios { close, power_loss, set_disk_fault, start, write_bytes }

with scenarios

const settings: List<Text> = ["--listen", "127.0.0.1:8090", "--data", "data", "--people", "people"]

// Ann and Bob are engineers, Quinn and Rita are in quality, and Audrey is an auditor.
const roles: List<(Text, Int)> = [("ann", 1), ("bob", 1), ("quinn", 2), ("rita", 2), ("audrey", 0)]

fn token_of(name: Str) -> Text { "{name}-0123456789abcdef" }

// Each person has a connection under their own name, and is signed in on it.
fn with_server(scene: fn()) {
  people_file = roles.map(((name, role)) => "{name} {role} {token_of(name)}\n").join("")
  scenarios.run(main, settings: settings, files: [("people", people_file)], () => {
    sign_everyone_in()
    scene()
  })
}

fn sign_everyone_in() {
  for (name, _) in roles {
    expect send(name, "SIGNIN {token_of(name)}").starts_with("OK {name} ")
  }
}

fn cut_power_and_restart() {
  power_loss()
  start([])
  reconnect()
}

fn reconnect() {
  for (name, _) in roles { close(name) }

  sign_everyone_in()
}

// Sends a request on the named connection, which stays open. Returns the reply, which is empty if
// there wasn't one.
fn send(connection: Str, request: Str) -> Text {
  write_bytes(connection, "{request}\n", 10s).bytes().utf8_lossy().trim_end()
}

test "a requirement survives a power failure, and can't be reworded" {
  with_server(() => {
    expect send("quinn", "requirement  req-1\tThe flow is accurate ") == "OK"
    cut_power_and_restart()
    expect send("quinn", "REQUIREMENT REQ-1 Anything goes")
      == "ERR exists that id is already in use"
    expect send("quinn", "\nREQUIREMENTS") == "- REQ-1 The flow is accurate\nOK"
  })
}

test "a write that can't be saved is refused, and isn't visible" {
  with_server(() => {
    set_disk_fault(:full)
    expect send("quinn", "REQUIREMENT REQ-1 Flow").starts_with("ERR unavailable")
    expect send("quinn", "REQUIREMENTS") == "OK"
  })
}

test "a malformed line is explained, and one that's too long ends the connection" {
  with_server(() => {
    expect send("quinn", "REQUIREMENTS now") == "ERR syntax expected the end of the line"
    expect send("quinn", "REQUIREMENT REQ-1 a\rOK")
      == "ERR syntax expected its text: 1 to 1000 bytes of plain text"

    reply = write_bytes("quinn", "{"x".repeat(3_000)}\n", 10s)
    expect reply.bytes() == "ERR syntax a line may have 2048 bytes, and a procedure 2000 lines\n"
    expect reply.is_closed()
  })
}

test "nothing is run before a good token" {
  with_server(() => {
    (first_line, expected_reply) = each(
      ("REQUIREMENTS", "ERR syntax expected SIGNIN and a token\n"),
      ("SIGNIN", "ERR token nobody has that token\n"),
      ("SIGNIN quinn", "ERR token nobody has that token\n"),
    )
    reply = write_bytes("stranger", "{first_line}\nREQUIREMENT REQ-1 Flow\n", 10s)
    expect reply.bytes() == expected_reply
    expect reply.is_closed()
    expect send("audrey", "REQUIREMENTS") == "OK"
  })
}

test "only quality may add a requirement" {
  with_server(() => {
    expect send(each("ann", "audrey"), "REQUIREMENT REQ-1 Flow").starts_with("ERR forbidden")
  })
}

test "the server won't start if a person's name or role is in doubt" {
  line = each("Ann 1", "bob 3", "ann 2")
  people_file = "ann 1 {token_of("ann")}\n{line} {token_of("other")}\n"
  scenarios.run(main, autostart: false, files: [("people", people_file)], () => {
    expect scenarios.run_command(settings.join(" ")).exit_code == 2
  })
}

test "a test unit is registered once, however it's spelled" {
  with_server(() => {
    expect send("audrey", "UNIT SN-1 Pump").starts_with("ERR forbidden")
    expect send("ann", "UNIT sn-1 Pump, build 4") == "OK"
    expect send("bob", "UNIT SN-1 Another pump").starts_with("ERR exists")
    expect send("audrey", "UNITS") == "- SN-1 Pump, build 4\nOK"
  })
}

// A scene begins on 2027-03-01.
test "an instrument's latest certificate for each unit of measure is the one in force" {
  with_server(() => {
    expect send("ann", "CALIBRATE DMM-1 0.01 V 2028-01-01 C-1").starts_with("ERR forbidden")
    expect send("quinn", "CALIBRATE DMM-1 -1 V 2028-01-01 C-1").starts_with("ERR syntax")
    expect send("quinn", "CALIBRATE DMM-1 0.01 V 2028-02-30 C-1").starts_with("ERR syntax")
    expect send("quinn", "CALIBRATE DMM-1 0.01 V 2028-01-01 C-1") == "OK calibration 1"
    expect send("quinn", "CALIBRATE DMM-1 0.010 V 2028-01-01 C-1") == "OK calibration 1"
    expect send("quinn", "CALIBRATE DMM-1 2 µA 2027-03-01 C-1") == "OK calibration 2"
    expect send("quinn", "CALIBRATE DMM-1 0.02 V 2027-02-28 C-2") == "OK calibration 3"
    expect send("audrey", "INSTRUMENTS") == """
      - DMM-1 +/-0.01 V, calibration 1 (C-1), due 2028-01-01: replaced
      - DMM-1 +/-0.02 V, calibration 3 (C-2), due 2027-02-28: expired
      - DMM-1 +/-2 µA, calibration 2 (C-1), due 2027-03-01: current
      OK
      """
  })
}

const flow_test = """
  PROCEDURE TP-1 Flow accuracy
  STEP Prime the line, and see that it has no air
    INSPECT
  STEP Set 100 mL/h, and read the flow
    MEASURE METER mL/h MIN 95 MAX 105
    VERIFIES REQ-1
  END
  """

test "a procedure is released whole or not at all, and only a change makes a new revision" {
  with_server(() => {
    expect send("quinn", flow_test).starts_with("ERR no_requirement")
    expect send("quinn", "REQUIREMENT REQ-1 Flow") == "OK"
    expect send("ann", flow_test) == "ERR forbidden your role doesn't allow that"
    expect send("quinn", flow_test.replace("INSPECT", "INSPECT it"))
      == "ERR syntax line 3: expected the end of the line"
    expect send("ann", "PROCEDURES") == "OK"

    for _ in 0..2 { expect send("quinn", flow_test) == "OK revision 1" }
    expect send("quinn", flow_test.replace("95", "96")) == "OK revision 2"
    expect send("ann", "PROCEDURES").starts_with("- TP-1 rev 2, released by quinn at 2027-03-01T")
    expect send("ann", "SHOW tp-1").contains("MIN 96")
    expect send("ann", "SHOW TP-1 1") == "- {flow_test.replace("\n", "\n- ")}\nOK revision 1"
    expect send("ann", "SHOW TP-1 3").starts_with("ERR no_procedure")
  })
}

test "a procedure that never ends is cut off" {
  with_server(() => {
    reply = write_bytes("quinn", "PROCEDURE TP-1 Flow\n{"#\n".repeat(2_000)}", 10s)
    expect reply.bytes().starts_with("ERR syntax") and reply.is_closed()
  })
}
