// These tests run the real main on a simulated network, disk and clock.
import server/scenarios { move_clock, set_disk_fault, write_bytes }
import ./lab {
  due_today, needs_evidence, one_failure, one_reading, plainly_passed, prime_and_read,
  prime_and_witness, r1_status, reach_reading, read_flow, trace_labels, with_lab,
}
import ./scenes {
  accept, cut_power_and_restart, send, status, token_of, with_server, without_times,
}

with scenarios

test "a requirement survives a power failure, and can't be reworded" {
  with_server(() => {
    expect send("quinn", "requirement  req-1\tThe flow is accurate ") == "OK"
    cut_power_and_restart()
    expect send("quinn", "REQUIREMENT REQ-1 Anything goes")
      == "ERR exists that id is already in use"
    expect without_times(send("quinn", "\nREQUIREMENTS"))
      == "- REQ-1, registered by quinn at T: The flow is accurate\nOK"
  })
}

test "a write that can't be saved is refused, and isn't visible" {
  with_server(() => {
    set_disk_fault(:full)
    expect send("quinn", "REQUIREMENT REQ-1 Flow").starts_with("ERR unavailable")
    expect send("quinn", "REQUIREMENTS") == "OK"
  })
}

test "a malformed line is explained, and one that's too long ends the connection" {
  with_server(() => {
    expect send("quinn", "REQUIREMENTS now") == "ERR syntax expected the end of the line"
    expect send("quinn", "REQUIREMENT REQ-1 a\rOK")
      == "ERR syntax expected its text: 1 to 1000 bytes of plain text"

    reply = write_bytes("quinn", "{"x".repeat(3_000)}\n", 10s)
    expect reply.bytes() == "ERR syntax a line may have 2048 bytes, and a procedure 2000 lines\n"
    expect reply.is_closed()
  })
}

test "a test unit is registered once, however it's spelled" {
  with_server(() => {
    expect send("audrey", "UNIT SN-1 Pump").starts_with("ERR forbidden")
    expect send("ann", "UNIT sn-1 Pump, build 4") == "OK"
    expect send("bob", "UNIT SN-1 Another pump").starts_with("ERR exists")
    expect without_times(send("audrey", "UNITS"))
      == "- SN-1, registered by ann at T: Pump, build 4\nOK"
  })
}

// This runs many times, with a crash, a power loss, a full disk or a failed sync at each step.
test "whatever fails, a confirmed failure is kept, and sending it again doesn't record it twice" {
  with_lab(procedure: prime_and_read, () => {
    reach_reading()
    reply = simulate(() => send("ann", "READ 1 2 94 mL/h"))

    accept("again", ["SIGNIN {token_of("ann")}"])
    second_reply = status("again", "READ 1 2 94 mL/h")
    if reply.contains("OK run") { expect second_reply.starts_with("ERR deviation") }
    expect send("again", "RECORD 1").count("failed: 94 mL/h") == 1
    expect status("again", "NEXT 1") == "OK run 1 explain 2.1"
  })
}

// One of each request that writes, and a query whose answer it changes.
const every_write: List<(Text, Text, Text)> = [
  ("quinn", "REQUIREMENT R1 Flow", "REQUIREMENTS"),
  ("ann", "UNIT SN-1 Pump", "UNITS"),
  ("quinn", "CALIBRATE FM-7 0.5 mL/h 2028-01-01 C-70", "INSTRUMENTS"),
  ("quinn", prime_and_read.replace("INSPECT", "INSPECT\nWITNESSED"), "PROCEDURES"),
  ("ann", "START TP-1 SN-1", "RUNS"),
  ("ann", "USE 1 METER FM-7", "RUNS"),
  ("ann", "CHECK 1 1 PASS", "RECORD 1"),
  ("bob", "DISPUTE 1 1.1 It has air", "RECORD 1"),
  ("ann", "EXPLAIN 1 1.1 I missed it", "RECORD 1"),
  ("quinn", "RETEST 1 1.1 Prime it again", "RECORD 1"),
  ("ann", "CHECK 1 1 PASS", "RECORD 1"),
  ("bob", "WITNESS 1 1.2", "RECORD 1"),
  ("ann", "READ 1 2 94 mL/h", "RECORD 1"),
  ("ann", "EXPLAIN 1 2.1 The motor stalled", "RECORD 1"),
  ("quinn", "CONTINUE 1 2.1 A real fault", "RECORD 1"),
  ("quinn", "REVOKE 1 It drifted", "INSTRUMENTS"),
  ("quinn", "RETEST 1 2.1 A new motor", "RECORD 1"),
  ("bob", "START TP-1 SN-1", "RUNS"),
  ("bob", "HANDOVER 2 ann End of shift", "RECORD 2"),
  ("ann", "ABORT 2 The bench is needed", "RUNS"),
]

test "whatever fails, a write that's confirmed is kept, and one that's refused isn't" {
  set_time_limit(300s)
  at = each(0..every_write.size)
  with_server(() => {
    for (name, request, _) in every_write[..at] { accept(name, [request]) }
    (name, request, query) = every_write[at]
    before = send("audrey", query)
    reply = simulate(() => status(name, request))

    cut_power_and_restart()
    after = send("audrey", query)
    if reply.starts_with("OK") { expect after != before }
    if reply.starts_with("ERR") and not reply.starts_with("ERR uncertain") {
      expect after == before
    }

    if after == before { accept(name, [request]) }
  })
}

test "the report lists every requirement, and counts a pass once its run is complete" {
  with_lab(procedure: prime_and_witness, meter: due_today, () => {
    reach_reading()
    accept("ann", ["READ 1 2 100 mL/h"])
    expect r1_status() == needs_evidence
    accept("bob", ["WITNESS 1 2.1"])

    // The calibration was good when the reading was taken, and that's what matters.
    move_clock(48h)
    expect send("audrey", "REPORT SN-1") == """
      - R1 passed (steps 1/1, failures 0, on other units 0): Flow
      - R2 uncovered (steps 0/0, failures 0, on other units 0): Alarm
      OK 1 of 2 verified
      """
    expect r1_status("SN-2") == needs_evidence
    expect send("audrey", "REPORT SN-3").starts_with("ERR no_unit")
    expect send("audrey", "TRACE R3 SN-1").starts_with("ERR no_requirement")
  })
}

test "a retest never erases a failure, and nor does testing another unit" {
  with_lab(procedure: prime_and_read, () => {
    reach_reading()
    accept("ann", ["READ 1 2 95.2 mL/h", "EXPLAIN 1 2.1 Air in the line"])
    accept("quinn", ["RETEST 1 2.1 Prime it again"])
    expect r1_status() == one_failure
    accept("ann", ["READ 1 2 100 mL/h"])
    expect without_times(send("audrey", "TRACE R1 SN-1")) == """
      - R1 passed-on-retest (steps 1/1, failures 1, on other units 0): Flow
      - TP-1 rev 1 step 2 has evidence
      - Run 1, TP-1 rev 1 on SN-1: failure
      -   2.1 marginal: 95.2 mL/h, by ann at T
      -     limits 95 to 105, narrowed: 95.5 to 104.5
      -     with FM-7 +/-0.5 mL/h, calibration 1 (Cert 12), due 2099-06-30
      -     explained by ann at T: Air in the line
      -     retest approved by quinn at T: Prime it again
      - Run 1, TP-1 rev 1 on SN-1: evidence
      -   2.2 passed: 100 mL/h, by ann at T
      -     limits 95 to 105, narrowed: 95.5 to 104.5
      -     with FM-7 +/-0.5 mL/h, calibration 1 (Cert 12), due 2099-06-30
      OK passed-on-retest
      """

    accept("ann", ["START TP-1 SN-2", "USE 2 METER FM-7", "CHECK 2 1 PASS", "READ 2 2 99 mL/h"])
    expect r1_status("SN-2") == "passed (steps 1/1, failures 0, on other units 1)"
    other_trace = send("audrey", "TRACE R1 SN-2")
    expect other_trace.contains("on SN-1: failure")
      and not other_trace.contains("on SN-1: evidence")
  })
}

test "a later failure outweighs an earlier pass, even if the run goes on" {
  with_lab(procedure: prime_and_read, () => {
    reach_reading()
    accept("ann", ["READ 1 2 100 mL/h", "START TP-1 SN-1", "USE 2 METER FM-7", "CHECK 2 1 PASS"])
    accept("ann", ["READ 2 2 80 mL/h", "EXPLAIN 2 2.1 The motor stalled"])
    expect status("quinn", "CONTINUE 2 2.1 A real fault") == "OK run 2 complete"
    accept("quinn", ["RETEST 2 2.1 The motor has been replaced"])
    expect r1_status() == "failed (steps 1/1, failures 1, on other units 0)"
  })
}

test "a new revision supersedes the old one's passes, and warns a run that's under way" {
  with_lab(procedure: prime_and_read, () => {
    reach_reading()
    accept("quinn", [prime_and_read.replace("95", "96")])
    expect send("ann", "NEXT 1").starts_with("- TP-1 rev 1 has been superseded")
    accept("ann", ["READ 1 2 100 mL/h"])
    expect send("audrey", "TRACE R1 SN-1")
      .contains("- TP-1 rev 2 step 2 needs evidence\n- Run 1, TP-1 rev 1 on SN-1: superseded")
    expect r1_status() == needs_evidence
  })
}

const leak_test = "PROCEDURE TP-2 Leaks\nSTEP Look for drips\nINSPECT\nVERIFIES R1\nEND"

test "a requirement that two procedures verify needs both" {
  with_lab(procedure: prime_and_read, () => {
    accept("quinn", [leak_test])
    reach_reading()
    accept("ann", ["READ 1 2 100 mL/h"])
    expect r1_status() == "incomplete (steps 1/2, failures 0, on other units 0)"
    accept("bob", ["START TP-2 SN-1", "CHECK 2 1 PASS"])
    expect r1_status() == "passed (steps 2/2, failures 0, on other units 0)"
  })
}

test "dropping a failed step from its procedure doesn't clear the failure" {
  with_lab(procedure: prime_and_read, () => {
    accept("quinn", [leak_test])
    reach_reading()
    accept("ann", ["READ 1 2 94 mL/h", "ABORT 1 Too slow", "START TP-2 SN-1", "CHECK 2 1 PASS"])
    accept("quinn", [prime_and_read.replace("R1", "R2"), "RETEST 1 2.1 The wrong test"])

    // That pass came before the approval, so it wasn't the retest.
    expect r1_status() == "failed (steps 1/1, failures 1, on other units 0)"
    accept("ann", ["START TP-2 SN-1", "CHECK 3 1 PASS"])
    expect r1_status() == "passed-on-retest (steps 1/1, failures 1, on other units 0)"
  })
}

test "setting the clock back doesn't make an earlier pass into the retest" {
  with_lab(procedure: prime_and_read, () => {
    reach_reading()
    accept("ann", ["READ 1 2 100 mL/h"])
    cut_power_and_restart()
    move_clock(-2h)
    accept("ann", ["START TP-1 SN-1", "USE 2 METER FM-7", "CHECK 2 1 PASS", "READ 2 2 80 mL/h"])
    accept("quinn", ["ABORT 2 The motor stalled", "RETEST 2 2.1 A new motor"])
    expect r1_status() == "failed (steps 1/1, failures 1, on other units 0)"

    move_clock(-2h)
    accept("ann", ["START TP-1 SN-1", "USE 3 METER FM-7", "CHECK 3 1 PASS", "READ 3 2 100 mL/h"])
    expect r1_status() == "passed-on-retest (steps 1/1, failures 1, on other units 0)"
  })
}

// ## Setup steps

const chamber_test = """
  PROCEDURE TP-3 Flow in the heat
  STEP Read the chamber's temperature
    MEASURE T C MIN 38 MAX 42
  STEP See that it flows
    INSPECT
    VERIFIES R1
  STEP See that the chamber is off
    INSPECT
  END
  """

// Ann starts run 1 of the chamber test, and reads that temperature.
fn read_chamber(temperature: Int) {
  accept("quinn", ["CALIBRATE TH-1 0.5 C 2099-06-30 Cert 7"])
  accept("ann", ["START TP-3 SN-1", "USE 1 T TH-1", "READ 1 1 {temperature} C"])
}

test "a trace shows a failed setup that came before the evidence, and not one that came after" {
  with_lab(procedure: chamber_test, () => {
    read_chamber(22)
    accept("ann", ["EXPLAIN 1 1.1 The heater is broken"])
    accept("quinn", ["CONTINUE 1 1.1 Test it cold"])
    accept("ann", ["CHECK 1 2 PASS", "CHECK 1 3 FAIL", "EXPLAIN 1 3.1 The switch is stuck"])
    accept("quinn", ["CONTINUE 1 3.1 Unplug it"])

    expect r1_status() == plainly_passed
    expect without_times(send("audrey", "TRACE R1 SN-1")) == """
      - R1 passed (steps 1/1, failures 0, on other units 0): Flow
      - TP-3 rev 1 step 2 has evidence
      - Run 1, TP-3 rev 1 on SN-1: setup failure
      -   1.1 failed: 22 C, by ann at T
      -     limits 38 to 42, narrowed: 38.5 to 41.5
      -     with TH-1 +/-0.5 C, calibration 2 (Cert 7), due 2099-06-30
      -     explained by ann at T: The heater is broken
      -     continued by quinn at T: Test it cold
      - Run 1, TP-3 rev 1 on SN-1: evidence
      -   2.1 passed: inspection, by ann at T
      OK passed
      """
  })
}

test "a failed setup is listed once, in its own run and for its own unit" {
  with_lab(procedure: chamber_test, () => {
    read_chamber(22)
    accept("ann", ["EXPLAIN 1 1.1 It was still warming"])
    accept("quinn", ["RETEST 1 1.1 Wait for it"])
    accept("ann", ["READ 1 1 40 C"])
    expect trace_labels() == []

    accept("ann", ["CHECK 1 2 FAIL", "EXPLAIN 1 2.1 The clamp was shut"])
    accept("quinn", ["RETEST 1 2.1 Open it"])
    accept("ann", ["CHECK 1 2 PASS", "CHECK 1 3 PASS"])
    accept("ann", ["START TP-3 SN-1", "USE 2 T TH-1", "READ 2 1 22 C"])
    expect trace_labels() == ["setup failure", "failure", "evidence"]
    expect trace_labels("SN-2") == ["failure"]
  })
}

test "a trace shows a setup whose calibration is corrected or revoked, and the pass still counts" {
  with_lab(procedure: chamber_test, () => {
    read_chamber(40)
    accept("ann", ["CHECK 1 2 PASS", "CHECK 1 3 PASS"])
    expect (r1_status(), trace_labels()) == (plainly_passed, ["evidence"])

    accept("quinn", ["CALIBRATE TH-1 0.5 C 2027-02-28 Cert 7"])
    expect (r1_status(), trace_labels()) == (plainly_passed, ["setup corrected", "evidence"])
    expect send("audrey", "TRACE R1 SN-1").contains("setup corrected\n-   1.1 passed: 40 C")

    accept("quinn", ["REVOKE 2 It drifted"])
    expect (r1_status(), trace_labels()) == (plainly_passed, ["setup revoked", "evidence"])
  })
}

// ## A VERIFIES that's added later

const unlinked_reading = one_reading.replace("VERIFIES R1", "")

// At a step that verifies nothing, SN-1 fails and has a retest approved, and SN-2 passes.
fn with_unlinked_failure(scene: fn()) {
  with_lab(procedure: unlinked_reading, () => {
    accept("quinn", ["PLAN DV 1 0 R1"])
    read_flow("SN-1", "50")
    accept("ann", ["ABORT 1 Too slow"])
    accept("quinn", ["RETEST 1 1.1 Try again"])
    read_flow("SN-2", "100")
    scene()
  })
}

test "adding a forgotten VERIFIES brings the step's earlier attempts with it" {
  with_unlinked_failure(() => {
    as_written = send("audrey", "RECORD 1") + send("audrey", "SHOW TP-1 1")
    accept("quinn", [one_reading])
    expect r1_status() == one_failure
    expect r1_status("SN-2") == "incomplete (steps 0/1, failures 0, on other units 1)"
    expect trace_labels("SN-2") == ["failure", "superseded"]
    for unit in ["SN-1", "SN-2"] {
      expect send("quinn", "ENROL DV {unit}").starts_with("ERR tested")
    }

    expect send("audrey", "VERDICT DV").contains("failed 0, failed outside 1)")
    expect send("audrey", "RECORD 1") + send("audrey", "SHOW TP-1 1") == as_written

    read_flow("SN-1", "100")
    expect r1_status() == "passed-on-retest (steps 1/1, failures 1, on other units 0)"
    expect trace_labels() == ["failure", "evidence"]

    accept("quinn", [one_reading.replace("Read the flow", "Read the rate")])
    cut_power_and_restart()
    expect r1_status() == one_failure
  })
}

test "a step that's reworded, moved or in another procedure isn't recognised" {
  revised = each(
    one_reading.replace("Read the flow", "Read the rate"),
    one_reading.replace("Read the flow", "read the flow"),
    one_reading.replace("STEP", "STEP Prime the line\nINSPECT\nSTEP"),
    one_reading.replace("TP-1", "TP-10"),
  )
  with_unlinked_failure(() => {
    accept("quinn", [revised.replace("MIN 95", "MIN 94"), revised])
    expect (r1_status("SN-1"), r1_status("SN-2")) == (needs_evidence, needs_evidence)
    expect send("quinn", "ENROL DV SN-1") == "OK"
  })
}

test "a step is recognised in any later revision, whatever its limits, and counts once" {
  with_unlinked_failure(() => {
    accept("quinn", [unlinked_reading.replace("Read the flow", "Read the rate")])
    accept("quinn", [one_reading.replace("MIN 95", "MIN 40"), one_reading])
    expect r1_status() == one_failure

    // What only earlier revisions verified doesn't carry forward.
    accept("quinn", [unlinked_reading])
    read_flow("SN-2", "50")
    expect r1_status("SN-2") == "uncovered (steps 0/0, failures 0, on other units 1)"
  })
}

test "a setup step that's given a VERIFIES is traced as if it always had one" {
  with_lab(procedure: chamber_test, () => {
    read_chamber(22)
    accept("ann", ["EXPLAIN 1 1.1 The heater is broken"])
    accept("quinn", ["CONTINUE 1 1.1 Test it cold"])
    accept("ann", ["CHECK 1 2 PASS", "CHECK 1 3 PASS"])
    expect trace_labels() == ["setup failure", "evidence"]

    accept("quinn", [chamber_test.replace("MAX 42", "MAX 42\nVERIFIES R2")])
    expect trace_labels() == ["superseded"]
    expect send("audrey", "TRACE R2 SN-1").contains("- Run 1, TP-3 rev 1 on SN-1: failure\n")
  })
}

// ## Who entered what

fn dated(query: Str) -> Text { without_times(send("audrey", query), keeps_dates: true) }

test "what's registered is shown with who entered it, and when" {
  with_server(() => {
    for (name, request) in [
      ("quinn", "REQUIREMENT R1 Flow"),
      ("quinn", one_reading),
      ("quinn", "CALIBRATE FM-7 0.5 mL/h 2099-06-30 Cert 12"),
      ("bob", "UNIT SN-1 Pump"),
      ("rita", one_reading.replace("95", "96")),
    ] {
      accept(name, [request])
      move_clock(24h)
    }

    cut_power_and_restart()
    expect dated("REQUIREMENTS") == "- R1, registered by quinn at 2027-03-01: Flow\nOK"
    expect dated("SHOW TP-1 1").ends_with("- END\nOK revision 1, released by quinn at 2027-03-02")
    expect dated("INSTRUMENTS")
      == "- FM-7 +/-0.5 mL/h, calibration 1 (Cert 12), due 2099-06-30, "
        + "entered by quinn at 2027-03-03: current\nOK"
    expect dated("UNITS") == "- SN-1, registered by bob at 2027-03-04: Pump\nOK"
    expect dated("SHOW TP-1").ends_with("- END\nOK revision 2, released by rita at 2027-03-05")
  })
}

// Each write has a day of its own. USE is the only one whose signature isn't saved.
test "an auditor can see who signed each kind of write, and when" {
  with_server(() => {
    for (name, request, _) in every_write {
      accept(name, [request])
      move_clock(24h)
    }

    accept("rita", [prime_and_read])
    queries = ["REQUIREMENTS", "UNITS", "INSTRUMENTS", "SHOW TP-1 1", "RECORD 1", "RECORD 2"]
    shown = queries.map(query => dated(query)).join("\n")
    var hidden = List<Text>()
    for index, (name, request, _) in every_write {
      if not shown.contains("by {name} at 2027-03-{(index + 1).zero_pad(2)}") {
        hidden.push(request.cut(' ').0)
      }
    }

    expect hidden == ["USE"]
  })
}
