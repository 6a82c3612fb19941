// Scenes of a run, from its start to its record. runs.tests has the tests of a Run by itself.
import server/scenarios { move_clock }
import ./lab {
  add_coarse_meter, alarm_test, due_today, prime_and_read, prime_and_witness, r1_status,
  reach_reading, read_flow, with_lab,
}
import ./scenes {
  accept, answer_to, cut_power_and_restart, race, send, status, token_of, without_times,
}

with scenarios

test "an engineer is led through a procedure, and can take it up again after a power failure" {
  with_lab(procedure: prime_and_read, () => {
    expect send("ann", "START TP-1 SN-1").ends_with("""
      Z: Flow accuracy
      - Identify the METER.
      - ann: USE 1 METER <instrument>
      OK run 1 identify METER
      """)
    expect send("ann", "USE 1 meter fm-7") == """
      - Step 1 of 2: Prime the line, and see that it has no air
      - ann: CHECK 1 1 PASS|FAIL
      OK run 1 perform 1
      """
    expect send("ann", "CHECK 1 1 pass").starts_with("- 1.1 passed: inspection\n- Step 2")

    cut_power_and_restart()
    expect send("ann", "NEXT 1") == """
      - Step 2 of 2: Set 100 mL/h, and read the flow
      - Limits: 95 to 105 mL/h. With FM-7 at +/-0.5, a pass is 95.5 to 104.5.
      - ann: READ 1 2 <value> mL/h
      OK run 1 perform 2
      """
    expect send("ann", "READ 1 2 104.50 mL/h")
      == "- 2.1 passed: 104.5 mL/h\n- The run has ended.\nOK run 1 complete"
  })
}

test "a run needs a known procedure and unit, and is aborted by its engineer or by quality" {
  with_lab(procedure: prime_and_read, () => {
    expect send("ann", "START TP-9 SN-1").starts_with("ERR no_procedure")
    expect send("ann", "START TP-1 SN-9").starts_with("ERR no_unit")
    expect send("audrey", "START TP-1 SN-1").starts_with("ERR forbidden")
    expect send("ann", "NEXT 1").starts_with("ERR no_run")
    reach_reading()
    expect send("bob", "ABORT 1 Mine now").starts_with("ERR not_engineer")
    expect status(each("ann", "quinn"), "ABORT 1 The bench is needed") == "OK run 1 aborted"
    expect status("bob", "START TP-1 SN-1") == "OK run 2 identify METER"
  })
}

test "when two engineers start the same test at once, only one gets a run" {
  with_lab(procedure: prime_and_read, () => {
    (first, second) = race(("ann", "START TP-1 SN-1"), ("bob", "START TP-1 SN-1"))
    expect [first, second].sorted() == [
      "ERR in_progress the unit already has an open run of that procedure",
      "OK run 1 identify METER",
    ]
  })
}

// ## Instruments

test "an instrument that runs out during a run has to be replaced or calibrated" {
  with_lab(procedure: prime_and_read, meter: due_today, () => {
    add_coarse_meter()
    reach_reading()
    move_clock(15h)
    expect send("ann", "READ 1 2 100 mL/h").starts_with("ERR expired")
    expect send("ann", "NEXT 1").contains("FM-7 can't be used: the instrument is past its calib")
    (name, remedy) =
      each(("quinn", "CALIBRATE FM-7 2 mL/h 2028-03-01 C-71"), ("ann", "USE 1 METER FM-8"))
    accept(name, [remedy])

    // Either way the uncertainty is now 2.
    expect send("ann", "READ 1 2 104 mL/h").starts_with("- 2.1 marginal: 104 mL/h\n- DEVIATION")
  })
}

// The outlet's meter takes two readings, and the second needs the finer instrument.
const two_slot_test = """
  PROCEDURE TP-1 Flow through the pump
  STEP Read the flow at the inlet
    MEASURE INLET mL/h MIN 95 MAX 105
  STEP Read the flow at the outlet
    MEASURE OUTLET mL/h MIN 95 MAX 105
    VERIFIES R1
  STEP Set 10 mL/h, and read it again
    MEASURE OUTLET mL/h MIN 9 MAX 11
  END
  """

test "each reading is judged and recorded under the instrument in its own step's slot" {
  with_lab(procedure: two_slot_test, () => {
    add_coarse_meter()
    accept("ann", ["START TP-1 SN-1"])
    expect status("ann", "USE 1 INLET FM-8") == "OK run 1 identify OUTLET"
    expect send("ann", "READ 1 1 100 mL/h").starts_with("ERR no_instrument")
    accept("ann", ["USE 1 OUTLET FM-7"])
    expect send("ann", "READ 1 1 100 mL/h").contains("With FM-7 at +/-0.5, a pass is 95.5 to")

    // With the inlet's FM-8, this would be marginal.
    expect send("ann", "READ 1 2 104 mL/h").starts_with("- 2.1 passed")
    used = send("ann", "RECORD 1").lines().filter_map(line => line.cut_text(" with ").1)
    expect used.map(line => line.cut(' ').0) == ["FM-8", "FM-7"]
  })
}

test "an expired instrument can't borrow the calibration of the one in another slot" {
  with_lab(procedure: two_slot_test, meter: due_today, () => {
    add_coarse_meter()
    accept("ann", ["START TP-1 SN-1", "USE 1 INLET FM-8", "USE 1 OUTLET FM-7"])
    move_clock(15h)
    accept("ann", ["READ 1 1 100 mL/h"])
    expect send("ann", "READ 1 2 100 mL/h").starts_with("ERR expired")
  })
}

test "an instrument has to suit every step of its slot, and no other" {
  second_use = each("mL/h MIN 9 MAX 11", "mL/min MIN 0")
  with_lab(procedure: two_slot_test.replace("mL/h MIN 9 MAX 11", second_use), () => {
    add_coarse_meter()
    accept("ann", ["START TP-1 SN-1", "USE 1 INLET FM-8"])
    code = if second_use.starts_with("mL/h") { "too_coarse" } else { "uncalibrated" }
    expect send("ann", "USE 1 OUTLET FM-8").starts_with("ERR {code}")
    expect status("ann", "NEXT 1") == "OK run 1 identify OUTLET"
  })
}

fn send_with_crlf(name: Str, request: Str) -> Text {
  send(name, "{request.replace("\n", "\r\n")}\r")
}

test "a limit below zero is narrowed exactly, for a client whose lines end with CR LF" {
  thermometer = "CALIBRATE TH-1 0.5 C 2099-06-30 Cert 7"
  freezer_test = "PROCEDURE TP-2 Cold\nSTEP Read the probe\nMEASURE PROBE C MAX -18\nEND"
  with_lab(() => {
    expect send_with_crlf("laptop", "SIGNIN {token_of("ann")}") == "OK ann engineer"
    expect send_with_crlf("quinn", thermometer).ends_with("\nOK calibration 2")
    expect send_with_crlf("quinn", freezer_test) == "OK revision 1"
    for (run, value, outcome) in [
      (1, "-18.50", "passed: -18.5"),
      (2, "-18.499999999", "marginal: -18.499999999"),
    ] {
      expect send_with_crlf("laptop", "START TP-2 SN-{run}").ends_with("identify PROBE")
      expect send_with_crlf("laptop", "USE {run} PROBE TH-1")
        .contains("- Limits: at most -18 C. With TH-1 at +/-0.5, a pass is at most -18.5.\n")
      expect send_with_crlf("laptop", "READ {run} 1 {value} C").starts_with("- 1.1 {outcome} C\n")
    }

    expect send("quinn", thermometer) == "OK calibration 2"
  })
}

// ## Deviations

test "a failure stops the run until it's explained and quality has ruled" {
  with_lab(procedure: prime_and_read, () => {
    reach_reading()
    expect send("ann", "READ 1 2 94 mL/h") == """
      - 2.1 failed: 94 mL/h
      - DEVIATION: testing has stopped at 2.1 failed: 94 mL/h
      - ann: EXPLAIN 1 2.1 <what happened>
      OK run 1 explain 2.1
      """
    expect send("ann", "EXPLAIN 1 2.1 The tube was kinked").ends_with("""
      Z: The tube was kinked
      - quality: RETEST 1 2.1 <reason>
      - quality: CONTINUE 1 2.1 <reason>
      OK run 1 rule 2.1
      """)
    for ruling in ["RETEST", "CONTINUE"] {
      expect send("bob", "{ruling} 1 2.1 Fine by me").starts_with("ERR forbidden")
    }

    expect status("quinn", "RETEST 1 2.1 A fault in the setup") == "OK run 1 perform 2"
    expect send("ann", "READ 1 2 100 mL/h").starts_with("- 2.2 passed")
  })
}

test "when two people rule at once, the run follows the first ruling" {
  with_lab(procedure: prime_and_read, () => {
    reach_reading()
    accept("ann", ["READ 1 2 94 mL/h", "EXPLAIN 1 2.1 The tube was kinked"])
    (retest, continued) =
      race(("quinn", "RETEST 1 2.1 A fault in the setup"), ("rita", "CONTINUE 1 2.1 A real fault"))

    // A RETEST that comes second is for a later run.
    has_gone_on = continued == "OK run 1 complete"
    expect has_gone_on or continued.starts_with("ERR not_awaited")
    expect retest == if has_gone_on { "OK run 1 complete" } else { "OK run 1 perform 2" }
    record = send("audrey", "RECORD 1")
    expect record.contains("retest approved by quinn") and record.ends_with(retest)
    expect record.contains("continued by rita") == has_gone_on
  })
}

test "a new run is no way around a failure, even under a new revision" {
  with_lab(procedure: prime_and_read, () => {
    reach_reading()
    accept("ann", ["READ 1 2 94 mL/h"])
    expect send("ann", "ABORT 1 Starting over").contains("to allow another run: RETEST 1 2.1")
    accept("quinn", [prime_and_read.replace("95", "90")])
    expect send("bob", "START TP-1 SN-1").starts_with("ERR unapproved")
    expect status("quinn", "RETEST 1 2.1 The limit was wrong") == "OK run 1 aborted"
    expect send("bob", "START TP-1 SN-1").starts_with("- TP-1 rev 2 on SN-1")
  })
}

test "a deviation stops only its own run, and once that's aborted it needs no explanation" {
  with_lab(() => {
    accept("quinn", [alarm_test])
    read_flow("SN-1", "50")
    accept("ann", ["START TP-2 SN-1", "CHECK 2 1 PASS", "ABORT 1 Too slow"])
    expect answer_to("ann", "EXPLAIN 1 1.1 A kink") == "not_awaited"
    expect status("quinn", "RETEST 1 1.1 Try again") == "OK run 1 aborted"

    read_flow("SN-1", "100")
    expect r1_status() == "passed-on-retest (steps 1/1, failures 1, on other units 0)"
    expect status("audrey", "REPORT SN-1") == "OK 2 of 2 verified"
    expect not send("audrey", "RECORD 1").contains("explained")
  })
}

test "only the unit's own latest run of that procedure holds up a new one" {
  with_lab(procedure: prime_and_read, () => {
    accept("quinn", ["UNIT SN-10 Pump", prime_and_read.replace("TP-1", "TP-10")])
    accept("ann", ["START TP-1 SN-1", "ABORT 1 Not today", "START TP-1 SN-1", "USE 2 METER FM-7"])
    accept("ann", ["CHECK 2 1 FAIL", "ABORT 2 Air", "START TP-10 SN-1", "START TP-1 SN-10"])
    accept("ann", ["ABORT 3 Not today", "ABORT 4 Not today"])
    expect send("ann", "START TP-1 SN-1").starts_with("ERR unapproved")
    expect send("ann", "RUNS SN-1").count("- run") == 3
    expect without_times(status("ann", "SHOW TP-1")) == "OK revision 1, released by quinn at T"
  })
}

// ## Records

test "the record keeps a failure beside its retest, with everyone who signed" {
  with_lab(procedure: prime_and_witness, () => {
    add_coarse_meter()
    reach_reading()
    accept("ann", ["READ 1 2 100 mL/h"])
    accept("bob", ["DISPUTE 1 2.1 It showed 110"])
    accept("ann", ["EXPLAIN 1 2.1 I read the setting"])
    accept("quinn", ["RETEST 1 2.1 Read the meter"])
    accept("ann", ["USE 1 METER FM-8", "READ 1 2 101 mL/h"])
    expect send("bob", "RUNS") == "- run 1, TP-1 rev 1 on SN-1 by ann: witness 2.2\nOK"
    accept("bob", ["WITNESS 1 2.2"])

    cut_power_and_restart()
    expect without_times(send("audrey", "RECORD 1")) == """
      - TP-1 rev 1 on SN-1, started by ann at T: Flow accuracy
      - Step 1: Prime the line, and see that it has no air
      -   1.1 passed: inspection, by ann at T
      - Step 2: Set 100 mL/h, and read the flow
      -   2.1 disputed: 100 mL/h, by ann at T
      -     limits 95 to 105, narrowed: 95.5 to 104.5
      -     with FM-7 +/-0.5 mL/h, calibration 1 (Cert 12), due 2099-06-30
      -     disputed by bob at T: It showed 110
      -     explained by ann at T: I read the setting
      -     retest approved by quinn at T: Read the meter
      -   2.2 passed: 101 mL/h, by ann at T
      -     limits 95 to 105, narrowed: 97 to 103
      -     with FM-8 +/-2 mL/h, calibration 2 (C-80), due 2028-01-01
      -     witnessed by bob at T
      OK run 1 complete
      """
    expect send("audrey", "RUNS") == "OK"
    expect send("audrey", "RUNS SN-1") == "- run 1, TP-1 rev 1 on SN-1 by ann: complete\nOK"
    expect send("audrey", "RUNS SN-2") == "OK"
    expect send("audrey", "RUNS SN-3").starts_with("ERR no_unit")
  })
}

test "the record and the trace show both rulings, a missing witness and an abort" {
  procedure = prime_and_witness.replace("INSPECT", "INSPECT\nVERIFIES R1")
  with_lab(procedure: procedure, () => {
    accept("ann", ["START TP-1 SN-1", "USE 1 METER FM-7", "CHECK 1 1 FAIL", "EXPLAIN 1 1.1 Air"])
    accept("quinn", ["CONTINUE 1 1.1 It's a small bubble"])
    accept("ann", ["READ 1 2 100 mL/h"])
    accept("rita", ["ABORT 1 No witness came", "RETEST 1 1.1 Prime it again"])

    cut_power_and_restart()
    failure = """
      -   1.1 failed: inspection, by ann at T
      -     explained by ann at T: Air
      -     continued by quinn at T: It's a small bubble
      -     retest approved by rita at T: Prime it again
      """
    reading = """
      -   2.1 passed: 100 mL/h, by ann at T
      -     limits 95 to 105, narrowed: 95.5 to 104.5
      -     with FM-7 +/-0.5 mL/h, calibration 1 (Cert 12), due 2099-06-30
      -     not witnessed
      """
    expect without_times(send("audrey", "RECORD 1")) == """
      - TP-1 rev 1 on SN-1, started by ann at T: Flow accuracy
      - Step 1: Prime the line, and see that it has no air
      {failure}
      - Step 2: Set 100 mL/h, and read the flow
      {reading}
      - Aborted by rita at T: No witness came
      OK run 1 aborted
      """
    expect without_times(send("audrey", "TRACE R1 SN-1")) == """
      - R1 failed (steps 0/2, failures 1, on other units 0): Flow
      - TP-1 rev 1 step 1 needs evidence
      - TP-1 rev 1 step 2 needs evidence
      - Run 1, TP-1 rev 1 on SN-1: failure
      {failure}
      - Run 1, TP-1 rev 1 on SN-1: unwitnessed
      {reading}
      OK failed
      """
  })
}
