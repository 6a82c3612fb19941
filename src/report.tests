// Scenes of what REPORT and TRACE say.
import server/scenarios { move_clock }
import ./lab {
  due_today, needs_evidence, one_failure, one_reading, plainly_passed, prime_and_read,
  prime_and_witness, r1_status, reach_reading, read_flow, trace_labels, with_lab,
}
import ./scenes { accept, cut_power_and_restart, send, status, without_times }

with scenarios

test "the report lists every requirement, and counts a pass once its run is complete" {
  with_lab(procedure: prime_and_witness, meter: due_today, () => {
    reach_reading()
    accept("ann", ["READ 1 2 100 mL/h"])
    expect r1_status() == needs_evidence
    accept("bob", ["WITNESS 1 2.1"])

    // The calibration was good when the reading was taken, and that's what matters.
    move_clock(48h)
    expect send("audrey", "REPORT SN-1") == """
      - R1 passed (steps 1/1, failures 0, on other units 0): Flow
      - R2 uncovered (steps 0/0, failures 0, on other units 0): Alarm
      OK 1 of 2 verified
      """
    expect r1_status("SN-2") == needs_evidence
    expect send("audrey", "REPORT SN-3").starts_with("ERR no_unit")
    expect send("audrey", "TRACE R3 SN-1").starts_with("ERR no_requirement")
  })
}

test "a retest never erases a failure, and nor does testing another unit" {
  with_lab(procedure: prime_and_read, () => {
    reach_reading()
    accept("ann", ["READ 1 2 95.2 mL/h", "EXPLAIN 1 2.1 Air in the line"])
    accept("quinn", ["RETEST 1 2.1 Prime it again"])
    expect r1_status() == one_failure
    accept("ann", ["READ 1 2 100 mL/h"])
    expect without_times(send("audrey", "TRACE R1 SN-1")) == """
      - R1 passed-on-retest (steps 1/1, failures 1, on other units 0): Flow
      - TP-1 rev 1 step 2 has evidence
      - Run 1, TP-1 rev 1 on SN-1: failure
      -   2.1 marginal: 95.2 mL/h, by ann at T
      -     limits 95 to 105, narrowed: 95.5 to 104.5
      -     with FM-7 +/-0.5 mL/h, calibration 1 (Cert 12), due 2099-06-30
      -     explained by ann at T: Air in the line
      -     retest approved by quinn at T: Prime it again
      - Run 1, TP-1 rev 1 on SN-1: evidence
      -   2.2 passed: 100 mL/h, by ann at T
      -     limits 95 to 105, narrowed: 95.5 to 104.5
      -     with FM-7 +/-0.5 mL/h, calibration 1 (Cert 12), due 2099-06-30
      OK passed-on-retest
      """

    accept("ann", ["START TP-1 SN-2", "USE 2 METER FM-7", "CHECK 2 1 PASS", "READ 2 2 99 mL/h"])
    expect r1_status("SN-2") == "passed (steps 1/1, failures 0, on other units 1)"
    other_trace = send("audrey", "TRACE R1 SN-2")
    expect other_trace.contains("on SN-1: failure")
      and not other_trace.contains("on SN-1: evidence")
  })
}

test "a later failure outweighs an earlier pass, even if the run goes on" {
  with_lab(procedure: prime_and_read, () => {
    reach_reading()
    accept("ann", ["READ 1 2 100 mL/h", "START TP-1 SN-1", "USE 2 METER FM-7", "CHECK 2 1 PASS"])
    accept("ann", ["READ 2 2 80 mL/h", "EXPLAIN 2 2.1 The motor stalled"])
    expect status("quinn", "CONTINUE 2 2.1 A real fault") == "OK run 2 complete"
    accept("quinn", ["RETEST 2 2.1 The motor has been replaced"])
    expect r1_status() == "failed (steps 1/1, failures 1, on other units 0)"
  })
}

test "setting the clock back doesn't make an earlier pass into the retest" {
  with_lab(procedure: prime_and_read, () => {
    reach_reading()
    accept("ann", ["READ 1 2 100 mL/h"])
    cut_power_and_restart()
    move_clock(-2h)
    accept("ann", ["START TP-1 SN-1", "USE 2 METER FM-7", "CHECK 2 1 PASS", "READ 2 2 80 mL/h"])
    accept("quinn", ["ABORT 2 The motor stalled", "RETEST 2 2.1 A new motor"])
    expect r1_status() == "failed (steps 1/1, failures 1, on other units 0)"

    move_clock(-2h)
    accept("ann", ["START TP-1 SN-1", "USE 3 METER FM-7", "CHECK 3 1 PASS", "READ 3 2 100 mL/h"])
    expect r1_status() == "passed-on-retest (steps 1/1, failures 1, on other units 0)"
  })
}

test "a new revision supersedes the old one's passes, and warns a run that's under way" {
  with_lab(procedure: prime_and_read, () => {
    reach_reading()
    accept("quinn", [prime_and_read.replace("95", "96")])
    expect send("ann", "NEXT 1").starts_with("- TP-1 rev 1 has been superseded")
    accept("ann", ["READ 1 2 100 mL/h"])
    expect send("audrey", "TRACE R1 SN-1")
      .contains("- TP-1 rev 2 step 2 needs evidence\n- Run 1, TP-1 rev 1 on SN-1: superseded")
    expect r1_status() == needs_evidence
  })
}

const leak_test = "PROCEDURE TP-2 Leaks\nSTEP Look for drips\nINSPECT\nVERIFIES R1\nEND"

test "a requirement that two procedures verify needs both" {
  with_lab(procedure: prime_and_read, () => {
    accept("quinn", [leak_test])
    reach_reading()
    accept("ann", ["READ 1 2 100 mL/h"])
    expect r1_status() == "incomplete (steps 1/2, failures 0, on other units 0)"
    accept("bob", ["START TP-2 SN-1", "CHECK 2 1 PASS"])
    expect r1_status() == "passed (steps 2/2, failures 0, on other units 0)"
  })
}

test "dropping a failed step from its procedure doesn't clear the failure" {
  with_lab(procedure: prime_and_read, () => {
    accept("quinn", [leak_test])
    reach_reading()
    accept("ann", ["READ 1 2 94 mL/h", "ABORT 1 Too slow", "START TP-2 SN-1", "CHECK 2 1 PASS"])
    accept("quinn", [prime_and_read.replace("R1", "R2"), "RETEST 1 2.1 The wrong test"])

    // That pass came before the approval, so it wasn't the retest.
    expect r1_status() == "failed (steps 1/1, failures 1, on other units 0)"
    accept("ann", ["START TP-2 SN-1", "CHECK 3 1 PASS"])
    expect r1_status() == "passed-on-retest (steps 1/1, failures 1, on other units 0)"
  })
}

// ## Setup steps

const chamber_test = """
  PROCEDURE TP-3 Flow in the heat
  STEP Read the chamber's temperature
    MEASURE T C MIN 38 MAX 42
  STEP See that it flows
    INSPECT
    VERIFIES R1
  STEP See that the chamber is off
    INSPECT
  END
  """

// Ann starts run 1 of the chamber test, and reads that temperature.
fn read_chamber(temperature: Int) {
  accept("quinn", ["CALIBRATE TH-1 0.5 C 2099-06-30 Cert 7"])
  accept("ann", ["START TP-3 SN-1", "USE 1 T TH-1", "READ 1 1 {temperature} C"])
}

test "a trace shows a failed setup that came before the evidence, and not one that came after" {
  with_lab(procedure: chamber_test, () => {
    read_chamber(22)
    accept("ann", ["EXPLAIN 1 1.1 The heater is broken"])
    accept("quinn", ["CONTINUE 1 1.1 Test it cold"])
    accept("ann", ["CHECK 1 2 PASS", "CHECK 1 3 FAIL", "EXPLAIN 1 3.1 The switch is stuck"])
    accept("quinn", ["CONTINUE 1 3.1 Unplug it"])

    expect r1_status() == plainly_passed
    expect without_times(send("audrey", "TRACE R1 SN-1")) == """
      - R1 passed (steps 1/1, failures 0, on other units 0): Flow
      - TP-3 rev 1 step 2 has evidence
      - Run 1, TP-3 rev 1 on SN-1: setup failure
      -   1.1 failed: 22 C, by ann at T
      -     limits 38 to 42, narrowed: 38.5 to 41.5
      -     with TH-1 +/-0.5 C, calibration 2 (Cert 7), due 2099-06-30
      -     explained by ann at T: The heater is broken
      -     continued by quinn at T: Test it cold
      - Run 1, TP-3 rev 1 on SN-1: evidence
      -   2.1 passed: inspection, by ann at T
      OK passed
      """
  })
}

test "a failed setup is listed once, in its own run and for its own unit" {
  with_lab(procedure: chamber_test, () => {
    read_chamber(22)
    accept("ann", ["EXPLAIN 1 1.1 It was still warming"])
    accept("quinn", ["RETEST 1 1.1 Wait for it"])
    accept("ann", ["READ 1 1 40 C"])
    expect trace_labels() == []

    accept("ann", ["CHECK 1 2 FAIL", "EXPLAIN 1 2.1 The clamp was shut"])
    accept("quinn", ["RETEST 1 2.1 Open it"])
    accept("ann", ["CHECK 1 2 PASS", "CHECK 1 3 PASS"])
    accept("ann", ["START TP-3 SN-1", "USE 2 T TH-1", "READ 2 1 22 C"])
    expect trace_labels() == ["setup failure", "failure", "evidence"]
    expect trace_labels("SN-2") == ["failure"]
  })
}

test "a trace shows a setup whose calibration is corrected or revoked, and the pass still counts" {
  with_lab(procedure: chamber_test, () => {
    read_chamber(40)
    accept("ann", ["CHECK 1 2 PASS", "CHECK 1 3 PASS"])
    expect (r1_status(), trace_labels()) == (plainly_passed, ["evidence"])

    accept("quinn", ["CALIBRATE TH-1 0.5 C 2027-02-28 Cert 7"])
    expect (r1_status(), trace_labels()) == (plainly_passed, ["setup corrected", "evidence"])
    expect send("audrey", "TRACE R1 SN-1").contains("setup corrected\n-   1.1 passed: 40 C")

    accept("quinn", ["REVOKE 2 It drifted"])
    expect (r1_status(), trace_labels()) == (plainly_passed, ["setup revoked", "evidence"])
  })
}

// ## A VERIFIES that's added later

const unlinked_reading = one_reading.replace("VERIFIES R1", "")

// At a step that verifies nothing, SN-1 fails and has a retest approved, and SN-2 passes.
fn with_unlinked_failure(scene: fn()) {
  with_lab(procedure: unlinked_reading, () => {
    accept("quinn", ["PLAN DV 1 0 R1"])
    read_flow("SN-1", "50")
    accept("ann", ["ABORT 1 Too slow"])
    accept("quinn", ["RETEST 1 1.1 Try again"])
    read_flow("SN-2", "100")
    scene()
  })
}

test "adding a forgotten VERIFIES brings the step's earlier attempts with it" {
  with_unlinked_failure(() => {
    as_written = send("audrey", "RECORD 1") + send("audrey", "SHOW TP-1 1")
    accept("quinn", [one_reading])
    expect r1_status() == one_failure
    expect r1_status("SN-2") == "incomplete (steps 0/1, failures 0, on other units 1)"
    expect trace_labels("SN-2") == ["failure", "superseded"]
    for unit in ["SN-1", "SN-2"] {
      expect send("quinn", "ENROL DV {unit}").starts_with("ERR tested")
    }

    expect send("audrey", "VERDICT DV").contains("failed 0, failed outside 1)")
    expect send("audrey", "RECORD 1") + send("audrey", "SHOW TP-1 1") == as_written

    read_flow("SN-1", "100")
    expect r1_status() == "passed-on-retest (steps 1/1, failures 1, on other units 0)"
    expect trace_labels() == ["failure", "evidence"]

    accept("quinn", [one_reading.replace("Read the flow", "Read the rate")])
    cut_power_and_restart()
    expect r1_status() == one_failure
  })
}

test "a step that's reworded, moved or in another procedure isn't recognised" {
  revised = each(
    one_reading.replace("Read the flow", "Read the rate"),
    one_reading.replace("Read the flow", "read the flow"),
    one_reading.replace("STEP", "STEP Prime the line\nINSPECT\nSTEP"),
    one_reading.replace("TP-1", "TP-10"),
  )
  with_unlinked_failure(() => {
    accept("quinn", [revised.replace("MIN 95", "MIN 94"), revised])
    expect (r1_status("SN-1"), r1_status("SN-2")) == (needs_evidence, needs_evidence)
    expect send("quinn", "ENROL DV SN-1") == "OK"
  })
}

test "a step is recognised in any later revision, whatever its limits, and counts once" {
  with_unlinked_failure(() => {
    accept("quinn", [unlinked_reading.replace("Read the flow", "Read the rate")])
    accept("quinn", [one_reading.replace("MIN 95", "MIN 40"), one_reading])
    expect r1_status() == one_failure

    // What only earlier revisions verified doesn't carry forward.
    accept("quinn", [unlinked_reading])
    read_flow("SN-2", "50")
    expect r1_status("SN-2") == "uncovered (steps 0/0, failures 0, on other units 1)"
  })
}

test "a setup step that's given a VERIFIES is traced as if it always had one" {
  with_lab(procedure: chamber_test, () => {
    read_chamber(22)
    accept("ann", ["EXPLAIN 1 1.1 The heater is broken"])
    accept("quinn", ["CONTINUE 1 1.1 Test it cold"])
    accept("ann", ["CHECK 1 2 PASS", "CHECK 1 3 PASS"])
    expect trace_labels() == ["setup failure", "evidence"]

    accept("quinn", [chamber_test.replace("MAX 42", "MAX 42\nVERIFIES R2")])
    expect trace_labels() == ["superseded"]
    expect send("audrey", "TRACE R2 SN-1").contains("- Run 1, TP-3 rev 1 on SN-1: failure\n")
  })
}
