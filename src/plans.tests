// Scenes of sample plans.
import server/scenarios
import ./lab {
  alarm_test, certify, one_reading, read_flow, refused_as_engineer, start, trace_labels, with_lab,
}
import ./scenes {
  accept, answer_to, code_of, cut_power_and_restart, race, send, status, with_server, without_times,
}

with scenarios

// The lab also has the alarm test, SN-3 and SN-4.
fn with_alarm_test(scene: fn()) {
  with_lab(() => {
    accept("quinn", [alarm_test])
    accept("ann", ["UNIT SN-3 Pump", "UNIT SN-4 Pump"])
    scene()
  })
}

// Quinn enters DV-1 with those terms, and enrols the units.
fn plan(terms: Str, units: [Str]) {
  accept("quinn", ["PLAN DV-1 {terms}"])
  for unit in units { accept("quinn", ["ENROL DV-1 {unit}"]) }
}

fn pass_inspection(unit: Str, procedure: Str = "TP-2") {
  accept("ann", ["CHECK {start(procedure, unit)} 1 PASS"])
}

// ## Entering a plan

test "a plan is entered once, by quality, for registered requirements" {
  with_alarm_test(() => {
    for terms in [
      "2 2 R1", "501 0 R1", "2 0 R1 r1", "0 0 R1", "2 -1 R1", "2 0", "2 R1", "2 0 R1,R2",
    ] {
      expect answer_to("quinn", "PLAN DV-1 {terms}") == "syntax"
    }

    expect answer_to("quinn", "PLAN DV-1 2 0 R9") == "no_requirement"
    expect answer_to("quinn", "PLAN DV-1 2 0 R1 R9") == "no_requirement"
    expect answer_to("ann", "PLAN DV-1 2 0 R1") == "forbidden"
    expect send("quinn", "PLAN DV-1 2 0 R1") == "OK"
    expect answer_to("quinn", "PLAN DV-1 2 0 R1") == "exists"
    expect answer_to("quinn", "plan dv-1 3 1 R9") == "exists"
  })
}

test "plans are listed by id, each with its requirements in the order entered" {
  with_alarm_test(() => {
    accept("rita", ["PLAN DV-2 500 499 r1"])
    accept("quinn", ["PLAN DV-1 2 0 R2 R1"])
    cut_power_and_restart()
    expect without_times(send("audrey", "PLANS")) == """
      - DV-1, sample 2, allowing 0, planned by quinn at T: R2 R1
      - DV-2, sample 500, allowing 499, planned by rita at T: R1
      OK
      """
  })
}

test "a plan names at most 100 requirements" {
  with_server(() => {
    ids = List.filled_by(101, number => "R{number}")
    for id in ids { accept("quinn", ["REQUIREMENT {id} Flow"]) }
    expect answer_to("quinn", "PLAN DV-1 1 0 {ids.join(" ")}") == "syntax"
    expect answer_to("quinn", "PLAN DV-1 1 0 {ids[..100].join(" ")}") == "OK"
  })
}

// ## The sample

test "a unit is enrolled once, before it's tested, and while there's room" {
  with_alarm_test(() => {
    plan("2 0 R1", [])
    read_flow("SN-1", "100")
    accept("quinn", [one_reading.replace("95", "96")])
    pass_inspection("SN-2")
    _ = start("TP-1", "SN-3")
    expect answer_to("quinn", "ENROL DV-1 SN-1") == "tested"
    expect send("quinn", "ENROL DV-1 SN-2") == "OK"
    expect send("quinn", "ENROL DV-1 SN-3") == "OK"
    expect answer_to("quinn", "ENROL DV-1 SN-2") == "exists"
    expect answer_to("quinn", "ENROL DV-1 SN-4") == "sample_full"

    // Each of these has a later reason to be refused too.
    read_flow("SN-2", "100")
    expect answer_to("quinn", "ENROL DV-2 SN-9") == "no_plan"
    expect answer_to("quinn", "ENROL DV-1 SN-9") == "no_unit"
    expect answer_to("quinn", "ENROL DV-1 SN-2") == "exists"
    expect answer_to("quinn", "ENROL DV-1 SN-1") == "tested"
  })
}

test "a unit is tested by what its own attempts' steps verified, at the time or later" {
  with_alarm_test(() => {
    accept("ann", ["UNIT SN-20 Pump"])
    read_flow("SN-20", "90")
    pass_inspection("SN-2")
    accept("quinn", [one_reading.replace("R1", "R2")])
    plan("2 0 R1", ["SN-2"])
    expect answer_to("quinn", "ENROL DV-1 SN-20") == "tested"

    accept("quinn", [alarm_test.replace("R2", "R1"), "PLAN DV-2 2 0 R1"])
    expect answer_to("quinn", "ENROL DV-2 SN-2") == "tested"
  })
}

test "a withdrawal frees a place for good, and can't come from someone who ran the unit" {
  with_alarm_test(() => {
    plan("1 0 R1", ["SN-1"])
    accept("quinn", ["START TP-2 SN-1"])
    expect answer_to("quinn", "WITHDRAW DV-2 SN-1 Dropped") == "no_plan"
    expect answer_to("quinn", "WITHDRAW DV-1 {each("SN-2", "SN-9")} Dropped") == "not_enrolled"
    expect answer_to("quinn", "WITHDRAW DV-1 SN-1 Dropped") == "own_work"
    expect answer_to("rita", "WITHDRAW DV-1 SN-1") == "syntax"
    expect send("rita", "WITHDRAW DV-1 SN-1 Dropped") == "OK"

    cut_power_and_restart()
    expect answer_to("quinn", "WITHDRAW DV-1 SN-1 Dropped") == "not_enrolled"
    expect answer_to("quinn", "ENROL DV-1 SN-1") == "exists"
    expect answer_to("quinn", "ENROL DV-1 SN-2") == "OK"
  })
}

// ## Verdicts

fn verdict(id: Str = "DV-1") -> Text { without_times(send("audrey", "VERDICT {id}")) }

// Returns R1's line in a verdict, with its counts in their order.
fn flow_line(outcome: Str, passed: Str, on_retest: Int, failed: Int, outside: Int) -> Text {
  "- R1 {outcome} (passed {passed}, on retest {on_retest}, "
    + "failed {failed}, failed outside {outside}): Flow"
}

// Ann explains the run's failed reading, Quinn approves a retest, and it passes.
fn pass_retest(run: Int) {
  accept("ann", ["EXPLAIN {run} 1.1 The tube was kinked"])
  accept("quinn", ["RETEST {run} 1.1 A fault in the setup"])
  accept("ann", ["READ {run} 1 100 mL/h"])
}

test "a requirement is accepted with as many failed units as allowed, and rejected with more" {
  with_alarm_test(() => {
    plan("3 1 R1", ["SN-1", "SN-2", "SN-3"])
    read_flow("SN-1", "100")
    read_flow("SN-2", "90")
    read_flow("SN-4", "90")
    expect verdict().contains(flow_line("incomplete", "1/3", 0, 1, 1))

    read_flow("SN-3", "95.2")
    expect verdict().contains(flow_line("rejected", "1/3", 0, 2, 1))

    pass_retest(4)
    expect verdict() == """
      - DV-1, sample 3, allowing 1, planned by quinn at T: R1
      - SN-1, enrolled by quinn at T
      - SN-2, enrolled by quinn at T
      - SN-3, enrolled by quinn at T
      - R1 accepted (passed 2/3, on retest 1, failed 1, failed outside 1): Flow
      -   SN-2 failed
      -   SN-3 passed-on-retest
      OK 1 of 1 accepted, unapproved
      """
    expect send("audrey", "REPORT SN-2").starts_with("- R1 failed")
    expect answer_to("audrey", "VERDICT DV-2") == "no_plan"
  })
}

test "a withdrawn unit's pass doesn't count, but a failure that comes later does" {
  with_alarm_test(() => {
    plan("2 0 R1", ["SN-1", "SN-2"])
    for unit in ["SN-1", "SN-2"] { read_flow(unit, "100") }
    accept("rita", ["WITHDRAW DV-1 SN-1 It rattles"])
    expect verdict().contains("{flow_line("incomplete", "1/2", 0, 0, 0)}\nOK")

    read_flow("SN-1", "90")
    expect verdict().contains("{flow_line("rejected", "1/2", 0, 1, 0)}\n-   SN-1 failed\nOK")
  })
}

test "a unit outside the plan counts once, and only until its failures are answered" {
  with_alarm_test(() => {
    plan("1 0 R1 R2", [])
    read_flow("SN-4", "90")
    accept("quinn", ["ABORT 1 Too slow", "RETEST 1 1.1 A new motor"])
    read_flow("SN-4", "90")
    expect verdict().ends_with("""
      - R1 incomplete (passed 0/1, on retest 0, failed 0, failed outside 1): Flow
      - R2 incomplete (passed 0/1, on retest 0, failed 0, failed outside 0): Alarm
      OK 0 of 2 accepted, unapproved
      """)

    pass_retest(2)
    expect verdict().contains(flow_line("incomplete", "0/1", 0, 0, 0))
  })
}

// ## Approvals

fn ending(id: Str = "DV-1") -> Text { status("audrey", "VERDICT {id}") }

test "a plan is approved once every requirement is accepted" {
  with_alarm_test(() => {
    plan("2 0 R2 R1", ["SN-2", "SN-1"])
    for unit in ["SN-1", "SN-2"] { read_flow(unit, "100") }
    pass_inspection("SN-1")
    expect verdict() == """
      - DV-1, sample 2, allowing 0, planned by quinn at T: R2 R1
      - SN-2, enrolled by quinn at T
      - SN-1, enrolled by quinn at T
      - R2 incomplete (passed 1/2, on retest 0, failed 0, failed outside 0): Alarm
      -   SN-2 incomplete
      - R1 accepted (passed 2/2, on retest 0, failed 0, failed outside 0): Flow
      OK 1 of 2 accepted, unapproved
      """
    expect answer_to("quinn", "APPROVE DV-1 Reviewed") == "not_accepted"
    expect answer_to("quinn", "APPROVE DV-2 Reviewed") == "no_plan"

    pass_inspection("SN-2")
    expect send("rita", "APPROVE DV-1 Reviewed") == "OK"
    cut_power_and_restart()
    expect ending() == "OK 2 of 2 accepted, approved"
    expect without_times(send("audrey", "PLANS"))
      == "- DV-1, sample 2, allowing 0, planned by quinn at T: R2 R1\nOK"
  })
}

test "replacing a unit doesn't hide its failure, which only a retest answers" {
  with_alarm_test(() => {
    plan("2 0 R1", ["SN-1", "SN-2"])
    for unit in ["SN-1", "SN-2"] { read_flow(unit, "100") }
    accept("rita", ["APPROVE DV-1 Reviewed"])
    read_flow("SN-2", "90")
    accept("rita", ["WITHDRAW DV-1 SN-2 Dropped"])
    expect verdict() == """
      - DV-1, sample 2, allowing 0, planned by quinn at T: R1
      - SN-1, enrolled by quinn at T
      - SN-2, enrolled by quinn at T, withdrawn by rita at T: Dropped
      - R1 rejected (passed 1/2, on retest 0, failed 1, failed outside 0): Flow
      -   SN-2 failed
      - approved by rita at T: Reviewed
      OK 0 of 1 accepted, lapsed
      """
    expect answer_to("quinn", "WITHDRAW DV-1 SN-2 Dropped") == "not_enrolled"
    expect answer_to("quinn", "ENROL DV-1 SN-2") == "exists"

    accept("quinn", ["ENROL DV-1 SN-3"])
    read_flow("SN-3", "100")
    expect verdict().contains(flow_line("rejected", "2/2", 0, 1, 0))

    pass_retest(3)
    expect verdict().contains(flow_line("accepted", "2/2", 0, 0, 0))
    expect ending() == "OK 1 of 1 accepted, lapsed"
    accept("rita", ["APPROVE DV-1 Reviewed again"])
    expect verdict().ends_with("""
      Flow
      -   SN-2 passed-on-retest
      - approved by rita at T: Reviewed
      - approved by rita at T: Reviewed again
      OK 1 of 1 accepted, approved
      """)
  })
}

test "a withdrawn unit counts as failed until it has passed on retest, even after a revision" {
  with_alarm_test(() => {
    accept("quinn", [alarm_test.replace("R2", "R1")])
    plan("1 0 R1", ["SN-1"])
    read_flow("SN-1", "50")
    accept("ann", ["ABORT 1 Too slow"])
    accept("quinn", ["RETEST 1 1.1 Try again", one_reading.replace("Flow", "Flow rate")])
    pass_inspection("SN-1")
    expect verdict().contains(flow_line("incomplete", "0/1", 0, 0, 0))

    accept("quinn", ["WITHDRAW DV-1 SN-1 Dropped", "ENROL DV-1 SN-2"])
    read_flow("SN-2", "100")
    pass_inspection("SN-2")
    expect verdict().contains("{flow_line("rejected", "1/1", 0, 1, 0)}\n-   SN-1 incomplete\nOK")
    expect answer_to("quinn", "APPROVE DV-1 Reviewed") == "not_accepted"

    read_flow("SN-1", "100")
    expect verdict()
      .contains("{flow_line("accepted", "1/1", 0, 0, 0)}\n-   SN-1 passed-on-retest\nOK")
    expect send("quinn", "APPROVE DV-1 Reviewed") == "OK"

    // A new step makes it `incomplete` again.
    accept("quinn", ["PROCEDURE TP-3 Leaks\nSTEP Look\nINSPECT\nVERIFIES R1\nEND"])
    pass_inspection("SN-2", "TP-3")
    expect verdict().contains(flow_line("rejected", "1/1", 0, 1, 0))
  })
}

test "an approval stands for just the evidence that was signed for" {
  with_alarm_test(() => {
    plan("1 0 R1", ["SN-1"])
    read_flow("SN-1", "95.6")
    accept("rita", ["APPROVE DV-1 Reviewed"])
    certify("0.7")
    expect verdict().contains(flow_line("incomplete", "0/1", 0, 0, 0))
    expect ending() == "OK 0 of 1 accepted, lapsed"
    certify("0.5")
    expect ending() == "OK 1 of 1 accepted, approved"

    pass_inspection("SN-1")
    read_flow("SN-4", "90")
    expect verdict().contains(flow_line("accepted", "1/1", 0, 0, 1))
    expect ending() == "OK 1 of 1 accepted, approved"

    accept("quinn", ["REVOKE 1 It drifted"])
    expect ending() == "OK 0 of 1 accepted, lapsed"
    certify("0.5")
    expect ending() == "OK 0 of 1 accepted, lapsed"
    read_flow("SN-1", "100")
    expect ending() == "OK 1 of 1 accepted, lapsed"
    cut_power_and_restart()
    expect ending() == "OK 1 of 1 accepted, lapsed"
  })
}

test "nobody approves a plan if they started any run on a unit that was ever in it" {
  with_alarm_test(() => {
    plan("1 0 R1", ["SN-1"])
    accept("quinn", ["START TP-2 SN-1", "ABORT 1 Not today"])
    expect answer_to("quinn", "APPROVE DV-1 Reviewed") == "own_work"
    read_flow("SN-1", "100")
    expect answer_to("quinn", "APPROVE DV-1 Reviewed") == "own_work"
    expect answer_to("quinn", "WITHDRAW DV-1 SN-1 Dropped") == "own_work"

    accept("rita", ["WITHDRAW DV-1 SN-1 Dropped"])
    expect verdict().contains("{flow_line("incomplete", "0/1", 0, 0, 0)}\nOK")
    accept("quinn", ["ENROL DV-1 SN-2"])
    read_flow("SN-2", "100")
    expect answer_to("quinn", "APPROVE DV-1 Reviewed") == "own_work"
    expect answer_to("rita", "APPROVE DV-1 Reviewed") == "OK"
  })
}

test "a change of procedures lapses just the plans whose requirements it touches" {
  with_alarm_test(() => {
    plan("1 0 R1", ["SN-1"])
    accept("quinn", ["PLAN DV-2 1 0 R2", "ENROL DV-2 SN-1"])
    read_flow("SN-1", "100")
    pass_inspection("SN-1")
    accept("rita", ["APPROVE DV-1 Reviewed", "APPROVE DV-2 Reviewed"])
    approved = "OK 1 of 1 accepted, approved"
    expect (ending(), ending("DV-2")) == (approved, approved)

    accept("quinn", ["PROCEDURE TP-3 Leaks\nSTEP Look\nINSPECT\nVERIFIES R1\nEND"])
    expect (ending(), ending("DV-2")) == ("OK 0 of 1 accepted, lapsed", approved)
    pass_inspection("SN-1", "TP-3")
    expect (ending(), ending("DV-2")) == ("OK 1 of 1 accepted, lapsed", approved)

    accept("quinn", [alarm_test.replace("VERIFIES R2\n", "")])
    expect verdict("DV-2").contains("""
      - R2 incomplete (passed 0/1, on retest 0, failed 0, failed outside 0): Alarm
      -   SN-1 uncovered
      """)
  })
}

test "another attempt lapses an approval, even a pass or a failure that's allowed" {
  with_alarm_test(() => {
    plan("2 1 R1", ["SN-3", "SN-1"])
    accept("quinn", ["WITHDRAW DV-1 SN-3 Dropped", "ENROL DV-1 SN-2"])
    for unit in ["SN-1", "SN-2"] { read_flow(unit, "100") }
    accept("rita", ["APPROVE DV-1 Reviewed"])
    read_flow("SN-3", "100")
    expect ending() == "OK 1 of 1 accepted, approved"

    (unit, value) = each(("SN-1", "100"), ("SN-1", "90"), ("SN-3", "90"))
    read_flow(unit, value)
    expect ending() == "OK 1 of 1 accepted, lapsed"
  })
}

test "a unit stays enrolled when an added VERIFIES brings in its failure, which lapses an approval" {
  with_alarm_test(() => {
    read_flow("SN-1", "50")
    plan("2 1 R2", ["SN-1", "SN-2"])
    accept("quinn", ["WITHDRAW DV-1 SN-1 Dropped", "ENROL DV-1 SN-3"])
    for unit in ["SN-2", "SN-3"] { pass_inspection(unit) }
    accept("rita", ["APPROVE DV-1 Reviewed"])

    // The second revision takes the step away again, so that only the failure is new.
    accept("quinn", [one_reading.replace("R1", "R1 R2"), one_reading])
    expect verdict().ends_with("""
      - R2 accepted (passed 2/2, on retest 0, failed 1, failed outside 0): Alarm
      -   SN-1 failed
      - approved by rita at T: Reviewed
      OK 1 of 1 accepted, lapsed
      """)
  })
}

test "an earlier approval doesn't stand again when its evidence comes back" {
  with_alarm_test(() => {
    plan("1 0 R1", ["SN-1"])
    for value in ["100", "95.6"] {
      read_flow("SN-1", value)
      accept("rita", ["APPROVE DV-1 Reviewed"])
    }

    certify("0.7")
    expect ending() == "OK 1 of 1 accepted, lapsed"
  })
}

test "an approval is of the result as it is then, and outlasts its signer's becoming a tester" {
  with_lab(() => {
    plan("2 1 R1", ["SN-1", "SN-2"])
    for unit in ["SN-1", "SN-2"] { read_flow(unit, "100") }
    read_flow("SN-2", "50")
    expect send("quinn", "APPROVE DV-1 Both passed") == "OK"
    accept("quinn", ["START TP-1 SN-1"])
    expect verdict().contains(flow_line("accepted", "1/2", 0, 1, 0))
    expect ending() == "OK 1 of 1 accepted, approved"
    expect send("quinn", "APPROVE DV-1 Again") == refused_as_engineer
    expect send("rita", "APPROVE DV-1 Again") == "OK"
  })
}

test "revoking a setup step's calibration shows in the trace, and not in the verdict" {
  setup = "STEP Read the flow\nMEASURE METER mL/h MIN 95 MAX 105\n"
  with_lab(() => {
    accept("quinn", [alarm_test.replace("STEP", "{setup}STEP")])
    plan("1 0 R2", ["SN-1"])
    accept("ann", ["START TP-2 SN-1", "USE 1 METER FM-7", "READ 1 1 100 mL/h", "CHECK 1 2 PASS"])
    accept("quinn", ["APPROVE DV-1 Reviewed"])
    before = send("audrey", "VERDICT DV-1")

    accept("quinn", ["REVOKE 1 Drifted"])
    expect send("audrey", "VERDICT DV-1") == before
    expect ending() == "OK 1 of 1 accepted, approved"
    expect trace_labels(requirement: "R2") == ["setup revoked", "evidence"]
  })
}

// ## Faults and races

test "whatever fails, a write to a plan that's confirmed is kept, and one that's refused isn't" {
  set_time_limit(120s)
  (request, sign) = each(
    ("PLAN DV-3 1 0 R2", "DV-3, sample 1"),
    ("ENROL DV-2 SN-2", "SN-2, enrolled by rita"),
    ("WITHDRAW DV-1 SN-1 Dropped", "withdrawn by rita"),
    ("APPROVE DV-1 Reviewed", "Reviewed\nOK 1 of 1 accepted, approved"),
  )
  with_alarm_test(() => {
    plan("1 0 R1", ["SN-1"])
    accept("quinn", ["PLAN DV-2 1 0 R1"])
    read_flow("SN-1", "100")
    answer = simulate(() => answer_to("rita", request))

    cut_power_and_restart()
    is_kept = (send("audrey", "PLANS") + verdict() + verdict("DV-2")).contains(sign)
    if answer[..] is not "" | "uncertain" { expect is_kept == (answer == "OK") }
    if not is_kept { accept("rita", [request]) }
  })
}

test "when two units are enrolled at once, only one gets the last place" {
  with_alarm_test(() => {
    plan("1 0 R1", [])
    (first, second) = race(("quinn", "ENROL DV-1 SN-1"), ("rita", "ENROL DV-1 SN-2"))
    answers = (code_of(first), code_of(second))
    expect answers == ("OK", "sample_full") or answers == ("sample_full", "OK")
    expect verdict().count("enrolled by") == 1
  })
}

test "an approval that races a failure never stands" {
  with_alarm_test(() => {
    plan("1 0 R2", ["SN-1"])
    pass_inspection("SN-1")
    _ = start("TP-2", "SN-1")
    (approval, failure) = race(("rita", "APPROVE DV-1 Reviewed"), ("ann", "CHECK 2 1 FAIL"))
    expect code_of(failure) == "OK" and code_of(approval)[..] is "OK" | "not_accepted"
    expect ending()
      == "OK 0 of 1 accepted, {if approval == "OK" { "lapsed" } else { "unapproved" }}"
  })
}
