// Scenes of handing a run over.
import server/scenarios
import ./lab {
  r1_status, reach_reading, read_flow, refused_as_engineer, refused_as_maker, with_lab,
}
import ./scenes {
  accept, answer_to, code_of, cut_power_and_restart, race, send, status, token_of, without_times,
}

with scenarios

const look_and_read = """
  PROCEDURE TP-1 Flow
  STEP Look for air
    INSPECT
    VERIFIES R1
  STEP Read the flow
    MEASURE METER mL/h MIN 95 MAX 105
    VERIFIES R1
    WITNESSED
  END
  """

// The engineer has started run 1 on SN-1, identified FM-7 and passed step 1.
fn with_run(engineer: Str = "ann", scene: fn()) {
  with_lab(procedure: look_and_read, () => {
    reach_reading(engineer)
    scene()
  })
}

fn record() -> Text { without_times(send("audrey", "RECORD 1")) }

fn handover_lines() -> List<Text> {
  record().lines().filter(line => line.starts_with("- Handed")).map(line => Text(line))
}

test "the new engineer carries on, and each attempt keeps its maker's name" {
  with_run(() => {
    reply = send("ann", "HANDOVER 1 bob End of shift")
    expect reply.ends_with("- bob: READ 1 2 <value> mL/h\nOK run 1 perform 2")
    expect reply == send("audrey", "NEXT 1")
    expect send("ann", "READ 1 2 100 mL/h")
      == "ERR not_engineer the run has been handed over, and only its present engineer can do that"
    expect status("bob", "READ 1 2 100 mL/h") == "OK run 1 witness 2.1"
    expect status("ann", "WITNESS 1 2.1") == "OK run 1 complete"
    expect r1_status() == "passed (steps 2/2, failures 0, on other units 0)"
    expect record() == """
      - TP-1 rev 1 on SN-1, started by ann at T: Flow
      - Handed to bob by ann at T: End of shift
      - Step 1: Look for air
      -   1.1 passed: inspection, by ann at T
      - Step 2: Read the flow
      -   2.1 passed: 100 mL/h, by bob at T
      -     limits 95 to 105, narrowed: 95.5 to 104.5
      -     with FM-7 +/-0.5 mL/h, calibration 1 (Cert 12), due 2099-06-30
      -     witnessed by ann at T
      OK run 1 complete
      """
  })
}

test "a handover that's refused, or is to the run's own engineer, records nothing" {
  with_run(() => {
    before = send("audrey", "RECORD 1")
    expect answer_to("audrey", "HANDOVER 1 bob Why") == "forbidden"
    expect send("bob", "HANDOVER 1 bob Why")
      == "ERR not_engineer only the engineer who started the run can do that"
    expect answer_to("ann", "HANDOVER 1 bob") == "syntax"
    expect answer_to("ann", "HANDOVER 9 bob Why") == "no_run"
    for name in ["zoe", "audrey", "Bob", "bo", "bob!", "böb", "b".repeat(1_500)] {
      expect answer_to("ann", "HANDOVER 1 {name} Why") == "no_person"
    }

    // Each of these has a later reason to be refused too.
    expect answer_to("audrey", "HANDOVER 9 Zoe Why") == "forbidden"
    expect answer_to("bob", "HANDOVER 9 Zoe Why") == "no_run"
    expect answer_to("bob", "HANDOVER 1 Zoe Why") == "not_engineer"
    expect answer_to("bob", "HANDOVER 1 ann Why") == "not_engineer"

    for name in ["ann", "quinn"] {
      expect status(name, "HANDOVER 1 ann Why") == "OK run 1 perform 2"
    }

    expect send("audrey", "RECORD 1") == before
  })
}

test "quality hands over a run that has stopped at a failure, and the new engineer explains it" {
  with_run(() => {
    accept("ann", ["READ 1 2 90 mL/h"])
    expect send("quinn", "HANDOVER 1 bob Ann is ill")
      .ends_with("- bob: EXPLAIN 1 2.1 <what happened>\nOK run 1 explain 2.1")
    expect answer_to("ann", "EXPLAIN 1 2.1 A kink") == "not_engineer"
    expect status("bob", "EXPLAIN 1 2.1 A kink") == "OK run 1 rule 2.1"
    accept("quinn", ["RETEST 1 2.1 A fault in the setup"])
    accept("bob", ["READ 1 2 100 mL/h"])
    accept("rita", ["WITNESS 1 2.2"])
    expect r1_status() == "passed-on-retest (steps 2/2, failures 1, on other units 0)"
    expect handover_lines() == ["- Handed to bob by quinn at T: Ann is ill"]
    expect record().contains("2.1 failed: 90 mL/h, by ann at T")
    expect record().contains("explained by bob at T: A kink")
  })
}

test "a handover survives a power failure, and the run can be handed back" {
  with_run(() => {
    accept("ann", ["HANDOVER 1 bob End of shift"])
    cut_power_and_restart()
    expect send("audrey", "RUNS") == "- run 1, TP-1 rev 1 on SN-1 by bob: perform 2\nOK"
    expect answer_to("ann", "HANDOVER 1 ann Mine") == "not_engineer"
    accept("bob", ["HANDOVER 1 ann Good morning"])
    expect status("ann", "READ 1 2 100 mL/h") == "OK run 1 witness 2.1"
    expect handover_lines()
      == ["- Handed to bob by ann at T: End of shift", "- Handed to ann by bob at T: Good morning"]
  })
}

test "the new engineer may abort the run, which then can't be handed over" {
  with_run(() => {
    accept("ann", ["HANDOVER 1 bob End of shift"])
    expect answer_to("ann", "ABORT 1 Why") == "not_engineer"
    expect status("bob", "ABORT 1 Why") == "OK run 1 aborted"
    for name in ["zoe", "ann", "bob"] {
      expect answer_to("quinn", "HANDOVER 1 {name} Why") == "ended"
    }

    expect answer_to("ann", "HANDOVER 1 ann Why") == "not_engineer"
  })
}

test "someone from quality may take one run for themselves" {
  with_run(() => {
    accept("ann", ["START TP-1 SN-2"])
    expect send("rita", "HANDOVER 2 rita Taking this one")
      == "- Identify the METER.\n- rita: USE 2 METER <instrument>\nOK run 2 identify METER"
    expect answer_to("ann", "USE 2 METER FM-7") == "not_engineer"
    expect status("rita", "USE 2 METER FM-7") == "OK run 2 perform 1"
    expect send("audrey", "RUNS") == """
      - run 1, TP-1 rev 1 on SN-1 by ann: perform 2
      - run 2, TP-1 rev 1 on SN-2 by rita: perform 1
      OK
      """
  })
}

test "a run is handed over at most 100 times" {
  with_run(() => {
    for _ in 0..50 {
      accept("quinn", ["HANDOVER 1 bob Nights", "HANDOVER 1 ann Days"])
    }

    expect answer_to("quinn", "HANDOVER 1 bob Nights") == "full"
    expect answer_to("quinn", "HANDOVER 1 zoe Nights") == "no_person"
    expect status("quinn", "HANDOVER 1 ann Days") == "OK run 1 perform 2"
    expect handover_lines().size == 100
  })
}

test "a handover changes no report or trace, whatever the run is waiting for" {
  with_run(() => {
    for turn, (name, request) in [
      ("bob", "READ 1 2 100 mL/h"),
      ("quinn", "DISPUTE 1 2.1 It showed 110"),
      ("bob", "EXPLAIN 1 2.1 I read the setting"),
      ("quinn", "RETEST 1 2.1 Read the meter"),
      ("bob", "READ 1 2 100 mL/h"),
    ] {
      queries = ["REPORT SN-1", "REPORT SN-2", "TRACE R1 SN-1"]
      before = queries.map(query => send("audrey", query))
      waiting_for = status("audrey", "NEXT 1")
      expect status("rita", "HANDOVER 1 {if turn % 2 == 0 { "bob" } else { "ann" }} Shift")
        == waiting_for
      expect queries.map(query => send("audrey", query)) == before
      accept(name, [request])
    }
  })
}

// ## Own work

test "handing a run over doesn't let anyone witness their own pass" {
  with_run(() => {
    accept("ann", ["READ 1 2 100 mL/h"])
    expect send("ann", "HANDOVER 1 bob End of shift").ends_with("""
      - not bob: WITNESS 1 2.1
      - not bob: DISPUTE 1 2.1 <reason>
      OK run 1 witness 2.1
      """)
    for request in ["WITNESS 1 2.1", "DISPUTE 1 2.1 Why"] {
      expect send("ann", request) == refused_as_maker
      expect answer_to("bob", request) == "own_work"
    }

    accept("bob", ["HANDOVER 1 rita End of shift"])
    expect answer_to("ann", "WITNESS 1 2.1") == "own_work"
    expect status("bob", "WITNESS 1 2.1") == "OK run 1 complete"
  })
}

test "handing a run over doesn't let anyone abort before their pass's witness has had their say" {
  with_run(engineer: "quinn", () => {
    accept("quinn", ["READ 1 2 100 mL/h", "HANDOVER 1 bob End of shift"])
    for name in ["quinn", "bob"] {
      expect answer_to(name, "ABORT 1 Starting over") == "own_work"
    }

    expect status("rita", "ABORT 1 No witness came") == "OK run 1 aborted"
  })
}

test "handing a run over doesn't let anyone rule on their own failure, even once it has ended" {
  with_run(engineer: "quinn", () => {
    accept("quinn", ["READ 1 2 90 mL/h", "HANDOVER 1 rita End of shift"])
    accept("rita", ["EXPLAIN 1 2.1 A kink"])
    for name in ["quinn", "rita"] {
      for ruling in ["RETEST", "CONTINUE"] {
        expect answer_to(name, "{ruling} 1 2.1 Fine by me") == "own_work"
      }
    }

    accept("rita", ["HANDOVER 1 bob End of shift"])
    accept("quinn", ["ABORT 1 The bench is needed"])
    expect answer_to("quinn", "RETEST 1 2.1 Fine by me") == "own_work"
    expect status("rita", "RETEST 1 2.1 A fault in the setup") == "OK run 1 aborted"
  })
}

test "an old engineer from quality may rule on the new one's failure, and witness their pass" {
  with_run(engineer: "quinn", () => {
    accept("quinn", ["HANDOVER 1 bob End of shift"])
    accept("bob", ["READ 1 2 90 mL/h", "EXPLAIN 1 2.1 A kink"])
    accept("quinn", ["RETEST 1 2.1 A fault in the setup"])
    accept("bob", ["READ 1 2 100 mL/h"])
    expect status("quinn", "WITNESS 1 2.2") == "OK run 1 complete"
  })
}

test "someone who took a run and explained its failure may rule on it once they've handed it back" {
  with_lab(() => {
    read_flow("SN-1", "50")
    accept("quinn", ["HANDOVER 1 quinn Taking it", "EXPLAIN 1 1.1 A kink"])
    expect send("quinn", "RETEST 1 1.1 Try again") == refused_as_engineer
    accept("quinn", ["HANDOVER 1 ann Yours again"])
    expect status("quinn", "RETEST 1 1.1 Try again") == "OK run 1 perform 1"
  })
}

test "a ruling is refused to the run's engineer before all else, and to the attempt's maker last" {
  with_lab(() => {
    accept("quinn", ["START TP-1 SN-1", "USE 1 METER FM-7", "READ 1 1 50 mL/h"])
    accept("quinn", ["HANDOVER 1 rita End of shift"])
    for ruling in ["RETEST", "CONTINUE"] {
      expect answer_to("quinn", "{ruling} 1 1.1 Why") == "unexplained"
      expect answer_to("quinn", "{ruling} 1 9.9 Why") == "not_awaited"
      for attempt in ["1.1", "9.9"] {
        expect send("rita", "{ruling} 1 {attempt} Why") == refused_as_engineer
      }
    }

    for name in ["quinn", "rita"] { expect answer_to(name, "WITNESS 1 1.1") == "not_awaited" }

    accept("rita", ["EXPLAIN 1 1.1 A kink"])
    for ruling in ["RETEST", "CONTINUE"] {
      expect send("quinn", "{ruling} 1 1.1 Why") == refused_as_maker
    }
  })
}

// Enters a plan for SN-2 alone. The engineer then starts run 2 on it, and identifies FM-7.
fn start_planned_run(engineer: Str) {
  accept("quinn", ["PLAN DV-1 1 0 R1", "ENROL DV-1 SN-2"])
  accept(engineer, ["START TP-1 SN-2", "USE 2 METER FM-7"])
}

fn expect_own_work(name: Str) {
  expect answer_to(name, "APPROVE DV-1 Reviewed") == "own_work"
  expect answer_to(name, "WITHDRAW DV-1 SN-2 Dropped") == "own_work"
}

test "someone who was handed a run and made an attempt can't judge its unit, though others can" {
  with_run(() => {
    start_planned_run("ann")
    accept("ann", ["HANDOVER 2 quinn Lunch"])
    accept("quinn", ["CHECK 2 1 PASS", "HANDOVER 2 rita Lunch"])
    expect_own_work("rita")
    accept("rita", ["HANDOVER 2 ann Back"])
    accept("ann", ["READ 2 2 100 mL/h"])
    accept("bob", ["WITNESS 2 2.1"])
    expect_own_work("quinn")
    accept("rita", ["APPROVE DV-1 Reviewed", "WITHDRAW DV-1 SN-2 Dropped"])
  })
}

test "a unit is the own work of whoever started its run, and of whoever ended up with it" {
  with_run(() => {
    start_planned_run("quinn")
    accept("quinn", ["HANDOVER 2 bob End of shift"])
    accept("bob", ["CHECK 2 1 PASS", "READ 2 2 100 mL/h", "HANDOVER 2 rita End of shift"])
    accept("ann", ["WITNESS 2 2.1"])
    for name in ["quinn", "rita"] { expect_own_work(name) }
  })
}

// ## Races

test "when an engineer hands a run to two people at once, only one gets it" {
  with_run(() => {
    accept("laptop", ["SIGNIN {token_of("ann")}"])
    (first, second) = race(("ann", "HANDOVER 1 bob Shift"), ("laptop", "HANDOVER 1 rita Shift"))
    answers = (code_of(first), code_of(second))
    expect answers == ("OK", "not_engineer") or answers == ("not_engineer", "OK")
    winner = if answers.0 == "OK" { "bob" } else { "rita" }
    expect handover_lines() == ["- Handed to {winner} by ann at T: Shift"]
  })
}

test "a reading that races a handover is either refused, or stays its maker's own work" {
  with_run(() => {
    (reading, handover) = race(("ann", "READ 1 2 100 mL/h"), ("quinn", "HANDOVER 1 bob Shift"))
    expect code_of(handover) == "OK" and code_of(reading)[..] is "OK" | "not_engineer"
    is_read = code_of(reading) == "OK"
    expect record().contains("2.1 passed: 100 mL/h, by ann") == is_read
    expect answer_to("bob", "READ 1 2 100 mL/h") == if is_read { "no_witness" } else { "OK" }
    expect answer_to("ann", "WITNESS 1 2.1") == if is_read { "own_work" } else { "OK" }
  })
}
