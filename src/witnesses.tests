// Scenes of a pass that's waiting for its witness.
import server/scenarios
import ./lab {
  one_failure, one_reading, prime_and_witness, r1_status, reach_reading, refused_as_engineer,
  with_lab,
}
import ./scenes { accept, race, send, status, token_of }

with scenarios

test "the engineer can't be the witness, even from another connection" {
  with_lab(procedure: prime_and_witness, () => {
    reach_reading()
    expect send("ann", "NEXT 1").contains("- Fetch a witness before you begin.")
    expect send("ann", "READ 1 2 100 mL/h") == """
      - 2.1 passed: 100 mL/h
      - A witness has to confirm 2.1 passed: 100 mL/h
      - not ann: WITNESS 1 2.1
      - not ann: DISPUTE 1 2.1 <reason>
      OK run 1 witness 2.1
      """
    accept("laptop", ["SIGNIN {token_of("ann")}"])
    expect send("laptop", "WITNESS 1 2.1") == refused_as_engineer
    expect send("audrey", "WITNESS 1 2.1").starts_with("ERR forbidden")
    expect send("bob", "WITNESS 1 2").starts_with("ERR syntax")
    expect status("bob", "WITNESS 1 2.1") == "OK run 1 complete"
  })
}

test "when two witnesses answer at once, only one is recorded" {
  with_lab(procedure: prime_and_witness, () => {
    reach_reading()
    accept("ann", ["READ 1 2 100 mL/h"])
    (confirmed, disputed) = race(("bob", "WITNESS 1 2.1"), ("rita", "DISPUTE 1 2.1 It showed 110"))
    (winner, loser) = if confirmed.starts_with("OK") {
      (confirmed, disputed)
    } else {
      (disputed, confirmed)
    }

    expect loser.starts_with("ERR not_awaited")
    expect status("ann", "NEXT 1") == winner
  })
}

const witnessed_inspection = """
  PROCEDURE TP-2 Leaks
  STEP Look for drips
    INSPECT
    VERIFIES R1
    WITNESSED
  END
  """

test "an engineer can't abort before the witness has had their say" {
  with_lab(procedure: witnessed_inspection, () => {
    accept("ann", ["START TP-2 SN-1", "CHECK 1 1 PASS"])
    expect send("ann", "ABORT 1 Starting over") == refused_as_engineer
    expect status("ann", "NEXT 1") == "OK run 1 witness 1.1"

    accept("bob", ["DISPUTE 1 1.1 It dripped"])
    expect status("ann", "ABORT 1 Starting over") == "OK run 1 aborted"
    expect r1_status() == one_failure
    expect send("ann", "START TP-2 SN-1").starts_with("ERR unapproved")
  })
}

test "only someone else from quality can abort a run that's waiting for its witness" {
  with_lab(procedure: witnessed_inspection, () => {
    accept("quinn", ["START TP-2 SN-1", "CHECK 1 1 PASS"])
    expect send("quinn", "ABORT 1 Starting over").starts_with("ERR own_work")
    expect send("bob", "ABORT 1 Starting over").starts_with("ERR not_engineer")
    expect status("rita", "ABORT 1 No witness came") == "OK run 1 aborted"
  })
}

test "an engineer may still abort a witnessed test when no pass is waiting" {
  with_lab(procedure: witnessed_inspection, () => {
    accept("ann", ["START TP-2 SN-1", "ABORT 1 Not today", "START TP-2 SN-1", "CHECK 2 1 FAIL"])
    expect status("ann", "ABORT 2 It dripped") == "OK run 2 aborted"
  })
}

test "an engineer from quality can't escape a dispute by making their own pass stop counting" {
  procedure = one_reading.replace("END", "WITNESSED\nEND")
  with_lab(procedure: procedure, () => {
    accept("quinn", ["START TP-1 SN-1", "USE 1 METER FM-7", "READ 1 1 100 mL/h"])
    accept("quinn", [
      each("REVOKE 1 It drifted", "CALIBRATE FM-7 6 mL/h 2099-06-30 Cert 12", one_reading),
    ])
    expect send("quinn", "ABORT 1 Starting over").starts_with("ERR own_work")
    expect send("quinn", "START TP-1 SN-1").starts_with("ERR in_progress")
    accept("bob", ["DISPUTE 1 1.1 It showed 110"])
    expect r1_status() == one_failure
  })
}

test "a dispute is recorded even if the engineer aborts at the same moment" {
  with_lab(procedure: witnessed_inspection, () => {
    accept("ann", ["START TP-2 SN-1", "CHECK 1 1 PASS"])
    (aborted, disputed) =
      race(("ann", "ABORT 1 Starting over"), ("bob", "DISPUTE 1 1.1 It dripped"))
    expect disputed == "OK run 1 explain 1.1"
    expect aborted == "OK run 1 aborted" or aborted.starts_with("ERR own_work")
    expect r1_status() == one_failure
  })
}
