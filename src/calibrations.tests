// Scenes of entering, correcting and revoking certificates.
import server/scenarios { move_clock }
import ./lab {
  certify, fm_7, needs_evidence, one_failure, plainly_passed, prime_and_read, r1_status,
  reach_reading, read_flow, trace_labels, with_lab,
}
import ./scenes {
  accept, answer_to, cut_power_and_restart, race, send, status, with_server, without_times,
}

with scenarios

// Returns how INSTRUMENTS lists each calibration.
fn conditions() -> List<Text> {
  without_times(send("audrey", "INSTRUMENTS"))
    .lines()
    .filter_map(line => line.cut_text(" at T: ").1)
    .map(condition => Text(condition.cut(' ').0))
}

test "an instrument's latest certificate for each unit of measure is the one in force" {
  new = "- New certificate, corrects nothing\n"
  with_server(() => {
    expect send("ann", "CALIBRATE DMM-1 0.01 V 2028-01-01 C-1").starts_with("ERR forbidden")
    expect send("quinn", "CALIBRATE DMM-1 -1 V 2028-01-01 C-1").starts_with("ERR syntax")
    expect send("quinn", "CALIBRATE DMM-1 0.01 V 2028-02-30 C-1").starts_with("ERR syntax")
    expect send("quinn", "CALIBRATE DMM-1 0.01 V 2028-01-01 C-1") == "{new}OK calibration 1"
    expect send("quinn", "CALIBRATE DMM-1 0.010 V 2028-01-01 C-1") == "OK calibration 1"
    expect send("quinn", "CALIBRATE DMM-1 2 µA 2027-03-01 C-1") == "{new}OK calibration 2"
    expect send("quinn", "CALIBRATE DMM-1 0.02 V 2027-02-28 C-2") == "{new}OK calibration 3"
    expect without_times(send("audrey", "INSTRUMENTS")) == """
      - DMM-1 +/-0.01 V, calibration 1 (C-1), due 2028-01-01, entered by quinn at T: replaced
      - DMM-1 +/-0.02 V, calibration 3 (C-2), due 2027-02-28, entered by quinn at T: expired
      - DMM-1 +/-2 µA, calibration 2 (C-1), due 2027-03-01, entered by quinn at T: current
      OK
      """
  })
}

// ## Corrected certificates

test "a pass doesn't count while a correction shows that it was read late" {
  with_lab(() => {
    read_flow("SN-1", "100")
    certify("0.5", due: "2027-03-01")
    expect r1_status() == plainly_passed

    certify("0.5", due: "2027-02-28")
    expect r1_status() == needs_evidence
    reading = """
      -   1.1 passed: 100 mL/h, by ann at T
      -     limits 95 to 105, narrowed: 95.5 to 104.5
      -     with FM-7 +/-0.5 mL/h, calibration 1 (Cert 12), due 2099-06-30
      """
    correction = "-     calibration corrected by quinn at T: "
      + "FM-7 +/-0.5 mL/h, calibration 3 (Cert 12), due 2027-02-28"
    expect without_times(send("audrey", "RECORD 1"))
      .ends_with("{reading}\n{correction}\nOK run 1 complete")
    expect without_times(send("audrey", "TRACE R1 SN-1"))
      .ends_with("- Run 1, TP-1 rev 1 on SN-1: corrected\n{reading}\n{correction}\nOK incomplete")

    cut_power_and_restart()
    expect r1_status() == needs_evidence

    certify("0.5")
    expect r1_status() == plainly_passed
    expect without_times(send("audrey", "RECORD 1")).ends_with("{reading}\nOK run 1 complete")

    accept("quinn", ["REVOKE {each(1, 3)} It drifted"])
    expect r1_status() == needs_evidence
    expect trace_labels() == ["revoked"]
  })
}

test "a corrected uncertainty takes away just the passes that could be outside the limits" {
  with_lab(meter: fm_7("0.05"), () => {
    read_flow("SN-1", "95.2")
    read_flow("SN-2", "95.5")
    certify("0.6", certificate: "Cert 2040")
    expect (r1_status("SN-1"), r1_status("SN-2")) == (plainly_passed, plainly_passed)

    certify("0.5")
    expect (r1_status("SN-1"), r1_status("SN-2")) == (needs_evidence, plainly_passed)
    expect status("ann", "START TP-1 SN-1") == "OK run 3 identify METER"
  })
}

// Returns the calibration that each `calibration corrected by` line of the run's record names.
fn corrections_in(run: Int) -> List<Text> {
  send("audrey", "RECORD {run}")
    .lines()
    .filter(line => line.contains("calibration corrected by"))
    .map(line => Text(line.cut_text(", calibration ").1?.cut(' ').0 else ""))
}

test "renewing a certificate under the same text doesn't make a late reading count again" {
  with_lab(() => {
    read_flow("SN-1", "100")
    certify("0.5", due: "2027-02-28")
    certify("0.5", due: "2098-01-07")
    expect r1_status() == needs_evidence

    cut_power_and_restart()
    expect (r1_status(), trace_labels(), corrections_in(1))
      == (needs_evidence, ["corrected"], ["2"])
    read_flow("SN-2", "100")
    expect send("audrey", "RECORD 2").contains("with FM-7 +/-0.5 mL/h, calibration 3")
    expect r1_status("SN-2") == plainly_passed

    certify("0.5")
    expect (r1_status("SN-1"), r1_status("SN-2")) == (plainly_passed, plainly_passed)
    expect corrections_in(1) == []
  })
}

test "a pass has to hold under every entry since its own figures were last entered" {
  with_lab(() => {
    read_flow("SN-1", "95.6")
    read_flow("SN-2", "100")
    certify("6")
    certify("0.6")
    expect (r1_status("SN-1"), r1_status("SN-2")) == (needs_evidence, needs_evidence)

    certify("0.5")
    expect (r1_status("SN-1"), r1_status("SN-2")) == (plainly_passed, plainly_passed)

    certify("0.7")
    certify("0.6")
    expect (r1_status("SN-1"), r1_status("SN-2")) == (needs_evidence, plainly_passed)
    expect corrections_in(1) == ["5"]

    certify("0.8")
    certify("0.1")
    expect corrections_in(1) == ["7"]
  })
}

test "a correction doesn't restore a revoked pass, and both are shown" {
  with_lab(() => {
    read_flow("SN-1", "100")
    accept("rita", ["REVOKE 1 It drifted"])
    certify("0.1")
    expect r1_status() == needs_evidence

    certify("6")
    expect trace_labels() == ["revoked"]
    expect without_times(send("audrey", "RECORD 1")).contains("""
      -     calibration revoked by rita at T: It drifted
      -     calibration corrected by quinn at T: FM-7 +/-6 mL/h, calibration 3
      """)
  })
}

test "only an entry with exactly the same instrument, unit of measure and text is a correction" {
  with_lab(() => {
    read_flow("SN-1", "100")
    accept("quinn", [
      "CALIBRATE FM-70 6 mL/h 2020-01-01 Cert 12",
      "CALIBRATE FM-7 6 ml/h 2020-01-01 Cert 12",
    ])
    for certificate in ["cert 12", "Cert  12", "Cert 1", "Cert 120"] {
      certify("6", "2020-01-01", certificate)
    }

    expect r1_status() == plainly_passed
    accept("quinn", ["calibrate fm-7 6 mL/h 2099-06-30 Cert 12"])
    expect r1_status() == needs_evidence
  })
}

test "an entry's reply says what it corrects, and what stays in force instead of it" {
  with_lab(() => {
    read_flow("SN-1", "100")
    late = "CALIBRATE FM-7 0.5 mL/h 2027-02-28 Cert 12"
    expect send("quinn", "{late}\u{a0}") == "- New certificate, corrects nothing\nOK calibration 2"
    expect r1_status() == plainly_passed
    expect send("quinn", late)
      == "- Corrects calibration 1\n- Calibration 2 stays in force\nOK calibration 3"
    expect r1_status() == needs_evidence

    certify("0.5", certificate: "Cert 40")
    wider = "CALIBRATE FM-7 0.6 mL/h 2099-06-30 Cert 40"
    expect send("quinn", wider) == "- Corrects calibration 4\nOK calibration 5"
    expect send("quinn", wider) == "OK calibration 5"

    // The previous entry is named even if it only corrected, or has been revoked.
    accept("quinn", ["REVOKE 1 Wrong"])
    expect send("quinn", late)
      == "- Corrects calibration 3\n- Calibration 5 stays in force\nOK calibration 6"
  })
}

test "a reading that races its certificate's correction never counts" {
  with_lab(() => {
    accept("ann", ["START TP-1 SN-1", "USE 1 METER FM-7"])
    (reading, correction) =
      race(("ann", "READ 1 1 100 mL/h"), ("quinn", fm_7("0.5", due: "2027-02-28")))
    expect correction == "OK calibration 2"
    expect reading == "OK run 1 complete" or reading.starts_with("ERR expired")
    expect r1_status() == needs_evidence
  })
}

test "a correction leaves a failure as it was, but can take away its retest" {
  with_lab(() => {
    read_flow("SN-1", "95.2")
    accept("ann", ["EXPLAIN 1 1.1 The tube was kinked"])
    accept("quinn", ["RETEST 1 1.1 A fault in the setup"])
    accept("ann", ["READ 1 1 95.6 mL/h"])
    expect r1_status() == "passed-on-retest (steps 1/1, failures 1, on other units 0)"

    certify("0.1")
    expect r1_status() == "passed-on-retest (steps 1/1, failures 1, on other units 0)"
    certify("0.7")
    expect r1_status() == one_failure
    expect trace_labels() == ["failure", "corrected"]
    expect send("audrey", "RECORD 1").count("calibration corrected") == 1
  })
}

test "correcting an older certificate doesn't put it back in force, unless none is" {
  with_lab(() => {
    accept("ann", ["UNIT SN-3 Pump"])
    read_flow("SN-1", "95.5")
    certify("0.9", certificate: "Cert 2040")
    certify("0.6")
    expect conditions() == ["replaced", "current", "replaced"]
    expect r1_status() == needs_evidence

    cut_power_and_restart()
    read_flow("SN-2", "95.7")
    record = send("audrey", "RECORD 2")
    expect record.contains("1.1 marginal") and record.contains("calibration 2 (Cert 2040)")

    accept("quinn", ["REVOKE 2 It drifted"])
    accept("ann", ["START TP-1 SN-3"])
    expect send("ann", "USE 3 METER FM-7").starts_with("ERR uncalibrated")
    expect send("quinn", "CALIBRATE FM-7 0.6 mL/h 2099-06-30 Cert 12")
      == "- Corrects calibration 3\nOK calibration 4"
    expect conditions() == ["replaced", "revoked", "replaced", "current"]
    accept("ann", ["USE 3 METER FM-7"])
  })
}

test "certificates keep the order of their first entries" {
  with_lab(() => {
    certify("0.9", "2020-01-01", "Cert 2040")
    certify("0.6")
    accept("quinn", ["REVOKE 3 A typo"])
    expect conditions() == ["revoked", "expired", "revoked"]

    accept("quinn", ["REVOKE 2 The wrong date"])
    certify("0.5")
    certify("0.4")
    expect conditions()[3..] == ["replaced", "current"]
    certify("0.9", certificate: "Cert 2040")
    for _ in 0..2 { certify("0.4") }
    expect conditions()[4..] == ["replaced", "current", "replaced", "replaced"]
  })
}

// ## Revoked certificates

test "revoking a calibration takes away its passes, even if the certificate is entered again" {
  with_lab(procedure: prime_and_read, () => {
    reach_reading()
    accept("ann", ["READ 1 2 100 mL/h", "START TP-1 SN-1", "USE 2 METER FM-7", "CHECK 2 1 PASS"])
    expect send("ann", "REVOKE 1 It drifted").starts_with("ERR forbidden")
    expect send("quinn", "REVOKE 1 It drifted") == "OK"
    expect send("quinn", each("REVOKE 1 Again", "REVOKE 2 Typo")).starts_with("ERR no_calibration")
    expect without_times(send("ann", "INSTRUMENTS"))
      .contains("due 2099-06-30, entered by quinn at T: revoked by quinn")
    expect send("ann", "RECORD 1").contains("calibration revoked by quinn")
    expect send("ann", "NEXT 2").contains("FM-7 can't be used")
    expect send("ann", "READ 2 2 100 mL/h").starts_with("ERR uncalibrated")

    expect send("quinn", fm_7("0.5")) == "- Corrects calibration 1\nOK calibration 2"
    expect r1_status() == needs_evidence
    accept("ann", ["READ 2 2 100 mL/h"])
    expect r1_status() == plainly_passed
  })
}

test "revoking a calibration doesn't take away a failure, or bring back an older certificate" {
  with_lab(procedure: prime_and_read, () => {
    accept("quinn", ["CALIBRATE FM-7 0.4 mL/h 2028-03-01 C-71"])
    reach_reading()
    accept("ann", ["READ 1 2 94 mL/h"])
    accept("quinn", ["REVOKE 2 It drifted"])
    expect r1_status() == one_failure
    expect send("ann", "USE 1 METER FM-7").starts_with("ERR uncalibrated")
  })
}

test "a reading that races its calibration's revocation never counts" {
  with_lab(procedure: prime_and_read, () => {
    reach_reading()
    (reading, revocation) = race(("ann", "READ 1 2 100 mL/h"), ("quinn", "REVOKE 1 It drifted"))
    expect revocation == "OK"
    expect reading == "OK run 1 complete" or reading.starts_with("ERR uncalibrated")
    expect r1_status() == needs_evidence
  })
}

test "a revocation reaches every entry of its certificate so far, whichever it names" {
  (named, other) = each((2, 1), (1, 2))
  with_lab(() => {
    read_flow("SN-1", "100")
    certify("0.6")
    read_flow("SN-2", "100")
    accept("quinn", ["REVOKE {named} Out of tolerance"])

    cut_power_and_restart()
    for unit in ["SN-1", "SN-2"] {
      expect (r1_status(unit), trace_labels(unit)) == (needs_evidence, ["revoked"])
      expect without_times(send("audrey", "TRACE R1 {unit}"))
        .contains("calibration revoked by quinn at T: Out of tolerance\n")
    }

    expect conditions() == ["revoked", "revoked"]
    expect send("quinn", "REVOKE {other} Again").starts_with("ERR no_calibration")
    accept("ann", ["START TP-1 SN-1"])
    expect send("ann", "USE 3 METER FM-7").starts_with("ERR uncalibrated")

    certify("0.5")
    expect conditions() == ["revoked", "revoked", "current"]
    expect (r1_status("SN-1"), r1_status("SN-2")) == (needs_evidence, needs_evidence)
    accept("ann", ["USE 3 METER FM-7", "READ 3 1 100 mL/h"])
    expect r1_status() == plainly_passed
  })
}

test "revoking an older certificate leaves the one in force alone" {
  with_lab(() => {
    read_flow("SN-1", "100")
    certify("0.5", certificate: "Cert 40")
    read_flow("SN-2", "100")
    certify("0.5", due: "2027-02-28")
    certify("0.5")
    accept("quinn", ["REVOKE 4 Wrong"])
    expect (r1_status(), trace_labels()) == (needs_evidence, ["revoked"])
    expect r1_status("SN-2") == plainly_passed
    expect conditions() == ["revoked", "current", "revoked", "revoked"]
  })
}

test "a revocation reaches only its own unit of measure" {
  with_lab(() => {
    expect send("quinn", "CALIBRATE FM-7 0.5 mL 2099-06-30 Cert 12")
      == "- New certificate, corrects nothing\nOK calibration 2"
    read_flow("SN-1", "100")
    accept("quinn", ["REVOKE 2 Drifted"])
    read_flow("SN-2", "100")
    expect (r1_status("SN-1"), r1_status("SN-2")) == (plainly_passed, plainly_passed)

    // Calibration 2 is listed first, since mL comes before mL/h.
    expect conditions() == ["revoked", "current"]
  })
}

test "a certificate that was entered by mistake stays in force until it's revoked" {
  with_lab(() => {
    expect status("quinn", fm_7("0.01", "2098-06-30", "Cert 11")) == "OK calibration 2"
    expect send("quinn", fm_7("0.5"))
      == "- Corrects calibration 1\n- Calibration 2 stays in force\nOK calibration 3"
    read_flow("SN-1", "95.1")
    expect r1_status() == plainly_passed

    accept("quinn", ["REVOKE 2 Last year's"])
    expect r1_status() == needs_evidence
    accept("ann", ["START TP-1 SN-1"])
    expect answer_to("ann", "USE 2 METER FM-7") == "uncalibrated"

    expect send("quinn", fm_7("0.5")) == "- Corrects calibration 3\nOK calibration 4"
    accept("ann", ["USE 2 METER FM-7"])
    expect send("ann", "READ 2 1 95.1 mL/h").starts_with("- 1.1 marginal: 95.1 mL/h\n")
  })
}

test "each entry shows the first revocation that reached it, even if the clock was set back" {
  with_lab(() => {
    for reason in ["Drifted", "Dropped"] {
      certify("0.6")
      move_clock(-1h)
      accept("quinn", ["REVOKE {conditions().size} {reason}"])
      certify("0.5")
    }

    endings = send("audrey", "INSTRUMENTS").lines().filter_map(line => line.cut_last(' ').1)
    expect endings == ["Drifted", "Drifted", "Dropped", "Dropped", "current"]
  })
}
