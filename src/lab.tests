// The lab that scenes begin in, and what people often do there. A scene's first day is 2027-03-01.
import ./scenes { accept, send, status, with_server }

pub const one_reading = """
  PROCEDURE TP-1 Flow
  STEP Read the flow
    MEASURE METER mL/h MIN 95 MAX 105
    VERIFIES R1
  END
  """

pub const prime_and_read = """
  PROCEDURE TP-1 Flow accuracy
  STEP Prime the line, and see that it has no air
    INSPECT
  STEP Set 100 mL/h, and read the flow
    MEASURE METER mL/h MIN 95 MAX 105
    VERIFIES R1
  END
  """

pub const prime_and_witness = prime_and_read.replace("END", "  WITNESSED\nEND")

pub const alarm_test = "PROCEDURE TP-2 Alarm\nSTEP Listen\nINSPECT\nVERIFIES R2\nEND"

// Returns the request that enters a certificate of the flow meter, FM-7.
pub fn fm_7(uncertainty: Str, due: Str = "2099-06-30", certificate: Str = "Cert 12") -> Text {
  "CALIBRATE FM-7 {uncertainty} mL/h {due} {certificate}"
}

pub const due_today = fm_7("0.5", due: "2027-03-01")

// The lab has R1 and R2, SN-1 and SN-2, one procedure, and FM-7 under calibration 1.
pub fn with_lab(procedure: Str = one_reading, meter: Str = fm_7("0.5"), scene: fn()) {
  with_server(() => {
    accept("quinn", ["REQUIREMENT R1 Flow", "REQUIREMENT R2 Alarm"])
    accept("quinn", ["UNIT SN-1 Pump", "UNIT SN-2 Pump", procedure, meter])
    scene()
  })
}

pub fn certify(uncertainty: Str, due: Str = "2099-06-30", certificate: Str = "Cert 12") {
  accept("quinn", [fm_7(uncertainty, due, certificate)])
}

pub fn add_coarse_meter() { accept("quinn", ["CALIBRATE FM-8 2 mL/h 2028-01-01 C-80"]) }

// Ann starts a run, and this returns its number.
pub fn start(procedure: Str, unit: Str) -> Text {
  status("ann", "START {procedure} {unit}").trim_prefix("OK run ").cut(' ').0
}

// Ann starts a run of `one_reading`, and reads that value with FM-7.
pub fn read_flow(unit: Str, value: Str) {
  run = start("TP-1", unit)
  accept("ann", ["USE {run} METER FM-7", "READ {run} 1 {value} mL/h"])
}

// Starts run 1 of a TP-1 that has an inspection and then a reading, and takes it as far as that.
pub fn reach_reading(engineer: Str = "ann") {
  accept(engineer, ["START TP-1 SN-1", "USE 1 METER FM-7", "CHECK 1 1 PASS"])
}

// Returns R1's line in the unit's report, between its id and its text.
pub fn r1_status(unit: Str = "SN-1") -> Text {
  line = send("audrey", "REPORT {unit}").cut('\n').0
  expect line.starts_with("- R1 ") and line.ends_with(": Flow")
  line.trim_prefix("- R1 ").trim_suffix(": Flow")
}

pub const plainly_passed = "passed (steps 1/1, failures 0, on other units 0)"
pub const needs_evidence = "incomplete (steps 0/1, failures 0, on other units 0)"
pub const one_failure = "failed (steps 0/1, failures 1, on other units 0)"

// Returns the label of each attempt in the requirement's trace.
pub fn trace_labels(unit: Str = "SN-1", requirement: Str = "R1") -> List<Text> {
  send("audrey", "TRACE {requirement} {unit}")
    .lines()
    .filter(line => line.starts_with("- Run "))
    .map(line => Text(line.cut_text(": ").1 else ""))
}

pub const refused_as_engineer =
  "ERR own_work that has to come from someone other than the run's engineer"

pub const refused_as_maker =
  "ERR own_work that has to come from someone other than the person who made the attempt"
