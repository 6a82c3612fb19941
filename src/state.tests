// These tests break each rule in `State.rules` on purpose, which the commands never do.
import time
import ./attempts { AttemptId }
import ./procedures { Step }

const signed = Signature { number: 1, by: "ann", at: Moment.epoch() }
const note = Note { text: "A reason", signed }

const certificate = Certificate {
  instrument: "FM-7",
  uncertainty: 0.5,
  symbol: "mL/h",
  due: time.Date { year: 2027, month: 3, day: 1 },
  reference: "C-70",
}

// Returns whether the rules allow this edit of a State that has a row in every table. Run 1 has
// failed its only step, and that has been explained.
fn is_allowed(make_edit: fn(edit State) fails Rejection) -> Bool {
  var before = State {}
  step = Step { instruction: "Look", task: :inspect, verifies: ["REQ-1"], is_witnessed: false }
  before.add_requirement("REQ-1", "No leaks", signed)
  before.add_unit("SN-1", "Pump", signed)
  before.revoke(before.calibrate(certificate, signed), note)
  _ = before.release(Document { id: "TP-1", title: "Leaks", steps: [step] }, signed)
  before.save_run(before.start_run("TP-1", "SN-1", signed), explained_run(before, "A drip"))

  var after = copy before, tx = saved_state.fake_tx("", Moment.epoch())
  make_edit(edit after)
  saved_state.run_rules(before, after, edit tx)
  tx.broken_rule is none
}

fn inspected_run(state: State, is_good: Bool) -> Run {
  var run = Run(state.procedure("TP-1"), "SN-1", signed)
  run.enter_inspection(1, is_good, signed)
  run
}

fn explained_run(state: State, text: Prose) -> Run {
  var run = inspected_run(state, false)
  run.explain(AttemptId { step: 1, round: 1 }, Note { text, signed })
  run
}

test "a failure can't be overwritten or removed" {
  expect is_allowed(state => state.save_run(1, explained_run(state, "A drip")))
  expect not is_allowed(state => state.save_run(1, inspected_run(state, true)))
  expect not is_allowed(state => state.save_run(1, Run(state.procedure("TP-1"), "SN-1", signed)))
  expect not is_allowed(state => state.runs.remove(1))
}

test "a failure's explanation can't be reworded or removed" {
  expect not is_allowed(state => state.save_run(1, explained_run(state, "Nothing")))
  expect not is_allowed(state => state.save_run(1, inspected_run(state, false)))
}

test "what was registered can't be changed or removed" {
  expect is_allowed(state => state.add_unit("SN-2", "Pump", signed))
  expect not is_allowed(state => state.requirements.put("REQ-1", Requirement {
    text: "Any",
    signed,
  }))

  expect not is_allowed(state => state.units.remove("SN-1"))
  expect not is_allowed(state => state.procedures.remove(("TP-1", 1)))
}

test "a calibration can't be changed or removed, and nor can its revocation" {
  finer = Certificate { ..certificate, uncertainty: 0.1 }
  expect is_allowed(state => state.revoke(state.calibrate(finer, signed), note))

  rewritten = Calibration { number: 1, certificate: finer, signed }
  expect not is_allowed(state => state.calibrations.put(1, rewritten))
  expect not is_allowed(state => state.calibrations.remove(1))
  expect not is_allowed(state => state.revocations.put(1, Note { text: "Another", signed }))
  expect not is_allowed(state => state.revocations.remove(1))
}
