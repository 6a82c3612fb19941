// These tests break each rule in `State.rules` on purpose, which the commands never do.
import ./attempts { AttemptId }
import ./hindsight { Hindsight }
import ./limits { Limits }
import ./procedures { Measurement, Task }

const signed = Signature { number: 1, by: "ann", at: Moment.epoch() }
const note = Note { text: "A reason", signed }

const certificate = Certificate {
  instrument: "FM-7",
  uncertainty: 0.5,
  symbol: "mL/h",
  due: time.Date { year: 2027, month: 3, day: 1 },
  reference: "C-70",
}

// Ann has just started run 1, of a procedure whose only step has that task.
fn state_with_run(task: Task = :inspect) -> State {
  var state = State {}
  step = Step { instruction: "Test it", task, verifies: ["REQ-1"], is_witnessed: false }
  state.add_requirement("REQ-1", "It works", signed)
  state.add_unit("SN-1", "Pump", signed)
  _ = state.release(Document { id: "TP-1", title: "A test", steps: [step] }, signed)
  _ = state.start_run("TP-1", "SN-1", signed)
  state
}

// Returns whether the rules allow this edit of a State that has a row in every table but `plans`.
// Run 1 has failed its only step, and that has been explained.
fn is_allowed(make_edit: fn(edit State) fails Rejection) -> Bool {
  var before = state_with_run()
  _ = before.calibrate(certificate, signed)
  before.revoke(1, note)
  before.save_run(1, explained_run(before, "A drip"))
  allows(before, make_edit)
}

fn allows(before: State, make_edit: fn(edit State) fails Rejection) -> Bool {
  var after = copy before, tx = saved_state.fake_tx("", Moment.epoch())
  make_edit(edit after)
  saved_state.run_rules(before, after, edit tx)
  tx.broken_rule is none
}

fn inspected_run(state: State, is_good: Bool) -> Run {
  var run = Run(state.procedure("TP-1"), "SN-1", signed)
  run.enter_inspection(1, is_good, signed)
  run
}

fn explained_run(state: State, text: Prose) -> Run {
  var run = inspected_run(state, false)
  run.explain(AttemptId { step: 1, round: 1 }, Note { text, signed })
  run
}

fn handed_to(take run: Run, name: Name) -> Run {
  run.hand_over(name, note)
  run
}

test "a failure can't be overwritten or removed" {
  expect is_allowed(state => state.save_run(1, explained_run(state, "A drip")))
  expect not is_allowed(state => state.save_run(1, inspected_run(state, true)))
  expect not is_allowed(state => state.save_run(1, Run(state.procedure("TP-1"), "SN-1", signed)))
  expect not is_allowed(state => state.runs.remove(1))
}

test "a failure's explanation can't be reworded or removed" {
  expect not is_allowed(state => state.save_run(1, explained_run(state, "Nothing")))
  expect not is_allowed(state => state.save_run(1, inspected_run(state, false)))
}

test "a handover can't be changed or removed" {
  var before = state_with_run()
  started = before.run(1)
  before.save_run(1, handed_to(started, "bob"))

  expect allows(before, state => state.save_run(1, handed_to(state.run(1), "ann")))
  expect not allows(before, state => state.save_run(1, handed_to(started, "rita")))
  expect not allows(before, state => state.save_run(1, started))
}

test "what was registered can't be changed or removed" {
  expect is_allowed(state => state.add_unit("SN-2", "Pump", signed))
  expect not is_allowed(state => state.requirements.put("REQ-1", Requirement {
    text: "Any",
    signed,
  }))

  expect not is_allowed(state => state.units.remove("SN-1"))
  expect not is_allowed(state => state.procedures.remove(("TP-1", 1)))
}

test "a calibration can't be changed or removed, and nor can its revocation" {
  finer = Certificate { ..certificate, uncertainty: 0.1 }
  expect is_allowed(state => {
    _ = state.calibrate(finer, signed)
    state.revoke(2, note)
  })

  rewritten = Calibration { number: 1, certificate: finer, signed }
  expect not is_allowed(state => state.calibrations.put(1, rewritten))
  expect not is_allowed(state => state.calibrations.remove(1))
  expect not is_allowed(state => state.revocations.put(1, Note { text: "Another", signed }))
  expect not is_allowed(state => state.revocations.remove(1))
}

// Returns whether the rules let a run with FM-7 in its slot record a reading under that
// calibration. Calibration 1 is FM-7's old one, 2 is its current one, and 3 is FM-8's.
fn allows_reading(calibration: Int, at: Moment = Moment.epoch(), is_revoked: Bool = false) -> Bool {
  flow = Measurement { slot: "METER", symbol: "mL/h", limits: Limits { low: 95, high: 105 } }
  var before = state_with_run(:measure(flow))
  _ = before.calibrate(certificate, signed)
  _ = before.calibrate(Certificate { ..certificate, reference: "C-71" }, signed)
  _ = before.calibrate(Certificate { ..certificate, instrument: "FM-8" }, signed)
  if is_revoked { before.revoke(calibration, note) }

  var run = before.run(1)
  used = before.calibrations.get(calibration)
  run.use_instrument("METER", "FM-7", signed, _ => used)
  run.enter_reading(1, 100, "mL/h", Signature { ..signed, at }, _ => used)
  allows(before, state => state.save_run(1, run))
}

test "a reading can't be backdated, or saved under any calibration but the one in force" {
  expect allows_reading(2)
  expect not allows_reading(2, at: Moment.epoch() - 1ms)
  expect not allows_reading(2, is_revoked: true)
  expect not allows_reading(each(1, 3))
}

test "a correction that an earlier build put in force stays in force" {
  var state = State {}
  newer = Certificate { ..certificate, reference: "C-71" }
  _ = state.calibrate(certificate, signed)
  _ = state.calibrate(newer, signed)
  state.calibrations.insert(3, Calibration { number: 3, certificate, signed })
  expect state.current_calibration("FM-7", "mL/h")?.number == 3

  _ = state.calibrate(newer, signed)
  expect state.current_calibration("FM-7", "mL/h")?.number == 4
}

test "an earlier build's revocations reach the whole certificate, and each entry keeps its own" {
  var state = State {}
  for number in [1, 2, 3, 4, 6, 8] {
    due = time.Date { year: 2027, month: 3, day: number }
    _ = state.calibrate(Certificate { ..certificate, due }, Signature { ..signed, number })
  }

  // Such a build let entry 2 be revoked after entry 3 had been.
  state.revocations.insert(3, Note { text: "First", signed: Signature { ..signed, number: 5 } })
  state.revocations.insert(2, Note { text: "Second", signed: Signature { ..signed, number: 7 } })
  var hindsight = Hindsight(state)
  reasons = state.calibrations.all().map(row => hindsight.revocation_reaching(row.value())?.text)
  expect reasons == ["First", "Second", "First", "First", "Second", none]
}
