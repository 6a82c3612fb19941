import ./calibrations { Certificate }
import ./limits { Limits, Uncertainty }
import ./procedures { Document }

const last_good_moment = "2027-03-01T23:59:59.999Z"

fn signature(by: Name, at: Str = last_good_moment) -> Signature {
  Signature { number: 1, by, at: time.parse(at) else panic("that's a time") }
}

fn note(by: Name) -> Note { Note { text: "a reason", signed: signature(by) } }

fn meter(uncertainty: Uncertainty = 0.5) -> Calibration {
  due = time.Date { year: 2027, month: 3, day: 1 }
  certificate = Certificate { instrument: "FM-7", uncertainty, symbol: "mL/h", due, reference: "C" }
  Calibration { number: 1, certificate, signed: signature("quinn") }
}

// Ann's run of a procedure that measures a flow of 95 to 105, and then has an inspection.
fn new_run(is_witnessed: Bool = false) -> Run {
  flow = Measurement { slot: "METER", symbol: "mL/h", limits: Limits { low: 95, high: 105 } }
  steps: List<Step> = [
    Step { instruction: "Read", task: :measure(flow), verifies: [], is_witnessed },
    Step { instruction: "Look", task: :inspect, verifies: [], is_witnessed },
  ]
  document = Document { id: "TP-1", title: "Flow", steps }
  Run(Procedure { document, revision: 1, signed: signature("quinn") }, "SN-1", signature("ann"))
}

fn ready_run(is_witnessed: Bool = false) -> Run {
  var run = new_run(is_witnessed)
  run.use_instrument("METER", "FM-7", signature("ann"), _ => meter())
  run
}

fn Run.read_flow(edit self, value: Amount, signed: Signature = signature("ann")) {
  @enter_reading(1, value, "mL/h", signed, _ => meter())
}

const first_try = AttemptId { step: 1, round: 1 }

test "steps are performed once each, in order, by the run's engineer" {
  var run = ready_run()
  expect run.enter_inspection(each(0, 2, 3), true, signature("ann")) fails :wrong_step
  expect run.enter_inspection(1, true, signature("ann")) fails :wrong_kind
  expect run.enter_reading(1, 100, "mL/min", signature("ann"), _ => meter()) fails :wrong_unit
  expect run.read_flow(100, signature("bob")) fails :not_engineer(false)
  run.read_flow(100)
  expect run.read_flow(100) fails :wrong_step
  expect run.enter_reading(2, 100, "mL/h", signature("ann"), _ => meter()) fails :wrong_kind
  run.enter_inspection(2, true, signature("ann"))
  expect run.phase() == :complete
  expect run.abort(note("ann")) fails :ended
}

test "a slot takes only an instrument that could pass its steps" {
  var run = new_run()
  ann = signature("ann")
  expect run.empty_slot() == "METER"
  expect run.read_flow(100) fails :no_instrument
  expect run.use_instrument("SCALE", "FM-7", ann, _ => meter()) fails :no_slot
  expect run.use_instrument("METER", "FM-7", ann, _ => none) fails :uncalibrated
  expect run.use_instrument("METER", "FM-7", ann, _ => meter(5.1)) fails :too_coarse
  expect run.use_instrument("METER", "FM-7", signature("bob"), _ => meter()) fails :not_engineer(
    false
  )
  expect run.empty_slot() == "METER"
}

test "a calibration is good until the end of its due date" {
  var run = ready_run()
  too_late = signature("ann", each("2027-03-02T00:00:00Z", "9999-12-31T23:59:59Z"))
  expect run.use_instrument("METER", "FM-7", too_late, _ => meter()) fails :expired
  expect run.read_flow(100, too_late) fails :expired
  run.read_flow(100)
}

test "a failed or marginal reading stops the run" {
  var run = ready_run()
  run.read_flow(each(94, 95.4))
  expect run.phase() == :explain(first_try)
  expect run.read_flow(100) fails :deviation
  expect run.enter_inspection(2, true, signature("ann")) fails :deviation
  run.abort(note("ann"))
  expect run.phase() == :aborted
}

test "a witnessed step waits for someone else to sign that very attempt" {
  var run = ready_run(is_witnessed: true)
  expect run.confirm(first_try, signature("bob")) fails :not_awaited
  run.read_flow(100)
  expect run.enter_inspection(2, true, signature("ann")) fails :no_witness
  expect run.confirm(first_try, signature("ann")) fails :own_work(:engineer)
  expect run.dispute(first_try, note("ann")) fails :own_work(:engineer)
  expect run.confirm(AttemptId { step: 1, round: 2 }, signature("bob")) fails :not_awaited
  run.confirm(first_try, signature("bob"))

  run.enter_inspection(2, true, signature("ann"))
  expect run.confirm(first_try, signature("bob")) fails :not_awaited
  expect run.is_open()
  run.confirm(AttemptId { step: 2, round: 1 }, signature("bob"))
  expect run.phase() == :complete
}

test "a disputed pass is a failure, which another witness can't overrule" {
  var run = ready_run(is_witnessed: true)
  run.read_flow(100)
  run.dispute(first_try, note("bob"))
  expect run.phase() == :explain(first_try)
  expect run.confirm(first_try, signature("quinn")) fails :not_awaited
}

test "a retest needs an explanation, someone else's approval and a witness of its own" {
  var run = ready_run(is_witnessed: true)
  run.read_flow(94)
  expect run.approve_retest(first_try, note("quinn")) fails :unexplained
  expect run.continue_past(first_try, note("quinn")) fails :unexplained
  expect run.explain(first_try, note("bob")) fails :not_engineer(false)
  run.explain(first_try, note("ann"))
  expect run.read_flow(100) fails :deviation
  expect run.approve_retest(first_try, note("ann")) fails :own_work(:engineer)
  expect run.continue_past(first_try, note("ann")) fails :own_work(:engineer)
  run.approve_retest(first_try, note("quinn"))
  expect run.continue_past(first_try, note("rita")) fails :not_awaited

  run.read_flow(100)
  expect run.phase() == :witness(AttemptId { step: 1, round: 2 })
  expect run.attempts.map(attempt => attempt.verdict) == [:failed, :passed]
}

test "a retest that's approved after the run has gone on doesn't take it back" {
  var run = ready_run()
  run.read_flow(94)
  run.explain(first_try, note("ann"))
  run.continue_past(first_try, note("quinn"))
  run.approve_retest(first_try, note("quinn"))
  expect run.approve_retest(first_try, note("rita")) fails :not_awaited
  expect run.phase() == :perform(2)
}

test "a run that has used all of its attempts can still be aborted" {
  var run = ready_run()
  for round in 1..=max_attempts {
    run.read_flow(94)
    run.explain(AttemptId { step: 1, round }, note("ann"))
    run.approve_retest(AttemptId { step: 1, round }, note("quinn"))
  }

  expect run.read_flow(100) fails :full
  run.abort(note("ann"))
}

test "a run that's handed over goes on as it was, with only its new engineer" {
  var run = ready_run()
  run.hand_over("bob", note("ann"))
  expect run.read_flow(100) fails :not_engineer(true)
  run.read_flow(100, signature("bob"))
  run.hand_over("ann", note("quinn"))
  expect run.enter_inspection(2, true, signature("bob")) fails :not_engineer(true)
  run.enter_inspection(2, true, signature("ann"))
  expect run.attempts.map(attempt => attempt.performed.by) == ["bob", "ann"]
  expect run.hand_over("ann", note("ann")) fails :ended
}

test "a waiting pass is out of reach of both its maker and the run's new engineer" {
  var run = ready_run(is_witnessed: true)
  run.read_flow(100)
  run.hand_over("rita", note("ann"))
  run.hand_over("bob", note("rita"))
  expect run.confirm(first_try, signature("ann")) fails :own_work(:maker)
  expect run.dispute(first_try, note("ann")) fails :own_work(:maker)
  expect run.abort(note("ann")) fails :own_work(:maker)
  expect run.confirm(first_try, signature("bob")) fails :own_work(:engineer)
  expect run.dispute(first_try, note("bob")) fails :own_work(:engineer)
  expect run.abort(note("bob")) fails :own_work(:engineer)
  run.confirm(first_try, signature("rita"))
}

test "neither a failure's maker nor the run's new engineer rules on it" {
  var run = ready_run()
  run.read_flow(94)
  run.hand_over("rita", note("ann"))
  run.explain(first_try, note("rita"))
  expect run.approve_retest(first_try, note("ann")) fails :own_work(:maker)
  expect run.continue_past(first_try, note("ann")) fails :own_work(:maker)
  expect run.approve_retest(first_try, note("rita")) fails :own_work(:engineer)
  expect run.continue_past(first_try, note("rita")) fails :own_work(:engineer)

  run.continue_past(first_try, note("quinn"))
  run.enter_inspection(2, true, signature("rita"))
  expect run.approve_retest(first_try, note("ann")) fails :own_work(:maker)
}
