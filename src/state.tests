// These tests break each rule in `State.rules` on purpose, which the commands never do.
import ./procedures { Step }

const signed = Signature { number: 1, by: "ann", at: Moment.epoch() }

// Returns whether the rules allow this edit of a State in which run 1 has failed its only step.
fn is_allowed(make_edit: fn(edit State) fails Rejection) -> Bool {
  var before = State {}
  step = Step { instruction: "Look", task: :inspect, verifies: ["REQ-1"], is_witnessed: false }
  before.add_requirement("REQ-1", "No leaks", signed)
  before.add_unit("SN-1", "Pump", signed)
  _ = before.release(Document { id: "TP-1", title: "Leaks", steps: [step] }, signed)
  before.save_run(before.start_run("TP-1", "SN-1", signed), inspected_run(before, false))

  var after = copy before, tx = saved_state.fake_tx("", Moment.epoch())
  make_edit(edit after)
  saved_state.run_rules(before, after, edit tx)
  tx.broken_rule is none
}

fn inspected_run(state: State, is_good: Bool) -> Run {
  var run = Run(state.procedure("TP-1"), "SN-1", signed)
  run.enter_inspection(1, is_good, signed)
  run
}

test "a failure can't be overwritten or removed" {
  expect is_allowed(state => state.save_run(1, inspected_run(state, false)))
  expect not is_allowed(state => state.save_run(1, inspected_run(state, true)))
  expect not is_allowed(state => state.save_run(1, Run(state.procedure("TP-1"), "SN-1", signed)))
  expect not is_allowed(state => state.runs.remove(1))
}

test "what was registered can't be changed or removed" {
  expect is_allowed(state => state.add_unit("SN-2", "Pump", signed))
  expect not is_allowed(state => state.requirements.put("REQ-1", Requirement {
    text: "Any",
    signed,
  }))

  expect not is_allowed(state => state.units.remove("SN-1"))
  expect not is_allowed(state => state.procedures.remove(("TP-1", 1)))
}
