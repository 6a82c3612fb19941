// Prints what was done in a run, for an auditor to read.
import ./attempts { Attempt }
import ./hindsight { Hindsight }
import ./runs { Run }
import ./state { State }

pub fn run_lines(state: State, run: Run) -> List<Text> {
  var lines: List<Text> = [run.heading()]
  for handover in run.handovers {
    lines.push("Handed to {handover.to} {handover.reason.line()}")
  }

  var hindsight = Hindsight(state)
  for attempt in run.attempts {
    if attempt.id.round == 1 {
      lines.push("Step {attempt.id.step}: {run.step(attempt.id.step).instruction}")
    }

    for line in attempt_lines(edit hindsight, run, attempt) { lines.push("  {line}") }
  }

  if run.aborted is some(reason) { lines.push("Aborted {reason.line()}") }
  lines
}

pub fn attempt_lines(edit hindsight: Hindsight, run: Run, attempt: Attempt) -> List<Text> {
  var lines: List<Text> = ["{attempt.result_text()}, {attempt.performed.text()}"]
  task = run.step(attempt.id.step).task
  if task is :measure(measurement) and attempt.observation is :reading(_, calibration) {
    written = measurement.limits.narrowed(0)
    narrowed = measurement.limits.narrowed(calibration.certificate.uncertainty)
    lines.push("  limits {written.text()}, narrowed: {narrowed.text()}")
    lines.push("  with {calibration.text()}")
  }

  if hindsight.revocation_of(attempt) is some(note) {
    lines.push("  calibration revoked {note.line()}")
  }

  if hindsight.correction_of(run, attempt) is some(entry) {
    lines.push("  calibration corrected {entry.signed.text()}: {entry.text()}")
  }

  match attempt.witness {
    :not_needed => {}
    :awaited => lines.push("  not witnessed")
    :confirmed(signed) => lines.push("  witnessed {signed.text()}")
    :disputed(reason) => lines.push("  disputed {reason.line()}")
  }

  if attempt.explanation is some(note) { lines.push("  explained {note.line()}") }
  if attempt.continued is some(note) { lines.push("  continued {note.line()}") }
  if attempt.retest is some(note) { lines.push("  retest approved {note.line()}") }
  lines
}
