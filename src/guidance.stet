// Tells people what a run needs next, down to the command to send.
import ./attempts { Attempt }
import ./limits { show }
import ./procedures { Measurement }
import ./protocol { Reply }
import ./runs { fit_calibration, Run }
import ./state { State }

// A few words for a program to read.
pub fn status(run: Run) -> Text {
  match run.phase() {
    :perform(step) => if run.empty_slot() is some(slot) {
      "identify {slot}"
    } else {
      "perform {step}"
    }
    :witness(id) => "witness {id.text()}"
    :explain(id) => "explain {id.text()}"
    :rule(id) => "rule {id.text()}"
    :complete => "complete"
    :aborted => "aborted"
  }
}

// The reply begins with `news`, which says what has just been recorded.
pub fn reply(state: State, number: Int, now: Moment, news: List<Text> = []) -> Reply {
  run = state.run(number)
  var details = news
  if run.is_open() and not state.is_current(run.procedure) {
    details.push("{run.procedure.name()} has been superseded, so its passes won't count.")
  }

  details.append(instructions(state, number, run, now))
  Reply { details, status: "OK run {number} {status(run)}" }
}

fn instructions(state: State, number: Int, run: Run, now: Moment) -> List<Text> {
  match run.phase() {
    :perform(step) => {
      slot = run.empty_slot() else return step_instructions(state, number, run, step, now)
      ["Identify the {slot}.", "{run.engineer()}: USE {number} {slot} <instrument>"]
    }
    :witness(id) => [
      "A witness has to confirm {last_attempt(run).result_text()}",
      "not {run.engineer()}: WITNESS {number} {id.text()}",
      "not {run.engineer()}: DISPUTE {number} {id.text()} <reason>",
    ]
    :explain(id) => deviation_lines(last_attempt(run))
      + ["{run.engineer()}: EXPLAIN {number} {id.text()} <what happened>"]
    :rule(id) => deviation_lines(last_attempt(run)) + [
      "quality: RETEST {number} {id.text()} <reason>",
      "quality: CONTINUE {number} {id.text()} <reason>",
    ]
    :complete | :aborted => {
      var lines: List<Text> = ["The run has ended."]
      for attempt in run.attempts {
        if attempt.lacks_retest_approval() {
          lines.push("quality, to allow another run: RETEST {number} {attempt.id.text()} <reason>")
        }
      }

      lines
    }
  }
}

fn deviation_lines(failure: Attempt) -> List<Text> {
  var lines: List<Text> = ["DEVIATION: testing has stopped at {failure.result_text()}"]
  if failure.witness is :disputed(dispute) { lines.push("Disputed {dispute.line()}") }
  if failure.explanation is some(explanation) { lines.push("Explained {explanation.line()}") }
  lines
}

fn last_attempt(run: Run) -> read Attempt { run.attempts[run.attempts.size - 1] }

fn step_instructions(state: State, number: Int, run: Run, step: Int, now: Moment) -> List<Text> {
  written = run.step(step)
  var lines: List<Text> = [
    "Step {step} of {run.procedure.document.steps.size}: {written.instruction}",
  ]
  if written.is_witnessed { lines.push("Fetch a witness before you begin.") }
  match written.task {
    :inspect => lines.push("{run.engineer()}: CHECK {number} {step} PASS|FAIL")
    :measure(measurement) => {
      lines.append(reading_instructions(state, number, run, step, measurement, now))
    }
  }

  lines
}

fn reading_instructions(
  state: State,
  number: Int,
  run: Run,
  step: Int,
  measurement: Measurement,
  now: Moment,
) -> List<Text> {
  Measurement { slot, symbol, limits } = measurement
  instrument = run.instruments.get(slot) else panic("every slot is filled")
  current = state.current_calibration(instrument, symbol)
  calibration = fit_calibration(current, measurement, now) catch reason {
    return [
      "{instrument} can't be used: {reason.message()}. Have it calibrated, or replace it.",
      "{run.engineer()}: USE {number} {slot} <instrument>",
    ]
  }

  uncertainty = calibration.certificate.uncertainty
  [
    "Limits: {limits.narrowed(0).text()} {symbol}. With {instrument} at +/-{show(uncertainty)}, "
      + "a pass is {limits.narrowed(uncertainty).text()}.",
    "{run.engineer()}: READ {number} {step} <value> {symbol}",
  ]
}
