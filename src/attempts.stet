// One performance of one step.
import ./calibrations { Calibration }
import ./limits { Amount, show, Verdict }
import ./signatures { Signature }

// Both count from 1, and a step's first retest is its round 2. It's written as "3.2".
pub data AttemptId { step: Int, round: Int }

pub fn AttemptId.text(self) -> Text { "{@step}.{@round}" }

// A reading keeps the calibration that was in force when it was taken.
pub type Observation = reading(value: Amount, calibration: Calibration) | inspection(is_good: Bool)

pub data Attempt { id: AttemptId, observation: Observation, verdict: Verdict, performed: Signature }

pub fn Attempt.is_failure(self) -> Bool { @verdict is not :passed }

pub fn Attempt.result_text(self) -> Text {
  observed = match @observation {
    :reading(value, calibration) => "{show(value)} {calibration.certificate.symbol}"
    :inspection(_) => "by inspection"
  }

  "{@id.text()} {@verdict.name}: {observed}"
}
