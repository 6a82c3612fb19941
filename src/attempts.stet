// One performance of one step.
import ./calibrations { Calibration }
import ./limits { Amount, show, Verdict }
import ./signatures { Note, Signature }

// Both count from 1, and a step's first retest is its round 2. It's written as "3.2".
pub data AttemptId { step: Int, round: Int }

pub fn AttemptId.text(self) -> Text { "{@step}.{@round}" }

pub fn AttemptId.parse(text: Str) -> AttemptId? {
  (step, round) = text.cut('.')
  AttemptId { step: try step.parse_digits(10), round: try (try round).parse_digits(10) }
}

// A reading keeps the calibration that was in force when it was taken.
pub type Observation = reading(value: Amount, calibration: Calibration) | inspection(is_good: Bool)

// A witness either confirms what was recorded, or disputes it.
pub type Witness = not_needed | awaited | confirmed(Signature) | disputed(Note)

pub data Attempt {
  id: AttemptId,
  observation: Observation,
  verdict: Verdict,
  performed: Signature,
  witness: Witness,

  // Only a failure has these. They're added beside its verdict, which stays as it was.
  explanation: Note? = none,  // The engineer's account of it.
  continued: Note? = none,    // Quality's ruling that the run goes on without a retest.
  retest: Note? = none,       // Quality's approval of a retest, in this run or a later one.
}

// A failure counts without waiting for a witness.
pub fn Attempt.is_failure(self) -> Bool {
  claim result == (@verdict is :marginal | :failed or @witness is :disputed(_))

  @verdict is not :passed or @witness is :disputed(_)
}

pub fn Attempt.lacks_retest_approval(self) -> Bool { @is_failure() and @retest is none }

// Whether taking off the signatures that `earlier` was still missing leaves exactly `earlier`. It
// compares whole attempts, so it covers a field that it doesn't name.
pub spec fn Attempt.preserves(self, earlier: Attempt) -> Bool {
  var undone = self
  if earlier.witness is :awaited { undone.witness = :awaited }
  if earlier.explanation is none { undone.explanation = none }
  if earlier.continued is none { undone.continued = none }
  if earlier.retest is none { undone.retest = none }
  undone == earlier
}

// Whether this is `earlier`, with nothing changed except for signatures that it was still missing.
pub fn Attempt.extends(self, earlier: Attempt) -> Bool {
  claim result == @preserves(earlier)

  @id == earlier.id
    and @observation == earlier.observation
    and @verdict == earlier.verdict
    and @performed == earlier.performed
    and (earlier.witness is :awaited or @witness == earlier.witness)
    and (earlier.explanation is none or @explanation == earlier.explanation)
    and (earlier.continued is none or @continued == earlier.continued)
    and (earlier.retest is none or @retest == earlier.retest)
}

pub fn Attempt.result_text(self) -> Text {
  observed = match @observation {
    :reading(value, calibration) => "{show(value)} {calibration.certificate.symbol}"
    :inspection(_) => "inspection"
  }

  outcome = if @witness is :disputed(_) { "disputed" } else { @verdict.name }
  "{@id.text()} {outcome}: {observed}"
}
