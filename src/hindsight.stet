// What later entries say about earlier attempts. Many attempts share a step or a certificate, whose
// history may be long, so a request makes one of these and looks each history up only once.
import ./attempts { Attempt }
import ./calibrations { Calibration, Certificate }
import ./procedures { Procedure, Step }
import ./runs { Run }
import ./signatures { Note }
import ./state { State }
import ./words { Id }

// A step of one revision of a procedure, as it was written there.
data WrittenStep { procedure: Id, revision: Int, number: Int, step: Step? }

fn WrittenStep.new(procedure: Procedure, number: Int) -> WrittenStep {
  WrittenStep {
    procedure: procedure.document.id,
    revision: procedure.revision,
    number,
    step: procedure.step(number),
  }
}

pub type Hindsight {
  pub readonly state: read State,
  requirements: Map<WrittenStep, List<Id>> = Map(),
  revocations: Map<(Text, Text, Text), List<Note>> = Map(),
  corrections: Map<Certificate, List<Calibration>> = Map(),
}
  claim every key, reasons in @revocations { @state.are_revocations_on(reasons, key) }
  claim every used, found in @corrections { @state.are_strictest(found, used) }
  claim every procedure: Procedure {
    every step: Int {
      if @requirements.get(WrittenStep(procedure, step)) is some(found) {
        every id: Id { found.has(id) == @state.bears_on(procedure, step, id) }
      }
    }
  }

pub fn Hindsight.new(state: State) -> Hindsight { Hindsight { state } }

// Returns the requirements that an attempt bears on, each once. Nothing that's about an attempt
// should go by its step's `verifies` alone.
pub fn Hindsight.requirements_of(edit self, run: Run, attempt: Attempt) -> List<Id> {
  claim every id: Id {
    result.has(id) == @state.bears_on(run.procedure, attempt.id.step, id)
  }

  if not @state.is_revised(run.procedure) { return run.step(attempt.id.step).verifies }
  key = WrittenStep(run.procedure, attempt.id.step)
  if @requirements.get(key) is some(found) { return found }
  found = @state.requirements_of(run, attempt)
  @requirements[key] = found
  found
}

pub fn Hindsight.revocation_reaching(edit self, calibration: Calibration) -> Note? {
  claim (result is not none) == @state.is_revoked(calibration)

  key = calibration.certificate.key()
  if not @revocations.has(key) {
    @revocations[key] = @state.revocations_on(calibration.certificate)
  }

  @state.revocation_among(@revocations[key], calibration)
}

pub fn Hindsight.revocation_of(edit self, attempt: Attempt) -> Note? {
  :reading(_, calibration) = attempt.observation else return none
  @revocation_reaching(calibration)
}

// Returns the latest correction that a pass doesn't hold under.
pub fn Hindsight.correction_of(edit self, run: Run, attempt: Attempt) -> Calibration? {
  claim if run.attempts.has(attempt) and not attempt.is_failure() {
    (result is none) == @state.holds_under_corrections(attempt, run.step(attempt.id.step))
  }

  if attempt.is_failure() { return none }
  :reading(value, calibration) = attempt.observation else return none
  :measure(measurement) = run.step(attempt.id.step).task else panic("a reading is of a measurement")

  used = calibration.certificate
  if not @corrections.has(used) { @corrections[used] = @state.strictest_corrections(used) }
  @corrections[used].first_where(entry => {
    entry.certificate.has_expired(attempt.performed.at)
      or measurement.limits.judge(value, entry.certificate.uncertainty) is not :passed
  })
}
