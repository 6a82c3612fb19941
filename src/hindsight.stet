// What later entries say about earlier attempts. Many attempts share a step or a certificate, whose
// history may be long, so a request makes one of these and looks each history up only once.
import server/store
import ./attempts { Attempt }
import ./calibrations { Calibration, Certificate }
import ./procedures { Procedure, Step }
import ./runs { Run }
import ./signatures { Note }
import ./state { is_outdone, State }
import ./words { Id }

// A step of one revision of a procedure, as it was written there.
data WrittenStep { procedure: Id, revision: Int, number: Int, step: Step? }

fn WrittenStep.new(procedure: Procedure, number: Int) -> WrittenStep {
  WrittenStep {
    procedure: procedure.document.id,
    revision: procedure.revision,
    number,
    step: procedure.step(number),
  }
}

pub type Hindsight {
  pub readonly state: read State,
  requirements: Map<WrittenStep, List<Id>> = Map(),
  revocations: Map<(Text, Text, Text), List<Note>> = Map(),
  corrections: Map<Certificate, List<Calibration>> = Map(),
}
  claim every key, reasons in @revocations { @state.are_revocations_on(reasons, key) }
  claim every used, found in @corrections { @state.are_strictest(found, used) }
  claim every procedure: Procedure {
    every step: Int {
      if @requirements.get(WrittenStep(procedure, step)) is some(found) {
        every id: Id { found.has(id) == @state.bears_on(procedure, step, id) }
      }
    }
  }

pub fn Hindsight.new(state: State) -> Hindsight { Hindsight { state } }

// ## Later revisions

// Returns the requirements that an attempt bears on, each once. Nothing that's about an attempt
// should go by its step's `verifies` alone.
pub fn Hindsight.requirements_of(edit self, run: Run, attempt: Attempt) -> List<Id> {
  claim every id: Id {
    result.has(id) == @state.bears_on(run.procedure, attempt.id.step, id)
  }

  if not is_revised(@state, run.procedure) { return run.step(attempt.id.step).verifies }
  key = WrittenStep(run.procedure, attempt.id.step)
  if @requirements.get(key) is some(found) { return found }
  found = search_revisions(@state, run, attempt)
  @requirements[key] = found
  found
}

fn later_revisions(state: State, procedure: Procedure) -> store.Iter<(Id, Int), Procedure> {
  id = procedure.document.id
  state.procedures.all().under(id).after((id, procedure.revision))
}

fn is_revised(state: State, procedure: Procedure) -> Bool {
  claim every revision: Int {
    if state.procedures.row((procedure.document.id, revision)) is not none {
      result or revision <= procedure.revision
    }
  }

  var later = later_revisions(state, procedure)
  later.next() is not none
}

// Returns the requirements that an attempt bears on, by reading every later revision.
fn search_revisions(state: State, run: Run, attempt: Attempt) -> List<Id> {
  claim every id: Id {
    result.has(id) == state.bears_on(run.procedure, attempt.id.step, id)
  }

  written = run.step(attempt.id.step)
  spec procedure = run.procedure.document.id
  var found = Set.of(written.verifies)
  for row in later_revisions(state, run.procedure) {
    invariant every id: Id {
      found.has(id)
        == (written.verifies.has(id) or any revision: Int {
          revision > run.procedure.revision
            and not _rest.rows_left().has((procedure, revision))
            and state.procedures.row((procedure, revision)) is some(later)
            and later.verifies_at(attempt.id.step, written.instruction, id)
        })
    }

    // Unlike `value`, `read` doesn't copy the whole revision.
    found.extend(row.read(later => later.requirements_at(attempt.id.step, written.instruction)))
  }

  found.keys()
}

// ## Revocations

pub fn Hindsight.revocation_reaching(edit self, calibration: Calibration) -> Note? {
  claim (result is not none) == @state.is_revoked(calibration)

  key = calibration.certificate.key()
  if not @revocations.has(key) {
    @revocations[key] = @state.revocations_on(calibration.certificate)
  }

  @state.revocation_among(@revocations[key], calibration)
}

pub fn Hindsight.revocation_of(edit self, attempt: Attempt) -> Note? {
  :reading(_, calibration) = attempt.observation else return none
  @revocation_reaching(calibration)
}

// ## Corrections

// Returns the latest correction that a pass doesn't hold under.
pub fn Hindsight.correction_of(edit self, run: Run, attempt: Attempt) -> Calibration? {
  claim if run.attempts.has(attempt) and not attempt.is_failure() {
    (result is none) == @state.holds_under_corrections(attempt, run.step(attempt.id.step))
  }

  if attempt.is_failure() { return none }
  :reading(value, calibration) = attempt.observation else return none
  :measure(measurement) = run.step(attempt.id.step).task else panic("a reading is of a measurement")

  used = calibration.certificate
  if not @corrections.has(used) { @corrections[used] = strictest_corrections(@state, used) }
  @corrections[used].first_where(entry => {
    entry.certificate.has_expired(attempt.performed.at)
      or measurement.limits.judge(value, entry.certificate.uncertainty) is not :passed
  })
}

// Returns the corrections of those figures, from the latest, that are stricter in some way than the
// figures and than every later one. No other can be the latest that a pass doesn't hold under.
fn strictest_corrections(state: State, used: Certificate) -> List<Calibration> {
  claim state.are_strictest(result, used)

  var found = List<Calibration>(), due = used.due, uncertainty = used.uncertainty
  for row in state.entries_of(used).reversed() {
    invariant is_outdone(Certificate { ..used, due, uncertainty }, found, used)
    invariant every entry in found {
      any number: Int {
        state.is_correction(number, used) and state.calibrations.row(number) == entry
      }
    }

    invariant every number: Int {
      if state.is_entry_of(number, used)
          and not _rest.rows_left().has(number)
          and state.calibrations.row(number) is some(entry) {
        entry.certificate != used
          and due <= entry.certificate.due
          and uncertainty >= entry.certificate.uncertainty
      }
    }

    entry = row.value()
    if entry.certificate == used { break }
    if entry.certificate.due < due or entry.certificate.uncertainty > uncertainty {
      due = min(due, entry.certificate.due)
      uncertainty = max(uncertainty, entry.certificate.uncertainty)
      found.push(entry)
    }
  }

  found
}
