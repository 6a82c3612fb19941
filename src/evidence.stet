// Decides which attempts count as evidence, and what they show about a requirement.
import time
import ./attempts { Attempt }
import ./procedures { Step }
import ./runs { Run }
import ./words { Id }

// ## One attempt

// Anything but a failure or evidence is a pass that doesn't count, and says why not.
pub type Standing =
  | evidence
  | failure
  | revoked
  | corrected
  | unwitnessed
  | unfinished
  | aborted
  | superseded

// `at` is a position in the run's attempts. `is_current` is about the run's revision, and
// `is_revoked` and `is_corrected` about the attempt's calibration.
pub fn standing(
  run: Run,
  at: Size,
  is_current: Bool,
  is_revoked: Bool,
  is_corrected: Bool,
) -> Standing {
  require at < run.attempts.size
  spec attempt = run.attempts[at]

  // Nothing makes a failure into anything else.
  claim (result is :failure) == (attempt.verdict is not :passed or attempt.witness is :disputed(_))

  // Evidence is a sound pass in a complete run of the current revision, and any such pass counts.
  claim (result is :evidence)
    == (is_current
      and not is_revoked
      and not is_corrected
      and run.is_complete()
      and run.procedure.step(attempt.id.step) is some(step)
      and is_sound_pass(attempt, step))

  if run.attempts[at].is_failure() { return :failure }
  if is_revoked { return :revoked }
  if is_corrected { return :corrected }
  if run.attempts[at].witness is :awaited { return :unwitnessed }
  match run.phase() {
    :complete => if is_current { :evidence } else { :superseded }
    :aborted => :aborted
    :perform(_) | :witness(_) | :explain(_) | :rule(_) => :unfinished
  }
}

// This goes by what was observed and who signed, and not by the verdict that was stored.
pub spec fn is_sound_pass(attempt: Attempt, step: Step) -> Bool {
  is_good = match attempt.observation {
    :inspection(was_good) => step.task is :inspect and was_good
    :reading(value, calibration) => step.task is :measure(measurement)
      and time.date(attempt.performed.at) <= calibration.certificate.due
      and calibration.certificate.symbol == measurement.symbol
      and measurement.limits.allows(value - calibration.certificate.uncertainty)
      and measurement.limits.allows(value + calibration.certificate.uncertainty)
  }

  is_witnessed = attempt.witness is :confirmed(witness) and witness.by != attempt.performed.by
  is_good and (is_witnessed or not step.is_witnessed)
}

// ## One requirement, on one unit

// A step of one revision of a procedure.
pub data Place { procedure: Id, revision: Int, step: Int }

// These are ordered by their signatures' numbers.
pub data Pass { place: Place, performed: Int }
pub data Failure { place: Place, retest_approved: Int? }

// `places` are the steps of current revisions that verify the requirement. `passes` has only
// evidence, and `failures` has those from every revision.
pub data Case { places: Set<Place> = Set(), passes: List<Pass> = [], failures: List<Failure> = [] }

// One thing that a Case holds. A case begins with its places, so only claims name one of those.
pub type Fact = place(Place) | pass(Pass) | failure(Failure)

pub spec fn Case.has(self, fact: Fact) -> Bool {
  match fact {
    :place(place) => @places.has(place)
    :pass(pass) => @passes.has(pass)
    :failure(failure) => @failures.has(failure)
  }
}

pub fn Case.add(edit self, fact: Fact) {
  claim every other: Fact { @has(other) == (other == fact or (old self).has(other)) }

  match fact {
    :place(place) => _ = @places.add(place)
    :pass(pass) => @passes.push(pass)
    :failure(failure) => @failures.push(failure)
  }
}

pub table Status   | is_verified: Bool | label: Str {
  passed           | true              | "passed"
  passed_on_retest | true              | "passed-on-retest"
  failed           | false             | "failed"
  incomplete       | false             | "incomplete"
  uncovered        | false             | "uncovered"
}

// A failure is answered by a pass of the same step, made after quality approved the retest. If that
// step has been superseded, a pass of any current one will do.
pub spec fn Case.is_answered(self, failure: Failure) -> Bool {
  failure.retest_approved is some(approved) and any pass in @passes {
    pass.performed > approved and (pass.place == failure.place or not @places.has(failure.place))
  }
}

pub spec fn Case.has_every_pass(self) -> Bool {
  every place in @places {
    any pass in @passes { pass.place == place }
  }
}

pub spec fn Case.due_status(self) -> Status {
  if any failure in @failures { not @is_answered(failure) } { return :failed }
  if @places.size == 0 { return :uncovered }
  if not @has_every_pass() { return :incomplete }
  if @failures.size > 0 { :passed_on_retest } else { :passed }
}

pub fn Case.status(self) -> Status {
  claim (result is :failed) == any failure in @failures { not @is_answered(failure) }
  claim result.is_verified == (result is not :failed and @places.size > 0 and @has_every_pass())

  // No number of passes makes a requirement that has failed look as if it never did.
  claim if @failures.size > 0 { result is not :passed }
  claim if result is :passed_on_retest { @failures.size > 0 }

  @status_with(@places)
}

// The status that it would have with those places, which many units' cases can then share.
pub fn Case.status_with(self, places: Set<Place>) -> Status {
  claim result == Case { ..self, places }.due_status()

  latest = @latest_passes()
  latest_of_all = @passes.max_by(pass => pass.performed)?.performed
  for failure in @failures {
    approved = failure.retest_approved else return :failed
    retested = if places.has(failure.place) { latest.get(failure.place) } else { latest_of_all }
    if not (retested is some(performed) and performed > approved) { return :failed }
  }

  if places.is_empty() { return :uncovered }
  if not places.all(place => latest.has(place)) { return :incomplete }
  if @failures.is_empty() { :passed } else { :passed_on_retest }
}

// When each step was last passed.
pub fn Case.latest_passes(self) -> Map<Place, Int> {
  claim every pass in @passes {
    result.get(pass.place) is some(last) and last >= pass.performed
  }

  claim every place, last in result {
    any pass in @passes { pass.place == place and pass.performed == last }
  }

  var latest = Map<Place, Int>()
  for pass in @passes {
    if not (latest.get(pass.place) is some(last) and last >= pass.performed) {
      latest[pass.place] = pass.performed
    }
  }

  latest
}
