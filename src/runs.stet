// A run of one procedure on one test unit, by one engineer at a time. Other modules can't write its
// fields, so the claims on Run hold for every run that there is.
import time
import server/store
import ./attempts { Attempt, AttemptId, Observation, Witness }
import ./calibrations { Calibration }
import ./limits { Amount, Verdict }
import ./procedures { Measurement, Procedure, Step }
import ./rejection { Rejection }
import ./signatures { Note, Signature }
import ./words { Id, Name, Symbol }

const max_attempts = 1_000
const max_handovers = 100

// What a run is waiting for. In deviation mode that's first an explanation, and then a ruling.
pub type Phase =
  | perform(step: Int)
  | witness(AttemptId)
  | explain(AttemptId)
  | rule(AttemptId)
  | complete
  | aborted

// The reason is signed by whoever sent it, who needn't be the run's engineer.
pub data Handover { to: Name, reason: Note }

// A run has its own copy of the procedure, as it would on paper.
pub type Run {
  pub readonly procedure: Procedure,
  pub readonly unit: Id,
  pub readonly started: Signature,
  pub readonly instruments: Map<Id, Id> = Map(),  // The instrument that's in each slot now.
  pub readonly attempts: List<Attempt> = [],
  pub readonly aborted: Note? = none,
  pub readonly handovers: List<Handover> = [],
}
  // Each attempt was made by someone who has had the run, and is judged and witnessed as its step
  // is written.
  // allow(slow-guard): a run has at most 100 handovers, and is only read at startup.
  claim every attempt in @attempts {
    (attempt.performed.by == @started.by or @handovers.any(it => it.to == attempt.performed.by))
      and @procedure.step(attempt.id.step) is some(step)
      and is_as_written(attempt, step)
  }
  // Whoever made an attempt is never its witness, and never rules on it.
  claim every attempt in @attempts { not is_witness(attempt.performed.by, attempt) }
  claim every attempt in @attempts { not has_ruled(attempt.performed.by, attempt) }
  // Only the engineer of the moment adds an attempt, and they never witness or rule on one.
  claim every method { @keeps_roles(old self) }
  // Only a failure is ruled on, and a run goes on from one only after it's explained.
  claim every attempt in @attempts {
    if attempt.continued is not none or attempt.retest is not none { attempt.is_failure() }
  }
  claim every attempt in @attempts {
    if attempt.continued is not none or (attempt.retest is not none and @aborted is none) {
      attempt.explanation is not none
    }
  }
  // The first step comes first, and then only what the attempt before it allowed.
  claim if @attempts.size > 0 { @attempts[0].id.step == 1 }
  claim every i in 1..@attempts.size { may_follow(@attempts[i - 1], @attempts[i].id.step) }
  // A record is only ever added to, so whatever happens next, a failure stays a failure.
  claim every method { @preserves(old self) }
  claim every method {
    every i, before in old @attempts {
      if before.is_failure() { i < @attempts.size and @attempts[i].is_failure() }
    }
  }

pub Run is store.Row
pub Run is Equal

spec fn is_as_written(attempt: Attempt, step: Step) -> Bool {
  (attempt.witness is not :not_needed) == step.is_witnessed
    and match (step.task, attempt.observation) {
      (:inspect, :inspection(is_good)) => (attempt.verdict is :passed) == is_good
      (:measure(measurement), :reading(value, calibration)) => time.date(attempt.performed.at)
          <= calibration.certificate.due
        and calibration.certificate.symbol == measurement.symbol
        and attempt.verdict == measurement.limits.judge(value, calibration.certificate.uncertainty)
      else => false
    }
}

spec fn is_witness(name: Str, attempt: Attempt) -> Bool {
  match attempt.witness {
    :confirmed(signed) => signed.by == name
    :disputed(note) => note.signed.by == name
    :not_needed | :awaited => false
  }
}

spec fn has_ruled(name: Str, attempt: Attempt) -> Bool {
  (attempt.continued is some(ruling) and ruling.signed.by == name)
    or (attempt.retest is some(approval) and approval.signed.by == name)
}

// A run is in the hands of whoever it was last handed to, or else of whoever started it.
pub spec fn Run.is_held_by(self, name: Str) -> Bool {
  if @handovers.size == 0 {
    @started.by == name
  } else {
    @handovers[@handovers.size - 1].to == name
  }
}

// Whether each attempt that's new since `earlier` is by its engineer, and no new witness or ruling
// is.
pub spec fn Run.keeps_roles(self, earlier: Run) -> Bool {
  every at, attempt in @attempts {
    was = earlier.attempts.get(at)
    (if was is none { earlier.is_held_by(attempt.performed.by) })
      and (if attempt.witness != was?.witness { not is_witness(earlier.engineer(), attempt) })
      and (if attempt.continued != was?.continued {
        attempt.continued?.signed.by != earlier.engineer()
      })
      and if attempt.retest != was?.retest { attempt.retest?.signed.by != earlier.engineer() }
  }
}

spec fn may_follow(earlier: Attempt, step: Int) -> Bool {
  if earlier.verdict is :passed and earlier.witness is :not_needed | :confirmed(_) {
    step == earlier.id.step + 1
  } else if earlier.continued is not none {
    earlier.explanation is not none and step == earlier.id.step + 1
  } else {
    earlier.explanation is not none and earlier.retest is not none and step == earlier.id.step
  }
}

// No step is ever skipped.
pub proof fn earlier_steps_were_performed(run: Run, at: Size, step: Int) {
  require at < run.attempts.size, 1 <= step <= run.attempts[at].id.step
  claim any i in 0..=at { run.attempts[i].id.step == step }

  if step < run.attempts[at].id.step { earlier_steps_were_performed(run, at - 1, step) }
}

pub fn Run.new(procedure: Procedure, unit: Id, started: Signature) -> Run {
  Run { procedure, unit, started }
}

pub fn Run.engineer(self) -> Name {
  claim every name: Name { @is_held_by(name) == (name == result) }

  @handovers.last()?.to else @started.by
}

// Handing a run over doesn't undo having started it, or having made one of its attempts.
pub fn Run.is_work_of(self, name: Name) -> Bool {
  @started.by == name or @engineer() == name or @attempts.any(it => it.performed.by == name)
}

pub fn Run.heading(self) -> Text {
  "{@procedure.name()} on {@unit}, started {@started.text()}: {@procedure.document.title}"
}

// The claims go by this, and the check on each write goes by `extends`. They're kept apart so that
// one slip can't weaken both.
pub spec fn Run.preserves(self, earlier: Run) -> Bool {
  (@procedure, @unit, @started) == (earlier.procedure, earlier.unit, earlier.started)
    and (if earlier.aborted is some(reason) { @aborted == reason })
    and (every i, was in earlier.handovers { i < @handovers.size and @handovers[i] == was })
    and every i in 0..earlier.attempts.size {
      i < @attempts.size and @attempts[i].preserves(earlier.attempts[i])
    }
}

pub spec fn Run.differs_only_in_handovers(self, earlier: Run) -> Bool {
  (@procedure, @unit, @started) == (earlier.procedure, earlier.unit, earlier.started)
    and identical(@instruments, earlier.instruments)
    and (@attempts, @aborted) == (earlier.attempts, earlier.aborted)
}

// Whether this run has all that `earlier` had recorded.
pub fn Run.extends(self, earlier: Run) -> Bool {
  claim result == @preserves(earlier)

  @procedure == earlier.procedure
    and @unit == earlier.unit
    and @started == earlier.started
    and (earlier.aborted is none or @aborted == earlier.aborted)
    and @handovers.first_items(earlier.handovers.size) == earlier.handovers
    and @attempts.size >= earlier.attempts.size
    and every i, before in earlier.attempts { @attempts[i].extends(before) }
}

// A run is complete exactly when it has got past its last step.
pub spec fn Run.is_complete(self) -> Bool {
  steps = @procedure.document.steps.size
  @aborted is none and @attempts.last() is some(final) and may_follow(final, steps + 1)
}

// Whether its last attempt is a pass that a witness could still confirm or dispute.
pub spec fn Run.awaits_witness(self) -> Bool {
  @aborted is none
    and @attempts.last() is some(final)
    and final.verdict is :passed
    and final.witness is :awaited
}

pub fn Run.phase(self) -> Phase {
  claim (result is :complete) == @is_complete()

  if @aborted is not none { return :aborted }
  last = @attempts.last() else return :perform(1)
  if last.is_failure() {
    if last.explanation is none { return :explain(last.id) }
    if last.continued is none {
      return if last.retest is none { :rule(last.id) } else { :perform(last.id.step) }
    }
  } else if last.witness is :awaited {
    return :witness(last.id)
  }

  if last.id.step == @procedure.document.steps.size {
    :complete
  } else {
    :perform(last.id.step + 1)
  }
}

pub fn Run.is_open(self) -> Bool { @phase() is not :complete | :aborted }

// `number` has to come from this run's phase or from one of its attempts.
pub fn Run.step(self, number: Int) -> read Step { @procedure.document.steps[number - 1] }

pub fn Run.check_engineer(self, signed: Signature) {
  if signed.by == @engineer() { return }
  fail Rejection.not_engineer(is_handed_over: not @handovers.is_empty())
}

// ## Handovers

// `successor` is none if the name that was sent isn't that of someone who may test.
pub fn Run.hand_over(edit self, successor: Name?, reason: Note) {
  if not @is_open() { fail Rejection.ended }
  to = successor else fail Rejection.no_person
  if to == @engineer() { return }
  if @handovers.size >= max_handovers { fail Rejection.full }
  @handovers.push(Handover { to, reason })
}

// ## Instruments

// Every slot has to be filled before the first step.
pub fn Run.empty_slot(self) -> Id? {
  (try @procedure.measurements().first_where(each => not @instruments.has(each.slot))).slot
}

// An instrument suits a measurement if it's calibrated in that unit of measure, isn't past its due
// date, and is fine enough that some reading could pass.
pub spec fn suits(current: Calibration?, measurement: Measurement, now: Moment) -> Bool {
  current is some(calibration)
    and calibration.certificate.symbol == measurement.symbol
    and time.date(now) <= calibration.certificate.due
    and if measurement.limits.low is some(low) and measurement.limits.high is some(high) {
      low + calibration.certificate.uncertainty <= high - calibration.certificate.uncertainty
    }
}

// Returns an instrument's current calibration, if that lets it make this measurement now.
pub fn fit_calibration(
  current: Calibration?,
  measurement: Measurement,
  now: Moment,
) -> Calibration {
  claim succeeds == suits(current, measurement, now)
  claim if succeeds { current == result }

  calibration = current else fail Rejection.uncalibrated
  certificate = calibration.certificate
  if certificate.symbol != measurement.symbol { fail Rejection.uncalibrated }
  if certificate.has_expired(now) { fail Rejection.expired }
  if measurement.limits.narrowed(certificate.uncertainty).is_empty() { fail Rejection.too_coarse }
  calibration
}

// `find` returns the instrument's current calibration in a unit of measure.
pub fn Run.use_instrument(
  edit self,
  slot: Id,
  instrument: Id,
  signed: Signature,
  find: fn(Symbol) -> Calibration?,
) {
  // The instrument suits every step that uses its slot.
  claim if succeeds {
    every step in @procedure.document.steps {
      if step.task is :measure(measurement) and measurement.slot == slot {
        suits(find(measurement.symbol), measurement, signed.at)
      }
    }
  }

  // It goes in that slot, and in no other.
  claim if succeeds { @instruments.get(slot) == instrument }
  claim every other: Id {
    other == slot or @instruments.get(other) == (old @instruments).get(other)
  }

  @check_engineer(signed)
  if not @is_open() { fail Rejection.ended }
  measurements = @procedure.measurements().filter(measurement => measurement.slot == slot)
  if measurements.is_empty() { fail Rejection.no_slot }
  for measurement in measurements {
    _ = fit_calibration(find(measurement.symbol), measurement, signed.at)
  }

  @instruments[slot] = instrument
}

// ## Performing steps

// The client names the step, so that a request that's sent twice isn't taken for the next one.
fn Run.check_can_perform(self, step: Int, signed: Signature) {
  @check_engineer(signed)
  match @phase() {
    :perform(next) => if step != next { fail Rejection.wrong_step }
    :witness(_) => fail Rejection.no_witness
    :explain(_) | :rule(_) => fail Rejection.deviation
    :complete | :aborted => fail Rejection.ended
  }

  if @empty_slot() is not none { fail Rejection.no_instrument }
  if @attempts.size >= max_attempts { fail Rejection.full }
}

// `find` returns an instrument's current calibration in the reading's unit of measure. It's checked
// again here, because it can run out or be replaced during a run.
pub fn Run.enter_reading(
  edit self,
  step: Int,
  value: Amount,
  symbol: Symbol,
  signed: Signature,
  find: fn(Id) -> Calibration?,
) {
  // What's recorded is what was entered.
  claim if succeeds {
    @attempts.size == old @attempts.size + 1
      and @attempts.last() is some(entered)
      and entered.id.step == step
      and entered.performed == signed
      and entered.observation is :reading(recorded, _)
      and recorded == value
  }

  // It's recorded under the calibration of the instrument that's in this step's own slot.
  claim if succeeds {
    @procedure.step(step) is some(written)
      and written.task is :measure(measurement)
      and measurement.symbol == symbol
      and @instruments.get(measurement.slot) is some(instrument)
      and @attempts.last()?.observation is some(:reading(_, calibration))
      and find(instrument) == calibration
  }

  @check_can_perform(step, signed)
  :measure(measurement) = @step(step).task else fail Rejection.wrong_kind
  if symbol != measurement.symbol { fail Rejection.wrong_unit }
  instrument = @instruments.get(measurement.slot) else panic("every slot is filled")
  calibration = fit_calibration(find(instrument), measurement, signed.at)

  verdict = measurement.limits.judge(value, calibration.certificate.uncertainty)
  @attempts.push(@new_attempt(step, :reading(value, calibration), verdict, signed))
}

pub fn Run.enter_inspection(edit self, step: Int, is_good: Bool, signed: Signature) {
  claim if succeeds {
    @attempts.size == old @attempts.size + 1
      and @attempts.last() is some(entered)
      and entered.id.step == step
      and entered.performed == signed
      and entered.observation == :inspection(is_good)
  }

  @check_can_perform(step, signed)
  if @step(step).task is not :inspect { fail Rejection.wrong_kind }

  verdict: Verdict = if is_good { :passed } else { :failed }
  @attempts.push(@new_attempt(step, :inspection(is_good), verdict, signed))
}

fn Run.new_attempt(
  self,
  step: Int,
  observation: Observation,
  verdict: Verdict,
  performed: Signature,
) -> Attempt {
  round = @attempts.count(earlier => earlier.id.step == step) + 1
  witness: Witness = if @step(step).is_witnessed { :awaited } else { :not_needed }
  Attempt { id: AttemptId { step, round }, observation, verdict, performed, witness }
}

// ## Own work

// A run's engineer judges none of its attempts, whoever made them.
fn Run.check_not_engineer(self, signed: Signature) {
  if signed.by == @engineer() { fail Rejection.own_work(:engineer) }
}

// Nor does an attempt's maker, even after they've handed the run over. Someone who is both is
// refused as the engineer, so the maker's words are only seen once a run has changed hands.
fn Run.check_not_own_work(self, at: Int, signed: Signature) {
  @check_not_engineer(signed)
  if signed.by == @attempts[at].performed.by { fail Rejection.own_work(:maker) }
}

// ## Witnesses

// The witness names the attempt, so that a late signature can't land on one that they didn't see.
fn Run.check_can_witness(self, id: AttemptId, signed: Signature) {
  if @phase() != :witness(id) { fail Rejection.not_awaited }
  @check_not_own_work(@attempts.size - 1, signed)
}

pub fn Run.confirm(edit self, id: AttemptId, signed: Signature) {
  @check_can_witness(id, signed)
  @attempts[@attempts.size - 1].witness = :confirmed(signed)
}

pub fn Run.dispute(edit self, id: AttemptId, reason: Note) {
  @check_can_witness(id, reason.signed)
  @attempts[@attempts.size - 1].witness = :disputed(reason)
}

// ## Deviations

pub fn Run.explain(edit self, id: AttemptId, explanation: Note) {
  @check_engineer(explanation.signed)
  if @phase() != :explain(id) { fail Rejection.not_awaited }
  @attempts[@attempts.size - 1].explanation = explanation
}

// Returns the position of the failure to be ruled on, which is none if the request names no such
// attempt. The engineer can rule on nothing, so they're refused first, whatever they name. The
// maker is refused last, once there's a failure that someone else could rule on.
fn Run.check_can_rule(self, failure: Int?, signed: Signature) -> Int {
  @check_not_engineer(signed)
  at = failure else fail Rejection.not_awaited
  if @attempts[at].explanation is none and @aborted is none { fail Rejection.unexplained }
  @check_not_own_work(at, signed)
  at
}

// The failure stands, and the run goes on to its next step.
pub fn Run.continue_past(edit self, id: AttemptId, ruling: Note) {
  is_stopped_there = @phase() is :explain(last) | :rule(last) and last == id
  at = @check_can_rule(if is_stopped_there { @attempts.size - 1 } else { none }, ruling.signed)
  @attempts[at].continued = ruling
}

// If the run is stopped at this failure, it repeats the step. If it has gone on or been aborted,
// the approval is for a later run.
pub fn Run.approve_retest(edit self, id: AttemptId, approval: Note) {
  failure = @attempts.find_where(attempt => attempt.id == id and attempt.lacks_retest_approval())
  at = @check_can_rule(failure, approval.signed)
  @attempts[at].retest = approval
}

// A witness can't dispute a pass once its run has ended, so its engineer and its maker have to
// wait.
pub fn Run.abort(edit self, reason: Note) {
  if not @is_open() { fail Rejection.ended }
  if @phase() is :witness(_) { @check_not_own_work(@attempts.size - 1, reason.signed) }
  @aborted = reason
}
