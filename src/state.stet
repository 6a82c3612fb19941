// The stored records, and the rules that every change to them has to follow.
part state_specs

import server/saved_state
import server/store
import ./attempts { Attempt }
import ./calibrations { Calibration, Certificate }
import ./hindsight { Hindsight }
import ./plans { Basis, Plan, Terms }
import ./procedures { Document, Procedure }
import ./rejection { Rejection }
import ./runs { Run }
import ./signatures { Note, Signature }
import ./words { Id, Name, Prose, Symbol }

const max_requirements = 10_000
const max_units = 100_000
const max_calibrations = 100_000
const max_revisions = 10_000  // Of all procedures together.
const max_runs = 100_000
const max_plans = 1_000

pub data Requirement { text: Prose, signed: Signature }
pub data Unit { description: Prose, signed: Signature }

pub data CalibrationIndexes {
  by_instrument: store.Index<(Text, Text)>,
  by_certificate: store.Index<(Text, Text, Text)>,
  once_in_force: store.Index<(Text, Text)>,
}

CalibrationIndexes is store.Indexes<Int, Calibration> {
  fn add_keys(edit self, _number: Int, calibration: Calibration) {
    Certificate { instrument, symbol, reference, .. } = calibration.certificate
    @by_instrument.add((instrument, symbol))
    @by_certificate.add((instrument, symbol, reference))
    if not calibration.only_corrects { @once_in_force.add((instrument, symbol)) }
  }
}

pub data RunIndexes { by_unit: store.Index<Text>, by_unit_and_procedure: store.Index<(Text, Text)> }

RunIndexes is store.Indexes<Int, Run> {
  fn add_keys(edit self, _number: Int, run: Run) {
    @by_unit.add(run.unit)
    @by_unit_and_procedure.add((run.unit, run.procedure.document.id))
  }
}

pub type State {
  pub readonly signatures: Int = 0,
  pub readonly requirements: store.Table<Id, Requirement> = store.Table(),
  pub readonly units: store.Table<Id, Unit> = store.Table(),
  pub readonly calibrations: store.Table<Int, Calibration, store.InMemory, CalibrationIndexes> =
    store.Table(),
  pub readonly revocations: store.Table<Int, Note> = store.Table(),  // By the entry that it named.
  pub readonly procedures: store.Table<(Id, Int), Procedure> = store.Table(),
  pub readonly runs: store.Table<Int, Run, store.InMemory, RunIndexes> = store.Table(),
  pub readonly plans: store.Table<Id, Plan> = store.Table(),
}

pub State is store.Tables

pub const database = saved_state.Database<State>.new()

pub State is saved_state.Stored {
  // This runs after every change, and nothing is saved if a rule is broken.
  fn rules(before: State, after: State, edit tx: saved_state.Tx) {
    is_fixed = after.requirements.all_old_rows(before.requirements, _ => false)
      and after.units.all_old_rows(before.units, _ => false)
      and after.calibrations.all_old_rows(before.calibrations, _ => false)
      and after.revocations.all_old_rows(before.revocations, _ => false)
      and after.procedures.all_old_rows(before.procedures, _ => false)
    kept_fixed = tx.keeps_rule("what was registered is never changed or removed", is_fixed)
    proved require kept_fixed

    // Two rules share this pass, since each `all_changes` compares the whole of a changed run.
    only_grows = after.runs.all_changes(before.runs, (_, old_run, new_run) => {
      run = new_run else return old_run is none
      if old_run is some(earlier) and not run.extends(earlier) { return false }

      // A Run's own claims compare a reading's time with the calibration that's recorded beside it.
      // This makes sure that those are the real time and the real calibration.
      every at in (old_run?.attempts.size else 0)..run.attempts.size {
        run.attempts[at].performed.at == tx.now
          and before.has_own_calibration(run, run.attempts[at])
      }
    })

    kept_growing =
      tx.keeps_rule("a run is only added to, with the true time and calibration", only_grows)
    proved require kept_growing

    // These don't rest on the checks above, so they still hold if one of those is weakened.
    if not tx.skips_proof {
      proved require after.preserves(before)
      proved require if before.is_in_order() { after.is_in_order() }
    }
  }
}

pub fn State.sign(edit self, by: Name, at: Moment) -> Signature {
  @signatures += 1
  Signature { number: @signatures, by, at }
}

pub fn State.add_requirement(edit self, id: Id, text: Prose, signed: Signature) {
  if @requirements.has(id) { fail Rejection.exists }
  if @requirements.size() >= max_requirements { fail Rejection.full }
  @requirements.insert(id, Requirement { text, signed })
}

pub fn State.add_unit(edit self, id: Id, description: Prose, signed: Signature) {
  if @units.has(id) { fail Rejection.exists }
  if @units.size() >= max_units { fail Rejection.full }
  @units.insert(id, Unit { description, signed })
}

// ## Calibrations

spec fn State.is_calibration_of(self, number: Int, instrument: Id, symbol: Symbol) -> Bool {
  @calibrations.row(number) is some(calibration)
    and calibration.certificate.instrument == instrument
    and calibration.certificate.symbol == symbol
}

spec fn State.came_into_force(self, number: Int, instrument: Id, symbol: Symbol) -> Bool {
  @is_calibration_of(number, instrument, symbol)
    and @calibrations.row(number)?.only_corrects == false
}

// The one that came into force last is the one in force, whatever its due date. If it's revoked,
// the one before it doesn't come back.
spec fn State.is_in_force(self, number: Int, instrument: Id, symbol: Symbol) -> Bool {
  @came_into_force(number, instrument, symbol)
    and @calibrations.row(number) is some(calibration)
    and not @is_revoked(calibration)
    and every other: Int {
      if @came_into_force(other, instrument, symbol) { other <= number }
    }
}

pub fn State.current_calibration(self, instrument: Id, symbol: Symbol) -> Calibration? {
  claim if result is some(found) {
    any number: Int {
      @is_in_force(number, instrument, symbol) and @calibrations.row(number) == found
    }
  }

  claim every number: Int {
    if @is_in_force(number, instrument, symbol) { result == @calibrations.row(number) }
  }

  latest = try @calibrations.get(try @last_in_force(instrument, symbol))
  if @revocation_reaching(latest) is none { latest } else { none }
}

// Returns the number of the last entry to come into force, even if it has been revoked since.
pub fn State.last_in_force(self, instrument: Id, symbol: Symbol) -> Int? {
  claim if result is some(last) { @came_into_force(last, instrument, symbol) }
  claim every number: Int {
    if @came_into_force(number, instrument, symbol) { result is some(last) and number <= last }
  }

  var history = @calibrations.all_with_key(it => it.once_in_force, (instrument, symbol)).reversed()
  (try history.next()).key()
}

// An entry with the same instrument, unit of measure and text as an earlier one corrects it.
spec fn State.is_entry_of(self, number: Int, certificate: Certificate) -> Bool {
  @is_calibration_of(number, certificate.instrument, certificate.symbol)
    and @calibrations.row(number)?.certificate.reference == certificate.reference
}

// Whether it's an entry of the certificate from after the last one with exactly those figures.
pub spec fn State.is_correction(self, number: Int, used: Certificate) -> Bool {
  @is_entry_of(number, used) and every other: Int {
    if @calibrations.row(other)?.certificate == used { other < number }
  }
}

// They're in the order that they were entered.
fn State.entries_of(
  self,
  certificate: Certificate,
) -> store.Iter<Int, Calibration, store.InMemory, store.ByIndex<Int>> {
  @calibrations.all_with_key(it => it.by_certificate, certificate.key())
}

// Whether these are corrections of those figures, and no other has an earlier due date or a wider
// uncertainty than all of them and the figures themselves.
pub spec fn State.are_strictest(self, found: [Calibration], used: Certificate) -> Bool {
  (every entry in found {
    any number: Int {
      @is_correction(number, used) and @calibrations.row(number) == entry
    }
  })
    and every number: Int {
      if @is_correction(number, used) and @calibrations.row(number) is some(entry) {
        is_outdone(entry.certificate, found, used)
      }
    }
}

spec fn is_outdone(figures: Certificate, found: [Calibration], used: Certificate) -> Bool {
  (used.due <= figures.due or any it in found { it.certificate.due <= figures.due })
    and (used.uncertainty >= figures.uncertainty
      or any it in found { it.certificate.uncertainty >= figures.uncertainty })
}

// Returns the corrections of those figures, from the latest, that are stricter in some way than the
// figures and than every later one. No other can be the latest that a pass doesn't hold under.
pub fn State.strictest_corrections(self, used: Certificate) -> List<Calibration> {
  claim @are_strictest(result, used)

  var found = List<Calibration>(), due = used.due, uncertainty = used.uncertainty
  for row in @entries_of(used).reversed() {
    invariant is_outdone(Certificate { ..used, due, uncertainty }, found, used)
    invariant every entry in found {
      any number: Int {
        @is_correction(number, used) and @calibrations.row(number) == entry
      }
    }

    invariant every number: Int {
      if @is_entry_of(number, used)
          and not _rest.rows_left().has(number)
          and @calibrations.row(number) is some(entry) {
        entry.certificate != used
          and due <= entry.certificate.due
          and uncertainty >= entry.certificate.uncertainty
      }
    }

    entry = row.value()
    if entry.certificate == used { break }
    if entry.certificate.due < due or entry.certificate.uncertainty > uncertainty {
      due = min(due, entry.certificate.due)
      uncertainty = max(uncertainty, entry.certificate.uncertainty)
      found.push(entry)
    }
  }

  found
}

// Returns the number of a certificate's first entry, or none if it has never been entered.
fn State.first_entry(self, certificate: Certificate) -> Int? {
  claim if result is some(first) { @is_entry_of(first, certificate) }
  claim every number: Int {
    if @is_entry_of(number, certificate) { result is some(first) and first <= number }
  }

  var entries = @entries_of(certificate)
  (try entries.next()).key()
}

// Returns the number of the same certificate's entry before this one.
pub fn State.previous_entry(self, entry: Calibration) -> Int? {
  var earlier = @entries_of(entry.certificate).before(entry.number).reversed()
  (try earlier.next()).key()
}

// A certificate keeps the place that its first entry gave it, however often it's corrected.
fn State.is_older(self, certificate: Certificate, other: Certificate) -> Bool {
  @first_entry(certificate) is some(first) and @first_entry(other) is some(later) and first < later
}

// Whether a reading is under the current calibration of the instrument in its step's slot.
fn State.has_own_calibration(self, run: Run, attempt: Attempt) -> Bool {
  :reading(_, calibration) = attempt.observation else return true
  run.procedure.step(attempt.id.step)?.task is some(:measure(measurement))
    and run.instruments.get(measurement.slot) is some(instrument)
    and @current_calibration(instrument, measurement.symbol) == calibration
}

// Whether it has an entry from before every entry of the certificate that's in force.
spec fn State.predates_one_in_force(self, certificate: Certificate) -> Bool {
  any number: Int {
    @is_in_force(number, certificate.instrument, certificate.symbol)
      and @calibrations.row(number) is some(in_force)
      and any earlier: Int {
        @is_entry_of(earlier, certificate) and every other: Int {
          if @is_entry_of(other, in_force.certificate) { earlier < other }
        }
      }
  }
}

// Returns the calibration's number. Entering the current certificate again changes nothing.
pub fn State.calibrate(edit self, certificate: Certificate, signed: Signature) -> Int {
  claim if succeeds and @calibrations.size() > old @calibrations.size() {
    @calibrations.row(result) is some(entry)
      and entry.certificate == certificate
      and entry.only_corrects == (old self).predates_one_in_force(certificate)
  }

  current = @current_calibration(certificate.instrument, certificate.symbol)
  if current is some(same) and same.certificate == certificate { return same.number }

  if @calibrations.size() >= max_calibrations { fail Rejection.full }
  number = @calibrations.size() + 1
  only_corrects = current is some(in_force) and @is_older(certificate, in_force.certificate)
  @calibrations.insert(number, Calibration { number, certificate, signed, only_corrects })
  number
}

// A revocation reaches the entry that it names, and every entry of that certificate made by then.
pub spec fn State.is_revoked(self, calibration: Calibration) -> Bool {
  @revocations.row(calibration.number) is not none or any named: Int {
    @is_entry_of(named, calibration.certificate)
      and @revocations.row(named) is some(reason)
      and calibration.signed.number < reason.signed.number
  }
}

// Whether these are the revocations that name an entry of the certificate with that key.
pub spec fn State.are_revocations_on(self, reasons: [Note], key: (Text, Text, Text)) -> Bool {
  every reason: Note {
    reasons.has(reason) == any named: Int {
      @calibrations.row(named)?.certificate.key() == key and @revocations.row(named) == reason
    }
  }
}

// They're in the order that they were made. Each reading asks for them, so this goes through the
// certificate's entries or the lab's revocations, whichever are fewer.
pub fn State.revocations_on(self, certificate: Certificate) -> List<Note> {
  claim @are_revocations_on(result, certificate.key())

  key = certificate.key()
  numbers = if @calibrations.count_by(it => it.by_certificate, key) <= @revocations.size() {
    @entries_of(certificate).keys()
  } else {
    @revocations.all().keys().filter(it => @calibrations.get(it)?.certificate.key() == key)
  }

  prove every named: Int {
    if @revocations.row(named) is not none {
      numbers.has(named) == (@calibrations.row(named)?.certificate.key() == key)
    }
  }

  numbers.filter_map(number => @revocations.get(number)).sorted_by(reason => reason.signed.number)
}

// Returns the entry's own revocation, or else the first that reached it.
pub fn State.revocation_among(self, reasons: [Note], calibration: Calibration) -> Note? {
  proved require @are_revocations_on(reasons, calibration.certificate.key())
  claim (result is not none) == @is_revoked(calibration)

  if @revocations.get(calibration.number) is some(own) { return own }
  reasons.first_where(reason => reason.signed.number > calibration.signed.number)
}

fn State.revocation_reaching(self, calibration: Calibration) -> Note? {
  claim (result is not none) == @is_revoked(calibration)

  @revocation_among(@revocations_on(calibration.certificate), calibration)
}

// This is for a certificate that can't be trusted, or an instrument that's found to be out of
// tolerance. The passes that were read under it stop counting, and its failures stay.
pub fn State.revoke(edit self, number: Int, reason: Note) {
  named = @calibrations.get(number) else fail Rejection.no_calibration
  if @revocation_reaching(named) is not none { fail Rejection.no_calibration }
  @revocations.insert(number, reason)
}

// ## Procedures

// Returns 0 if none has been released.
pub fn State.current_revision(self, id: Id) -> Int { @procedures.count_under(id) }

pub fn State.is_current(self, procedure: Procedure) -> Bool {
  procedure.revision == @current_revision(procedure.document.id)
}

pub fn State.current_procedures(self) -> List<Procedure> {
  claim every procedure: Procedure { result.has(procedure) == @is_latest_release(procedure) }

  var current = List<Procedure>()
  for row in @procedures.all() {
    invariant every procedure in current { @is_latest_release(procedure) }
    invariant every key: (Id, Int) {
      if @procedures.row(key) is some(procedure) and @is_latest_release(procedure) {
        current.has(procedure) or _rest.rows_left().has(key)
      }
    }

    if @is_current(row.value()) { current.push(row.value()) }
  }

  current
}

// Whether an attempt at that step bears on the requirement. A later revision has the same step if
// it has the same text at the same number.
pub spec fn State.bears_on(self, procedure: Procedure, step: Int, requirement: Id) -> Bool {
  written = procedure.step(step) else return false
  written.verifies.has(requirement) or any revision: Int {
    revision > procedure.revision
      and @procedures.row((procedure.document.id, revision)) is some(later)
      and later.verifies_at(step, written.instruction, requirement)
  }
}

fn State.later_revisions(self, procedure: Procedure) -> store.Iter<(Id, Int), Procedure> {
  id = procedure.document.id
  @procedures.all().under(id).after((id, procedure.revision))
}

pub fn State.is_revised(self, procedure: Procedure) -> Bool {
  claim every revision: Int {
    if @procedures.row((procedure.document.id, revision)) is not none {
      result or revision <= procedure.revision
    }
  }

  var later = @later_revisions(procedure)
  later.next() is not none
}

// Returns the requirements that an attempt bears on. This reads every later revision, so ask a
// Hindsight instead.
pub fn State.requirements_of(self, run: Run, attempt: Attempt) -> List<Id> {
  claim every id: Id {
    result.has(id) == @bears_on(run.procedure, attempt.id.step, id)
  }

  written = run.step(attempt.id.step)
  spec procedure = run.procedure.document.id
  var found = Set.of(written.verifies)
  for row in @later_revisions(run.procedure) {
    invariant every id: Id {
      found.has(id)
        == (written.verifies.has(id) or any revision: Int {
          revision > run.procedure.revision
            and not _rest.rows_left().has((procedure, revision))
            and @procedures.row((procedure, revision)) is some(later)
            and later.verifies_at(attempt.id.step, written.instruction, id)
        })
    }

    // Unlike `value`, `read` doesn't copy the whole revision.
    found.extend(row.read(later => later.requirements_at(attempt.id.step, written.instruction)))
  }

  found.keys()
}

// With no revision, this returns the current one.
pub fn State.procedure(self, id: Id, revision: Int? = none) -> Procedure {
  @procedures.get((id, revision else @current_revision(id))) else fail Rejection.no_procedure
}

// Returns the revision. Sending the current text again changes nothing, since a new revision would
// supersede its evidence.
pub fn State.release(edit self, document: Document, signed: Signature) -> Int {
  claim if (old self).is_in_order() { @is_in_order() }

  for step in document.steps {
    if not step.verifies.all(id => @requirements.has(id)) { fail Rejection.no_requirement }
  }

  current = @current_revision(document.id)
  if @procedures.get((document.id, current)) is some(same) and same.document == document {
    return current
  }

  if @procedures.size() >= max_revisions { fail Rejection.full }
  revision = current + 1
  @procedures.insert((document.id, revision), Procedure { document, revision, signed })
  revision
}

// ## Runs

pub fn State.run(self, number: Int) -> Run { @runs.get(number) else fail Rejection.no_run }

pub fn State.save_run(edit self, number: Int, take run: Run) {
  claim if (old self).is_in_order() and (old self).runs.row(number) is some(was) {
    if (old run).preserves(was) and (is_settled(old run) or not is_settled(was)) { @is_in_order() }
  }

  @runs.put(number, run)
}

// They're in the order of their procedures, and then from the oldest.
pub fn State.run_numbers_of(self, unit: Id) -> List<Int> {
  if not @units.has(unit) { fail Rejection.no_unit }
  @runs.all_by(it => it.by_unit_and_procedure).under(unit).keys()
}

pub fn State.runs_on(self, unit: Id) -> store.Iter<Int, Run, store.InMemory, store.ByIndex<Int>> {
  @runs.all_with_key(it => it.by_unit, unit)
}

fn State.latest_run(self, procedure: Id, unit: Id) -> Run? {
  claim every number: Int {
    if @is_run_of(number, procedure, unit) { result is not none }
  }

  claim if result is some(run) {
    any number: Int {
      @is_latest_run(number, procedure, unit) and @runs.row(number) == run
    }
  }

  var history = @runs.all_with_key(it => it.by_unit_and_procedure, (unit, procedure)).reversed()
  (try history.next()).value()
}

// Returns the run's number. A unit's runs of one procedure come one after another, so that a second
// can't be used to get around a deviation in the first. Only the latest needs checking, since it
// couldn't have started unless those before it were settled.
pub fn State.start_run(edit self, id: Id, unit: Id, signed: Signature) -> Int {
  claim if (old self).is_in_order() { @is_in_order() }
  claim if succeeds {
    (old self).runs.row(result) is none
      and @runs.row(result) is some(run)
      and @procedures.row((id, @procedures.count_in(:under(id)))) == run.procedure
      and (run.unit, run.started) == (unit, signed)
      and run.attempts.is_empty()
  }

  procedure = @procedure(id)
  if not @units.has(unit) { fail Rejection.no_unit }
  if @latest_run(id, unit) is some(earlier) {
    if earlier.is_open() { fail Rejection.in_progress }
    if earlier.attempts.any(attempt => attempt.lacks_retest_approval()) {
      fail Rejection.unapproved
    }
  }

  if @runs.size() >= max_runs { fail Rejection.full }

  number = @runs.size() + 1
  @runs.insert(number, Run(procedure, unit, signed))
  number
}

// ## Plans

pub fn State.plan(self, id: Id) -> Plan { @plans.get(id) else fail Rejection.no_plan }

pub fn State.add_plan(edit self, id: Id, terms: Terms, signed: Signature) {
  if @plans.has(id) { fail Rejection.exists }
  if not terms.requirements.all(it => @requirements.has(it)) { fail Rejection.no_requirement }
  if @plans.size() >= max_plans { fail Rejection.full }
  @plans.insert(id, Plan(terms, signed))
}

fn State.is_tested(self, unit: Id, plan: Plan) -> Bool {
  claim result == @has_tested(unit, plan.terms.requirements)

  var hindsight = Hindsight(self)
  for row in @runs_on(unit) {
    invariant every number: Int {
      if @is_test_of(number, unit, plan.terms.requirements) { _rest.rows_left().has(number) }
    }

    run = row.value()
    for at, attempt in run.attempts {
      invariant every it in run.attempts[..at] {
        every id in plan.terms.requirements { not @bears_on(run.procedure, it.id.step, id) }
      }

      if plan.names_any(hindsight.requirements_of(run, attempt)) { return true }
    }
  }

  false
}

pub fn State.enrol(edit self, id: Id, unit: Id, signed: Signature) {
  var plan = @plan(id)
  if not @units.has(unit) { fail Rejection.no_unit }
  plan.enrol(unit, signed, @is_tested(unit, plan))
  @plans.put(id, plan)
}

fn State.is_own_work(self, unit: Id, name: Name) -> Bool {
  claim result == @has_worked_on(unit, name)

  for row in @runs_on(unit) {
    if row.value().is_work_of(name) { return true }
  }

  false
}

pub fn State.withdraw(edit self, id: Id, unit: Id, reason: Note) {
  var plan = @plan(id)
  plan.withdraw(unit, reason, @is_own_work(unit, reason.signed.by))
  @plans.put(id, plan)
}

// `accepted` is what the plan's result rests on now, or none unless every requirement is accepted.
pub fn State.approve(edit self, id: Id, reason: Note, accepted: Basis?) {
  var plan = @plan(id)
  if plan.enrolments.any(it => @is_own_work(it.unit, reason.signed.by)) { fail Rejection.own_work }
  basis = accepted else fail Rejection.not_accepted
  plan.approve(reason, basis)
  @plans.put(id, plan)
}
