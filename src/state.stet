// The stored records, and the rules that every change to them has to follow.
part state_calibrations, state_specs

import time
import server/saved_state
import server/store
import ./attempts { Attempt }
import ./calibrations { Calibration, Certificate }
import ./plans { Plan, Terms }
import ./procedures { Document, Procedure, Step }
import ./rejection { Rejection }
import ./runs { Run }
import ./signatures { Note, Signature }
import ./words { Id, Name, Prose, Symbol }

const max_requirements = 10_000
const max_units = 100_000
const max_calibrations = 100_000
const max_revisions = 10_000  // Of all procedures together.
const max_runs = 100_000
const max_plans = 1_000

pub data Requirement { text: Prose, signed: Signature }
pub data Unit { description: Prose, signed: Signature }

pub data CalibrationIndexes {
  by_instrument: store.Index<(Text, Text)>,
  by_certificate: store.Index<(Text, Text, Text)>,
  once_in_force: store.Index<(Text, Text)>,
}

CalibrationIndexes is store.Indexes<Int, Calibration> {
  fn add_keys(edit self, _number: Int, calibration: Calibration) {
    Certificate { instrument, symbol, reference, .. } = calibration.certificate
    @by_instrument.add((instrument, symbol))
    @by_certificate.add((instrument, symbol, reference))
    if not calibration.only_corrects { @once_in_force.add((instrument, symbol)) }
  }
}

pub data RunIndexes { by_unit: store.Index<Text>, by_unit_and_procedure: store.Index<(Text, Text)> }

RunIndexes is store.Indexes<Int, Run> {
  fn add_keys(edit self, _number: Int, run: Run) {
    @by_unit.add(run.unit)
    @by_unit_and_procedure.add((run.unit, run.procedure.document.id))
  }
}

pub type State {
  pub readonly signatures: Int = 0,
  pub readonly requirements: store.Table<Id, Requirement> = store.Table(),
  pub readonly units: store.Table<Id, Unit> = store.Table(),
  pub readonly calibrations: store.Table<Int, Calibration, store.InMemory, CalibrationIndexes> =
    store.Table(),
  pub readonly revocations: store.Table<Int, Note> = store.Table(),  // By the entry that it named.
  pub readonly procedures: store.Table<(Id, Int), Procedure> = store.Table(),
  pub readonly runs: store.Table<Int, Run, store.InMemory, RunIndexes> = store.Table(),
  pub readonly plans: store.Table<Id, Plan> = store.Table(),
}

pub State is store.Tables

pub const database = saved_state.Database<State>.new()

pub State is saved_state.Stored {
  // This runs after every change, and nothing is saved if a rule is broken.
  fn rules(before: State, after: State, edit tx: saved_state.Tx) {
    is_fixed = after.requirements.all_old_rows(before.requirements, _ => false)
      and after.units.all_old_rows(before.units, _ => false)
      and after.calibrations.all_old_rows(before.calibrations, _ => false)
      and after.revocations.all_old_rows(before.revocations, _ => false)
      and after.procedures.all_old_rows(before.procedures, _ => false)
    kept_fixed = tx.keeps_rule("what was registered is never changed or removed", is_fixed)
    proved require kept_fixed

    // Two rules share this pass, since each `all_changes` compares the whole of a changed run.
    only_grows = after.runs.all_changes(before.runs, (_, old_run, new_run) => {
      run = new_run else return old_run is none
      if old_run is some(earlier) and not run.extends(earlier) { return false }

      // A Run's own claims compare a reading's time with the calibration that's recorded beside it.
      // This makes sure that those are the real time and the real calibration.
      every at in (old_run?.attempts.size else 0)..run.attempts.size {
        run.attempts[at].performed.at == tx.now
          and before.has_own_calibration(run, run.attempts[at])
      }
    })

    kept_growing =
      tx.keeps_rule("a run is only added to, with the true time and calibration", only_grows)
    proved require kept_growing

    // These don't rest on the checks above, so they still hold if one of those is weakened.
    if not tx.skips_proof {
      proved require after.preserves(before)
      proved require if before.is_in_order() { after.is_in_order() }
    }
  }
}

// Whether a reading is under the current calibration of the instrument in its step's slot.
fn State.has_own_calibration(self, run: Run, attempt: Attempt) -> Bool {
  :reading(_, calibration) = attempt.observation else return true
  run.procedure.step(attempt.id.step)?.task is some(:measure(measurement))
    and run.instruments.get(measurement.slot) is some(instrument)
    and @current_calibration(instrument, measurement.symbol) == calibration
}

pub fn State.sign(edit self, by: Name, at: Moment) -> Signature {
  @signatures += 1
  Signature { number: @signatures, by, at }
}

pub fn State.add_requirement(edit self, id: Id, text: Prose, signed: Signature) {
  if @requirements.has(id) { fail Rejection.exists }
  if @requirements.size() >= max_requirements { fail Rejection.full }
  @requirements.insert(id, Requirement { text, signed })
}

pub fn State.add_unit(edit self, id: Id, description: Prose, signed: Signature) {
  if @units.has(id) { fail Rejection.exists }
  if @units.size() >= max_units { fail Rejection.full }
  @units.insert(id, Unit { description, signed })
}

// ## Procedures

// Returns 0 if none has been released.
pub fn State.current_revision(self, id: Id) -> Int { @procedures.count_under(id) }

pub fn State.is_current(self, procedure: Procedure) -> Bool {
  procedure.revision == @current_revision(procedure.document.id)
}

pub fn State.current_procedures(self) -> List<Procedure> {
  claim every procedure: Procedure { result.has(procedure) == @is_latest_release(procedure) }

  var current = List<Procedure>()
  for row in @procedures.all() {
    invariant every procedure in current { @is_latest_release(procedure) }
    invariant every key: (Id, Int) {
      if @procedures.row(key) is some(procedure) and @is_latest_release(procedure) {
        current.has(procedure) or _rest.rows_left().has(key)
      }
    }

    if @is_current(row.value()) { current.push(row.value()) }
  }

  current
}

// With no revision, this returns the current one.
pub fn State.procedure(self, id: Id, revision: Int? = none) -> Procedure {
  @procedures.get((id, revision else @current_revision(id))) else fail Rejection.no_procedure
}

// Returns the revision. Sending the current text again changes nothing, since a new revision would
// supersede its evidence.
pub fn State.release(edit self, document: Document, signed: Signature) -> Int {
  claim if (old self).is_in_order() { @is_in_order() }

  for step in document.steps {
    if not step.verifies.all(id => @requirements.has(id)) { fail Rejection.no_requirement }
  }

  current = @current_revision(document.id)
  if @procedures.get((document.id, current)) is some(same) and same.document == document {
    return current
  }

  if @procedures.size() >= max_revisions { fail Rejection.full }
  revision = current + 1
  @procedures.insert((document.id, revision), Procedure { document, revision, signed })
  revision
}

// ## Runs

pub fn State.run(self, number: Int) -> Run { @runs.get(number) else fail Rejection.no_run }

pub fn State.save_run(edit self, number: Int, take run: Run) {
  claim if (old self).is_in_order() and (old self).runs.row(number) is some(was) {
    if (old run).preserves(was) and (is_settled(old run) or not is_settled(was)) { @is_in_order() }
  }

  @runs.put(number, run)
}

// They're in the order of their procedures, and then from the oldest.
pub fn State.run_numbers_of(self, unit: Id) -> List<Int> {
  if not @units.has(unit) { fail Rejection.no_unit }
  @runs.all_by(it => it.by_unit_and_procedure).under(unit).keys()
}

pub fn State.runs_on(self, unit: Id) -> store.Iter<Int, Run, store.InMemory, store.ByIndex<Int>> {
  @runs.all_with_key(it => it.by_unit, unit)
}

fn State.latest_run(self, procedure: Id, unit: Id) -> Run? {
  claim every number: Int {
    if @is_run_of(number, procedure, unit) { result is not none }
  }

  claim if result is some(run) {
    any number: Int {
      @is_latest_run(number, procedure, unit) and @runs.row(number) == run
    }
  }

  var history = @runs.all_with_key(it => it.by_unit_and_procedure, (unit, procedure)).reversed()
  (try history.next()).value()
}

// Returns the run's number. A unit's runs of one procedure come one after another, so that a second
// can't be used to get around a deviation in the first. Only the latest needs checking, since it
// couldn't have started unless those before it were settled.
pub fn State.start_run(edit self, id: Id, unit: Id, signed: Signature) -> Int {
  claim if (old self).is_in_order() { @is_in_order() }
  claim if succeeds {
    (old self).runs.row(result) is none
      and @runs.row(result) is some(run)
      and @procedures.row((id, @procedures.count_in(:under(id)))) == run.procedure
      and (run.unit, run.started) == (unit, signed)
      and run.attempts.is_empty()
  }

  procedure = @procedure(id)
  if not @units.has(unit) { fail Rejection.no_unit }
  if @latest_run(id, unit) is some(earlier) {
    if earlier.is_open() { fail Rejection.in_progress }
    if earlier.attempts.any(attempt => attempt.lacks_retest_approval()) {
      fail Rejection.unapproved
    }
  }

  if @runs.size() >= max_runs { fail Rejection.full }

  number = @runs.size() + 1
  @runs.insert(number, Run(procedure, unit, signed))
  number
}

// ## Plans

pub fn State.plan(self, id: Id) -> Plan { @plans.get(id) else fail Rejection.no_plan }

pub fn State.add_plan(edit self, id: Id, terms: Terms, signed: Signature) {
  if @plans.has(id) { fail Rejection.exists }
  if not terms.requirements.all(it => @requirements.has(it)) { fail Rejection.no_requirement }
  if @plans.size() >= max_plans { fail Rejection.full }
  @plans.insert(id, Plan(terms, signed))
}

pub fn State.save_plan(edit self, id: Id, take plan: Plan) { @plans.put(id, plan) }
