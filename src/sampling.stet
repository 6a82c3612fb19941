// Changes a plan's sample, and approves its result. Each request is refused here for what it names
// and for what the units' runs show, and only then by the Plan, for want of room.
import ./hindsight { Hindsight }
import ./plans { Plan }
import ./rejection { Rejection }
import ./signatures { Note, Signature }
import ./state { State }
import ./verdicts
import ./words { Id, Name }

pub fn enrol(edit state: State, id: Id, unit: Id, signed: Signature) {
  var plan = state.plan(id)
  if not state.units.has(unit) { fail Rejection.no_unit }
  if plan.has_enrolled(unit) { fail Rejection.exists }
  if is_tested(state, unit, plan) { fail Rejection.tested }
  plan.enrol(unit, signed)
  state.save_plan(id, plan)
}

pub fn withdraw(edit state: State, id: Id, unit: Id, reason: Note) {
  var plan = state.plan(id)
  at = plan.find_in_sample(unit) else fail Rejection.not_enrolled
  if is_own_work(state, unit, reason.signed.by) { fail Rejection.own_work(:engineer) }
  plan.withdraw(at, reason)
  state.save_plan(id, plan)
}

pub fn approve(edit state: State, id: Id, reason: Note) {
  var plan = state.plan(id)
  if plan.enrolments.any(it => is_own_work(state, it.unit, reason.signed.by)) {
    fail Rejection.own_work(:engineer)
  }

  basis = verdicts.accepted_basis(state, plan) else fail Rejection.not_accepted
  plan.approve(reason, basis)
  state.save_plan(id, plan)
}

fn is_tested(state: State, unit: Id, plan: Plan) -> Bool {
  claim result == state.has_tested(unit, plan.terms.requirements)

  var hindsight = Hindsight(state)
  for row in state.runs_on(unit) {
    invariant every number: Int {
      if state.is_test_of(number, unit, plan.terms.requirements) { _rest.rows_left().has(number) }
    }

    run = row.value()
    for at, attempt in run.attempts {
      invariant every it in run.attempts[..at] {
        every id in plan.terms.requirements { not state.bears_on(run.procedure, it.id.step, id) }
      }

      if plan.names_any(hindsight.requirements_of(run, attempt)) { return true }
    }
  }

  false
}

fn is_own_work(state: State, unit: Id, name: Name) -> Bool {
  claim result == state.has_worked_on(unit, name)

  for row in state.runs_on(unit) {
    if row.value().is_work_of(name) { return true }
  }

  false
}
