// What the stored records say about a requirement, for the claims in this module.
part of results

// A fact comes from a current revision, or from a run on the unit.
spec fn is_on_record(state: State, unit: Id, requirement: Id, fact: Fact) -> Bool {
  (any procedure: Procedure {
    state.is_latest_release(procedure) and asks_for(procedure, requirement, fact)
  }) or any number: Int { run_shows(state, number, unit, requirement, fact) }
}

pub spec fn has_failure_on_record(state: State, unit: Id, requirement: Id) -> Bool {
  any failure: Failure { is_on_record(state, unit, requirement, :failure(failure)) }
}

pub spec fn status_on_record(state: State, unit: Id, requirement: Id) -> Status {
  has_place = any place: Place { is_on_record(state, unit, requirement, :place(place)) }
  if not has_answered_every_failure(state, unit, requirement) { return :failed }
  if not has_place { return :uncovered }
  if not has_passed_every_place(state, unit, requirement) { return :incomplete }
  if has_failure_on_record(state, unit, requirement) { :passed_on_retest } else { :passed }
}

spec fn has_answered_every_failure(state: State, unit: Id, requirement: Id) -> Bool {
  every failure: Failure {
    if is_on_record(state, unit, requirement, :failure(failure)) {
      is_answered_on_record(state, unit, requirement, failure)
    }
  }
}

spec fn is_answered_on_record(state: State, unit: Id, requirement: Id, failure: Failure) -> Bool {
  failure.retest_approved is some(approved) and any pass: Pass {
    is_on_record(state, unit, requirement, :pass(pass))
      and pass.performed > approved
      and (pass.place == failure.place
        or not is_on_record(state, unit, requirement, :place(failure.place)))
  }
}

spec fn has_passed_every_place(state: State, unit: Id, requirement: Id) -> Bool {
  every place: Place {
    if is_on_record(state, unit, requirement, :place(place)) {
      any pass: Pass {
        is_on_record(state, unit, requirement, :pass(pass)) and pass.place == place
      }
    }
  }
}

spec fn asks_for(procedure: Procedure, requirement: Id, fact: Fact) -> Bool {
  fact is :place(place) and is_in(place, procedure) and verifies(procedure, place.step, requirement)
}

spec fn run_shows(state: State, number: Int, unit: Id, requirement: Id, fact: Fact) -> Bool {
  state.runs.row(number) is some(run)
    and run.unit == unit
    and run.attempts.any(attempt => shows(state, run, attempt, requirement, fact))
}

spec fn shows(state: State, run: Run, attempt: Attempt, requirement: Id, fact: Fact) -> Bool {
  state.bears_on(run.procedure, attempt.id.step, requirement)
    and is_result(state, run, attempt, fact)
}

spec fn is_result(state: State, run: Run, attempt: Attempt, fact: Fact) -> Bool {
  match fact {
    :place(_) => false
    :pass(pass) => is_evidence(state, run, attempt)
      and is_in(pass.place, run.procedure)
      and pass.place.step == attempt.id.step
      and pass.performed == attempt.performed.number
    :failure(failure) => attempt.is_failure()
      and is_in(failure.place, run.procedure)
      and failure.place.step == attempt.id.step
      and failure.retest_approved == attempt.retest?.signed.number
  }
}

spec fn is_evidence(state: State, run: Run, attempt: Attempt) -> Bool {
  run.is_complete()
    and run.procedure.revision == state.procedures.count_in(:under(run.procedure.document.id))
    and (if attempt.observation is :reading(_, used) { not state.is_revoked(used) })
    and 1 <= attempt.id.step <= run.procedure.document.steps.size
    and evidence.is_sound_pass(attempt, run.procedure.document.steps[attempt.id.step - 1])
    and state.holds_under_corrections(attempt, run.procedure.document.steps[attempt.id.step - 1])
}

spec fn is_in(place: Place, procedure: Procedure) -> Bool {
  place.procedure == procedure.document.id and place.revision == procedure.revision
}

spec fn verifies(procedure: Procedure, step: Int, requirement: Id) -> Bool {
  1 <= step <= procedure.document.steps.size
    and procedure.document.steps[step - 1].verifies.has(requirement)
}

// ## Many units

pub spec fn finding_on_record(state: State, unit: Id, requirement: Id) -> Finding {
  Finding {
    status: status_on_record(state, unit, requirement),
    has_failure: has_failure_on_record(state, unit, requirement),
  }
}

pub spec fn is_basis_of(basis: Basis, state: State, plan: Plan) -> Bool {
  (every unit: Id { basis.sample.has(unit) == is_sampled(plan, unit) })
    and (every key: (Int, Int) {
      basis.evidence.has(key)
        == (state.runs.row(key.0) is some(run)
          and is_sampled(plan, run.unit)
          and stands_as(:evidence, state, plan, run, key.1))
    })
    and every key: (Int, Int) {
      basis.failures.has(key)
        == (state.runs.row(key.0) is some(run)
          and was_enrolled(plan, run.unit)
          and stands_as(:failure, state, plan, run, key.1))
    }
}

spec fn was_enrolled(plan: Plan, unit: Id) -> Bool {
  any it in plan.enrolments { it.unit == unit }
}

spec fn is_sampled(plan: Plan, unit: Id) -> Bool {
  any it in plan.enrolments { it.unit == unit and it.withdrawn is none }
}

// Whether the run has an attempt there that's evidence for one of the plan's requirements, or a
// failure of one.
spec fn stands_as(standing: Standing, state: State, plan: Plan, run: Run, at: Int) -> Bool {
  run.attempts.get(at) is some(attempt)
    and (any id in plan.terms.requirements { state.bears_on(run.procedure, attempt.id.step, id) })
    and if standing is :evidence { is_evidence(state, run, attempt) } else { attempt.is_failure() }
}

// ## Gathering

spec fn lists(cases: Map<Id, Case>, requirement: Id, fact: Fact) -> Bool {
  cases.get(requirement) is some(case) and case.has(fact)
}

// Whether `cases` is `earlier` with just the facts that `is_added` picks.
spec fn gains(
  cases: Map<Id, Case>,
  earlier: Map<Id, Case>,
  is_added: fn(Id, Fact) -> Bool,
) -> Bool {
  every id: Id {
    cases.has(id) == earlier.has(id) and every fact: Fact {
      lists(cases, id, fact) == (lists(earlier, id, fact) or is_added(id, fact))
    }
  }
}

spec fn Coverage.has(self, requirement: Id, place: Place) -> Bool {
  @places.get(requirement) is some(found) and found.has(place)
}

pub spec fn Coverage.is_of(self, state: State) -> Bool {
  every id: Id {
    every place: Place {
      @has(id, place) == any procedure: Procedure {
        state.is_latest_release(procedure) and asks_for(procedure, id, :place(place))
      }
    }
  }
}

// Whether this is `earlier` with just the places that `is_added` picks.
spec fn Coverage.gains(self, earlier: Coverage, is_added: fn(Id, Place) -> Bool) -> Bool {
  every id: Id {
    @places.has(id) == earlier.places.has(id) and every place: Place {
      @has(id, place) == (earlier.has(id, place) or is_added(id, place))
    }
  }
}
