// Proves what a verified requirement means in the stored runs, with no mention of a Case.
part of results

// Every current step that verifies it has evidence on this unit, and every failure there was
// followed by quality's approval and then by evidence.
pub proof fn verified_means_tested(state: State, unit: Id, requirement: Id) {
  require state.is_in_order()
  claim if gather(state, unit) returns results
      and results.cases.get(requirement) is some(found)
      and found.status().is_verified {
    has_passed_every_step(state, unit, requirement)
      and has_retested_every_failure(state, unit, requirement)
  }

  prove every case: Case {
    if is_verified_case(case, state, unit, requirement) {
      has_passed_every_step(state, unit, requirement)
        and has_retested_every_failure(state, unit, requirement)
    }
  } by {
    prove every procedure: Procedure {
      every step in 1..=procedure.document.steps.size {
        if state.is_latest_release(procedure) and verifies(procedure, step, requirement) {
          is_passed(state, unit, procedure, step)
        }
      }
    } by {
      step_is_passed(case, state, unit, requirement, procedure, step)
    }

    prove every number: Int {
      if state.runs.row(number) is some(run) and run.unit == unit {
        every attempt in run.attempts {
          if attempt.is_failure() and state.bears_on(run.procedure, attempt.id.step, requirement) {
            is_retested(state, run, attempt, requirement)
          }
        }
      }
    } by {
      if state.runs.row(number) is some(run) and run.unit == unit {
        failures_are_retested(case, state, requirement, number, run)
      }
    }
  }
}

// A plan goes by `status_on_record`, so it judges a unit as the unit's own report does.
pub proof fn reports_status_on_record(state: State, unit: Id, requirement: Id) {
  claim if gather(state, unit) returns results and results.cases.get(requirement) is some(found) {
    found.status() == status_on_record(state, unit, requirement)
  }

  prove every case: Case {
    if is_case_of(case, state, unit, requirement) {
      case.due_status() == status_on_record(state, unit, requirement)
    }
  } by {
    case_agrees_with_record(case, state, unit, requirement)
  }
}

// A report is worked out from what's on record, and a handover changes none of that.
pub proof fn no_handover_changes_a_status(state: State, earlier: State, unit: Id, requirement: Id) {
  require state.differs_only_in_handovers(earlier)
  claim status_on_record(state, unit, requirement) == status_on_record(earlier, unit, requirement)

  prove every fact: Fact {
    is_on_record(state, unit, requirement, fact) == is_on_record(earlier, unit, requirement, fact)
  } by {
    prove every number: Int {
      run_shows(state, number, unit, requirement, fact)
        == run_shows(earlier, number, unit, requirement, fact)
    }
  }
}

// Whatever else is entered, a corrected pass stays out until its own figures are entered again.
pub proof fn only_its_own_figures_restore_a_pass(
  state: State,
  earlier: State,
  run: Run,
  attempt: Attempt,
) {
  require state.preserves(earlier), is_evidence(state, run, attempt)
  claim if attempt.observation is :reading(_, used)
      and not earlier.holds_under_corrections(attempt, run.step(attempt.id.step)) {
    any number: Int {
      earlier.calibrations.row(number) is none
        and state.calibrations.row(number)?.certificate == used.certificate
    }
  }
}

// Whatever else is entered, a revoked pass stays out for good.
pub proof fn nothing_restores_a_revoked_pass(
  state: State,
  earlier: State,
  run: Run,
  attempt: Attempt,
) {
  require state.preserves(earlier)
  require attempt.observation is :reading(_, used) and earlier.is_revoked(used)
  claim not is_evidence(state, run, attempt)
}

// Whatever is revised or entered, a unit that has failed a requirement always has.
pub proof fn nothing_hides_a_failure(state: State, earlier: State, unit: Id, requirement: Id) {
  require state.preserves(earlier), has_failure_on_record(earlier, unit, requirement)
  claim has_failure_on_record(state, unit, requirement)

  prove every number: Int {
    every at: Int {
      if is_failure_at(earlier, unit, requirement, number, at) {
        has_failure_on_record(state, unit, requirement)
      }
    }
  } by {
    prove is_failure_at(state, unit, requirement, number, at)
    failure_is_on_record(state, unit, requirement, number, at)
  }
}

spec fn has_passed_every_step(state: State, unit: Id, requirement: Id) -> Bool {
  every procedure: Procedure {
    every step in 1..=procedure.document.steps.size {
      if state.is_latest_release(procedure) and verifies(procedure, step, requirement) {
        is_passed(state, unit, procedure, step)
      }
    }
  }
}

spec fn is_passed(state: State, unit: Id, procedure: Procedure, step: Int) -> Bool {
  has_evidence(state, unit, (run, pass) => run.procedure == procedure and pass.id.step == step)
}

spec fn has_retested_every_failure(state: State, unit: Id, requirement: Id) -> Bool {
  every number: Int {
    if state.runs.row(number) is some(run) and run.unit == unit {
      every attempt in run.attempts {
        if attempt.is_failure() and state.bears_on(run.procedure, attempt.id.step, requirement) {
          is_retested(state, run, attempt, requirement)
        }
      }
    }
  }
}

// If the failure's revision has been superseded, any step that verifies the requirement will do.
spec fn is_retested(state: State, failed: Run, failure: Attempt, requirement: Id) -> Bool {
  failure.retest is some(approval) and has_evidence(state, failed.unit, (run, pass) => {
    pass.performed.number > approval.signed.number
      and verifies(run.procedure, pass.id.step, requirement)
      and if state.is_latest_release(failed.procedure) {
        run.procedure == failed.procedure and pass.id.step == failure.id.step
      }
  })
}

spec fn has_evidence(state: State, unit: Id, is_wanted: fn(Run, Attempt) -> Bool) -> Bool {
  any number: Int {
    state.runs.row(number) is some(run) and run.unit == unit and any attempt in run.attempts {
      is_evidence(state, run, attempt) and is_wanted(run, attempt)
    }
  }
}

// ## Lemmas

spec fn is_case_of(case: Case, state: State, unit: Id, requirement: Id) -> Bool {
  every fact: Fact {
    case.has(fact) == is_on_record(state, unit, requirement, fact)
  }
}

proof fn case_agrees_with_record(case: Case, state: State, unit: Id, requirement: Id) {
  require is_case_of(case, state, unit, requirement)
  claim case.due_status() == status_on_record(state, unit, requirement)
  claim (case.failures.size > 0) == has_failure_on_record(state, unit, requirement)

  prove every it: Place {
    case.places.has(it) == is_on_record(state, unit, requirement, :place(it))
  }

  prove every it: Pass {
    case.passes.has(it) == is_on_record(state, unit, requirement, :pass(it))
  }

  prove every it: Failure {
    case.failures.has(it) == is_on_record(state, unit, requirement, :failure(it))
  }

  prove every failure: Failure {
    case.is_answered(failure) == is_answered_on_record(state, unit, requirement, failure)
  }

  prove has_answered_every_failure(state, unit, requirement)
    == every failure in case.failures { case.is_answered(failure) }
  prove has_passed_every_place(state, unit, requirement) == case.has_every_pass()
  prove (case.places.size > 0)
    == any place: Place { is_on_record(state, unit, requirement, :place(place)) }
  prove (case.failures.size > 0) == has_failure_on_record(state, unit, requirement)
}

spec fn is_failure_at(state: State, unit: Id, requirement: Id, number: Int, at: Int) -> Bool {
  state.runs.row(number) is some(run)
    and run.unit == unit
    and run.attempts.get(at) is some(attempt)
    and attempt.is_failure()
    and state.bears_on(run.procedure, attempt.id.step, requirement)
}

proof fn failure_is_on_record(state: State, unit: Id, requirement: Id, number: Int, at: Int) {
  require is_failure_at(state, unit, requirement, number, at)
  claim has_failure_on_record(state, unit, requirement)

  run = state.runs.row(number) else return
  place = place_of(run.procedure, run.attempts[at].id.step)
  failure = Failure { place, retest_approved: run.attempts[at].retest?.signed.number }
  prove run_shows(state, number, unit, requirement, :failure(failure))
}

spec fn is_verified_case(case: Case, state: State, unit: Id, requirement: Id) -> Bool {
  state.is_in_order()
    and is_case_of(case, state, unit, requirement)
    and case.has_every_pass()
    and every failure in case.failures { case.is_answered(failure) }
}

proof fn step_is_passed(
  case: Case,
  state: State,
  unit: Id,
  requirement: Id,
  procedure: Procedure,
  step: Int,
) {
  require is_verified_case(case, state, unit, requirement)
  require state.is_latest_release(procedure), verifies(procedure, step, requirement)
  claim is_passed(state, unit, procedure, step)

  place = place_of(procedure, step)
  prove asks_for(procedure, requirement, :place(place))
  prove every pass in case.passes {
    if pass.place == place { is_passed(state, unit, procedure, step) }
  } by {
    prove case.has(:pass(pass))
  }
}

proof fn failures_are_retested(case: Case, state: State, requirement: Id, number: Int, run: Run) {
  require is_verified_case(case, state, run.unit, requirement), state.runs.row(number) == run
  claim every attempt in run.attempts {
    if attempt.is_failure() and state.bears_on(run.procedure, attempt.id.step, requirement) {
      is_retested(state, run, attempt, requirement)
    }
  } by {
    failure_is_retested(case, state, requirement, number, run, attempt)
  }
}

proof fn failure_is_retested(
  case: Case,
  state: State,
  requirement: Id,
  number: Int,
  run: Run,
  attempt: Attempt,
) {
  require is_verified_case(case, state, run.unit, requirement)
  require state.runs.row(number) == run, run.attempts.has(attempt), attempt.is_failure()
  require state.bears_on(run.procedure, attempt.id.step, requirement)
  claim is_retested(state, run, attempt, requirement)

  place = place_of(run.procedure, attempt.id.step)
  failure = Failure { place, retest_approved: attempt.retest?.signed.number }
  prove run_shows(state, number, run.unit, requirement, :failure(failure))
  prove case.has(:failure(failure))
  prove if state.is_latest_release(run.procedure) {
    asks_for(run.procedure, requirement, :place(place))
  }

  prove if state.is_latest_release(run.procedure) { case.has(:place(place)) }
  prove every pass in case.passes {
    if attempt.retest is some(approval)
        and pass.performed > approval.signed.number
        and (pass.place == place or not case.places.has(place)) {
      is_retested(state, run, attempt, requirement)
    }
  } by {
    prove case.has(:pass(pass))
  }
}
