// What a request may do, for the claims in commands.stet. `was` is a run or a plan as the request
// found it.
part of commands

// ## What's left to quality

spec fn has_same_setup(state: State, earlier: State) -> Bool {
  identical(state.requirements, earlier.requirements)
    and identical(state.procedures, earlier.procedures)
    and identical(state.calibrations, earlier.calibrations)
    and identical(state.revocations, earlier.revocations)
    and identical(state.plans, earlier.plans)
}

spec fn has_same_rulings(state: State, earlier: State) -> Bool {
  every number: Int {
    if state.runs.row(number) is some(run) { keeps_rulings(run, earlier.runs.row(number)) }
  }
}

spec fn keeps_rulings(run: Run, was: Run?) -> Bool {
  every at, attempt in run.attempts {
    before = was?.attempts.get(at)
    attempt.continued == before?.continued and attempt.retest == before?.retest
  }
}

// ## Runs

spec fn keeps_waiting(state: State, earlier: State, sender: Name) -> Bool {
  every number: Int {
    if earlier.runs.row(number) is some(was) {
      state.runs.row(number) is some(run) and keeps_own_pass_waiting(run, was, sender)
    }
  }
}

// If the sender had the run or had made its waiting pass, whether that same pass is still waiting.
spec fn keeps_own_pass_waiting(run: Run, was: Run, sender: Name) -> Bool {
  is_own = was.is_held_by(sender) or was.attempts.last()?.performed.by == sender
  if is_own and was.awaits_witness() {
    run.awaits_witness() and run.attempts.last() == was.attempts.last()
  }
}

spec fn keeps_roles(state: State, earlier: State, sender: Name) -> Bool {
  every number: Int {
    if state.runs.row(number) is some(run) {
      match earlier.runs.row(number) {
        some(was) => run.keeps_roles(was)
          and (run.attempts.size == was.attempts.size or was.is_held_by(sender))
        none => run.attempts.size == 0 and run.is_held_by(sender)
      }
    }
  }
}

spec fn is_fit_for_slot(state: State, number: Int, slot: Id, instrument: Id, now: Moment) -> Bool {
  state.runs.row(number) is some(run) and suits_slot(state, run, slot, instrument, now)
}

spec fn suits_slot(state: State, run: Run, slot: Id, instrument: Id, now: Moment) -> Bool {
  every step in run.procedure.document.steps {
    if step.task is :measure(measurement) and measurement.slot == slot {
      suits(state.current_calibration(instrument, measurement.symbol), measurement, now)
    }
  }
}

spec fn records(run: Run, action: Action, signed: Signature) -> Bool {
  match action {
    :use(slot, instrument) => run.instruments.get(slot) == instrument
    :read(step, value, symbol) => run.attempts.last() is some(last)
      and (last.id.step, last.performed) == (step, signed)
      and last.observation is :reading(recorded, calibration)
      and (recorded, calibration.certificate.symbol) == (value, symbol)
    :check(step, is_good) => run.attempts.last() is some(last)
      and (last.id.step, last.performed) == (step, signed)
      and last.observation == :inspection(is_good)
    :confirm(id) => run.attempts.any(it => it.id == id and it.witness == :confirmed(signed))
    :dispute(id, text) =>
      run.attempts.any(it => it.id == id and it.witness == :disputed(Note { text, signed }))
    :explain(id, text) =>
      run.attempts.any(it => it.id == id and it.explanation == Note { text, signed })
    :retest(id, text) => run.attempts.any(it => it.id == id and it.retest == Note { text, signed })
    :continue_past(id, text) =>
      run.attempts.any(it => it.id == id and it.continued == Note { text, signed })
    :abort(text) => run.aborted == Note { text, signed }
    :hand_over(name, _) => run.is_held_by(name)
  }
}

spec fn changes_hands_as_asked(
  run: Run,
  was: Run,
  action: Action,
  person: Person,
  people: People,
  signed: Signature,
) -> Bool {
  :hand_over(name, text) = action else return run.handovers == was.handovers
  is_allowed = (was.is_held_by(signed.by) or person.role is :quality)
    and not was.is_complete()
    and was.aborted is none
    and people.lists_tester(name)
  is_allowed
    and if was.is_held_by(name) {
      run.handovers == was.handovers
    } else {
      run.handovers.size == was.handovers.size + 1
        and run.handovers.last() is some(added)
        and added.to == name
        and added.reason == Note { text, signed }
    }
}

// ## Plans

// In these, `state` has the records that the request found.

spec fn enrols_only_untested(plan: Plan, was: Plan?, state: State) -> Bool {
  every at in (was?.enrolments.size else 0)..plan.enrolments.size {
    not state.has_tested(plan.enrolments[at].unit, plan.terms.requirements)
  }
}

spec fn withdraws_only_others_work(plan: Plan, was: Plan?, state: State, sender: Name) -> Bool {
  every at, enrolment in plan.enrolments {
    if enrolment.withdrawn is some(reason) and was?.enrolments.get(at)?.withdrawn is none {
      reason.signed.by == sender and not state.has_worked_on(enrolment.unit, sender)
    }
  }
}

spec fn is_newly_approved(plan: Plan, was: Plan?) -> Bool {
  plan.approvals.size != (was?.approvals.size else 0)
    or not identical(plan.signed_for, was?.signed_for)
}

spec fn approves_only_others_work(plan: Plan, was: Plan?, state: State, sender: Name) -> Bool {
  if is_newly_approved(plan, was) {
    plan.approvals.size == (was?.approvals.size else 0) + 1
      and plan.approvals.last()?.signed.by == sender
      and every enrolment in plan.enrolments { not state.has_worked_on(enrolment.unit, sender) }
  }
}

spec fn approves_only_what_was_found(plan: Plan, was: Plan?, state: State) -> Bool {
  if is_newly_approved(plan, was) {
    was is some(found)
      and verdicts.has_accepted_all(state, found)
      and plan.signed_for is some(basis)
      and results.is_basis_of(basis, state, found)
  }
}
