// What a request may do to a plan, for the claims in commands.stet. `was` is the plan before the
// request, and `state` has the records that the request found.
part of commands

spec fn enrols_only_untested(plan: Plan, was: Plan?, state: State) -> Bool {
  every at in (was?.enrolments.size else 0)..plan.enrolments.size {
    not state.has_tested(plan.enrolments[at].unit, plan.terms.requirements)
  }
}

spec fn withdraws_only_others_work(plan: Plan, was: Plan?, state: State, sender: Name) -> Bool {
  every at, enrolment in plan.enrolments {
    if enrolment.withdrawn is some(reason) and was?.enrolments.get(at)?.withdrawn is none {
      reason.signed.by == sender and not state.has_worked_on(enrolment.unit, sender)
    }
  }
}

spec fn is_newly_approved(plan: Plan, was: Plan?) -> Bool {
  plan.approvals.size != (was?.approvals.size else 0)
    or not identical(plan.signed_for, was?.signed_for)
}

spec fn approves_only_others_work(plan: Plan, was: Plan?, state: State, sender: Name) -> Bool {
  if is_newly_approved(plan, was) {
    plan.approvals.size == (was?.approvals.size else 0) + 1
      and plan.approvals.last()?.signed.by == sender
      and every enrolment in plan.enrolments { not state.has_worked_on(enrolment.unit, sender) }
  }
}

spec fn approves_only_what_was_found(plan: Plan, was: Plan?, state: State) -> Bool {
  if is_newly_approved(plan, was) {
    was is some(found)
      and verdicts.has_accepted_all(state, found)
      and plan.signed_for is some(basis)
      and results.is_basis_of(basis, state, found)
  }
}
