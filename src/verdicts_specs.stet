// What the stored records say about a plan, for the claims in verdicts.stet.
part of verdicts

spec fn failed_units(state: State, plan: Plan, requirement: Id) -> Int {
  plan.enrolments.count(it => counts_as_failed(state, it, requirement))
}

spec fn counts_as_failed(state: State, enrolment: Enrolment, requirement: Id) -> Bool {
  results.status_on_record(state, enrolment.unit, requirement) is :failed
    or (enrolment.withdrawn is not none and has_open_failure(state, enrolment.unit, requirement))
}

// Whether the unit has ever failed the requirement, and doesn't now stand as passed on retest.
spec fn has_open_failure(state: State, unit: Id, requirement: Id) -> Bool {
  results.has_failure_on_record(state, unit, requirement)
    and results.status_on_record(state, unit, requirement) is not :passed_on_retest
}

spec fn is_accepted(state: State, plan: Plan, requirement: Id) -> Bool {
  plan.enrolments.count(it => it.withdrawn is none) == plan.terms.size
    and failed_units(state, plan, requirement) <= plan.terms.allowed
    and every it in plan.enrolments {
      if it.withdrawn is none {
        results.status_on_record(state, it.unit, requirement) is :passed | :passed_on_retest
          | :failed
      }
    }
}

pub spec fn has_accepted_all(state: State, plan: Plan) -> Bool {
  every id in plan.terms.requirements { is_accepted(state, plan, id) }
}

spec fn are_members(members: [Member], state: State, plan: Plan) -> Bool {
  members.size == plan.enrolments.size and every at, enrolment in plan.enrolments {
    members[at].is_in_sample == (enrolment.withdrawn is none)
      and every id in plan.terms.requirements {
        members[at].findings.get(id) == results.finding_on_record(state, enrolment.unit, id)
      }
  }
}

// However many units are withdrawn and replaced, no fewer count as failed.
pub proof fn no_change_of_sample_hides_a_failure(
  state: State,
  earlier: Plan,
  later: Plan,
  requirement: Id,
) {
  require later.preserves(earlier)
  claim failed_units(state, later, requirement) >= failed_units(state, earlier, requirement)

  prove failed_units(state, earlier, requirement)
    <= later.enrolments[..earlier.enrolments.size].count(
      it => counts_as_failed(state, it, requirement)
    )
}
