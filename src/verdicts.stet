// Judges a plan's requirements by the statuses of its units.
part verdicts_specs

import ./evidence { Status }
import ./hindsight { Hindsight }
import ./plans { Basis, Enrolment, Plan }
import ./protocol { Reply }
import ./results { Coverage, Finding }
import ./state { State }
import ./words { Id }

// A unit that was ever enrolled, and what was found for each of the plan's requirements.
data Member { unit: Id, is_in_sample: Bool, findings: Map<Id, Finding> }

fn members_of(state: State, coverage: Coverage, plan: Plan) -> List<Member> {
  proved require coverage.is_of(state)
  claim are_members(result, state, plan)

  requirements = Set.of(plan.terms.requirements)
  var hindsight = Hindsight(state)
  plan.enrolments.map(it => Member {
    unit: it.unit,
    is_in_sample: it.is_in_sample(),
    findings: results.findings(edit hindsight, coverage, it.unit, requirements),
  })
}

fn Member.finding(self, requirement: Id) -> Finding {
  @findings.get(requirement) else panic("it has a finding for each of the plan's requirements")
}

fn Member.status(self, requirement: Id) -> Status { @finding(requirement).status }

// A withdrawn unit no longer holds up the verdict while it's `incomplete`, so any failure of it
// counts until it has passed on retest.
fn Member.has_failed(self, requirement: Id) -> Bool {
  Finding { status, has_failure } = @finding(requirement)
  if @is_in_sample { status is :failed } else { has_failure and status is not :passed_on_retest }
}

fn Member.has_passed(self, requirement: Id) -> Bool {
  @is_in_sample and @status(requirement).is_verified
}

type Outcome = accepted | rejected | incomplete

// Only the claims read `state`.
fn outcome_of(state: State, plan: Plan, members: [Member], requirement: Id) -> Outcome {
  proved require are_members(members, state, plan), plan.terms.requirements.has(requirement)
  claim (result is :accepted) == is_accepted(state, plan, requirement)
  claim (result is :rejected) == (failed_units(state, plan, requirement) > plan.terms.allowed)

  // Withdrawn or not, no more units than are allowed have a failure that a retest hasn't made good.
  claim if result is :accepted {
    plan.enrolments.count(it => has_open_failure(state, it.unit, requirement)) <= plan.terms.allowed
  }

  if members.count(it => it.has_failed(requirement)) > plan.terms.allowed { return :rejected }

  is_decided = members.all(
    it => not it.is_in_sample or it.has_passed(requirement) or it.has_failed(requirement)
  )
  if plan.has_full_sample() and is_decided { :accepted } else { :incomplete }
}

// ## Approvals

fn is_all_accepted(state: State, plan: Plan, members: [Member]) -> Bool {
  proved require are_members(members, state, plan)
  claim result == has_accepted_all(state, plan)

  plan.terms.requirements.all(id => outcome_of(state, plan, members, id) is :accepted)
}

// Returns what an approval would be signed for now, or none unless every requirement is accepted.
pub fn accepted_basis(state: State, plan: Plan) -> Basis? {
  claim (result is not none) == has_accepted_all(state, plan)
  claim if result is some(basis) { results.is_basis_of(basis, state, plan) }

  members = members_of(state, Coverage(state), plan)
  if is_all_accepted(state, plan, members) { results.basis_of(state, plan) } else { none }
}

type Approval = unapproved | approved | lapsed

fn approval_of(state: State, plan: Plan, members: [Member]) -> Approval {
  proved require are_members(members, state, plan)
  claim (result is :unapproved) == plan.approvals.is_empty()
  claim (result is :approved)
    == (has_accepted_all(state, plan)
      and plan.signed_for is some(basis)
      and results.is_basis_of(basis, state, plan))

  signed_for = plan.signed_for else return :unapproved
  stands = is_all_accepted(state, plan, members) and results.basis_of(state, plan) == signed_for
  if stands { :approved } else { :lapsed }
}

// ## Units outside the plan

// Returns how many of them are `failed`, for each requirement that has any.
fn count_failed_outside(state: State, coverage: Coverage, plan: Plan) -> Map<Id, Int> {
  proved require coverage.is_of(state)

  enrolled = Set.of(plan.units())
  requirements = Set.of(plan.terms.requirements)
  var counts = Map<Id, Int>(), hindsight = Hindsight(state)
  for unit in state.units.all().keys() {
    if enrolled.has(unit) { continue }

    // No other requirement can be `failed`.
    suspects = results.ever_failed(edit hindsight, unit, requirements)
    for id, finding in results.findings(edit hindsight, coverage, unit, suspects) {
      if finding.status is :failed { counts.increment(id) }
    }
  }

  counts
}

// ## The reply

pub fn verdict(state: State, id: Id) -> Reply {
  plan = state.plan(id)
  coverage = Coverage(state)
  members = members_of(state, coverage, plan)
  failed_outside = count_failed_outside(state, coverage, plan)

  var details: List<Text> = [plan.heading(id)], accepted = 0
  for enrolment in plan.enrolments { details.push(enrolment_line(enrolment)) }

  for requirement in plan.terms.requirements {
    outcome = outcome_of(state, plan, members, requirement)
    if outcome is :accepted { accepted += 1 }
    counts = counts_text(plan, members, requirement, failed_outside.get(requirement) else 0)
    written =
      state.requirements.get(requirement) else panic("a plan names only registered requirements")
    details.push("{requirement} {outcome.name} ({counts}): {written.text}")
    details.append(unit_lines(members, requirement))
  }

  for reason in plan.approvals { details.push("approved {reason.line()}") }

  total = plan.terms.requirements.size
  approval = approval_of(state, plan, members)
  Reply { details, status: "OK {accepted} of {total} accepted, {approval.name}" }
}

fn enrolment_line(enrolment: Enrolment) -> Text {
  line = "{enrolment.unit}, enrolled {enrolment.signed.text()}"
  if enrolment.withdrawn is some(reason) { "{line}, withdrawn {reason.line()}" } else { line }
}

fn counts_text(plan: Plan, members: [Member], requirement: Id, failed_outside: Int) -> Text {
  passed = members.count(it => it.has_passed(requirement))
  on_retest = members.count(it => it.is_in_sample and it.status(requirement) is :passed_on_retest)
  failed = members.count(it => it.has_failed(requirement))
  "passed {passed}/{plan.terms.size}, on retest {on_retest}, "
    + "failed {failed}, failed outside {failed_outside}"
}

fn unit_lines(members: [Member], requirement: Id) -> List<Text> {
  members.filter_map(member => {
    Finding { status, has_failure } = member.finding(requirement)
    is_listed = if member.is_in_sample { status is not :passed } else { has_failure }
    if is_listed { "  {member.unit} {status.label}" } else { none }
  })
}
