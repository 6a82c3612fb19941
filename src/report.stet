// Words the replies to REPORT and TRACE, from what results.stet gathers.
import ./attempts { Attempt }
import ./evidence { Case, Status }
import ./hindsight { Hindsight }
import ./protocol { Reply }
import ./records
import ./rejection { Rejection }
import ./results { Results, standing_of }
import ./runs { Run }
import ./state { State }
import ./words { Id }

// Has a line for every requirement, whether or not anything tests it.
pub fn report(state: State, unit: Id) -> Reply {
  Results { cases, failures_elsewhere } = results.gather(state, unit)
  var details = List<Text>(), verified = 0
  for id, case in cases {
    status = case.status()
    if status.is_verified { verified += 1 }
    details.push(summary(state, id, case, status, failures_elsewhere))
  }

  Reply { details, status: "OK {verified} of {cases.size} verified" }
}

// Shows what a requirement's line in the report rests on.
pub fn trace(state: State, requirement: Id, unit: Id) -> Reply {
  Results { cases, failures_elsewhere } = results.gather(state, unit)
  case = cases.get(requirement) else fail Rejection.no_requirement
  status = case.status()
  var details: List<Text> = [summary(state, requirement, case, status, failures_elsewhere)]

  latest_passes = case.latest_passes()
  for place in case.places {
    need = if latest_passes.has(place) { "has evidence" } else { "needs evidence" }
    details.push("{place.procedure} rev {place.revision} step {place.step} {need}")
  }

  var hindsight = Hindsight(state)
  for row in state.runs.all() {
    details.append(traced_lines(edit hindsight, row.key(), row.value(), requirement, unit))
  }

  Reply { details, status: "OK {status.label}" }
}

fn summary(state: State, id: Id, case: Case, status: Status, elsewhere: Map<Id, Int>) -> Text {
  requirement = state.requirements.get(id) else panic("each case is of a registered requirement")
  "{id} {status.label} (steps {case.latest_passes().size}/{case.places.size}, "
    + "failures {case.failures.size}, on other units {elsewhere.get(id) else 0}): "
    + requirement.text
}

// Lists the run's attempts that bear on the requirement. On the unit itself, it also lists each
// setup that went wrong before one of those.
fn traced_lines(
  edit hindsight: Hindsight,
  number: Int,
  run: Run,
  requirement: Id,
  unit: Id,
) -> List<Text> {
  last = run.attempts.find_last_where(it => is_traced(edit hindsight, run, it, requirement, unit))
    else return []
  var lines = List<Text>()
  for at, attempt in run.attempts[..last + 1] {
    label: Text = if is_traced(edit hindsight, run, attempt, requirement, unit) {
      standing_of(edit hindsight, run, at).name
    } else if run.unit == unit and hindsight.requirements_of(run, attempt).is_empty() {
      standing = standing_of(edit hindsight, run, at)
      if standing is not :failure | :revoked | :corrected { continue }
      "setup {standing.name}"
    } else {
      continue
    }

    lines.push("Run {number}, {run.procedure.name()} on {run.unit}: {label}")
    for line in records.attempt_lines(edit hindsight, run, attempt) { lines.push("  {line}") }
  }

  lines
}

// On another unit, only a failure is.
fn is_traced(
  edit hindsight: Hindsight,
  run: Run,
  attempt: Attempt,
  requirement: Id,
  unit: Id,
) -> Bool {
  (run.unit == unit or attempt.is_failure())
    and hindsight.requirements_of(run, attempt).has(requirement)
}
