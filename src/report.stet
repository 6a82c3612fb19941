// Words the replies to REPORT and TRACE, from what results.stet gathers.
import ./attempts { Attempt }
import ./evidence { Case, Status }
import ./hindsight { Hindsight }
import ./protocol { Reply }
import ./records
import ./rejection { Rejection }
import ./results { Entry, standing_of }
import ./runs { Run }
import ./state { State }
import ./words { Id }

// Has a line for every requirement, whether or not anything tests it.
pub fn report(state: State, unit: Id) -> Reply {
  entries = results.gather(state, unit)
  var details = List<Text>(), verified = 0
  for id, entry in entries {
    status = entry.case.status()
    if status.is_verified { verified += 1 }
    details.push(summary(state, id, entry, status))
  }

  Reply { details, status: "OK {verified} of {entries.size} verified" }
}

// Shows what a requirement's line in the report rests on.
pub fn trace(state: State, requirement: Id, unit: Id) -> Reply {
  entries = results.gather(state, unit)
  entry = entries.get(requirement) else fail Rejection.no_requirement
  status = entry.case.status()
  var details: List<Text> = [summary(state, requirement, entry, status)]

  latest_passes = entry.case.latest_passes()
  for place in entry.case.places {
    need = if latest_passes.has(place) { "has evidence" } else { "needs evidence" }
    details.push("{place.procedure} rev {place.revision} step {place.step} {need}")
  }

  var hindsight = Hindsight(state)
  for row in state.runs.all() {
    details.append(traced_lines(edit hindsight, row.key(), row.value(), requirement, unit))
  }

  Reply { details, status: "OK {status.label}" }
}

fn summary(state: State, id: Id, entry: Entry, status: Status) -> Text {
  requirement = state.requirements.get(id) else panic("entries are made from this table")
  Case { places, failures, .. } = entry.case
  "{id} {status.label} (steps {entry.case.latest_passes().size}/{places.size}, "
    + "failures {failures.size}, on other units {entry.failures_on_other_units}): "
    + requirement.text
}

// Lists the run's attempts that bear on the requirement. On the unit itself, it also lists each
// setup that went wrong before one of those.
fn traced_lines(
  edit hindsight: Hindsight,
  number: Int,
  run: Run,
  requirement: Id,
  unit: Id,
) -> List<Text> {
  last = run.attempts.find_last_where(it => is_traced(edit hindsight, run, it, requirement, unit))
    else return []
  var lines = List<Text>()
  for at, attempt in run.attempts[..last + 1] {
    label: Text = if is_traced(edit hindsight, run, attempt, requirement, unit) {
      standing_of(edit hindsight, run, at).name
    } else if run.unit == unit and hindsight.requirements_of(run, attempt).is_empty() {
      standing = standing_of(edit hindsight, run, at)
      if standing is not :failure | :revoked | :corrected { continue }
      "setup {standing.name}"
    } else {
      continue
    }

    lines.push("Run {number}, {run.procedure.name()} on {run.unit}: {label}")
    for line in records.attempt_lines(edit hindsight, run, attempt) { lines.push("  {line}") }
  }

  lines
}

// On another unit, only a failure is.
fn is_traced(
  edit hindsight: Hindsight,
  run: Run,
  attempt: Attempt,
  requirement: Id,
  unit: Id,
) -> Bool {
  (run.unit == unit or attempt.is_failure())
    and hindsight.requirements_of(run, attempt).has(requirement)
}
