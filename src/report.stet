// Traces the results on a test unit back to requirements.
import ./evidence { Case, Failure, Pass, Place, Standing, Status }
import ./procedures { Procedure }
import ./protocol { Reply }
import ./records
import ./rejection { Rejection }
import ./runs { Run }
import ./state { State }
import ./words { Id }

// All that a report says about one requirement.
data Entry { case: Case = Case {}, failures_on_other_units: Int = 0 }

// Has a line for every requirement, whether or not anything tests it.
pub fn report(state: State, unit: Id) -> Reply {
  entries = gather(state, unit)
  var details = List<Text>(), verified = 0
  for id, entry in entries {
    status = entry.case.status()
    if status.is_verified { verified += 1 }
    details.push(summary(state, id, entry, status))
  }

  Reply { details, status: "OK {verified} of {entries.size} verified" }
}

// Shows what a requirement's line in the report rests on.
pub fn trace(state: State, requirement: Id, unit: Id) -> Reply {
  entries = gather(state, unit)
  entry = entries.get(requirement) else fail Rejection.no_requirement
  status = entry.case.status()
  var details: List<Text> = [summary(state, requirement, entry, status)]

  latest_passes = entry.case.latest_passes()
  for place in entry.case.places {
    need = if latest_passes.has(place) { "has evidence" } else { "needs evidence" }
    details.push("{place.procedure} rev {place.revision} step {place.step} {need}")
  }

  for row in state.runs.all() {
    details.append(run_lines(state, row.key(), row.value(), requirement, unit))
  }

  Reply { details, status: "OK {status.label}" }
}

fn summary(state: State, id: Id, entry: Entry, status: Status) -> Text {
  requirement = state.requirements.get(id) else panic("entries are made from this table")
  Case { places, failures, .. } = entry.case
  "{id} {status.label} (steps {entry.case.latest_passes().size}/{places.size}, "
    + "failures {failures.size}, on other units {entry.failures_on_other_units}): "
    + requirement.text
}

// Lists the run's attempts that bear on the requirement. On another unit, only a failure does.
fn run_lines(state: State, number: Int, run: Run, requirement: Id, unit: Id) -> List<Text> {
  var lines = List<Text>()
  for at, attempt in run.attempts {
    if run.unit != unit and not attempt.is_failure() { continue }
    if not run.step(attempt.id.step).verifies.has(requirement) { continue }

    standing = standing_of(state, run, at)
    lines.push("Run {number}, {run.procedure.name()} on {run.unit}: {standing.name}")
    for line in records.attempt_lines(state, run, attempt) { lines.push("  {line}") }
  }

  lines
}

fn standing_of(state: State, run: Run, at: Size) -> Standing {
  evidence.standing(
    run,
    at,
    is_current: state.is_current(run.procedure),
    is_revoked: state.revocation_of(run.attempts[at]) is not none,
  )
}

// ## Gathering

// Returns an entry for each requirement, in the order of their ids.
fn gather(state: State, unit: Id) -> Map<Id, Entry> {
  if not state.units.has(unit) { fail Rejection.no_unit }
  var entries = Map<Id, Entry>()
  for id in state.requirements.all().keys() { entries[id] = Entry {} }

  for procedure in state.current_procedures() {
    for index, step in procedure.document.steps {
      for id in step.verifies {
        _ = entry_for(edit entries, id).case.places.add(place_of(procedure, index + 1))
      }
    }
  }

  for row in state.runs.all() {
    run = row.value()
    if run.unit == unit {
      add_results(edit entries, state, run)
    } else {
      count_failures(edit entries, run)
    }
  }

  entries
}

fn add_results(edit entries: Map<Id, Entry>, state: State, run: Run) {
  for at, attempt in run.attempts {
    place = place_of(run.procedure, attempt.id.step)
    standing = standing_of(state, run, at)
    for id in run.step(attempt.id.step).verifies {
      edit case = entry_for(edit entries, id).case
      match standing {
        :evidence => case.passes.push(Pass { place, performed: attempt.performed.number })
        :failure =>
          case.failures.push(Failure { place, retest_approved: attempt.retest?.signed.number })
        :unwitnessed | :unfinished | :aborted | :superseded | :revoked => {}
      }
    }
  }
}

fn count_failures(edit entries: Map<Id, Entry>, run: Run) {
  for attempt in run.attempts {
    if not attempt.is_failure() { continue }
    for id in run.step(attempt.id.step).verifies {
      entry_for(edit entries, id).failures_on_other_units += 1
    }
  }
}

fn entry_for(edit entries: Map<Id, Entry>, id: Id) -> edit Entry {
  edit entry = entries.get(id) else panic("a released step names only registered requirements")
  entry
}

fn place_of(procedure: Procedure, step: Int) -> Place {
  Place { procedure: procedure.document.id, revision: procedure.revision, step }
}
