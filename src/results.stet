// Gathers what the stored runs show about each requirement on a test unit.
part results_samples, results_specs, results_trust

import ./attempts { Attempt }
import ./evidence { Case, Fact, Failure, Pass, Place, Standing, Status }
import ./hindsight { Hindsight }
import ./plans { Basis, Plan }
import ./procedures { Procedure, Step }
import ./rejection { Rejection }
import ./runs { Run }
import ./state { State }
import ./words { Id }

// All that a report says about one requirement.
pub data Entry { case: Case = Case {}, failures_on_other_units: Int = 0 }

// Returns an entry for each requirement, in the order of their ids.
pub fn gather(state: State, unit: Id) -> Map<Id, Entry> {
  claim succeeds == (state.units.row(unit) is not none)
  claim if succeeds {
    every id: Id { result.has(id) == (state.requirements.row(id) is not none) }
  }

  // A requirement's case has all that the records say of it on this unit, and nothing else.
  claim if succeeds {
    every id: Id {
      every fact: Fact {
        lists(result, id, fact) == is_on_record(state, unit, id, fact)
      }
    }
  }

  if not state.units.has(unit) { fail Rejection.no_unit }
  var entries = blank_entries(state)
  add_places(edit entries, state.current_procedures())
  add_runs(edit entries, state, unit)
  entries
}

fn blank_entries(state: State) -> Map<Id, Entry> {
  claim every id: Id { result.has(id) == (state.requirements.row(id) is not none) }
  claim every _, entry in result { identical(entry, Entry {}) }

  var entries = Map<Id, Entry>()
  for id in state.requirements.all().keys() { entries[id] = Entry {} }

  entries
}

fn add_places(edit entries: Map<Id, Entry>, procedures: [Procedure]) {
  claim gains(entries, old entries, (id, fact) => procedures.any(it => asks_for(it, id, fact)))

  for procedure in procedures { add_steps(edit entries, procedure) }
}

fn add_steps(edit entries: Map<Id, Entry>, procedure: Procedure) {
  claim gains(entries, old entries, (id, fact) => asks_for(procedure, id, fact))

  for index, step in procedure.document.steps {
    invariant gains(entries, old entries, (id, fact) => {
      asks_for(procedure, id, fact) and fact is :place(place) and place.step <= index
    })

    add_fact(edit entries, step.verifies, :place(place_of(procedure, index + 1)))
  }
}

fn add_runs(edit entries: Map<Id, Entry>, state: State, unit: Id) {
  claim gains(entries, old entries, (id, fact) => any number: Int {
    run_shows(state, number, unit, id, fact)
  })

  var hindsight = Hindsight(state)
  for row in state.runs.all() {
    invariant gains(entries, old entries, (id, fact) => any number: Int {
      not _rest.rows_left().has(number) and run_shows(state, number, unit, id, fact)
    })

    run = row.value()
    if run.unit == unit {
      add_results(edit entries, edit hindsight, run)
    } else {
      count_failures(edit entries, edit hindsight, run)
    }
  }
}

fn add_results(edit entries: Map<Id, Entry>, edit hindsight: Hindsight, run: Run) {
  spec state = (old hindsight).state
  claim gains(
    entries,
    old entries,
    (id, fact) => run.attempts.any(it => shows(state, run, it, id, fact)),
  )

  for at, attempt in run.attempts {
    invariant gains(
      entries,
      old entries,
      (id, fact) => run.attempts[..at].any(it => shows(state, run, it, id, fact)),
    )

    if result_of(edit hindsight, run, at) is some(fact) {
      add_fact(edit entries, hindsight.requirements_of(run, attempt), fact)
    }
  }
}

// Returns none for a pass that doesn't count.
fn result_of(edit hindsight: Hindsight, run: Run, at: Size) -> Fact? {
  require at < run.attempts.size
  claim every fact: Fact {
    (result == fact) == is_result(hindsight.state, run, run.attempts[at], fact)
  }

  attempt = run.attempts[at]
  place = place_of(run.procedure, attempt.id.step)
  match standing_of(edit hindsight, run, at) {
    :evidence => :pass(Pass { place, performed: attempt.performed.number })
    :failure => :failure(Failure { place, retest_approved: attempt.retest?.signed.number })
    :revoked | :corrected | :unwitnessed | :unfinished | :aborted | :superseded => none
  }
}

pub fn standing_of(edit hindsight: Hindsight, run: Run, at: Size) -> Standing {
  evidence.standing(
    run,
    at,
    is_current: hindsight.state.is_current(run.procedure),
    is_revoked: hindsight.revocation_of(run.attempts[at]) is not none,
    is_corrected: hindsight.correction_of(run, run.attempts[at]) is not none,
  )
}

fn add_fact(edit entries: Map<Id, Entry>, requirements: [Id], fact: Fact) {
  claim gains(entries, old entries, (id, other) => other == fact and requirements.has(id))

  for done, id in requirements {
    invariant gains(
      entries,
      old entries,
      (it, other) => other == fact and requirements[..done].has(it),
    )

    entry_for(edit entries, id).case.add(fact)
  }
}

fn count_failures(edit entries: Map<Id, Entry>, edit hindsight: Hindsight, run: Run) {
  claim gains(entries, old entries, (_, _) => false)

  for attempt in run.attempts {
    if not attempt.is_failure() { continue }
    for id in hindsight.requirements_of(run, attempt) {
      entry_for(edit entries, id).failures_on_other_units += 1
    }
  }
}

fn entry_for(edit entries: Map<Id, Entry>, id: Id) -> edit Entry {
  edit entry = entries.get(id) else panic("a released step names only registered requirements")
  entry
}

fn place_of(procedure: Procedure, step: Int) -> Place {
  Place { procedure: procedure.document.id, revision: procedure.revision, step }
}
