// Gathers what the stored runs show about each requirement on a test unit.
part results_samples, results_specs, results_trust

import ./attempts { Attempt }
import ./evidence { Case, Fact, Failure, Pass, Place, Standing, Status }
import ./hindsight { Hindsight }
import ./plans { Basis, Plan }
import ./procedures { Procedure, Step }
import ./rejection { Rejection }
import ./runs { Run }
import ./state { State }
import ./words { Id }

// All that a report says about one unit. It has a case for each requirement, in the order of their
// ids, and a count for each that has failed on another unit.
pub data Results { cases: Map<Id, Case>, failures_elsewhere: Map<Id, Int> }

pub fn gather(state: State, unit: Id) -> Results {
  claim succeeds == (state.units.row(unit) is not none)
  claim if succeeds {
    every id: Id {
      result.cases.has(id) == (state.requirements.row(id) is not none)
    }
  }

  // A requirement's case has all that the records say of it on this unit, and nothing else.
  claim if succeeds {
    every id: Id {
      every fact: Fact {
        lists(result.cases, id, fact) == is_on_record(state, unit, id, fact)
      }
    }
  }

  if not state.units.has(unit) { fail Rejection.no_unit }
  var cases = Coverage(state).into_cases(), hindsight = Hindsight(state)
  add_runs(edit cases, edit hindsight, unit, _ => true)
  Results { cases, failures_elsewhere: count_failures_elsewhere(edit hindsight, unit) }
}

// ## The steps that need evidence

// The current steps that verify each requirement, which are the same for every unit.
pub type Coverage { places: Map<Id, Set<Place>> }

pub fn Coverage.new(state: State) -> Coverage {
  claim every id: Id {
    result.places.has(id) == (state.requirements.row(id) is not none)
  }

  claim result.is_of(state)

  var coverage = Coverage.blank(state)
  coverage.add_procedures(state.current_procedures())
  coverage
}

fn Coverage.blank(state: State) -> Coverage {
  claim every id: Id {
    result.places.has(id) == (state.requirements.row(id) is not none)
  }

  claim every _, found in result.places { found.is_empty() }

  var places = Map<Id, Set<Place>>()
  for id in state.requirements.all().keys() { places[id] = Set() }

  Coverage { places }
}

fn Coverage.add_procedures(edit self, procedures: [Procedure]) {
  claim @gains(old self, (id, place) => procedures.any(it => asks_for(it, id, :place(place))))

  for procedure in procedures { @add_steps(procedure) }
}

fn Coverage.add_steps(edit self, procedure: Procedure) {
  claim @gains(old self, (id, place) => asks_for(procedure, id, :place(place)))

  for index, step in procedure.document.steps {
    invariant @gains(old self, (id, place) => {
      asks_for(procedure, id, :place(place)) and place.step <= index
    })

    @add_place(step.verifies, place_of(procedure, index + 1))
  }
}

fn Coverage.add_place(edit self, requirements: [Id], place: Place) {
  claim @gains(old self, (id, other) => other == place and requirements.has(id))

  for done, id in requirements {
    invariant @gains(old self, (it, other) => other == place and requirements[..done].has(it))

    edit found = @places.get(id) else panic("a released step names only registered requirements")
    found.add(place)
  }
}

// Returns a case for each requirement, with its places and no results yet.
fn Coverage.into_cases(take self) -> Map<Id, Case> {
  claim every id: Id {
    result.has(id) == (old self).places.has(id) and every fact: Fact {
      lists(result, id, fact) == (fact is :place(place) and (old self).has(id, place))
    }
  }

  var cases = Map<Id, Case>()
  cases.reserve(@places.size)
  for id, places in take @places { cases.put(id, Case { places }) }

  cases
}

// ## Evidence and failures

// Adds the unit's evidence and failures for each requirement that's wanted, which has to have a
// case. Reports and plans both come through here.
fn add_runs(
  edit cases: Map<Id, Case>,
  edit hindsight: Hindsight,
  unit: Id,
  is_wanted: fn(Id) -> Bool,
) {
  spec state = (old hindsight).state
  claim gains(
    cases,
    old cases,
    (id, fact) => is_wanted(id) and any number: Int { run_shows(state, number, unit, id, fact) },
  )

  for row in hindsight.state.runs_on(unit) {
    invariant gains(
      cases,
      old cases,
      (id, fact) => is_wanted(id) and any number: Int {
        not _rest.rows_left().has(number) and run_shows(state, number, unit, id, fact)
      },
    )

    add_results(edit cases, edit hindsight, row.value(), is_wanted)
  }
}

fn add_results(
  edit cases: Map<Id, Case>,
  edit hindsight: Hindsight,
  run: Run,
  is_wanted: fn(Id) -> Bool,
) {
  spec state = (old hindsight).state
  claim gains(cases, old cases, (id, fact) => {
    is_wanted(id) and run.attempts.any(it => shows(state, run, it, id, fact))
  })

  can_have_evidence = run.phase() is :complete and hindsight.state.is_current(run.procedure)
  for at, attempt in run.attempts {
    invariant gains(cases, old cases, (id, fact) => {
      is_wanted(id) and run.attempts[..at].any(it => shows(state, run, it, id, fact))
    })

    // Each lookup below may read a long history, so it's only made if it could matter.
    if not can_have_evidence and not attempt.is_failure() { continue }
    var wanted = hindsight.requirements_of(run, attempt)
    wanted.retain(is_wanted)
    if not wanted.is_empty() and result_of(edit hindsight, run, at) is some(fact) {
      add_fact(edit cases, wanted, fact)
    }
  }
}

// Returns none for a pass that doesn't count.
fn result_of(edit hindsight: Hindsight, run: Run, at: Size) -> Fact? {
  require at < run.attempts.size
  claim every fact: Fact {
    (result == fact) == is_result(hindsight.state, run, run.attempts[at], fact)
  }

  attempt = run.attempts[at]
  place = place_of(run.procedure, attempt.id.step)
  match standing_of(edit hindsight, run, at) {
    :evidence => :pass(Pass { place, performed: attempt.performed.number })
    :failure => :failure(Failure { place, retest_approved: attempt.retest?.signed.number })
    :revoked | :corrected | :unwitnessed | :unfinished | :aborted | :superseded => none
  }
}

pub fn standing_of(edit hindsight: Hindsight, run: Run, at: Size) -> Standing {
  evidence.standing(
    run,
    at,
    is_current: hindsight.state.is_current(run.procedure),
    is_revoked: hindsight.revocation_of(run.attempts[at]) is not none,
    is_corrected: hindsight.correction_of(run, run.attempts[at]) is not none,
  )
}

fn add_fact(edit cases: Map<Id, Case>, requirements: [Id], fact: Fact) {
  claim gains(cases, old cases, (id, other) => other == fact and requirements.has(id))

  for done, id in requirements {
    invariant gains(cases, old cases, (it, other) => other == fact and requirements[..done].has(it))

    edit case = cases.get(id) else panic("a released step names only registered requirements")
    case.add(fact)
  }
}

fn place_of(procedure: Procedure, step: Int) -> Place {
  Place { procedure: procedure.document.id, revision: procedure.revision, step }
}

// ## Failures alone

// Calls `visit` for each of the run's failures, once with each requirement that it bears on.
fn visit_failures(edit hindsight: Hindsight, run: Run, visit: fn(Id)) {
  for attempt in run.attempts {
    if not attempt.is_failure() { continue }
    for id in hindsight.requirements_of(run, attempt) { visit(id) }
  }
}

fn count_failures_elsewhere(edit hindsight: Hindsight, unit: Id) -> Map<Id, Int> {
  var counts = Map<Id, Int>()
  for row in hindsight.state.runs.all() {
    row.read(run => if run.unit != unit {
      visit_failures(edit hindsight, run, id => counts.increment(id))
    })
  }

  counts
}

// Returns those of the requirements that have a failure on the unit.
pub fn ever_failed(edit hindsight: Hindsight, unit: Id, requirements: Set<Id>) -> Set<Id> {
  var found = Set<Id>()
  for row in hindsight.state.runs_on(unit) {
    visit_failures(edit hindsight, row.value(), id => if requirements.has(id) { found.add(id) })
  }

  found
}
