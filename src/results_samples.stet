// Works out what a report would say of many units, reading only each one's own runs.
part of results

// What a plan needs to know of one requirement on one unit.
pub data Finding { status: Status, has_failure: Bool }

// The requirements have to be registered.
pub fn findings(
  edit hindsight: Hindsight,
  coverage: Coverage,
  unit: Id,
  requirements: Set<Id>,
) -> Map<Id, Finding> {
  spec state = (old hindsight).state
  proved require coverage.is_of(state)
  claim every id in requirements { result.get(id) == finding_on_record(state, unit, id) }

  cases = results_on(edit hindsight, unit, requirements)
  var found = Map<Id, Finding>()
  for id in requirements {
    invariant every it in requirements {
      _rest.has(it) or found.get(it) == finding_on_record(state, unit, it)
    }

    case = cases[id]
    places = coverage.places[id]
    proof case_agrees_with_record(Case { ..case, places }, state, unit, id)
    found[id] = Finding {
      status: case.status_with(places),
      has_failure: not case.failures.is_empty(),
    }
  }

  found
}

// Returns the unit's evidence and failures for each of those requirements, and no places.
fn results_on(edit hindsight: Hindsight, unit: Id, requirements: Set<Id>) -> Map<Id, Case> {
  spec state = (old hindsight).state
  claim every id in requirements {
    every fact: Fact {
      lists(result, id, fact) == any number: Int { run_shows(state, number, unit, id, fact) }
    }
  }

  var cases = Map<Id, Case>()
  for id in requirements {
    invariant every _, case in cases { identical(case, Case {}) }

    cases[id] = Case {}
  }

  add_runs(edit cases, edit hindsight, unit, id => requirements.has(id))
  cases
}

// ## What a plan's result rests on

pub fn basis_of(state: State, plan: Plan) -> Basis {
  claim is_basis_of(result, state, plan)

  sample = plan.sample()
  Basis {
    sample: Set.of(sample),
    evidence: attempts_on(state, plan, sample, :evidence),
    failures: attempts_on(state, plan, plan.units(), :failure),
  }
}

// Returns the units' attempts at the plan's requirements that have that standing.
fn attempts_on(state: State, plan: Plan, units: [Id], standing: Standing) -> Set<(Int, Int)> {
  require standing is :evidence | :failure
  claim every key: (Int, Int) {
    result.has(key)
      == (state.runs.row(key.0) is some(run)
        and units.has(run.unit)
        and stands_as(standing, state, plan, run, key.1))
  }

  var found = Set<(Int, Int)>(), hindsight = Hindsight(state)
  for done, unit in units {
    invariant every key: (Int, Int) {
      found.has(key)
        == (state.runs.row(key.0) is some(run)
          and units[..done].has(run.unit)
          and stands_as(standing, state, plan, run, key.1))
    }

    spec before = found
    for row in state.runs_on(unit) {
      invariant every key: (Int, Int) {
        found.has(key)
          == (before.has(key)
            or (state.runs.row(key.0) is some(run)
              and run.unit == unit
              and not _rest.rows_left().has(key.0)
              and stands_as(standing, state, plan, run, key.1)))
      }

      found.add_all(attempts_in(edit hindsight, plan, row.key(), row.value(), standing))
    }
  }

  found
}

fn attempts_in(
  edit hindsight: Hindsight,
  plan: Plan,
  number: Int,
  run: Run,
  standing: Standing,
) -> Set<(Int, Int)> {
  require standing is :evidence | :failure
  claim every key: (Int, Int) {
    result.has(key) == (key.0 == number and stands_as(standing, hindsight.state, plan, run, key.1))
  }

  var found = Set<(Int, Int)>()
  for at, attempt in run.attempts {
    invariant every key: (Int, Int) {
      found.has(key)
        == (key.0 == number
          and key.1 < at
          and stands_as(standing, hindsight.state, plan, run, key.1))
    }

    if plan.names_any(hindsight.requirements_of(run, attempt))
        and standing_of(edit hindsight, run, at) == standing {
      found.add((number, at))
    }
  }

  found
}
