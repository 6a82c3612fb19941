// Works out what a report would say of many units, reading only each one's own runs.
part of report

// The current steps that verify each requirement, which are the same for every unit.
pub type Coverage { entries: Map<Id, Entry> }

pub fn Coverage.new(state: State) -> Coverage {
  var entries = blank_entries(state)
  add_places(edit entries, state.current_procedures())
  Coverage { entries }
}

// The requirements have to be registered.
pub fn statuses(state: State, coverage: Coverage, unit: Id, requirements: [Id]) -> Map<Id, Status> {
  var found = Map<Id, Status>()
  for id, entry in results_on(state, unit, requirements) {
    covered = coverage.entries.get(id) else panic("a plan names only registered requirements")
    found[id] = entry.case.status_with(covered.case.places)
  }

  found
}

// Returns the unit's evidence and failures for each of those requirements, and no places.
fn results_on(state: State, unit: Id, requirements: [Id]) -> Map<Id, Entry> {
  var entries = Map<Id, Entry>()
  for id in requirements { entries[id] = Entry {} }

  for row in state.runs_on(unit) { add_wanted_results(edit entries, state, row.value()) }

  entries
}

// Unlike `add_results`, this leaves out a requirement that has no entry.
fn add_wanted_results(edit entries: Map<Id, Entry>, state: State, run: Run) {
  for at, attempt in run.attempts {
    wanted = run.step(attempt.id.step).verifies.filter(id => entries.has(id))
    if not wanted.is_empty() and result_of(state, run, at) is some(fact) {
      add_fact(edit entries, wanted, fact)
    }
  }
}

// ## What a plan's result rests on

pub fn basis_of(state: State, plan: Plan) -> Basis {
  sample = plan.sample()
  Basis {
    sample,
    evidence: attempts_on(state, plan, sample, :evidence),
    failures: attempts_on(state, plan, plan.units(), :failure),
  }
}

// Returns the units' attempts at the plan's requirements that have that standing.
fn attempts_on(state: State, plan: Plan, units: [Id], standing: Standing) -> Set<(Int, Int)> {
  var found = Set<(Int, Int)>()
  for unit in units {
    for row in state.runs_on(unit) {
      run = row.value()
      for at, attempt in run.attempts {
        if plan.is_tested_by(run.step(attempt.id.step))
            and standing_of(state, run, at) == standing {
          found.add((row.key(), at))
        }
      }
    }
  }

  found
}
