// What's proved of the stored records. `State.rules` shows that every change keeps these true.
part of state

// Whether everything that `earlier` had recorded is still here, as it was.
pub spec fn State.preserves(self, earlier: State) -> Bool {
  (every (id, was) in earlier.requirements.entries() { @requirements.row(id) == was })
    and (every (id, was) in earlier.units.entries() { @units.row(id) == was })
    and (every (number, was) in earlier.calibrations.entries() { @calibrations.row(number) == was })
    and (every (number, was) in earlier.revocations.entries() { @revocations.row(number) == was })
    and (every (key, was) in earlier.procedures.entries() { @procedures.row(key) == was })
    and (every (id, was) in earlier.plans.entries() {
      @plans.row(id) is some(plan) and plan.preserves(was)
    })
    and every (number, was) in earlier.runs.entries() {
      @runs.row(number) is some(run) and run.preserves(was)
    }
}

pub spec fn State.is_in_order(self) -> Bool {
  @has_numbered_calibrations()
    and @has_numbered_revisions()
    and @has_released_runs()
    and @has_runs_in_turn()
}

pub proof fn a_new_server_is_in_order() { claim State {}.is_in_order() }

// The highest number is the one that was entered last, and a revocation finds its readings. Any
// request to come is signed after them all.
spec fn State.has_numbered_calibrations(self) -> Bool {
  every number: Int {
    if @calibrations.row(number) is some(calibration) {
      calibration.number == number
        and number <= @calibrations.size()
        and calibration.signed.number <= @signatures
    }
  }
}

// A procedure's revisions run from 1 to the current one.
spec fn State.has_numbered_revisions(self) -> Bool {
  every id: Id {
    current = @procedures.count_in(:under(id))
    every revision: Int {
      match @procedures.row((id, revision)) {
        some(procedure) => procedure.document.id == id
          and procedure.revision == revision
          and 1 <= revision <= current
        none => not 1 <= revision <= current
      }
    }
  }
}

pub spec fn State.is_latest_release(self, procedure: Procedure) -> Bool {
  procedure.revision == @procedures.count_in(:under(procedure.document.id))
    and any key: (Id, Int) { @procedures.row(key) == procedure }
}

// Each run's copy of its procedure is a revision that was released.
spec fn State.has_released_runs(self) -> Bool {
  every number: Int {
    if @runs.row(number) is some(run) {
      any key: (Id, Int) { @procedures.row(key) == run.procedure }
    }
  }
}

spec fn State.is_run_of(self, number: Int, procedure: Id, unit: Id) -> Bool {
  @runs.row(number) is some(run) and run.procedure.document.id == procedure and run.unit == unit
}

spec fn State.is_latest_run(self, number: Int, procedure: Id, unit: Id) -> Bool {
  @is_run_of(number, procedure, unit) and every other: Int {
    if @is_run_of(other, procedure, unit) { other <= number }
  }
}

// Every run but a unit's latest of a procedure has ended, with a retest approved for each failure.
spec fn State.has_runs_in_turn(self) -> Bool {
  every number: Int {
    if @runs.row(number) is some(run) {
      number <= @runs.size()
        and (is_settled(run) or @is_latest_run(number, run.procedure.document.id, run.unit))
    }
  }
}

pub spec fn is_settled(run: Run) -> Bool {
  (run.is_complete() or run.aborted is not none) and every attempt in run.attempts {
    if attempt.is_failure() { attempt.retest is not none }
  }
}

// Whether the entries that are revoked are those that were, and all of the named one's certificate.
pub spec fn State.has_revoked_certificate(self, earlier: State, named: Int) -> Bool {
  every number: Int {
    if @calibrations.row(number) is some(entry) {
      @is_revoked(entry) == (earlier.is_revoked(entry) or @is_entry_of(named, entry.certificate))
    }
  }
}

// Whether the unit has any attempt that bears on one of those requirements.
pub spec fn State.has_tested(self, unit: Id, requirements: [Id]) -> Bool {
  any number: Int { @is_test_of(number, unit, requirements) }
}

spec fn State.is_test_of(self, number: Int, unit: Id, requirements: [Id]) -> Bool {
  @runs.row(number) is some(run) and run.unit == unit and any attempt in run.attempts {
    any id in requirements { @bears_on(run.procedure, attempt.id.step, id) }
  }
}

// Whether that person started a run on the unit, has one, or made an attempt in one.
pub spec fn State.has_worked_on(self, unit: Id, name: Name) -> Bool {
  any number: Int {
    @runs.row(number) is some(run)
      and run.unit == unit
      and (run.started.by == name
        or run.is_held_by(name)
        or any attempt in run.attempts { attempt.performed.by == name })
  }
}

pub spec fn State.with_plans_of(self, other: State) -> State {
  State { ..self, plans: other.plans }
}

pub spec fn State.differs_only_in_handovers(self, earlier: State) -> Bool {
  identical(self, State { ..earlier, signatures: @signatures, runs: @runs }) and every number: Int {
    match (@runs.row(number), earlier.runs.row(number)) {
      (some(run), some(was)) => run.differs_only_in_handovers(was)
      (none, none) => true
      else => false
    }
  }
}
