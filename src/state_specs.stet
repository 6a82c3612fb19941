// Every spec function about the stored records, for the claims in this module and in others.
part of state

// ## What every change keeps true, as `State.rules` shows

// Whether everything that `earlier` had recorded is still here, as it was.
pub spec fn State.preserves(self, earlier: State) -> Bool {
  (every (id, was) in earlier.requirements.entries() { @requirements.row(id) == was })
    and (every (id, was) in earlier.units.entries() { @units.row(id) == was })
    and (every (number, was) in earlier.calibrations.entries() { @calibrations.row(number) == was })
    and (every (number, was) in earlier.revocations.entries() { @revocations.row(number) == was })
    and (every (key, was) in earlier.procedures.entries() { @procedures.row(key) == was })
    and (every (id, was) in earlier.plans.entries() {
      @plans.row(id) is some(plan) and plan.preserves(was)
    })
    and every (number, was) in earlier.runs.entries() {
      @runs.row(number) is some(run) and run.preserves(was)
    }
}

pub spec fn State.is_in_order(self) -> Bool {
  @has_numbered_calibrations()
    and @has_numbered_revisions()
    and @has_released_runs()
    and @has_runs_in_turn()
}

pub proof fn a_new_server_is_in_order() { claim State {}.is_in_order() }

// The highest number is the one that was entered last, and a revocation finds its readings. Any
// request to come is signed after them all.
spec fn State.has_numbered_calibrations(self) -> Bool {
  every number: Int {
    if @calibrations.row(number) is some(calibration) {
      calibration.number == number
        and number <= @calibrations.size()
        and calibration.signed.number <= @signatures
    }
  }
}

// A procedure's revisions run from 1 to the current one.
spec fn State.has_numbered_revisions(self) -> Bool {
  every id: Id {
    current = @procedures.count_in(:under(id))
    every revision: Int {
      match @procedures.row((id, revision)) {
        some(procedure) => procedure.document.id == id
          and procedure.revision == revision
          and 1 <= revision <= current
        none => not 1 <= revision <= current
      }
    }
  }
}

pub spec fn State.is_latest_release(self, procedure: Procedure) -> Bool {
  procedure.revision == @procedures.count_in(:under(procedure.document.id))
    and any key: (Id, Int) { @procedures.row(key) == procedure }
}

// Each run's copy of its procedure is a revision that was released.
spec fn State.has_released_runs(self) -> Bool {
  every number: Int {
    if @runs.row(number) is some(run) {
      any key: (Id, Int) { @procedures.row(key) == run.procedure }
    }
  }
}

spec fn State.is_run_of(self, number: Int, procedure: Id, unit: Id) -> Bool {
  @runs.row(number) is some(run) and run.procedure.document.id == procedure and run.unit == unit
}

spec fn State.is_latest_run(self, number: Int, procedure: Id, unit: Id) -> Bool {
  @is_run_of(number, procedure, unit) and every other: Int {
    if @is_run_of(other, procedure, unit) { other <= number }
  }
}

// Every run but a unit's latest of a procedure has ended, with a retest approved for each failure.
spec fn State.has_runs_in_turn(self) -> Bool {
  every number: Int {
    if @runs.row(number) is some(run) {
      number <= @runs.size()
        and (is_settled(run) or @is_latest_run(number, run.procedure.document.id, run.unit))
    }
  }
}

pub spec fn is_settled(run: Run) -> Bool {
  (run.is_complete() or run.aborted is not none) and every attempt in run.attempts {
    if attempt.is_failure() { attempt.retest is not none }
  }
}

// ## Calibrations

spec fn State.is_calibration_of(self, number: Int, instrument: Id, symbol: Symbol) -> Bool {
  @calibrations.row(number) is some(calibration)
    and calibration.certificate.instrument == instrument
    and calibration.certificate.symbol == symbol
}

spec fn State.came_into_force(self, number: Int, instrument: Id, symbol: Symbol) -> Bool {
  @is_calibration_of(number, instrument, symbol)
    and @calibrations.row(number)?.only_corrects == false
}

// The one that came into force last is the one in force, whatever its due date. If it's revoked,
// the one before it doesn't come back.
spec fn State.is_in_force(self, number: Int, instrument: Id, symbol: Symbol) -> Bool {
  @came_into_force(number, instrument, symbol)
    and @calibrations.row(number) is some(calibration)
    and not @is_revoked(calibration)
    and every other: Int {
      if @came_into_force(other, instrument, symbol) { other <= number }
    }
}

// An entry with the same instrument, unit of measure and text as an earlier one corrects it.
pub spec fn State.is_entry_of(self, number: Int, certificate: Certificate) -> Bool {
  @is_calibration_of(number, certificate.instrument, certificate.symbol)
    and @calibrations.row(number)?.certificate.reference == certificate.reference
}

// Whether it has an entry from before every entry of the certificate that's in force.
spec fn State.predates_one_in_force(self, certificate: Certificate) -> Bool {
  any number: Int {
    @is_in_force(number, certificate.instrument, certificate.symbol)
      and @calibrations.row(number) is some(in_force)
      and any earlier: Int {
        @is_entry_of(earlier, certificate) and every other: Int {
          if @is_entry_of(other, in_force.certificate) { earlier < other }
        }
      }
  }
}

// Whether it's an entry of the certificate from after the last one with exactly those figures.
pub spec fn State.is_correction(self, number: Int, used: Certificate) -> Bool {
  @is_entry_of(number, used) and every other: Int {
    if @calibrations.row(other)?.certificate == used { other < number }
  }
}

// By each correction of its certificate, a reading wasn't late and couldn't be outside the limits.
pub spec fn State.holds_under_corrections(self, attempt: Attempt, step: Step) -> Bool {
  if attempt.observation is :reading(value, used) and step.task is :measure(measurement) {
    every number: Int {
      if @is_correction(number, used.certificate) and @calibrations.row(number) is some(entry) {
        time.date(attempt.performed.at) <= entry.certificate.due
          and measurement.limits.allows(value - entry.certificate.uncertainty)
          and measurement.limits.allows(value + entry.certificate.uncertainty)
      }
    }
  }
}

// Whether these are corrections of those figures, and no other has an earlier due date or a wider
// uncertainty than all of them and the figures themselves.
pub spec fn State.are_strictest(self, found: [Calibration], used: Certificate) -> Bool {
  (every entry in found {
    any number: Int {
      @is_correction(number, used) and @calibrations.row(number) == entry
    }
  })
    and every number: Int {
      if @is_correction(number, used) and @calibrations.row(number) is some(entry) {
        is_outdone(entry.certificate, found, used)
      }
    }
}

pub spec fn is_outdone(figures: Certificate, found: [Calibration], used: Certificate) -> Bool {
  (used.due <= figures.due or any it in found { it.certificate.due <= figures.due })
    and (used.uncertainty >= figures.uncertainty
      or any it in found { it.certificate.uncertainty >= figures.uncertainty })
}

// A revocation reaches the entry that it names, and every entry of that certificate made by then.
pub spec fn State.is_revoked(self, calibration: Calibration) -> Bool {
  @revocations.row(calibration.number) is not none or any named: Int {
    @is_entry_of(named, calibration.certificate)
      and @revocations.row(named) is some(reason)
      and calibration.signed.number < reason.signed.number
  }
}

// Whether these are the revocations that name an entry of the certificate with that key.
pub spec fn State.are_revocations_on(self, reasons: [Note], key: (Text, Text, Text)) -> Bool {
  every reason: Note {
    reasons.has(reason) == any named: Int {
      @calibrations.row(named)?.certificate.key() == key and @revocations.row(named) == reason
    }
  }
}

// Whether the entries that are revoked are those that were, and all of the named one's certificate.
pub spec fn State.has_revoked_certificate(self, earlier: State, named: Int) -> Bool {
  every number: Int {
    if @calibrations.row(number) is some(entry) {
      @is_revoked(entry) == (earlier.is_revoked(entry) or @is_entry_of(named, entry.certificate))
    }
  }
}

// ## What was tested, and by whom

// Whether an attempt at that step bears on the requirement. A later revision has the same step if
// it has the same text at the same number.
pub spec fn State.bears_on(self, procedure: Procedure, step: Int, requirement: Id) -> Bool {
  written = procedure.step(step) else return false
  written.verifies.has(requirement) or any revision: Int {
    revision > procedure.revision
      and @procedures.row((procedure.document.id, revision)) is some(later)
      and later.verifies_at(step, written.instruction, requirement)
  }
}

// Whether the unit has any attempt that bears on one of those requirements.
pub spec fn State.has_tested(self, unit: Id, requirements: [Id]) -> Bool {
  any number: Int { @is_test_of(number, unit, requirements) }
}

pub spec fn State.is_test_of(self, number: Int, unit: Id, requirements: [Id]) -> Bool {
  @runs.row(number) is some(run) and run.unit == unit and any attempt in run.attempts {
    any id in requirements { @bears_on(run.procedure, attempt.id.step, id) }
  }
}

// Whether that person started a run on the unit, has one, or made an attempt in one.
pub spec fn State.has_worked_on(self, unit: Id, name: Name) -> Bool {
  any number: Int {
    @runs.row(number) is some(run)
      and run.unit == unit
      and (run.started.by == name
        or run.is_held_by(name)
        or any attempt in run.attempts { attempt.performed.by == name })
  }
}

// ## What a request leaves alone

pub spec fn State.with_plans_of(self, other: State) -> State {
  State { ..self, plans: other.plans }
}

pub spec fn State.differs_only_in_handovers(self, earlier: State) -> Bool {
  identical(self, State { ..earlier, signatures: @signatures, runs: @runs }) and every number: Int {
    match (@runs.row(number), earlier.runs.row(number)) {
      (some(run), some(was)) => run.differs_only_in_handovers(was)
      (none, none) => true
      else => false
    }
  }
}
