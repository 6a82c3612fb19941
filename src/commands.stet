// The requests that write. Each edits a draft of the State, which is discarded if it's rejected.
part commands_specs

import ./calibrations { Calibration }
import ./guidance
import ./people { may, People, Person }
import ./plans { Plan }
import ./protocol { Action, Command, Reply, Request }
import ./results
import ./runs { Handover, Run, suits }
import ./sampling
import ./signatures { Note, Signature }
import ./state { is_settled, State }
import ./verdicts
import ./words { Id, Name }

pub fn perform(
  edit state: State,
  command: Command,
  person: Person,
  people: People,
  now: Moment,
) -> Reply {
  proved require may(person.role, Request.command(command).duty())
  proved require person.role is not :auditor

  // Only quality sets up the lab, writes to a plan, or rules on a failure.
  claim if person.role is not :quality { has_same_setup(state, old state) }
  claim if person.role is not :quality { has_same_rulings(state, old state) }

  // No request at all lets anyone set aside a waiting pass that they made, or whose run they have.
  claim keeps_waiting(state, old state, person.name)

  // No request at all lets anyone but a run's engineer enter its steps, or them witness or rule.
  claim keeps_roles(state, old state, person.name)

  // A run changes hands only by a handover that's allowed, and that changes nothing else.
  claim if succeeds {
    every number: Int {
      if state.runs.row(number) is some(run) and (old state).runs.row(number) is some(was) {
        signature = Signature { number: state.signatures, by: person.name, at: now }
        if command is :on_run(named, action) and named == number {
          changes_hands_as_asked(run, was, action, person, people, signature)
        } else {
          run.handovers == was.handovers
        }
      }
    }
  }

  claim if command is :on_run(_, :hand_over(_, _)) { state.differs_only_in_handovers(old state) }

  // A revocation misses no entry of its certificate, and touches no other.
  claim if succeeds and command is :revoke(named, _) and (old state).is_in_order() {
    state.has_revoked_certificate(old state, named)
  }

  // No request at all picks a unit by its results, or lets someone judge their own testing.
  claim every id: Id {
    if state.plans.row(id) is some(plan) {
      enrols_only_untested(plan, (old state).plans.row(id), old state)
        and withdraws_only_others_work(plan, (old state).plans.row(id), old state, person.name)
        and approves_only_others_work(plan, (old state).plans.row(id), old state, person.name)
    }
  }

  // An approval is of an accepted result, and is saved with just what that rests on.
  claim every id: Id {
    if state.plans.row(id) is some(plan) {
      approves_only_what_was_found(plan, (old state).plans.row(id), state.with_plans_of(old state))
    }
  }

  // What's done to a run is saved as it was sent, in the sender's name, under the next number.
  claim state.signatures == old state.signatures + 1
  claim if succeeds and command is :on_run(number, action) {
    signature = Signature { number: state.signatures, by: person.name, at: now }
    state.runs.row(number) is some(run) and records(run, action, signature)
  }

  // A slot is filled only by an instrument whose own calibrations suit it.
  claim if succeeds and command is :on_run(number, :use(slot, instrument)) {
    is_fit_for_slot(old state, number, slot, instrument, now)
  }

  // A new run is the sender's, on the unit that they named and the procedure's current revision.
  claim if succeeds and command is :start(id, unit) {
    any number: Int {
      (old state).runs.row(number) is none
        and state.runs.row(number) is some(run)
        and state.procedures.row((id, state.procedures.count_in(:under(id)))) == run.procedure
        and (run.unit, run.started.by, run.started.at) == (unit, person.name, now)
    }
  }

  claim if (old state).is_in_order() { state.is_in_order() }

  signed = state.sign(person.name, now)
  match command {
    :add_requirement(id, text) => {
      state.add_requirement(id, text, signed)
      Reply {}
    }
    :add_unit(id, description) => {
      state.add_unit(id, description, signed)
      Reply {}
    }
    :calibrate(certificate) => match state.calibrate(certificate, signed) {
      :saved(entry) => Reply {
        details: entry_lines(state, entry),
        status: "OK calibration {entry.number}",
      }
      :already_in_force(number) => Reply { status: "OK calibration {number}" }
    }
    :revoke(calibration, text) => {
      state.revoke(calibration, Note { text, signed })
      Reply {}
    }
    :release(document) => Reply { status: "OK revision {state.release(document, signed)}" }
    :start(procedure, unit) => {
      number = state.start_run(procedure, unit, signed)
      guidance.reply(state, number, now, [state.run(number).heading()])
    }
    :on_run(number, action) => {
      news = act(edit state, number, action, person, people, signed)
      guidance.reply(state, number, now, news)
    }
    :add_plan(id, terms) => {
      state.add_plan(id, terms, signed)
      Reply {}
    }
    :enrol(plan, unit) => {
      sampling.enrol(edit state, plan, unit, signed)
      Reply {}
    }
    :withdraw(plan, unit, text) => {
      sampling.withdraw(edit state, plan, unit, Note { text, signed })
      Reply {}
    }
    :approve(plan, text) => {
      sampling.approve(edit state, plan, Note { text, signed })
      Reply {}
    }
  }
}

// Says what a new entry corrects, and what stays in force instead of it.
fn entry_lines(state: State, entry: Calibration) -> List<Text> {
  var lines: List<Text> = match state.previous_entry(entry) {
    some(previous) => ["Corrects calibration {previous}"]
    none => ["New certificate, corrects nothing"]
  }

  if entry.only_corrects {
    in_force = state.last_in_force(entry.certificate.instrument, entry.certificate.symbol)
      else panic("an entry only corrects if another is in force")
    lines.push("Calibration {in_force} stays in force")
  }

  lines
}

// Returns the lines that tell the client what was recorded.
fn act(
  edit state: State,
  number: Int,
  action: Action,
  person: Person,
  people: People,
  signed: Signature,
) -> List<Text> {
  claim if succeeds {
    state.runs.row(number) is some(saved) and records(saved, action, signed)
  }

  claim if succeeds and action is :use(slot, instrument) {
    is_fit_for_slot(old state, number, slot, instrument, signed.at)
  }

  claim if action is not :retest(_, _) | :continue_past(_, _) { has_same_rulings(state, old state) }
  claim keeps_waiting(state, old state, signed.by)
  claim keeps_roles(state, old state, signed.by)
  claim if action is :hand_over(_, _) { state.differs_only_in_handovers(old state) }
  claim if succeeds {
    state.runs.row(number) is some(saved)
      and (old state).runs.row(number) is some(was)
      and changes_hands_as_asked(saved, was, action, person, people, signed)
  }

  claim if (old state).is_in_order() { state.is_in_order() }

  var run = state.run(number)
  apply(edit run, action, state, person, people, signed)

  var news = List<Text>()
  if action is :read(_, _, _) | :check(_, _) and run.attempts.last() is some(attempt) {
    news.push(attempt.result_text())
  }

  state.save_run(number, run)
  news
}

fn apply(
  edit run: Run,
  action: Action,
  state: State,
  person: Person,
  people: People,
  signed: Signature,
) {
  claim if succeeds { records(run, action, signed) }
  claim if succeeds and action is :use(slot, instrument) {
    suits_slot(state, old run, slot, instrument, signed.at)
  }

  claim if action is not :retest(_, _) | :continue_past(_, _) { keeps_rulings(run, old run) }
  claim keeps_own_pass_waiting(run, old run, signed.by)
  claim run.keeps_roles(old run)
  claim run.attempts.size == old run.attempts.size or (old run).is_held_by(signed.by)
  claim if succeeds {
    changes_hands_as_asked(run, old run, action, person, people, signed)
  }

  claim if action is :hand_over(_, _) { run.differs_only_in_handovers(old run) }
  claim run.preserves(old run)
  claim if is_settled(old run) { is_settled(run) }

  match action {
    :use(slot, instrument) => run.use_instrument(
      slot,
      instrument,
      signed,
      symbol => state.current_calibration(instrument, symbol),
    )
    :read(step, value, symbol) => run.enter_reading(
      step,
      value,
      symbol,
      signed,
      instrument => state.current_calibration(instrument, symbol),
    )
    :check(step, is_good) => run.enter_inspection(step, is_good, signed)
    :confirm(id) => run.confirm(id, signed)
    :dispute(id, text) => run.dispute(id, Note { text, signed })
    :explain(id, text) => run.explain(id, Note { text, signed })
    :retest(id, text) => run.approve_retest(id, Note { text, signed })
    :continue_past(id, text) => run.continue_past(id, Note { text, signed })
    :abort(text) => {
      // Quality can end a run that its engineer has abandoned.
      if not may(person.role, :approving) { run.check_engineer(signed) }
      run.abort(Note { text, signed })
    }
    :hand_over(name, text) => {
      if not may(person.role, :approving) { run.check_engineer(signed) }
      run.hand_over(people.tester_named(name), Note { text, signed })
    }
  }
}
