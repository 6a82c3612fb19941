// The requests that write. Each edits a draft of the State, which is discarded if it's rejected.
import ./guidance
import ./people { may, Person }
import ./protocol { Action, Command, Reply }
import ./rejection { Rejection }
import ./signatures { Note, Signature }
import ./state { State }

pub fn perform(edit state: State, command: Command, person: Person, now: Moment) -> Reply {
  signed = state.sign(person.name, now)
  match command {
    :add_requirement(id, text) => {
      state.add_requirement(id, text, signed)
      Reply {}
    }
    :add_unit(id, description) => {
      state.add_unit(id, description, signed)
      Reply {}
    }
    :calibrate(certificate) => Reply {
      status: "OK calibration {state.calibrate(certificate, signed)}",
    }
    :revoke(calibration, text) => {
      state.revoke(calibration, Note { text, signed })
      Reply {}
    }
    :release(document) => Reply { status: "OK revision {state.release(document, signed)}" }
    :start(procedure, unit) => {
      number = state.start_run(procedure, unit, signed)
      guidance.reply(state, number, now, [state.run(number).heading()])
    }
    :on_run(number, action) => {
      news = act(edit state, number, action, person, signed)
      guidance.reply(state, number, now, news)
    }
  }
}

// Returns the lines that tell the client what was recorded.
fn act(
  edit state: State,
  number: Int,
  action: Action,
  person: Person,
  signed: Signature,
) -> List<Text> {
  var run = state.run(number)
  match action {
    :use(slot, instrument) => run.use_instrument(
      slot,
      instrument,
      signed,
      symbol => state.current_calibration(instrument, symbol),
    )
    :read(step, value, symbol) => run.enter_reading(
      step,
      value,
      symbol,
      signed,
      instrument => state.current_calibration(instrument, symbol),
    )
    :check(step, is_good) => run.enter_inspection(step, is_good, signed)
    :confirm(id) => run.confirm(id, signed)
    :dispute(id, text) => run.dispute(id, Note { text, signed })
    :explain(id, text) => run.explain(id, Note { text, signed })
    :retest(id, text) => run.approve_retest(id, Note { text, signed })
    :continue_past(id, text) => run.continue_past(id, Note { text, signed })
    :abort(text) => {
      // Quality can end a run that its engineer has abandoned.
      if person.name != run.engineer() and not may(person.role, :approving) {
        fail Rejection.not_engineer
      }

      run.abort(Note { text, signed })
    }
  }

  var news = List<Text>()
  if action is :read(_, _, _) | :check(_, _) and run.attempts.last() is some(attempt) {
    news.push(attempt.result_text())
  }

  state.save_run(number, run)
  news
}
