// The requests that write. Each edits a draft of the State, which is discarded if it's rejected.
import ./protocol { Command, Reply }
import ./signatures { Signature }
import ./state { State }

pub fn perform(edit state: State, command: Command, signed: Signature) -> Reply {
  match command {
    :add_requirement(id, text) => {
      state.add_requirement(id, text, signed)
      Reply {}
    }
    :add_unit(id, description) => {
      state.add_unit(id, description, signed)
      Reply {}
    }
    :calibrate(certificate) => Reply {
      status: "OK calibration {state.calibrate(certificate, signed)}",
    }
    :release(document) => Reply { status: "OK revision {state.release(document, signed)}" }
  }
}
