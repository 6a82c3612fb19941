// What later entries say about earlier attempts. Many attempts share a step, whose history may be
// long, so a request makes one of these and looks each history up only once.
import ./attempts { Attempt }
import ./procedures { Procedure, Step }
import ./runs { Run }
import ./state { State }
import ./words { Id }

// A step of one revision of a procedure, as it was written there.
data WrittenStep { procedure: Id, revision: Int, number: Int, step: Step? }

fn WrittenStep.new(procedure: Procedure, number: Int) -> WrittenStep {
  WrittenStep {
    procedure: procedure.document.id,
    revision: procedure.revision,
    number,
    step: procedure.step(number),
  }
}

pub type Hindsight {
  pub readonly state: read State,
  requirements: Map<WrittenStep, List<Id>> = Map(),
}
  claim every procedure: Procedure {
    every step: Int {
      if @requirements.get(WrittenStep(procedure, step)) is some(found) {
        every id: Id { found.has(id) == @state.bears_on(procedure, step, id) }
      }
    }
  }

pub fn Hindsight.new(state: State) -> Hindsight { Hindsight { state } }

// Returns the requirements that an attempt bears on, each once. Nothing that's about an attempt
// should go by its step's `verifies` alone.
pub fn Hindsight.requirements_of(edit self, run: Run, attempt: Attempt) -> List<Id> {
  claim every id: Id {
    result.has(id) == @state.bears_on(run.procedure, attempt.id.step, id)
  }

  if not @state.is_revised(run.procedure) { return run.step(attempt.id.step).verifies }
  key = WrittenStep(run.procedure, attempt.id.step)
  if @requirements.get(key) is some(found) { return found }
  found = @state.requirements_of(run, attempt)
  @requirements[key] = found
  found
}
