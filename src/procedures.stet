// A written bench test.
import ./limits { Limits }
import ./signatures { Signature }
import ./words { Id, Prose, Symbol }

pub const max_steps = 200

// `slot` is the procedure's name for an instrument, such as FLOWMETER. Each run says which
// instrument fills it.
pub data Measurement { slot: Id, symbol: Symbol, limits: Limits }

// An inspection is passed or failed by the engineer's own judgment.
pub type Task = measure(Measurement) | inspect

pub data Step { instruction: Prose, task: Task, verifies: List<Id>, is_witnessed: Bool }

pub data Document { id: Id, title: Prose, steps: List<Step> } where 1 <= steps.size <= max_steps

// One released revision of a document. Revisions count from 1.
pub data Procedure { document: Document, revision: Int, signed: Signature }

pub fn Procedure.name(self) -> Text { "{@document.id} rev {@revision}" }

// Steps count from 1.
pub fn Procedure.step(self, number: Int) -> read Step? {
  if number < 1 { none } else { @document.steps.get(number - 1) }
}

pub spec fn Procedure.verifies_at(self, number: Int, instruction: Prose, requirement: Id) -> Bool {
  @step(number) is some(step) and step.instruction == instruction and step.verifies.has(requirement)
}

// Returns what that step verifies, or nothing unless it has that text.
pub fn Procedure.requirements_at(self, number: Int, instruction: Prose) -> List<Id> {
  if @step(number) is some(step) and step.instruction == instruction { step.verifies } else { [] }
}

pub fn Procedure.measurements(self) -> List<Measurement> {
  @document.steps.filter_map(step => if step.task is :measure(measurement) {
    measurement
  } else {
    none
  })
}
