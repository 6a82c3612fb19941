// The written form of a procedure, from its PROCEDURE line to its END. README.md has an example.
import ./limits { Amount, Limits, show }
import ./procedures { Document, max_steps, Measurement, Step, Task }
import ./syntax { expected, Line, SyntaxError }
import ./words { Id, Prose }

const max_requirements_per_step = 20

// A step whose lines are still being read.
data DraftStep {
  instruction: Prose,
  task: Task? = none,
  verifies: List<Id> = [],
  is_witnessed: Bool = false,
}

// The first of `lines` is the PROCEDURE line, and the END is left out.
pub fn parse(lines: [List<u8>]) -> Document {
  var heading = Line(lines[0]), drafts = List<DraftStep>()
  if heading.keyword() != "PROCEDURE" { fail expected("PROCEDURE and a space") }
  id = heading.id("a procedure")
  title = heading.prose("its title")

  for index in 1..lines.size {
    parse_line(edit drafts, Line(lines[index])) catch SyntaxError(e) {
      fail SyntaxError { message: "line {index + 1}: {e.message}" }
    }
  }

  if not 1 <= drafts.size <= max_steps { fail expected("1 to {max_steps} steps") }
  var steps = List<Step>()
  for index, draft in drafts {
    DraftStep { instruction, task, verifies, is_witnessed } = draft
    chosen = task else fail expected("MEASURE or INSPECT in step {index + 1}")
    steps.push(Step { instruction, task: chosen, verifies, is_witnessed })
  }

  Document { id, title, steps }
}

fn parse_line(edit drafts: List<DraftStep>, take line: Line) {
  keyword = line.keyword()
  if keyword.is_empty() or keyword.starts_with("#") { return }
  if keyword == "STEP" {
    return drafts.push(DraftStep { instruction: line.prose("an instruction") })
  }

  if drafts.is_empty() { fail expected("STEP") }

  edit draft = drafts[drafts.size - 1]
  match keyword[..] {
    "MEASURE" => draft.set_task(:measure(parse_measurement(edit line)))
    "INSPECT" => draft.set_task(:inspect)
    "WITNESSED" => draft.is_witnessed = true
    "VERIFIES" => draft.add_requirements(edit line)
    else => fail expected("STEP, MEASURE, INSPECT, VERIFIES, WITNESSED or END")
  }

  line.finish()
}

fn DraftStep.set_task(edit self, task: Task) {
  if @task is not none { fail expected("only one MEASURE or INSPECT in a step") }
  @task = task
}

fn DraftStep.add_requirements(edit self, edit line: Line) {
  loop {
    _ = @verifies.push_unique(line.id("a requirement"))
    if @verifies.size > max_requirements_per_step {
      fail expected("at most {max_requirements_per_step} requirements in a step")
    }

    if line.is_finished() { return }
  }
}

fn parse_measurement(edit line: Line) -> Measurement {
  slot = line.id("a name for the instrument")
  symbol = line.symbol()
  var low: Amount? = none, high: Amount? = none
  loop {
    match line.keyword()[..] {
      "MIN" if low is none => low = line.amount("a lower limit")
      "MAX" if high is none => high = line.amount("an upper limit")
      else => fail expected("a MIN, a MAX or one of each")
    }

    if line.is_finished() { break }
  }

  limits = Limits { low, high }
  if limits.narrowed(0).is_empty() { fail expected("a MIN that isn't above the MAX") }
  Measurement { slot, symbol, limits }
}

// `parse` reads these lines back as the same document. The END is left out.
pub fn write(document: Document) -> List<Text> {
  var lines: List<Text> = ["PROCEDURE {document.id} {document.title}"]
  for step in document.steps {
    lines.push("STEP {step.instruction}")
    lines.push("  {write_task(step.task)}")
    if not step.verifies.is_empty() { lines.push("  VERIFIES {step.verifies.join(" ")}") }
    if step.is_witnessed { lines.push("  WITNESSED") }
  }

  lines
}

fn write_task(task: Task) -> Text {
  :measure(measurement) = task else return "INSPECT"
  var text = "MEASURE {measurement.slot} {measurement.symbol}"
  if measurement.limits.low is some(low) { text.add(" MIN {show(low)}") }
  if measurement.limits.high is some(high) { text.add(" MAX {show(high)}") }
  text
}
