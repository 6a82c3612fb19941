fn parse_text(text: Str) -> Document { parse(text.lines().map(line => copy line.bytes)) }

fn error_in(body: Str) -> Text {
  _ = parse_text("PROCEDURE TP-1 Flow\n{body}") catch e { return e.message }
  "no error"
}

test "a document is read loosely, and written back in one form" {
  document = parse_text("""
    procedure tp-1 Flow
    # A comment.
    step Read the flow
      witnessed
      verifies req-1 REQ-2 REQ-1
      measure meter mL/h max 105.0 min 95

    STEP Look for leaks
    INSPECT
    """)
  written = write(document).join("\n")
  expect written == """
    PROCEDURE TP-1 Flow
    STEP Read the flow
      MEASURE METER mL/h MIN 95 MAX 105
      VERIFIES REQ-1 REQ-2
      WITNESSED
    STEP Look for leaks
      INSPECT
    """
  expect parse_text(written) == document
}

expect error_in("") == "expected 1 to 200 steps"
expect error_in("STEP a\nINSPECT\n".repeat(200)) == "no error"
expect error_in("STEP a\nINSPECT\n".repeat(201)) == "expected 1 to 200 steps"
expect error_in("INSPECT") == "line 2: expected STEP"
expect error_in("STEP a\nINSPECT\nSTEP b") == "expected MEASURE or INSPECT in step 2"

expect error_in("STEP a\nINSPECT\nINSPECT")
  == "line 4: expected only one MEASURE or INSPECT in a step"

expect error_in("STEP a\nINSPECT\nWITNESS").starts_with("line 4: expected STEP, MEASURE")
expect error_in("STEP a\nINSPECT\nWITNESSED no") == "line 4: expected the end of the line"
expect error_in("STEP a\nMEASURE M V") == "line 3: expected a MIN, a MAX or one of each"
expect error_in("STEP a\nMEASURE M V MIN 1 MIN 2") == "line 3: expected a MIN, a MAX or one of each"

expect error_in("STEP a\nMEASURE M V MIN 2 MAX 1")
  == "line 3: expected a MIN that isn't above the MAX"

expect error_in("STEP a\nVERIFIES {List.filled_by(21, i => "R{i}").join(" ")}")
  == "line 3: expected at most 20 requirements in a step"

test "any limits are read as they're written, on the step that has them" (
  low: Amount?,
  high: Amount?,
  is_witnessed: Bool,
) {
  var text = "PROCEDURE TP-1 Flow\nSTEP a\nINSPECT\nSTEP b\nMEASURE M V"
  if high is some(most) { text.add(" MAX {most}") }
  if low is some(least) { text.add(" MIN {least}") }
  if is_witnessed { text.add("\nWITNESSED") }

  is_backward = low is some(least) and high is some(most) and least > most
  if is_backward or (low is none and high is none) {
    expect parse_text(text) fails SyntaxError { .. }
    return
  }

  document = parse_text(text)
  measurement = Measurement { slot: "M", symbol: "V", limits: Limits { low, high } }
  expect document.steps == [
    Step { instruction: "a", task: :inspect, verifies: [], is_witnessed: false },
    Step { instruction: "b", task: :measure(measurement), verifies: [], is_witnessed },
  ]
  expect parse_text(write(document).join("\n")) == document
}
