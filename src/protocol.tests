import ./syntax { SyntaxError }

type Verb =
  | procedure
  | calibrate
  | show
  | use
  | read
  | check
  | witness
  | retest
  | handover
  | runs
  | trace
  | plan

test "any bytes are either a request or a syntax error" (
  verb: Verb,
  rest: List<u8>,
  more: List<List<u8>>,
) {
  first: List<u8> = concat([verb.name, each(" ", " 1 ", " 1 1 "), rest])
  _ = parse([first] + more) catch SyntaxError(e) {
    expect not e.message.char_list().any(c => c.is_unsafe_to_print())
  }
}

const one_of_each_request: List<Text> = [
  "REQUIREMENT REQ-1 Flow is steady",
  "UNIT SN-1 Pump build 4",
  "REVOKE 1 2 volts out",
  "CALIBRATE FM-7 0.5 V 2028-01-01 Certificate 1182",
  "SHOW TP-1 2",
  "START TP-1 SN-1",
  "NEXT 1",
  "RECORD 1",
  "RUNS SN-1",
  "USE 1 METER FM-7",
  "READ 1 2 3 V",
  "CHECK 1 2 PASS",
  "WITNESS 1 2.1",
  "DISPUTE 1 2.1 It showed 4",
  "EXPLAIN 1 2.1 A kink",
  "RETEST 1 2.1 A kink",
  "ABORT 1 No time",
  "HANDOVER 1 bob End of shift",
  "CONTINUE 1 2.1 A fault",
  "REPORT SN-1",
  "TRACE REQ-1 SN-1",
  "PLAN DV-1 29 1 REQ-1 REQ-2",
  "ENROL DV-1 SN-1",
  "WITHDRAW DV-1 SN-1 It was dropped",
  "VERDICT DV-1",
  "APPROVE DV-1 It was reviewed",
  "PROCEDURE TP-1 Flow test\nSTEP Read it\nMEASURE M V MIN 1 MAX 2\nVERIFIES REQ-1 REQ-2",
]

fn parse_text(text: Str) -> Request { parse(text.split('\n').map(line => copy line.bytes)) }

test "whatever control character is between two words, a request is read as written or refused" {
  text = each(one_of_each_request)
  written = parse_text(text)
  for at, byte in text.bytes {
    if byte != ' ' { continue }
    for control in u8(0)..32 {
      if control == '\n' { continue }
      request = parse_text("{text[..at]}{Char(control)}{text[at + 1..]}") catch SyntaxError(_) {
        continue
      }

      expect request == written
    }
  }
}
