import ./syntax { SyntaxError }

type Verb = procedure | calibrate | show | use | read | check | witness | retest | runs | trace

test "any bytes are either a request or a syntax error" (
  verb: Verb,
  rest: List<u8>,
  more: List<List<u8>>,
) {
  first: List<u8> = concat([verb.name, each(" ", " 1 ", " 1 1 "), rest])
  _ = parse([first] + more) catch SyntaxError(e) {
    expect not e.message.char_list().any(c => c.is_unsafe_to_print())
  }
}
