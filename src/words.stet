// The words and texts that clients send. Each is checked once, where it's read.

// Names a requirement, a procedure, a test unit or an instrument. It's always in upper case, so
// that "sn-1" and "SN-1" can't have separate histories.
pub type Id = Text where is_id(it)

// Names a person. It's always in lower case, so that "Ann" can't witness what "ann" performed.
pub type Name = Text where is_name(it)

// A unit of measure. Its case matters, as in mV and MV, and units are never converted.
pub type Symbol = Text where is_prose(it) and it.size <= 32 and not it.has(' ')

// Free text. It has no control characters, so it can't forge a line of a reply.
pub type Prose = Text where is_prose(it)

fn is_id(text: Str) -> Bool {
  1 <= text.size <= 64 and text.bytes.all(c => c is 'A'..='Z' | '0'..='9' | '-' | '_' | '.' | '/')
}

fn is_name(text: Str) -> Bool {
  1 <= text.size <= 64 and text.bytes.all(c => c is 'a'..='z' | '0'..='9' | '-' | '_' | '.' | '@')
}

fn is_prose(text: Str) -> Bool {
  1 <= text.size <= 1_000 and not text.char_list().any(c => c.is_unsafe_to_print())
}
