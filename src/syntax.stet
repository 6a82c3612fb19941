// Reads the words of one line, from left to right.
import time
import ./limits { Amount, Exact, Uncertainty }
import ./words { Id, Prose, Symbol }

pub data SyntaxError { message: Text }

pub type Line { rest: Text }

pub fn Line.new(bytes: [u8]) -> Line {
  text = bytes.utf8() else fail SyntaxError { message: "the line isn't UTF-8" }
  Line { rest: text.replace("\t", " ").trim() }
}

pub fn expected(what: Str) -> SyntaxError { SyntaxError { message: "expected {what}" } }

pub fn Line.is_finished(self) -> Bool { @rest.is_empty() }

pub fn Line.finish(self) {
  if not @is_finished() { fail expected("the end of the line") }
}

// Returns "" at the end of the line.
pub fn Line.word(edit self) -> Text {
  line = replace(edit @rest, "")
  (word, rest) = line.cut(' ')
  if rest is some(more) { @rest = more.trim() }
  word
}

pub fn Line.keyword(edit self) -> Text { @word().upper_ascii() }

pub fn Line.id(edit self, what: Str) -> Id {
  Id.of(@keyword()) else fail expected("{what}: 1 to 64 letters, digits or - _ . /")
}

// It's kept as it was sent, since only the people file can say whether it's anyone's name.
pub fn Line.person(edit self) -> Text {
  word = @word()
  if word.is_empty() or word.char_list().any(c => c.is_unsafe_to_print()) {
    fail expected("a person's name")
  }

  word
}

pub fn Line.number(edit self, what: Str) -> Int {
  @word().parse_digits(10) else fail expected(what)
}

pub fn Line.amount(edit self, what: Str) -> Amount {
  if Exact.read(@word()) is some(exact) and Amount.of(exact) is some(amount) { return amount }
  fail expected("{what}: a decimal from -1e9 to 1e9, with at most 9 places")
}

pub fn Line.uncertainty(edit self) -> Uncertainty {
  Uncertainty.of(@amount("an uncertainty")) else fail expected("an uncertainty of 0 or more")
}

pub fn Line.symbol(edit self) -> Symbol {
  Symbol.of(@word()) else fail expected("a unit of measure: 1 to 32 bytes of plain text")
}

pub fn Line.date(edit self, what: Str) -> time.Date {
  time.Date.parse(@word()) else fail expected("{what}: YYYY-MM-DD")
}

// Takes the rest of the line.
pub fn Line.prose(edit self, what: Str) -> Prose {
  Prose.of(replace(edit @rest, "")) else fail expected("{what}: 1 to 1000 bytes of plain text")
}
