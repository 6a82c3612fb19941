// Reads the words of one line, from left to right.
import ./words { Id, Prose }

pub data SyntaxError { message: Text }

pub type Line { rest: Text }

pub fn Line.new(bytes: [u8]) -> Line {
  text = bytes.utf8() else fail SyntaxError { message: "the line isn't UTF-8" }
  Line { rest: text.replace("\t", " ").trim() }
}

pub fn expected(what: Str) -> SyntaxError { SyntaxError { message: "expected {what}" } }

pub fn Line.is_finished(self) -> Bool { @rest.is_empty() }

pub fn Line.finish(self) {
  if not @is_finished() { fail expected("the end of the line") }
}

// Returns "" at the end of the line.
pub fn Line.word(edit self) -> Text {
  line = replace(edit @rest, "")
  (word, rest) = line.cut(' ')
  if rest is some(more) { @rest = more.trim() }
  word
}

pub fn Line.keyword(edit self) -> Text { @word().upper_ascii() }

pub fn Line.id(edit self, what: Str) -> Id {
  Id.of(@keyword()) else fail expected("{what}: 1 to 64 letters, digits or - _ . /")
}

// Takes the rest of the line.
pub fn Line.prose(edit self, what: Str) -> Prose {
  Prose.of(replace(edit @rest, "")) else fail expected("{what}: 1 to 1000 bytes of plain text")
}
