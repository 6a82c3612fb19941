// The requests that a client can send, and the form of a reply. README.md describes them.
import ./people { Duty }
import ./syntax { expected, Line }
import ./words { Id, Prose }

pub type Request = query(Query) | command(Command)

pub type Query = | requirements

pub type Command = | add_requirement(id: Id, text: Prose)

pub fn Request.duty(self) -> Duty {
  match self {
    :query(_) => :reading
    :command(:add_requirement(_, _)) => :approving
  }
}

// A reply is any number of lines that begin with "- ", and then one that begins with OK or ERR.
pub data Reply { details: List<Text> = [], status: Text = "OK" }

pub fn refusal(code: Str, message: Str) -> Reply { Reply { status: "ERR {code} {message}" } }

pub fn Reply.text(self) -> Text {
  var text = ""
  for detail in @details { text.add("- {detail}\n") }

  text + "{@status}\n"
}

// Returns the token from a connection's first line.
pub fn parse_sign_in(take line: Line) -> Text {
  if line.keyword() != "SIGNIN" { fail expected("SIGNIN and a token") }
  token = line.word()
  line.finish()
  token
}

pub fn parse(take line: Line) -> Request {
  request: Request = match line.keyword()[..] {
    "REQUIREMENT" => :command(:add_requirement(line.id("a requirement"), line.prose("its text")))
    "REQUIREMENTS" => :query(:requirements)
    else => fail expected("a command")
  }

  line.finish()
  request
}
