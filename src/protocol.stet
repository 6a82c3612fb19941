// The requests that a client can send, and the form of a reply. README.md describes them.
import ./attempts { AttemptId }
import ./calibrations { Certificate }
import ./documents
import ./limits { Amount }
import ./people { Duty }
import ./plans { Requirements, SampleSize, Terms }
import ./procedures { Document }
import ./syntax { expected, Line }
import ./words { Id, Prose, Symbol }

pub type Request = query(Query) | command(Command)

pub type Query =
  | requirements
  | units
  | instruments
  | procedures
  | procedure(id: Id, revision: Int?)
  | next(run: Int)
  | record(run: Int)
  | open_runs
  | runs_of(unit: Id)
  | report(unit: Id)
  | trace(requirement: Id, unit: Id)
  | plans
  | verdict(plan: Id)

pub type Command =
  | add_requirement(id: Id, text: Prose)
  | add_unit(id: Id, description: Prose)
  | calibrate(Certificate)
  | revoke(calibration: Int, reason: Prose)
  | release(Document)
  | start(procedure: Id, unit: Id)
  | on_run(run: Int, action: Action)
  | add_plan(id: Id, terms: Terms)
  | enrol(plan: Id, unit: Id)
  | withdraw(plan: Id, unit: Id, reason: Prose)
  | approve(plan: Id, reason: Prose)

pub type Action =
  | use(slot: Id, instrument: Id)
  | read(step: Int, value: Amount, symbol: Symbol)
  | check(step: Int, is_good: Bool)
  | confirm(AttemptId)
  | dispute(attempt: AttemptId, reason: Prose)
  | explain(attempt: AttemptId, explanation: Prose)
  | retest(attempt: AttemptId, reason: Prose)
  | continue_past(attempt: AttemptId, reason: Prose)
  | abort(reason: Prose)
  | hand_over(name: Text, reason: Prose)

pub fn Request.duty(self) -> Duty {
  match self {
    :query(_) => :reading
    :command(:on_run(_, :retest(_, _) | :continue_past(_, _))) => :approving
    :command(:add_unit(_, _) | :start(_, _) | :on_run(_, _)) => :testing
    :command(:add_requirement(_, _) | :calibrate(_) | :revoke(_, _) | :release(_)) => :approving
    :command(:add_plan(_, _) | :enrol(_, _) | :withdraw(_, _, _) | :approve(_, _)) => :approving
  }
}

// A reply is any number of lines that begin with "- ", and then one that begins with OK or ERR.
pub data Reply { details: List<Text> = [], status: Text = "OK" }

pub fn refusal(code: Str, message: Str) -> Reply { Reply { status: "ERR {code} {message}" } }

pub fn Reply.text(self) -> Text {
  var text = ""
  for detail in @details { text.add("- {detail}\n") }

  text + "{@status}\n"
}

// Returns the token from a connection's first line.
pub fn parse_sign_in(take line: Line) -> Text {
  if line.keyword() != "SIGNIN" { fail expected("SIGNIN and a token") }
  token = line.word()
  line.finish()
  token
}

// A request is one line, except for a procedure, which goes on until its END.
pub fn begins_document(line: [u8]) -> Bool { begins_with(line, "PROCEDURE") }
pub fn ends_document(line: [u8]) -> Bool { line.trim().equals_no_case_ascii("END") }

fn begins_with(line: [u8], keyword: Str) -> Bool {
  line.words().first() is some(word) and word.equals_no_case_ascii(keyword)
}

pub fn parse(lines: [List<u8>]) -> Request {
  if begins_document(lines[0]) { return :command(:release(documents.parse(lines))) }

  var line = Line(lines[0])
  request: Request = match line.keyword()[..] {
    "REQUIREMENT" => :command(:add_requirement(line.id("a requirement"), line.prose("its text")))
    "REQUIREMENTS" => :query(:requirements)
    "UNIT" => :command(:add_unit(line.id("a test unit"), line.prose("its description")))
    "UNITS" => :query(:units)
    "CALIBRATE" => :command(:calibrate(parse_certificate(edit line)))
    "REVOKE" => :command(:revoke(line.number("a calibration"), line.prose("a reason")))
    "INSTRUMENTS" => :query(:instruments)
    "PROCEDURES" => :query(:procedures)
    "SHOW" => :query(:procedure(line.id("a procedure"), parse_revision(edit line)))
    "START" => :command(:start(line.id("a procedure"), line.id("a test unit")))
    "NEXT" => :query(:next(line.number("a run")))
    "RECORD" => :query(:record(line.number("a run")))
    "RUNS" => :query(if line.is_finished() { :open_runs } else { :runs_of(line.id("a test unit")) })
    "USE" => on_run(
      line.number("a run"),
      :use(line.id("the procedure's name for it"), line.id("an instrument")),
    )
    "READ" => on_run(
      line.number("a run"),
      :read(line.number("a step"), line.amount("a reading"), line.symbol()),
    )
    "CHECK" => on_run(line.number("a run"), :check(line.number("a step"), parse_is_good(edit line)))
    "WITNESS" => on_run(line.number("a run"), :confirm(parse_attempt(edit line)))
    "DISPUTE" =>
      on_run(line.number("a run"), :dispute(parse_attempt(edit line), line.prose("a reason")))
    "EXPLAIN" =>
      on_run(line.number("a run"), :explain(parse_attempt(edit line), line.prose("an explanation")))
    "RETEST" =>
      on_run(line.number("a run"), :retest(parse_attempt(edit line), line.prose("a reason")))
    "CONTINUE" =>
      on_run(line.number("a run"), :continue_past(parse_attempt(edit line), line.prose("a reason")))
    "ABORT" => on_run(line.number("a run"), :abort(line.prose("a reason")))
    "HANDOVER" => on_run(line.number("a run"), :hand_over(line.person(), line.prose("a reason")))
    "REPORT" => :query(:report(line.id("a test unit")))
    "TRACE" => :query(:trace(line.id("a requirement"), line.id("a test unit")))
    "PLAN" => :command(:add_plan(line.id("a plan"), parse_terms(edit line)))
    "PLANS" => :query(:plans)
    "ENROL" => :command(:enrol(line.id("a plan"), line.id("a test unit")))
    "WITHDRAW" =>
      :command(:withdraw(line.id("a plan"), line.id("a test unit"), line.prose("a reason")))
    "VERDICT" => :query(:verdict(line.id("a plan")))
    "APPROVE" => :command(:approve(line.id("a plan"), line.prose("a reason")))
    else => fail expected("a command")
  }

  line.finish()
  request
}

fn parse_certificate(edit line: Line) -> Certificate {
  Certificate {
    instrument: line.id("an instrument"),
    uncertainty: line.uncertainty(),
    symbol: line.symbol(),
    due: line.date("a due date"),
    reference: line.prose("the certificate's reference"),
  }
}

fn parse_terms(edit line: Line) -> Terms {
  size = SampleSize.of(line.number("a sample size")) else fail expected("a sample size of 1 to 500")
  allowed = line.number("how many units may fail")
  if allowed >= size {
    fail expected("fewer units allowed to fail than the sample has")
  }

  var named = List<Id>()
  while not line.is_finished() { named.push(line.id("a requirement")) }

  requirements = Requirements.of(named) else fail expected("1 to 100 different requirements")
  Terms { size, allowed, requirements }
}

fn parse_revision(edit line: Line) -> Int? {
  if line.is_finished() { none } else { line.number("a revision") }
}

fn on_run(run: Int, action: Action) -> Request { :command(:on_run(run, action)) }

fn parse_is_good(edit line: Line) -> Bool {
  match line.keyword()[..] {
    "PASS" => true
    "FAIL" => false
    else => fail expected("PASS or FAIL")
  }
}

fn parse_attempt(edit line: Line) -> AttemptId {
  AttemptId.parse(line.word()) else fail expected("an attempt, such as 3.1")
}
