// Handles one connection. A write gets its reply only once it's on disk, and a read sees only
// what's on disk.
import cores
import error
import net
import server/listener
import server/rules
import ./commands
import ./people { may, People, Person }
import ./protocol { refusal, Reply, Request }
import ./queries
import ./rejection { Rejection }
import ./state { database }
import ./syntax { Line, SyntaxError }

const max_line_size = 2_048
const max_document_lines = 2_000

// A step at the bench can take hours. A run outlives its connection in any case.
const signed_in_idle_timeout = 8h

pub const options: listener.Options = listener.Options {
  files_per_connection: 0,
  request_read_timeout: 60s,
  shutdown_timeout: 4s,
}

pub fn handle_connection(edit connection: listener.Connection, people: People) {
  person = sign_in(edit connection, people) else return
  connection.idle_timeout = signed_in_idle_timeout
  connection.send("OK {person.name} {person.role.name}\n")

  loop {
    lines = read_request(edit connection)
    request = protocol.parse(lines) catch SyntaxError(e) {
      connection.send(refusal("syntax", e.message).text())
      continue
    }

    connection.send(respond(person, request, people).text())
  }
}

fn read_line(edit connection: listener.Connection) -> List<u8> {
  connection.mark_idle()  // A shutdown doesn't wait for a line that hasn't arrived.
  connection.read_line(max_line_size)
}

// Returns at least one line. All of a procedure is read before any of it is parsed, so that a
// mistake can't turn the rest of it into commands.
fn read_request(edit connection: listener.Connection) -> List<List<u8>> {
  var first = read_line(edit connection)
  while first.trim().is_empty() { first = read_line(edit connection) }

  var lines: List<List<u8>> = [first]
  if not protocol.begins_document(lines[0]) { return lines }
  loop {
    line = read_line(edit connection)
    if protocol.ends_document(line) { return lines }
    if lines.size >= max_document_lines { fail listener.EndReason.too_long }
    lines.push(line)
  }
}

// Returns none after sending a refusal. The connection then has to be closed, since the client may
// be guessing tokens or speaking some other protocol.
fn sign_in(edit connection: listener.Connection, people: People) -> Person? {
  token = protocol.parse_sign_in(Line(read_line(edit connection))) catch SyntaxError(e) {
    connection.send(refusal("syntax", e.message).text())
    return none
  }

  reply = match people.sign_in(connection.socket, token) {
    :valid(person) => return person
    :invalid => refusal("token", "nobody has that token")
    :try_later => refusal("unavailable", "try again later")
  }

  connection.send(reply.text())
  none
}

fn respond(person: Person, request: Request, people: People) -> Reply {
  carry_out(person, request, people) catch e {
    match e {
      Rejection(reason) => refusal(reason.name, reason.message())
      error.Error(failure) => {
        Log.line("a request failed: {failure}")
        if failure.had_no_effect() {
          refusal("unavailable", "nothing was saved, so try again later")
        } else {
          refusal("uncertain", "this may have been saved, so check before you send it again")
        }
      }
    }
  }
}

fn carry_out(person: Person, request: Request, people: People) -> Reply {
  if not may(person.role, request.duty()) { fail Rejection.forbidden }
  match request {
    :command(command) => database.change(
      rules.no_caller(),
      (state, tx) => commands.perform(edit state, command, person, people, tx.now),
    )
    :query(query) => {
      // Other clients are served while a long answer is worked out.
      state = database.state()
      now = Clock.now()
      cores.compute(() => queries.answer(state, query, now))
        else refusal("unavailable", "try again later")
    }
  }
}

pub fn send_goodbye(socket: net.Conn, reason: listener.EndReason) {
  reply = match reason {
    :full => refusal("unavailable", "the server is busy")
    :too_long => refusal(
      "syntax",
      "a line may have {max_line_size} bytes, and a procedure {max_document_lines} lines",
    )
    :draining | :idle | :stopped(_) | :closed | :aborted => return
  }

  _ = Net.write(socket, reply.text())
}
