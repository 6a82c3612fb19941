// Helpers for the tests that run the real main on a simulated network, disk and clock.
import tasks
import server/scenarios { close, power_loss, start, write_bytes }
import ./main

pub const settings: List<Text> = [
  "--listen", "127.0.0.1:8090", "--data", "data", "--people", "people",
]

// Ann and Bob are engineers, Quinn and Rita are in quality, and Audrey is an auditor.
const roles: List<(Text, Int)> = [("ann", 1), ("bob", 1), ("quinn", 2), ("rita", 2), ("audrey", 0)]

pub fn token_of(name: Str) -> Text { "{name}-0123456789abcdef" }

// Each person has a connection under their own name, and is signed in on it.
pub fn with_server(scene: fn()) {
  people_file = roles.map(((name, role)) => "{name} {role} {token_of(name)}\n").join("")
  scenarios.run(main.main, settings: settings, files: [("people", people_file)], () => {
    sign_everyone_in()
    scene()
  })
}

fn sign_everyone_in() {
  for (name, _) in roles {
    expect send(name, "SIGNIN {token_of(name)}").starts_with("OK {name} ")
  }
}

pub fn cut_power_and_restart() {
  power_loss()
  start([])
  reconnect()
}

fn reconnect() {
  for (name, _) in roles { close(name) }

  sign_everyone_in()
}

// Sends a request on the named connection, which stays open. Returns the reply, which is empty if
// there wasn't one.
pub fn send(connection: Str, request: Str) -> Text {
  write_bytes(connection, "{request}\n", 10s).bytes().utf8_lossy().trim_end()
}

// Returns just the last line of the reply.
pub fn status(connection: Str, request: Str) -> Text {
  send(connection, request).lines().last() else ""
}

// Returns "OK", or the code of the refusal.
pub fn code_of(last_line: Str) -> Text { last_line.trim_prefix("ERR ").cut(' ').0 }

pub fn answer_to(name: Str, request: Str) -> Text { code_of(status(name, request)) }

// Sends both requests at the same moment, and returns the last line of each reply.
pub fn race(first: (Str, Str), second: (Str, Str)) -> (Text, Text) {
  simulate(
    only: [],
    () => tasks.all(() => status(first.0, first.1), () => status(second.0, second.1)),
  )
}

// Sends each request, and expects it to be accepted.
pub fn accept(connection: Str, requests: [Str]) {
  for request in requests { expect status(connection, request).starts_with("OK") }
}

// Replaces each time in a reply with "T", or with just its date.
pub fn without_times(reply: Str, keeps_dates: Bool = false) -> Text {
  parts = reply.split_text(" at 2027-").list()
  var text: Text = parts[0]
  for part in parts[1..] {
    text.add(if keeps_dates { " at 2027-{part.cut('T').0}" } else { " at T" })
    text.add(part.cut('Z').1 else "")
  }

  text
}
