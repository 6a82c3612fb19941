// Scenes of signing in, and of what each role may do.
import server/scenarios { wait, write_bytes }
import ./lab { prime_and_read, reach_reading, with_lab }
import ./main
import ./scenes { send, settings, status, token_of, with_server }

with scenarios

test "nothing is run before a good token" {
  with_server(() => {
    (first_line, expected_reply) = each(
      ("REQUIREMENTS", "ERR syntax expected SIGNIN and a token\n"),
      ("SIGNIN", "ERR token nobody has that token\n"),
      ("SIGNIN quinn", "ERR token nobody has that token\n"),
      ("SIGNIN {token_of("quinn").trim_suffix("f")}", "ERR token nobody has that token\n"),
      ("SIGNIN {token_of("quinn")}0", "ERR token nobody has that token\n"),
      ("SIGNIN {token_of("quinn")} now", "ERR syntax expected the end of the line\n"),
    )
    reply = write_bytes("stranger", "{first_line}\nREQUIREMENT REQ-1 Flow\n", 10s)
    expect reply.bytes() == expected_reply
    expect reply.is_closed()
    expect send("audrey", "REQUIREMENTS") == "OK"
  })
}

test "a connection can't change hands, and doesn't repeat a token" {
  with_server(() => {
    expect send("ann", "SIGNIN {token_of("quinn")}") == "ERR syntax expected a command"
    expect send("ann", "REQUIREMENT REQ-1 Flow").starts_with("ERR forbidden")
    expect send("laptop", "SIGNIN {token_of("ann")}") == "OK ann engineer"
  })
}

test "someone who is signed in may spend hours on a step, but a stranger may not linger" {
  with_lab(procedure: prime_and_read, () => {
    reach_reading()
    _ = write_bytes("stranger", "", 1s)
    wait(7h)
    expect write_bytes("stranger", "", 1s).is_closed()
    expect status("ann", "READ 1 2 100 mL/h") == "OK run 1 complete"
  })
}

test "only quality may add a requirement" {
  with_server(() => {
    expect send(each("ann", "audrey"), "REQUIREMENT REQ-1 Flow").starts_with("ERR forbidden")
  })
}

test "each request that writes is refused to every role below the one it needs" {
  for_quality = [
    "REQUIREMENT R1 Flow",
    "CALIBRATE FM-7 1 V 2028-01-01 C-1",
    "REVOKE 1 Why",
    prime_and_read,
    "RETEST 1 1.1 Why",
    "CONTINUE 1 1.1 Why",
    "PLAN DV-1 2 0 R1",
    "ENROL DV-1 SN-1",
    "WITHDRAW DV-1 SN-1 Why",
    "APPROVE DV-1 Why",
  ]
  for_engineers = [
    "UNIT SN-1 Pump", "START TP-1 SN-1", "USE 1 METER FM-7", "READ 1 1 1 V", "CHECK 1 1 PASS",
    "WITNESS 1 1.1", "DISPUTE 1 1.1 Why", "EXPLAIN 1 1.1 Why", "ABORT 1 Why", "HANDOVER 1 bob Why",
  ]
  with_server(() => {
    for name in ["audrey", "ann", "quinn"] {
      for request in for_quality {
        expect send(name, request).starts_with("ERR forbidden") == (name != "quinn")
      }

      for request in for_engineers {
        expect send(name, request).starts_with("ERR forbidden") == (name == "audrey")
      }
    }
  })
}

test "the server won't start if two people have one token" {
  people_file = "ann 1 {token_of("ann")}\nbob 1 {token_of("ann")}\n"
  scenarios.run(main.main, autostart: false, files: [("people", people_file)], () => {
    expect scenarios.run_command(settings.join(" ")).exit_code == 2
  })
}

test "the server won't start if a person's name or role is in doubt" {
  line = each("Ann 1", "bob 3", "ann 2")
  people_file = "ann 1 {token_of("ann")}\n{line} {token_of("other")}\n"
  scenarios.run(main.main, autostart: false, files: [("people", people_file)], () => {
    expect scenarios.run_command(settings.join(" ")).exit_code == 2
  })
}

test "a token that's listed with no real role doesn't borrow its owner's other role" {
  people_file = "quinn 2 {token_of("new")}\nquinn 9 {token_of("old")}\n"
  scenarios.run(main.main, settings: settings, files: [("people", people_file)], () => {
    expect send("thief", "SIGNIN {token_of("old")}") == "ERR token nobody has that token"
    expect send("quinn", "SIGNIN {token_of("new")}") == "OK quinn quality"
  })
}

test "a token signs in with the role on its own line, or not at all" {
  name = each("ann", "a.lee_2@lab-1", "-", "x".repeat(64))
  roles = [each(0..=3), each(0..=3)]
  var people_file = ""
  for line, role in roles { people_file.add("{name} {role} {token_of("line-{line}")}\n") }

  scenarios.run(main.main, autostart: false, files: [("people", people_file)], () => {
    if Set.of(roles.filter(role => role < 3)).size != 1 {
      expect scenarios.run_command(settings.join(" ")).exit_code == 2
      return
    }

    scenarios.start(settings)
    for line, role in roles {
      expect send("line-{line}", "SIGNIN {token_of("line-{line}")}") == match role {
        0 => "OK {name} auditor"
        1 => "OK {name} engineer"
        2 => "OK {name} quality"
        else => "ERR token nobody has that token"
      }
    }
  })
}
