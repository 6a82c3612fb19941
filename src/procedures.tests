// Scenes of releasing a procedure.
import server/scenarios { write_bytes }
import ./lab { prime_and_read }
import ./scenes { accept, send, status, with_server, without_times }

with scenarios

test "a procedure is released whole or not at all, and only a change makes a new revision" {
  with_server(() => {
    expect send("quinn", prime_and_read).starts_with("ERR no_requirement")
    expect send("quinn", "REQUIREMENT R1 Flow") == "OK"
    expect send("ann", prime_and_read) == "ERR forbidden your role doesn't allow that"
    expect send("quinn", prime_and_read.replace("INSPECT", "INSPECT it"))
      == "ERR syntax line 3: expected the end of the line"
    expect send("ann", "PROCEDURES") == "OK"

    for _ in 0..2 { expect send("quinn", prime_and_read) == "OK revision 1" }
    expect send("quinn", prime_and_read.replace("95", "96")) == "OK revision 2"
    expect send("ann", "PROCEDURES").starts_with("- TP-1 rev 2, released by quinn at 2027-03-01T")
    expect send("ann", "SHOW tp-1").contains("MIN 96")
    expect without_times(send("ann", "SHOW TP-1 1"))
      == "- {prime_and_read.replace("\n", "\n- ")}\nOK revision 1, released by quinn at T"
    expect send("ann", "SHOW TP-1 3").starts_with("ERR no_procedure")
  })
}

test "a procedure is never released under the first word of its title" {
  with_server(() => {
    accept("quinn", ["PROCEDURE FLOW Flow accuracy\nSTEP Look\nINSPECT\nEND"])
    gap = each("\r", "\u{c}")
    expect send("quinn", "PROCEDURE{gap}TP-2 Flow alarm\nSTEP Listen\nINSPECT\nEND")
      == "ERR syntax expected PROCEDURE and a space"
    expect without_times(status("ann", "SHOW FLOW")) == "OK revision 1, released by quinn at T"
  })
}

test "a procedure that never ends is cut off" {
  with_server(() => {
    reply = write_bytes("quinn", "PROCEDURE TP-1 Flow\n{"#\n".repeat(2_000)}", 10s)
    expect reply.bytes().starts_with("ERR syntax") and reply.is_closed()
  })
}
