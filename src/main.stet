// A server that leads an engineer through a written bench test. README.md has its protocol.
import cli
import net
import system
import tasks
import server/listener
import server/saved_state
import ./people { People }
import ./state { database }
import ./talk

data Options is cli.Cli {
  listen: net.Address,  // where clients connect
  data: cli.File,       // the folder that holds the records
  people: cli.File,     // a line for each person, with their name, role and token
}

fn serve(address: net.Address, staff: People) {
  has_listened = listener.serve(
    address.host,
    address.port,
    talk.options,
    port => Console.line("listening on {address.line_with_port(port)}"),
    connection => talk.handle_connection(edit connection, staff),
    talk.send_goodbye,
  )
  if not has_listened { tasks.quit(1) }
}

// The exit code is 2 for a bad option, 3 if the records are in use, 4 if they're damaged, and 1 for
// any other failure.
fn main() {
  system.private_file_modes()  // so that this machine's other users can't read what it saves
  options = cli.read<Options>("bench")
  staff = people.load(options.people.path())
  with saved_state.Store = database.open_in(options.data.path()) {
    database.upkeep().run(() => serve(options.listen, staff))
  }
}
