// inspect --listen HOST:PORT --tables FILE [--data DIR]
//
// A UDP server that tells a receiving dock which cartons to sample. README.md has the protocol.
import cli
import net
import serving
import system
import tasks
import server/config
import server/saved_state
import server/saved_state_disk
import ./lots { Lot }
import ./state { State, database }
import ./tables { Tables }
import ./tables_file
import ./talk

// There's no way to plan or judge a lot, enter a notice or save anything that goes round the claims
// of these functions.
claim never uses Lot.new except [State.plan_lot]
claim never uses Lot.with_result except [State.report]
claim never uses State.plan_lot except [talk.run]
claim never uses State.report except [talk.run]
claim never uses State.enter_notice except [talk.run]
claim never uses saved_state.Database.change except [talk.run]

data Options is cli.Cli {
  listen: net.Address,  // where scanners send their requests
  tables: cli.File,     // the department's sampling tables
  data: cli.File?,      // the folder that holds the records (data by default)
}

fn serve_until_stopped(address: net.Address, tables: Tables) {
  _serving = serving.begin()
  socket = net.listen_udp(address.host, address.port)
  Console.line("listening on {address}")
  was_stopped =
    tasks.cancel_when(() => talk.serve(socket, tables), () => { _ = Signal.wait_for_term() })
  if not was_stopped { fail config.exit_error(1, "the socket failed") }
}

fn main() {
  system.private_file_modes()  // so that this machine's other users can't read what it saves
  options = cli.read<Options>("inspect")
  tables = tables_file.read(options.tables.path())
  folder: Path = options.data?.path() else "data"
  with saved_state.Store = saved_state_disk.open_in(database, folder) {
    database.upkeep().run(() => serve_until_stopped(options.listen, tables))
  }
}
