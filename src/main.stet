// ENGINEERS=name:token,... whichwire --listen HOST:PORT --meters HOST:PORT [--data DIR]
//
// Works out which transformer and phase each home is on. README.md has the protocols.
import cli
import net
import system
import tasks
import server/config
import server/listener
import server/saved_state
import ./commands
import ./expiry
import ./meters
import ./state { database }
import ./survey
import ./talk

// Readings are saved only where their signature is checked.
claim never uses state.State.add_readings except [meters.respond]

// Neither a meter nor background work can reach what changes a verification.
claim never uses state.State.verify except [commands.run]
claim never uses state.State.note_move except [commands.run]
claim never uses state.State.unverify except [commands.run]
claim never uses state.State.remove_home except [commands.run]

// The same goes for a mark.
claim never uses state.State.set_skipped except [commands.run]

data Options is cli.Cli {
  listen: net.Address,  // where engineers connect, over TCP
  meters: net.Address,  // where meters send their readings, over UDP
  data: cli.File?,      // the folder that holds what's saved (data by default)
}

fn collect_readings(socket: net.Socket) {
  tasks.cancel_when(() => meters.serve(socket), expiry.run)
  if not tasks.is_canceled() {
    Log.line("the meters' socket failed")
    tasks.quit(1)
  }
}

fn serve(options: Options, engineers: config.Tokens) {
  socket = net.listen_udp(options.meters.host, options.meters.port)
  has_listened = listener.serve(
    options.listen.host,
    options.listen.port,
    talk.options,
    port => Console.line("listening on {options.listen.line_with_port(port)}"),
    connection => talk.handle_connection(edit connection, engineers),
    talk.send_goodbye,
    background: () => collect_readings(socket),
  )
  if not has_listened { tasks.quit(1) }
}

// The exit code is 2 for a bad setting, 3 if the data is in use, 4 if it's damaged, and 1 for any
// other failure.
fn main() {
  system.private_file_modes()  // The meters' keys are among what's saved.
  options = cli.read<Options>("whichwire")
  engineers = config.tokens_from_env("ENGINEERS")
  data: Path = options.data?.path() else "data"
  with saved_state.Store = database.open_in(data), survey.Turns = survey.new_turns() {
    database.upkeep().run(() => serve(options, engineers))
  }
}
