// A server that tells milking stalls whether a cow's milk may enter the tank. README.md describes
// its protocol.
import cli
import net
import system
import tasks
import server/listener
import server/saved_state
import ./herd { database }
import ./manager

data Options is cli.Cli {
  manager: net.Address,  // where the herd manager connects
  data: cli.File?,       // the folder that holds the herd's records (data by default)
}

fn serve_manager(address: net.Address) {
  has_listened = listener.serve(
    address.host,
    address.port,
    manager.options,
    port => Console.line("listening for the manager on {address.line_with_port(port)}"),
    connection => manager.handle_connection(edit connection),
    manager.send_goodbye,
  )
  if not has_listened { tasks.quit(1) }
}

fn main() {
  system.private_file_modes()
  options = cli.read<Options>("interlock")
  folder: Path = options.data?.path() else "data"
  with saved_state.Store = database.open_in(folder) {
    database.upkeep().run(() => serve_manager(options.manager))
  }
}
