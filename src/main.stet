// A server that tells milking stalls whether a cow's milk may enter the tank. README.md describes
// its protocol.
import cli
import cores
import net
import system
import tasks
import server/config
import server/listener
import server/mailbox
import server/saved_state
import ./changes
import ./clocks
import ./commits
import ./herd { database }
import ./keeper { Changes }
import ./manager
import ./milk_book { MilkBook, Milkings }
import ./records { Records, Snapshot }
import ./reports { ReportBook, Reports }
import ./saving
import ./stalls
import ./tank
import ./tokens
import ./uncertain { Uncertain, UncertainRequests }

// Only the manager's lines add to the reports. Only they and the retries change a cow's record, and
// a report is only forgotten by comparing it with those.
claim never uses reports.ReportBook.add_treatment except [manager.run]
claim never uses reports.ReportBook.add_refused_treatment except [manager.raise_doubt]

claim never uses commits.register except [manager.run]
claim never uses commits.remove except [manager.run]

claim never uses saving.save_report except [
  manager.run,
  manager.raise_doubt,
  saving.save_waiting_report,
]

claim never uses commits.add_report except [saving.save_report]
claim never uses reports.ReportBook.forget_saved except [saving.forget_saved]
claim never uses manager.run except [manager.handle_connection]
claim never uses manager.raise_doubt except [manager.handle_connection]

// Only stalls add milkings, only the manager closes a load, and only a stop is recorded as one.
claim never uses milk_book.MilkBook.add except [stalls.record_milking]
claim never uses milk_book.MilkBook.forget_saved except [saving.save_milkings]
claim never uses commits.add_milkings except [saving.save_milkings]
claim never uses commits.mark_stopped except [saving.save_stop]
claim never uses commits.empty_tank except [manager.run]

// There's no other way to the store, or to the snapshot of it.
claim never uses mailbox.call except [commits.commit]

claim never uses commits.commit except [
  commits.register,
  commits.remove,
  commits.add_report,
  commits.add_milkings,
  commits.empty_tank,
  commits.mark_stopped,
  commits.change_nothing,
]

claim never uses saved_state.Database.change except [keeper.write_change]
claim never uses keeper.write_change except [keeper.run]
claim never uses records.Snapshot.publish except [keeper.write_change]
claim never uses herd.Herd.register except [changes.Change.apply]
claim never uses herd.Herd.remove except [changes.Change.apply]
claim never uses herd.Herd.add_report except [changes.Change.apply]
claim never uses tank.Tank.mark_stopped except [changes.Change.apply]
claim never uses tank.Tank.empty except [changes.Change.apply]

data Options is cli.Cli {
  stalls: net.Address,   // where the stalls connect
  manager: net.Address,  // where the herd manager connects
  data: cli.File?,       // the folder that holds the herd's records (data by default)
}

type CannotListen {}

fn serve_stalls(address: net.Address) {
  start = clocks.start()
  has_listened = listener.serve(
    address.host,
    address.port,
    stalls.options,
    port => Console.line("listening for stalls on {address.line_with_port(port)}"),
    connection => stalls.handle_connection(edit connection, start),
    stalls.send_goodbye,
  )
  if not has_listened { fail CannotListen {} }
}

fn serve_manager(address: net.Address, manager_tokens: config.Tokens) {
  has_listened = listener.serve(
    address.host,
    address.port,
    manager.options,
    port => Console.line("listening for the manager on {address.line_with_port(port)}"),
    connection => manager.handle_connection(edit connection, manager_tokens),
    manager.send_goodbye,
    background: saving.keep_trying,
  )
  if not has_listened { fail CannotListen {} }
}

// Returns false if either port couldn't be opened, which closes the other.
fn serve(options: Options, manager_tokens: config.Tokens) -> Bool {
  _ = tasks.all(
    () => serve_stalls(options.stalls),
    () => serve_manager(options.manager, manager_tokens),
  ) catch CannotListen(_) {
    return false
  }

  true
}

// Does all of the server's work but the keeper's, and then lets the keeper stop.
fn run_interlock(options: Options, manager_tokens: config.Tokens) {
  // A call on a file holds up its whole core, and the store makes them while it holds its lock. So
  // nothing that shares a core with the stalls may touch either, even to read.
  claim never uses saved_state.Store
  claim never uses files

  backlog = Records.saved().backlog_at_start(Clock.now())

  // allow(per-core-state): only this core has any use for them.
  with Reports = ReportBook(), Milkings = MilkBook(backlog), Uncertain = UncertainRequests() {
    saving.try_at_start()
    has_served = serve(options, manager_tokens)
    saving.try_before_stopping()
    if not has_served { tasks.quit(1) }
  }

  Changes.close()
}

fn main() {
  system.private_file_modes()
  options = cli.read<Options>("interlock")
  manager_tokens = tokens.from_env()
  folder: Path = options.data?.path() else "data"
  with saved_state.Store = database.open_in(folder) {
    with Records = Snapshot(database.state()), Changes = mailbox.new() {
      cores.each(2, core => {
        if core == 0 { keeper.run() } else { run_interlock(options, manager_tokens) }
      })
    }
  }
}
