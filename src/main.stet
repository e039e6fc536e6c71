// broker --listen HOST:PORT [--data DIR]
//
// A broker that rewrites topic names and units between generations of kiln controllers. README.md
// describes its protocol.
import cli
import net
import semaphore
import system
import tasks
import server/listener
import server/saved_state
import ./hub
import ./room/loans
import ./room/turns
import ./room/write_times
import ./state { database }
import ./talk
import ./talk/goodbyes
import ./undo

data Options is cli.Cli {
  listen: net.Address,  // where clients connect
  data: cli.File?,      // the folder that holds the rules and tables (data by default)
}

// So all that's ever saved is what `Rulebook.with_edit` or `Draft.applied_to` returned, now or
// before the change that's being taken back.
claim never uses saved_state.Database.change except [
  state.edit_rulebook,
  state.commit,
  state.take_back,
  state.start_counting,
]

fn serve(address: net.Address) {
  has_listened = listener.serve(
    address.host,
    address.port,
    talk.options,
    port => Console.line("listening on {address.line_with_port(port)}"),
    connection => talk.handle_connection(edit connection),
    goodbyes.send_goodbye,
  )
  if not has_listened { tasks.quit(1) }
}

// The exit code is 2 for a bad option, 3 if the data is in use, 4 if it's damaged, and 1 for any
// other failure.
fn main() {
  system.private_file_modes()  // so that this machine's other users can't read what it saves
  options = cli.read<Options>("broker")
  folder: Path = options.data?.path() else "data"
  with saved_state.Store = database.open_in(folder) {
    with hub.Shared = hub.new(),
        undo.LastChanges = undo.Changes(),
        write_times.Writes = write_times.WriteTimes(),
        loans.Loans = loans.Ledger(),
        goodbyes.Goodbyes = semaphore.Semaphore(8),
        turns.LargeTurns = semaphore.Semaphore(1),
        turns.SmallTurns = semaphore.Semaphore(1),
        turns.DraftTurns = semaphore.Semaphore(1) {
      state.start_counting()
      database.upkeep().run(() => serve(options.listen))
    }
  }
}
