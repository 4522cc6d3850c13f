// range-reader --listen HOST:PORT [--data DIR]
//
// A time series server with its own line-based protocol. README.md describes the commands.
import cli
import net
import system
import tasks
import server/listener
import server/saved_state
import server/saved_state_disk
import ./pins { Board, Pins }
import ./saving
import ./session
import ./state { database }
import ./storage
import ./sweeper
import ./talk

// Only a write or a backfill changes stored points. `sweeper.trim_log` claims to keep them all, and
// `Session.respond` claims to commit only what a client sent.
claim never uses saved_state.Database.change except [saving.commit_with_retries, sweeper.trim_log]
claim never uses saved_state.Database.write
claim never uses saving.commit_with_retries except [session.Session.respond]
claim never uses session.Session.respond except [talk.handle_connection]

data Options is cli.Cli {
  listen: net.Address,  // where clients connect
  data: cli.File?,      // the folder that holds the measurements (data by default)
}

const store_options = saved_state.Options {
  // By default, the store rewrites all of its files three times a day, to erase what was removed.
  // Nothing here has to be erased, and its merges still free the space.
  erase_within: forever,
  // `history.Budget` limits a write, in terms that a client can count.
  max_change_bytes: system.no_limit,
}

fn run_listener(address: net.Address) {
  has_listened = listener.serve(
    address.host,
    address.port,
    talk.options,
    port => Console.line("listening on {address.line_with_port(port)}"),
    connection => talk.handle_connection(edit connection),
    talk.send_goodbye,
    background: sweeper.run,
  )
  if not has_listened { tasks.quit(1) }
}

fn main() {
  system.private_file_modes()  // so that this machine's other users can't read what it saves
  options = cli.read<Options>("range-reader")
  folder: Path = options.data?.path() else "data"
  with saved_state.Store = saved_state_disk.open_in(database, folder, store_options),
      storage.Latest = storage.FromStore {},
      Pins = Board() {
    database.upkeep().run(() => run_listener(options.listen))
  }
}
