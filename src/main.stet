// A robotic sample freezer with a line-based protocol. README.md lists the commands.
import cli
import net
import system
import tasks
import server/listener
import server/rules
import server/saved_state
import ./pacer { Speed }
import ./state { database }
import ./stock { RackCount }
import ./talk

// Plays a robotic sample freezer, for callers on this machine.
data Options is cli.Cli {
  port: net.Port,         // where to listen
  data: cli.File?,        // the folder that holds the freezer (data by default)
  racks: RackCount = 20,  // how many racks a new freezer is stocked with
  speed: Speed = 1,       // how many times faster than real time it runs
}

fn stock_if_new(count: RackCount) {
  if database.state().is_stocked() { return }
  database.change(rules.no_caller(), (state, _) => state.stock(stock.made_up_racks(count)))
}

fn serve(options: Options) {
  has_listened = listener.serve(
    "127.0.0.1",
    options.port,
    talk.options,
    port => Console.line("listening on 127.0.0.1:{port}"),
    connection => talk.handle_connection(edit connection),
    talk.send_goodbye,
    background: () => pacer.run(options.speed),
  )
  if not has_listened { tasks.quit(1) }
}

// README.md lists the exit codes, most of which the server library chooses.
fn main() {
  system.private_file_modes()
  options = cli.read<Options>("freezer")
  data: Path = options.data?.path() else "data"
  with saved_state.Store = database.open_in(data, saved_state.Options {}) {
    stock_if_new(options.racks)
    database.upkeep().run(() => serve(options))
  }
}
