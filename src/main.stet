// DRAFTERS=name:token,… register --listen HOST:PORT [--data DIR]
//
// A drawing register with a line-based protocol of its own. README.md lists the commands.
import cli
import net
import system
import tasks
import server/config
import server/listener
import server/saved_state
import ./register { database }
import ./talk

// An issue is one change, which rewrites the holdings of everyone who's sent anything. That's over
// 500 MB if 1,000 recipients each hold 10,000 sheets.
const max_change_bytes = 1 << 30

data Options is cli.Cli {
  listen: net.Address,  // where drafters connect
  data: cli.File?,      // the folder that holds the register (data by default)
}

fn serve(address: net.Address, drafters: config.Tokens) {
  has_listened = listener.serve(
    address.host,
    address.port,
    talk.options,
    port => Console.line("listening on {address.line_with_port(port)}"),
    connection => talk.handle_connection(edit connection, drafters),
    talk.send_goodbye,
  )
  if not has_listened { tasks.quit(1) }
}

// The exit code is 2 for a bad setting, 3 if the data is in use, 4 if it's damaged, and 1 for any
// other failure.
fn main() {
  system.private_file_modes()  // so that this machine's other users can't read the register
  options = cli.read<Options>("register")
  drafters = config.tokens_from_env("DRAFTERS")
  folder: Path = options.data?.path() else "data"
  with saved_state.Store = database.open_in(folder, saved_state.Options { max_change_bytes }) {
    database.upkeep().run(() => serve(options.listen, drafters))
  }
}
