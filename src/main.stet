// switcher --listen HOST:PORT --plant FILE
//
// Plays a set of linked video switching frames for control panels. README.md has the protocol.
import cli
import net
import settings
import tasks
import server/listener
import ./plant { Description, Plant }
import ./state { Shared }
import ./talk

data Options is cli.Cli {
  listen: net.Address,  // where panels connect
  plant: cli.File,      // a JSON file that describes the frames and what's plugged into them
}

// The exit code is 2 for a bad option or a bad plant, and 1 for any other failure.
fn main() {
  Options { listen: address, plant: file } = cli.read<Options>("switcher")
  description = settings.json_file<Description>(file.path())
  plant = Plant(description) catch mistake { fail settings.invalid("--plant", "{mistake}") }

  with Shared = state.new(plant) {
    has_listened = listener.serve(
      address.host,
      address.port,
      talk.options,
      port => Console.line("listening on {address.line_with_port(port)}"),
      connection => talk.handle_connection(edit connection),
      talk.send_goodbye,
    )
    if not has_listened { tasks.quit(1) }
  }
}
