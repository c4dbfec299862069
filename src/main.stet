// switcher --listen HOST:PORT --plant FILE [--data FOLDER]
//
// Plays a set of linked video switching frames for control panels. README.md has the protocol.
import cli
import net
import semaphore
import settings
import tasks
import server/listener
import ./keeper { Data, FolderSlot, Turns }
import ./plant { Description, Plant }
import ./state { Shared }
import ./talk

data Options is cli.Cli {
  listen: net.Address,  // where panels connect
  plant: cli.File,      // a JSON file that describes the frames and what's plugged into them
  data: cli.File?,      // a folder for the scenes, routes, revision and links out of service
}

// The exit code is 2 for a bad option or a bad plant, and 1 for any other failure.
fn main() {
  Options { listen: address, plant: file, data } = cli.read<Options>("switcher")
  description = settings.json_file<Description>(file.path())
  plant = Plant(description) catch mistake { fail settings.invalid("--plant", "{mistake}") }

  var slot = if data is some(name) { FolderSlot.open(name.path()) } else { FolderSlot {} }
  restored = keeper.restore(plant, edit slot.folder)

  with Data = slot, Shared = state.share(restored), Turns = semaphore.Semaphore.new(1) {
    has_listened = listener.serve(
      address.host,
      address.port,
      talk.options,
      port => Console.line("listening on {address.line_with_port(port)}"),
      talk.handle_connection,
      talk.send_goodbye,
    )
    if not has_listened { tasks.quit(1) }
  }
}
