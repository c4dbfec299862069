// Handles one panel's connection: it reads each line, runs it, and sends the reply.
import net
import shared_state
import server/listener
import ./plant
import ./protocol { Command }
import ./routing { Refusal }
import ./state { Shared }
import ./switcher { Switcher }

// One group can name every destination of the largest plant.
const max_line_size = plant.max_devices * (2 * plant.max_name_size + 2)

pub const options: listener.Options = listener.Options {
  idle_timeout: forever,  // A panel may be untouched for days. TCP keepalive drops a dead one.
  request_read_timeout: 30s,
  shutdown_timeout: 4s,
  files_per_connection: 0,
}

pub fn handle_connection(edit connection: listener.Connection) {
  loop {
    connection.mark_idle()  // A shutdown doesn't wait for a connection that is between requests.
    line = connection.read_line(max_line_size)
    command = protocol.parse(line) catch bad_line {
      connection.send(protocol.complaint_line(bad_line))

      // The client may be speaking another protocol, so its later lines mustn't run as commands.
      if bad_line is :unknown_command { return }
      continue
    }

    reply = run(command) catch refusal { protocol.refusal_line(refusal) }
    connection.send(reply)
  }
}

fn run(command: Command) -> Text {
  match command {
    :switch(group) => {
      (changes, revision) = shared_state.change(Shared, (state, _) => state.switch(group))
      "{protocol.change_lines(changes)}OK {revision}\n"
    }
    :status => answer(status_lines)
    :path(destination) => answer(switcher => path_lines(switcher, destination))
    :list => answer(switcher => protocol.plant_lines(switcher.plant))
  }
}

fn answer(lines: pure fn(Switcher) -> Text fails Refusal uses nothing) -> Text {
  shared_state.read(Shared, state => "{lines(state.switcher)}OK {state.revision}\n")
}

fn status_lines(switcher: Switcher) -> Text {
  protocol.connection_lines(switcher.matrix.crosspoints.values())
}

fn path_lines(switcher: Switcher, destination: Str) -> Text {
  if not switcher.plant.destinations.has(destination) {
    fail Refusal.unknown_destination(destination)
  }

  protocol.connection_lines(switcher.matrix.routes.get(destination) else return "")
}

// The listener calls this whenever a connection ends, unless handle_connection returned normally.
pub fn send_goodbye(socket: net.Conn, reason: listener.EndReason) {
  match reason {
    :full => _ = Net.write(socket, "BYE full\n")
    :draining => _ = Net.write(socket, "BYE shutdown\n")
    :too_long => _ = Net.write(socket, "BYE too-long\n")
    :idle => _ = Net.write(socket, "BYE too-slow\n")
    :stopped(_) | :closed | :aborted => {}
  }
}
