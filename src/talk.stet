// Handles one panel's connection: it reads each line, runs it, and sends the reply.
import net
import server/listener
import ./plant { Plant }
import ./protocol { Command }

const max_line_size = 256

pub const options: listener.Options = listener.Options {
  idle_timeout: forever,  // A panel may be untouched for days. TCP keepalive drops a dead one.
  request_read_timeout: 30s,
  shutdown_timeout: 4s,
  files_per_connection: 0,
}

pub fn handle_connection(edit connection: listener.Connection, plant: Plant) {
  loop {
    connection.mark_idle()  // A shutdown doesn't wait for a connection that is between requests.
    line = connection.read_line(max_line_size)
    command = protocol.parse(line) catch bad_line {
      match bad_line {
        // The client may be speaking another protocol, so its later lines mustn't run as commands.
        :unknown_command => return connection.send("ERR unknown-command\n")
        :bad_arguments => connection.send("ERR bad-arguments\n")
      }

      continue
    }

    connection.send(run(command, plant))
  }
}

fn run(command: Command, plant: Plant) -> Text {
  match command {
    :list => "{protocol.plant_lines(plant)}OK\n"
  }
}

// The listener calls this whenever a connection ends, unless handle_connection returned normally.
pub fn send_goodbye(socket: net.Conn, reason: listener.EndReason) {
  match reason {
    :full => _ = Net.write(socket, "BYE full\n")
    :draining => _ = Net.write(socket, "BYE shutdown\n")
    :too_long => _ = Net.write(socket, "BYE too-long\n")
    :idle => _ = Net.write(socket, "BYE too-slow\n")
    :stopped(_) | :closed | :aborted => {}
  }
}
