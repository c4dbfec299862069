// Handles one panel's connection: it runs each line, and sends the replies and reports.
import net
import shared_state
import tasks
import server/listener { Connection }
import ./keeper { Data, InDoubt }
import ./plant
import ./protocol { Command }
import ./refusal { Refusal }
import ./state { Shared, State, revision_added }
import ./switcher { Switcher }

// One group can name every destination of the largest plant.
const max_line_size = plant.max_devices * (2 * plant.max_name_size + 2)

pub const options: listener.Options = listener.Options {
  idle_timeout: forever,  // A panel may be untouched for days. TCP keepalive drops a dead one.
  request_read_timeout: 30s,
  shutdown_timeout: 4s,
  files_per_connection: 0,
  memory_per_connection: 2 << 20,  // The longest line, with the longest reply and report.
}

// The lines that come before a reply's OK, and the revision that they describe.
data Reply { lines: Text, revision: Int }

// `reported` is the latest revision that a watching panel has been told of.
type Panel { reported: Int? = none }

data FellBehind {}

pub fn handle_connection(edit connection: Connection) {
  var panel = Panel {}
  panel.serve(edit connection) catch failure {
    match failure {
      FellBehind(_) => connection.send("BYE fell-behind\n")
      InDoubt(_) => {}  // No reply would be sure to be true.
      tasks.CancelReason(_) => fail listener.EndReason.aborted
      listener.EndReason(reason) => fail reason
    }
  }
}

fn Panel.serve(edit self, edit connection: Connection) {
  loop {
    line = @next_line(edit connection)
    if line.trim().is_empty() { continue }

    command = protocol.parse(line) catch bad_line {
      connection.send(protocol.complaint_line(bad_line))

      // The client may be speaking another protocol, so its later lines mustn't run as commands.
      if bad_line is :unknown_command { return }
      continue
    }

    // Earlier replies shouldn't wait for the disk.
    if Data.has_folder() and command is :change(_) { connection.flush() }
    reply = run(command) catch Refusal(refusal) {
      connection.send(protocol.refusal_line(refusal))
      continue
    }

    // A reply takes its place among the reports, so that a panel never hears older news after it.
    @report_through(edit connection, reply.revision)
    connection.send("{reply.lines}OK {reply.revision}\n")
    if command is :watch { @reported = reply.revision }
  }
}

// Waits for a line, and sends a watching panel its reports meanwhile.
fn Panel.next_line(edit self, edit connection: Connection) -> List<u8> {
  loop {
    @report_through(edit connection, latest_revision())
    connection.mark_idle()  // A shutdown doesn't wait for a connection that is between requests.
    reported = @reported else return connection.read_line(max_line_size)
    return connection.read_line_or(
      max_line_size,
      revision_added,
      () => latest_revision() > reported,
    ) else continue
  }
}

fn Panel.report_through(edit self, edit connection: Connection, through: Int) {
  // **Once and in order.** Each report is for the revision after the one that the panel last heard
  // of, and a panel that isn't watching gets none.
  claim before protocol.report_lines(report) {
    old @reported is some(heard) and report.revision == heard + 1 + protocol.report_lines.calls.size
  }

  claim before Connection.send(_, text) {
    Connection.send.calls.size + 1 == protocol.report_lines.calls.size
      and last protocol.report_lines returned lines
      and text == lines.bytes
  }

  // None is left out, and the panel's place moves on by just those that were sent.
  claim if succeeds {
    if old @reported is some(heard) {
      @reported == max(heard, through) and Connection.send.calls.size == max(through - heard, 0)
    } else {
      @reported is none
    }
  }

  reported = @reported else return
  for revision in reported + 1..=through {
    report = shared_state.read(Shared, state => state.report_of(revision)) else fail FellBehind {}
    connection.send(protocol.report_lines(report))
    @reported = revision
  }
}

fn latest_revision() -> Int { shared_state.read(Shared, state => state.revision) }

// ## Commands

fn run(command: Command) -> Reply {
  match command {
    :change(change) => {
      report = keeper.make(change)
      Reply { lines: protocol.change_lines(report.changes), revision: report.revision }
    }
    :status | :watch => answer(state => status_lines(state.switcher))
    :path(destination) => answer(state => path_lines(state.switcher, destination))
    :list => answer(state => protocol.plant_lines(state.switcher.plant))
    :scenes => answer(state => protocol.scene_lines(state.scenes.keys()))
    :scene(name) => answer(state => protocol.member_lines(state.scene(name)))
    :disabled => answer(state => protocol.disabled_lines(state.switcher.disabled.keys()))
  }
}

fn answer(describe: pure fn(State) -> Text fails Refusal uses nothing) -> Reply {
  keeper.look(state => Reply { lines: describe(state), revision: state.revision })
}

fn status_lines(switcher: Switcher) -> Text {
  protocol.connection_lines(switcher.matrix.crosspoints.values())
}

fn path_lines(switcher: Switcher, destination: Str) -> Text {
  if not switcher.plant.destinations.has(destination) {
    fail Refusal.unknown_destination(destination)
  }

  route = switcher.matrix.routes.get(destination) else return ""
  protocol.connection_lines(route.map(step => step.value))
}

// The listener calls this whenever a connection ends, unless handle_connection returned normally.
pub fn send_goodbye(socket: net.Conn, reason: listener.EndReason) {
  match reason {
    :full => _ = Net.write(socket, "BYE full\n")
    :draining => _ = Net.write(socket, "BYE shutdown\n")
    :too_long => _ = Net.write(socket, "BYE too-long\n")
    :idle => _ = Net.write(socket, "BYE too-slow\n")
    :stopped(_) | :closed | :aborted => {}
  }
}
