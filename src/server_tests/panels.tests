// What the panels in these tests do: send lines, and make sense of what comes back.
import server/scenarios { close, write_bytes }
import /src/samples

// Sends text on the named connection, which stays open, and returns what arrives within a second.
pub fn send(connection: Str, text: Str) -> Text {
  write_bytes(connection, text, 1s).bytes().utf8_lossy()
}

pub fn receive(connection: Str) -> Text { send(connection, "") }

// Sends text on a connection of its own.
pub fn ask(text: Str) -> Text {
  reply = send("once", text)
  close("once")
  reply
}

pub fn in_any_order(reply: Str) -> Text { reply.lines().sorted().join("\n") }

// Follows all that a watching panel received, and returns the STATUS that it implies, sorted.
pub fn implied_status(received: Str) -> Text {
  var connections = Map<Text, Text>(), revision: Int? = none
  for line in received.lines() {
    match (revision, line.words().list()) {
      (none, ["CONNECTED", _, output, ..]) => connections[output] = line
      (none, ["OK", number]) => revision = number.to_int()
      (_, ["*", "CONNECTED", _, output, ..]) => {
        expect connections.put(output, line[2..]) != line[2..]
      }
      (_, ["*", "DISCONNECTED", _, output]) => {
        expect connections.swap_remove(output) is not none
      }
      (some(last), ["*", "REVISION", number]) => {
        revision = number.to_int()
        expect revision == last + 1
      }
      (_, ["OK", number]) => { expect number.to_int() == revision }
      else => {}
    }
  }

  last_line = "OK {revision else panic("WATCH wasn't answered")}"
  in_any_order((connections.values() + [last_line]).join("\n"))
}

pub type Screen = Size where it < 6
pub type Camera = Size where it < 6  // The last one stands for none.

// A member of a group on the conference plant, as TAKE and SAVE spell it.
pub fn member_text(screen: Screen, camera: Camera) -> Text {
  conference = samples.conference()
  source = if conference.sources.get(camera) is some(source) { source.name[..] } else { "-" }
  "{conference.destinations[screen].name}={source}"
}
