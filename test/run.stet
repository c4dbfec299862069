// Tries the built server, for what a simulation can't show: real sockets, speed and memory.
// It runs in an empty folder, with the program's path in PROGRAM and a free port in PORT.
import exec
import io
import net
import settings

const conference: [u8] = embed "../plants/conference.json"

fn main() {
  program = Env.get("PROGRAM") else panic("PROGRAM isn't set")
  port = settings.port("PORT") else panic("PORT isn't set")
  io.save("plant.json", conference)
  command = exec.any_program(program, ["--listen", "127.0.0.1:{port}", "--plant", "plant.json"])
  :started(server) = exec.start(command, exec.Start { output: :pipe, error: :inherit })
    else panic("the server didn't start")
  if Exec.stream(server, :output)?.next() is none { panic("the server didn't start") }

  panel = net.connect("127.0.0.1", port)
  panel.add("LIST\n".bytes)
  if not (panel.next() else []).starts_with("FRAME hall\n") { panic("wrong reply") }

  if exec.stop(server, :term, 10s) is not :exited(0) { panic("the server didn't stop cleanly") }
}
