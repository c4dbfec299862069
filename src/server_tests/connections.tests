// How a connection ends: by being lost, by a line that isn't a command, by a timeout or by a
// shutdown.
import server/scenarios { checkpoint, close, send_sigterm, wait, write_bytes }
import /src/main { with_server }
import ./panels { receive, send }

with scenarios

test "a group that's cut off by a lost connection isn't made" {
  with_server(() => {
    expect send("a", "TAKE projector=lectern") == ""
    close("a")
    expect send("b", "STATUS\n") == "OK 0\n"
  })
}

test "bad arguments and blank lines leave a connection open, but a line that isn't a command closes it" {
  with_server(() => {
    reply = write_bytes("a", "LIST all\n \nHELLO\nLIST\n", 1s)
    expect reply.bytes() == "ERR bad-arguments\nERR unknown-command\n"
    expect reply.is_closed()
  })
}

test "a panel may be silent for days, but not in the middle of a line" {
  with_server(() => {
    expect send("quiet", "LIST\n").ends_with("OK 0\n")
    expect send("slow", "LI") == ""
    wait(30s)
    expect receive("slow") == "BYE too-slow\n"
    wait(48h)
    expect send("quiet", "LIST\n").ends_with("OK 0\n")
  })
}

test "a shutdown doesn't wait for an idle panel" {
  with_server(() => {
    _ = send("a", each("LIST\n", "WATCH\n"))
    since = checkpoint()
    send_sigterm()
    expect since.exit_codes() == [0]
    expect checkpoint().at - since.at < 1000
    expect receive("a") == "BYE shutdown\n"
  })
}
