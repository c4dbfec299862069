// Taking links out of service, and putting them back.
import server/scenarios
import /src/main { with_server }
import ./panels { send }
import ./rehearsals { begin_repairs, finish_line_repair, under_repair }

with scenarios

test "groups do without a link from DISABLE until ENABLE" {
  with_server(() => {
    begin_repairs()
    finish_line_repair()
  })
}

test "a refused DISABLE or ENABLE is told why, and changes nothing" {
  with_server(() => {
    begin_repairs()
    status = send("a", "STATUS\n")
    for (request, reason) in [
      ("DISABLE projector", "unknown-link projector"),
      ("DISABLE recorder", "unknown-link recorder"),
      ("ENABLE ghost", "unknown-link ghost"),
      ("DISABLE hall-core-2", "in-use hall-core-2"),
      ("DISABLE", "bad-arguments"),
      ("DISABLE core-annex-1 core-annex-2", "bad-arguments"),
      ("DISABLED all", "bad-arguments"),
    ] {
      expect send("a", "{request}\nDISABLED\nSTATUS\n") == "ERR {reason}\n{under_repair}{status}"
    }
  })
}

test "DISABLE doesn't move a screen, even to a spare line" {
  with_server(() => {
    path = send("a", "TAKE recorder=stage-cam\n")
    expect send("a", "DISABLE hall-core-1\nENABLE hall-core-1\nPATH recorder\n")
      == "ERR in-use hall-core-1\nOK 1\n{path}"

    _ = send("a", "TAKE recorder=-\n")
    expect send("a", "DISABLE hall-core-1\n") == "OK 2\n"
    expect send("a", "TAKE recorder=stage-cam\n").starts_with("CONNECTED hall hall-core-2 ")
  })
}
