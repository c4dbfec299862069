import ./samples

fn plant_after(change: fn(edit Description)) -> Plant {
  var description = samples.conference()
  change(edit description)
  Plant(description)
}

expect is_name("Cam_2.wide-shot") and is_name("x".repeat(32))
expect not is_name(each("", "-", "-a", "a b", "a=b", "a\n", "é"))
expect not is_name("x".repeat(33))

test "no two devices share a name, even if they're of different kinds" {
  expect plant_after(it => { it.sources[1].name = "stage-cam" }) fails :repeated("stage-cam")
  expect plant_after(it => { it.tie_lines[0].name = "recorder" }) fails :repeated("recorder")
  expect plant_after(it => { it.converters[0].name = "hall-core-1" }) fails :repeated(_)
}

test "frames and formats are listed once" {
  expect plant_after(it => it.frames.push("hall")) fails :repeated("hall")
  expect plant_after(it => it.formats.push("sdi")) fails :repeated("sdi")
  expect plant_after(it => it.tie_lines[0].accepts.push("sdi")) fails :repeated("sdi")
}

test "a device uses only the frames and formats that are listed" {
  expect plant_after(it => { it.sources[0].frame = "x" }) fails :unknown_frame("stage-cam", "x")
  expect plant_after(it => { it.tie_lines[0].to = "x" }) fails :unknown_frame(_, "x")
  expect plant_after(it => it.destinations[0].accepts.push("x")) fails :unknown_format(_, "x")
  expect plant_after(it => { it.converters[0].produces = "x" }) fails :unknown_format(_, "x")
}

test "a device that could never be used is a mistake" {
  expect plant_after(it => it.destinations[0].accepts.clear()) fails :accepts_nothing("projector")
  expect plant_after(it => { it.tie_lines[0].to = "hall" }) fails :loops_back("hall-core-1")
}

test "a plant has at most 4,096 devices" {
  extra = List.filled_by(4_079, n => Source { name: "s{n}", frame: "hall", format: "sdi" })
  expect plant_after(it => it.sources.extend(extra[1..])).sources.size == 4_083
  expect plant_after(it => it.sources.extend(extra)) fails :too_large
}

// Adds names until there are this many.
fn pad(edit names: List<Name>, size: Int) {
  while names.size < size { names.push("spare-{names.size}") }
}

test "a plant has at most 64 frames and 16 formats" {
  expect plant_after(it => pad(edit it.frames, 64)).frames.size == 64
  expect plant_after(it => pad(edit it.frames, 65)) fails :too_large
  expect plant_after(it => pad(edit it.formats, 16)).formats.size == 16
  expect plant_after(it => pad(edit it.formats, 17)) fails :too_large
}
