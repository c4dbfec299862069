import sim
import tasks
import ./refusal { Refusal }
import ./samples

fn conference() -> Switcher { Switcher(Plant(samples.conference())) }
fn sketch(devices: [Str]) -> Switcher { Switcher(Plant(samples.sketch(devices))) }

// Makes a group such as "left=cam right=-", and returns the names of the outputs that changed.
fn Switcher.ask(edit self, members: Str) -> ignorable Text {
  var group = Group()
  for member in members.words() {
    (destination, source) = member.cut('=')
    group[destination] = if source == "-" { none } else { source }
  }

  changes = @switch(group)
  (changes.connected + changes.disconnected).map(it => it.output).sorted().join(" ")
}

fn Switcher.path(self, destination: Str) -> Text {
  @matrix.routes[destination].map(step => step.input).join(" ")
}

test "a route crosses frames and converters" {
  var switcher = conference()
  switcher.ask("lobby-tv=lectern")
  expect switcher.path("lobby-tv") == "lectern hall-to-sdi hall-core-1 core-annex-1 annex-to-hdmi"
}

test "screens share the lines that carry their source, until the last one lets go" {
  var switcher = conference()
  expect switcher.ask("overflow-left=stage-cam") == "core-annex-1 hall-core-1 overflow-left"
  expect switcher.ask("overflow-right=stage-cam recorder=stage-cam") == "overflow-right recorder"
  expect switcher.ask("overflow-left=-") == "overflow-left"
  expect switcher.ask("overflow-right=-") == "core-annex-1 overflow-right"
  expect switcher.ask("recorder=-") == "hall-core-1 recorder"
  expect switcher.ask("recorder=-") == ""
}

test "a group is refused whole, with the reason" {
  var switcher = conference()
  switcher.ask("overflow-left=stage-cam overflow-right=crowd-cam")
  before = switcher.matrix.crosspoints
  expect switcher.ask("projector=lectern recorder=lectern") fails Refusal.busy("recorder")
  expect switcher.ask("overflow-left=- recorder=old-laptop") fails Refusal.no_path("recorder")
  expect switcher.ask("projector=lectern attic=-") fails Refusal.unknown_destination("attic")
  expect switcher.ask("projector=recorder") fails Refusal.unknown_source("recorder")
  expect switcher.ask("overflow-left=lectern recorder=stage-cam") fails Refusal.overbooked([
    "hall-core-1", "hall-core-2",
  ])
  expect switcher.matrix.crosspoints == before
}

test "a line is blamed if one member could use it, even if it's in use, and not for half a path" {
  var switcher = sketch([
    "SOURCE a cam1 sdi",
    "SOURCE a cam2 sdi",
    "SOURCE a cam3 sdi",
    "SOURCE a laptop hdmi",
    "DESTINATION b d1 sdi",
    "DESTINATION b d2 sdi",
    "DESTINATION b d3 sdi",
    "DESTINATION a local hdmi",
    "TIE a one sdi b",
    "TIE a two sdi b",
    "TIE a wrong-format hdmi b",
    "TIE c unreached sdi b",
    "DESTINATION b held hdmi",
    "SOURCE c far sdi",
    "DESTINATION b d4 sdi",
  ])
  switcher.ask("d3=cam3 held=laptop d4=far")

  // The laptop can reach `wrong-format`, but that doesn't lead to the screen that it's asked for.
  expect switcher.ask("d1=cam1 d2=cam2 local=laptop") fails Refusal.overbooked(["one", "two"])
}

test "a group can use the lines that it frees, and a swap leaves the lines as they are" {
  var switcher = conference()
  switcher.ask("overflow-left=stage-cam overflow-right=crowd-cam")
  expect switcher.ask("overflow-left=crowd-cam overflow-right=stage-cam")
    == "overflow-left overflow-right"
  expect switcher.ask("recorder=lectern overflow-left=-")
    == "core-annex-2 hall-core-2 hall-to-sdi overflow-left recorder"
}

test "a screen moves to other lines only if it's named, and the group needs that" {
  var switcher = sketch([
    "SOURCE a cam sdi",
    "SOURCE a laptop hdmi",
    "DESTINATION b left sdi",
    "DESTINATION b right hdmi",
    "TIE a direct sdi,hdmi b",
    "TIE a ac sdi c",
    "TIE c cb sdi b",
  ])
  switcher.ask("left=cam")
  expect switcher.ask("right=laptop") fails Refusal.busy("right")

  switcher.ask("right=laptop left=cam")
  expect switcher.path("left") == "cam ac cb"
  expect switcher.ask("right=- left=cam") == "direct right"
}

test "a path that would need one line twice is no path" {
  var switcher = sketch([
    "SOURCE a cam sdi",
    "DESTINATION b screen vga",
    "TIE a ab sdi,vga b",
    "TIE b ba hdmi a",
    "CONVERTER b first sdi hdmi",
    "CONVERTER a second hdmi vga",
  ])
  expect switcher.ask("screen=cam") fails Refusal.no_path("screen")
}

test "the check of a route notices a wrong frame, format or device at any step" {
  var switcher = conference()
  switcher.ask("lobby-tv=lectern")
  var route = copy switcher.matrix.routes["lobby-tv"]
  expect fits(switcher.plant, route)

  at = each(0..5)
  match each(0..4) {
    0 => route[at].edit_value(step => {
      step.frame = if step.frame == "core" { "hall" } else { "core" }
    })
    1 => route[at].edit_value(step => { step.format = "vga" })
    2 => route[at].edit_value(step => { step.output = "core-hall-1" })
    else => _ = route.remove(at)
  }

  expect not fits(switcher.plant, route)
}

test "the check of a route notices a screen that doesn't accept the picture" {
  var switcher = conference()
  switcher.ask("projector=lectern")
  var route = copy switcher.matrix.routes["projector"]
  route[0].edit_value(step => { step.output = "stage-monitor" })
  expect not fits(switcher.plant, route)
}

// Offers the switcher the routes that a group would get on an idle plant.
fn Switcher.accepts_routes_of(self, members: Str, group: Group) -> Bool {
  var idle = conference()
  idle.ask(members)
  _ = tasks.isolated(() => adopt(@plant, @matrix, group, idle.matrix.routes)) catch _ {
    return false
  }

  true
}

test "a proposal is rejected if it lacks a route, has the wrong source or takes a line in use" {
  sim.allow_panics(3)
  var switcher = conference(), group = Group()
  group["recorder"] = "stage-cam"
  expect switcher.accepts_routes_of("recorder=stage-cam", group)
  expect not switcher.accepts_routes_of("projector=stage-cam", group)
  expect not switcher.accepts_routes_of("recorder=crowd-cam", group)

  switcher.ask("overflow-left=lectern")
  expect not switcher.accepts_routes_of("recorder=stage-cam", group)
}

test "a screen doesn't go the long way round a line that the group leaves free in the end" {
  devices = [
    "SOURCE a s0 sdi",
    "SOURCE a s1 sdi",
    "SOURCE b s2 sdi",
    "DESTINATION d d0 sdi,hdmi",
    "DESTINATION b d1 sdi",
    "DESTINATION d d2 sdi",
    "TIE a ae sdi,vga e",
    "TIE a ab sdi b",
    "TIE b bd sdi d",
    "TIE a ac sdi c",
    "TIE c cb sdi b",
    "CONVERTER a up sdi hdmi",
    "TIE a ab-hdmi hdmi b",
    "TIE b bd-hdmi hdmi d",
    "DESTINATION e e0 sdi",
    "DESTINATION e e1 vga",
    "CONVERTER a down sdi vga",
    "CONVERTER e back vga sdi",
  ]
  var switcher = Switcher(Plant(samples.sketch(devices, frames: ["a", "b", "c", "d", "e"])))

  // At first d0 takes `ab` and `bd`, so d1 goes by way of c. Then d0 has to give `bd` to d2.
  // With e0 and e1, d1's source also has a detour that it has to keep.
  switcher.ask("d0=s0 d1=s1 d2=s2 {each("", "e0=s1 e1=s1")}")
  expect switcher.path("d0") == "s0 up ab-hdmi bd-hdmi"
  expect switcher.path("d1") == "s1 ab"
}

test "two rooms share one converter beside the source, where each could have had its own" {
  var switcher = sketch([
    "SOURCE a laptop hdmi",
    "DESTINATION b left sdi",
    "DESTINATION c right sdi",
    "TIE a ab sdi,hdmi b",
    "TIE a ac sdi,hdmi c",
    "CONVERTER a shared hdmi,vga sdi",
    "CONVERTER b own-b hdmi sdi",
    "CONVERTER c own-c hdmi sdi",
  ])
  expect switcher.ask("left=laptop right=laptop") == "ab ac left right shared"
}

// Each room has an SDI screen and an HDMI one. Either of its lines would do for the first, and only
// one of them for the second, unless that's converted twice.
fn rooms_with_one_hdmi_line(count: Int) -> Switcher {
  var devices = List<Text>()
  for n in 0..count {
    devices.extend([
      "SOURCE f0 cam{n} sdi",
      "SOURCE f0 mac{n} hdmi",
      "DESTINATION f{n + 1} rec{n} sdi",
      "DESTINATION f{n + 1} tv{n} hdmi",
      "TIE f0 wide{n} sdi,hdmi f{n + 1}",
      "TIE f0 other{n} sdi,vga f{n + 1}",
      "CONVERTER f0 to-sdi{n} hdmi sdi",
      "CONVERTER f{n + 1} to-hdmi{n} sdi hdmi",
    ])
  }

  Switcher(Plant(samples.sketch(devices, frames: samples.numbered("f", count + 1))))
}

test "in each of 63 rooms at once, the recorder makes way for the TV" {
  var switcher = rooms_with_one_hdmi_line(63)
  switcher.ask(List.filled_by(63, n => "rec{n}=cam{n} tv{n}=mac{n}").join(" "))
  for n in 0..63 { expect switcher.path("tv{n}") == "mac{n} wide{n}" }
}

test "in a large group, only the room that's short is blamed" {
  var switcher = rooms_with_one_hdmi_line(63)
  switcher.disable("other40")
  members = List.filled_by(63, n => "rec{n}=mac{n} tv{n}=mac{if n == 40 { 0 } else { n }}")
  expect switcher.ask(members.join(" ")) fails Refusal.overbooked(["wide40"])
}

test "a screen that has its source already isn't moved to shorten another's path" {
  var switcher = rooms_with_one_hdmi_line(1)
  switcher.ask("rec0=cam0")
  expect switcher.ask("rec0=cam0 tv0=mac0") == "other0 to-hdmi0 to-sdi0 tv0"

  // Nor is its own path mended, once that could be.
  expect switcher.ask("rec0=- tv0=mac0") == "rec0 wide0"
}

test "nine screens that were set one at a time can be set again as a group" {
  plant = [
    "SOURCE a s0 sdi",
    "SOURCE a s1 hdmi",
    "SOURCE a s2 sdi",
    "SOURCE a s3 sdi",
    "SOURCE b s4 hdmi",
    "SOURCE b s5 hdmi",
    "SOURCE b s6 hdmi",
    "SOURCE c s7 vga",
    "SOURCE c s8 sdi",
    "DESTINATION c d0 sdi,hdmi",
    "DESTINATION c d1 sdi",
    "DESTINATION c d2 hdmi",
    "DESTINATION d d3 sdi",
    "DESTINATION d d4 hdmi",
    "DESTINATION d d5 sdi,hdmi",
    "DESTINATION d d6 sdi,hdmi",
    "DESTINATION d d7 sdi,hdmi",
    "DESTINATION d d8 sdi",
    "TIE b t0 sdi,hdmi a",
    "TIE a t1 sdi,hdmi b",
    "TIE a t2 sdi c",
    "TIE a t3 sdi,hdmi c",
    "TIE c t4 sdi,hdmi b",
    "TIE b t5 sdi c",
    "TIE a t6 sdi d",
    "TIE a t7 sdi d",
    "TIE b t8 sdi d",
    "TIE b t9 sdi,hdmi d",
    "TIE d t10 sdi,hdmi c",
    "TIE c t11 sdi d",
    "TIE c t12 sdi d",
    "CONVERTER a c0 hdmi,vga sdi",
    "CONVERTER b c1 hdmi,vga sdi",
    "CONVERTER b c2 sdi,vga hdmi",
    "CONVERTER c c3 hdmi,vga sdi",
    "CONVERTER d c4 sdi,vga hdmi",
  ]
  members = "d1=s1 d3=s2 d2=s5 d5=s4 d0=s6 d4=s8 d7=s0 d8=s3 d6=s7".words().list()
  var by_hand = sketch(plant), at_once = sketch(plant)
  for member in members { by_hand.ask(member) }

  at_once.ask(members.sorted().join(" "))
  for screen, route in by_hand.matrix.routes {
    expect at_once.matrix.crosspoints[screen].source == route[0].source
  }
}

test "a group is made even if it needs links whose tolls rose early in the search" {
  var switcher = sketch([
    "SOURCE a s0 sdi",
    "SOURCE a s1 hdmi",
    "SOURCE a s2 hdmi",
    "SOURCE a s3 vga",
    "SOURCE a s4 sdi",
    "SOURCE a s5 vga",
    "SOURCE b s6 sdi",
    "SOURCE b s7 vga",
    "SOURCE b s8 hdmi",
    "SOURCE b s9 hdmi",
    "SOURCE c s10 sdi",
    "SOURCE c s11 hdmi",
    "SOURCE c s12 sdi",
    "SOURCE c s13 hdmi",
    "SOURCE d s14 hdmi",
    "SOURCE d s15 sdi",
    "SOURCE d s16 sdi",
    "SOURCE d s17 sdi",
    "SOURCE d s18 sdi",
    "DESTINATION c d0 sdi,hdmi",
    "DESTINATION b d1 hdmi",
    "DESTINATION d d2 sdi,hdmi",
    "DESTINATION d d3 sdi,hdmi",
    "DESTINATION a d4 sdi,hdmi",
    "DESTINATION d d5 hdmi",
    "DESTINATION a d6 sdi,hdmi",
    "DESTINATION c d7 sdi",
    "DESTINATION d d8 hdmi",
    "DESTINATION d d9 sdi,hdmi",
    "DESTINATION c d10 sdi",
    "DESTINATION a d11 sdi,hdmi",
    "DESTINATION c d12 hdmi",
    "DESTINATION b d13 sdi",
    "DESTINATION b d14 sdi",
    "DESTINATION d d15 hdmi",
    "DESTINATION d d16 sdi",
    "DESTINATION a d17 sdi",
    "DESTINATION b d18 sdi",
    "DESTINATION a d19 sdi",
    "DESTINATION d d20 hdmi",
    "DESTINATION c d21 hdmi",
    "DESTINATION c d22 sdi,hdmi",
    "DESTINATION b d23 sdi,hdmi",
    "DESTINATION a d24 sdi,hdmi",
    "TIE a t0 sdi,hdmi b",
    "TIE a t1 sdi,hdmi c",
    "TIE a t2 sdi c",
    "TIE a t3 sdi,hdmi c",
    "TIE a t4 sdi,hdmi d",
    "TIE a t5 sdi d",
    "TIE b t6 sdi,hdmi a",
    "TIE b t7 sdi a",
    "TIE b t8 sdi c",
    "TIE b t9 sdi c",
    "TIE b t10 sdi c",
    "TIE b t11 sdi d",
    "TIE b t12 sdi d",
    "TIE b t13 sdi d",
    "TIE c t14 sdi a",
    "TIE c t15 sdi a",
    "TIE c t16 sdi a",
    "TIE c t17 sdi b",
    "TIE c t18 sdi,hdmi b",
    "TIE c t19 sdi b",
    "TIE c t20 sdi d",
    "TIE c t21 sdi,hdmi d",
    "TIE c t22 sdi d",
    "TIE d t23 sdi a",
    "TIE d t24 sdi a",
    "TIE d t25 sdi,hdmi b",
    "TIE d t26 sdi c",
    "TIE d t27 sdi c",
    "CONVERTER a c0 hdmi,vga sdi",
    "CONVERTER a c1 sdi,vga hdmi",
    "CONVERTER a c2 hdmi,vga sdi",
    "CONVERTER a c3 sdi,vga hdmi",
    "CONVERTER b c4 hdmi,vga sdi",
    "CONVERTER b c5 hdmi,vga sdi",
    "CONVERTER b c6 sdi,vga hdmi",
    "CONVERTER c c7 hdmi,vga sdi",
    "CONVERTER c c8 sdi,vga hdmi",
    "CONVERTER c c9 hdmi,vga sdi",
    "CONVERTER c c10 sdi,vga hdmi",
    "CONVERTER d c11 sdi,vga hdmi",
    "CONVERTER d c12 hdmi,vga sdi",
    "CONVERTER d c13 sdi,vga hdmi",
  ])
  sources =
    "s8 s11 s4 s10 s8 s12 s15 s13 s2 s1 s18 s6 s17 s16 s3 s9 s0 s10 s7 s5 s6 s7 s6 s7 s14".words()
      .list()
  switcher.ask(List.filled_by(sources.size, n => "d{n}={sources[n]}").join(" "))
  for n, source in sources { expect switcher.matrix.crosspoints["d{n}"].source == source }
}

// ## Links out of service

test "a link can't be taken out of service until the last screen lets go of it" {
  var switcher = conference()
  switcher.ask("recorder=lectern overflow-left=lectern")
  link = each("hall-to-sdi", "hall-core-1")
  for screen in ["recorder", "overflow-left"] {
    expect switcher.disable(link) fails Refusal.in_use(link)
    expect switcher.disabled.is_empty()
    switcher.ask("{screen}=-")
  }

  switcher.disable(link)
  expect switcher.disabled.keys() == [link]
}

test "a proposal is rejected if it takes a link that's out of service" {
  sim.allow_panics(1)
  var switcher = conference()
  switcher.disable("hall-core-1")
  switcher.network = conference().network
  expect tasks.isolated(() => {
    var misled = copy switcher
    misled.ask("recorder=stage-cam")
  }) fails _
}
