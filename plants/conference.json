{
  "frames": ["hall", "core", "annex"],
  "formats": ["sdi", "hdmi", "vga"],
  "sources": [
    { "name": "stage-cam", "frame": "hall", "format": "sdi" },
    { "name": "crowd-cam", "frame": "hall", "format": "sdi" },
    { "name": "lectern", "frame": "hall", "format": "hdmi" },
    { "name": "signage", "frame": "core", "format": "sdi" },
    { "name": "old-laptop", "frame": "annex", "format": "vga" }
  ],
  "destinations": [
    { "name": "projector", "frame": "hall", "accepts": ["sdi", "hdmi"] },
    { "name": "stage-monitor", "frame": "hall", "accepts": ["sdi"] },
    { "name": "recorder", "frame": "core", "accepts": ["sdi"] },
    { "name": "overflow-left", "frame": "annex", "accepts": ["sdi"] },
    { "name": "overflow-right", "frame": "annex", "accepts": ["sdi"] },
    { "name": "lobby-tv", "frame": "annex", "accepts": ["hdmi"] }
  ],
  "tie_lines": [
    { "name": "hall-core-1", "from": "hall", "to": "core", "accepts": ["sdi"] },
    { "name": "hall-core-2", "from": "hall", "to": "core", "accepts": ["sdi"] },
    { "name": "core-hall-1", "from": "core", "to": "hall", "accepts": ["sdi"] },
    { "name": "core-annex-1", "from": "core", "to": "annex", "accepts": ["sdi"] },
    { "name": "core-annex-2", "from": "core", "to": "annex", "accepts": ["sdi"] }
  ],
  "converters": [
    { "name": "hall-to-sdi", "frame": "hall", "accepts": ["hdmi"], "produces": "sdi" },
    { "name": "annex-to-hdmi", "frame": "annex", "accepts": ["sdi", "vga"], "produces": "hdmi" }
  ]
}
