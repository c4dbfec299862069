// Plants that the tests of several modules use.
import json
import ./plant { Description }

pub const conference_json: Str = embed "../plants/conference.json"

pub fn conference() -> Description {
  json.try_decode<Description>(conference_json) else panic("the sample plant can't be read")
}
