// Runs the real main on a simulated network, clock and disk. The tests that do so are in
// server_tests/, by subject, but for the one here that never gets as far as serving.
import server/scenarios { run_command }
import ./samples

with scenarios

pub const data_folder: Path = "show/data"
pub const routes_file = "{data_folder}/switcher.routes"
const options = "--listen 127.0.0.1:8090 --plant plant.json"
pub const options_with_data = "{options} --data {data_folder}"

pub fn with_server(scenario: fn()) { with_plant(samples.conference_json, scenario) }
pub fn with_plant(plant: Str, scenario: fn()) { with_options(options, plant, scenario) }

pub fn with_data(plant: Str = samples.conference_json, scenario: fn()) {
  with_options(options_with_data, plant, scenario)
}

fn with_options(line: Str, plant: Str, scenario: fn()) {
  scenarios.run(main, settings: line.words().list(), files: [("plant.json", plant)], scenario)
}

test "the server doesn't start with a mistake in its plant, and says what it is" {
  plant = samples.conference_json.replace(`"to": "hall"`, `"to": "hal"`)
  scenarios.run(main, autostart: false, files: [("plant.json", plant)], () => {
    outcome = run_command(options)
    expect outcome.exit_code == 2
    expect outcome.stderr == "error: --plant: the device core-hall-1 names an unknown frame, hal\n"
  })
}
