// Each test in this folder is a scene, which runs the real main on a simulated network and clock.
// These helpers start the server and talk to it.
import server/scenarios { checkpoint, wait, write_bytes }
import ../main
import ../wording

// A beat is long here, so that many commands fit between two.
pub const beat = 10s

pub fn with_server(scenario: fn()) { with_settings(beat, seed: 1, scenario) }

pub fn with_settings(beat_length: Duration, seed: Int, scenario: fn()) {
  scenarios.run(
    main.main,
    settings: ["--listen", "127.0.0.1:8090", "--beat", "{beat_length}", "--seed", "{seed}"],
    scenario,
  )
}

// Sends text on the named connection, which stays open, and returns what arrives within a second.
pub fn send(connection: Str, text: Str) -> Text {
  write_bytes(connection, text, 1s).bytes().utf8_lossy()
}

pub fn receive(connection: Str) -> Text { send(connection, "") }

// Joins on a connection with the player's name, and returns the reply.
pub fn join(role: Str, name: Str, unit: Str = "") -> Text {
  send(name, "{role} {name} {unit}\n").trim_prefix(wording.welcome)
}

// Waits until just after this beat has fallen.
pub fn wait_for_beat(number: Int, beat_length: Duration = beat) {
  wait(beat_length * number + beat_length / 10 - Duration.from_ms(checkpoint().since))
}

// The unit's marshal and plans, as `units` shows them.
pub fn row_of(unit: Str) -> Text {
  rows = send("visitor", "units\n")
  row = rows.lines().first_where(row => row.contains(" {unit} ")) else panic("no such unit")
  row.words().list()[2..].join(" ")
}

pub fn errand_points(names: [Str]) -> List<Int> {
  rows = send("scorer", "scores\n")
  names.map(name => {
    row = rows.lines().first_where(row => row.starts_with("  {name} ")) else panic("no such player")
    row.words().list()[2].to_int() else panic("not a number")
  })
}

// Waits for this beat, on which the resident has to hand over a cake.
pub fn expect_delivery(name: Str, place: Str, number: Int) {
  wait_for_beat(number)
  expect receive(name).contains("* beat {number}: the cake is at the {place}, for 20 points!")
}
