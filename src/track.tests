import ./plan { Plan }

// The signals of a device with these delays and pulses, or why it has none. At 100 rpm, the middle
// of the band, 10 ms are 6 degrees. They're 3 at its slowest and 9 at its fastest.
fn signals(on_ms: Int, off_ms: Int, pulses: [Str]) -> Text {
  var text = "band 50 150\ndevice glue output 0 on-delay {on_ms} off-delay {off_ms}\n"
  for pulse in pulses { text.add("pulse glue {pulse}\n") }
  plan = Plan.parse(text)
  track = Track.new(plan.devices[0], plan.bands.keys()[0]) catch e { return "{e}" }
  track.actions.map(action => action.signal.text()).join(" ")
}

fn lost(pulse: Str) -> Text {
  "the pulse {pulse} of glue is too short for its delays, and would be lost"
}

fn joined(pulse: Str) -> Text {
  "the pulse {pulse} of glue has too short a pause after it for its delays, and would run into the next"
}

test "each pulse gets one signal, in the plan's order" {
  expect signals(10, 10, ["200 210", "350 20", "20.1 20.2"]) == "194.0-204.0 344.0-14.0 14.1-14.2"
  expect signals(10, 10, []) == ""
}

test "a pulse whose signal would vanish is refused" {
  expect signals(0, 10, ["90 96"]) == lost("90.0-96.0")
  expect signals(0, 10, ["90 96.1"]) == "90.0-90.1"
}

test "a pulse that the device would miss at the fastest speed is refused" {
  expect signals(10, 0, ["90 93"]) == lost("90.0-93.0")
  expect signals(10, 0, ["90 93.1"]) == "84.0-93.1"
}

test "signals that would touch are refused, even across zero" {
  expect signals(10, 0, ["106 120", "90 100"]) == joined("90.0-100.0")
  expect signals(10, 0, ["106.1 120", "90 100"]) == "100.1-120.0 84.0-100.0"
  expect signals(10, 0, ["10 20", "340 4"]) == joined("340.0-4.0")
  expect signals(10, 0, ["10 4"]) == joined("10.0-4.0")
}

test "pulses that the device would join at the fastest speed are refused" {
  expect signals(0, 10, ["90 100", "103 120"]) == joined("90.0-100.0")
  expect signals(0, 10, ["90 100", "103.1 120"]) == "90.0-94.0 103.1-114.0"
  expect signals(0, 10, ["10 7"]) == joined("10.0-7.0")
  expect signals(0, 10, ["10 6.9"]) == "10.0-0.9"
}
