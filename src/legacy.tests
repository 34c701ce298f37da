// These tests call the real C code. The tables in hex were worked out separately, from nock.h.
import codec

fn from_hex(text: Str) -> List<u8> { codec.from_hex(text.replace(" ", "")) else panic("not hex") }

fn sample() -> List<u8> {
  from_hex("4e4f434b 3c00 7800 0400  0000 0100  c800 0080  8403 0000  ac0d 0100  7086")
}

fn refusal(bytes: [u8]) -> Text {
  _ = Legacy.play(bytes) catch e { return "{e.message}" }
  "accepted"
}

test "the old writer packs the documented format" {
  cams = [
    Cam { output: 0, pulse: Pulse { on: 3500, off: 200 } },
    Cam { output: 15, pulse: Pulse { on: 200, off: 900 } },
  ]

  expect Legacy.write(Band { slowest: 60, fastest: 120 }, cams) == sample()
}

test "the old reader plays the documented format" {
  expect Legacy.play(sample()).listing() == """
    60-120 rpm
    angle  outputs 15..0
      0.0  0000000000000001
     20.0  1000000000000000
     90.0  0000000000000000
    350.0  0000000000000001

    """
}

test "the old reader plays what the old writer packs" (band: Band, cams: List<Cam>) {
  playback = Legacy.play(Legacy.write(band, cams))
  expect playback.band == band

  var expected = List.filled(3600, u16(0))
  for cam in cams {
    length = (cam.pulse.off - cam.pulse.on).floor_mod(3600)
    for step in 0..length {
      expected[(cam.pulse.on + step) % 3600] |= u16(1 << cam.output)
    }
  }

  expect playback.outputs == expected
}

test "the old reader refuses a table that's cut short, too long or has a bit flipped" {
  for size in 0..sample().size { expect refusal(sample()[..size]) != "accepted" }
  expect refusal(sample() + [0]) == "its size doesn't match its row count"
  for bit in 0..sample().size * 8 {
    var damaged = sample()
    damaged[bit / 8] ^= u8(1 << (bit % 8))
    expect refusal(damaged) != "accepted"
  }
}

test "the old reader refuses a bad band or bad rows, even under a right checksum" {
  expect refusal(from_hex("4e4f434b 0200 0100 0100  0000 0000  1b89"))
    == "its slowest speed is above its fastest"

  rows = each(
    "0000  dc5d",                        // There are none.
    "0100  0100 0000  aa6f",             // The first isn't at zero.
    "0200  0000 0000  0000 0100  2196",  // Two are at one angle.
    "0200  0000 0000  100e 0100  4495",  // One is at 360 degrees.
    "0200  0000 0100  0500 0100  208b",  // One changes nothing.
  )

  expect refusal(from_hex("4e4f434b 0100 0200 {rows}"))
    == "its rows aren't one turn of changes, in order from zero"
}
