// These tests call the real C code.
import glue
import ./legacy { Cam }
import ./samples { with_first_schedule }
import ./schedule { Refusal }
import ./shaft { Pulse }

fn table_of(text: Str) -> CamTable {
  with_first_schedule(text, schedule => CamTable.write(schedule))
}

// The glue's signal is moved across zero, and goes off just as the gripper's goes on.
const handover = """
  device glue output 0 delay 10
  device grip output 15 delay 0
  pulse glue 2 26
  pulse grip 20 90
  band 80 120
  """

// This is the algorithm's published check value.
expect checksum("123456789") == 0x4b37

test "changes at one angle share a row, and a pulse stays on through zero" {
  written = table_of(handover)
  expect written.row_count == 4
  expect Legacy.play(written.bytes).listing() == """
    80-120 rpm
    angle  outputs 15..0
      0.0  0000000000000001
     20.0  1000000000000000
     90.0  0000000000000000
    356.0  0000000000000001

    """
}

test "a table with no pulses has one row" {
  written = table_of("device idle output 4 delay 5\nband 1 2")
  expect written.bytes == Legacy.write(Band { slowest: 1, fastest: 2 }, [])
}

test "there's no table if the old reader refuses it" {
  Legacy.play.answer_next(glue.LibraryError { message: "its checksum is wrong" })
  expect table_of(handover) fails Misread { reason: "its checksum is wrong" }
}

test "there's no table if the old reader plays one wrong bit" {
  var playback = table_of(handover).playback
  angle = each(0, 200, 3599)
  playback.outputs[angle] ^= each(1, 0x100, 0x8000)
  Legacy.play.answer_next(playback)
  expect table_of(handover) fails Misread {
    reason: "it sees other outputs at {degrees(angle)} degrees",
  }
}

test "there's no table if the old reader sees another band" {
  playback = table_of(handover).playback
  Legacy.play.answer_next(Playback { ..playback, band: Band { slowest: 80, fastest: 121 } })
  expect table_of(handover) fails Misread { reason: "it sees the band 80-121 rpm" }
}

// Pairs up an output's edges, in order, so that its pulses never touch. If it starts on, its last
// pulse crosses zero. `shared` edges are every output's, so that many changes are simultaneous.
data Edges { angles: List<Angle>, starts_on: Bool }

fn Edges.pulses(self, shared: [Angle]) -> List<Pulse> {
  var angles = (@angles + shared).sorted()
  angles.dedup()
  first = if @starts_on { 1 } else { 0 }
  List.filled_by(angles.size / 2, i => Pulse {
    on: angles[first + 2 * i],
    off: angles[(first + 2 * i + 1) % angles.size],
  })
}

test "with no delays, a table is the old writer's, byte for byte" (
  band: Band,
  devices: Map<Output, Edges>,
  shared: List<Angle>,
) {
  if devices.is_empty() { return }

  var text = "band {band.slowest} {band.fastest}\n", cams = List<Cam>()
  for output, edges in devices {
    text.add("device d{output} output {output} delay 0\n")
    for pulse in edges.pulses(shared) {
      text.add("pulse d{output} {degrees(pulse.on)} {degrees(pulse.off)}\n")
      cams.push(Cam { output, pulse })
    }
  }

  expect table_of(text).bytes == Legacy.write(band, cams)
}

// In microseconds. These are short enough that most pulses survive them.
data Lags { on: u16, off: u16 }

test "with delays, the old reader accepts every table, and plays each pulse once" (
  x: u8,
  y: u8,
  edges: Edges,
  lags: Lags,
) {
  pulses = edges.pulses([])
  var text = "band {min(x, y)} {max(x, y)}\n"
  text.add("device d output 7 on-delay {lags.on}e-3 off-delay {lags.off}e-3\n")
  for pulse in pulses {
    text.add("pulse d {degrees(pulse.on)} {degrees(pulse.off)}\n")
  }

  written = table_of(text) catch Refusal(_) {
    expect lags.on != lags.off
    return
  }

  // At the middle speed, (x + y) / 2, the shaft turns 3 * (x + y) microdegrees in a microsecond.
  early = (3 * (Int(x) + y) * lags.on + 50_000) / 100_000
  var rises = List<Int>()
  for angle, bits in written.playback.outputs {
    if bits > written.playback.outputs[(angle + 3599) % 3600] { rises.push(angle) }
  }

  expect rises == pulses.map(pulse => (pulse.on - early).floor_mod(3600)).sorted()
}
