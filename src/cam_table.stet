// The new writer. It packs a schedule in the format of legacy/nock.h, and has the old reader check
// it.
import ./legacy { Legacy, Playback }
import ./schedule { Schedule }
import ./shaft { Angle, Band, Output, degrees, output_count, steps_per_turn }
import ./track { Track }

// The only way to get a table's bytes, so none leaves unless the old reader has played it back.
pub type CamTable {
  pub readonly bytes: List<u8>,
  pub readonly row_count: Size,
  pub readonly playback: Playback,
}

// The old reader refused the table, or played something other than the schedule.
pub data Misread { reason: Text }

pub fn CamTable.write(schedule: Schedule) -> CamTable {
  claim if succeeds { Legacy.play(result.bytes) returned result.playback }
  claim if succeeds { plays(result.playback, schedule) }

  rows = rows_of(schedule.tracks)
  bytes = pack(schedule.band, rows)
  playback = Legacy.play(bytes) catch e { fail Misread { reason: "{e.message}" } }
  verify(playback, schedule)
  CamTable { bytes, row_count: rows.size, playback }
}

// At every angle, an output is on just if one of its device's signals is.
pub spec fn plays(playback: Playback, schedule: Schedule) -> Bool {
  playback.band == schedule.band and every angle in 0..steps_per_turn {
    has_signals(playback.outputs[angle], schedule.tracks, angle)
  }
}

pub spec fn has_signals(bits: u16, tracks: [Track], angle: Int) -> Bool {
  every output in 0..output_count {
    (((bits >> output) & 1) == 1)
      == any track in tracks { track.device.output == output and is_signaled(track, angle) }
  }
}

pub spec fn is_signaled(track: Track, angle: Int) -> Bool {
  any action in track.actions {
    (angle - action.signal.on).floor_mod(3600)
      < (action.signal.off - action.signal.on).floor_mod(3600)
  }
}

fn verify(playback: Playback, schedule: Schedule) {
  claim if succeeds { plays(playback, schedule) }

  if playback.band != schedule.band { fail Misread { reason: "it sees the band {playback.band}" } }
  for angle in 0..steps_per_turn {
    if playback.outputs[angle] != outputs_at(schedule.tracks, angle) {
      fail Misread { reason: "it sees other outputs at {degrees(angle)} degrees" }
    }
  }
}

fn outputs_at(tracks: [Track], angle: Angle) -> u16 {
  claim has_signals(result, tracks, angle)

  var bits: u16 = 0
  for track in tracks {
    if is_on(track, angle) { bits = with_output(bits, track.device.output) }
  }

  bits
}

fn is_on(track: Track, angle: Angle) -> Bool {
  claim result == is_signaled(track, angle)

  track.actions.any(action => action.signal.covers(angle))
}

fn with_output(bits: u16, output: Output) -> u16 {
  claim every other in 0..output_count {
    (((result >> other) & 1) == 1) == (other == output or ((bits >> other) & 1) == 1)
  }

  bits | (u16(1) << output)
}

data Row { angle: Angle, outputs: u16 }

// Edges at one angle share a row. No two of a track's signals touch, so each edge flips its output.
fn rows_of(tracks: [Track]) -> List<Row> {
  claim result.size <= steps_per_turn

  var flips: [u16; steps_per_turn] = [0; steps_per_turn]
  for track in tracks {
    for action in track.actions {
      for edge in [action.signal.on, action.signal.off] {
        flips[edge] = with_output(flips[edge], track.device.output)
      }
    }
  }

  // A pulse that crosses zero is already on in the first row, and still on in the last.
  var outputs = outputs_at(tracks, 0)
  var rows: List<Row> = [Row { angle: 0, outputs }]
  for angle in 1..steps_per_turn {
    if flips[angle] == 0 { continue }
    outputs ^= flips[angle]
    rows.push(Row { angle, outputs })
  }

  rows
}

fn pack(band: Band, rows: [Row]) -> List<u8> {
  require rows.size <= steps_per_turn

  var bytes = copy "NOCK".bytes
  bytes.put_le16(u16(band.slowest))
  bytes.put_le16(u16(band.fastest))
  bytes.put_le16(u16(rows.size))
  for row in rows {
    bytes.put_le16(u16(row.angle))
    bytes.put_le16(row.outputs)
  }

  bytes.put_le16(checksum(bytes))
  bytes
}

// CRC-16/MODBUS.
fn checksum(bytes: [u8]) -> u16 {
  var crc: u16 = 0xffff
  for byte in bytes {
    crc ^= byte
    for _ in 0..8 {
      crc = if (crc & 1) == 1 { (crc >> 1) ^ 0xa001 } else { crc >> 1 }
    }
  }

  crc
}
