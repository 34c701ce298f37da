// The new writer. It packs a schedule in the format of legacy/nock.h, and has the old reader check
// it.
part proofs/cam_table

import ./legacy { Legacy, Playback }
import ./motion { at_rpm, is_in_band }
import ./rules { devices_in, is_inside }
import ./schedule { Schedule }
import ./shaft { Angle, Band, Output, Pulse, degrees, distance, output_count, steps_per_turn }
import ./table_rules {
  bits_at, crc_of, crc_shifted, is_set, is_signaled_at, packed, packed_rows, row_angles, table_for,
  turn_for, two_bytes,
}
import ./timing { Action, advance, is_timed_for, signal_length }
import ./track { Track, is_followed_by_pause }

// The only way to get a table's bytes, so none leaves unless the old reader has played it back.
pub type CamTable {
  pub readonly bytes: List<u8>,
  pub readonly row_count: Size,
  pub readonly playback: Playback,
}

// The old reader refused the table, or played something other than the schedule.
pub data Misread { reason: Text }

pub fn CamTable.write(schedule: Schedule) -> CamTable {
  spec turn = turn_for(schedule.plan, schedule.band)
  claim if succeeds { result.bytes == table_for(schedule.plan, schedule.band) }
  claim if succeeds { result.row_count == row_angles(turn).size }
  claim if succeeds { Legacy.play(result.bytes) returned result.playback }
  claim if succeeds {
    plays(result.playback, schedule) and result.playback.outputs == turn
  }

  // It only fails if the old reader misreads the right table.
  claim before Legacy.play(given) { given == table_for(schedule.plan, schedule.band) }
  claim if fails {
    Legacy.play failed _ or any Legacy.play(_) returned played { not plays(played, schedule) }
  }

  rows = rows_of(schedule)
  bytes = pack(schedule.band, rows)
  proof rows_are_packed(rows, row_angles(turn), turn)
  playback = Legacy.play(bytes) catch e { fail Misread { reason: "{e.message}" } }
  verify(playback, schedule)
  prove every angle in 0..steps_per_turn { playback.outputs[angle] == turn[angle] } by {
    outputs_are_as_planned(playback.outputs[angle], schedule, angle)
  }

  CamTable { bytes, row_count: rows.size, playback }
}

// At every angle, an output is on just if one of its device's signals is.
pub spec fn plays(playback: Playback, schedule: Schedule) -> Bool {
  playback.band == schedule.band and every angle in 0..steps_per_turn {
    has_signals(playback.outputs[angle], schedule.tracks, angle)
  }
}

pub spec fn has_signals(bits: u16, tracks: [Track], angle: Int) -> Bool {
  every output in 0..output_count {
    is_set(bits, output)
      == any track in tracks { track.device.output == output and is_signaled(track, angle) }
  }
}

pub spec fn is_signaled(track: Track, angle: Int) -> Bool {
  any action in track.actions { is_inside(angle, action.signal) }
}

fn verify(playback: Playback, schedule: Schedule) {
  claim succeeds == plays(playback, schedule)

  if playback.band != schedule.band { fail Misread { reason: "it sees the band {playback.band}" } }
  for angle in 0..steps_per_turn {
    if playback.outputs[angle] != outputs_at(schedule.tracks, angle) {
      fail Misread { reason: "it sees other outputs at {degrees(angle)} degrees" }
    }
  }
}

fn outputs_at(tracks: [Track], angle: Angle) -> u16 {
  claim has_signals(result, tracks, angle)

  var bits: u16 = 0
  for track in tracks {
    if is_on(track, angle) { bits = with_output(bits, track.device.output) }
  }

  bits
}

fn is_on(track: Track, angle: Angle) -> Bool {
  claim result == is_signaled(track, angle)

  track.actions.any(action => action.signal.covers(angle))
}

fn with_output(bits: u16, output: Output) -> u16 {
  claim every other in 0..output_count {
    is_set(result, other) == (other == output or is_set(bits, other))
  }

  bits | (u16(1) << output)
}

data Row { angle: Angle, outputs: u16 }

// The outputs that have an edge at each angle.
fn edges_of(tracks: [Track]) -> [u16; steps_per_turn] {
  claim every angle in 0..steps_per_turn { has_edges(result[angle], tracks, angle) }

  var edges: [u16; steps_per_turn] = [0; steps_per_turn]
  for track in tracks {
    spec before = edges
    for j, action in track.actions {
      invariant every angle in 0..steps_per_turn {
        every output in 0..output_count {
          is_set(edges[angle], output)
            == (is_set(before[angle], output)
              or (output == track.device.output and has_edge(track.actions[..j], angle)))
        }
      }

      edges[action.signal.on] = with_output(edges[action.signal.on], track.device.output)
      edges[action.signal.off] = with_output(edges[action.signal.off], track.device.output)
    }
  }

  edges
}

// Edges at one angle share a row. No two of a track's signals touch, so each edge flips its output.
fn rows_of(schedule: Schedule) -> List<Row> {
  spec turn = turn_for(schedule.plan, schedule.band)
  claim are_rows_of(result, turn)
  claim result.size <= steps_per_turn

  flips = edges_of(schedule.tracks)

  // A pulse that crosses zero is already on in the first row, and still on in the last.
  var outputs = outputs_at(schedule.tracks, 0)
  proof outputs_are_as_planned(outputs, schedule, 0)
  var rows: List<Row> = [Row { angle: 0, outputs }]
  for angle in 1..steps_per_turn {
    invariant outputs == turn[angle - 1] and are_rows_of(rows, turn[..angle])

    proof flips_lead_to_the_next_angle(flips[angle], schedule, angle)
    if flips[angle] == 0 { continue }
    outputs ^= flips[angle]
    rows.push(Row { angle, outputs })
  }

  rows
}

spec fn are_rows_of(rows: [Row], turn: [u16]) -> Bool {
  rows.size == row_angles(turn).size and every i, row in rows {
    row.angle == row_angles(turn)[i] and row.outputs == turn[row.angle]
  }
}

fn pack(band: Band, rows: [Row]) -> List<u8> {
  require rows.size <= steps_per_turn

  spec checked = "NOCK".bytes
    + two_bytes(band.slowest)
    + two_bytes(band.fastest)
    + two_bytes(rows.size)
    + bytes_of(rows)
  claim result == checked + two_bytes(crc_of(checked))

  var bytes = copy "NOCK".bytes
  bytes.put_le16(u16(band.slowest))
  bytes.put_le16(u16(band.fastest))
  bytes.put_le16(u16(rows.size))
  spec header = bytes
  for i, row in rows {
    invariant bytes == header + bytes_of(rows[..i])

    bytes.put_le16(u16(row.angle))
    bytes.put_le16(row.outputs)
  }

  prove bytes == checked
  bytes.put_le16(checksum(bytes))
  bytes
}

// CRC-16/MODBUS.
fn checksum(bytes: [u8]) -> u16 {
  claim result == crc_of(bytes)

  var crc: u16 = 0xffff
  for byte in bytes {
    crc ^= byte
    spec before = crc
    for times in 0..8 {
      invariant crc == crc_shifted(before, times)

      crc = if (crc & 1) == 1 { (crc >> 1) ^ 0xa001 } else { crc >> 1 }
    }
  }

  crc
}
