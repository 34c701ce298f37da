part of cam_table

spec fn has_edge(actions: [Action], angle: Int) -> Bool {
  any action in actions { action.signal.on == angle or action.signal.off == angle }
}

spec fn has_edges(bits: u16, tracks: [Track], angle: Int) -> Bool {
  every output in 0..16 {
    is_set(bits, output) == any track in tracks {
      track.device.output == output and has_edge(track.actions, angle)
    }
  }
}

proof fn flipping_an_output(a: u16, b: u16, output: Output) {
  claim is_set(a ^ b, output) == (is_set(a, output) != is_set(b, output)) by bits
}

proof fn track_is_as_planned(track: Track, angle: Int) {
  claim is_signaled(track, angle) == is_signaled_at(track.device, track.band, angle)
}

proof fn outputs_are_as_planned(bits: u16, schedule: Schedule, angle: Int) {
  spec devices = devices_in(schedule.plan, schedule.band)
  claim has_signals(bits, schedule.tracks, angle)
    == (bits == bits_at(devices, schedule.band, angle))

  prove every i, track in schedule.tracks {
    is_signaled(track, angle) == is_signaled_at(devices[i], schedule.band, angle)
  } by {
    track_is_as_planned(track, angle)
  }

  planned = bits_at(devices, schedule.band, angle)
  prove has_signals(planned, schedule.tracks, angle)
}

// The pause that a device has at a standstill is one in the table.
proof fn signals_are_separate(track: Track, i: Int, j: Int) {
  require 0 <= i < track.actions.size, 0 <= j < track.actions.size, i != j

  claim track.actions[i].signal.length()
    < distance(track.actions[i].signal.on, track.actions[j].signal.on)

  prove is_followed_by_pause(track.actions, i, track.band)
  prove is_in_band(at_rpm(0), Band { slowest: 0, fastest: track.band.fastest })
}

proof fn edges_are_changes(track: Track, angle: Int) {
  require 0 < angle < 3600

  claim has_edge(track.actions, angle)
    == (is_signaled(track, angle) != is_signaled(track, angle - 1))

  prove every i, a in track.actions {
    every j, b in track.actions {
      if i != j {
        not (is_inside(angle - 1, a.signal) and is_inside(angle, b.signal))
      }
    }
  } by {
    signals_are_separate(track, i, j)
    signals_are_separate(track, j, i)
  }
}

// This needs each output to have one device, or one's edge could fall inside another's signal.
proof fn flips_lead_to_the_next_angle(flips: u16, schedule: Schedule, angle: Int) {
  require 0 < angle < 3600, has_edges(flips, schedule.tracks, angle)

  spec devices = devices_in(schedule.plan, schedule.band)
  spec before = bits_at(devices, schedule.band, angle - 1)
  spec now = bits_at(devices, schedule.band, angle)
  claim now == (before ^ flips)
  claim (flips == 0) == (now == before)

  outputs_are_as_planned(before, schedule, angle - 1)
  outputs_are_as_planned(now, schedule, angle)
  prove every track in schedule.tracks {
    has_edge(track.actions, angle) == (is_signaled(track, angle) != is_signaled(track, angle - 1))
  } by {
    edges_are_changes(track, angle)
  }

  prove every i, a in schedule.tracks {
    every j, b in schedule.tracks { i == j or a.device.output != b.device.output }
  }

  prove every output in 0..16 { is_set(now, output) == is_set(before ^ flips, output) } by {
    flipping_an_output(before, flips, output)
  }
}

spec fn bytes_of(rows: [Row]) -> [u8] {
  last = rows.last() else return []
  bytes_of(rows[..rows.size - 1]) + two_bytes(last.angle) + two_bytes(last.outputs)
}

proof fn rows_are_packed(rows: [Row], angles: [Int], turn: [u16]) {
  require rows.size == angles.size
  require every i, row in rows {
    row.angle == angles[i] and turn.get(row.angle) == row.outputs
  }

  claim bytes_of(rows) == packed_rows(angles, turn)

  if rows.size > 0 {
    rows_are_packed(rows[..rows.size - 1], angles[..angles.size - 1], turn)
  }
}
