// What a band's table has to be, worked out from the plan alone. Only claims use this.
import ./plan { Device, Plan }
import ./rules { devices_in, has_no_delays, is_planned_at, is_prompt }
import ./shaft { Angle, Band, Output }
import ./timing { advance, signal_length }

pub spec fn is_set(bits: u16, output: Output) -> Bool { ((bits >> output) & 1) == 1 }

pub spec fn is_signaled_at(device: Device, band: Band, angle: Int) -> Bool {
  any pulse in device.pulses {
    (angle + advance(device.delays.on, band) - pulse.on).floor_mod(3600)
      < signal_length(pulse, device.delays, band)
  }
}

pub spec fn bits_at(devices: [Device], band: Band, angle: Int) -> u16 {
  claim every output in 0..16 {
    is_set(result, output) == any device in devices {
      device.output == output and is_signaled_at(device, band, angle)
    }
  }

  last = devices.last() else return 0
  others = bits_at(devices[..devices.size - 1], band, angle)
  if is_signaled_at(last, band, angle) { others | (u16(1) << last.output) } else { others }
}

// The outputs at each angle of one turn.
pub spec fn turn_for(plan: Plan, band: Band) -> List<u16> {
  claim result.size == 3600
  claim every angle in 0..3600 {
    result[angle] == bits_at(devices_in(plan, band), band, angle)
  }

  range_list(0, 3600).map(angle => bits_at(devices_in(plan, band), band, angle))
}

// A table never signals a device that its band leaves out. Any other device's signals depend on
// nothing but its own pulses and delays, and the band's speeds.
pub proof fn just_the_left_out_are_silent(plan: Plan, band: Band, device: Device, angle: Angle) {
  require plan.devices.has(device)

  claim is_set(turn_for(plan, band)[angle], device.output)
    == (not plan.leaves_out(device, band) and is_signaled_at(device, band, angle))
}

// A table has a row at zero, and one row at each angle where any outputs change.
pub spec fn row_angles(turn: [u16]) -> List<Int> {
  claim result.size <= turn.size
  claim every angle in result { 0 <= angle < turn.size }
  claim every i in 0..result.size {
    every j in 0..i { result[j] < result[i] }
  }

  claim every angle in 0..turn.size {
    result.has(angle) == (angle == 0 or turn[angle] != turn[angle - 1])
  }

  if turn.size == 0 { return [] }
  last = turn.size - 1
  row_angles(turn[..last]) + if last == 0 or turn[last] != turn[last - 1] { [last] } else { [] }
}

// No other table plays the same turn in fewer rows. Any table starts at zero, and holds its outputs
// wherever it has no row.
pub proof fn rows_are_fewest(turn: [u16], other_angles: [Int]) {
  require other_angles.has(0)
  require every angle in 1..turn.size { other_angles.has(angle) or turn[angle] == turn[angle - 1] }

  claim row_angles(turn).size <= other_angles.size

  pigeonhole(row_angles(turn), angle => angle, other_angles)
}

pub spec fn two_bytes(n: Int) -> [u8] {
  [u8(n.floor_mod(256)), u8(n.floor_div(256).floor_mod(256))]
}

pub spec fn crc_shifted(crc: u16, times: Int) -> u16 {
  if times <= 0 { return crc }
  before = crc_shifted(crc, times - 1)
  (before / 2) ^ if before % 2 == 1 { 0xa001 } else { 0 }
}

// CRC-16/MODBUS.
pub spec fn crc_of(bytes: [u8]) -> u16 {
  last = bytes.last() else return 0xffff
  crc_shifted(crc_of(bytes[..bytes.size - 1]) ^ u16(last), 8)
}

pub spec fn packed_rows(angles: [Int], turn: [u16]) -> [u8] {
  angle = angles.last() else return []
  packed_rows(angles[..angles.size - 1], turn)
    + two_bytes(angle)
    + two_bytes(turn.get(angle) else 0)
}

// The format that legacy/nock.h describes.
pub spec fn packed(band: Band, turn: [u16]) -> [u8] {
  angles = row_angles(turn)
  checked = "NOCK".bytes
    + two_bytes(band.slowest)
    + two_bytes(band.fastest)
    + two_bytes(angles.size)
    + packed_rows(angles, turn)
  checked + two_bytes(crc_of(checked))
}

pub spec fn table_for(plan: Plan, band: Band) -> [u8] { packed(band, turn_for(plan, band)) }

// A model of the old writer, given each of the band's pulses as a cam. It knows nothing of delays.
// The C code is only tested to agree with it, by way of the new writer.
pub spec fn old_table_for(plan: Plan, band: Band) -> [u8] {
  packed(band, range_list(0, 3600).map(angle => planned_bits_at(devices_in(plan, band), angle)))
}

pub spec fn planned_bits_at(devices: [Device], angle: Int) -> u16 {
  last = devices.last() else return 0
  planned_bits_at(devices[..devices.size - 1], angle)
    | if is_planned_at(last, angle) { u16(1) << last.output } else { 0 }
}

pub proof fn no_delays_give_the_old_table(plan: Plan, band: Band) {
  require has_no_delays(plan)

  claim table_for(plan, band) == old_table_for(plan, band)

  devices = devices_in(plan, band)
  prove every angle in 0..3600 {
    bits_at(devices, band, angle) == planned_bits_at(devices, angle)
  } by {
    prompt_bits_are_as_planned(devices, band, angle)
  }

  prove turn_for(plan, band) == range_list(0, 3600).map(angle => planned_bits_at(devices, angle))
}

proof fn prompt_bits_are_as_planned(devices: [Device], band: Band, angle: Int) {
  require every device in devices { is_prompt(device) }

  claim bits_at(devices, band, angle) == planned_bits_at(devices, angle)

  if devices.last() is some(last) {
    prompt_bits_are_as_planned(devices[..devices.size - 1], band, angle)
    prove is_signaled_at(last, band, angle) == is_planned_at(last, angle)
  }
}
