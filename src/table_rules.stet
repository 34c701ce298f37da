// What a band's table has to be, worked out from the plan alone. Only claims use this.
import ./plan { Device, Plan }
import ./shaft { Band, Output }
import ./timing { advance, signal_length }

pub spec fn is_set(bits: u16, output: Output) -> Bool { ((bits >> output) & 1) == 1 }

pub spec fn is_signaled_at(device: Device, band: Band, angle: Int) -> Bool {
  any pulse in device.pulses {
    (angle + advance(device.delays.on, band) - pulse.on).floor_mod(3600)
      < signal_length(pulse, device.delays, band)
  }
}

pub spec fn bits_at(devices: [Device], band: Band, angle: Int) -> u16 {
  claim every output in 0..16 {
    is_set(result, output) == any device in devices {
      device.output == output and is_signaled_at(device, band, angle)
    }
  }

  last = devices.last() else return 0
  others = bits_at(devices[..devices.size - 1], band, angle)
  if is_signaled_at(last, band, angle) { others | (u16(1) << last.output) } else { others }
}

// The outputs at each angle of one turn.
pub spec fn turn_for(plan: Plan, band: Band) -> List<u16> {
  claim result.size == 3600
  claim every angle in 0..3600 { result[angle] == bits_at(plan.devices, band, angle) }

  range_list(0, 3600).map(angle => bits_at(plan.devices, band, angle))
}

// A table has a row at zero, and one row at each angle where any outputs change.
pub spec fn row_angles(turn: [u16]) -> List<Int> {
  claim result.size <= turn.size
  claim every angle in result { 0 <= angle < turn.size }
  claim every i in 0..result.size {
    every j in 0..i { result[j] < result[i] }
  }

  claim every angle in 0..turn.size {
    result.has(angle) == (angle == 0 or turn[angle] != turn[angle - 1])
  }

  if turn.size == 0 { return [] }
  last = turn.size - 1
  row_angles(turn[..last]) + if last == 0 or turn[last] != turn[last - 1] { [last] } else { [] }
}

// No other table plays the same turn in fewer rows. Any table starts at zero, and holds its outputs
// wherever it has no row.
pub proof fn rows_are_fewest(turn: [u16], other_angles: [Int]) {
  require other_angles.has(0)
  require every angle in 1..turn.size { other_angles.has(angle) or turn[angle] == turn[angle - 1] }

  claim row_angles(turn).size <= other_angles.size

  pigeonhole(row_angles(turn), angle => angle, other_angles)
}
