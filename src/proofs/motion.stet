part of motion

// A line that isn't negative at either end of the band isn't negative between them.
pub proof fn line_stays_up(at_rest: Int, slope: Int, band: Band, speed: Speed) {
  require is_in_band(speed, band)
  require at_rest + slope * band.slowest >= 0, at_rest + slope * band.fastest >= 0

  claim at_rest * speed.minutes + slope * speed.turns >= 0
}

// The speed at which a straight line is zero, if it's above zero at one end of the band and not
// at the other.
pub proof fn line_crosses_zero(at_rest: Int, slope: Int, band: Band) {
  require -1_000_000_000_000_000_000 <= at_rest <= 1_000_000_000_000_000_000,
    -100_000_000_000 <= slope <= 100_000_000_000
  require (at_rest + slope * band.slowest > 0 and at_rest + slope * band.fastest <= 0)
    or (at_rest + slope * band.slowest <= 0 and at_rest + slope * band.fastest > 0)

  claim slope != 0 and is_in_band(Speed { turns: at_rest.abs(), minutes: slope.abs() }, band)
  claim at_rest * slope.abs() + slope * at_rest.abs() == 0
}
