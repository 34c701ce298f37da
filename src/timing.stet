// When a device really acts, and how early its signal has to come.
//
// Positions here are in microdegrees, since at 1 rpm the shaft turns exactly 6 of them in a
// microsecond. They count on past the end of a turn, so zero is no special place.
import ./shaft { Angle, Band, Pulse, Rpm, steps_per_turn }

pub const step = 100_000
pub const turn = 360_000_000

// In microseconds. The limit of an hour keeps every position far inside 64 bits.
pub type Delay = Int where 0 <= it <= 3_600_000_000

// A number of whole turns. The longest delay at the highest speed is under four million of them,
// and so is an advance. A change of tables can add the two.
pub type Lap = Int where -10_000_000 <= it <= 10_000_000

// How late a device starts after its signal goes on, and stops after it goes off.
pub data Delays { on: Delay, off: Delay }

// One pulse of a signal, and what a device does in answer to it.
pub data Action { signal: Pulse, delays: Delays }

fn lag(delay: Delay, rpm: Rpm) -> Int { 6 * rpm * delay }

pub fn Action.start(self, rpm: Rpm) -> Int { @signal.on * step + lag(@delays.on, rpm) }

pub fn Action.stop(self, rpm: Rpm) -> Int {
  (@signal.on + @signal.length()) * step + lag(@delays.off, rpm)
}

// The steps by which to advance an edge. Timing it for the middle of the band makes its worst
// error in the band as small as it can be.
pub fn advance(delay: Delay, band: Band) -> Int {
  // It's the nearest step, and a tie goes to the earlier angle.
  claim -50_000 < result * 100_000 - 3 * (band.slowest + band.fastest) * delay <= 50_000

  (lag(delay, band.slowest) + lag(delay, band.fastest) + step) / (2 * step)
}

// The furthest that an edge with this delay comes from its planned angle, anywhere in the band.
pub fn worst_error(delay: Delay, band: Band) -> Int {
  ahead = advance(delay, band) * step
  max(ahead - lag(delay, band.slowest), lag(delay, band.fastest) - ahead)
}

// Whether, in the middle of the band, the device starts and stops within half a step of the plan,
// both in the same turn. The middle's position is the mean of the two ends', so all is doubled.
pub spec fn is_on_time(action: Action, planned: Pulse, band: Band) -> Bool {
  start = action.start(band.slowest) + action.start(band.fastest)
  stop = action.stop(band.slowest) + action.stop(band.fastest)
  turns = (start - 2 * planned.on * step + turn).floor_div(2 * turn)
  planned_start = planned.on * step + turns * turn
  planned_stop = planned_start + planned.length() * step
  (start - 2 * planned_start).abs() <= step and (stop - 2 * planned_stop).abs() <= step
}

pub spec fn signal_length(planned: Pulse, delays: Delays, band: Band) -> Int {
  planned.length() + advance(delays.on, band) - advance(delays.off, band)
}

// Whether each edge of the signal is the planned one, advanced for its own delay.
pub spec fn is_timed_for(action: Action, planned: Pulse, band: Band) -> Bool {
  action.signal.on == (planned.on - advance(action.delays.on, band)).floor_mod(3600)
    and action.signal.length() == signal_length(planned, action.delays, band)
}

// Unequal delays change a signal's length, and may leave no pulse or no pause.
pub type Unfit = too_short | too_long

// Returns the signal that makes a device act at the planned angles.
pub fn signal_for(planned: Pulse, delays: Delays, band: Band) -> Pulse {
  claim if succeeds { is_on_time(Action { signal: result, delays }, planned, band) }
  claim if succeeds {
    is_timed_for(Action { signal: result, delays }, planned, band)
  }

  claim (fails :too_short) == (signal_length(planned, delays, band) <= 0)
  claim (fails :too_long) == (signal_length(planned, delays, band) >= 3600)
  claim if delays.on == delays.off { succeeds and result.length() == planned.length() }
  claim if delays.on == 0 and delays.off == 0 { succeeds and result == planned }

  on = planned.on - advance(delays.on, band)
  off = planned.on + planned.length() - advance(delays.off, band)
  if off <= on { fail Unfit.too_short }
  if off - on >= steps_per_turn { fail Unfit.too_long }
  Pulse { on: on.floor_mod(steps_per_turn), off: off.floor_mod(steps_per_turn) }
}
