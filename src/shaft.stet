// Angles, speeds and pulses of the rotating shaft. The limits are those of the old table format.

pub const steps_per_turn = 3600
pub const output_count = 16

// A position of the shaft, in steps of a tenth of a degree.
pub type Angle = Int where 0 <= it < steps_per_turn
pub type Output = Int where 0 <= it < output_count
pub type Rpm = Int where 0 <= it <= 65_535

// How many steps a device may start or stop from its planned angles.
pub type Tolerance = Int where 0 <= it <= steps_per_turn

// Every speed from `slowest` to `fastest`, including both and all the fractions between.
pub data Band { slowest: Rpm, fastest: Rpm } where slowest <= fastest

// The range of speeds to pick bands for, and the rpm by which each overlaps the one before.
pub data Speeds { lowest: Rpm, highest: Rpm, overlap: Rpm } where overlap < highest - lowest

// Lasts from `on` up to, but not at, `off`. If `off` is the smaller, the pulse crosses zero.
pub data Pulse { on: Angle, off: Angle } where on != off

pub Band is Shown {
  fn text(self) -> Text { "{@slowest}-{@fastest} rpm" }
}

pub fn Band.file_stem(self) -> Text { "{@slowest}-{@fastest}rpm" }

pub fn degrees(steps: Size) -> Text { "{steps / 10}.{steps % 10}" }

// How far the shaft turns from one angle until it next reaches another.
pub fn distance(from: Angle, to: Angle) -> Angle {
  if from <= to { to - from } else { to - from + steps_per_turn }
}

pub fn Pulse.length(self) -> Angle {
  claim result > 0 and (@on + result) % 3600 == @off

  distance(@on, @off)
}

pub fn Pulse.covers(self, angle: Angle) -> Bool {
  if @on < @off { @on <= angle < @off } else { angle >= @on or angle < @off }
}

pub Pulse is Shown {
  fn text(self) -> Text { "{degrees(@on)}-{degrees(@off)}" }
}
