// Exact speeds, and where the shaft is at one. The rules and the claims are written in these terms.
part proofs/motion

import ./shaft { Band, Rpm }

// A speed as an exact fraction, since an overlap can hide between two whole rpm.
pub data Speed { turns: Int, minutes: Int } where minutes >= 1

pub Speed is Shown {
  fn text(self) -> Text { "{(F64(@turns) / F64(@minutes)).to_fixed(1)} rpm" }
}

pub spec fn at_rpm(rpm: Rpm) -> Speed { Speed { turns: rpm, minutes: 1 } }

pub spec fn is_in_band(speed: Speed, band: Band) -> Bool {
  band.slowest * speed.minutes <= speed.turns <= band.fastest * speed.minutes
}

// Where the shaft is, `micros` after it passed the angle `tenths`. That's in microdegrees times
// `speed.minutes`, which keeps it whole.
pub spec fn position(tenths: Int, micros: Int, speed: Speed) -> Int {
  tenths * 100_000 * speed.minutes + 6 * micros * speed.turns
}
