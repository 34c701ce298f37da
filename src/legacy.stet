// The old C module in legacy/, which legacy.c connects to this port.
import glue
import ./shaft { Band, Output, Pulse, degrees, output_count, steps_per_turn }

// NOCK_MAX_BYTES in nock.h: a header, a row for every step, and a checksum.
pub const max_table_bytes = 10 + 4 * steps_per_turn + 2

pub data Cam { output: Output, pulse: Pulse }

// What the old reader makes of a table: its band, and the output bits at each angle of one turn.
pub data Playback { band: Band, outputs: List<u16> } where outputs.size == steps_per_turn

pub port Legacy {
  play(bytes: [u8]) readonly -> Playback fails glue.LibraryError

  // The old writer. Only tests call it, to compare the new one with it.
  write(band: Band, cams: [Cam]) readonly -> List<u8> fails glue.LibraryError
}

// Lists each angle at which the outputs change, with output 0 at the right.
pub fn Playback.listing(self) -> Text {
  var listing = "{@band}\nangle  outputs 15..0\n"
  for angle, bits in @outputs {
    if angle > 0 and bits == @outputs[angle - 1] { continue }
    listing.add("{degrees(angle).pad_start(5)}  {bits.to_radix(2, output_count)}\n")
  }

  listing
}
