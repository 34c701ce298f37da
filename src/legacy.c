// The C side of legacy.stet. It only converts between Stet's types and the old module's.
// files: legacy
// cc: -Ilegacy legacy/nock.c
#include "nock.h"
#include "stet.h"

static StetOutcome legacy_play(Bytes bytes, StetOutcome ok(Playback result)) {
  nock_table table;
  nock_status status = nock_open(bytes.data, bytes.size, &table);
  if (status != NOCK_OK) return stet_fail("%s", nock_message(status));

  Playback playback = {.band = {table.slowest_rpm, table.fastest_rpm}};
  for (uint16_t angle = 0; angle < NOCK_STEPS; angle++)
    stet_push(&playback.outputs, nock_outputs_at(&table, angle));
  return ok(playback);
}

// The ranges of the types in shaft.stet make these narrowing casts exact.
static StetOutcome legacy_write(Band band, CamList cams, StetOutcome ok(Bytes result)) {
  nock_cam *old_cams = stet_allocate(cams.size * sizeof *old_cams);
  for (size_t i = 0; i < cams.size; i++) {
    Cam cam = cams.data[i];
    old_cams[i] = (nock_cam){(uint8_t)cam.output, (uint16_t)cam.pulse.on, (uint16_t)cam.pulse.off};
  }

  uint8_t table[NOCK_MAX_BYTES];
  size_t size;
  nock_status status =
      nock_write((uint16_t)band.slowest, (uint16_t)band.fastest, old_cams, cams.size, table, &size);
  if (status != NOCK_OK) return stet_fail("%s", nock_message(status));
  return ok(stet_bytes(table, size));
}
