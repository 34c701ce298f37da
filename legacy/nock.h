/* The old cam table module ("Nockenschaltwerk"): packs and reads tables of angles and output bits.
 *
 * A table is a run of 16-bit numbers, low byte first, after four letters:
 *
 *   "NOCK"
 *   slowest rpm, fastest rpm    the speed band that the table is for
 *   row count                   1 to 3600
 *   angle, outputs              for each row
 *   checksum                    CRC-16/MODBUS of all the bytes before it
 *
 * An angle is in tenths of a degree. The first row is at angle 0, and the angles rise. A row gives
 * all 16 outputs, output n in bit n, and holds until the next row or the end of the turn. Every row
 * after the first changes at least one output.
 */
#ifndef NOCK_H
#define NOCK_H

#include <stddef.h>
#include <stdint.h>

#define NOCK_STEPS 3600
#define NOCK_OUTPUTS 16
#define NOCK_MAX_BYTES (10 + 4 * NOCK_STEPS + 2)

typedef enum {
  NOCK_OK,
  NOCK_NOT_A_TABLE,
  NOCK_BAD_SIZE,
  NOCK_BAD_CHECKSUM,
  NOCK_BAD_BAND,
  NOCK_BAD_ROWS,
  NOCK_BAD_CAM
} nock_status;

/* An output is on from `on` up to, but not at, `off`. If `off` is the smaller, that's through zero. */
typedef struct {
  uint8_t output;
  uint16_t on, off;
} nock_cam;

/* An open table. It points into the bytes that were given to nock_open. */
typedef struct {
  uint16_t slowest_rpm, fastest_rpm, row_count;
  const uint8_t *rows;
} nock_table;

/* The writer. It knows nothing of delays or of conflicts. */
nock_status nock_write(uint16_t slowest_rpm, uint16_t fastest_rpm, const nock_cam *cams,
                       size_t cam_count, uint8_t out[NOCK_MAX_BYTES], size_t *size);

/* The reader. nock_open checks the whole table, and nock_outputs_at takes an angle below NOCK_STEPS. */
nock_status nock_open(const uint8_t *bytes, size_t size, nock_table *table);
uint16_t nock_outputs_at(const nock_table *table, uint16_t angle);

const char *nock_message(nock_status status);

#endif
