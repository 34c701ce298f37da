#include "nock.h"

#include <string.h>

enum { HEADER_BYTES = 10, ROW_BYTES = 4, CHECKSUM_BYTES = 2 };

static uint16_t get16(const uint8_t *at) { return (uint16_t)(at[0] | at[1] << 8); }

static uint8_t *put16(uint8_t *at, uint16_t value) {
  at[0] = (uint8_t)value;
  at[1] = (uint8_t)(value >> 8);
  return at + 2;
}

static uint16_t checksum(const uint8_t *bytes, size_t size) {
  uint16_t crc = 0xffff;
  for (size_t i = 0; i < size; i++) {
    crc ^= bytes[i];
    for (int bit = 0; bit < 8; bit++) crc = crc & 1 ? (crc >> 1) ^ 0xa001 : crc >> 1;
  }
  return crc;
}

nock_status nock_write(uint16_t slowest_rpm, uint16_t fastest_rpm, const nock_cam *cams,
                       size_t cam_count, uint8_t out[NOCK_MAX_BYTES], size_t *size) {
  if (slowest_rpm > fastest_rpm) return NOCK_BAD_BAND;

  uint16_t turn[NOCK_STEPS] = {0};
  for (size_t i = 0; i < cam_count; i++) {
    nock_cam cam = cams[i];
    if (cam.output >= NOCK_OUTPUTS || cam.on >= NOCK_STEPS || cam.off >= NOCK_STEPS || cam.on == cam.off)
      return NOCK_BAD_CAM;
    for (int angle = cam.on; angle != cam.off; angle = (angle + 1) % NOCK_STEPS)
      turn[angle] |= (uint16_t)(1u << cam.output);
  }

  uint8_t *end = out + HEADER_BYTES;
  uint16_t row_count = 0;
  for (uint16_t angle = 0; angle < NOCK_STEPS; angle++) {
    if (angle > 0 && turn[angle] == turn[angle - 1]) continue;
    end = put16(put16(end, angle), turn[angle]);
    row_count++;
  }

  memcpy(out, "NOCK", 4);
  put16(put16(put16(out + 4, slowest_rpm), fastest_rpm), row_count);
  end = put16(end, checksum(out, (size_t)(end - out)));
  *size = (size_t)(end - out);
  return NOCK_OK;
}

static uint16_t row_angle(const nock_table *table, size_t row) {
  return get16(table->rows + row * ROW_BYTES);
}

static uint16_t row_outputs(const nock_table *table, size_t row) {
  return get16(table->rows + row * ROW_BYTES + 2);
}

nock_status nock_open(const uint8_t *bytes, size_t size, nock_table *table) {
  if (size < HEADER_BYTES || memcmp(bytes, "NOCK", 4) != 0) return NOCK_NOT_A_TABLE;

  nock_table found = {get16(bytes + 4), get16(bytes + 6), get16(bytes + 8), bytes + HEADER_BYTES};
  size_t checked_size = HEADER_BYTES + (size_t)found.row_count * ROW_BYTES;
  if (size != checked_size + CHECKSUM_BYTES) return NOCK_BAD_SIZE;
  if (get16(bytes + checked_size) != checksum(bytes, checked_size)) return NOCK_BAD_CHECKSUM;
  if (found.slowest_rpm > found.fastest_rpm) return NOCK_BAD_BAND;

  if (found.row_count == 0 || row_angle(&found, 0) != 0) return NOCK_BAD_ROWS;
  for (size_t row = 1; row < found.row_count; row++) {
    uint16_t angle = row_angle(&found, row);
    if (angle <= row_angle(&found, row - 1) || angle >= NOCK_STEPS) return NOCK_BAD_ROWS;
    if (row_outputs(&found, row) == row_outputs(&found, row - 1)) return NOCK_BAD_ROWS;
  }

  *table = found;
  return NOCK_OK;
}

uint16_t nock_outputs_at(const nock_table *table, uint16_t angle) {
  size_t low = 0, high = table->row_count; /* The row that holds is in low..high-1. */
  while (high - low > 1) {
    size_t middle = low + (high - low) / 2;
    if (row_angle(table, middle) <= angle) low = middle;
    else high = middle;
  }
  return row_outputs(table, low);
}

const char *nock_message(nock_status status) {
  switch (status) {
    case NOCK_OK: return "no error";
    case NOCK_NOT_A_TABLE: return "it isn't a cam table";
    case NOCK_BAD_SIZE: return "its size doesn't match its row count";
    case NOCK_BAD_CHECKSUM: return "its checksum is wrong";
    case NOCK_BAD_BAND: return "its slowest speed is above its fastest";
    case NOCK_BAD_ROWS: return "its rows aren't one turn of changes, in order from zero";
    case NOCK_BAD_CAM: return "a cam has a bad output or bad angles";
  }
  return "unknown status";
}
