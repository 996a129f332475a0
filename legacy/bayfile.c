#include "bayfile.h"

#include <stdbool.h>
#include <stdlib.h>
#include <string.h>

enum { VERSION = 1, HEADER_SIZE = 35, COVER_SIZE = 4, SLOT_SIZE = 10, CHECKSUM_SIZE = 4 };
enum { LETTERS = 4, SERIAL_LIMIT = 10000000 };

static const char magic[] = "BAYP";

static uint32_t checksum(const uint8_t *bytes, size_t size) {
  uint32_t crc = 0xffffffff;
  for (size_t i = 0; i < size; i++) {
    crc ^= bytes[i];
    for (int bit = 0; bit < 8; bit++) crc = (crc >> 1) ^ (crc & 1 ? 0xedb88320 : 0);
  }
  return ~crc;
}

/* Checking */

static bool all_between(const char *text, size_t size, char low, char high) {
  for (size_t i = 0; i < size; i++) {
    if (text[i] < low || text[i] > high) return false;
  }
  return true;
}

static bool is_bay(int bay) { return bay <= 99 && bay % 2 == 1; }
static bool is_row(int row) { return row <= 99; }
static bool is_tier(int tier) { return tier >= 2 && tier <= 98 && tier % 2 == 0; }
static int rightward(int row) { return row % 2 ? row : -row; }

static bool is_ship(const char *name) {
  size_t size = strlen(name);
  return size > 0 && name[0] != ' ' && name[size - 1] != ' ' && all_between(name, size, ' ', '~');
}

static bool is_port(const char *name) {
  return name[0] && name[strspn(name, "ABCDEFGHIJKLMNOPQRSTUVWXYZ0123456789")] == 0;
}

static bool is_cover(const struct bay_cover *cover) {
  return is_bay(cover->first_bay) && is_bay(cover->last_bay) && cover->first_bay <= cover->last_bay &&
         is_row(cover->left_row) && is_row(cover->right_row) &&
         rightward(cover->left_row) <= rightward(cover->right_row);
}

static bool is_slot(const struct bay_slot *slot, int port_count) {
  return is_bay(slot->bay) && is_row(slot->row) && is_tier(slot->tier) && slot->port < port_count &&
         slot->part <= BAY_AFT && all_between(slot->number, LETTERS, 'A', 'Z') &&
         all_between(slot->number + LETTERS, BAY_NUMBER_SIZE - LETTERS, '0', '9');
}

static int compare_slots(const void *first, const void *second) {
  const struct bay_slot *a = first, *b = second;
  if (a->bay != b->bay) return a->bay - b->bay;
  return a->row != b->row ? a->row - b->row : a->tier - b->tier;
}

static const char *check_plan(const struct bay_plan *plan) {
  if (!is_ship(plan->ship)) return "bad ship name";
  if (plan->port_count == 0) return "no ports";
  for (int i = 0; i < plan->port_count; i++) {
    if (!is_port(plan->ports[i])) return "bad port name";
    for (int j = 0; j < i; j++) {
      if (strcmp(plan->ports[i], plan->ports[j]) == 0) return "port named twice";
    }
  }
  for (int i = 0; i < plan->cover_count; i++) {
    if (!is_cover(&plan->covers[i])) return "bad hatch cover";
  }
  for (uint32_t i = 0; i < plan->slot_count; i++) {
    if (!is_slot(&plan->slots[i], plan->port_count)) return "bad slot";
    if (i > 0 && compare_slots(&plan->slots[i - 1], &plan->slots[i]) >= 0) {
      return "slot repeated or out of order";
    }
  }
  return NULL;
}

/* Packing */

static void put_number(uint8_t **at, uint64_t number, int size) {
  while (size-- > 0) *(*at)++ = (uint8_t)(number >> 8 * size);
}

static void put_name(uint8_t **at, const char *name, size_t size) {
  memset(*at, ' ', size);
  memcpy(*at, name, strlen(name));
  *at += size;
}

static void put_slot(uint8_t **at, const struct bay_slot *slot) {
  uint64_t bits = slot->part, serial = 0;
  for (int i = 0; i < LETTERS; i++) bits = bits << 5 | (uint64_t)(slot->number[i] - 'A');
  for (int i = LETTERS; i < BAY_NUMBER_SIZE; i++) serial = serial * 10 + (uint64_t)(slot->number[i] - '0');
  put_number(at, slot->bay, 1);
  put_number(at, slot->row, 1);
  put_number(at, slot->tier, 1);
  put_number(at, slot->port, 1);
  put_number(at, bits << 24 | serial, 6);
}

size_t bay_packed_size(const struct bay_plan *plan) {
  return HEADER_SIZE + (size_t)plan->port_count * BAY_PORT_SIZE + (size_t)plan->cover_count * COVER_SIZE +
         (size_t)plan->slot_count * SLOT_SIZE + CHECKSUM_SIZE;
}

const char *bay_pack(struct bay_plan *plan, uint8_t *out) {
  if (plan->slot_count > 0) qsort(plan->slots, plan->slot_count, sizeof *plan->slots, compare_slots);
  const char *error = check_plan(plan);
  if (error) return error;

  uint8_t *at = out;
  put_name(&at, magic, 4);
  put_number(&at, VERSION, 1);
  put_number(&at, plan->port_count, 1);
  put_number(&at, plan->cover_count, 1);
  put_number(&at, plan->slot_count, 4);
  put_name(&at, plan->ship, BAY_SHIP_SIZE);
  for (int i = 0; i < plan->port_count; i++) put_name(&at, plan->ports[i], BAY_PORT_SIZE);
  for (int i = 0; i < plan->cover_count; i++) {
    put_number(&at, plan->covers[i].first_bay, 1);
    put_number(&at, plan->covers[i].last_bay, 1);
    put_number(&at, plan->covers[i].left_row, 1);
    put_number(&at, plan->covers[i].right_row, 1);
  }
  for (uint32_t i = 0; i < plan->slot_count; i++) put_slot(&at, &plan->slots[i]);
  put_number(&at, checksum(out, (size_t)(at - out)), CHECKSUM_SIZE);
  return NULL;
}

/* Reading. The file's size is checked against its counts first, so these don't check it again. */

static uint64_t get_number(const uint8_t **at, int size) {
  uint64_t number = 0;
  while (size-- > 0) number = number << 8 | *(*at)++;
  return number;
}

static uint8_t get_byte(const uint8_t **at) { return *(*at)++; }

/* Returns false if the name has a zero byte, which would hide the rest of it from check_plan. */
static bool get_name(const uint8_t **at, char *name, size_t size) {
  memcpy(name, *at, size);
  *at += size;
  while (size > 0 && name[size - 1] == ' ') size--;
  name[size] = 0;
  return strlen(name) == size;
}

/* Returns false if the container's number has more than seven digits. */
static bool get_slot(const uint8_t **at, struct bay_slot *slot) {
  slot->bay = get_byte(at);
  slot->row = get_byte(at);
  slot->tier = get_byte(at);
  slot->port = get_byte(at);
  uint64_t bits = get_number(at, 3), serial = get_number(at, 3);
  if (serial >= SERIAL_LIMIT) return false;
  slot->number[BAY_NUMBER_SIZE] = 0;
  for (int i = BAY_NUMBER_SIZE - 1; i >= LETTERS; i--, serial /= 10) slot->number[i] = (char)('0' + serial % 10);
  for (int i = LETTERS - 1; i >= 0; i--, bits >>= 5) slot->number[i] = (char)('A' + (bits & 31));
  slot->part = (uint8_t)bits;
  return true;
}

static const char *get_body(const uint8_t *at, struct bay_plan *plan) {
  if (!get_name(&at, plan->ship, BAY_SHIP_SIZE)) return "bad ship name";
  for (int i = 0; i < plan->port_count; i++) {
    if (!get_name(&at, plan->ports[i], BAY_PORT_SIZE)) return "bad port name";
  }
  for (int i = 0; i < plan->cover_count; i++) {
    plan->covers[i].first_bay = get_byte(&at);
    plan->covers[i].last_bay = get_byte(&at);
    plan->covers[i].left_row = get_byte(&at);
    plan->covers[i].right_row = get_byte(&at);
  }
  for (uint32_t i = 0; i < plan->slot_count; i++) {
    if (!get_slot(&at, &plan->slots[i])) return "bad slot";
  }
  return check_plan(plan);
}

const char *bay_read(const uint8_t *file, size_t size, struct bay_plan *plan) {
  if (size < HEADER_SIZE || memcmp(file, magic, 4) != 0) return "not a plan file";
  const uint8_t *at = file + 4, *trailer = file + size - CHECKSUM_SIZE;
  if (get_byte(&at) != VERSION) return "unknown version";
  plan->port_count = get_byte(&at);
  plan->cover_count = get_byte(&at);
  plan->slot_count = (uint32_t)get_number(&at, 4);

  /* The first test keeps the second from overflowing where size_t has 32 bits. */
  if (plan->slot_count > size / SLOT_SIZE || size != bay_packed_size(plan)) return "wrong size";
  if (get_number(&trailer, CHECKSUM_SIZE) != checksum(file, size - CHECKSUM_SIZE)) return "wrong checksum";

  plan->slots = calloc(plan->slot_count, sizeof *plan->slots);
  if (!plan->slots && plan->slot_count > 0) return "out of memory";
  const char *error = get_body(at, plan);
  if (error) free(plan->slots);
  return error;
}
