/*
 * Packs and reads ship loading plans. A plan records a ship as short (20 ft) slots, and a long
 * (40 ft) container as a fore half and an aft half in two of them. This module knows nothing of
 * whole containers, and doesn't check that the halves match.
 *
 * A file has these parts, with no gaps. Numbers are big-endian, and names are padded with spaces.
 *
 *   bytes    part
 *   4        "BAYP"
 *   1        version, which is 1
 *   1        number of ports, at least 1
 *   1        number of hatch covers
 *   4        number of filled slots
 *   24       the ship's name, in printable ASCII, not beginning with a space
 *   8 each   the ports in order of call: capital letters and digits, and no name twice
 *   4 each   the hatch covers: first bay, last bay, leftmost row, rightmost row
 *   10 each  the filled slots, in rising order of bay, then row, then tier
 *   4        the CRC-32 of all the bytes before it
 *
 * A slot has a byte each for its bay, row, tier and port (counted from 0), and then 48 bits:
 *
 *   bits     field
 *   4        0 for a short container, 1 for a fore half, 2 for an aft half
 *   4 x 5    the four letters of the container's number, with A as 0
 *   24       the seven digits of the container's number
 *
 * Bays are odd, from 1 at the bow to 99. Rows run from 98 on the left, through the even numbers to 0
 * and the odd ones to 99 on the right. Tiers are even: 2 to 80 in the hold, and 82 to 98 on deck.
 */
#ifndef BAYFILE_H
#define BAYFILE_H

#include <stddef.h>
#include <stdint.h>

enum { BAY_SHIP_SIZE = 24, BAY_PORT_SIZE = 8, BAY_NUMBER_SIZE = 11, BAY_MAX_ITEMS = 255 };
enum { BAY_SHORT, BAY_FORE, BAY_AFT };

struct bay_cover {
  uint8_t first_bay, last_bay, left_row, right_row;
};

struct bay_slot {
  uint8_t bay, row, tier, port, part;
  char number[BAY_NUMBER_SIZE + 1];
};

/* Every name ends with a zero byte, and has no padding. */
struct bay_plan {
  char ship[BAY_SHIP_SIZE + 1];
  uint8_t port_count, cover_count;
  uint32_t slot_count;
  char ports[BAY_MAX_ITEMS][BAY_PORT_SIZE + 1];
  struct bay_cover covers[BAY_MAX_ITEMS];
  struct bay_slot *slots;
};

/* The number of bytes that bay_pack writes. */
size_t bay_packed_size(const struct bay_plan *plan);

/* Sorts the plan's slots and writes its file to `out`. Returns NULL, or what's wrong. */
const char *bay_pack(struct bay_plan *plan, uint8_t *out);

/* Returns NULL, or what's wrong. After a success, the caller frees plan->slots. */
const char *bay_read(const uint8_t *file, size_t size, struct bay_plan *plan);

#endif
