// The C side of legacy.stet. It only copies between Stet's records and the C module's. The ranges
// of Stet's types are what make each name and number fit.
// files: legacy
// cc: -Ilegacy legacy/bayfile.c
#include <stdlib.h>
#include <string.h>
#include "bayfile.h"
#include "stet.h"

_Static_assert((int)Part_short == BAY_SHORT && (int)Part_fore == BAY_FORE && (int)Part_aft == BAY_AFT,
               "both sides number a slot's parts alike");

static StetOutcome legacy_pack(Plan plan, StetOutcome ok(Bytes result)) {
  struct bay_plan old = {
    .port_count = plan.voyage.size,
    .cover_count = plan.covers.size,
    .slot_count = plan.slots.size,
    .slots = stet_allocate(plan.slots.size * sizeof(struct bay_slot)),
  };
  memcpy(old.ship, plan.ship.data, plan.ship.size);
  for (size_t i = 0; i < plan.voyage.size; i++) {
    memcpy(old.ports[i], plan.voyage.data[i].data, plan.voyage.data[i].size);
  }
  for (size_t i = 0; i < plan.covers.size; i++) {
    Cover cover = plan.covers.data[i];
    old.covers[i] = (struct bay_cover){cover.first_bay, cover.last_bay, cover.left_row, cover.right_row};
  }
  for (size_t i = 0; i < plan.slots.size; i++) {
    Address address = plan.slots.data[i].item0;
    Cargo cargo = plan.slots.data[i].item1;
    old.slots[i] = (struct bay_slot){
      .bay = address.bay, .row = address.row, .tier = address.tier, .port = cargo.call, .part = cargo.part,
    };
    memcpy(old.slots[i].number, cargo.number.data, cargo.number.size);
  }

  size_t size = bay_packed_size(&old);
  uint8_t *file = stet_allocate(size);
  const char *error = bay_pack(&old, file);
  return error ? stet_fail("%s", error) : ok((Bytes){file, size});
}

static StetOutcome legacy_read(Bytes file, StetOutcome ok(Plan result)) {
  struct bay_plan old;
  const char *error = bay_read(file.data, file.size, &old);
  if (error) return stet_fail("%s", error);

  Plan plan = {.ship = stet_string(old.ship)};
  for (int i = 0; i < old.port_count; i++) stet_push(&plan.voyage, stet_string(old.ports[i]));
  for (int i = 0; i < old.cover_count; i++) {
    struct bay_cover cover = old.covers[i];
    stet_push(&plan.covers, (Cover){cover.first_bay, cover.last_bay, cover.left_row, cover.right_row});
  }
  for (uint32_t i = 0; i < old.slot_count; i++) {
    struct bay_slot slot = old.slots[i];
    Address address = {.bay = slot.bay, .row = slot.row, .tier = slot.tier};
    Cargo cargo = {.number = stet_string(slot.number), .part = (Part)slot.part, .call = slot.port};
    stet_push(&plan.slots, (AddressCargoTuple){address, cargo});
  }

  free(old.slots);
  return ok(plan);
}
