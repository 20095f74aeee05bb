// Answers the port in legacy.stet, by converting its values for the old module.
// files: legacy
// cc: -O2 -Ilegacy legacy/ordering.c
#include "loadflow.h"
#include "stet.h"

static lf_network network_of(BoolList is_reference, LineList lines) {
  lf_line *converted = stet_allocate(lines.size * sizeof *converted);
  for (size_t i = 0; i < lines.size; i++) {
    converted[i] = (lf_line){lines.data[i].from, lines.data[i].to, lines.data[i].reactance};
  }

  return (lf_network){is_reference.size, is_reference.data, lines.size, converted};
}

static StetOutcome legacy_order_by_connections(BoolList is_reference, LineList lines,
                                               StetOutcome ok(IntList result)) {
  lf_network network = network_of(is_reference, lines);
  size_t *order = stet_allocate(network.junction_count * sizeof *order), size;
  if (lf_order_by_connections(&network, order, &size) == LF_NO_MEMORY) {
    return fail_with_OutOfMemory((OutOfMemory){0});
  }

  IntList junctions = {0};
  for (size_t i = 0; i < size; i++) stet_push(&junctions, order[i]);
  return ok(junctions);
}
