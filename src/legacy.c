// Answers the port in legacy.stet, by converting its values for the old module.
// files: legacy
// cc: -O2 -Ilegacy -ffp-contract=off legacy/ordering.c legacy/solver.c -lm
#include <stdlib.h>
#include "loadflow.h"
#include "stet.h"

static lf_network network_of(BoolList is_reference, LineList lines) {
  lf_line *converted = stet_allocate(lines.size * sizeof *converted);
  for (size_t i = 0; i < lines.size; i++) {
    converted[i] = (lf_line){lines.data[i].from, lines.data[i].to, lines.data[i].reactance};
  }

  return (lf_network){is_reference.size, is_reference.data, lines.size, converted};
}

static StetOutcome legacy_order_by_connections(BoolList is_reference, LineList lines,
                                               StetOutcome ok(IntList result)) {
  lf_network network = network_of(is_reference, lines);
  size_t *order = stet_allocate(network.junction_count * sizeof *order), size;
  if (lf_order_by_connections(&network, order, &size) == LF_NO_MEMORY) {
    return fail_with_OutOfMemory((OutOfMemory){0});
  }

  IntList junctions = {0};
  for (size_t i = 0; i < size; i++) stet_push(&junctions, order[i]);
  return ok(junctions);
}

static StetOutcome legacy_solve(BoolList is_reference, LineList lines, F64Slice powers, IntList order,
                                StetOutcome ok(Solution result)) {
  lf_network network = network_of(is_reference, lines);
  size_t *junctions = stet_allocate(order.size * sizeof *junctions);
  for (size_t i = 0; i < order.size; i++) junctions[i] = order.data[i];

  F64List flows = {stet_allocate(lines.size * sizeof *flows.data), lines.size};
  lf_report report;
  switch (lf_solve(&network, powers.data, junctions, order.size, flows.data, &report)) {
    case LF_OK: return ok((Solution){report.extra_terms, report.operations, flows});
    case LF_NO_MEMORY: return fail_with_OutOfMemory((OutOfMemory){0});
    case LF_BAD_ORDER: return fail_with_BadOrder((BadOrder){0});
    case LF_ZERO_PIVOT:
      return fail_with_Unsolved((Unsolved){.kind = Unsolved_zero_pivot, .zero_pivot = report.pivot_junction});
    case LF_OVERFLOW: return fail_with_Unsolved((Unsolved){.kind = Unsolved_overflow});
  }

  abort();
}
