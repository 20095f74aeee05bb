/* The analysts' load flow module. It's plain C, keeps no state and can be used by itself.
 *
 * Junctions are numbered from 0. Each island has one reference junction, whose angle is 0, and
 * each of the other junctions has one equation. */
#ifndef LOADFLOW_H
#define LOADFLOW_H

#include <stdbool.h>
#include <stddef.h>
#include <stdint.h>

typedef struct {
  size_t from, to; /* Two different junctions. */
  double reactance;
} lf_line;

typedef struct {
  size_t junction_count;
  const bool *is_reference; /* One for each junction. */
  size_t line_count;
  const lf_line *lines;
} lf_network;

typedef enum {
  LF_OK,
  LF_NO_MEMORY,
  LF_BAD_ORDER,  /* The order doesn't have each junction once, apart from the references. */
  LF_ZERO_PIVOT, /* An equation's own term was 0, or lost in rounding, when its turn came. */
  LF_OVERFLOW    /* A number was too large for a double. */
} lf_status;

typedef struct {
  uint64_t extra_terms;  /* Pairs of junctions that elimination connected, and no line does. */
  uint64_t operations;   /* Multiplications and divisions, in elimination and substitution. */
  size_t pivot_junction; /* Where it stopped, after LF_ZERO_PIVOT. */
} lf_report;

/* Lists the junctions that aren't references, those with the fewest connections first, and ties by
 * number. Connections are counted once, before any elimination. Parallel lines are one connection,
 * and a line to a reference is none. `order` needs room for every junction. */
lf_status lf_order_by_connections(const lf_network *network, size_t *order, size_t *order_size);

/* Solves the DC load flow by Gaussian elimination, taking the junctions strictly in `order`.
 *
 * `powers` has what each junction puts into the network. A reference's is ignored, since it makes
 * up its island's balance. On LF_OK, `flows` has each line's flow from `from` to `to`, in the unit
 * of `powers`. */
lf_status lf_solve(const lf_network *network, const double *powers, const size_t *order,
                   size_t order_size, double *flows, lf_report *report);

#endif
