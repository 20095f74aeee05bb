/* The analysts' load flow module. It's plain C, keeps no state and can be used by itself.
 *
 * Junctions are numbered from 0. Each island has one reference junction, whose angle is 0, and
 * each of the other junctions has one equation. */
#ifndef LOADFLOW_H
#define LOADFLOW_H

#include <stdbool.h>
#include <stddef.h>

typedef struct {
  size_t from, to; /* Two different junctions. */
  double reactance;
} lf_line;

typedef struct {
  size_t junction_count;
  const bool *is_reference; /* One for each junction. */
  size_t line_count;
  const lf_line *lines;
} lf_network;

typedef enum { LF_OK, LF_NO_MEMORY } lf_status;

/* Lists the junctions that aren't references, those with the fewest connections first, and ties by
 * number. Connections are counted once, before any elimination. Parallel lines are one connection,
 * and a line to a reference is none. `order` needs room for every junction. */
lf_status lf_order_by_connections(const lf_network *network, size_t *order, size_t *order_size);

#endif
