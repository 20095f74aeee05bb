/* The fixed ordering, by initial connection count (Tinney's first scheme). */
#include <stdlib.h>
#include "loadflow.h"

typedef struct {
  size_t first, second;
} pair;

static int compare_pairs(const void *left, const void *right) {
  const pair *a = left, *b = right;
  if (a->first != b->first) return a->first < b->first ? -1 : 1;
  if (a->second != b->second) return a->second < b->second ? -1 : 1;
  return 0;
}

/* Adds each junction's connections to `counts`. */
static lf_status count_connections(const lf_network *network, size_t *counts) {
  pair *ends = calloc(network->line_count + 1, sizeof *ends); /* A size of 0 might give NULL. */
  if (!ends) return LF_NO_MEMORY;

  size_t size = 0;
  for (size_t i = 0; i < network->line_count; i++) {
    size_t from = network->lines[i].from, to = network->lines[i].to;
    if (network->is_reference[from] || network->is_reference[to]) continue;
    ends[size++] = from < to ? (pair){from, to} : (pair){to, from};
  }

  /* Sorting brings parallel lines together. */
  qsort(ends, size, sizeof *ends, compare_pairs);
  for (size_t i = 0; i < size; i++) {
    if (i > 0 && compare_pairs(&ends[i - 1], &ends[i]) == 0) continue;
    counts[ends[i].first]++;
    counts[ends[i].second]++;
  }

  free(ends);
  return LF_OK;
}

lf_status lf_order_by_connections(const lf_network *network, size_t *order, size_t *order_size) {
  size_t *counts = calloc(network->junction_count + 1, sizeof *counts);
  pair *ranks = calloc(network->junction_count + 1, sizeof *ranks);
  lf_status status = counts && ranks ? count_connections(network, counts) : LF_NO_MEMORY;

  if (status == LF_OK) {
    size_t size = 0;
    for (size_t junction = 0; junction < network->junction_count; junction++) {
      if (!network->is_reference[junction]) ranks[size++] = (pair){counts[junction], junction};
    }

    qsort(ranks, size, sizeof *ranks, compare_pairs);
    for (size_t i = 0; i < size; i++) order[i] = ranks[i].second;
    *order_size = size;
  }

  free(counts);
  free(ranks);
  return status;
}
