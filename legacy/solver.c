/* Sparse Gaussian elimination for the network's equations.
 *
 * The equations are symmetric, so only the upper triangle is kept. Rows and columns are numbered
 * by their place in the order. */
#include <math.h>
#include <stdlib.h>
#include "loadflow.h"

#define NO_ROW SIZE_MAX

/* A pivot that's this small beside the terms that it came from is nothing but rounding error. */
#define SMALLEST_PIVOT 1e-14

typedef struct {
  size_t column;
  double value;
} term;

typedef struct {
  double diagonal;
  double scale; /* The sum of 1 / |reactance| over the junction's lines. */
  double right; /* The right-hand side, which ends up as the junction's angle. */
  term *terms;  /* Those to the right of the diagonal, by column. */
  size_t size, room;
} row;

static lf_status reserve(row *target, size_t size) {
  if (size <= target->room) return LF_OK;
  size_t room = size + size / 2;
  term *terms = realloc(target->terms, room * sizeof *terms);
  if (!terms) return LF_NO_MEMORY;
  target->terms = terms;
  target->room = room;
  return LF_OK;
}

/* Subtracts `factor` times the `source` terms from a row, and counts the terms that this creates. A
 * term keeps its place even if its value cancels to 0, so the count doesn't depend on the values. */
static lf_status subtract(row *target, double factor, const term *source, size_t source_size,
                          uint64_t *created) {
  size_t missing = 0, at = 0;
  for (size_t i = 0; i < source_size; i++) {
    while (at < target->size && target->terms[at].column < source[i].column) at++;
    if (at < target->size && target->terms[at].column == source[i].column) {
      target->terms[at++].value -= factor * source[i].value;
    } else {
      missing++;
    }
  }

  if (reserve(target, target->size + missing) != LF_OK) return LF_NO_MEMORY;

  /* Merge the missing terms in from the back, so that no term moves twice. */
  term *terms = target->terms;
  size_t unmoved = target->size, end = target->size + missing;
  for (size_t i = source_size; end > unmoved; i--) {
    term next = source[i - 1];
    while (unmoved > 0 && terms[unmoved - 1].column > next.column) terms[--end] = terms[--unmoved];
    if (unmoved == 0 || terms[unmoved - 1].column != next.column) {
      terms[--end] = (term){next.column, -factor * next.value};
    }
  }

  target->size += missing;
  *created += missing;
  return LF_OK;
}

/* Finds each junction's row, which for a reference is NO_ROW. */
static lf_status number_rows(const lf_network *network, const size_t *order, size_t order_size,
                             size_t *row_of) {
  for (size_t junction = 0; junction < network->junction_count; junction++) row_of[junction] = NO_ROW;
  for (size_t i = 0; i < order_size; i++) {
    if (order[i] >= network->junction_count || row_of[order[i]] != NO_ROW) return LF_BAD_ORDER;
    row_of[order[i]] = i;
  }

  for (size_t junction = 0; junction < network->junction_count; junction++) {
    if (network->is_reference[junction] != (row_of[junction] == NO_ROW)) return LF_BAD_ORDER;
  }

  return LF_OK;
}

static lf_status add_lines(const lf_network *network, const size_t *row_of, row *rows) {
  uint64_t original_terms = 0;
  for (size_t i = 0; i < network->line_count; i++) {
    lf_line line = network->lines[i];
    double susceptance = 1 / line.reactance;
    size_t ends[2] = {row_of[line.from], row_of[line.to]};
    for (int end = 0; end < 2; end++) {
      if (ends[end] == NO_ROW) continue;
      rows[ends[end]].diagonal += susceptance;
      rows[ends[end]].scale += fabs(susceptance);
    }

    if (ends[0] == NO_ROW || ends[1] == NO_ROW) continue;
    int later = ends[0] < ends[1];
    term link = {ends[later], susceptance};
    if (subtract(&rows[ends[!later]], 1, &link, 1, &original_terms) != LF_OK) return LF_NO_MEMORY;
  }

  return LF_OK;
}

static lf_status eliminate(row *rows, const size_t *order, size_t size, lf_report *report) {
  for (size_t k = 0; k < size; k++) {
    const row *pivot = &rows[k];
    if (!isfinite(pivot->diagonal) || !isfinite(pivot->scale)) return LF_OVERFLOW;
    if (fabs(pivot->diagonal) <= SMALLEST_PIVOT * pivot->scale) {
      report->pivot_junction = order[k];
      return LF_ZERO_PIVOT;
    }

    for (size_t i = 0; i < pivot->size; i++) {
      row *target = &rows[pivot->terms[i].column];
      double factor = pivot->terms[i].value / pivot->diagonal;
      size_t rest = pivot->size - i - 1;
      target->diagonal -= factor * pivot->terms[i].value;
      target->right -= factor * pivot->right;
      if (subtract(target, factor, pivot->terms + i + 1, rest, &report->extra_terms) != LF_OK) {
        return LF_NO_MEMORY;
      }

      report->operations += 3 + rest;
    }
  }

  return LF_OK;
}

static void substitute_back(row *rows, size_t size, lf_report *report) {
  for (size_t k = size; k-- > 0;) {
    row *current = &rows[k];
    for (size_t i = 0; i < current->size; i++) {
      current->right -= current->terms[i].value * rows[current->terms[i].column].right;
    }

    current->right /= current->diagonal;
    report->operations += current->size + 1;
  }
}

static double angle(const row *rows, size_t index) { return index == NO_ROW ? 0 : rows[index].right; }

static lf_status find_flows(const lf_network *network, const size_t *row_of, const row *rows,
                            double *flows) {
  for (size_t i = 0; i < network->line_count; i++) {
    lf_line line = network->lines[i];
    flows[i] = (angle(rows, row_of[line.from]) - angle(rows, row_of[line.to])) / line.reactance;
    if (!isfinite(flows[i])) return LF_OVERFLOW;
  }

  return LF_OK;
}

lf_status lf_solve(const lf_network *network, const double *powers, const size_t *order,
                   size_t order_size, double *flows, lf_report *report) {
  *report = (lf_report){0};
  size_t *row_of = calloc(network->junction_count + 1, sizeof *row_of); /* 0 might give NULL. */
  row *rows = calloc(order_size + 1, sizeof *rows);

  lf_status status = row_of && rows ? number_rows(network, order, order_size, row_of) : LF_NO_MEMORY;
  if (status == LF_OK) {
    for (size_t k = 0; k < order_size; k++) rows[k].right = powers[order[k]];
    status = add_lines(network, row_of, rows);
  }

  if (status == LF_OK) status = eliminate(rows, order, order_size, report);
  if (status == LF_OK) {
    substitute_back(rows, order_size, report);
    status = find_flows(network, row_of, rows, flows);
  }

  for (size_t k = 0; rows && k < order_size; k++) free(rows[k].terms);
  free(rows);
  free(row_of);
  return status;
}
