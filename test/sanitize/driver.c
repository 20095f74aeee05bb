/* Calls the C module through its glue, on random networks, for test/sanitize.sh. It also gives it
 * bad orders and extreme numbers, and makes each of its allocations fail in turn. */
#include <assert.h>
#include <math.h>
#include <string.h>
#include "legacy.c"

enum { NETWORKS = 20000, MAX_JUNCTIONS = 60, MAX_BLOCKS = 1024 };

static uint64_t seed = 1;

static size_t below(size_t limit) {
  seed = seed * 6364136223846793005u + 1442695040888963407u;
  return (seed >> 33) % limit;
}

/* The script renames the module's calloc and realloc to these. */
static size_t allocations, failing_allocation;
static bool must_fail(void) { return ++allocations == failing_allocation; }
void *test_calloc(size_t count, size_t size) { return must_fail() ? NULL : calloc(count, size); }
void *test_realloc(void *block, size_t size) { return must_fail() ? NULL : realloc(block, size); }

static void *blocks[MAX_BLOCKS];
static size_t block_count;

static void *stet_allocate(size_t size) {
  assert(block_count < MAX_BLOCKS);
  return blocks[block_count++] = calloc(size, 1);
}

static void free_blocks_after(size_t kept) {
  while (block_count > kept) free(blocks[--block_count]);
}

static void stet_push(IntList *list, int64_t item) {
  int64_t *data = stet_allocate((list->size + 1) * sizeof *data);
  if (list->size > 0) memcpy(data, list->data, list->size * sizeof *data);
  data[list->size] = item;
  *list = (IntList){data, list->size + 1};
}

/* The network that's being tried. */
static BoolList is_reference;
static LineList lines;
static F64Slice powers;
static IntList order;

static StetOutcome fail_with_OutOfMemory(OutOfMemory failure) { return OUT_OF_MEMORY; }
static StetOutcome fail_with_BadOrder(BadOrder failure) { return BAD_ORDER; }

static StetOutcome fail_with_Unsolved(Unsolved failure) {
  if (failure.kind == Unsolved_overflow) return OVERFLOWED;
  assert(!is_reference.data[failure.zero_pivot]);
  return ZERO_PIVOT;
}

static StetOutcome keep_order(IntList result) {
  order = result;
  return SUCCEEDED;
}

static StetOutcome check_solution(Solution result) {
  assert(result.flows.size == lines.size);
  for (size_t i = 0; i < lines.size; i++) assert(isfinite(result.flows.data[i]));
  return SUCCEEDED;
}

static double random_number(bool may_be_extreme) {
  static const double extremes[] = {1, 1e-320, 1e-300, 1e300, 1.7e308};
  double size = may_be_extreme && below(4) == 0 ? extremes[below(5)] : pow(10, below(601) / 100.0 - 5);
  return below(5) == 0 ? -size : size;
}

static void make_network(void) {
  size_t size = below(MAX_JUNCTIONS + 1), line_count = size < 2 ? 0 : below(5 * size);
  bool may_be_extreme = below(4) == 0;
  double *values = stet_allocate(size * sizeof *values);
  powers = (F64Slice){values, size};
  is_reference = (BoolList){stet_allocate(size * sizeof(bool)), size};
  for (size_t i = 0; i < size; i++) {
    is_reference.data[i] = below(8) == 0;
    values[i] = random_number(may_be_extreme);
  }

  lines = (LineList){stet_allocate(line_count * sizeof(Line)), line_count};
  for (size_t i = 0; i < line_count; i++) {
    size_t from = below(size), to = (from + 1 + below(size - 1)) % size;
    lines.data[i] = (Line){from, to, random_number(may_be_extreme)};
  }
}

static void shuffle_order(void) {
  for (size_t i = order.size; i > 1; i--) {
    size_t other = below(i);
    int64_t junction = order.data[other];
    order.data[other] = order.data[i - 1];
    order.data[i - 1] = junction;
  }
}

/* Leaves a junction out, or has a repeat, a reference or a junction that doesn't exist. */
static void spoil_order(void) {
  size_t junction = below(is_reference.size + 2);
  if (order.size == 0 || below(3) == 0) {
    stet_push(&order, junction);
  } else if (order.data[0] == (int64_t)junction || below(2) == 0) {
    order.size--;
  } else {
    order.data[0] = junction;
  }
}

static StetOutcome find_order(void) { return legacy_order_by_connections(is_reference, lines, keep_order); }
static StetOutcome solve(void) { return legacy_solve(is_reference, lines, powers, order, check_solution); }

static size_t outcomes[OUTCOME_COUNT];

static StetOutcome run(StetOutcome call(void), bool fail_each_allocation) {
  allocations = 0;
  StetOutcome outcome = call();
  assert(outcome != OUT_OF_MEMORY);
  outcomes[outcome]++;

  size_t total = fail_each_allocation ? allocations : 0, kept = block_count;
  for (failing_allocation = 1; failing_allocation <= total; failing_allocation++) {
    allocations = 0;
    assert(call() == OUT_OF_MEMORY);
    outcomes[OUT_OF_MEMORY]++;
    free_blocks_after(kept);
  }

  failing_allocation = 0;
  return outcome;
}

int main(void) {
  for (int i = 0; i < NETWORKS; i++) {
    bool fail_each_allocation = i % 100 == 0;
    make_network();
    assert(run(find_order, fail_each_allocation) == SUCCEEDED);
    assert(run(solve, fail_each_allocation) != BAD_ORDER);
    shuffle_order();
    assert(run(solve, fail_each_allocation) != BAD_ORDER);
    spoil_order();
    assert(run(solve, fail_each_allocation) == BAD_ORDER);
    free_blocks_after(0);
  }

  /* The run shows little unless it reached every way for a call to end. */
  for (int outcome = 0; outcome < OUTCOME_COUNT; outcome++) assert(outcomes[outcome] >= 1000);
  return 0;
}
