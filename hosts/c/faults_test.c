// Tries each kind of register with each event and each fault, both apart and at the same time. Its
// argument is the number of batches, each of which has one row for every combination.
#include "household.h"
#include <assert.h>
#include <stdio.h>
#include <stdlib.h>
#include <string.h>

enum { COLUMNS = 31 * DAY + 1 };

// A caller may have stored verdicts, or been compiled against an older header.
_Static_assert(meter_Verdict_normal == 0 && meter_Verdict_rollover == 1 && meter_Verdict_reset == 2
                 && meter_Verdict_missing == 3 && meter_Verdict_rejected == 4
                 && meter_Verdict_stopped == 5 && meter_Verdict_superseded == 6,
               "a verdict's number has changed");

// A register, and the watt-hours of the usual household that make one of its units.
typedef struct { meter_Meter meter; int64_t dial, unit; } Kind;

static const Kind kinds[] = {
  {{.digits = 8, .max_usage = 12000}, 100000000, 1},
  {{.digits = 5, .max_usage = 12}, 100000, 1000},  // About half of its readings repeat.
  {{.digits = 5, .max_usage = 12}, 100000, 5000},  // A small flat, where nearly nine in ten do.
};

// An event happens to the register, and a fault to what it sends.
typedef enum { STEADY, ROLLS_OVER, REPLACED, EVENTS } Event;
typedef enum { HEALTHY, SILENT, PATCHY, SPIKES, ZEROS, STUCK, CROSSED, NOISE, FAULTS } Fault;

enum { KINDS = sizeof kinds / sizeof *kinds, ROWS = KINDS * EVENTS * FAULTS * 2 };

typedef struct {
  int seed;
  Kind kind;
  Event event;
  Fault fault;
  bool overlaps;           // Whether the event comes during the fault.
  int start, end;          // The fault's first column, and the one after its last.
  int event_at;            // The half hour in which the event happens.
  int64_t truth[COLUMNS];  // What was really used, in the register's units.
  int64_t readings[COLUMNS];
} Case;

#define CHECK(c, condition) ((condition) ? (void)0 : fail(c, #condition))

static void fail(const Case *c, const char *condition) {
  fprintf(stderr, "seed %d, with event %d, fault %d and overlap %d: expected %s\n", c->seed,
          c->event, c->fault, c->overlaps, condition);
  exit(1);
}

static int64_t sum(const int64_t *amounts, int from, int to) {
  int64_t total = 0;
  for (int column = from; column < to; column++) total += amounts[column];
  return total;
}

static void simulate(int seed, Case *c) {
  uint64_t state = seed;
  c->seed = seed;
  c->kind = kinds[seed % KINDS];
  c->event = seed / KINDS % EVENTS;
  c->fault = seed / KINDS / EVENTS % FAULTS;
  c->overlaps = seed / KINDS / EVENTS / FAULTS % 2;
  c->start = 2 * DAY + random_below(&state, COLUMNS - 7 * DAY);
  c->end = c->start + DAY + random_below(&state, 2 * DAY);
  c->event_at = c->overlaps              ? c->start + random_below(&state, c->end - c->start - 1)
                : random_below(&state, 2) ? c->start - DAY
                                          : c->end + DAY;

  int64_t dial = c->kind.dial, carry = 0;
  for (int column = 0; column < COLUMNS; column++) {
    carry += random_usage(&state, slot_at(column));
    c->truth[column] = carry / c->kind.unit;
    carry %= c->kind.unit;
  }

  int64_t total = dial / 4 + random_below(&state, dial / 4);
  if (c->event == ROLLS_OVER) {
    if (c->truth[c->event_at] == 0) c->truth[c->event_at] = 1;
    total = dial - 1 - sum(c->truth, 0, c->event_at) - random_below(&state, c->truth[c->event_at]);
  }

  int64_t *readings = c->readings;
  for (int column = 0; column < COLUMNS; column++) {
    readings[column] = total;
    total = (total + c->truth[column]) % dial;
    if (c->event == REPLACED && column == c->event_at) total = random_below(&state, 3);
  }

  int64_t neighbor = dial / 10 * 7;  // The meter that a crossed channel reads.
  for (int column = c->start; column < c->end; column++) {
    if (c->fault == SILENT) readings[column] = meter_no_reading;
    if (c->fault == PATCHY && random_below(&state, 2)) readings[column] = meter_no_reading;
    if (c->fault == SPIKES && column % 5 == 0) readings[column] = (readings[column] + dial / 9) % dial;
    if (c->fault == NOISE) readings[column] = random_below(&state, dial);
    if (c->fault == ZEROS) readings[column] = 0;
    if (c->fault == STUCK) readings[column] = readings[c->start];
    if (c->fault == CROSSED) readings[column] = neighbor;
    neighbor += 2 * c->truth[column];
  }
}

// Returns the first column of the register's standstill at this one.
static int still_since(const Case *c, int column) {
  while (c->truth[column - 1] == 0) column--;
  return column;
}

// Repeats that lead up to a fault may be taken for part of it. So may one more reading, if the
// first value of noise is a rise that's a little too steep.
static int first_in_doubt(const Case *c) {
  return still_since(c, c->start - (c->fault == NOISE ? 2 : 1));
}

// Returns how far the dial turns between the readings in two columns.
static int64_t distance(const Case *c, int from, int to) {
  return (c->readings[to] - c->readings[from] + c->kind.dial) % c->kind.dial;
}

static bool is_in_reach(const Case *c, int from, int to) {
  return distance(c, from, to) <= (to - from) * c->kind.meter.max_usage;
}

static bool has_impossible_step(const Case *c) {
  for (int from = 0, to = 1; to < COLUMNS; to++) {
    if (c->readings[to] == meter_no_reading) continue;
    if (!is_in_reach(c, from, to)) return true;
    from = to;
  }

  return false;
}

enum { EDGE = 3 };

// Says whether noise at an edge of the fault happens to be what the meter could really have sent.
static bool has_plausible_edge(const Case *c) {
  int before = first_in_doubt(c);
  for (int step = 0; step < EDGE; step++) {
    if (is_in_reach(c, before, c->start + step)) return true;
    if (is_in_reach(c, c->end - 1 - step, c->end)) return true;
  }

  // A value on the way isn't rejected to make time for a rollover.
  int64_t way = distance(c, before, c->end);
  return c->event == ROLLS_OVER
         && (distance(c, before, c->start) <= way || distance(c, before, c->end - 1) <= way);
}

typedef struct {
  int rollovers, resets, projections;
  int64_t surplus;            // How far what's measured or spread is above the truth.
  int64_t projected_surplus;  // The same for what's projected.
  int64_t projected_truth;
} Outcome;

// Checks each half hour of a row, and adds them up.
static Outcome check_cells(const Case *c, const int64_t *usage, const meter_Verdict *verdicts,
                           const meter_Flag *flags) {
  int doubt_begins = first_in_doubt(c), stops = still_since(c, c->event_at);
  bool rejects_nines = has_impossible_step(c);
  int64_t nines = c->kind.dial - 1;
  Outcome outcome = {0};
  for (int column = 0; column < COLUMNS - 1; column++) {
    CHECK(c, 0 <= usage[column] && usage[column] <= c->kind.meter.max_usage);
    bool is_in_doubt = c->fault != HEALTHY && doubt_begins <= column && column < c->end;
    bool awaits_reset = c->event == REPLACED && stops <= column && column <= c->event_at;
    bool is_beside_nines = c->readings[column] == nines || c->readings[column + 1] == nines;
    if (!is_in_doubt && rejects_nines && is_beside_nines) {
      CHECK(c, flags[column] == meter_Flag_spread);
    } else if (!is_in_doubt && awaits_reset) {
      CHECK(c, flags[column] == meter_Flag_projected);
      CHECK(c, verdicts[column] == (column == stops ? meter_Verdict_normal : meter_Verdict_stopped));
    } else if (!is_in_doubt) {
      CHECK(c, flags[column] == meter_Flag_measured && usage[column] == c->truth[column]);
    }
    if (c->readings[column] == nines) {
      CHECK(c, (verdicts[column] == meter_Verdict_rejected) == rejects_nines);
    }
    if (c->fault == HEALTHY || c->fault == SILENT || c->fault == PATCHY) {
      CHECK(c, verdicts[column] != meter_Verdict_rejected);
    }

    outcome.rollovers += verdicts[column + 1] == meter_Verdict_rollover;
    outcome.resets += verdicts[column + 1] == meter_Verdict_reset;
    if (flags[column] == meter_Flag_projected) {
      outcome.projections++;
      outcome.projected_surplus += usage[column] - c->truth[column];
      outcome.projected_truth += c->truth[column];
    } else {
      outcome.surplus += usage[column] - c->truth[column];
    }
  }

  return outcome;
}

static void check_bill(const Case *c, Outcome outcome) {
  // The truth may be 20% below the habit and the learned mean 20% above it, and both are rounded.
  // A leap after a standstill may also be learned, as one of at least four days of its kind.
  bool counts_from_zero = c->fault == ZEROS && c->readings[c->end] <= c->kind.meter.max_usage;
  bool stands_still = counts_from_zero || c->fault == STUCK;
  int64_t skew = stands_still ? c->kind.meter.max_usage / 4 : 0;
  CHECK(c, llabs(outcome.projected_surplus) <= outcome.projected_truth / 2 + 2 + skew);

  // A standstill can make a rollover look like a reset (NOTES.md). A stuck register's whole outage
  // is then projected, as it is before a replacement.
  bool hides_event = c->overlaps && c->event != STEADY;
  if (hides_event && c->fault == STUCK && outcome.resets == 1) {
    CHECK(c, outcome.surplus == 0 && outcome.rollovers == 0);
    CHECK(c, outcome.projections == c->end - still_since(c, c->start));
    return;
  }

  // Zeros pass for a new meter if the next reading is a possible step from 0, and hide what was used.
  int lead_in = c->start - still_since(c, c->start - 1);
  if (hides_event && counts_from_zero && outcome.resets == 1) {
    CHECK(c, outcome.surplus == c->readings[c->end] - sum(c->truth, c->start, c->end));
    CHECK(c, outcome.rollovers == 0 && outcome.projections == lead_in);
    return;
  }

  // If the old count never comes back, nothing tells another meter's readings from a replacement's.
  if (hides_event && c->fault == CROSSED && c->event == REPLACED) {
    CHECK(c, outcome.rollovers == 0 && outcome.resets == 2);
    CHECK(c, outcome.projections == lead_in + c->end - still_since(c, c->end - 1));
    CHECK(c, outcome.surplus == sum(c->truth, c->start, c->end - 1));
    return;
  }

  // Noise that passes for a reading can change the event, but the burst is never billed at full load.
  if (hides_event && c->fault == NOISE && has_plausible_edge(c)) {
    int half_hours = c->start - first_in_doubt(c) + 2 * EDGE;
    CHECK(c, outcome.surplus <= half_hours * c->kind.meter.max_usage);
    return;
  }

  CHECK(c, outcome.rollovers == (c->event == ROLLS_OVER));
  CHECK(c, outcome.resets == (c->event == REPLACED));
  CHECK(c, (outcome.projections > 0) == (c->event == REPLACED));
  CHECK(c, outcome.surplus == 0);
}

static void test_batch(int first_seed) {
  static Case cases[ROWS];
  static meter_Meter meters[ROWS];
  static meter_Slot slots[COLUMNS];
  static int64_t cells[ROWS * COLUMNS];
  for (int column = 0; column < COLUMNS; column++) slots[column] = slot_at(column);
  for (int row = 0; row < ROWS; row++) {
    simulate(first_seed + row, &cases[row]);
    memcpy(cells + row * COLUMNS, cases[row].readings, sizeof cases[row].readings);
    meters[row] = cases[row].kind.meter;
  }

  meter_ReportOrProblem result = meter_repair((meter_MeterSlice){meters, ROWS},
                                              (meter_SlotSlice){slots, COLUMNS},
                                              (meter_MutableIntSlice){cells, ROWS * COLUMNS});
  assert(result.kind == meter_ReportOrProblem_ok);

  for (int row = 0; row < ROWS; row++) {
    int start = row * COLUMNS;
    check_bill(&cases[row], check_cells(&cases[row], cells + start, result.ok.verdicts.data + start,
                                        result.ok.flags.data + start));
  }

  meter_drop_Report(&result.ok);
}

int main(int argc, char **argv) {
  assert(argc == 2);
  for (int batch = 0; batch < atoi(argv[1]); batch++) test_batch(batch * ROWS);
}
