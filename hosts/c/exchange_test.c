// Exchanges a household's meter during an outage, and checks that the fitter's record gets the month
// billed exactly. Its argument is the number of batches.
#include "household.h"
#include <assert.h>
#include <stdio.h>
#include <stdlib.h>

enum { ROWS = 100, COLUMNS = 31 * DAY + 1, WATT_HOURS = 1000, MAX_USAGE = 12 };
enum { OLD_DIGITS = 4, OLD_DIAL = 10000, NEW_DIGITS = 5, NEW_DIAL = 100000 };

typedef enum { SILENT, NINES, ZEROS, STUCK, CROSSED, FAULTS } Fault;

// Writes a row's readings in kWh and what it used in all, and returns the record of its exchange.
static meter_Exchange simulate(int seed, int64_t *readings, int64_t *used) {
  uint64_t state = seed;
  Fault fault = seed % FAULTS;

  // Another meter's readings have to be far enough off for the jump to be impossible.
  int length = fault == CROSSED ? 4 * DAY : 14 * DAY;
  int start = DAY + random_below(&state, COLUMNS - length - 2 * DAY), end = start + length;
  meter_Exchange record = {
    .row = seed % ROWS,
    .column = start + random_below(&state, length),
    .first_reading = random_below(&state, 3),
    .new_meter = {.digits = NEW_DIGITS, .max_usage = MAX_USAGE},
  };

  // Zeros or a stuck register can make a rollover look like a reset (NOTES.md), so those start lower.
  bool may_roll_over = fault != ZEROS && fault != STUCK;
  int64_t total = random_below(&state, may_roll_over ? OLD_DIAL : OLD_DIAL - 1500);
  int64_t dial = OLD_DIAL, stale = 0, carry = 0;
  *used = 0;
  for (int column = 0; column < COLUMNS; column++) {
    if (column == record.column) {
      record.final_reading = total;
      total = record.first_reading;
      dial = NEW_DIAL;
    }

    if (column == start || column == record.column) stale = total;
    readings[column] = total;
    if (start <= column && column < end) {
      if (fault == SILENT) readings[column] = meter_no_reading;
      if (fault == NINES) readings[column] = dial - 1;
      if (fault == ZEROS) readings[column] = 0;
      if (fault == STUCK) readings[column] = stale;
      if (fault == CROSSED) readings[column] = (total + dial / 2) % dial;
    }

    if (column == COLUMNS - 1) break;
    carry += random_usage(&state, slot_at(column));
    *used += carry / WATT_HOURS;
    total = (total + carry / WATT_HOURS) % dial;
    carry %= WATT_HOURS;
  }

  return record;
}

static void test_batch(int first_seed) {
  static meter_Meter meters[ROWS];
  static meter_Slot slots[COLUMNS];
  static meter_Exchange exchanges[ROWS];
  static int64_t cells[ROWS * COLUMNS], used[ROWS];
  for (int column = 0; column < COLUMNS; column++) slots[column] = slot_at(column);
  for (int row = 0; row < ROWS; row++) {
    meters[row] = (meter_Meter){.digits = OLD_DIGITS, .max_usage = MAX_USAGE};
    exchanges[row] = simulate(first_seed + row, cells + row * COLUMNS, &used[row]);
  }

  meter_ReportOrProblem result = meter_repair_with_exchanges(
    (meter_MeterSlice){meters, ROWS}, (meter_SlotSlice){slots, COLUMNS},
    (meter_ExchangeSlice){exchanges, ROWS}, (meter_MutableIntSlice){cells, ROWS * COLUMNS});
  assert(result.kind == meter_ReportOrProblem_ok && result.ok.exchanges.size == ROWS);

  for (int row = 0; row < ROWS; row++) {
    int64_t billed = 0;
    for (int column = 0; column < COLUMNS; column++) billed += cells[row * COLUMNS + column];
    if (billed != used[row]) {
      fprintf(stderr, "seed %d used %lld, and was billed %lld\n", first_seed + row,
              (long long)used[row], (long long)billed);
      exit(1);
    }

    meter_ExchangeVerdicts recorded = result.ok.exchanges.data[row];
    assert(recorded.final_reading == meter_Verdict_normal
           || recorded.final_reading == meter_Verdict_rollover);
    assert(recorded.first_reading == meter_Verdict_normal);
  }

  meter_drop_Report(&result.ok);
}

int main(int argc, char **argv) {
  assert(argc == 2);
  for (int batch = 0; batch < atoi(argv[1]); batch++) test_batch(batch * ROWS);
}
