// Makes up households whose true usage is known, damages their readings, and checks what the library
// recovers. Its arguments are the number of meters, and of days, which is at least 28.
#include "household.h"
#include <assert.h>
#include <stdio.h>
#include <stdlib.h>
#include <time.h>

enum { DIGITS = 8, DIAL = 100000000, MAX_USAGE = 12000 };

typedef enum { HEALTHY, ROLLS_OVER, SILENT, SPIKES, NOISE, ZEROS, STUCK, REPLACED, FAULTS } Fault;

// Writes a row's readings and its true usage, in watt-hours. The same row always gets the same ones.
static void simulate(size_t row, meter_SlotSlice slots, int64_t *readings, int64_t *truth) {
  uint64_t state = row;
  Fault fault = row % FAULTS;
  size_t start = DAY + random_below(&state, slots.size - 5 * DAY);
  size_t end = start + DAY + random_below(&state, 2 * DAY);
  int64_t total = fault == ROLLS_OVER ? DIAL - 1 - random_below(&state, 100000)
                                      : DIAL / 4 + random_below(&state, DIAL / 4);

  for (size_t column = 0; column < slots.size; column++) {
    if (fault == REPLACED && column == start) total = random_below(&state, 1000);
    readings[column] = total;
    if (start <= column && column < end) {
      if (fault == SILENT) readings[column] = meter_no_reading;
      if (fault == SPIKES && column % 5 == 0) readings[column] ^= 1 << 20;
      if (fault == NOISE) readings[column] = random_below(&state, DIAL);
      if (fault == ZEROS) readings[column] = 0;
      if (fault == STUCK) readings[column] = readings[start];
    }

    truth[column] = random_usage(&state, slots.data[column]);
    total = (total + truth[column]) % DIAL;
  }
}

typedef struct { int64_t error, energy; } Accuracy;

static void check_row(Fault fault, size_t columns, const int64_t *usage, const int64_t *truth,
                      const meter_Verdict *verdicts, const meter_Flag *flags, Accuracy *estimates) {
  int64_t surplus = 0;
  int rollovers = 0, resets = 0, projections = 0;
  for (size_t column = 0; column < columns - 1; column++) {
    assert(0 <= usage[column] && usage[column] <= MAX_USAGE);
    if (fault == HEALTHY || fault == ROLLS_OVER) {
      assert(flags[column] == meter_Flag_measured && usage[column] == truth[column]);
    }

    rollovers += verdicts[column + 1] == meter_Verdict_rollover;
    resets += verdicts[column + 1] == meter_Verdict_reset;
    projections += flags[column] == meter_Flag_projected;
    if (flags[column] != meter_Flag_projected) surplus += usage[column] - truth[column];
    if (flags[column] != meter_Flag_measured) {
      estimates->error += llabs(usage[column] - truth[column]);
      estimates->energy += truth[column];
    }
  }

  assert(usage[columns - 1] == 0 && flags[columns - 1] == meter_Flag_closing);
  assert(rollovers == (fault == ROLLS_OVER));
  assert(resets == (fault == REPLACED) && projections == resets);
  assert(surplus == 0);
}

static void test_batch(size_t rows, size_t days) {
  size_t columns = days * DAY + 1;
  meter_Meter *meters = calloc(rows, sizeof *meters);
  meter_Slot *slots = calloc(columns, sizeof *slots);
  int64_t *cells = calloc(rows * columns, sizeof *cells);
  int64_t *truth = calloc(columns, sizeof *truth), *scratch = calloc(columns, sizeof *scratch);
  assert(meters && slots && cells && truth && scratch);

  for (size_t column = 0; column < columns; column++) slots[column] = slot_at(column);

  meter_SlotSlice calendar = {slots, columns};
  for (size_t row = 0; row < rows; row++) {
    meters[row] = (meter_Meter){.digits = DIGITS, .max_usage = MAX_USAGE};
    simulate(row, calendar, cells + row * columns, truth);
  }

  clock_t began = clock();
  meter_ReportOrProblem result = meter_repair((meter_MeterSlice){meters, rows}, calendar,
                                              (meter_MutableIntSlice){cells, rows * columns});
  double seconds = (double)(clock() - began) / CLOCKS_PER_SEC;
  assert(result.kind == meter_ReportOrProblem_ok);

  Accuracy estimates = {0};
  for (size_t row = 0; row < rows; row++) {
    size_t start = row * columns;
    simulate(row, calendar, scratch, truth);
    check_row(row % FAULTS, columns, cells + start, truth, result.ok.verdicts.data + start,
              result.ok.flags.data + start, &estimates);
  }

  printf("%zu readings in %.2f s, with estimates off by %.1f%%\n", rows * columns, seconds,
         100.0 * estimates.error / estimates.energy);

  // A household strays from its habit by 10% on average, so nothing could do better than that.
  assert(estimates.error * 100 < estimates.energy * 12);

  meter_drop_Report(&result.ok);
  free(meters), free(slots), free(cells), free(truth), free(scratch);
}

int main(int argc, char **argv) {
  assert(argc == 3);
  test_batch(strtoul(argv[1], NULL, 10), strtoul(argv[2], NULL, 10));
}
