// Cuts each household's supply for three days, and checks that nothing is charged for them. Its
// argument is the number of batches.
#include "household.h"
#include <assert.h>
#include <stdlib.h>

enum { ROWS = 100, COLUMNS = 31 * DAY + 1, CUT = 3 * DAY };
enum { DIGITS = 8, DIAL = 100000000, MAX_USAGE = 12000 };

typedef enum { BEGINS_BILL, INSIDE_BILL, ENDS_BILL, PLACES } Place;

// Writes a row's readings, its marks and its true usage, in watt-hours.
static void simulate(int seed, int64_t *readings, uint8_t *marks, int64_t *truth) {
  uint64_t state = seed;
  Place place = seed % PLACES;
  int start = DAY + random_below(&state, COLUMNS - CUT - 3 * DAY);
  if (place == BEGINS_BILL) start = 0;
  if (place == ENDS_BILL) start = COLUMNS - 1 - CUT;

  // The meter stays silent for up to a day after the supply is back.
  int last_silent = start + CUT + random_below(&state, DAY);
  int64_t total = random_below(&state, DIAL);
  for (int column = 0; column < COLUMNS; column++) {
    readings[column] = start <= column && column <= last_silent ? meter_no_reading : total;
    marks[column] = start <= column && column < start + CUT;
    truth[column] = marks[column] ? 0 : random_usage(&state, slot_at(column));
    total = (total + truth[column]) % DIAL;
  }
}

static void check_row(Place place, const int64_t *usage, const uint8_t *marks, const int64_t *truth) {
  int64_t surplus = 0;
  for (int column = 0; column < COLUMNS - 1; column++) {
    int64_t usual = marks[column] ? 0 : habit(slot_at(column));
    assert(llabs(usage[column] - usual) <= usual / 3);
    surplus += usage[column] - truth[column];
  }

  if (place == INSIDE_BILL) assert(surplus == 0);
}

static void test_batch(int first_seed) {
  static meter_Meter meters[ROWS];
  static meter_Slot slots[COLUMNS];
  static uint8_t marks[ROWS * COLUMNS];
  static int64_t cells[ROWS * COLUMNS], truth[ROWS * COLUMNS];
  for (int column = 0; column < COLUMNS; column++) slots[column] = slot_at(column);
  for (int row = 0, at = 0; row < ROWS; row++, at += COLUMNS) {
    meters[row] = (meter_Meter){.digits = DIGITS, .max_usage = MAX_USAGE};
    simulate(first_seed + row, cells + at, marks + at, truth + at);
  }

  meter_ReportOrProblem result = meter_repair_with_power_cuts(
    (meter_MeterSlice){meters, ROWS}, (meter_SlotSlice){slots, COLUMNS},
    (meter_ExchangeSlice){NULL, 0}, (meter_Bytes){marks, ROWS * COLUMNS},
    (meter_MutableIntSlice){cells, ROWS * COLUMNS});
  assert(result.kind == meter_ReportOrProblem_ok);

  for (int row = 0, at = 0; row < ROWS; row++, at += COLUMNS) {
    check_row((first_seed + row) % PLACES, cells + at, marks + at, truth + at);
  }

  meter_drop_Report(&result.ok);
}

int main(int argc, char **argv) {
  assert(argc == 2);
  for (int batch = 0; batch < atoi(argv[1]); batch++) test_batch(batch * ROWS);
}
