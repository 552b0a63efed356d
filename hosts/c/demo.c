// Repairs a morning's readings from seven households, and prints their usage.
#include "meter.h"
#include <inttypes.h>
#include <stdio.h>

enum { ROWS = 7, COLUMNS = 7, NONE = meter_no_reading };

static const char suffixes[] = {
  [meter_Flag_measured] = ' ',
  [meter_Flag_spread] = 's',
  [meter_Flag_projected] = 'p',
  [meter_Flag_unknown] = '?',
};

int main(void) {
  const char *names[ROWS] = {
    "rollover", "replaced", "spike", "gap", "stuck", "exchange", "power cut",
  };
  int64_t cells[ROWS * COLUMNS] = {
    9950, 9970, 9990,   15,   40,   60,   80,
    5000, 5020, 5040,    3,   33,   63,   93,
     100,  110, 7777,  140,  150,  160,  170,
     100,  110, NONE, NONE,  210,  220, NONE,
     100,  140,  140,  140,  260,  300,  340,
    4870, 4910, 4950, 4975,   45,   85,  125,
     100,  120, NONE, NONE, NONE,  160,  180,
  };

  // At 08:30, a fitter took out the sixth row's meter at 4980, and put in one that showed 5.
  meter_Exchange exchange = {
    .row = 5,
    .column = 3,
    .final_reading = 4980,
    .first_reading = 5,
    .new_meter = {.digits = 5, .max_usage = 100},
  };

  // The last row's supply was off from 08:00 to 09:00.
  uint8_t marks[ROWS * COLUMNS] = {[6 * COLUMNS + 2] = 1, [6 * COLUMNS + 3] = 1};

  meter_Meter meters[ROWS];
  for (int row = 0; row < ROWS; row++) meters[row] = (meter_Meter){.digits = 4, .max_usage = 100};

  meter_Slot slots[COLUMNS];  // From 07:00 to 10:00.
  for (int column = 0; column < COLUMNS; column++) {
    slots[column] = (meter_Slot){.day = meter_Day_weekday, .half_hour = 14 + column};
  }

  meter_ReportOrProblem result = meter_repair_with_power_cuts(
    (meter_MeterSlice){meters, ROWS}, (meter_SlotSlice){slots, COLUMNS},
    (meter_ExchangeSlice){&exchange, 1}, (meter_Bytes){marks, ROWS * COLUMNS},
    (meter_MutableIntSlice){cells, ROWS * COLUMNS});
  if (result.kind == meter_ReportOrProblem_failed) {
    fprintf(stderr, "the batch was refused, with problem %d\n", result.failed.kind);
    return 1;
  }

  for (int row = 0; row < ROWS; row++) {
    int64_t total = 0;
    printf("%-9s", names[row]);
    for (int column = 0; column < COLUMNS - 1; column++) {
      int at = row * COLUMNS + column;
      printf(" %3" PRId64 "%c", cells[at], suffixes[result.ok.flags.data[at]]);
      total += cells[at];
    }
    printf("  total %" PRId64 "\n", total);
  }

  meter_drop_Report(&result.ok);
}
