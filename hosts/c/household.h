// The calendar and the habits of the households that the tests make up.
#include "meter.h"

enum { DAY = meter_half_hours_per_day };

static int64_t random_below(uint64_t *state, int64_t limit) {
  *state = *state * 6364136223846793005u + 1442695040888963407u;
  return (int64_t)(*state >> 33) % limit;
}

// The first column is midnight on a Monday.
static meter_Slot slot_at(size_t column) {
  size_t day = column / DAY % 7;
  return (meter_Slot){
    .day = day < 5 ? meter_Day_weekday : day == 5 ? meter_Day_saturday : meter_Day_sunday,
    .half_hour = column % DAY,
  };
}

static int64_t habit(meter_Slot slot) {
  if (slot.half_hour < 14) return 100;
  if (slot.half_hour >= 34) return 1200;
  return slot.day == meter_Day_weekday ? 200 : 900;
}

// Returns a half hour's usage in watt-hours, which is within 20% of the habit.
static int64_t random_usage(uint64_t *state, meter_Slot slot) {
  return habit(slot) * (80 + random_below(state, 41)) / 100;
}
