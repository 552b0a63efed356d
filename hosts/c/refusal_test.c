// Checks that a bad batch from C is refused untouched, and doesn't abort the process.
#include "meter.h"
#include <assert.h>

static const meter_Meter good_meter = {.digits = 5, .max_usage = 9};
static const meter_Slot good_slot = {.day = meter_Day_holiday, .half_hour = 47};

static const int ACCEPTED = -1;

// Repairs two rows of three columns, with the given last meter and last slot. Returns the kind of
// problem, or ACCEPTED.
static int outcome(meter_Meter last_meter, meter_Slot last_slot, size_t cell_count) {
  meter_Meter meters[] = {good_meter, last_meter};
  meter_Slot slots[] = {good_slot, good_slot, last_slot};
  int64_t cells[] = {10, 11, 12, 13, 14, 15, 16};
  meter_ReportOrProblem result = meter_repair((meter_MeterSlice){meters, 2},
                                              (meter_SlotSlice){slots, 3},
                                              (meter_MutableIntSlice){cells, cell_count});
  if (result.kind == meter_ReportOrProblem_ok) {
    meter_drop_Report(&result.ok);
    return ACCEPTED;
  }

  for (int at = 0; at < 7; at++) assert(cells[at] == 10 + at);
  if (result.failed.kind == meter_Problem_bad_meter) assert(result.failed.bad_meter == 1);
  if (result.failed.kind == meter_Problem_bad_slot) assert(result.failed.bad_slot == 2);
  return result.failed.kind;
}

static int meter_outcome(int64_t digits, int64_t max_usage) {
  return outcome((meter_Meter){.digits = digits, .max_usage = max_usage}, good_slot, 6);
}

static int slot_outcome(meter_Day day, int64_t half_hour) {
  return outcome(good_meter, (meter_Slot){.day = day, .half_hour = half_hour}, 6);
}

static void test_bad_exchange(void) {
  meter_Slot slots[] = {good_slot, good_slot};
  meter_Exchange record = {.row = 0, .column = 1, .new_meter = good_meter};
  meter_Exchange twice[] = {record, record};
  int64_t cells[] = {10, 13};
  meter_ReportOrProblem result = meter_repair_with_exchanges(
    (meter_MeterSlice){&good_meter, 1}, (meter_SlotSlice){slots, 2},
    (meter_ExchangeSlice){twice, 2}, (meter_MutableIntSlice){cells, 2});
  assert(result.kind == meter_ReportOrProblem_failed && cells[0] == 10 && cells[1] == 13);
  assert(result.failed.kind == meter_Problem_bad_exchange && result.failed.bad_exchange == 1);
}

static void test_wrong_number_of_marks(size_t mark_count) {
  meter_Meter meters[] = {good_meter, good_meter};
  meter_Slot slots[] = {good_slot, good_slot, good_slot, good_slot, good_slot, good_slot};
  uint8_t marks[13] = {0};
  int64_t cells[12];
  for (int at = 0; at < 12; at++) cells[at] = 10 + at;
  meter_ReportOrProblem result = meter_repair_with_power_cuts(
    (meter_MeterSlice){meters, 2}, (meter_SlotSlice){slots, 6}, (meter_ExchangeSlice){NULL, 0},
    (meter_Bytes){marks, mark_count}, (meter_MutableIntSlice){cells, 12});
  assert(result.kind == meter_ReportOrProblem_failed);
  assert(result.failed.kind == meter_Problem_wrong_size);
  for (int at = 0; at < 12; at++) assert(cells[at] == 10 + at);
}

// The report is the only memory that grows with the number of rows.
static void test_no_room_for_report(void) {
  enum { ROWS = 10000, COLUMNS = 49 };
  static meter_Meter meters[ROWS];
  static meter_Slot slots[COLUMNS];
  static int64_t cells[ROWS * COLUMNS];
  for (int row = 0; row < ROWS; row++) meters[row] = good_meter;
  for (int column = 0; column < COLUMNS; column++) slots[column] = good_slot;
  for (int at = 0; at < ROWS * COLUMNS; at++) cells[at] = 7;

  meter_Heap heap = {.limit = ROWS * COLUMNS * 3 / 2};
  meter_MeterSlice all_meters = {meters, ROWS};
  meter_SlotSlice all_slots = {slots, COLUMNS};
  meter_MutableIntSlice all_cells = {cells, ROWS * COLUMNS};
  meter_TryStatus status = meter_TRY(&heap, meter_repair(all_meters, all_slots, all_cells));
  assert(status == meter_OUT_OF_MEMORY);
  for (int at = 0; at < ROWS * COLUMNS; at++) assert(cells[at] == 7);
}

// The README's way to carry on after an abort, where the report has to be freed on its own heap.
static void test_batches_on_one_heap(void) {
  meter_Heap heap = {0};
  meter_MeterSlice meters = {&good_meter, 1};
  meter_SlotSlice slots = {(meter_Slot[]){good_slot, good_slot}, 2};
  static meter_ReportOrProblem result;
  for (volatile int batch = 0; batch < 3; batch++) {
    meter_MutableIntSlice cells = {(int64_t[]){10, 13}, 2};
    meter_TryStatus status = meter_TRY(&heap, result = meter_repair(meters, slots, cells));
    assert(status == meter_RETURNED && result.kind == meter_ReportOrProblem_ok && cells.data[0] == 3);
    status = meter_TRY(&heap, meter_drop_Report(&result.ok));
    assert(status == meter_RETURNED);
  }
}

int main(void) {
  test_bad_exchange();
  test_wrong_number_of_marks(0);
  test_wrong_number_of_marks(11);
  test_wrong_number_of_marks(13);
  test_no_room_for_report();
  test_batches_on_one_heap();

  for (size_t size = 0; size <= 7; size++) {
    assert(outcome(good_meter, good_slot, size) == (size == 6 ? ACCEPTED : meter_Problem_wrong_size));
  }

  assert(meter_outcome(1, 1) == ACCEPTED && meter_outcome(18, INT64_MAX) == ACCEPTED);
  assert(meter_outcome(0, 9) == meter_Problem_bad_meter);
  assert(meter_outcome(19, 9) == meter_Problem_bad_meter);
  assert(meter_outcome(5, 0) == meter_Problem_bad_meter);

  assert(slot_outcome(meter_Day_weekday, -1) == meter_Problem_bad_slot);
  assert(slot_outcome(meter_Day_weekday, 48) == meter_Problem_bad_slot);
  for (int day = 0; day <= UINT8_MAX; day++) {
    assert(slot_outcome(day, 0) == (day < 4 ? ACCEPTED : meter_Problem_bad_slot));
  }
}
