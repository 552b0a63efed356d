// Says when each half hour is. The caller supplies this, since it knows the time zone, the clock
// changes and the holidays.

export const half_hours_per_day = 48

pub type Day = weekday | saturday | sunday | holiday

// A half hour in local time. half_hour is 0 for the one that starts at midnight, and at most 47.
pub data Slot { day: Day, half_hour: Int }

pub fn Slot.is_valid(self) -> Bool { 0 <= @half_hour < half_hours_per_day }

pub fn Day.is_off(self) -> Bool {
  match self {
    :weekday => false
    :saturday | :sunday | :holiday => true
  }
}
