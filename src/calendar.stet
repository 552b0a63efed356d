// Says when each half hour is. The caller supplies this, since it knows the time zone, the clock
// changes and the holidays.

export const half_hours_per_day = 48

pub type Day = weekday | saturday | sunday | holiday

// The highest day that a slot may have.
export const last_day = Day.holiday  // Exporting this also gives C the names of the days.

pub type HalfHour = Int where 0 <= it < half_hours_per_day

// A caller's slot, once it's known to be in range.
pub data Slot { day: Day, half_hour: HalfHour }

pub fn Day.is_off(self) -> Bool {
  match self {
    :weekday => false
    :saturday | :sunday | :holiday => true
  }
}
