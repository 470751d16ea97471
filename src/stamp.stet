import time { Date, TimeOfDay }

// When a release came out. The time of day is only needed to order releases of the same day.
pub data Stamp { date: Date, time_of_day: TimeOfDay? = none }

// Reads 2026-03-01 or 2026-03-01T14:30.
pub fn Stamp.parse(text: Str) -> Stamp? {
  (date_text, time_text) = text.cut('T')
  date = try Date.parse(date_text)
  clock = time_text else return Stamp { date }
  Stamp { date, time_of_day: try TimeOfDay.parse(clock) }
}

spec fn Stamp.earliest_ms(self) -> Int { @time_of_day?.ms_since_midnight() else 0 }
spec fn Stamp.latest_ms(self) -> Int { @time_of_day?.ms_since_midnight() else 24h.ms() }

// A stamp with no time may be any moment of its day, so it's neither before nor after the others.
pub fn Stamp.is_before(self, other: Stamp) -> Bool {
  claim result == (@date < other.date or @date == other.date and @latest_ms() < other.earliest_ms())

  if @date != other.date { return @date < other.date }
  @time_of_day is some(mine) and other.time_of_day is some(theirs) and mine < theirs
}

pub Stamp is Shown {
  fn text(self) -> Text {
    if @time_of_day is some(clock) { "{@date}T{clock}" } else { "{@date}" }
  }
}
