import time { Date, TimeOfDay }

// When a release came out. The time of day is only needed to order releases of the same day.
pub data Stamp { date: Date, time_of_day: TimeOfDay? = none }

// Reads 2026-03-01 or 2026-03-01T14:30.
pub fn Stamp.parse(text: Str) -> Stamp? {
  (date_text, time_text) = text.cut('T')
  date = try Date.parse(date_text)
  clock = time_text else return Stamp { date }
  Stamp { date, time_of_day: try TimeOfDay.parse(clock) }
}

// A stamp with no time may be any moment of its day, so it's neither before nor after the others.
pub fn Stamp.is_before(self, other: Stamp) -> Bool {
  if @date != other.date { return @date < other.date }
  @time_of_day is some(mine) and other.time_of_day is some(theirs) and mine < theirs
}

pub Stamp is Shown {
  fn text(self) -> Text {
    if @time_of_day is some(clock) { "{@date}T{clock}" } else { "{@date}" }
  }
}
