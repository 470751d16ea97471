import time { Date, TimeOfDay }

// When a release came out. The time of day is only needed to order releases of the same day.
pub type Stamp = dated(date: Date, time_of_day: TimeOfDay?) | unreleased

// Reads 2026-03-01, 2026-03-01T14:30 or unreleased.
pub fn Stamp.parse(text: Str) -> Stamp? {
  if text == "unreleased" { return :unreleased }
  (date_text, time_text) = text.cut('T')
  date = try Date.parse(date_text)
  clock = time_text else return :dated(date, none)
  :dated(date, try TimeOfDay.parse(clock))
}

spec fn earliest_ms(clock: TimeOfDay?) -> Int { clock?.ms_since_midnight() else 0 }
spec fn latest_ms(clock: TimeOfDay?) -> Int { clock?.ms_since_midnight() else 24h.ms() }

// A stamp with no time may be any moment of its day, so it's neither before nor after the others.
pub fn Stamp.is_before(self, other: Stamp) -> Bool {
  claim result
    == if self is :dated(date, clock) and other is :dated(other_date, other_clock) {
      date < other_date or date == other_date and latest_ms(clock) < earliest_ms(other_clock)
    } else {
      self is not :unreleased and other is :unreleased
    }

  :dated(date, clock) = self else return false
  :dated(other_date, other_clock) = other else return true
  if date != other_date { return date < other_date }
  clock is some(mine) and other_clock is some(theirs) and mine < theirs
}

pub fn Stamp.is_on_earlier_day(self, other: Stamp) -> Bool {
  :dated(date, _) = self else return false
  :dated(other_date, _) = other else return true
  date < other_date
}

pub Stamp is Shown {
  fn text(self) -> Text {
    match self {
      :dated(date, some(clock)) => "{date}T{clock}"
      :dated(date, none) => "{date}"
      :unreleased => "unreleased"
    }
  }
}
