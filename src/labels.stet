// What the numbers in two labels say about their order.

// Splits a label into runs of digits and runs of other characters.
pub fn runs_of(label: [u8]) -> List<[u8]> { label.chunks_by(byte => byte.is_digit()) }

spec fn is_number(run: [u8]) -> Bool {
  every byte in run { '0' <= byte <= '9' }
}

spec fn value_of(digits: [u8]) -> Int {
  last = digits.last() else return 0
  10 * value_of(digits[..digits.size - 1]) + Int(last) - Int('0')
}

// Whether the first runs that differ are both numbers, and `low`'s has the smaller value.
spec fn runs_settle(low: [[u8]], high: [[u8]]) -> Bool {
  any at in 0..min(low.size, high.size) {
    (every index in 0..at { low[index] == high[index] })
      and is_number(low[at])
      and is_number(high[at])
      and value_of(low[at]) < value_of(high[at])
  }
}

pub spec fn numbers_settle(lower: [u8], higher: [u8]) -> Bool {
  runs_settle(lower.chunks_by(byte => byte.is_digit()), higher.chunks_by(byte => byte.is_digit()))
}

pub fn is_settled(low: [[u8]], high: [[u8]]) -> Bool {
  claim result == runs_settle(low, high)

  for at in 0..min(low.size, high.size) {
    if low[at] != high[at] {
      return is_all_digits(low[at]) and is_all_digits(high[at]) and is_smaller(low[at], high[at])
    }
  }

  false
}

fn is_all_digits(run: [u8]) -> Bool { run.all(byte => byte.is_digit()) }

// The value of a number without its last `places` digits.
spec fn shortened(digits: [u8], places: Int) -> Int {
  value_of(digits[..(digits.size - places).clamp(0, digits.size)])
}

// A number may be too long for an Int, so this goes by its digits, from the highest place down.
fn is_smaller(one: [u8], other: [u8]) -> Bool {
  proved require is_number(one) and is_number(other)
  claim result == (value_of(one) < value_of(other))

  var difference = 0
  for place in reverse 0..max(one.size, other.size) {
    invariant (difference < 0) == (shortened(one, place) < shortened(other, place))
    invariant (difference == 0) == (shortened(one, place) == shortened(other, place))

    if difference == 0 { difference = digit_at(one, place) - digit_at(other, place) }
  }

  difference < 0
}

// Place 0 is the last digit's.
fn digit_at(digits: [u8], place: Size) -> Int {
  proved require is_number(digits)
  claim 0 <= result <= 9 and shortened(digits, place) == 10 * shortened(digits, place + 1) + result

  if place < digits.size { Int(digits[digits.size - 1 - place]) - Int('0') } else { 0 }
}
