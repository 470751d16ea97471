// What labels say by themselves: their style, and whether their numbers settle their order.
import ./changelog { Release }
import ./mistakes { out_of_style }

spec fn has_first_digit_at(label: [u8], at: Int) -> Bool {
  0 <= at < label.size and every index in 0..=at { label[index].is_digit() == (index == at) }
}

// Two labels have the same text before their first digits, or neither has a digit.
spec fn share_a_style(one: [u8], other: [u8]) -> Bool {
  if not one.any(byte => byte.is_digit()) { return not other.any(byte => byte.is_digit()) }
  any at in 0..one.size {
    has_first_digit_at(one, at) and has_first_digit_at(other, at) and one[..at] == other[..at]
  }
}

// strverscmp puts v1.10 after 2.0, so that upgrade would go unchecked.
pub spec fn has_one_style(releases: [Release]) -> Bool {
  every one in releases {
    every other in releases { share_a_style(one.label, other.label) }
  }
}

// This comes before the sort, so that the file's first release sets the style.
pub fn check_styles(releases: [Release]) {
  claim succeeds == has_one_style(releases)

  first = releases.first() else return
  style = style_of(first.label)
  for release in releases {
    if style_of(release.label) != style { fail out_of_style(first, release) }
  }
}

// Returns the text before the first digit. With no digit it's none, which is a style of its own.
fn style_of(label: [u8]) -> [u8]? { label[..try label.find_where(byte => byte.is_digit())] }

// Splits a label into runs of digits and runs of other characters.
pub fn runs_of(label: [u8]) -> List<[u8]> { label.chunks_by(byte => byte.is_digit()) }

spec fn is_number(run: [u8]) -> Bool {
  every byte in run { '0' <= byte <= '9' }
}

spec fn value_of(digits: [u8]) -> Int {
  last = digits.last() else return 0
  10 * value_of(digits[..digits.size - 1]) + Int(last) - Int('0')
}

// Whether the first runs that differ are both numbers, and `low`'s has the smaller value.
spec fn runs_settle(low: [[u8]], high: [[u8]]) -> Bool {
  any at in 0..min(low.size, high.size) {
    (every index in 0..at { low[index] == high[index] })
      and is_number(low[at])
      and is_number(high[at])
      and value_of(low[at]) < value_of(high[at])
  }
}

pub spec fn numbers_settle(lower: [u8], higher: [u8]) -> Bool {
  runs_settle(lower.chunks_by(byte => byte.is_digit()), higher.chunks_by(byte => byte.is_digit()))
}

pub fn is_settled(low: [[u8]], high: [[u8]]) -> Bool {
  claim result == runs_settle(low, high)

  for at in 0..min(low.size, high.size) {
    if low[at] != high[at] {
      return is_all_digits(low[at]) and is_all_digits(high[at]) and is_smaller(low[at], high[at])
    }
  }

  false
}

fn is_all_digits(run: [u8]) -> Bool { run.all(byte => byte.is_digit()) }

// The value of a number without its last `places` digits.
spec fn shortened(digits: [u8], places: Int) -> Int {
  value_of(digits[..(digits.size - places).clamp(0, digits.size)])
}

// A number may be too long for an Int, so this goes by its digits, from the highest place down.
fn is_smaller(one: [u8], other: [u8]) -> Bool {
  proved require is_number(one) and is_number(other)
  claim result == (value_of(one) < value_of(other))

  var difference = 0
  for place in reverse 0..max(one.size, other.size) {
    invariant (difference < 0) == (shortened(one, place) < shortened(other, place))
    invariant (difference == 0) == (shortened(one, place) == shortened(other, place))

    if difference == 0 { difference = digit_at(one, place) - digit_at(other, place) }
  }

  difference < 0
}

// Place 0 is the last digit's.
fn digit_at(digits: [u8], place: Size) -> Int {
  proved require is_number(digits)
  claim 0 <= result <= 9 and shortened(digits, place) == 10 * shortened(digits, place + 1) + result

  if place < digits.size { Int(digits[digits.size - 1 - place]) - Int('0') } else { 0 }
}
