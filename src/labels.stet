// What the numbers in two labels say about their order.

// Splits a label into runs of digits and runs of other characters.
spec fn runs_of(label: [u8]) -> [[u8]] { label.chunks_by(byte => byte.is_digit()) }

spec fn is_number(run: [u8]) -> Bool { every byte in run { '0' <= byte <= '9' } }

spec fn value_of(digits: [u8]) -> Int {
  last = digits.last() else return 0
  10 * value_of(digits[..digits.size - 1]) + Int(last) - Int('0')
}

// Whether the first runs that differ are both numbers, and `lower`'s has the smaller value.
pub spec fn numbers_settle(lower: [u8], higher: [u8]) -> Bool {
  (low, high) = (runs_of(lower), runs_of(higher))
  any at in 0..min(low.size, high.size) {
    (every index in 0..at { low[index] == high[index] })
      and is_number(low[at])
      and is_number(high[at])
      and value_of(low[at]) < value_of(high[at])
  }
}
