// These tests call the real C code.

fn is_rising(labels: [Str]) -> Bool {
  for i, left in labels {
    for j, right in labels {
      if is_lower(left, right) != (i < j) { return false }
    }
  }

  true
}

test "numbers are compared by value" {
  expect is_rising(["1.2", "1.2.1", "1.9", "1.10", "2.0", "10.0"])
  expect is_rising(["1.99999999999999999999", "1.100000000000000000000"])
}

test "leading zeros are ordered as in glibc's manual" {
  expect is_rising(["000", "00", "01", "010", "09", "0", "1", "9", "10"])
}

test "a suffix comes after the bare label, unlike in SemVer" {
  expect is_rising(["2.0", "2.0-rc1", "2.0-rc2", "2.0-rc10", "2.0.0"])
}

// The claims about the order take this for granted.
test "all short labels fit one ranking, with no ties" {
  var labels = List<Text>(), longest: List<Text> = [""]
  for _ in 0..3 {
    longest = longest.flat_map(start => ["0", "1", "9", ".", "é"].map(end => "{start}{end}"))
    labels.extend(longest)
  }

  labels.sort_with((left, right) => is_lower(left, right))
  expect is_rising(labels.map(label => label[..]))
  expect Versions.are_sorted(labels)
}

test "C confirms a list only if each label is lower than the next" {
  numbers = [each(9..=11), each(9..=11), each(9..=11)]
  expect Versions.are_sorted(numbers.map(number => "1.{number}")) == (numbers == [9, 10, 11])
  expect Versions.are_sorted([]) and Versions.are_sorted(["1.0"])
}
