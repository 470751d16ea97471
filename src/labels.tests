import ./helpers { links }

// Gives each label a line of its own, and the first the latest date.
fn unrelated(labels: [Str]) -> Text {
  var text = ""
  for index, label in labels {
    text.add("line {label}\nrelease {label} {2026 - index}-01-01\n")
  }

  links([text])
}

fn style_refusal(line_number: Int, label: Str, first: Str) -> Text {
  "{line_number}: {label} isn't in the style of {first}; "
    + "give every label the same text before its first digit, or give none a digit"
}

// Two labels of each style, the lower first.
const styles: [(Str, Str)] = [
  ("1.9", "2a"),
  ("v1.9", "v20"),
  ("V1.9", "V2"),
  ("v.1", "v.2"),
  ("vé0", "vé9"),
  ("٣1", "٣2"),
  ("bookworm", "٤"),
]

test "labels are accepted together only if they have the same style" {
  (lower, higher) = each(styles)
  expect unrelated([higher, lower]) == "{lower} {higher}"
  for (other, _) in styles {
    if other != lower {
      expect unrelated([higher, other]) == style_refusal(4, other, higher)
    }
  }
}

test "a label with no digit isn't in the style of one that adds a number to it" {
  expect unrelated(["v", "v1"]) == style_refusal(4, "v1", "v")
}

test "the file's order, not the labels', decides which style is the odd one" {
  expect unrelated(["v3", "v2", "5", "V1", "4"]) == style_refusal(6, "5", "v3")
}

test "a label's style is blamed before the wrong order that it causes" {
  expect links(["line a", "release v1.10 2026-01-01", "release 2.0 2026-02-01"])
    == style_refusal(3, "2.0", "v1.10")
}
