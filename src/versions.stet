// The order of version labels, which is that of glibc's strverscmp. versions.c answers the port.

pub port Versions {
  // Negative if `left` comes first, positive if `right` does, and zero if they're the same.
  compare(left: Str, right: Str) readonly -> Int
    require not left.has(0), not right.has(0)  // C would stop reading at a zero byte.
}

pub fn is_lower(left: Str, right: Str) -> Bool { Versions.compare(left, right) < 0 }
