// The C side of versions.stet. strverscmp is a GNU extension.
// cc: -D_GNU_SOURCE
#include <string.h>
#include "stet.h"

static int64_t versions_compare(Text left, Text right) {
  return strverscmp(left.data, right.data);
}

static bool versions_are_sorted(TextList labels) {
  for (size_t at = 1; at < labels.size; at++) {
    if (strverscmp(labels.data[at - 1].data, labels.data[at].data) >= 0) return false;
  }
  return true;
}
