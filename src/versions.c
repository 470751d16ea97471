// The C side of versions.stet. strverscmp is a GNU extension.
// cc: -D_GNU_SOURCE
#include <string.h>
#include "stet.h"

static int64_t versions_compare(Text left, Text right) {
  return strverscmp(left.data, right.data);
}
