// The C side of old_limiter.stet.
// files: legacy
// cc: -Ilegacy legacy/ink_limit.c
#include "ink_limit.h"
#include "stet.h"

static void old_limiter_limit_row(int64_t limit, MutableBytes row) {
  struct ink_limiter limiter;
  ink_limiter_init(&limiter, (unsigned)limit);
  ink_limit_row(&limiter, row.data, row.size / 4);
}
