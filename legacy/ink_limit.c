#include "ink_limit.h"

/* To save a division for each pixel, totals share a scale in buckets of 32. A bucket's scale is
   the one for its largest total, so no pixel ends up over the limit. */
void ink_limiter_init(struct ink_limiter *limiter, unsigned limit) {
  limiter->limit = limit;
  for (unsigned bucket = 0; bucket < INK_BUCKETS; bucket++) {
    unsigned largest_total = ((bucket + 1) << INK_BUCKET_BITS) - 1;
    limiter->scale[bucket] = (uint16_t)((limit << 8) / largest_total);
  }
}

void ink_limit_row(const struct ink_limiter *limiter, uint8_t *row, size_t pixel_count) {
  for (size_t i = 0; i < pixel_count; i++) {
    uint8_t *pixel = row + 4 * i;
    unsigned total = pixel[0] + pixel[1] + pixel[2] + pixel[3];
    if (total <= limiter->limit) continue;

    unsigned scale = limiter->scale[total >> INK_BUCKET_BITS];
    for (int ink = 0; ink < 4; ink++) pixel[ink] = (uint8_t)((pixel[ink] * scale) >> 8);
  }
}
