/* The driver's total ink limiter. A pixel is four bytes: cyan, magenta, yellow and black. */
#ifndef INK_LIMIT_H
#define INK_LIMIT_H

#include <stddef.h>
#include <stdint.h>

#define INK_MAX_TOTAL (4 * 255)
#define INK_BUCKET_BITS 5
#define INK_BUCKETS ((INK_MAX_TOTAL >> INK_BUCKET_BITS) + 1)

struct ink_limiter {
  unsigned limit;
  uint16_t scale[INK_BUCKETS]; /* in 256ths */
};

/* Prepares a limiter for a paper. The limit is from 0 to INK_MAX_TOTAL. */
void ink_limiter_init(struct ink_limiter *limiter, unsigned limit);

/* Limits a row of pixels in place. */
void ink_limit_row(const struct ink_limiter *limiter, uint8_t *row, size_t pixel_count);

#endif
