// Compares how long the same calls take on a plain page, and on one that's loaded with things which
// shouldn't slow them.
#ifndef TIMING_H
#define TIMING_H

#include <time.h>
#include "checks.h"

// Trying each rule on each element, or visiting each child, is over 30 times slower. So the limit
// leaves room for noise.
enum { MAX_SLOWDOWN = 6, TRIES = 3 };

// This is processor time, which other programs hardly affect.
#define TIME_MS(call) \
  ({ \
    clock_t start = clock(); \
    call; \
    (clock() - start) * 1e3 / CLOCKS_PER_SEC; \
  })

// The calls may be made several times, so each has to leave its page ready for the next.
#define IS_AS_FAST(what, plain_call, loaded_call) \
  ({ \
    bool is_as_fast = false; \
    for (int tries = 0; tries < TRIES && !is_as_fast; tries++) { \
      double plain_ms = TIME_MS(plain_call), loaded_ms = TIME_MS(loaded_call); \
      printf("%10.3f ms, or %10.3f ms when loaded  %s\n", plain_ms, loaded_ms, what); \
      is_as_fast = loaded_ms <= MAX_SLOWDOWN * plain_ms; \
    } \
    is_as_fast; \
  })

#endif
