// Compares how long the same calls take on two pages.
#ifndef TIMING_H
#define TIMING_H

#include <time.h>
#include "checks.h"

// Trying each rule on each element is over 30 times slower, so the limit leaves room for noise.
enum { MAX_SLOWDOWN = 6, TRIES = 3 };

// This is processor time, which other programs hardly affect.
static inline double time_ms(void (*task)(cascade_Page *), cascade_Page *page) {
  clock_t start = clock();
  task(page);
  return (clock() - start) * 1e3 / CLOCKS_PER_SEC;
}

// `task` has to leave a page as it found it.
static inline bool is_as_fast(const char *what, void (*task)(cascade_Page *), cascade_Page *plain, cascade_Page *themed) {
  for (int i = 0; i < TRIES; i++) {
    double without = time_ms(task, plain), with = time_ms(task, themed);
    printf("%10.3f ms, or %10.3f ms with unused rules  %s\n", without, with, what);
    if (with <= MAX_SLOWDOWN * without) return true;
  }
  return false;
}

#endif
