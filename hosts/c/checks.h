// What the C tests share.
#ifndef CHECKS_H
#define CHECKS_H

#include <stdio.h>
#include <stdlib.h>
#include "literals.h"

#define EXPECT(condition) \
  do { \
    if (!(condition)) { \
      fprintf(stderr, "%s:%d: failed: %s\n", __FILE__, __LINE__, #condition); \
      exit(1); \
    } \
  } while (0)

static inline bool is_text(const uint8_t *data, size_t size, const char *text) {
  return size == strlen(text) && (size == 0 || memcmp(data, text, size) == 0);
}

static inline bool has_color(const cascade_Page *page, int64_t id, const char *color) {
  cascade_BytesOrProblem value = cascade_Page_value(page, id, bytes("color"));
  return value.kind == cascade_BytesOrProblem_ok && is_text(value.ok.data, value.ok.size, color);
}

typedef struct { int64_t changed, removed, restyled; } Counts;

static inline Counts count(cascade_ChangesOrProblem result) {
  EXPECT(result.kind == cascade_ChangesOrProblem_ok);
  Counts counts = {result.ok.changed.size, result.ok.removed.size, result.ok.restyled};
  cascade_drop_Changes(&result.ok);
  return counts;
}

#endif
