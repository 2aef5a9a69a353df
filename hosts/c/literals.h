// Shorthand for the library's arguments, standing in for a real builder's parser. Nothing here
// allocates: a capacity of 0 tells the library that the memory is the caller's, and it copies what
// it keeps.
#ifndef LITERALS_H
#define LITERALS_H

#include <string.h>
#include "cascade.h"

static inline cascade_U8List name(const char *text) {
  return (cascade_U8List){(uint8_t *)text, strlen(text), 0};
}

static inline cascade_Bytes bytes(const char *text) {
  return (cascade_Bytes){(const uint8_t *)text, strlen(text)};
}

static inline cascade_Declaration declare(const char *property, const char *value) {
  return (cascade_Declaration){.property = name(property), .value = name(value)};
}

static inline cascade_Declaration important(cascade_Declaration declaration) {
  declaration.is_important = true;
  return declaration;
}

static inline cascade_IntOrNone id_of(int64_t id) { return (cascade_IntOrNone){true, id}; }

#define NO_ID ((cascade_IntOrNone){false, 0})
#define COUNT(array) (sizeof(array) / sizeof *(array))
#define LIST(Item, ...) \
  ((Item##List){(Item[]){__VA_ARGS__}, sizeof((Item[]){__VA_ARGS__}) / sizeof(Item), 0})

#define CLASSES(...) LIST(cascade_U8List, __VA_ARGS__)
#define STEPS(...) LIST(cascade_Step, __VA_ARGS__)
#define DECLARATIONS(...) LIST(cascade_Declaration, __VA_ARGS__)

#endif
