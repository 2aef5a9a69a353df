// Lets the C tests write tags and selectors as they look in CSS.
#ifndef CSS_H
#define CSS_H

#include "checks.h"

// The lists of one tag or rule. Its names point into the text that it was read from.
typedef struct {
  cascade_U8List classes[16];
  size_t class_count;
  cascade_Step steps[4];
  cascade_Declaration declaration;
} Room;

static inline cascade_U8List read_name(const char **text) {
  cascade_U8List found = {(uint8_t *)*text, strcspn(*text, ".# "), 0};
  *text += found.size;
  return found;
}

// Reads `h1#top.title` or `*`, up to a space or the end.
static inline cascade_Pattern read_pattern(const char **text, Room *room) {
  if (**text == '*') ++*text;
  cascade_Pattern pattern = {.kind = read_name(text), .classes.data = room->classes + room->class_count};
  while (**text == '.' || **text == '#') {
    if (*(*text)++ == '#') {
      pattern.html_id = read_name(text);
    } else {
      EXPECT(room->class_count < COUNT(room->classes));
      room->classes[room->class_count++] = read_name(text);
      pattern.classes.size++;
    }
  }
  return pattern;
}

static inline cascade_Tag read_tag(const char *text, Room *room) {
  cascade_Pattern names = read_pattern(&text, room);
  return (cascade_Tag){.kind = names.kind, .classes = names.classes, .html_id = names.html_id};
}

// Reads a selector such as `nav > ul a`, and gives it one declaration.
static inline cascade_Rule read_rule(const char *text, cascade_Declaration declaration, Room *room) {
  room->declaration = declaration;
  cascade_Selector selector = {.steps.data = room->steps, .subject = read_pattern(&text, room)};
  while (*text == ' ') {
    bool is_parent = text[1] == '>';
    text += is_parent ? 3 : 1;
    EXPECT((size_t)selector.steps.size < COUNT(room->steps));
    room->steps[selector.steps.size++] = (cascade_Step){selector.subject, is_parent ? cascade_Relation_parent : cascade_Relation_ancestor};
    selector.subject = read_pattern(&text, room);
  }
  return (cascade_Rule){.selector = selector, .declarations = {&room->declaration, 1, 0}};
}

static inline Counts add_element(cascade_Page *page, int64_t id, cascade_IntOrNone parent, const char *text) {
  Room room = {0};
  cascade_Tag tag = read_tag(text, &room);
  return count(cascade_Page_add_element(page, id, parent, &tag));
}

static inline Counts retag(cascade_Page *page, int64_t id, const char *text) {
  Room room = {0};
  cascade_Tag tag = read_tag(text, &room);
  return count(cascade_Page_set_tag(page, id, &tag));
}

// Adds a rule at the end. Its selector may print its id, with `%d`.
static inline Counts add_rule(cascade_Page *page, int id, const char *selector, cascade_Declaration declaration) {
  char text[128];
  snprintf(text, sizeof text, selector, id);
  Room room = {0};
  cascade_Rule rule = read_rule(text, declaration, &room);
  return count(cascade_Page_add_rule(page, id, &rule, NO_ID));
}

#endif
