// Lets the timed callers make and edit pages, with tags and selectors as they look in CSS. Each edit
// has to succeed.
#ifndef CSS_H
#define CSS_H

#include "checks.h"

// The lists of one tag or rule. Its names point into the text that it was read from.
typedef struct {
  cascade_U8List classes[16];
  size_t class_count;
  cascade_Step steps[4];
  cascade_Declaration declaration;
} Room;

static inline cascade_U8List read_name(const char **text) {
  cascade_U8List found = {(uint8_t *)*text, strcspn(*text, ".# "), 0};
  *text += found.size;
  return found;
}

// Reads `h1#top.title` or `*`, up to a space or the end.
static inline cascade_Pattern read_pattern(const char **text, Room *room) {
  if (**text == '*') ++*text;
  cascade_Pattern pattern = {.kind = read_name(text), .classes.data = room->classes + room->class_count};
  while (**text == '.' || **text == '#') {
    if (*(*text)++ == '#') {
      pattern.html_id = read_name(text);
    } else {
      EXPECT(room->class_count < COUNT(room->classes));
      room->classes[room->class_count++] = read_name(text);
      pattern.classes.size++;
    }
  }
  return pattern;
}

static inline cascade_Tag read_tag(const char *text, Room *room) {
  cascade_Pattern names = read_pattern(&text, room);
  return (cascade_Tag){.kind = names.kind, .classes = names.classes, .html_id = names.html_id};
}

// Reads a selector such as `nav > ul a`, and gives it one declaration.
static inline cascade_Rule read_rule(const char *text, cascade_Declaration declaration, Room *room) {
  room->declaration = declaration;
  cascade_Selector selector = {.steps.data = room->steps, .subject = read_pattern(&text, room)};
  while (*text == ' ') {
    bool is_parent = text[1] == '>';
    text += is_parent ? 3 : 1;
    EXPECT((size_t)selector.steps.size < COUNT(room->steps));
    room->steps[selector.steps.size++] = (cascade_Step){selector.subject, is_parent ? cascade_Relation_parent : cascade_Relation_ancestor};
    selector.subject = read_pattern(&text, room);
  }
  return (cascade_Rule){.selector = selector, .declarations = {&room->declaration, 1, 0}};
}

#define COLOR ((cascade_Property){name("color"), true, name("black")})
#define MARGIN ((cascade_Property){name("margin"), false, name("0")})
#define NEW_PAGE(...) new_page((cascade_Property[]){__VA_ARGS__}, COUNT(((cascade_Property[]){__VA_ARGS__})))

static inline cascade_Page new_page(const cascade_Property *properties, size_t size) {
  cascade_PageOrProblem made = cascade_Page_new((cascade_PropertySlice){properties, size});
  EXPECT(made.kind == cascade_PageOrProblem_ok);
  return made.ok;
}

static inline Counts add_element(cascade_Page *page, int64_t id, cascade_IntOrNone parent, const char *text) {
  Room room = {0};
  cascade_Tag tag = read_tag(text, &room);
  return count(cascade_Page_add_element(page, id, parent, &tag));
}

// The ids after `top` are its descendants, and each element gets `width` children in its turn.
static inline cascade_IntOrNone parent_in_branch(int64_t id, int64_t top, int64_t width) {
  return id_of(top + (id - top - 1) / width);
}

static inline void fill_branch(cascade_Page *page, int64_t top, int64_t last, int64_t width, const char *tag) {
  for (int64_t id = top + 1; id <= last; id++) add_element(page, id, parent_in_branch(id, top, width), tag);
}

static inline Counts retag(cascade_Page *page, int64_t id, const char *text) {
  Room room = {0};
  cascade_Tag tag = read_tag(text, &room);
  return count(cascade_Page_set_tag(page, id, &tag));
}

static inline Counts move_element(cascade_Page *page, int64_t id, cascade_IntOrNone parent) {
  return count(cascade_Page_move_element(page, id, parent));
}

static inline Counts remove_element(cascade_Page *page, int64_t id) { return count(cascade_Page_remove_element(page, id)); }

static inline Counts set_style(cascade_Page *page, int64_t id, cascade_Declaration declaration) {
  return count(cascade_Page_set_inline_style(page, id, (cascade_DeclarationSlice){&declaration, 1}));
}

static inline Counts clear_style(cascade_Page *page, int64_t id) {
  return count(cascade_Page_set_inline_style(page, id, (cascade_DeclarationSlice){0}));
}

// Adds a rule at the end. Its selector may print its id, with `%d`.
static inline Counts add_rule(cascade_Page *page, int id, const char *selector, cascade_Declaration declaration) {
  char text[128];
  snprintf(text, sizeof text, selector, id);
  Room room = {0};
  cascade_Rule rule = read_rule(text, declaration, &room);
  return count(cascade_Page_add_rule(page, id, &rule, NO_ID));
}

static inline Counts replace_rule(cascade_Page *page, int64_t id, const char *selector, cascade_Declaration declaration) {
  Room room = {0};
  cascade_Rule rule = read_rule(selector, declaration, &room);
  return count(cascade_Page_replace_rule(page, id, &rule));
}

static inline Counts move_rule(cascade_Page *page, int64_t id, cascade_IntOrNone before) {
  return count(cascade_Page_move_rule(page, id, before));
}

static inline Counts remove_rule(cascade_Page *page, int64_t id) { return count(cascade_Page_remove_rule(page, id)); }

#endif
