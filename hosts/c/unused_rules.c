// A theme has thousands of rules that fit no element of her page. They mustn't be tried on each
// element, so any call should take about as long with them as without. The same goes for other
// elements' inline styles.
#include "timing.h"

enum { ELEMENTS = 20000, UNUSED_RULES = 10000 };
enum { BODY, MAIN };
enum { THEME_RULE = -1, HER_RULE = -2 };

// Adds `.dark .CLASS { color: white }`.
static void add_dark_rule(cascade_Page *page, int64_t id, const char *class_name) {
  cascade_Rule rule = {
    .selector.steps = STEPS({.pattern.classes = CLASSES(name("dark")), .relation = cascade_Relation_ancestor}),
    .selector.subject.classes = CLASSES(name(class_name)),
    .declarations = DECLARATIONS(declare("color", "white")),
  };
  count(cascade_Page_add_rule(page, id, &rule, NO_ID));
}

static cascade_IntOrNone parent_of(int64_t id) { return id_of((id + 6) / 8); }

static void add_branch(cascade_Page *page) {
  cascade_Tag text = {.kind = name("div"), .classes = CLASSES(name("text"))};
  for (int64_t id = MAIN; id <= ELEMENTS; id++) count(cascade_Page_add_element(page, id, parent_of(id), &text));
}

// Makes <body class=dark>, with a tree of <div class=text> in it that one rule turns white.
static cascade_Page new_page(int unused_rules) {
  cascade_Property color = {name("color"), true, name("black")};
  cascade_PageOrProblem made = cascade_Page_new((cascade_PropertySlice){&color, 1});
  EXPECT(made.kind == cascade_PageOrProblem_ok);

  count(cascade_Page_add_element(&made.ok, BODY, NO_ID, &(cascade_Tag){.kind = name("body"), .classes = CLASSES(name("dark"))}));
  add_branch(&made.ok);

  for (int id = 0; id < unused_rules; id++) {
    char unused[32];
    snprintf(unused, sizeof unused, "unused%d", id);
    add_dark_rule(&made.ok, id, unused);
  }
  add_dark_rule(&made.ok, THEME_RULE, "text");
  return made.ok;
}

// Adds a rule for `OUTER INNER SUBJECT`. Each is `*`, `.CLASS` or `#ID`, and may print the rule's id.
static void add_id_rule(cascade_Page *page, int id, const char *const parts[3]) {
  char names[3][32];
  cascade_U8List lists[3];
  cascade_Pattern patterns[3] = {0};
  for (int i = 0; i < 3; i++) {
    snprintf(names[i], sizeof names[i], parts[i], id);
    lists[i] = name(names[i] + 1);
    if (names[i][0] == '#') patterns[i].html_id = lists[i];
    if (names[i][0] == '.') patterns[i].classes = (cascade_U8ListList){&lists[i], 1, 0};
  }
  cascade_Rule rule = {
    .selector.steps = STEPS({patterns[0], cascade_Relation_ancestor}, {patterns[1], cascade_Relation_ancestor}),
    .selector.subject = patterns[2],
    .declarations = DECLARATIONS(declare("color", "red")),
  };
  EXPECT(count(cascade_Page_add_rule(page, id, &rule, NO_ID)).restyled == 0);
}

static cascade_Tag aside(const char *html_id) { return (cascade_Tag){.kind = name("aside"), .html_id = name(html_id)}; }

// Adds styled elements beside <body>, and rules that each ask somewhere for an HTML id that's unused.
// An element has #used, and two others have #retagged and #removed until the rules are in.
static void add_unused_ids(cascade_Page *page) {
  enum { USED = ELEMENTS + 1, RETAGGED, BRANCH, REMOVED };
  cascade_Declaration red = declare("color", "red");
  for (int64_t id = USED; id <= 2 * ELEMENTS; id++) {
    cascade_Tag tag = aside(id == USED ? "used" : id == RETAGGED ? "retagged" : id == REMOVED ? "removed" : "");
    count(cascade_Page_add_element(page, id, id == REMOVED ? id_of(BRANCH) : NO_ID, &tag));
    count(cascade_Page_set_inline_style(page, id, (cascade_DeclarationSlice){&red, 1}));
  }

  static const char *const shapes[][3] = {
    {".dark", "*", "#unused%d"},
    {".dark", "#unused%d", ".text"},
    {"#unused%d", "#used", "*"},
    {"#used", "#unused", ".text"},
    {"#retagged", ".dark", ".text"},
    {".dark", "#removed", "*"},
  };
  for (int id = 0; id < UNUSED_RULES; id++) add_id_rule(page, id, shapes[id % COUNT(shapes)]);

  cascade_Tag plain = aside("");
  count(cascade_Page_set_tag(page, RETAGGED, &plain));
  count(cascade_Page_remove_element(page, BRANCH));
}

static void recolors_all(cascade_ChangesOrProblem result) { EXPECT(count(result).changed == ELEMENTS); }

static void switch_theme(cascade_Page *page) {
  recolors_all(cascade_Page_set_tag(page, BODY, &(cascade_Tag){.kind = name("body")}));
  recolors_all(cascade_Page_set_tag(page, BODY, &(cascade_Tag){.kind = name("body"), .classes = CLASSES(name("dark"))}));
}

static void move_branch(cascade_Page *page) {
  recolors_all(cascade_Page_move_element(page, MAIN, NO_ID));
  recolors_all(cascade_Page_move_element(page, MAIN, id_of(BODY)));
}

static void rebuild_branch(cascade_Page *page) {
  EXPECT(count(cascade_Page_remove_element(page, MAIN)).removed == ELEMENTS);
  add_branch(page);
}

static void edit_each_leaf(cascade_Page *page) {
  cascade_Tag dark = {.kind = name("div"), .classes = CLASSES(name("text"), name("dark"))};
  for (int64_t id = ELEMENTS / 2; id <= ELEMENTS; id++) {
    count(cascade_Page_set_tag(page, id, &dark));
    count(cascade_Page_move_element(page, id, id_of(BODY)));
    count(cascade_Page_move_element(page, id, parent_of(id)));
    count(cascade_Page_set_tag(page, id, &(cascade_Tag){.kind = name("div"), .classes = CLASSES(name("text"))}));
  }
}

static void edit_each_parent_of_leaves(cascade_Page *page) {
  cascade_Tag dark = {.kind = name("div"), .classes = CLASSES(name("text"), name("dark")), .html_id = name("used")};
  for (int64_t id = ELEMENTS / 16; id < ELEMENTS / 8; id++) {
    count(cascade_Page_set_tag(page, id, &dark));
    count(cascade_Page_move_element(page, id, id_of(BODY)));
    count(cascade_Page_move_element(page, id, parent_of(id)));
    count(cascade_Page_set_tag(page, id, &(cascade_Tag){.kind = name("div"), .classes = CLASSES(name("text"))}));
  }
}

static void style_each_leaf(cascade_Page *page) {
  cascade_Declaration pink = declare("color", "pink");
  for (int64_t id = ELEMENTS / 2; id <= ELEMENTS; id++) {
    EXPECT(count(cascade_Page_set_inline_style(page, id, (cascade_DeclarationSlice){&pink, 1})).changed == 1);
    EXPECT(count(cascade_Page_set_inline_style(page, id, (cascade_DeclarationSlice){0})).restyled == 1);
  }
}

static void edit_rule_for_unused_id(cascade_Page *page) {
  for (int i = 0; i < 1000; i++) {
    add_id_rule(page, HER_RULE, (const char *[]){".dark", "#unused", ".text"});
    count(cascade_Page_remove_rule(page, HER_RULE));
  }
}

static void edit_rule(cascade_Page *page) {
  cascade_Rule pink = {
    .selector.subject.classes = CLASSES(name("text"), name("text")),
    .declarations = DECLARATIONS(declare("color", "pink")),
  };
  recolors_all(cascade_Page_add_rule(page, HER_RULE, &pink, NO_ID));
  recolors_all(cascade_Page_move_rule(page, HER_RULE, id_of(THEME_RULE)));
  count(cascade_Page_replace_rule(page, HER_RULE, &pink));
  count(cascade_Page_remove_rule(page, HER_RULE));
}

static void read_each_element(cascade_Page *page) {
  for (int64_t id = MAIN; id <= ELEMENTS; id++) {
    cascade_ExplanationOrProblem why = cascade_Page_explain(page, id, bytes("color"));
    EXPECT(why.kind == cascade_ExplanationOrProblem_ok && has_color(page, id, "white"));
    cascade_drop_Explanation(&why.ok);
  }
}

// Returns how many kinds of call are slower on the themed page.
static int count_slow(cascade_Page *plain, cascade_Page *themed) {
  return !is_as_fast("switch the theme off and on", switch_theme, plain, themed)
    + !is_as_fast("move a branch out and back", move_branch, plain, themed)
    + !is_as_fast("remove a branch and add it again", rebuild_branch, plain, themed)
    + !is_as_fast("retag and move each leaf", edit_each_leaf, plain, themed)
    + !is_as_fast("set and clear each leaf's inline style", style_each_leaf, plain, themed)
    + !is_as_fast("add, move, replace and remove a rule", edit_rule, plain, themed)
    + !is_as_fast("read and explain each color", read_each_element, plain, themed);
}

int main(void) {
  cascade_Page plain = new_page(0), with_classes = new_page(UNUSED_RULES), with_ids = new_page(0);
  puts("Rules for unused classes");
  EXPECT(count_slow(&plain, &with_classes) == 0);

  puts("Rules for unused HTML ids, and other elements' inline styles");
  add_unused_ids(&with_ids);
  EXPECT(is_as_fast("retag and move each parent of leaves", edit_each_parent_of_leaves, &plain, &with_ids));
  EXPECT(count_slow(&plain, &with_ids) == 0);

  // Nor is such a rule tried on each element when it's edited, so here `plain` has hardly any.
  count(cascade_Page_remove_element(&plain, MAIN));
  EXPECT(is_as_fast("add and remove a rule for an unused HTML id", edit_rule_for_unused_id, &plain, &with_ids));

  cascade_drop_Page(&plain);
  cascade_drop_Page(&with_classes);
  cascade_drop_Page(&with_ids);
}
