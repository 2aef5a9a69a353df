// A theme has thousands of rules that fit no element of her page. They mustn't be tried on each
// element, so any call should take about as long with them as without.
#include <time.h>
#include "checks.h"

// Trying each rule on each element is over 30 times slower, so the limit leaves room for noise.
enum { ELEMENTS = 20000, UNUSED_RULES = 10000, MAX_SLOWDOWN = 6, TRIES = 3 };
enum { BODY, MAIN };
enum { THEME_RULE = -1, HER_RULE = -2 };

// Adds `.dark .CLASS { color: white }`.
static void add_dark_rule(cascade_Page *page, int64_t id, const char *class_name) {
  cascade_Rule rule = {
    .selector.steps = STEPS({.pattern.classes = CLASSES(name("dark")), .relation = cascade_Relation_ancestor}),
    .selector.subject.classes = CLASSES(name(class_name)),
    .declarations = DECLARATIONS(declare("color", "white")),
  };
  count(cascade_Page_add_rule(page, id, &rule, NO_ID));
}

static cascade_IntOrNone parent_of(int64_t id) { return id_of((id + 6) / 8); }

static void add_branch(cascade_Page *page) {
  cascade_Tag text = {.kind = name("div"), .classes = CLASSES(name("text"))};
  for (int64_t id = MAIN; id <= ELEMENTS; id++) count(cascade_Page_add_element(page, id, parent_of(id), &text));
}

// Makes <body class=dark>, with a tree of <div class=text> in it that one rule turns white.
static cascade_Page new_page(int unused_rules) {
  cascade_Property color = {name("color"), true, name("black")};
  cascade_PageOrProblem made = cascade_Page_new((cascade_PropertySlice){&color, 1});
  EXPECT(made.kind == cascade_PageOrProblem_ok);

  count(cascade_Page_add_element(&made.ok, BODY, NO_ID, &(cascade_Tag){.kind = name("body"), .classes = CLASSES(name("dark"))}));
  add_branch(&made.ok);

  for (int id = 0; id < unused_rules; id++) {
    char unused[32];
    snprintf(unused, sizeof unused, "unused%d", id);
    add_dark_rule(&made.ok, id, unused);
  }
  add_dark_rule(&made.ok, THEME_RULE, "text");
  return made.ok;
}

static void recolors_all(cascade_ChangesOrProblem result) { EXPECT(count(result).changed == ELEMENTS); }

static void switch_theme(cascade_Page *page) {
  recolors_all(cascade_Page_set_tag(page, BODY, &(cascade_Tag){.kind = name("body")}));
  recolors_all(cascade_Page_set_tag(page, BODY, &(cascade_Tag){.kind = name("body"), .classes = CLASSES(name("dark"))}));
}

static void move_branch(cascade_Page *page) {
  recolors_all(cascade_Page_move_element(page, MAIN, NO_ID));
  recolors_all(cascade_Page_move_element(page, MAIN, id_of(BODY)));
}

static void rebuild_branch(cascade_Page *page) {
  EXPECT(count(cascade_Page_remove_element(page, MAIN)).removed == ELEMENTS);
  add_branch(page);
}

static void edit_each_leaf(cascade_Page *page) {
  cascade_Tag dark = {.kind = name("div"), .classes = CLASSES(name("text"), name("dark"))};
  for (int64_t id = ELEMENTS / 2; id <= ELEMENTS; id++) {
    count(cascade_Page_set_tag(page, id, &dark));
    count(cascade_Page_move_element(page, id, id_of(BODY)));
    count(cascade_Page_move_element(page, id, parent_of(id)));
    count(cascade_Page_set_tag(page, id, &(cascade_Tag){.kind = name("div"), .classes = CLASSES(name("text"))}));
  }
}

static void edit_rule(cascade_Page *page) {
  cascade_Rule pink = {
    .selector.subject.classes = CLASSES(name("text"), name("text")),
    .declarations = DECLARATIONS(declare("color", "pink")),
  };
  recolors_all(cascade_Page_add_rule(page, HER_RULE, &pink, NO_ID));
  recolors_all(cascade_Page_move_rule(page, HER_RULE, id_of(THEME_RULE)));
  count(cascade_Page_replace_rule(page, HER_RULE, &pink));
  count(cascade_Page_remove_rule(page, HER_RULE));
}

static void read_each_element(cascade_Page *page) {
  for (int64_t id = MAIN; id <= ELEMENTS; id++) {
    cascade_ExplanationOrProblem why = cascade_Page_explain(page, id, bytes("color"));
    EXPECT(why.kind == cascade_ExplanationOrProblem_ok && has_color(page, id, "white"));
    cascade_drop_Explanation(&why.ok);
  }
}

// This is processor time, which other programs hardly affect.
static double time_ms(void (*task)(cascade_Page *), cascade_Page *page) {
  clock_t start = clock();
  task(page);
  return (clock() - start) * 1e3 / CLOCKS_PER_SEC;
}

// `task` has to leave a page as it found it.
static bool is_as_fast(const char *what, void (*task)(cascade_Page *), cascade_Page *plain, cascade_Page *themed) {
  for (int i = 0; i < TRIES; i++) {
    double without = time_ms(task, plain), with = time_ms(task, themed);
    printf("%10.3f ms, or %10.3f ms with unused rules  %s\n", without, with, what);
    if (with <= MAX_SLOWDOWN * without) return true;
  }
  return false;
}

int main(void) {
  cascade_Page plain = new_page(0), themed = new_page(UNUSED_RULES);
  int slow = !is_as_fast("switch the theme off and on", switch_theme, &plain, &themed)
    + !is_as_fast("move a branch out and back", move_branch, &plain, &themed)
    + !is_as_fast("remove a branch and add it again", rebuild_branch, &plain, &themed)
    + !is_as_fast("retag and move each leaf", edit_each_leaf, &plain, &themed)
    + !is_as_fast("add, move, replace and remove a rule", edit_rule, &plain, &themed)
    + !is_as_fast("read and explain each color", read_each_element, &plain, &themed);
  EXPECT(slow == 0);
  cascade_drop_Page(&plain);
  cascade_drop_Page(&themed);
}
