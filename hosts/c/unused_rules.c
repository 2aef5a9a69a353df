// A theme has thousands of rules that fit no element of her page. They mustn't be tried on each
// element, so an edit should take about as long with them as without.
#include <time.h>
#include "checks.h"

// Trying each rule on each element is over 30 times slower, so the limit leaves room for noise.
enum { ELEMENTS = 20000, UNUSED_RULES = 10000, MAX_SLOWDOWN = 6, TRIES = 3 };
enum { BODY, MAIN };

// Adds `.dark .CLASS { color: white }`.
static void add_dark_rule(cascade_Page *page, int64_t id, const char *class_name) {
  cascade_Rule rule = {
    .selector.steps = STEPS({.pattern.classes = CLASSES(name("dark")), .relation = cascade_Relation_ancestor}),
    .selector.subject.classes = CLASSES(name(class_name)),
    .declarations = DECLARATIONS({name("color"), name("white")}),
  };
  count(cascade_Page_add_rule(page, id, &rule, NO_ID));
}

// Makes <body class=dark>, with a tree of <div class=text> in it that one rule turns white.
static cascade_Page new_page(int unused_rules) {
  cascade_Property color = {name("color"), true, name("black")};
  cascade_PageOrProblem made = cascade_Page_new((cascade_PropertySlice){&color, 1});
  EXPECT(made.kind == cascade_PageOrProblem_ok);

  cascade_Tag body = {name("body"), CLASSES(name("dark"))}, text = {name("div"), CLASSES(name("text"))};
  count(cascade_Page_add_element(&made.ok, BODY, NO_ID, &body));
  for (int64_t id = MAIN; id <= ELEMENTS; id++) {
    count(cascade_Page_add_element(&made.ok, id, id_of((id + 6) / 8), &text));
  }

  for (int id = 0; id < unused_rules; id++) {
    char unused[32];
    snprintf(unused, sizeof unused, "unused%d", id);
    add_dark_rule(&made.ok, id, unused);
  }
  add_dark_rule(&made.ok, -1, "text");
  return made.ok;
}

static void recolors_all(cascade_ChangesOrProblem result) { EXPECT(count(result).changed == ELEMENTS); }

static void switch_theme(cascade_Page *page) {
  recolors_all(cascade_Page_set_tag(page, BODY, &(cascade_Tag){.kind = name("body")}));
  recolors_all(cascade_Page_set_tag(page, BODY, &(cascade_Tag){name("body"), CLASSES(name("dark"))}));
}

// This is processor time, which other programs hardly affect.
static double time_ms(void (*task)(cascade_Page *), cascade_Page *page) {
  clock_t start = clock();
  task(page);
  return (clock() - start) * 1e3 / CLOCKS_PER_SEC;
}

// `task` has to leave a page as it found it.
static bool is_as_fast(const char *what, void (*task)(cascade_Page *), cascade_Page *plain, cascade_Page *themed) {
  for (int i = 0; i < TRIES; i++) {
    double without = time_ms(task, plain), with = time_ms(task, themed);
    printf("%10.3f ms, or %10.3f ms with unused rules  %s\n", without, with, what);
    if (with <= MAX_SLOWDOWN * without) return true;
  }
  return false;
}

int main(void) {
  cascade_Page plain = new_page(0), themed = new_page(UNUSED_RULES);
  EXPECT(is_as_fast("switch the theme off and on", switch_theme, &plain, &themed));
  cascade_drop_Page(&plain);
  cascade_drop_Page(&themed);
}
