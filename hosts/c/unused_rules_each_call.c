// A theme has thousands of rules that fit no element of her page. They mustn't be tried on each
// element, so each kind of call should take about as long with them as without, wherever their
// selectors have the unused name. The same goes for other elements' inline styles.
#include "css.h"
#include "timing.h"

enum { BODY, MAIN };
enum { WIDTH = 8 };
enum { THEME_RULE = -1, HER_RULE = -2 };

// Adds MAIN and its descendants, whose ids go up to `elements`.
static void add_branch(cascade_Page *page, int64_t elements) {
  add_element(page, MAIN, id_of(BODY), "div.text");
  fill_branch(page, MAIN, elements, WIDTH, "div.text");
}

// Makes <body class=dark>, and a rule that turns any <div class=text> in it white.
static cascade_Page new_body(void) {
  cascade_Page page = NEW_PAGE(COLOR);
  add_element(&page, BODY, NO_ID, "body.dark");
  add_rule(&page, THEME_RULE, ".dark .text", declare("color", "white"));
  return page;
}

static cascade_Page new_plain_page(int64_t elements) {
  cascade_Page page = new_body();
  add_branch(&page, elements);
  return page;
}

static void add_unused_rule(cascade_Page *page, int id, const char *selector) {
  EXPECT(add_rule(page, id, selector, declare("color", "red")).restyled == 0);
}

// Adds styled elements beside <body>, and rules that each ask somewhere for an HTML id that's unused.
// An element has #used, and two others have #retagged and #removed until the rules are in.
static void add_unused_ids(cascade_Page *page, int64_t elements, int rules) {
  const int64_t used = elements + 1, retagged = used + 1, branch = used + 2, removed = used + 3;
  add_element(page, used, NO_ID, "aside#used");
  add_element(page, retagged, NO_ID, "aside#retagged");
  add_element(page, branch, NO_ID, "aside");
  add_element(page, removed, id_of(branch), "aside#removed");
  for (int64_t id = removed + 1; id <= 2 * elements; id++) add_element(page, id, NO_ID, "aside");
  for (int64_t id = used; id <= 2 * elements; id++) set_style(page, id, declare("color", "red"));

  static const char *const shapes[] = {
    ".dark * #unused%d",
    ".dark #unused%d .text",
    "#unused%d #used *",
    "#used #unused .text",
    "#retagged .dark .text",
    ".dark #removed *",
  };
  for (int id = 0; id < rules; id++) add_unused_rule(page, id, shapes[id % COUNT(shapes)]);

  retag(page, retagged, "aside");
  remove_element(page, branch);
}

static void switch_theme(cascade_Page *page, int64_t elements) {
  EXPECT(retag(page, BODY, "body").changed == elements);
  EXPECT(retag(page, BODY, "body.dark").changed == elements);
}

static void move_branch(cascade_Page *page, int64_t elements) {
  EXPECT(move_element(page, MAIN, NO_ID).changed == elements);
  EXPECT(move_element(page, MAIN, id_of(BODY)).changed == elements);
}

static void rebuild_branch(cascade_Page *page, int64_t elements) {
  EXPECT(remove_element(page, MAIN).removed == elements);
  add_branch(page, elements);
}

static void retag_and_move(cascade_Page *page, int64_t first, int64_t last, const char *tag) {
  for (int64_t id = first; id <= last; id++) {
    retag(page, id, tag);
    move_element(page, id, id_of(BODY));
    move_element(page, id, parent_in_branch(id, MAIN, WIDTH));
    retag(page, id, "div.text");
  }
}

static void edit_each_leaf(cascade_Page *page, int64_t elements) {
  retag_and_move(page, elements / 2, elements, "div.text.dark");
}

static void edit_each_parent_of_leaves(cascade_Page *page, int64_t elements) {
  retag_and_move(page, elements / WIDTH / 2, elements / WIDTH - 1, "div#used.text.dark");
}

static void retag_box(cascade_Page *page, int64_t elements) {
  (void)elements;
  for (int i = 0; i < 100; i++) EXPECT(retag(page, BODY, i % 2 == 0 ? "body.dark.wide" : "body.dark").restyled == 1);
}

static void style_each_leaf(cascade_Page *page, int64_t elements) {
  for (int64_t id = elements / 2; id <= elements; id++) {
    EXPECT(set_style(page, id, declare("color", "pink")).changed == 1);
    EXPECT(clear_style(page, id).restyled == 1);
  }
}

static void edit_unused_rule(cascade_Page *page, const char *selector) {
  cascade_Declaration red = declare("color", "red");
  for (int i = 0; i < 1000; i++) {
    EXPECT(add_rule(page, HER_RULE, selector, red).restyled == 0);
    replace_rule(page, HER_RULE, selector, red);
    move_rule(page, HER_RULE, NO_ID);
    remove_rule(page, HER_RULE);
  }
}

static void edit_rule(cascade_Page *page, int64_t elements) {
  cascade_Declaration pink = declare("color", "pink");
  EXPECT(add_rule(page, HER_RULE, ".text.text", pink).changed == elements);
  EXPECT(move_rule(page, HER_RULE, id_of(THEME_RULE)).changed == elements);
  replace_rule(page, HER_RULE, ".text.text", pink);
  remove_rule(page, HER_RULE);
}

static void read_each_element(cascade_Page *page, int64_t elements) {
  for (int64_t id = MAIN; id <= elements; id++) {
    cascade_ExplanationOrProblem why = cascade_Page_explain(page, id, bytes("color"));
    EXPECT(why.kind == cascade_ExplanationOrProblem_ok && has_color(page, id, "white"));
    cascade_drop_Explanation(&why.ok);
  }
}

static const struct { const char *what; void (*run)(cascade_Page *page, int64_t elements); } calls[] = {
  {"switch the theme off and on", switch_theme},
  {"move a branch out and back", move_branch},
  {"remove a branch and add it again", rebuild_branch},
  {"retag and move each leaf", edit_each_leaf},
  {"retag and move each parent of leaves", edit_each_parent_of_leaves},
  {"retag the box that holds the rest", retag_box},
  {"set and clear each leaf's inline style", style_each_leaf},
  {"add, move, replace and remove a rule", edit_rule},
  {"read and explain each color", read_each_element},
};

// Returns how many kinds of call are slower on the themed page.
static int count_slow(cascade_Page *plain, cascade_Page *themed, int64_t elements) {
  int slow = 0;
  for (size_t i = 0; i < COUNT(calls); i++) {
    slow += !IS_AS_FAST(calls[i].what, calls[i].run(plain, elements), calls[i].run(themed, elements));
  }
  return slow;
}

// Nor is such a rule tried on each element when it's edited, so a page with hardly any is as slow.
static bool is_quick_to_edit(cascade_Page *themed, const char *selector) {
  cascade_Page small = new_body();
  bool is_quick = IS_AS_FAST("add, replace, move and remove an unused rule",
                             edit_unused_rule(&small, selector), edit_unused_rule(themed, selector));
  cascade_drop_Page(&small);
  return is_quick;
}

static void time_large_pages(int64_t elements, int rules) {
  cascade_Page plain = new_plain_page(elements), with_classes = new_plain_page(elements), with_ids = new_plain_page(elements);
  puts("Rules for unused classes");
  for (int id = 0; id < rules; id++) add_unused_rule(&with_classes, id, ".dark .unused%d");
  EXPECT(count_slow(&plain, &with_classes, elements) == 0);

  puts("Rules for unused HTML ids, and other elements' inline styles");
  add_unused_ids(&with_ids, elements, rules);
  EXPECT(count_slow(&plain, &with_ids, elements) == 0 && is_quick_to_edit(&with_ids, ".dark #unused .text"));

  cascade_drop_Page(&plain);
  cascade_drop_Page(&with_classes);
  cascade_drop_Page(&with_ids);
}

// A theme has this many rules, whose selector asks for a name that the pages don't have.
typedef struct { const char *selector; int rules; } Theme;

// How a theme came to be on a page that has nothing called `unused`.
typedef enum { LOADED_FIRST, LOADED_LAST, NAME_RETAGGED, NAME_REMOVED, HISTORY_COUNT } History;
static const char *const history_names[] = {"loaded first", "loaded last", "after a retag", "after a removal"};

static void add_theme(cascade_Page *page, Theme theme) {
  for (int id = 0; id < theme.rules; id++) add_rule(page, id, theme.selector, declare("color", "red"));
}

// An element beside <body> has the selector's other names, and has `text` until the branch does.
static cascade_Page new_themed_page(int64_t elements, Theme theme, History history) {
  enum { USED = -1, BRANCH = -2, LOST = -3 };
  cascade_Page page = new_body();
  if (history == LOADED_FIRST) add_theme(&page, theme);
  add_element(&page, USED, NO_ID, "div#used.dark.wide.text");
  if (history == NAME_RETAGGED || history == NAME_REMOVED) {
    add_element(&page, BRANCH, NO_ID, "aside");
    add_element(&page, LOST, id_of(BRANCH), "unused#unused.unused");
    add_theme(&page, theme);
    if (history == NAME_RETAGGED) retag(&page, LOST, "aside");
    if (history == NAME_REMOVED) remove_element(&page, BRANCH);
  }
  add_branch(&page, elements);
  retag(&page, USED, "div#used.dark.wide");
  if (history == LOADED_LAST) add_theme(&page, theme);
  return page;
}

// Puts an unused kind, class or HTML id in each part of a selector, alone or among names that are used.
static void time_each_selector(int64_t elements, int rules) {
  static const char *const places[] = {"%s", ".wide %s", ".dark > * > %s", "%s .text", "%s > div *", ".dark %s .text"};
  static const char *const patterns[] = {
    "unused", "unused.text", "unused#used",
    ".unused", ".unused.text", ".text.unused", ".dark.unused.wide", "div.unused", "#used.unused",
    "#unused", "div#unused.text",
  };

  cascade_Page plain = new_plain_page(elements);
  for (size_t place = 0; place < COUNT(places); place++) {
    for (size_t pattern = 0; pattern < COUNT(patterns); pattern++) {
      char selector[128];
      snprintf(selector, sizeof selector, places[place], patterns[pattern]);
      for (History history = 0; history < HISTORY_COUNT; history++) {
        printf("%s, %s\n", selector, history_names[history]);
        cascade_Page themed = new_themed_page(elements, (Theme){selector, rules}, history);
        EXPECT(count_slow(&plain, &themed, elements) == 0 && is_quick_to_edit(&themed, selector));
        cascade_drop_Page(&themed);
      }
    }
  }
  cascade_drop_Page(&plain);
}

int main(void) {
  time_each_selector(400, 1000);
  time_large_pages(20000, 10000);
}
