// A theme has thousands of rules that fit no element of her page. They mustn't be tried on each
// element, so any call should take about as long with them as without. The same goes for other
// elements' inline styles.
#include "css.h"
#include "timing.h"

enum { BODY, MAIN };
enum { THEME_RULE = -1, HER_RULE = -2 };

// The size of the pages that are being timed, and of their theme.
static int64_t elements;
static int unused_rules;

// A selector that asks for a name which those pages don't have.
static char unused_selector[128];

static cascade_IntOrNone parent_of(int64_t id) { return id_of((id + 6) / 8); }

static void add_branch(cascade_Page *page) {
  cascade_Tag text = {.kind = name("div"), .classes = CLASSES(name("text"))};
  for (int64_t id = MAIN; id <= elements; id++) count(cascade_Page_add_element(page, id, parent_of(id), &text));
}

// Makes <body class=dark>, and a rule that turns any <div class=text> in it white.
static cascade_Page new_body(void) {
  cascade_Property color = {name("color"), true, name("black")};
  cascade_PageOrProblem made = cascade_Page_new((cascade_PropertySlice){&color, 1});
  EXPECT(made.kind == cascade_PageOrProblem_ok);
  add_element(&made.ok, BODY, NO_ID, "body.dark");
  add_rule(&made.ok, THEME_RULE, ".dark .text", declare("color", "white"));
  return made.ok;
}

static cascade_Page new_page(void) {
  cascade_Page page = new_body();
  add_branch(&page);
  return page;
}

static void add_unused_rule(cascade_Page *page, int id, const char *selector) {
  EXPECT(add_rule(page, id, selector, declare("color", "red")).restyled == 0);
}

static cascade_Tag aside(const char *html_id) { return (cascade_Tag){.kind = name("aside"), .html_id = name(html_id)}; }

// Adds styled elements beside <body>, and rules that each ask somewhere for an HTML id that's unused.
// An element has #used, and two others have #retagged and #removed until the rules are in.
static void add_unused_ids(cascade_Page *page) {
  const int64_t used = elements + 1, retagged = used + 1, branch = used + 2, removed = used + 3;
  cascade_Declaration red = declare("color", "red");
  for (int64_t id = used; id <= 2 * elements; id++) {
    cascade_Tag tag = aside(id == used ? "used" : id == retagged ? "retagged" : id == removed ? "removed" : "");
    count(cascade_Page_add_element(page, id, id == removed ? id_of(branch) : NO_ID, &tag));
    count(cascade_Page_set_inline_style(page, id, (cascade_DeclarationSlice){&red, 1}));
  }

  static const char *const shapes[] = {
    ".dark * #unused%d",
    ".dark #unused%d .text",
    "#unused%d #used *",
    "#used #unused .text",
    "#retagged .dark .text",
    ".dark #removed *",
  };
  for (int id = 0; id < unused_rules; id++) add_unused_rule(page, id, shapes[id % COUNT(shapes)]);

  cascade_Tag plain = aside("");
  count(cascade_Page_set_tag(page, retagged, &plain));
  count(cascade_Page_remove_element(page, branch));
}

static void recolors_all(cascade_ChangesOrProblem result) { EXPECT(count(result).changed == elements); }

static void switch_theme(cascade_Page *page) {
  recolors_all(cascade_Page_set_tag(page, BODY, &(cascade_Tag){.kind = name("body")}));
  recolors_all(cascade_Page_set_tag(page, BODY, &(cascade_Tag){.kind = name("body"), .classes = CLASSES(name("dark"))}));
}

static void move_branch(cascade_Page *page) {
  recolors_all(cascade_Page_move_element(page, MAIN, NO_ID));
  recolors_all(cascade_Page_move_element(page, MAIN, id_of(BODY)));
}

static void rebuild_branch(cascade_Page *page) {
  EXPECT(count(cascade_Page_remove_element(page, MAIN)).removed == elements);
  add_branch(page);
}

static void edit_each_leaf(cascade_Page *page) {
  cascade_Tag dark = {.kind = name("div"), .classes = CLASSES(name("text"), name("dark"))};
  for (int64_t id = elements / 2; id <= elements; id++) {
    count(cascade_Page_set_tag(page, id, &dark));
    count(cascade_Page_move_element(page, id, id_of(BODY)));
    count(cascade_Page_move_element(page, id, parent_of(id)));
    count(cascade_Page_set_tag(page, id, &(cascade_Tag){.kind = name("div"), .classes = CLASSES(name("text"))}));
  }
}

static void edit_each_parent_of_leaves(cascade_Page *page) {
  cascade_Tag dark = {.kind = name("div"), .classes = CLASSES(name("text"), name("dark")), .html_id = name("used")};
  for (int64_t id = elements / 16; id < elements / 8; id++) {
    count(cascade_Page_set_tag(page, id, &dark));
    count(cascade_Page_move_element(page, id, id_of(BODY)));
    count(cascade_Page_move_element(page, id, parent_of(id)));
    count(cascade_Page_set_tag(page, id, &(cascade_Tag){.kind = name("div"), .classes = CLASSES(name("text"))}));
  }
}

static void retag_box(cascade_Page *page) {
  for (int i = 0; i < 100; i++) EXPECT(retag(page, BODY, i % 2 == 0 ? "body.dark.wide" : "body.dark").restyled == 1);
}

static void style_each_leaf(cascade_Page *page) {
  cascade_Declaration pink = declare("color", "pink");
  for (int64_t id = elements / 2; id <= elements; id++) {
    EXPECT(count(cascade_Page_set_inline_style(page, id, (cascade_DeclarationSlice){&pink, 1})).changed == 1);
    EXPECT(count(cascade_Page_set_inline_style(page, id, (cascade_DeclarationSlice){0})).restyled == 1);
  }
}

static void edit_unused_rule(cascade_Page *page) {
  Room room = {0};
  cascade_Rule rule = read_rule(unused_selector, declare("color", "red"), &room);
  for (int i = 0; i < 1000; i++) {
    EXPECT(count(cascade_Page_add_rule(page, HER_RULE, &rule, NO_ID)).restyled == 0);
    count(cascade_Page_replace_rule(page, HER_RULE, &rule));
    count(cascade_Page_move_rule(page, HER_RULE, NO_ID));
    count(cascade_Page_remove_rule(page, HER_RULE));
  }
}

static void edit_rule(cascade_Page *page) {
  cascade_Rule pink = {
    .selector.subject.classes = CLASSES(name("text"), name("text")),
    .declarations = DECLARATIONS(declare("color", "pink")),
  };
  recolors_all(cascade_Page_add_rule(page, HER_RULE, &pink, NO_ID));
  recolors_all(cascade_Page_move_rule(page, HER_RULE, id_of(THEME_RULE)));
  count(cascade_Page_replace_rule(page, HER_RULE, &pink));
  count(cascade_Page_remove_rule(page, HER_RULE));
}

static void read_each_element(cascade_Page *page) {
  for (int64_t id = MAIN; id <= elements; id++) {
    cascade_ExplanationOrProblem why = cascade_Page_explain(page, id, bytes("color"));
    EXPECT(why.kind == cascade_ExplanationOrProblem_ok && has_color(page, id, "white"));
    cascade_drop_Explanation(&why.ok);
  }
}

// Returns how many kinds of call are slower on the themed page.
static int count_slow(cascade_Page *plain, cascade_Page *themed) {
  return !is_as_fast("switch the theme off and on", switch_theme, plain, themed)
    + !is_as_fast("move a branch out and back", move_branch, plain, themed)
    + !is_as_fast("remove a branch and add it again", rebuild_branch, plain, themed)
    + !is_as_fast("retag and move each leaf", edit_each_leaf, plain, themed)
    + !is_as_fast("retag and move each parent of leaves", edit_each_parent_of_leaves, plain, themed)
    + !is_as_fast("retag the box that holds the rest", retag_box, plain, themed)
    + !is_as_fast("set and clear each leaf's inline style", style_each_leaf, plain, themed)
    + !is_as_fast("add, move, replace and remove a rule", edit_rule, plain, themed)
    + !is_as_fast("read and explain each color", read_each_element, plain, themed);
}

// Nor is such a rule tried on each element when it's edited, so a page with hardly any is as slow.
static bool is_quick_to_edit(cascade_Page *themed) {
  cascade_Page small = new_body();
  bool is_quick = is_as_fast("add, replace, move and remove an unused rule", edit_unused_rule, &small, themed);
  cascade_drop_Page(&small);
  return is_quick;
}

static void time_large_pages(void) {
  elements = 20000;
  unused_rules = 10000;
  cascade_Page plain = new_page(), with_classes = new_page(), with_ids = new_page();
  puts("Rules for unused classes");
  for (int id = 0; id < unused_rules; id++) add_unused_rule(&with_classes, id, ".dark .unused%d");
  EXPECT(count_slow(&plain, &with_classes) == 0);

  puts("Rules for unused HTML ids, and other elements' inline styles");
  add_unused_ids(&with_ids);
  strcpy(unused_selector, ".dark #unused .text");
  EXPECT(count_slow(&plain, &with_ids) == 0 && is_quick_to_edit(&with_ids));

  cascade_drop_Page(&plain);
  cascade_drop_Page(&with_classes);
  cascade_drop_Page(&with_ids);
}

// How a theme came to be on a page that has nothing called `unused`.
typedef enum { LOADED_FIRST, LOADED_LAST, NAME_RETAGGED, NAME_REMOVED, HISTORY_COUNT } History;
static const char *const history_names[] = {"loaded first", "loaded last", "after a retag", "after a removal"};

static void add_theme(cascade_Page *page) {
  for (int id = 0; id < unused_rules; id++) add_rule(page, id, unused_selector, declare("color", "red"));
}

// An element beside <body> has the selector's other names, and has `text` until the branch does.
static cascade_Page new_themed_page(History history) {
  enum { USED = -1, BRANCH = -2, LOST = -3 };
  cascade_Page page = new_body();
  if (history == LOADED_FIRST) add_theme(&page);
  add_element(&page, USED, NO_ID, "div#used.dark.wide.text");
  if (history == NAME_RETAGGED || history == NAME_REMOVED) {
    add_element(&page, BRANCH, NO_ID, "aside");
    add_element(&page, LOST, id_of(BRANCH), "unused#unused.unused");
    add_theme(&page);
    if (history == NAME_RETAGGED) retag(&page, LOST, "aside");
    if (history == NAME_REMOVED) count(cascade_Page_remove_element(&page, BRANCH));
  }
  add_branch(&page);
  retag(&page, USED, "div#used.dark.wide");
  if (history == LOADED_LAST) add_theme(&page);
  return page;
}

// Puts an unused kind, class or HTML id in each part of a selector, alone or among names that are used.
static void time_each_selector(void) {
  static const char *const places[] = {"%s", ".wide %s", ".dark > * > %s", "%s .text", "%s > div *", ".dark %s .text"};
  static const char *const patterns[] = {
    "unused", "unused.text", "unused#used",
    ".unused", ".unused.text", ".text.unused", ".dark.unused.wide", "div.unused", "#used.unused",
    "#unused", "div#unused.text",
  };

  elements = 400;
  unused_rules = 1000;
  cascade_Page plain = new_page();
  for (size_t place = 0; place < COUNT(places); place++) {
    for (size_t pattern = 0; pattern < COUNT(patterns); pattern++) {
      snprintf(unused_selector, sizeof unused_selector, places[place], patterns[pattern]);
      for (History history = 0; history < HISTORY_COUNT; history++) {
        printf("%s, %s\n", unused_selector, history_names[history]);
        cascade_Page themed = new_themed_page(history);
        EXPECT(count_slow(&plain, &themed) == 0 && is_quick_to_edit(&themed));
        cascade_drop_Page(&themed);
      }
    }
  }
  cascade_drop_Page(&plain);
}

int main(void) {
  time_each_selector();
  time_large_pages();
}
