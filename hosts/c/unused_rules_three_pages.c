// She loads a theme whose rules ask for classes and kinds that are nowhere on her page. That once slowed
// three pages: one that's recolored, a box that's given a margin, and a long list that's rearranged.
// Each should be about as quick to edit with the theme as without.
#include "css.h"
#include "timing.h"

enum { RULES = 2000, ITEMS = 10000 };
enum { BODY, FIRST_LIST, SECOND_LIST, ROOT_LIST, FIRST_ITEM };

// Makes a <body> and its descendants, with `width` children each.
static cascade_Page new_body(int64_t size, int64_t width, const char *tag) {
  cascade_Page page = NEW_PAGE(COLOR, MARGIN);
  add_element(&page, BODY, NO_ID, "body");
  fill_branch(&page, BODY, size - 1, width, tag);
  return page;
}

static void changes_nothing(Counts counts) { EXPECT(counts.changed == 0); }

static void recolor(cascade_Page *page) {
  EXPECT(set_style(page, BODY, declare("color", "red")).changed == 3000);
  EXPECT(clear_style(page, BODY).changed == 3000);
}

static int count_slow_recolors(const char *selector, const char *tag) {
  printf("%s on 3,000 elements\n", selector);
  cascade_Page plain = new_body(3000, 8, tag), themed = new_body(3000, 8, tag);
  for (int id = 0; id < RULES; id++) changes_nothing(add_rule(&themed, id, selector, declare("margin", "1")));
  int slow = !IS_AS_FAST("recolor the page", recolor(&plain), recolor(&themed));
  cascade_drop_Page(&plain);
  cascade_drop_Page(&themed);
  return slow;
}

// One edit is too quick to time.
static void switch_margin(cascade_Page *page) {
  for (int i = 0; i < 20; i++) {
    Counts counts = retag(page, BODY, i % 2 == 0 ? "body.dark" : "body");
    EXPECT(counts.changed == 1 && counts.restyled == 1);
  }
}

static int count_slow_margins(int64_t size, int64_t width) {
  cascade_Page plain = new_body(size, width, "div"), themed = new_body(size, width, "div");
  add_rule(&plain, 1, ".dark", declare("margin", "8px"));
  add_rule(&themed, 1, ".dark", declare("margin", "8px"));

  static const char *const selectors[] = {".dark .unused", ".dark video"};
  int slow = 0;
  for (size_t i = 0; i < COUNT(selectors); i++) {
    printf("%s on %lld elements with %lld children each\n", selectors[i], (long long)size, (long long)width);
    changes_nothing(add_rule(&themed, 2, selectors[i], declare("color", "white")));
    slow += !IS_AS_FAST("give a box its margin by a class", switch_margin(&plain), switch_margin(&themed));
    remove_rule(&themed, 2);
  }
  cascade_drop_Page(&plain);
  cascade_drop_Page(&themed);
  return slow;
}

static cascade_Page new_lists(void) {
  cascade_Page page = new_body(ROOT_LIST, 2, "ul");
  retag(&page, BODY, "body.dark");
  add_element(&page, ROOT_LIST, NO_ID, "ul");
  for (int64_t id = FIRST_ITEM; id < FIRST_ITEM + ITEMS; id++) {
    add_element(&page, id, id_of(FIRST_LIST), "li");
    add_element(&page, id + ITEMS, id_of(id), "a");
  }
  return page;
}

static void move_items(cascade_Page *page, int64_t list) {
  for (int64_t id = FIRST_ITEM; id < FIRST_ITEM + ITEMS; id++) changes_nothing(move_element(page, id, id_of(list)));
}

static void retag_items(cascade_Page *page, const char *tag) {
  for (int64_t id = FIRST_ITEM; id < FIRST_ITEM + ITEMS; id++) changes_nothing(retag(page, id, tag));
}

static void visit_second_list(cascade_Page *page) {
  move_items(page, SECOND_LIST);
  move_items(page, FIRST_LIST);
}

static void visit_root_list(cascade_Page *page) {
  move_items(page, ROOT_LIST);
  move_items(page, SECOND_LIST);
}

static void darken_items(cascade_Page *page) {
  retag_items(page, "li.dark");
  retag_items(page, "li");
}

static int count_slow_list_edits(void) {
  puts(".dark .unused%d on 10,000 list items");
  cascade_Page plain = new_lists(), themed = new_lists();
  for (int id = 0; id < RULES; id++) changes_nothing(add_rule(&themed, id, ".dark .unused%d", declare("color", "white")));

  int slow = !IS_AS_FAST("move each to the second list and back", visit_second_list(&plain), visit_second_list(&themed));
  move_items(&plain, SECOND_LIST);
  move_items(&themed, SECOND_LIST);
  slow += !IS_AS_FAST("move each to the third list and back", visit_root_list(&plain), visit_root_list(&themed));
  move_items(&plain, ROOT_LIST);
  move_items(&themed, ROOT_LIST);
  slow += !IS_AS_FAST("retag each and back", darken_items(&plain), darken_items(&themed));
  cascade_drop_Page(&plain);
  cascade_drop_Page(&themed);
  return slow;
}

int main(void) {
  int slow = count_slow_recolors(".u%d div", "div");
  slow += count_slow_recolors("u%d div", "div");
  slow += count_slow_recolors(".box.u%d", "div.box");
  slow += count_slow_margins(100000, 8);
  slow += count_slow_margins(10000, 1);
  slow += count_slow_list_edits();
  EXPECT(slow == 0);
}
