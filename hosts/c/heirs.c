// A box has many children, which all say `box-sizing: inherit`, and one says `margin: inherit` too.
// A new margin mustn't visit the others, so it should take about as long as in a box of one.
#include <time.h>
#include "css.h"

// Visiting each child is hundreds of times slower, so the limit leaves room for noise.
enum { CHILDREN = 100000, EDITS = 5000, MAX_SLOWDOWN = 6, TRIES = 3 };
enum { BOX, HEIR };

static cascade_Page new_box(int64_t children) {
  cascade_Page page = NEW_PAGE(MARGIN, {name("box-sizing"), false, name("content-box")});
  add_rule(&page, 0, "*", declare("box-sizing", "inherit"));
  add_element(&page, BOX, NO_ID, "div");
  fill_branch(&page, BOX, children, children, "div");
  set_style(&page, HEIR, declare("margin", "inherit"));
  return page;
}

// Returns processor time, which other programs hardly affect.
static double time_margins_ms(cascade_Page *page) {
  clock_t start = clock();
  for (int i = 0; i < EDITS; i++) {
    Counts counts = set_style(page, BOX, declare("margin", i % 2 == 0 ? "1px" : "2px"));
    EXPECT(counts.changed == 2 && counts.restyled == 2);
  }
  return (clock() - start) * 1e3 / CLOCKS_PER_SEC;
}

int main(void) {
  cascade_Page small = new_box(1), large = new_box(CHILDREN);
  bool is_as_fast = false;
  for (int i = 0; i < TRIES && !is_as_fast; i++) {
    double with_one = time_margins_ms(&small), with_many = time_margins_ms(&large);
    printf("%10.3f ms, or %10.3f ms with many children  change a box's margin\n", with_one, with_many);
    is_as_fast = with_many <= MAX_SLOWDOWN * with_one;
  }
  EXPECT(is_as_fast);

  EXPECT(set_style(&large, BOX, declare("box-sizing", "border-box")).changed == 1 + CHILDREN);
  EXPECT(remove_element(&large, BOX).removed == 1 + CHILDREN);
  cascade_drop_Page(&small);
  cascade_drop_Page(&large);
}
