// A box has many children, which all say `box-sizing: inherit`, and one says `margin: inherit` too.
// A new margin mustn't visit the others, so it should take about as long as in a box of one.
#include "css.h"
#include "timing.h"

enum { CHILDREN = 100000, EDITS = 5000 };
enum { BOX, HEIR };

static cascade_Page new_box(int64_t children) {
  cascade_Page page = NEW_PAGE(MARGIN, {name("box-sizing"), false, name("content-box")});
  add_rule(&page, 0, "*", declare("box-sizing", "inherit"));
  add_element(&page, BOX, NO_ID, "div");
  fill_branch(&page, BOX, children, children, "div");
  set_style(&page, HEIR, declare("margin", "inherit"));
  return page;
}

static void change_margins(cascade_Page *page) {
  for (int i = 0; i < EDITS; i++) {
    Counts counts = set_style(page, BOX, declare("margin", i % 2 == 0 ? "1px" : "2px"));
    EXPECT(counts.changed == 2 && counts.restyled == 2);
  }
}

int main(void) {
  cascade_Page small = new_box(1), large = new_box(CHILDREN);
  EXPECT(IS_AS_FAST("change a box's margin", change_margins(&small), change_margins(&large)));

  EXPECT(set_style(&large, BOX, declare("box-sizing", "border-box")).changed == 1 + CHILDREN);
  EXPECT(remove_element(&large, BOX).removed == 1 + CHILDREN);
  cascade_drop_Page(&small);
  cascade_drop_Page(&large);
}
