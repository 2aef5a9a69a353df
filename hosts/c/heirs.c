// A box has many children, which all say `box-sizing: inherit`, and one says `margin: inherit` too.
// A new margin mustn't visit the others, so it should take about as long as in a box of one.
#include <time.h>
#include "checks.h"

// Visiting each child is hundreds of times slower, so the limit leaves room for noise.
enum { CHILDREN = 100000, EDITS = 5000, MAX_SLOWDOWN = 6, TRIES = 3 };
enum { BOX, HEIR };

static Counts set_style(cascade_Page *page, int64_t id, const char *property, const char *value) {
  cascade_Declaration style = declare(property, value);
  return count(cascade_Page_set_inline_style(page, id, (cascade_DeclarationSlice){&style, 1}));
}

static cascade_Page new_box(int64_t children) {
  cascade_Property properties[] = {{name("margin"), false, name("0")}, {name("box-sizing"), false, name("content-box")}};
  cascade_PageOrProblem made = cascade_Page_new((cascade_PropertySlice){properties, COUNT(properties)});
  EXPECT(made.kind == cascade_PageOrProblem_ok);

  cascade_Rule everything = {.declarations = DECLARATIONS(declare("box-sizing", "inherit"))};
  count(cascade_Page_add_rule(&made.ok, 0, &everything, NO_ID));
  for (int64_t id = BOX; id <= children; id++) {
    count(cascade_Page_add_element(&made.ok, id, id == BOX ? NO_ID : id_of(BOX), &(cascade_Tag){.kind = name("div")}));
  }
  set_style(&made.ok, HEIR, "margin", "inherit");
  return made.ok;
}

// Returns processor time, which other programs hardly affect.
static double time_margins_ms(cascade_Page *page) {
  clock_t start = clock();
  for (int i = 0; i < EDITS; i++) {
    Counts counts = set_style(page, BOX, "margin", i % 2 == 0 ? "1px" : "2px");
    EXPECT(counts.changed == 2 && counts.restyled == 2);
  }
  return (clock() - start) * 1e3 / CLOCKS_PER_SEC;
}

int main(void) {
  cascade_Page small = new_box(1), large = new_box(CHILDREN);
  bool is_as_fast = false;
  for (int i = 0; i < TRIES && !is_as_fast; i++) {
    double with_one = time_margins_ms(&small), with_many = time_margins_ms(&large);
    printf("%10.3f ms, or %10.3f ms with many children  change a box's margin\n", with_one, with_many);
    is_as_fast = with_many <= MAX_SLOWDOWN * with_one;
  }
  EXPECT(is_as_fast);

  EXPECT(set_style(&large, BOX, "box-sizing", "border-box").changed == 1 + CHILDREN);
  EXPECT(count(cascade_Page_remove_element(&large, BOX)).removed == 1 + CHILDREN);
  cascade_drop_Page(&small);
  cascade_drop_Page(&large);
}
