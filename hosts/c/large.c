// Edits pages that are far wider and deeper than a fan page, and prints how long each part takes.
// The optional argument multiplies their size.
#include <pthread.h>
#include <time.h>
#include "css.h"

enum { PROPERTIES = 50, CLASS_COUNT = 1000 };
static int64_t scale = 1;

static void lap(const char *what) {
  static double last;
  struct timespec time;
  clock_gettime(CLOCK_MONOTONIC, &time);
  double now = time.tv_sec * 1e3 + time.tv_nsec / 1e6;
  if (what) printf("%10.3f ms  %s\n", now - last, what);
  last = now;
}

static cascade_U8List numbered(int number) {
  static char names[CLASS_COUNT][16];
  snprintf(names[number], sizeof names[number], "n%d", number);
  return name(names[number]);
}

static cascade_Page new_empty_page(void) {
  cascade_Property properties[PROPERTIES] = {COLOR};
  for (int i = 1; i < PROPERTIES; i++) properties[i] = (cascade_Property){numbered(i), i % 2 == 0, name("none")};
  return new_page(properties, PROPERTIES);
}

// Each element has `width` children, and the last is a <p>.
static void edit_page(int64_t size, int64_t width, int64_t rule_count) {
  printf("%lld elements with %lld children each, %lld rules, %d properties\n",
         (long long)size, (long long)width, (long long)rule_count, PROPERTIES);
  cascade_Page page = new_empty_page();
  int64_t last = size - 1;
  lap(NULL);

  for (int64_t id = 0; id < size; id++) {
    cascade_Tag tag = {.kind = name(id == last ? "p" : "div"), .classes = CLASSES(numbered(id % CLASS_COUNT))};
    EXPECT(count(cascade_Page_add_element(&page, id, id == 0 ? NO_ID : parent_in_branch(id, 0, width), &tag)).restyled == 1);
  }
  lap("add the elements");

  for (int64_t id = 0; id < rule_count; id++) {
    cascade_Rule rule = {
      .selector.steps = STEPS({.pattern.classes = CLASSES(numbered(id % 7)), .relation = cascade_Relation_ancestor}),
      .selector.subject.classes = CLASSES(numbered(id % CLASS_COUNT)),
      .declarations = DECLARATIONS({.property = numbered(1 + id % (PROPERTIES - 1)), .value = numbered(id % 100)}),
    };
    count(cascade_Page_add_rule(&page, id, &rule, NO_ID));
  }
  add_rule(&page, -1, ".dark", declare("color", "white"));
  add_rule(&page, -2, ".dark > div p", declare("color", "pink"));
  lap("add the rules");

  EXPECT(retag(&page, 0, "div.dark").changed == size && has_color(&page, last, "pink"));
  lap("change every element's color");

  Counts unused = retag(&page, last - 1, "div.unused");
  EXPECT(unused.restyled <= 2);
  lap("change the class of an element near the bottom");

  cascade_ExplanationOrProblem why = cascade_Page_explain(&page, last, bytes("color"));
  EXPECT(why.kind == cascade_ExplanationOrProblem_ok && why.ok.losers.size == 1);
  cascade_drop_Explanation(&why.ok);
  lap("explain a color");

  move_element(&page, 1, NO_ID);
  EXPECT(has_color(&page, 1, "black"));
  move_element(&page, 1, id_of(0));
  EXPECT(has_color(&page, 1, "white") && has_color(&page, last, "pink"));
  lap("move a branch out and back");

  EXPECT(remove_element(&page, 0).removed == size);
  lap("remove everything");
  cascade_drop_Page(&page);
}

static void *run(void *unused) {
  edit_page(100000 * scale, 8, 2000);
  edit_page(100000 * scale, 100000 * scale / 2, 2000);
  edit_page(2000 * scale, 1, 20);
  return unused;
}

// The thread's stack is small, to show that a deep page doesn't need a deep stack.
int main(int argc, char **argv) {
  if (argc > 1) scale = atoi(argv[1]);
  EXPECT(scale >= 1);
  pthread_attr_t attributes;
  pthread_t thread;
  EXPECT(pthread_attr_init(&attributes) == 0 && pthread_attr_setstacksize(&attributes, 128 << 10) == 0);
  EXPECT(pthread_create(&thread, &attributes, run, NULL) == 0 && pthread_join(thread, NULL) == 0);
}
