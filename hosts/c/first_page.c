#include <stdio.h>
#include "cascade.h"

// The library's text is bytes and a size, with no zero after them.
#define NAME(text) {(uint8_t *)text, sizeof text - 1, 0}
#define TEXT(text) (int)(text).size, (const char *)(text).data

static bool succeeds(cascade_ChangesOrProblem edit) {
  if (edit.kind != cascade_ChangesOrProblem_ok) return false;
  cascade_drop_Changes(&edit.ok);  // A builder would first redraw edit.ok.changed.
  return true;
}

int main(void) {
  cascade_Property color = {.name = NAME("color"), .is_inherited = true, .initial = NAME("black")};
  cascade_PageOrProblem made = cascade_Page_new((cascade_PropertySlice){&color, 1});
  if (made.kind != cascade_PageOrProblem_ok) return 1;
  cascade_Page *page = &made.ok;

  // Element 1 is <h1 class="title">, and has no parent.
  cascade_IntOrNone none = {.is_some = false};
  cascade_U8List title = NAME("title");
  cascade_Tag heading = {.kind = NAME("h1"), .classes = {&title, 1, 0}};
  if (!succeeds(cascade_Page_add_element(page, 1, none, &heading))) return 1;

  // Rule 1 is .title { color: red }, and rule 2 is h1 { color: purple }. Each goes at the end.
  cascade_Declaration red = {.property = NAME("color"), .value = NAME("red")};
  cascade_Declaration purple = {.property = NAME("color"), .value = NAME("purple")};
  cascade_Rule first = {.selector.subject.classes = {&title, 1, 0}, .declarations = {&red, 1, 0}};
  cascade_Rule second = {.selector.subject.kind = NAME("h1"), .declarations = {&purple, 1, 0}};
  if (!succeeds(cascade_Page_add_rule(page, 1, &first, none))) return 1;
  if (!succeeds(cascade_Page_add_rule(page, 2, &second, none))) return 1;

  cascade_Bytes property = {color.name.data, color.name.size};
  cascade_ExplanationOrProblem why = cascade_Page_explain(page, 1, property);
  if (why.kind != cascade_ExplanationOrProblem_ok) return 1;
  printf("The heading is %.*s.\n", TEXT(why.ok.value));
  for (size_t i = 0; i < why.ok.losers.size; i++) {
    cascade_Loser loser = why.ok.losers.data[i];
    cascade_Str reason = cascade_Reason_message(loser.reason);
    printf("Rule %lld lost: %.*s.\n", (long long)loser.contender.source.rule, TEXT(reason));
  }

  cascade_drop_Explanation(&why.ok);
  cascade_drop_Page(page);
}
