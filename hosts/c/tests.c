// Calls each export from C. The rules themselves are tested in Stet, so this is about what crosses
// the boundary, and who owns it.
#include "checks.h"

enum { BODY = 1, HEADING, EMPHASIS };

static bool has_ids(cascade_IntList actual, cascade_IntList wanted) {
  return actual.size == wanted.size
    && (wanted.size == 0 || memcmp(actual.data, wanted.data, wanted.size * sizeof(int64_t)) == 0);
}

#define IDS(...) ((cascade_IntList){(int64_t[]){__VA_ARGS__}, COUNT(((int64_t[]){__VA_ARGS__})), 0})
#define NO_IDS ((cascade_IntList){0})

static bool changes(cascade_ChangesOrProblem result, cascade_IntList changed) {
  if (result.kind != cascade_ChangesOrProblem_ok) return false;
  bool is_right = has_ids(result.ok.changed, changed);
  cascade_drop_Changes(&result.ok);
  return is_right;
}

static bool is_refused(cascade_ChangesOrProblem result, cascade_Problem problem) {
  return result.kind == cascade_ChangesOrProblem_failed && result.failed == problem;
}

// Makes <body><h1 class="title"><em>.
static cascade_Page new_page(void) {
  cascade_Property properties[] = {
    {.name = name("color"), .is_inherited = true, .initial = name("black")},
    {.name = name("border"), .is_inherited = false, .initial = name("")},
  };
  cascade_PageOrProblem made = cascade_Page_new((cascade_PropertySlice){properties, COUNT(properties)});
  EXPECT(made.kind == cascade_PageOrProblem_ok);

  cascade_Tag body = {.kind = name("body")}, emphasis = {.kind = name("em")};
  cascade_Tag heading = {.kind = name("h1"), .classes = CLASSES(name("title"))};
  EXPECT(changes(cascade_Page_add_element(&made.ok, BODY, NO_ID, &body), IDS(BODY)));
  EXPECT(changes(cascade_Page_add_element(&made.ok, HEADING, id_of(BODY), &heading), IDS(HEADING)));
  EXPECT(changes(cascade_Page_add_element(&made.ok, EMPHASIS, id_of(HEADING), &emphasis), IDS(EMPHASIS)));
  return made.ok;
}

// Adds the rule `KIND { color: COLOR }`.
static cascade_ChangesOrProblem paint(cascade_Page *page, int64_t id, const char *kind, const char *color) {
  cascade_Rule rule = {
    .selector.subject.kind = name(kind),
    .declarations = DECLARATIONS(declare("color", color)),
  };
  return cascade_Page_add_rule(page, id, &rule, NO_ID);
}

static void test_values(cascade_Page *page) {
  cascade_Rule rule = {
    .selector.steps = STEPS({.pattern.kind = name("body"), .relation = cascade_Relation_parent}),
    .selector.subject.classes = CLASSES(name("title")),
    .declarations = DECLARATIONS(declare("color", "red"), declare("border", "thin")),
  };
  EXPECT(changes(cascade_Page_add_rule(page, 1, &rule, NO_ID), IDS(HEADING, EMPHASIS)));
  EXPECT(changes(paint(page, 2, "h1", "purple"), NO_IDS));

  cascade_DeclarationListOrProblem values = cascade_Page_values(page, EMPHASIS);
  EXPECT(values.kind == cascade_DeclarationListOrProblem_ok && values.ok.size == 2);
  cascade_Declaration color = values.ok.data[0], border = values.ok.data[1];
  EXPECT(is_text(color.property.data, color.property.size, "color"));
  EXPECT(is_text(color.value.data, color.value.size, "red") && border.value.size == 0);
  cascade_drop_DeclarationList(&values.ok);
}

static void test_the_callers_memory_is_not_kept(cascade_Page *page) {
  char *kind = strdup("h1"), *color = strdup("purple");
  EXPECT(changes(paint(page, 1, kind, color), IDS(HEADING, EMPHASIS)));
  kind[0] = color[0] = 'x';
  free(kind);
  free(color);

  cascade_Tag heading = {.kind = name("h1")};
  EXPECT(changes(cascade_Page_add_element(page, INT64_MIN, NO_ID, &heading), IDS(INT64_MIN)));
  EXPECT(has_color(page, HEADING, "purple") && has_color(page, INT64_MIN, "purple"));
}

static void test_odd_input(cascade_Page *page) {
  EXPECT(changes(cascade_Page_add_rule(page, 1, &(cascade_Rule){0}, NO_ID), NO_IDS));
  EXPECT(changes(paint(page, 2, "", "caf\xe9"), IDS(BODY, HEADING, EMPHASIS)));  // This isn't UTF-8.
  EXPECT(has_color(page, BODY, "caf\xe9"));
}

static void test_element_edits(cascade_Page *page) {
  EXPECT(changes(paint(page, 1, "h2", "red"), NO_IDS));
  cascade_Tag smaller = {.kind = name("h2")};
  EXPECT(changes(cascade_Page_set_tag(page, HEADING, &smaller), IDS(HEADING, EMPHASIS)));
  EXPECT(changes(cascade_Page_move_element(page, EMPHASIS, id_of(BODY)), IDS(EMPHASIS)));
  EXPECT(is_refused(cascade_Page_move_element(page, BODY, id_of(HEADING)), cascade_Problem_inside_itself));

  cascade_ChangesOrProblem result = cascade_Page_remove_element(page, BODY);
  EXPECT(result.kind == cascade_ChangesOrProblem_ok);
  EXPECT(has_ids(result.ok.removed, IDS(BODY, HEADING, EMPHASIS)) && result.ok.changed.size == 0);
  cascade_drop_Changes(&result.ok);
}

static void test_rule_edits(cascade_Page *page) {
  cascade_Rule pink = {.selector.subject.kind = name("em"), .declarations = DECLARATIONS(declare("color", "pink"))};
  EXPECT(changes(paint(page, 1, "em", "red"), IDS(EMPHASIS)));
  EXPECT(changes(cascade_Page_add_rule(page, 2, &pink, id_of(1)), NO_IDS));
  EXPECT(changes(cascade_Page_move_rule(page, 2, NO_ID), IDS(EMPHASIS)));
  EXPECT(changes(cascade_Page_replace_rule(page, 1, &pink), NO_IDS));
  EXPECT(changes(cascade_Page_remove_rule(page, 2), NO_IDS));
  EXPECT(is_refused(cascade_Page_remove_rule(page, 2), cascade_Problem_unknown_rule));
  EXPECT(has_color(page, EMPHASIS, "pink"));
}

static void test_explanations(cascade_Page *page) {
  EXPECT(changes(paint(page, 1, "h1", "red"), IDS(HEADING, EMPHASIS)));
  EXPECT(changes(paint(page, 2, "body", "purple"), IDS(BODY)));
  cascade_ExplanationOrProblem result = cascade_Page_explain(page, HEADING, bytes("color"));
  EXPECT(result.kind == cascade_ExplanationOrProblem_ok);

  // An explanation owns its text, so it outlives the rules that it's about.
  EXPECT(changes(cascade_Page_remove_rule(page, 2), IDS(BODY)));
  cascade_Explanation why = result.ok;
  EXPECT(why.winner.is_some && why.winner.value.source.rule == 1 && why.losers.size == 1);
  EXPECT(why.losers.data[0].reason == cascade_Reason_only_inherited);
  cascade_Contender loser = why.losers.data[0].contender;
  EXPECT(loser.source.rule == 2 && loser.element == BODY && loser.distance == 1);
  EXPECT(is_text(loser.value.data, loser.value.size, "purple"));
  cascade_drop_Explanation(&result.ok);
}

static void test_a_real_pages_styles(cascade_Page *page) {
  cascade_Rule rule = {
    .selector.subject.html_id = name("top"),
    .declarations = DECLARATIONS(declare("color", "red")),
    .is_default = true,
  };
  cascade_Tag heading = {.kind = name("h1"), .html_id = name("top")};
  EXPECT(changes(cascade_Page_add_rule(page, HEADING, &rule, NO_ID), NO_IDS));  // It has its element's number.
  EXPECT(changes(cascade_Page_set_tag(page, HEADING, &heading), IDS(HEADING, EMPHASIS)));

  char *color = strdup("purple");
  cascade_Declaration style = important(declare("color", color));
  EXPECT(changes(cascade_Page_set_inline_style(page, HEADING, (cascade_DeclarationSlice){&style, 1}), IDS(HEADING, EMPHASIS)));
  color[0] = 'x';
  free(color);
  EXPECT(has_color(page, EMPHASIS, "purple"));

  cascade_ExplanationOrProblem result = cascade_Page_explain(page, EMPHASIS, bytes("color"));
  EXPECT(result.kind == cascade_ExplanationOrProblem_ok && result.ok.winner.is_some && result.ok.losers.size == 1);
  cascade_Contender winner = result.ok.winner.value, loser = result.ok.losers.data[0].contender;
  EXPECT(winner.source.kind == cascade_Source_inline_style && winner.source.inline_style == HEADING);
  EXPECT(winner.rank.is_important && winner.rank.origin == cascade_Origin_inline_style);
  EXPECT(loser.source.kind == cascade_Source_rule && loser.source.rule == HEADING);
  EXPECT(!loser.rank.is_important && loser.rank.origin == cascade_Origin_browser_default);
  EXPECT(winner.rank.specificity.html_ids == 0 && loser.rank.specificity.html_ids == 1);
  cascade_drop_Explanation(&result.ok);

  EXPECT(changes(cascade_Page_set_inline_style(page, HEADING, (cascade_DeclarationSlice){0}), IDS(HEADING, EMPHASIS)));
  EXPECT(has_color(page, EMPHASIS, "red"));
}

static void test_refusals(cascade_Page *page) {
  cascade_Rule typo = {.declarations = DECLARATIONS(declare("color", "red"), declare("colour", "red"))};
  EXPECT(is_refused(cascade_Page_add_rule(page, 1, &typo, NO_ID), cascade_Problem_unknown_property));
  EXPECT(has_color(page, BODY, "black"));

  cascade_Str message = cascade_Problem_message(cascade_Problem_unknown_property);
  EXPECT(is_text((const uint8_t *)message.data, message.size, "the page has no property of that name"));
}

// Fills a page in a heap of its own, and then gives it a rule. Returns the first status that's bad.
static cascade_TryStatus try_page(cascade_Heap *heap, int64_t size, cascade_Relation relation) {
  cascade_Property color = {name("color"), true, name("black")};
  cascade_Tag tag = {.kind = name("p")};
  cascade_Rule rule = {.selector.steps = STEPS({.relation = relation})};
  cascade_PageOrProblem made;
  cascade_ChangesOrProblem edit;

  cascade_TryStatus status = cascade_try_Page_new(heap, (cascade_PropertySlice){&color, 1}, &made);
  for (int64_t id = 0; id < size && status == cascade_RETURNED; id++) {
    status = cascade_try_Page_add_element(heap, &made.ok, id, NO_ID, &tag, &edit);
    if (status == cascade_RETURNED) status = cascade_try_drop_Changes(heap, &edit.ok);
  }
  if (status == cascade_RETURNED) status = cascade_try_Page_add_rule(heap, &made.ok, 1, &rule, NO_ID, &edit);
  if (status == cascade_RETURNED) status = cascade_try_drop_Changes(heap, &edit.ok);
  if (status == cascade_RETURNED) status = cascade_try_drop_Page(heap, &made.ok);
  return status;
}

// This is README.md's way to survive a call that stops. Nothing leaks, and `page` isn't harmed.
static void test_a_stop_only_loses_its_heap(cascade_Page *page) {
  cascade_Heap roomy = {0}, tight = {.limit = 20000}, misused = {0};
  EXPECT(try_page(&roomy, 1000, cascade_Relation_parent) == cascade_RETURNED);
  EXPECT(try_page(&tight, 1000, cascade_Relation_parent) == cascade_OUT_OF_MEMORY);
  EXPECT(try_page(&misused, 1000, 7) == cascade_PANICKED);
  cascade_free_heap(&roomy);
  EXPECT(changes(paint(page, 1, "h1", "purple"), IDS(HEADING, EMPHASIS)));
}

int main(void) {
  void (*tests[])(cascade_Page *) = {
    test_values,
    test_the_callers_memory_is_not_kept,
    test_odd_input,
    test_element_edits,
    test_rule_edits,
    test_explanations,
    test_a_real_pages_styles,
    test_refusals,
    test_a_stop_only_loses_its_heap,
  };

  for (size_t i = 0; i < COUNT(tests); i++) {
    cascade_Page page = new_page();
    tests[i](&page);
    cascade_drop_Page(&page);
  }
}
