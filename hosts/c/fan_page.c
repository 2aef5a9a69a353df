// A tiny page builder. A heading refuses to turn purple, so its author asks why, and mends it.
// Then she has a link take the heading's color.
#include <stdio.h>
#include <stdlib.h>
#include "literals.h"

// The builder chooses the ids, so here they index its own source text.
enum { BODY, BANNER, HEADING, BAND_NAME, INTRO, LINK };
static const char *const element_source[] = {
  [BODY] = "<body>",
  [BANNER] = "<div class=banner>",
  [HEADING] = "<h1 class=title>",
  [BAND_NAME] = "<em>",
  [INTRO] = "<p>",
  [LINK] = "<a>",
};

enum { BODY_RULE, HER_RULE, THEME_RULE, HER_LINK_RULE, BROWSER_RULE };
static const char *rule_source[BROWSER_RULE + 1];

// The library's text has no zero byte after it, so it's printed with "%.*s".
#define TEXT(text) (int)(text).size, (const char *)(text).data

static _Noreturn void give_up(cascade_Problem problem) {
  cascade_Str message = cascade_Problem_message(problem);
  fprintf(stderr, "fan_page: %.*s\n", TEXT(message));
  exit(1);
}

// Redraws just the elements that an edit changed.
static void preview(const cascade_Page *page, cascade_ChangesOrProblem edit) {
  if (edit.kind == cascade_ChangesOrProblem_failed) give_up(edit.failed);
  if (edit.ok.changed.size == 0) puts("  nothing changes");
  for (size_t i = 0; i < edit.ok.changed.size; i++) {
    int64_t id = edit.ok.changed.data[i];
    cascade_BytesOrProblem color = cascade_Page_value(page, id, bytes("color"));
    if (color.kind == cascade_BytesOrProblem_failed) give_up(color.failed);
    printf("  %s is %.*s\n", element_source[id], TEXT(color.ok));
  }
  cascade_drop_Changes(&edit.ok);
}

static void add_element(cascade_Page *page, int64_t id, cascade_IntOrNone parent, cascade_Tag tag) {
  preview(page, cascade_Page_add_element(page, id, parent, &tag));
}

static void print_color(cascade_U8List color, bool is_important) {
  printf("color: %.*s%s", TEXT(color), is_important ? " !important" : "");
}

// Adds or replaces the rule `SOURCE { COLOR }`. `selector` is what a parser makes of `source`.
static void write_rule(cascade_Page *page, int64_t id, const char *source, cascade_Selector selector,
                       cascade_Declaration color) {
  cascade_Rule rule = {.selector = selector, .declarations = DECLARATIONS(color), .is_default = id == BROWSER_RULE};
  bool is_new = rule_source[id] == NULL;
  rule_source[id] = source;
  printf("%s %s { ", rule.is_default ? "The browser has" : is_new ? "Add" : "Change her rule to", source);
  print_color(color.value, color.is_important);
  puts(" }");
  preview(page, is_new ? cascade_Page_add_rule(page, id, &rule, NO_ID) : cascade_Page_replace_rule(page, id, &rule));
}

static void paste_style(cascade_Page *page, int64_t id, cascade_Declaration color) {
  printf("Paste style=\"");
  print_color(color.value, color.is_important);
  printf("\" into %s\n", element_source[id]);
  preview(page, cascade_Page_set_inline_style(page, id, (cascade_DeclarationSlice){&color, 1}));
}

static void print_contender(const cascade_Contender *contender) {
  bool is_inline = contender->source.kind == cascade_Source_inline_style;
  if (is_inline) printf("  style=\"");
  else printf("  %s { ", rule_source[contender->source.rule]);
  print_color(contender->value, contender->rank.is_important);
  printf(is_inline ? "\"" : " }");
  if (contender->distance > 0) printf(" on %s", element_source[contender->element]);
}

static void ask_why(const cascade_Page *page, int64_t id) {
  cascade_ExplanationOrProblem answer = cascade_Page_explain(page, id, bytes("color"));
  if (answer.kind == cascade_ExplanationOrProblem_failed) give_up(answer.failed);
  cascade_Explanation *why = &answer.ok;

  printf("Why is %s %.*s?\n", element_source[id], TEXT(why->value));
  if (why->winner.is_some) {
    print_contender(&why->winner.value);
    puts(" wins");
  } else {
    puts("  nothing gives it a color");
  }

  for (size_t i = 0; i < why->losers.size; i++) {
    cascade_Str reason = cascade_Reason_message(why->losers.data[i].reason);
    print_contender(&why->losers.data[i].contender);
    printf(" loses: %.*s\n", TEXT(reason));
  }
  cascade_drop_Explanation(why);
}

int main(void) {
  cascade_Property properties[] = {
    {.name = name("color"), .is_inherited = true, .initial = name("black")},
    {.name = name("border"), .is_inherited = false, .initial = name("none")},
  };
  cascade_PageOrProblem made = cascade_Page_new((cascade_PropertySlice){properties, COUNT(properties)});
  if (made.kind == cascade_PageOrProblem_failed) give_up(made.failed);
  cascade_Page *page = &made.ok;

  puts("Build the page");
  add_element(page, BODY, NO_ID, (cascade_Tag){.kind = name("body")});
  add_element(page, BANNER, id_of(BODY), (cascade_Tag){.kind = name("div"), .classes = CLASSES(name("banner"))});
  add_element(page, HEADING, id_of(BANNER), (cascade_Tag){.kind = name("h1"), .classes = CLASSES(name("title"))});
  add_element(page, BAND_NAME, id_of(HEADING), (cascade_Tag){.kind = name("em")});
  add_element(page, INTRO, id_of(BODY), (cascade_Tag){.kind = name("p")});

  cascade_StepList in_banner = STEPS({.pattern.classes = CLASSES(name("banner")), .relation = cascade_Relation_ancestor});
  cascade_Pattern body = {.kind = name("body")}, h1 = {.kind = name("h1")};
  cascade_Pattern title = {.classes = CLASSES(name("title"))};
  cascade_Selector banner_title = {.steps = in_banner, .subject = title};
  cascade_Declaration purple = declare("color", "purple");

  write_rule(page, THEME_RULE, ".banner h1", (cascade_Selector){.steps = in_banner, .subject = h1}, declare("color", "red"));
  write_rule(page, BODY_RULE, "body", (cascade_Selector){.subject = body}, purple);
  write_rule(page, HER_RULE, "h1", (cascade_Selector){.subject = h1}, purple);
  ask_why(page, HEADING);
  write_rule(page, HER_RULE, ".banner .title", banner_title, purple);

  paste_style(page, HEADING, declare("color", "green"));
  ask_why(page, HEADING);
  write_rule(page, HER_RULE, ".banner .title", banner_title, important(purple));
  ask_why(page, HEADING);

  cascade_Selector link = {.subject.kind = name("a")};
  write_rule(page, BROWSER_RULE, "a", link, declare("color", "blue"));
  puts("Put a link in the heading");
  add_element(page, LINK, id_of(HEADING), (cascade_Tag){.kind = name("a")});
  write_rule(page, HER_LINK_RULE, "a", link, declare("color", "inherit"));
  ask_why(page, LINK);

  cascade_drop_Page(page);
}
