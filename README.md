# cascade
This library works out how each element of a web page should look, and explains why. It's for a page
builder written in C, whose users want to know why a heading refuses to turn purple.

The builder does the parsing and the preview. It gives the library the page's elements, their inline
styles, and rules that select by kind, class, HTML id, parent or ancestor. The library settles the
rules that compete, passes inherited values down, and says which elements each edit changed. For any
value, it can name the declaration that won and say why each of the others lost.

## A first program
This program is hosts/c/first_page.c. It makes a page with one heading and two rules, and then asks
about the heading's color.

```c
#include <stdio.h>
#include "cascade.h"

// The library's text is bytes and a size, with no zero after them.
#define NAME(text) {(uint8_t *)text, sizeof text - 1, 0}
#define TEXT(text) (int)(text).size, (const char *)(text).data

static bool succeeds(cascade_ChangesOrProblem edit) {
  if (edit.kind != cascade_ChangesOrProblem_ok) return false;
  cascade_drop_Changes(&edit.ok);  // A builder would first redraw edit.ok.changed.
  return true;
}

int main(void) {
  cascade_Property color = {.name = NAME("color"), .is_inherited = true, .initial = NAME("black")};
  cascade_PageOrProblem made = cascade_Page_new((cascade_PropertySlice){&color, 1});
  if (made.kind != cascade_PageOrProblem_ok) return 1;
  cascade_Page *page = &made.ok;

  // Element 1 is <h1 class="title">, and has no parent.
  cascade_IntOrNone none = {.is_some = false};
  cascade_U8List title = NAME("title");
  cascade_Tag heading = {.kind = NAME("h1"), .classes = {&title, 1, 0}};
  if (!succeeds(cascade_Page_add_element(page, 1, none, &heading))) return 1;

  // Rule 1 is .title { color: red }, and rule 2 is h1 { color: purple }. Each goes at the end.
  cascade_Declaration red = {.property = NAME("color"), .value = NAME("red")};
  cascade_Declaration purple = {.property = NAME("color"), .value = NAME("purple")};
  cascade_Rule first = {.selector.subject.classes = {&title, 1, 0}, .declarations = {&red, 1, 0}};
  cascade_Rule second = {.selector.subject.kind = NAME("h1"), .declarations = {&purple, 1, 0}};
  if (!succeeds(cascade_Page_add_rule(page, 1, &first, none))) return 1;
  if (!succeeds(cascade_Page_add_rule(page, 2, &second, none))) return 1;

  cascade_Bytes property = {color.name.data, color.name.size};
  cascade_ExplanationOrProblem why = cascade_Page_explain(page, 1, property);
  if (why.kind != cascade_ExplanationOrProblem_ok) return 1;
  printf("The heading is %.*s.\n", TEXT(why.ok.value));
  for (size_t i = 0; i < why.ok.losers.size; i++) {
    cascade_Loser loser = why.ok.losers.data[i];
    cascade_Str reason = cascade_Reason_message(loser.reason);
    printf("Rule %lld lost: %.*s.\n", (long long)loser.contender.source.rule, TEXT(reason));
  }

  cascade_drop_Explanation(&why.ok);
  cascade_drop_Page(page);
}
```

You need `stet`, and GCC or Clang. Run these commands in this folder to build the library and the
program, and to run it.

```sh
stet build --lib c cascade.stet -o dist/c
cc -iquote dist/c hosts/c/first_page.c dist/c/cascade_rt.c dist/c/libcascade.a -pthread -o dist/first_page
dist/first_page
```

The program prints this.

```text
The heading is red.
Rule 2 lost: the winning rule is more specific.
```

A longer demo, hosts/c/fan_page.c, builds in the same way. It adds nested elements, inline styles,
`!important` and browser defaults. For a library that you'll ship, write `stet release` in place of
`stet build`. A release also proves the claims and runs the tests.

## What's proved
The library is written in Stet, whose compiler proves claims about the code. The rules in this list
are proved for every page, after any edits. meaning.stet says what an element's final value is, and the
claims on the exports in cascade.stet hold the library to that.
- **Who wins.** The values that you read are the final ones, and are never stale. Among all the
  declarations that apply directly to an element, the strongest level wins (NOTES.md lists the six),
  then the more specific, then the later rule, and then the later declaration. An inherited value is
  used only if none of them sets the property, or the winner says `inherit`. Two pages show the same
  values if they have the same properties, elements and inline styles, and the same rules in the same
  order, whatever edits made them.
- **What `inherit` does.** A winner that says exactly that gives the parent's final value, or at a root
  the initial one, for any property. Any other value, and an initial one, is used as it's written.
  A declaration's value has no bearing on whether it wins.
- **What a selector means.** `nav > ul a` matches just the `a`s that are inside a `ul` whose parent is
  a `nav`. That needn't be the nearest `ul`. The same goes for any selector, and its specificity is its
  count of HTML ids, classes and kinds.
- **What an edit does.** It makes the change that was asked for, and puts a rule just where it was
  asked to. Other elements keep their tags, parents and inline styles, and other rules keep their
  contents and order. Removing an element removes its descendants, and all their inline styles. A new
  element has no inline style.
- **The changed list.** It has exactly the elements that are new or whose final values differ, and
  the removed list exactly those that are gone. Each is in order of id, with no repeats.
- **Refusals.** Every valid call succeeds. Any other is refused with a problem that's true of it,
  and changes nothing.
- **Explanations.** One has the element's final value, and the declaration that won, if any did. That
  declaration gave the value, or else says `inherit`. The losers are all the other declarations of the
  property that apply to the element, or to an ancestor if the property is inherited. But if the winner
  says `inherit`, those from further up than it are left out.
- **An explanation's details.** Each loser is there once, with the first reason that's true of it.
  They come nearest first, and then strongest first. The winner and each loser have their value as
  written, their real source, importance, origin, specificity and order, and the nearest element that
  they apply to, with the distance to it.
- **Which rules are set aside.** After each edit, they're exactly those that ask anywhere for a kind, a
  class or an HTML id that no element has. The time that this saves is only tested.
- **No call panics or runs forever,** unless a count passes 2^63. That would take that many edits of
  one page's rules, or a selector with that many classes. Those two counts are checked at run time.

The proofs are about the Stet source, and suppose that memory and stack don't run out. They say
nothing of how long a call takes, and don't cover what C passes in. The library checks a relation, a
reason or a problem at run time, and has to trust pointers and sizes.

## What's only tested
- It's proved that an edit restyles enough. That it restyles no more than it could affect (rule 7 in
  NOTES.md) is only tested, and so is its `restyled` count.
- Timings check that rules for unused names cost as little as rule 9 says.
  hosts/c/unused_rules_each_call.c times each kind of call with them and without, for each sort of name
  in each part of a selector. hosts/c/unused_rules_three_pages.c times three large pages. The first
  also checks that other elements' inline styles don't slow an edit or an explanation.
- hosts/c/heirs.c checks that a box's new inline margin takes no longer for the children that don't
  inherit it.
- Tests check the English of each reason and each problem.
- test/hosts.sh tests calling the library from C, its speed, and that a deep page needs no deep stack.
  It runs the program above and the other C callers, and checks that program, the demo and
  hosts/c/tests.c for leaks.

A proof would share a mistake in meaning.stet, or in what selector.stet says a selector means. So
random editing sessions are also compared with a slow model that uses neither (sessions.tests and
model.tests). They check each refusal. After each edit that succeeds, they check its lists, how much
it restyled, and all the values and explanations. The folder tests/ has examples,
with a file for each subject.

## Calling it
dist/c/cascade.h documents each type and function. The names in this table all begin with
`cascade_Page_`.

| Function | What it does | Free the result with |
|-|-|-|
| `new` | Makes a page from your list of properties: each one's name, whether it's inherited, and its initial value | `cascade_drop_Page` |
| `add_element`, `set_tag`, `move_element`, `remove_element` | Edit the tree, and return the changed and removed elements | `cascade_drop_Changes` |
| `set_inline_style` | Replaces an element's own declarations, or with none clears them, and returns the changed elements | `cascade_drop_Changes` |
| `add_rule`, `replace_rule`, `move_rule`, `remove_rule` | Edit the rules, and return the changed elements | `cascade_drop_Changes` |
| `value` | Returns one of an element's final values | Nothing, as it's borrowed |
| `values` | Returns all of them, none marked important | `cascade_drop_DeclarationList` |
| `explain` | Returns a value, the declaration that won, and each loser with its reason | `cascade_drop_Explanation` |

- You choose the ids of elements and rules, and any `int64_t` will do.
- A tag or a pattern may have an `html_id`, a declaration may be `is_important`, and a rule may be a
  browser default, with `is_default`. Leave those zero if you don't use them. NOTES.md says who wins.
- In an explanation, check each contender's `source.kind` first. It says whether `source.rule` has a
  rule's id, or `source.inline_style` an element's. Its `rank` has `is_important`,
  `specificity.html_ids`, and an `origin`, which is a page's rule, a browser default or inline.
- Check each result's `kind`. A refusal is a `cascade_Problem`, with nothing to free.
  `cascade_Problem_message` and `cascade_Reason_message` give English text.
- Names and values are bytes with no zero after them, and are compared exactly. So fold case, expand
  shorthands and write equal values the same way first. For `h1, h2 { … }`, add two rules. Take
  `!important` off a value and set `is_important`.
- The one special value is a declaration's `inherit`. If an explanation's winner says that, ask about
  the parent of the winner's `element` to learn where the value came from.
- Leave `capacity` 0 in the lists that you pass. The library copies what it keeps.
- What `value` returns lasts until the page's next edit, so copy it before you pass it to one.
- Use a page from one thread at a time.
- Running out of memory, or passing a relation, a reason or a problem that's none of its constants,
  aborts the process. To carry on instead, give the page a `cascade_Heap` of its own, and make every
  call for it inside `cascade_TRY` with that heap, from `new` to each `drop` (see cascade_rt.h). A
  call that stops then frees the page **and every result that you still hold from it**, so don't
  read or drop those. Either way the library's page is lost, so keep your own copy of hers.
- No call loads a whole stylesheet. Add its rules one by one, and each restyles what it matches.

## Times and limits
The library sets no limit on a page's size. With 100,000 elements, 2,000 rules and 50 properties, a
small edit took under 0.1 ms, recoloring every element took under 1 s, and the program used 96 MB.
hosts/c/large.c measures these. Two things cost more:
- An edit's time grows with the square of the page's depth, and limiting that is the builder's job.
  Recoloring a chain of nested elements takes milliseconds for 500 of them, 0.1 s for 2,000, 3 s for
  10,000 and half a minute for 32,000.
- If all of a rule's names are on the page, before an edit or after it, the rule is tried on each
  element that has its subject's HTML id, or else its first class, or else its kind. So adding
  `.sidebar div` or `.btn.primary` takes 20 to 40 ms if 100,000 elements are `div` or `.btn`, however
  few of them match. If you can, list a subject's rarest class first. Likewise a retag or a move
  searches the element's descendants, if such a rule might start or stop matching one. Both happen
  even if only a margin changes: replacing `body > div { margin: 1 }` takes about 20 ms with 100,000
  `div`s inside the one that it matches.

The library keeps a list of the children that say `inherit` for a property that isn't inherited, so
that a box's new margin spends no time on its other children. With a rule like
`* { box-sizing: inherit }`, the page above took 110 MB, and passing a new value down to every element
took 0.3 s. With 25 such properties it took 214 MB and 0.6 s.

Rules for names that no element has are set aside, so adding 2,000 rules like `.unused div` to 100,000
`div`s took 2 ms. They still take some bookkeeping in two cases, neither of which grows with the page:
- An edit that gives a page its first element with a name, or takes its last, may file that name's
  rules again, even one like `.dark .unused` that still can't match. That took 2 ms for 10,000 of them,
  and 25 ms for 100,000.
- Putting a rule before another renumbers all the rules. That took 0.01 ms with 10,000 set aside, and
  0.3 ms with 100,000.

## Finding your way in the code
- cascade.stet has the exports and their claims. harms.stet proves that a few things which would hurt
  a page's author never happen.
- tree.stet keeps the elements, and sheet.stet keeps the rules and inline styles. selector.stet matches
  a selector, and marks.stet and roster.stet find the rules that are worth trying.
- After an edit, stale.stet finds the elements whose rules changed, and restyle.stet goes through them
  and their children. element_style.stet and contest.stet work out one element's values.
- explain.stet builds an explanation.
- meaning.stet, settled.stet, ranks.stet, reach.stet and proofs/ are there for the proofs.

To check a change, run `stet prove --thorough`, and then `stet test --thorough --scripts`.
