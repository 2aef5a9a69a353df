# cascade
A library for a page builder written in C. The builder parses and previews. It gives the library
elements, their inline styles, and rules that select by kind, class, HTML id, parent or ancestor. The
library keeps each element's final values current, says which elements each edit changed, and
explains why one declaration beat another:

    Why is <h1 class=title> red?
      .banner h1 { color: red } wins
      h1 { color: purple } loses: the winning rule is more specific
      body { color: purple } on <body> loses: it's only inherited, and the winner applies directly to the element

That's from the demo, hosts/c/fan_page.c, which is the place to start. To build and run it:

    stet release cascade.stet --lib c -o dist/c
    cc -O2 -iquote dist/c hosts/c/fan_page.c dist/c/cascade_rt.c dist/c/libcascade.a -pthread -o dist/fan_page
    dist/fan_page

## Calling it
dist/c/cascade.h documents each type and function. These all begin with `cascade_Page_`.

| Function | What it does | Free the result with |
|-|-|-|
| `new` | Makes a page from your list of properties: each one's name, whether it's inherited, and its initial value | `cascade_drop_Page` |
| `add_element`, `set_tag`, `move_element`, `remove_element` | Edit the tree, and return the changed and removed elements | `cascade_drop_Changes` |
| `set_inline_style` | Replaces an element's own declarations, or with none clears them, and returns the changed elements | `cascade_drop_Changes` |
| `add_rule`, `replace_rule`, `move_rule`, `remove_rule` | Edit the rules, and return the changed elements | `cascade_drop_Changes` |
| `value` | Returns one of an element's final values | Nothing, as it's borrowed |
| `values` | Returns all of them, none marked important | `cascade_drop_DeclarationList` |
| `explain` | Returns a value, the declaration that won, and each loser with its reason | `cascade_drop_Explanation` |

- You choose the ids of elements and rules, and any `int64_t` will do.
- A tag or a pattern may have an `html_id`, a declaration may be `is_important`, and a rule may be a
  browser default, with `is_default`. Leave those zero if you don't use them. NOTES.md says who wins.
- In an explanation, check each contender's `source.kind` first. It says whether `source.rule` has a
  rule's id, or `source.inline_style` an element's. Its `rank` has `is_important`,
  `specificity.html_ids`, and an `origin`, which is a page's rule, a browser default or inline.
- Check each result's `kind`. A refusal is a `cascade_Problem`, with nothing to free.
  `cascade_Problem_message` and `cascade_Reason_message` give English text.
- Names and values are bytes with no zero after them, and are compared exactly. So fold case, expand
  shorthands and write equal values the same way first. For `h1, h2 { … }`, add two rules. Take
  `!important` off a value and set `is_important`.
- The one special value is a declaration's `inherit`, spelled exactly so. If it wins, the element gets
  its parent's final value, or at a root the initial one, whether or not the property is inherited.
  The explanation then stops at the winner's `element`, so ask about that one's parent for the rest.
- Leave `capacity` 0 in the lists that you pass. The library copies what it keeps.
- What `value` returns lasts until the page's next edit, so copy it before you pass it to one.
- Use a page from one thread at a time.
- Running out of memory, or passing a relation, a reason or a problem that's none of its constants,
  aborts the process. To carry on instead, give the page a `cascade_Heap` of its own, and make every
  call for it inside `cascade_TRY` with that heap, from `new` to each `drop` (see cascade_rt.h). A
  call that stops then frees the page **and every result that you still hold from it**, so don't
  read or drop those. Either way the library's page is lost, so keep your own copy of hers.
- No call loads a whole stylesheet. Add its rules one by one, and each restyles what it matches.

## Speed
The library sets no limit on a page's size. With 100,000 elements, 2,000 rules and 50 properties, a
small edit took under 0.1 ms, recoloring every element took under 1 s, and the program used 96 MB.
hosts/c/large.c measures these. Two things cost more:
- An edit's time grows with the square of the page's depth, and limiting that is the builder's job.
  Recoloring a chain of nested elements takes milliseconds for 500 of them, 0.1 s for 2,000, 3 s for
  10,000 and half a minute for 32,000.
- If all of a rule's names are on the page, before an edit or after it, the rule is tried on each
  element that has its subject's HTML id, or else its first class, or else its kind. So adding
  `.sidebar div` or `.btn.primary` takes 20 to 40 ms if 100,000 elements are `div` or `.btn`, however
  few of them match. If you can, list a subject's rarest class first. Likewise a retag or a move
  searches the element's descendants, if such a rule might start or stop matching one. Both happen
  even if only a margin changes: replacing `body > div { margin: 1 }` takes about 20 ms with 100,000
  `div`s inside the one that it matches.

A change to a property that isn't inherited, such as a margin, only reaches the children whose winning
declaration of it says `inherit`. The library keeps a list of those, so the others cost no time. With
a rule like `* { box-sizing: inherit }`, the page above took 110 MB, and passing a new value down to
every element took 0.3 s. With 25 such properties it took 214 MB and 0.6 s.

A rule that asks anywhere for a kind, a class or an HTML id that no element has is set aside, and
doesn't slow an edit or an explanation. Adding, replacing or removing one takes no longer on a larger
page: adding 2,000 rules like `.unused div` to 100,000 `div`s took 2 ms. Such rules still take some
bookkeeping in two cases, neither of which grows with the page:
- An edit that gives a page its first element with a name, or takes its last, may file that name's
  rules again, even one like `.dark .unused` that still can't match. That took 2 ms for 10,000 of them,
  and 25 ms for 100,000.
- Putting a rule before another renumbers all the rules. That took 0.01 ms with 10,000 set aside, and
  0.3 ms with 100,000.

## What's proved
These hold for every page, after any edits. meaning.stet says what an element's final value is, and
the claims on the exports in cascade.stet hold the library to that.
- **Who wins.** `value` and `values` return the final values, and never stale ones. Among all the
  declarations that apply directly to an element, the strongest level wins (NOTES.md lists the six),
  then the more specific, then the later rule, and then the later declaration. An inherited value is
  used only if none of them sets the property, or the winner says `inherit`. Two pages show the same
  values if they have the same properties, elements and inline styles, and the same rules in the same
  order, whatever edits made them.
- **What `inherit` does.** A winner that says exactly that gives the parent's final value, or at a root
  the initial one, for any property. Any other value, and an initial one, is used as it's written.
  A declaration's value has no bearing on whether it wins.
- **What a selector means.** `nav > ul a` matches just the `a`s that are inside a `ul` whose parent is
  a `nav`. That needn't be the nearest `ul`. The same goes for any selector, and its specificity is its
  count of HTML ids, classes and kinds.
- **What an edit does.** It makes the change that was asked for, and puts a rule just where it was
  asked to. Other elements keep their tags, parents and inline styles, and other rules keep their
  contents and order. Removing an element removes its descendants, and all their inline styles. A new
  element has no inline style.
- **The changed list.** It has exactly the elements that are new or whose final values differ, and
  the removed list exactly those that are gone. Each is in order of id, with no repeats.
- **Refusals.** Every valid call succeeds. Any other is refused with a problem that's true of it,
  and changes nothing.
- **Explanations.** One has the element's final value, and the declaration that won, if any did. That
  declaration gave the value, or else says `inherit`. The losers are all the other declarations of the
  property that apply to the element, or to an ancestor if the property is inherited. But if the winner
  says `inherit`, those from further up than it are left out.
- **An explanation's details.** Each loser is there once, with the first reason that's true of it.
  They come nearest first, and then strongest first. The winner and each loser have their value as
  written, their real source, importance, origin, specificity and order, and the nearest element that
  they apply to, with the distance to it.
- **Which rules are set aside.** After each edit, they're exactly those that ask anywhere for a kind, a
  class or an HTML id that no element has. The time that this saves is only tested.
- **No call panics or runs forever,** unless a count passes 2^63. That would take that many edits of
  one page's rules, or a selector with that many classes. Those two counts are checked at run time.

The proofs are about the Stet source, and suppose that memory and stack don't run out. They say
nothing of how long a call takes, and don't cover what C passes in. The library checks a relation, a
reason or a problem at run time, and has to trust pointers and sizes.

## What's only tested
- That an edit restyles no more than it could affect (NOTES.md says what that means), and its
  `restyled` count. That it restyles enough is proved.
- That rules for unused names and other elements' inline styles don't slow an edit or an explanation,
  apart from the bookkeeping under Speed, and that editing such a rule takes no longer on a larger
  page. hosts/c/unused_rules_each_call.c times each kind of call with them and without, for each sort of name in
  each part of a selector. hosts/c/unused_rules_three_pages.c times three large pages.
- That a box's new inline margin takes no longer for the children that don't inherit it, which
  hosts/c/heirs.c times.
- The English of each reason and each problem.
- Calling it from C, its speed, and that a deep page needs no deep stack. test/hosts.sh runs the C
  callers, and checks the demo and hosts/c/tests.c for leaks.

A proof would share a mistake in meaning.stet, or in what selector.stet says a selector means. So
random editing sessions are also compared with a slow model that uses neither (sessions.tests and
model.tests). They check each refusal. After each edit that succeeds, they check its lists, how much
it restyled, and all the values and explanations. tests/ has examples, by subject.
