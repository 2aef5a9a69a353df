# cascade
A library for a page builder written in C. The builder parses and previews. It gives the library
elements, and rules that select by kind, class, parent or ancestor. The library keeps each element's
final values current, says which elements each edit changed, and explains why one rule beat another:

    Why is <h1 class=title> red?
      .banner h1 { color: red } wins
      h1 { color: purple } loses: the winning rule is more specific
      body { color: purple } on <body> loses: it's only inherited, and the winning rule matches the element directly

That's from the demo, hosts/c/fan_page.c, which is the place to start. To build and run it:

    stet release cascade.stet --lib c -o dist/c
    cc -O2 -iquote dist/c hosts/c/fan_page.c dist/c/cascade_rt.c dist/c/libcascade.a -pthread -o dist/fan_page
    dist/fan_page

## Calling it
dist/c/cascade.h documents each type and function. These all begin with `cascade_Page_`.

| Function | What it does | Free the result with |
|-|-|-|
| `new` | Makes a page from your list of properties: each one's name, whether it's inherited, and its initial value | `cascade_drop_Page` |
| `add_element`, `set_tag`, `move_element`, `remove_element` | Edit the tree, and return the changed and removed elements | `cascade_drop_Changes` |
| `add_rule`, `replace_rule`, `move_rule`, `remove_rule` | Edit the rules, and return the changed elements | `cascade_drop_Changes` |
| `value` | Returns one of an element's final values | Nothing, as it's borrowed |
| `values` | Returns all of them | `cascade_drop_DeclarationList` |
| `explain` | Returns a value, the rule that won, and each loser with its reason | `cascade_drop_Explanation` |

- You choose the ids of elements and rules, and any `int64_t` will do.
- Check each result's `kind`. A refusal is a `cascade_Problem`, with nothing to free.
  `cascade_Problem_message` and `cascade_Reason_message` give English text.
- Names and values are bytes with no zero after them, and are compared exactly. So fold case, expand
  shorthands and write equal values the same way first. For `h1, h2 { … }`, add two rules. No value
  is special, not even `inherit`, and there are no id selectors, inline styles or `!important`.
- Leave `capacity` 0 in the lists that you pass. The library copies what it keeps.
- What `value` returns lasts until the page's next edit, so copy it before you pass it to one.
- Use a page from one thread at a time.
- Running out of memory, or passing a `relation` that's neither constant, aborts the process. Inside
  `cascade_TRY` (see cascade_rt.h), it only loses the page.

## Speed
The library sets no limit on a page's size. With 100,000 elements, 2,000 rules and 50 properties, a
small edit took under 0.1 ms, recoloring every element took 1 s, and the program used 92 MB.
Restyling an element takes time in proportion to its depth, so recoloring a chain of 10,000 nested
elements also takes over a second. hosts/c/large.c measures these.

## What's proved
These hold for every call that returns. It isn't proved that no call panics.
- **Who wins.** Among the declarations that were found for an element, the more specific wins, and
  the later wins a tie. An inherited value is used only if none of them sets the property.
- **What a selector means.** Given an element's tag and its ancestors' tags, a selector matches
  exactly when some choice of ancestors fits it. Its specificity is its count of classes and kinds.
- **The changed list.** After any edit, it has exactly the elements whose stored values differ or are
  new, and the removed list exactly those that are gone. `value` and `values` return those values.
- **Refusals.** An edit that's refused changes nothing.
- **Reasons.** Each declaration that was found for an explanation is in it once, as the winner or as
  a loser, and each loser's reason is true.

## What's only tested
- That stored values are never stale. That covers finding an element's rules and ancestors, keeping
  the rules' order, and choosing what to restyle.
- That an explanation finds every rule, and agrees with the element's value.
- That an edit restyles no more than it could affect, and that only invalid edits are refused.

For these, random editing sessions are compared with a slow model (sessions.tests and model.tests),
and cascade.tests has examples. test/hosts.sh runs the C callers, and checks the demo and
hosts/c/tests.c for leaks.
