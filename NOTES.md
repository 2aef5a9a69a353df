# Notes

## Open questions
None.

## Rules that always hold
1. What I see is the strongest declaration that applies directly. From the strongest down, the levels
   are: important in a browser default, important inline, important in a page's rule, inline, in a
   page's rule, and in a browser default. Within a level the more specific wins, then the later
   rule, then the later declaration. One that says `inherit` wins or loses like any other, and if it
   wins I see the parent's final value, or at a root the initial value.
2. An inherited value, even an important or inline one, never beats a declaration that applies
   directly. It only shows if there's none, or if the winner asks for it with `inherit`.
3. The changed list has exactly the elements whose final values differ after an edit. The same value
   from a different source isn't a change.
4. What I see is never stale: after any edits, each value is what a fresh page would give.
5. An explanation names what I really see, and every declaration that lost, once, with the first
   reason that's true of it.
6. An edit is only refused for something that's really wrong with it, and then changes nothing.
7. An edit restyles only what it could affect.
8. No call crashes or hangs the builder, which would lose my unsaved page. The exceptions are running
   out of memory and passing a constant that doesn't exist. Either may stop a call, so the builder
   keeps its own copy of my page.
9. A rule that asks anywhere for a kind, a class or an HTML id that no element has doesn't slow my
   edits or explanations, apart from the bookkeeping below. Adding, replacing or removing it takes no
   longer on a larger page.
10. Such a rule keeps its place in the order, and applies from the very edit that makes it match.

## Other rules that a user would notice
- A new element is in the changed list, since the preview has to draw it. Removed elements come in a
  list of their own, so that the builder can look up every id in the changed list.
- More HTML ids are more specific, then more classes, then more kinds, counted over the whole
  selector. A parent counts no more than an ancestor, and a repeated name counts each time.
- The builder says which properties are inherited when it makes a page, along with the value that
  each has if nothing sets it.
- `inherit` works for any property, in a rule or inline. Any other spelling, such as `Inherit`, is
  ordinary text, and so is a property's initial value, even if that's `inherit`.
- Adding, retagging or moving an element could affect it, and each descendant that a rule starts or
  stops matching. An inline edit could affect just its element. A rule edit could affect the elements
  that the rule matches or matched, even if it loses there or is sent again unchanged. Children
  follow only if they have a new value to inherit. So an edit may restyle an element whose values
  then turn out the same.
- Changing a property that isn't inherited, such as a box's margin, doesn't restyle what's inside the
  box. The exception is a child whose winning declaration of that same property says `inherit`. It
  follows, since it would otherwise be stale (rule 4). The other children cost no time, except in
  finding what a rule matches.
- Where all of a rule's names are on the page, before an edit or after it, finding what the rule starts
  or stops matching may take longer with more elements, even if only a margin changes.
- No call loads a whole stylesheet. Each added rule restyles what it matches.
- Limiting a page's depth is the builder's job. The library sets no limit, and an edit's time grows
  with the square of the depth: milliseconds at 500 levels, but half a minute at 32,000.
- Inline styles on other elements don't slow an edit.
- Rules for unused names take bookkeeping in two cases. Putting a rule before another renumbers them
  with the rest. And when the page gains its first element with a name, or loses its last, the rules
  that ask for it may be filed again, even one like `.dark .unused` that still can't match. README.md
  has the times.
- An HTML id is compared exactly, and is unrelated to the element's number. Empty means none.
  Elements may share one, and then all match. A retag replaces it along with the kind and classes.
- An inline edit replaces the element's whole list, and an empty list clears it. The style survives
  retags and moves, and goes when its element is removed.
- A rule or an inline style that names a property which the page doesn't have is refused whole. If it
  was to replace another, the old one stays in force.
- If several things are wrong with a call, the refusal may name any one of them.
- A rule or an inline style that sets a property twice means the second, unless only the first is
  important. The other is explained as a loser.
- Browser defaults and the page's rules share one set of ids and one order. A rule keeps its place
  when it's replaced, even if that changes which it is, and its id has no bearing on the order.
- A declaration that gives a property the value that it already had doesn't change the element, even
  if that's the initial value.
- An explanation lists a rule once for each time that it sets the property, at the nearest element
  that it matches. Ancestors' rules and inline styles are left out if the property isn't inherited.
  Losers come nearest element first, and then strongest first.
- An explanation's value is the one that I see, and each declaration's is as written. If the winner
  says `inherit`, declarations from further up than it are left out, since they didn't lose to it.
  The builder can ask about the parent of the winner's element for the rest.
- Each reason's English is true of an inline style too, wherever it can be about one.
- A loser from further up than the winner is only inherited, or further up if the winner is inherited
  too. Any other gets the first of these that's true: the winner is important and it isn't; it's a
  browser default and the winner isn't; the winner is an important browser default and it isn't a
  default; the winner is inline and it's in a rule; it's less specific; it's earlier; it's set again.
- A page may have several roots. The order of siblings isn't kept, since no selector can see it.
- Removing an element removes its descendants. A removed element's or rule's id can be used again.
