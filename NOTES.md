# Notes

## Open questions
None.

## Rules that always hold
1. What I see is the strongest declaration that applies directly. From the strongest down, the levels
   are: important in a browser default, important inline, important in a page's rule, inline, in a
   page's rule, and in a browser default. Within a level the more specific wins, then the later
   rule, and then the later declaration in the same rule or inline style.
2. An inherited value, even an important or inline one, never beats a declaration that applies
   directly. It only shows if there's none, or if the winner asks for it with `inherit`. Such a
   declaration wins or loses like any other. If it wins I see the parent's final value, or at a root
   the initial one.
3. The changed list has exactly the elements whose final values differ after an edit. The same value
   from a different source isn't a change, even if it was the initial value.
4. What I see is never stale: after any edits, each value is what a fresh page would give.
5. An explanation names what I really see, and every declaration that lost, once, with the first
   reason that's true of it.
6. An edit is only refused for something that's really wrong with it, and then changes nothing.
7. An edit restyles only what it could affect, though an element's values may then turn out the same.
   Adding, retagging or moving an element could affect it, and each descendant that a rule starts or
   stops matching. An inline edit could affect just its element. A rule edit could affect the elements
   that the rule matches or matched, even if it loses there or is sent again unchanged. A child follows
   only if it has a new value to inherit, so a box's new margin reaches just the children whose winning
   margin says `inherit`.
8. No call crashes or hangs the builder, which would lose my unsaved page. The exceptions are running
   out of memory and passing a constant that doesn't exist.
9. A rule that asks anywhere for a kind, a class or an HTML id that no element has doesn't slow my
   edits or explanations, apart from the bookkeeping that README.md times. Adding, replacing or
   removing it takes no longer on a larger page. It keeps its place in the order, and applies from the
   very edit that makes it match.

## Other rules that a user would notice
- More HTML ids are more specific, then more classes, then more kinds, counted over the whole
  selector. A parent counts no more than an ancestor, and a repeated name counts each time.
- An HTML id is unrelated to the element's number, and an empty one means none. Elements may share
  one, and then all match. A retag replaces it along with the kind and classes.
- An inline style stays with its element through retags and moves.
- A page may have several roots. The order of siblings isn't kept, since no selector can see it.
- Browser defaults and the page's rules share one set of ids and one order. A rule keeps its place
  when it's replaced, even if that changes which it is, and its id has no bearing on the order.
- A removed element's or rule's id can be used again.
- A rule or an inline style that names a property which the page doesn't have is refused whole.
- If several things are wrong with a call, the refusal may name any one of them.
- A loser from further up than the winner is only inherited, or further up if the winner is inherited
  too. Any other gets the first of these that's true: the winner is important and it isn't; it's a
  browser default and the winner isn't; the winner is an important browser default and it isn't a
  default; the winner is inline and it's in a rule; it's less specific; it's earlier; it's set again.
  Each reason's English is true of an inline style too, wherever it can be about one.
