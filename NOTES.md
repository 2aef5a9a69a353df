# Notes

## Open questions
- **Is an element that's added or removed "changed"?** It has final values on only one side of the
  edit. A new element is in the changed list, since the preview has to draw it. Removed elements
  come in a list of their own, so that the builder can look up every id in the changed list.
- **What is "more specific"?** The spec doesn't say, so it's as in CSS: more classes win, and then
  more kinds, counted over the whole selector. A parent counts no more than an ancestor.
- **Which values are inherited?** The builder says so when it makes a page, for each property,
  along with the value that the property has if no rule sets it.
- **What could an edit affect?** For an element, it's the element, and each descendant that a rule
  starts or stops matching. For a rule, it's the elements that the rule matches or matched, even if
  it loses there or is sent again unchanged. Children follow only if they have a new value to
  inherit. So an edit may restyle an element whose values then turn out the same.
- **How deep can a real page be?** There's no limit, and an edit's time grows with the square of the
  depth: milliseconds at 500 levels, but half a minute at 32,000. If the builder's parser can nest
  that far, as with unclosed tags, either it needs a limit or the library has to store more for
  each element.

## Rules that always hold
1. The more specific rule wins, and the later rule wins a tie.
2. An inherited value never beats a rule that matches the element directly.
3. The changed list has exactly the elements whose final values differ after an edit.
4. What I see is never stale: after any edits, each value is what a fresh page would give.
5. An explanation names the rule that I really see, and each rule that lost, with a true reason.
6. An edit is only refused for something that's really wrong with it, and then changes nothing.
7. An edit restyles only what it could affect.
8. No call crashes or hangs the builder, which would lose my unsaved page.

## Other rules that a user would notice
- A rule that names a property which the page doesn't have is refused whole. If it was to replace
  another, the old one stays in force.
- If several things are wrong with a call, the refusal may name any one of them.
- A rule that sets a property twice means the second, and the first is explained as a loser.
- A rule keeps its place when it's replaced, and its id has no bearing on the order.
- A class that a selector repeats counts each time toward its specificity, as in CSS.
- A rule that gives a property the value that it already had doesn't change the element, even if
  that's the initial value.
- An explanation lists a rule once for each time that it sets the property, at the nearest element
  that it matches. Rules on ancestors are left out if the property isn't inherited.
- A page may have several roots. The order of siblings isn't kept, since no selector can see it.
- Removing an element removes its descendants. A removed element's or rule's id can be used again.
