# Reviews

## 2027-01-07, at 8ef3914
**No bug found.** Everything below went through the released C library, from callers that aren't
committed.

### What was tried
- 1.3 million random edits against a new model, comparing which calls are refused, both lists, every
  value, and 3.2 million explanations with their reasons. The input had many ties, `inherit` and near
  misses of it, empty names, zero bytes, text that isn't UTF-8, the lowest and highest ids, shared
  HTML ids, a rule moved before itself, and pages with no properties. Each argument was overwritten
  and freed after its call. Some sessions ran under AddressSanitizer or valgrind.
- Running out of memory at about 950 points inside `cascade_TRY`, with nothing leaked. Passing the
  list from `values` back as a style and as a rule, reading an explanation after dropping its page,
  handing a page from thread to thread, and editing four pages at once.
- Times with 100,000 heirs, HTML ids or ids that differ only in their high bits, with 100 KB values,
  600 properties, 1,000 classes on an element, and a selector of 21 steps on a page 500 deep. Memory
  stayed level while 600,000 elements and rules came and went. The demo and large.c do as README.md
  says.

### For the owner to decide
1. **Should a rule for an unused ancestor class be set aside, as one for an unused HTML id is?** A
   theme's `.sidebar div` is tried on every `div`, even if nothing has that class. README.md gives
   the cost of adding one, but they add up, and they slow later edits too. The table has 2,000 rules,
   `.u0 div { margin: 1 }` to `.u1999 div { margin: 1 }`, none of which matches. The edit is an inline
   `color` on the root, which takes 0.3 s on large.c's page of the same size as the second row.

   | Page of `div`s | Adding the rules | The edit |
   |-|-|-|
   | 3,000, with 8 children each | 1.4 s | 0.4 s |
   | 100,000, with 8 children each | 66 s | 9.5 s |
   | 500, each inside the last | 5 s | 0.8 s, and as long to explain the deepest |

   `.u0 *` costs about the same. So README.md's "under 1 s", and NOTES.md's "milliseconds at 500
   levels", hold only with few such rules. It isn't counted as a bug, since README.md names the cost,
   and only a page far larger than a fan page takes a minute. But README.md also said that rules for
   unused classes aren't tried on every element, which is now narrowed to what's tested.
2. **Does the builder need a way to load a whole stylesheet at once?** Each added rule restyles the
   elements that it matches, against all their earlier rules. On 1,000 `div`s, adding 100 `div` rules
   took 0.8 s, and 1,000 took 26 s. Removing them took about as long.
3. **Is it acceptable that running out of memory loses her page?** NOTES.md's rule 8 says that no call
   crashes the builder. As README.md says, a relation of 7 aborted the process, and inside
   `cascade_TRY` a lack of memory frees the page. So the builder has to keep its own copy of the page.
