# Reviews

## 2027-01-07, at 39418b6
**Two bugs, both of speed, and no wrong answer.** Each breaks a promise in README.md or NOTES.md,
though neither would be felt on a fan page. This review looked where the one below didn't, through
the released C library, from callers that aren't committed.

### Bugs
Both pages have `color`, which is inherited, and `margin`, which isn't. An "unused rule" is
`.dark .unusedN { color: white }`, where no element has the class `unusedN`. README.md says, under
"What's only tested", that rules like that don't slow an edit.

1. **Unused rules slow each retag or move of an element that has a child.**
   - Input: `body.dark` holds two `ul`s, and a third `ul` is a root. The first has 10,000 `li`s,
     each with one `a`. Add the unused rules, and no others. Then do each row of the table in turn.
   - Right answer: about the same time with the rules as without.
   - What it did: the time grew with the number of rules, to over 1 ms an edit.

   | For each of the 10,000 `li`s | No rules | 2,000 | 10,000 |
   |-|-|-|-|
   | Move it to the second `ul` | 12 ms | 0.9 s | 4.5 s |
   | Move it to the third | 10 ms | 2.3 s | 12.5 s |
   | Retag it as `li.dark` | 13 ms | 2.5 s | 13.3 s |

   hosts/c/unused_rules.c shows it too, if `edit_each_parent_of_leaves` is timed on `with_classes`
   as well as `with_ids`. That took 2,310 ms against 14 ms, or 165 times as long, and its limit is 6.
2. **With one unused rule, giving a box a margin by a class takes longer the more is inside it.**
   - Input: a `body` full of `div`s, the rule `.dark { margin: 8px }`, and one unused rule. Retag
     `body` as `body.dark`, and back.
   - Right answer: about the same time as without that rule, whatever is in the box. Besides
     README.md's promise, NOTES.md says that changing a box's margin "takes no longer" for what's
     inside it, unless a child says `inherit`, and none does.
   - What it did: it rightly changed and restyled just one element, but took these times an edit.

   | Elements | Without the unused rule | With it |
   |-|-|-|
   | 1,000, with 8 children each | 0.002 ms | 0.16 ms |
   | 100,000, with 8 children each | 0.002 ms | 24 ms |
   | 500, each inside the last | 0.002 ms | 2 ms |
   | 10,000, each inside the last | 0.002 ms | 790 ms |

### What else was tried
- 53,000 random edits of large pages against a new model, with up to 3,000 elements, 600 rules and
  70 properties. Both lists and every value agreed, and so did 500,000 explanations, the longest of
  which had over 1,000 losers.
- In those sessions, arguments were read-only and lay against unreadable memory, padding and absent
  ids held junk, long names differed in one byte, and the page was moved by `memcpy` between edits.
- Two pages, each in its own heap with a limit of 1 MB, took 3 million edits between them, with
  values of up to 20 KB. Neither ran out.
- Small edits on a page that once had 200,000 rules and heirs took only twice as long as on a fresh
  one. With 10,000 rules like `.dark #unusedN`, retagging `body` as in bug 2 took no longer.
- The demo printed the same as C99 and C11, with link-time optimization, linked statically, under
  UBSan, and as a plug-in loaded at run time. The header compiles as C++.

### For the owner to decide
The three questions of the review below are still open, and there's one more.

4. **Should a margin edit take no longer for a box's contents when it's made in a rule?** NOTES.md
   makes no exception for that. But replacing `body > div { margin: 1 }` with a margin of 2 took
   35 ms with 100,000 `div`s in the one box that it matches, and 0.007 ms with one. It isn't counted
   as a bug, since README.md says that a rule is tried on each element of its subject's kind.

## 2027-01-07, at 8ef3914
**No bug found.** Everything below went through the released C library, from callers that aren't
committed.

### What was tried
- 1.3 million random edits against a new model, comparing which calls are refused, both lists, every
  value, and 3.2 million explanations with their reasons. The input had many ties, `inherit` and near
  misses of it, empty names, zero bytes, text that isn't UTF-8, the lowest and highest ids, shared
  HTML ids, a rule moved before itself, and pages with no properties. Each argument was overwritten
  and freed after its call. Some sessions ran under AddressSanitizer or valgrind.
- Running out of memory at about 950 points inside `cascade_TRY`, with nothing leaked. Passing the
  list from `values` back as a style and as a rule, reading an explanation after dropping its page,
  handing a page from thread to thread, and editing four pages at once.
- Times with 100,000 heirs, HTML ids or ids that differ only in their high bits, with 100 KB values,
  600 properties, 1,000 classes on an element, and a selector of 21 steps on a page 500 deep. Memory
  stayed level while 600,000 elements and rules came and went. The demo and large.c do as README.md
  says.

### For the owner to decide
1. **Should a rule for an unused ancestor class be set aside, as one for an unused HTML id is?** A
   theme's `.sidebar div` is tried on every `div`, even if nothing has that class. README.md gives
   the cost of adding one, but they add up, and they slow later edits too. The table has 2,000 rules,
   `.u0 div { margin: 1 }` to `.u1999 div { margin: 1 }`, none of which matches. The edit is an inline
   `color` on the root, which takes 0.3 s on large.c's page of the same size as the second row.

   | Page of `div`s | Adding the rules | The edit |
   |-|-|-|
   | 3,000, with 8 children each | 1.4 s | 0.4 s |
   | 100,000, with 8 children each | 66 s | 9.5 s |
   | 500, each inside the last | 5 s | 0.8 s, and as long to explain the deepest |

   `.u0 *` costs about the same. So README.md's "under 1 s", and NOTES.md's "milliseconds at 500
   levels", hold only with few such rules. It isn't counted as a bug, since README.md names the cost,
   and only a page far larger than a fan page takes a minute. But README.md also said that rules for
   unused classes aren't tried on every element, which is now narrowed to what's tested.
2. **Does the builder need a way to load a whole stylesheet at once?** Each added rule restyles the
   elements that it matches, against all their earlier rules. On 1,000 `div`s, adding 100 `div` rules
   took 0.8 s, and 1,000 took 26 s. Removing them took about as long.
3. **Is it acceptable that running out of memory loses her page?** NOTES.md's rule 8 says that no call
   crashes the builder. As README.md says, a relation of 7 aborted the process, and inside
   `cascade_TRY` a lack of memory frees the page. So the builder has to keep its own copy of the page.
