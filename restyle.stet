// Brings the stored styles up to date after an edit, and reports what changed.

import ./contest { Outcome, Property, Style }
import ./element_style { style_of }
import ./heirs { Slot }
import ./queue { Queue }
import ./roster { Roster }
import ./settled { Styles, borrows, has_shape, is_current, is_listed, is_settled }
import ./sheet { Sheet }
import ./tree { ElementId, Tree, fit_in }

// What an edit did. `changed` has each element whose final values now differ, including a new one,
// and `removed` each that's gone. Both are in order of id. `restyled` counts the elements whose
// values were worked out again, whether or not they changed.
pub data Changes { changed: List<ElementId>, removed: List<ElementId>, restyled: Int }

pub spec fn is_rising(ids: [ElementId]) -> Bool {
  every at in 1..ids.size { ids[at - 1] < ids[at] }
}

pub spec fn is_exact(changes: Changes, before: Styles, after: Styles) -> Bool {
  is_rising(changes.changed) and is_rising(changes.removed) and every id: ElementId {
    changes.changed.has(id) == (after.by_id.has(id) and after.by_id.get(id) != before.by_id.get(id))
      and changes.removed.has(id) == (before.by_id.has(id) and not after.by_id.has(id))
  }
}

// `stale` has every element whose own declarations or parent may have changed. Their children
// follow only if there's something new to inherit.
pub fn restyle(
  edit styles: Styles,
  tree: Tree,
  sheet: Sheet,
  roster: Roster,
  stale: [ElementId],
) -> Changes {
  proved require roster.is_for(tree, sheet)
  proved require every id in stale { tree.has(id) }
  proved require has_shape(styles, tree, sheet)
  proved require every id: ElementId {
    if tree.has(id) { stale.has(id) or is_settled(id, styles, tree, sheet) }
  }

  claim is_current(styles, tree, sheet)
  claim is_exact(result, old styles, styles)

  var queue = Queue.of(stale, tree), done = Set<ElementId>(), changed = List<ElementId>()
  spec var level = 0
  while queue.pop(proof_only(tree)) is some(next) {
    invariant every other: ElementId {
      changed.has(other) == (styles.by_id.get(other) != (old styles).by_id.get(other))
    }

    invariant changed.all_distinct(other => other)
    invariant every other in changed { done.has(other) and styles.by_id.has(other) }
    invariant has_shape(styles, tree, sheet) and queue.is_for(tree)

    // The work only goes downward, so a child is never done before its parent.
    invariant every other: ElementId {
      if queue.has(other) { level <= tree.depth_of(other) }
    }

    invariant every other in done { tree.has(other) and tree.depth_of(other) <= level }

    // Whatever isn't settled will still get its turn.
    invariant every other: ElementId {
      if tree.has(other) {
        is_settled(other, styles, tree, sheet) or (queue.has(other) and not done.has(other))
      }
    }

    decreases (tree.size() - done.size, queue.size())

    id = next.id
    spec level = tree.depth_of(id)
    if not done.add(id) { continue }
    proof fit_in(tree, done.keys())
    Outcome { style, borrowed } = style_of(id, styles, tree, sheet, roster)
    spec unlisted = styles
    styles.heirs.set(id, slots_above(id, borrowed, tree))
    prove is_listed(id, styles.heirs, tree, sheet)
    prove every other: ElementId {
      if other != id and is_settled(other, unlisted, tree, sheet) {
        is_settled(other, styles, tree, sheet)
      }
    }

    if styles.by_id.get(id) is some(before) {
      if before == style { continue }
      children = tree.at(id).children
      if passes_down_the_same(sheet.properties, before, style) {
        // An heir that has moved is listed under its old parent until its own turn comes.
        heirs = styles.heirs.affected(id, before, style).intersection(children)
        prove every other: ElementId {
          if tree.parent_of(other) == id
              and (any slot: Slot {
                styles.heirs.lists(other, slot) and slot.differs(id, before, style)
              }) {
            heirs.has(other)
          }
        }

        queue.add_children(next, heirs, proof_only(tree))
      } else {
        queue.add_children(next, children, proof_only(tree))
      }
    }

    spec was = styles
    styles.by_id[id] = style
    proof after_one_style(was, styles, tree, sheet, id)
    prove is_settled(id, styles, tree, sheet)
    changed.push(id)
  }

  changed.sort()
  Changes { changed, removed: [], restyled: done.size }
}

// Returns the parent's slots for these properties. A root has only the initial values to follow,
// and those never change.
fn slots_above(id: ElementId, properties: [Size], tree: Tree) -> List<Slot> {
  proved require tree.has(id)
  claim every slot: Slot {
    result.has(slot) == (tree.parent_of(id) == slot.element and properties.has(slot.property))
  }

  if properties.is_empty() { return [] }
  parent = tree.at(id).parent else return []
  properties.map(property => Slot { element: parent, property })
}

spec fn inherits_the_same(properties: [Property], a: Style, b: Style) -> Bool {
  every number, property in properties {
    not property.is_inherited or a.get(number) == b.get(number)
  }
}

// A new style can only unsettle the element's children, and only with something new to inherit.
proof fn after_one_style(was: Styles, styles: Styles, tree: Tree, sheet: Sheet, id: ElementId) {
  require styles.by_id.get(id) is some(style) and style.size == sheet.properties.size
  require every other: ElementId {
    other == id or styles.by_id.get(other) == was.by_id.get(other)
  }

  require identical(styles.heirs, was.heirs)
  claim every other: ElementId {
    if other != id and is_settled(other, was, tree, sheet) {
      is_settled(other, styles, tree, sheet)
        or (tree.parent_of(other) == id
          and (not inherits_the_same(sheet.properties, was.by_id[id], styles.by_id[id])
            or any slot: Slot {
              styles.heirs.lists(other, slot) and slot.differs(id, was.by_id[id], styles.by_id[id])
            }))
    }
  } by {
    prove every number, _ in sheet.properties {
      if is_settled(other, was, tree, sheet)
          and tree.parent_of(other) == id
          and borrows(sheet, other, tree.path_of(other), number) {
        styles.heirs.lists(other, Slot { element: id, property: number })
      }
    }
  }
}

// Drops the styles of a removed branch. Selectors only look upward, so nothing else can change.
pub fn forget(edit styles: Styles, branch: [ElementId]) -> Changes {
  proved require branch.all_distinct(id => id) and every id in branch { styles.by_id.has(id) }
  claim is_exact(result, old styles, styles)
  claim every id: ElementId {
    styles.by_id.get(id) == if branch.has(id) { none } else { (old styles).by_id.get(id) }
  }

  claim every id: ElementId {
    every slot: Slot {
      styles.heirs.lists(id, slot) == ((old styles).heirs.lists(id, slot) and not branch.has(id))
    }
  }

  for at, id in branch {
    invariant every other: ElementId {
      if branch[..at].has(other) {
        (old styles).by_id.has(other) and not styles.by_id.has(other)
      } else {
        styles.by_id.get(other) == (old styles).by_id.get(other)
      }
    }

    styles.by_id.swap_remove(id)
    styles.heirs.set(id, [])
  }

  Changes { changed: [], removed: branch.sorted(), restyled: 0 }
}

fn passes_down_the_same(properties: [Property], a: Style, b: Style) -> Bool {
  proved require a.size == properties.size and b.size == properties.size
  claim result == inherits_the_same(properties, a, b)

  for number, property in properties {
    if property.is_inherited and a[number] != b[number] { return false }
  }

  true
}
