// Brings the stored styles up to date after an edit, and reports what changed.

part proofs/restyle

import ./contest { Outcome, Property, Style }
import ./element_style { style_of }
import ./heirs { Heirs, Slot }
import ./queue { Pending, Queue }
import ./roster { Roster }
import ./settled { Styles, has_shape, is_current, is_heir, is_settled }
import ./sheet { Sheet }
import ./tree { ElementId, Tree, fit_in }

// What an edit did. `changed` has each element whose final values now differ, including a new one,
// and `removed` each that's gone. Both are in order of id. `restyled` counts the elements whose
// values were worked out again, whether or not they changed.
pub data Changes { changed: List<ElementId>, removed: List<ElementId>, restyled: Int }

pub spec fn is_rising(ids: [ElementId]) -> Bool {
  every at in 1..ids.size { ids[at - 1] < ids[at] }
}

pub spec fn is_exact(changes: Changes, before: Styles, after: Styles) -> Bool {
  is_rising(changes.changed) and is_rising(changes.removed) and every id: ElementId {
    changes.changed.has(id) == (after.by_id.has(id) and after.by_id.get(id) != before.by_id.get(id))
      and changes.removed.has(id) == (before.by_id.has(id) and not after.by_id.has(id))
  }
}

// `stale` has every element whose own declarations or parent may have changed. Their children
// follow only if there's something new to inherit.
pub fn restyle(
  edit styles: Styles,
  tree: Tree,
  sheet: Sheet,
  roster: Roster,
  stale: [ElementId],
) -> Changes {
  proved require roster.is_for(tree, sheet)
  proved require every id in stale { tree.has(id) }
  proved require has_shape(styles, tree, sheet)
  proved require every id: ElementId {
    if tree.has(id) { stale.has(id) or is_settled(id, styles, tree, sheet) }
  }

  claim is_current(styles, tree, sheet)
  claim is_exact(result, old styles, styles)

  var queue = Queue.of(stale, tree), done = Set<ElementId>(), changed = List<ElementId>()
  spec var depth = 0
  while queue.pop(proof_only(tree)) is some(next) {
    invariant every other: ElementId {
      changed.has(other) == (styles.by_id.get(other) != (old styles).by_id.get(other))
    }

    invariant changed.all_distinct(other => other)
    invariant every other in changed { done.has(other) and styles.by_id.has(other) }
    invariant has_shape(styles, tree, sheet) and queue.is_for(tree)

    // The work only goes downward, so a child is never done before its parent.
    invariant every other: ElementId {
      if queue.has(other) { depth <= tree.depth_of(other) }
    }

    invariant every other in done { tree.has(other) and tree.depth_of(other) <= depth }

    // Whatever isn't settled will still get its turn.
    invariant every other: ElementId {
      if tree.has(other) {
        is_settled(other, styles, tree, sheet) or (queue.has(other) and not done.has(other))
      }
    }

    decreases (tree.size() - done.size, queue.size())

    spec depth = tree.depth_of(next.id)
    if not done.add(next.id) { continue }
    proof fit_in(tree, done.keys())
    if settle(next, edit styles, edit queue, tree, sheet, roster) { changed.push(next.id) }
  }

  changed.sort()
  Changes { changed, removed: [], restyled: done.size }
}

// Works out one element's style again, and queues the children that have to follow it. Returns
// whether the style changed. This and `queue_followers` are inline, since they run for each
// element.
inline fn settle(
  next: Pending,
  edit styles: Styles,
  edit queue: Queue,
  tree: Tree,
  sheet: Sheet,
  roster: Roster,
) -> Bool {
  proved require roster.is_for(tree, sheet) and has_shape(styles, tree, sheet)
  proved require queue.is_for(tree) and next.is_in(tree)
  claim has_shape(styles, tree, sheet) and queue.is_for(tree)
  claim is_settled(next.id, styles, tree, sheet)
  claim result == (styles.by_id.get(next.id) != (old styles).by_id.get(next.id))
  claim every other: ElementId {
    other == next.id or styles.by_id.get(other) == (old styles).by_id.get(other)
  }

  // Only its children join the queue, and that includes each that's no longer settled.
  claim every other: ElementId {
    is_queued_child = tree.parent_of(other) == next.id and queue.has(other)
    queue.has(other) == ((old queue).has(other) or is_queued_child)
      and if is_settled(other, old styles, tree, sheet) {
        is_settled(other, styles, tree, sheet) or is_queued_child
      }
  }

  id = next.id
  Outcome { style, heir_to } = style_of(id, styles, tree, sheet, roster)
  styles.heirs.set(id, slots_above(id, heir_to, tree))
  proof after_listing_an_heir(old styles, styles, tree, sheet, id)
  if styles.by_id.get(id) is some(before) {
    if before == style { return false }
    queue_followers(edit queue, next, before, style, styles.heirs, tree, sheet)
  }

  spec was = styles
  styles.by_id[id] = style
  proof after_one_style(was, styles, tree, sheet, id)
  true
}

// Whether the child has a new value to inherit, as its parent goes from one style to another.
spec fn has_to_follow(
  child: ElementId,
  parent: ElementId,
  before: Style,
  after: Style,
  heirs: Heirs,
  sheet: Sheet,
) -> Bool {
  not inherits_the_same(sheet.properties, before, after) or any slot: Slot {
    heirs.lists(child, slot) and slot.differs(parent, before, after)
  }
}

// Queues all the children if an inherited property has changed, and otherwise just the heirs of
// the values that have.
inline fn queue_followers(
  edit queue: Queue,
  parent: Pending,
  before: Style,
  after: Style,
  heirs: Heirs,
  tree: Tree,
  sheet: Sheet,
) {
  proved require queue.is_for(tree) and parent.is_in(tree)
  proved require before.size == sheet.properties.size and after.size == before.size
  claim queue.is_for(tree) and every id: ElementId {
    follows = has_to_follow(id, parent.id, before, after, heirs, sheet)
    queue.has(id) == ((old queue).has(id) or (tree.parent_of(id) == parent.id and follows))
  }

  children = tree.at(parent.id).children
  if passes_down_the_same(sheet.properties, before, after) {
    // An heir that has moved is listed under its old parent until its own turn comes.
    affected = heirs.affected(parent.id, before, after).intersection(children)
    queue.add_children(parent, affected, proof_only(tree))
  } else {
    queue.add_children(parent, children, proof_only(tree))
  }
}

spec fn inherits_the_same(properties: [Property], a: Style, b: Style) -> Bool {
  every number, property in properties {
    not property.is_inherited or a.get(number) == b.get(number)
  }
}

fn passes_down_the_same(properties: [Property], a: Style, b: Style) -> Bool {
  proved require a.size == properties.size and b.size == properties.size
  claim result == inherits_the_same(properties, a, b)

  for number, property in properties {
    if property.is_inherited and a[number] != b[number] { return false }
  }

  true
}

// Returns the parent's slots for these properties. A root has only the initial values to follow,
// and those never change.
fn slots_above(id: ElementId, properties: [Size], tree: Tree) -> List<Slot> {
  proved require tree.has(id)
  claim every slot: Slot {
    result.has(slot) == (tree.parent_of(id) == slot.element and properties.has(slot.property))
  }

  if properties.is_empty() { return [] }
  parent = tree.at(id).parent else return []
  properties.map(property => Slot { element: parent, property })
}

// Drops the styles of a removed branch. Selectors only look upward, so nothing else can change.
pub fn forget(edit styles: Styles, branch: [ElementId]) -> Changes {
  proved require branch.all_distinct(id => id) and every id in branch { styles.by_id.has(id) }
  claim is_exact(result, old styles, styles)
  claim every id: ElementId {
    styles.by_id.get(id) == if branch.has(id) { none } else { (old styles).by_id.get(id) }
  }

  claim every id: ElementId {
    every slot: Slot {
      styles.heirs.lists(id, slot) == ((old styles).heirs.lists(id, slot) and not branch.has(id))
    }
  }

  for at, id in branch {
    invariant every other: ElementId {
      if branch[..at].has(other) {
        (old styles).by_id.has(other) and not styles.by_id.has(other)
      } else {
        styles.by_id.get(other) == (old styles).by_id.get(other)
      }
    }

    styles.by_id.swap_remove(id)
    styles.heirs.set(id, [])
  }

  Changes { changed: [], removed: branch.sorted(), restyled: 0 }
}
