// Brings the stored styles up to date after an edit, and reports what changed.

import ./contest { Property, Style, beats, resolve }
import ./meaning { direct_value, winner }
import ./selector { Tag }
import ./sheet { Sheet }
import ./tree { ElementId, Tree }

pub type Styles = Map<ElementId, Style>

// What an edit did. `changed` has each element whose final values now differ, including a new one,
// and `removed` each that's gone. Both are in order of id. `restyled` counts the elements whose
// values were worked out again, whether or not they changed.
pub data Changes { changed: List<ElementId>, removed: List<ElementId>, restyled: Int }

pub spec fn is_exact(changes: Changes, before: Styles, after: Styles) -> Bool {
  every id: ElementId {
    changes.changed.has(id) == (after.has(id) and after.get(id) != before.get(id))
      and changes.removed.has(id) == (before.has(id) and not after.has(id))
  }
}

type Pending { depth: Size, id: ElementId }

fn is_shallower(a: Pending, b: Pending) -> Bool { a.depth < b.depth }

// `stale` has every element whose own rules or parent may have changed. Their children follow only
// if there's something new to inherit.
pub fn restyle(edit styles: Styles, tree: Tree, sheet: Sheet, stale: [ElementId]) -> Changes {
  proved require every id in stale { tree.has(id) }
  claim is_exact(result, old styles, styles)

  // Going down level by level means that a parent is settled before its children.
  var pending = Heap.of(stale.map(id => Pending { depth: tree.lineage(id).size, id }), is_shallower)
  var done = Set<ElementId>(), changed = List<ElementId>()
  while pending.pop(is_shallower) is some(Pending { depth, id }) {
    invariant every other: ElementId {
      changed.has(other) == (styles.get(other) != (old styles).get(other))
    }

    invariant every item in pending.items() { tree.has(item.id) }
    invariant every other in changed { done.has(other) and styles.has(other) }

    if not done.add(id) { continue }
    style = style_of(id, styles, tree, sheet)
    if styles.get(id) is some(before) {
      if before == style { continue }
      if not passes_down_the_same(sheet.properties, before, style) {
        for child in tree.at(id).children {
          pending.push(Pending { depth: depth + 1, id: child }, is_shallower)
        }
      }
    }

    styles[id] = style
    changed.push(id)
  }

  changed.sort()
  Changes { changed, removed: [], restyled: done.size }
}

// Drops the styles of a removed branch. Selectors only look upward, so nothing else can change.
pub fn forget(edit styles: Styles, branch: [ElementId]) -> Changes {
  claim is_exact(result, old styles, styles)

  for at, id in branch {
    invariant every other: ElementId {
      if branch[..at].has(other) {
        (old styles).has(other) and not styles.has(other)
      } else {
        styles.get(other) == (old styles).get(other)
      }
    }

    if styles.swap_remove(id) is none { panic("every element has a style") }
  }

  Changes { changed: [], removed: branch.sorted(), restyled: 0 }
}

fn style_of(id: ElementId, styles: Styles, tree: Tree, sheet: Sheet) -> Style {
  proved require tree.has(id)

  parent = if tree.at(id).parent is some(above) { styles[above] } else { sheet.initial }
  style_under(parent, tree.path(id), sheet)
}

// Whether each value is the one that the rules give directly, or else is inherited or initial.
pub spec fn follows_from(style: Style, parent: Style, path: [Tag], sheet: Sheet) -> Bool {
  style.size == sheet.properties.size
    and parent.size == style.size
    and every number, property in sheet.properties {
      style[number].value
        == (direct_value(sheet, path, property)
          else if property.is_inherited { parent[number].value } else { property.initial })
    }
}

// Works out the style of the element with this path. For a root, `parent` is the initial style.
fn style_under(parent: Style, path: [read Tag], sheet: Sheet) -> Style {
  require parent.size == sheet.properties.size
  proved require path.size > 0
  claim follows_from(result, parent, path, sheet)

  offers = sheet.offers(sheet.matching(path))
  style = resolve(sheet.properties, sheet.initial, parent, offers)
  prove every number, property in sheet.properties {
    if winner(sheet, path, property) is some(line) {
      any offer in offers { sheet.is_offer(offer, line) and offer.property == number }
    } else {
      not offers.any(offer => offer.property == number)
    }
  }

  prove every number, property in sheet.properties {
    if winner(sheet, path, property) is some(line) {
      every offer in offers {
        offer.property != number
          or sheet.is_offer(offer, line)
          or any best in offers { best.property == number and beats(best.rank, offer.rank) }
      }
    }
  }

  style
}

fn passes_down_the_same(properties: [Property], a: Style, b: Style) -> Bool {
  for number, property in properties {
    if property.is_inherited and a[number] != b[number] { return false }
  }

  true
}
