// The stored styles, and what it means for one to be settled. That only compares an element with
// its parent, and yet if every style is settled, each value is the final one.

import ./contest { Style }
import ./heirs { Heirs, Slot }
import ./meaning { direct_value, final_value }
import ./selector { Tag }
import ./sheet { Sheet }
import ./tree { ElementId, Tree }

// Each element's final values, and the heirs that have to follow a change to one.
pub data Styles { by_id: Map<ElementId, Style>, heirs: Heirs }

// Whether each value is the one that's given directly, or else is inherited or initial.
pub spec fn follows_from(
  style: Style,
  parent: Style,
  id: ElementId,
  path: [Tag],
  sheet: Sheet,
) -> Bool {
  style.size == sheet.properties.size
    and parent.size == style.size
    and every number, property in sheet.properties {
      style[number].value
        == if direct_value(sheet, id, path, property) is some(value) {
          if value == "inherit" { parent[number].value } else { value }
        } else if property.is_inherited {
          parent[number].value
        } else {
          property.initial
        }
    }
}

// Whether the element is an heir to its parent's value of this property. That's when the property
// isn't inherited, and the element's winning declaration of it says `inherit`.
pub spec fn is_heir(sheet: Sheet, id: ElementId, path: [Tag], number: Int) -> Bool {
  sheet.properties.get(number) is some(property)
    and not property.is_inherited
    and direct_value(sheet, id, path, property) is some(value)
    and value == "inherit"
}

// Whether the element is listed under just the values of its parent's that it's heir to.
spec fn is_listed_as_heir(id: ElementId, heirs: Heirs, tree: Tree, sheet: Sheet) -> Bool {
  every slot: Slot {
    heirs.lists(id, slot)
      == (tree.parent_of(id) == slot.element
        and is_heir(sheet, id, tree.path_of(id), slot.property))
  }
}

// Whether the element's style follows from its declarations, and from its parent's stored style,
// and it's listed as an heir if it is one.
pub spec fn is_settled(id: ElementId, styles: Styles, tree: Tree, sheet: Sheet) -> Bool {
  if not is_listed_as_heir(id, styles.heirs, tree, sheet) { return false }
  style = styles.by_id.get(id) else return false
  above =
    tree.parent_of(id) else return follows_from(style, sheet.initial, id, tree.path_of(id), sheet)
  styles.by_id.get(above) is some(parent)
    and follows_from(style, parent, id, tree.path_of(id), sheet)
}

// Whether every element has a style that's settled, and nothing else has one.
pub spec fn is_current(styles: Styles, tree: Tree, sheet: Sheet) -> Bool {
  every id: ElementId {
    if tree.has(id) { is_settled(id, styles, tree, sheet) } else { not styles.by_id.has(id) }
  }
}

// Whether each style is an element's and is the right size, and each parent has one.
pub spec fn has_shape(styles: Styles, tree: Tree, sheet: Sheet) -> Bool {
  every id: ElementId {
    (if styles.by_id.get(id) is some(style) {
      tree.has(id) and style.size == sheet.properties.size
    }) and if tree.parent_of(id) is some(above) { styles.by_id.has(above) }
  }
}

// If every style follows from its parent's, then each value is the final one.
pub proof fn holds_final_values(styles: Styles, tree: Tree, sheet: Sheet) {
  require is_current(styles, tree, sheet)
  claim every id, style in styles.by_id {
    style.size == sheet.properties.size and every number, property in sheet.properties {
      style[number].value == final_value(tree, sheet, id, property)
    }
  } by {
    is_final(id, styles, tree, sheet)
  }
}

proof fn is_final(id: ElementId, styles: Styles, tree: Tree, sheet: Sheet) {
  require is_current(styles, tree, sheet), tree.has(id)
  decreases tree.depth_of(id)
  claim every number, property in sheet.properties {
    styles.by_id[id][number].value == final_value(tree, sheet, id, property)
  }

  if tree.parent_of(id) is some(above) { is_final(above, styles, tree, sheet) }
}
