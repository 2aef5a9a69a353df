// Why restyling one element can only unsettle the children that are queued to follow it.

part of restyle

// Listing one element as an heir leaves each other as settled as it was.
proof fn after_listing_an_heir(
  was: Styles,
  styles: Styles,
  tree: Tree,
  sheet: Sheet,
  id: ElementId,
) {
  require identical(styles.by_id, was.by_id)
  require every other: ElementId {
    every slot: Slot {
      other == id or styles.heirs.lists(other, slot) == was.heirs.lists(other, slot)
    }
  }

  claim every other: ElementId {
    if other != id and is_settled(other, was, tree, sheet) {
      is_settled(other, styles, tree, sheet)
    }
  }
}

// A new style can only unsettle the element's children, and only with something new to inherit.
proof fn after_one_style(was: Styles, styles: Styles, tree: Tree, sheet: Sheet, id: ElementId) {
  require styles.by_id.get(id) is some(style) and style.size == sheet.properties.size
  require every other: ElementId {
    other == id or styles.by_id.get(other) == was.by_id.get(other)
  }

  require identical(styles.heirs, was.heirs)
  claim every other: ElementId {
    if other != id and is_settled(other, was, tree, sheet) {
      is_settled(other, styles, tree, sheet)
        or (tree.parent_of(other) == id
          and has_to_follow(other, id, was.by_id[id], styles.by_id[id], was.heirs, sheet))
    }
  } by {
    prove every number, _ in sheet.properties {
      if is_settled(other, was, tree, sheet)
          and tree.parent_of(other) == id
          and is_heir(sheet, other, tree.path_of(other), number) {
        styles.heirs.lists(other, Slot { element: id, property: number })
      }
    }
  }
}
