// Proves that an edit leaves alone the elements that the library doesn't restyle.

import ./marks { Mark, asks_for, has_mark, main_mark }
import ./meaning { competes, direct_value, final_value, winner }
import ./selector {
  Pattern, Selector, Tag, describes, leads_the_same, looks_the_same, same_lead_same_match, selects,
}
import ./settled { Styles, is_current, is_settled }
import ./sheet { Line, RuleId, Sheet }
import ./tree { ElementId, Tree }

// An element's direct values depend only on its inline style, the rules that match it and their
// order.
proof fn same_rules_same_values(
  was: Sheet,
  old_path: [Tag],
  sheet: Sheet,
  path: [Tag],
  id: ElementId,
) {
  require sheet.declares_the_same(was, :inline_style(id))
  require every rule: RuleId { was.applies(rule, old_path) == sheet.applies(rule, path) }
  require every a: RuleId {
    if sheet.applies(a, path) {
      sheet.agrees_with(was, a) and every b: RuleId {
        if sheet.applies(b, path) { sheet.is_before(a, b) == was.is_before(a, b) }
      }
    }
  }

  claim every property in sheet.properties {
    direct_value(sheet, id, path, property) == direct_value(was, id, old_path, property)
  } by {
    prove every line: Line {
      competes(sheet, line, id, path, property) == competes(was, line, id, old_path, property)
    }
  }
}

// An element's final values depend only on the elements, their styles, the rules and the rules'
// order.
pub proof fn same_page_same_values(
  tree: Tree,
  sheet: Sheet,
  other_tree: Tree,
  other_sheet: Sheet,
  id: ElementId,
) {
  require every element: ElementId {
    tree.agrees_with(other_tree, element)
      and sheet.declares_the_same(other_sheet, :inline_style(element))
  }

  require every a: RuleId {
    sheet.agrees_with(other_sheet, a)
      and every b: RuleId { sheet.is_before(a, b) == other_sheet.is_before(a, b) }
  }

  decreases tree.depth_of(id)
  claim tree.path_of(id) == other_tree.path_of(id)
  claim every property in sheet.properties {
    final_value(tree, sheet, id, property) == final_value(other_tree, other_sheet, id, property)
  }

  if tree.parent_of(id) is some(above) {
    same_page_same_values(tree, sheet, other_tree, other_sheet, above)
  }

  same_rules_same_values(other_sheet, tree.path_of(id), sheet, tree.path_of(id), id)
}

// Editing a rule leaves alone each element that it neither matches nor matched.
pub proof fn after_rule_edit(styles: Styles, tree: Tree, was: Sheet, sheet: Sheet, rule: RuleId) {
  require is_current(styles, tree, was), sheet.differs_only_at(was, rule)
  claim every id: ElementId {
    if tree.has(id)
        and not was.applies(rule, tree.path_of(id))
        and not sheet.applies(rule, tree.path_of(id)) {
      is_settled(id, styles, tree, sheet)
    }
  } by {
    same_rules_same_values(was, tree.path_of(id), sheet, tree.path_of(id), id)
  }
}

// Editing inline styles leaves alone each element whose own is the same.
pub proof fn after_inline_edit(styles: Styles, tree: Tree, was: Sheet, sheet: Sheet) {
  require sheet.has_same_rules(was)
  claim every id: ElementId {
    if is_settled(id, styles, tree, was) and sheet.declares_the_same(was, :inline_style(id)) {
      is_settled(id, styles, tree, sheet)
    }
  } by {
    same_rules_same_values(was, tree.path_of(id), sheet, tree.path_of(id), id)
  }
}

// Editing elements leaves alone each one that has the same tag and parent, all the way up.
pub proof fn after_branch_edit(
  styles: Styles,
  was: Tree,
  tree: Tree,
  sheet: Sheet,
  top: ElementId,
) {
  require is_current(styles, was, sheet), agree_outside(was, tree, top)
  claim every id: ElementId {
    if tree.has(id) and not tree.is_within(id, top) { is_settled(id, styles, tree, sheet) }
  } by {
    same_path_outside(was, tree, top, id)
  }
}

// An element with no children has no descendants.
pub proof fn is_alone(tree: Tree, top: ElementId, id: ElementId) {
  require every other: ElementId { tree.parent_of(other) != top }
  decreases tree.depth_of(id)
  claim id == top or not tree.is_within(id, top)

  if tree.parent_of(id) is some(above) { is_alone(tree, top, above) }
}

// Adding an element leaves all the others alone.
pub proof fn after_adding(styles: Styles, was: Tree, tree: Tree, sheet: Sheet, top: ElementId) {
  require is_current(styles, was, sheet), tree.differs_only_at(was, top), not was.has(top)
  claim every id: ElementId {
    if id != top and tree.has(id) { is_settled(id, styles, tree, sheet) }
  } by {
    is_alone(tree, top, id)
    after_branch_edit(styles, was, tree, sheet, top)
  }
}

pub spec fn agree_outside(was: Tree, tree: Tree, top: ElementId) -> Bool {
  every id: ElementId { id == top or not tree.has(id) or tree.agrees_with(was, id) }
}

pub proof fn same_path_outside(was: Tree, tree: Tree, top: ElementId, id: ElementId) {
  require agree_outside(was, tree, top)
  decreases tree.depth_of(id)
  claim if tree.has(id) and not tree.is_within(id, top) { tree.path_of(id) == was.path_of(id) }

  if tree.parent_of(id) is some(above) { same_path_outside(was, tree, top, above) }
}

// Whether only a pattern that asks for one of the marks can tell the paths apart.
pub spec fn differ_only_by(marks: [Mark], a: [Tag], b: [Tag]) -> Bool {
  every pattern: Pattern {
    looks_the_same(pattern, a, b) or any mark in marks { asks_for(pattern, mark) }
  }
}

// Whether some rule matches the element in just one of the trees.
pub spec fn is_rematched(id: ElementId, was: Tree, tree: Tree, sheet: Sheet) -> Bool {
  any rule: RuleId {
    sheet.applies(rule, was.path_of(id)) != sheet.applies(rule, tree.path_of(id))
  }
}

// Retagging or moving `top` leaves alone each other element that the same rules still match.
pub proof fn after_retag_or_move(
  styles: Styles,
  was: Tree,
  tree: Tree,
  sheet: Sheet,
  top: ElementId,
) {
  require is_current(styles, was, sheet), tree.differs_only_at(was, top), tree.has(top)
  claim every id: ElementId {
    if id != top and tree.has(id) and not is_rematched(id, was, tree, sheet) {
      is_settled(id, styles, tree, sheet)
    }
  } by {
    same_rules_same_values(sheet, was.path_of(id), sheet, tree.path_of(id), id)
  }
}

// The part of an element's path that's below `top`.
pub spec fn path_below(tree: Tree, id: ElementId, top: ElementId) -> [Tag] {
  decreases tree.depth_of(id)

  if id != top and tree.tag_of(id) is some(tag) and tree.parent_of(id) is some(above) {
    [tag] + path_below(tree, above, top)
  } else {
    []
  }
}

// Retagging or moving `top` only replaces the end of each path in its branch.
pub proof fn same_path_below(was: Tree, tree: Tree, top: ElementId, id: ElementId) {
  require tree.differs_only_at(was, top), tree.is_within(id, top)
  decreases tree.depth_of(id)
  claim tree.path_of(id) == path_below(tree, id, top) + tree.path_of(top)
  claim was.path_of(id) == path_below(tree, id, top) + was.path_of(top)
  claim id == top or path_below(tree, id, top).size > 0

  if id != top and tree.parent_of(id) is some(above) { same_path_below(was, tree, top, above) }
}

// A rule that can't tell the old path of `top` from the new matches the same other elements.
pub proof fn same_lead_same_elements(was: Tree, tree: Tree, top: ElementId, selector: Selector) {
  require tree.differs_only_at(was, top), tree.has(top)
  require leads_the_same(selector, was.path_of(top), tree.path_of(top))
  claim every id: ElementId {
    id == top or selects(selector, was.path_of(id)) == selects(selector, tree.path_of(id))
  } by {
    same_path_outside(was, tree, top, id)
    if id != top and tree.is_within(id, top) {
      same_path_below(was, tree, top, id)
      same_lead_same_match(selector, path_below(tree, id, top), was.path_of(top), tree.path_of(top))
    }
  }
}

// A new tag only shows in the marks that came or went.
pub proof fn what_a_retag_touches(was: Tree, tree: Tree, top: ElementId, marks: [Mark]) {
  require tree.differs_only_at(was, top), tree.parent_of(top) == was.parent_of(top)
  require was.tag_of(top) is some(a)
    and tree.tag_of(top) is some(b)
    and every mark: Mark { marks.has(mark) or has_mark(a, mark) == has_mark(b, mark) }
  claim differ_only_by(marks, was.path_of(top), tree.path_of(top))
  claim was.path_of(was.parent_of(top)) == tree.path_of(was.parent_of(top))

  if tree.parent_of(top) is some(above) { same_path_outside(was, tree, top, above) }
  if was.tag_of(top) is some(a) and tree.tag_of(top) is some(b) {
    prove every pattern: Pattern {
      describes(pattern, a) == describes(pattern, b)
        or any mark in marks { asks_for(pattern, mark) }
    } by {
      same_marks_same_fit(pattern, a, b)
    }
  }
}

proof fn same_marks_same_fit(pattern: Pattern, a: Tag, b: Tag) {
  require every mark: Mark {
    if asks_for(pattern, mark) { has_mark(a, mark) == has_mark(b, mark) }
  }

  claim describes(pattern, a) == describes(pattern, b)

  prove pattern.kind.size == 0
    or has_mark(a, :kind(pattern.kind)) == has_mark(b, :kind(pattern.kind))
  prove pattern.html_id.size == 0
    or has_mark(a, :html_id(pattern.html_id)) == has_mark(b, :html_id(pattern.html_id))
  prove every class in pattern.classes { has_mark(a, :class(class)) == has_mark(b, :class(class)) }
}

// A move only shows in the marks of the old ancestors and the new.
pub proof fn what_a_move_touches(was: Tree, tree: Tree, top: ElementId, marks: [Mark]) {
  require tree.differs_only_at(was, top), tree.has(top), tree.tag_of(top) == was.tag_of(top)
  require every mark: Mark {
    if (any tag in tree.path_of(was.parent_of(top)) { has_mark(tag, mark) })
        or (any tag in tree.path_of(tree.parent_of(top)) { has_mark(tag, mark) }) {
      marks.has(mark)
    }
  }

  claim differ_only_by(marks, was.path_of(top), tree.path_of(top))
  claim was.path_of(was.parent_of(top)) == tree.path_of(was.parent_of(top))

  if was.parent_of(top) is some(above) { same_path_outside(tree, was, top, above) }

  // A pattern whose main mark no ancestor has fits none of them, before the move or after it.
  prove every pattern: Pattern {
    marks.has(main_mark(pattern)) or looks_the_same(pattern, was.path_of(top), tree.path_of(top))
  }
}
