// What a page should show, in the spec's words. None of this runs, and it knows nothing of stored
// styles, indexes or positions. The claims in cascade.stet hold the library to it.

import ./contest { Property, Value }
import ./selector { Tag, class_count, html_id_count, kind_count }
import ./sheet { Line, RuleId, Sheet }
import ./tree { ElementId, Tree }

// Whether the declaration sets the property, and applies directly to the element with this path.
pub spec fn competes(
  sheet: Sheet,
  line: Line,
  id: ElementId,
  path: [Tag],
  property: Property,
) -> Bool {
  sheet.reaches(line.source, id, path)
    and sheet.declaration_at(line) is some(declaration)
    and declaration.property == property.name
}

// Level 1 is the strongest.
spec fn level_of(sheet: Sheet, line: Line) -> Int {
  is_important = sheet.is_important(line)
  match line.source {
    :rule(rule) if sheet.is_default(rule) => if is_important { 1 } else { 6 }
    :inline_style(_) => if is_important { 2 } else { 4 }
    :rule(_) => if is_important { 3 } else { 5 }
  }
}

// The stronger level wins. Within a level the more specific rule does, then the later rule, and
// then the later declaration.
pub spec fn overrules(sheet: Sheet, a: Line, b: Line) -> Bool {
  if level_of(sheet, a) != level_of(sheet, b) { return level_of(sheet, a) < level_of(sheet, b) }
  if a.source is :rule(first) and b.source is :rule(second) and first != second {
    return is_preferred(sheet, first, second)
  }

  a.index > b.index
}

spec fn is_preferred(sheet: Sheet, a: RuleId, b: RuleId) -> Bool {
  first = sheet.selector_of(a) else return false
  second = sheet.selector_of(b) else return false
  if html_id_count(first) != html_id_count(second) {
    return html_id_count(first) > html_id_count(second)
  }

  if class_count(first) != class_count(second) { return class_count(first) > class_count(second) }
  if kind_count(first) != kind_count(second) { return kind_count(first) > kind_count(second) }
  sheet.is_before(b, a)
}

// The declaration that overrules all the others that compete, if any do.
pub spec fn winner(sheet: Sheet, id: ElementId, path: [Tag], property: Property) -> Line? {
  opaque

  claim if result is some(best) { competes(sheet, best, id, path, property) }
  claim every line: Line {
    if competes(sheet, line, id, path, property) {
      result is some(best) and (best == line or overrules(sheet, best, line))
    }
  }

  strongest(sheet, id, sheet.lines().filter(line => competes(sheet, line, id, path, property)))
}

spec fn strongest(sheet: Sheet, id: ElementId, lines: [Line]) -> Line? {
  require every line in lines {
    match line.source {
      :rule(rule) => sheet.has(rule)
      :inline_style(element) => element == id
    }
  }

  claim if result is some(best) { lines.has(best) }
  claim every line in lines {
    result is some(best) and (best == line or overrules(sheet, best, line))
  }

  last = lines.last() else return none
  best = strongest(sheet, id, lines[..lines.size - 1]) else return last
  if overrules(sheet, last, best) { last } else { best }
}

// The value that an element is given directly, as it's written, if it's given one.
pub spec fn direct_value(sheet: Sheet, id: ElementId, path: [Tag], property: Property) -> Value? {
  if winner(sheet, id, path, property) is some(line) {
    sheet.declaration_at(line)?.value
  } else {
    none
  }
}

// The parent's value is only used if the winner says `inherit`, or if the property is inherited and
// nothing sets it directly.
pub spec fn final_value(tree: Tree, sheet: Sheet, id: ElementId, property: Property) -> Value {
  decreases tree.depth_of(id)

  direct = direct_value(sheet, id, tree.path_of(id), property)
  if direct is some(value) and value != "inherit" { return value }
  if (direct is not none or property.is_inherited) and tree.parent_of(id) is some(parent) {
    return final_value(tree, sheet, parent, property)
  }

  property.initial
}
