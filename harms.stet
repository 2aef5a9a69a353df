// Proves that what would harm her page never happens. These are worded from her side, since a claim
// that restates a rule shares its mistakes.

part of cascade

// The harm that a stale style does: she undoes an edit, or reloads her page, and it looks
// different. Pages with the same elements, inline styles and rules show the same values, whatever
// edits made them.
pub proof fn history_never_shows(a: Page, b: Page, id: ElementId, property: [u8]) {
  require a.sheet.properties == b.sheet.properties
  require every element: ElementId {
    a.tree.agrees_with(b.tree, element)
      and a.sheet.declares_the_same(b.sheet, :inline_style(element))
  }

  require every rule: RuleId {
    a.sheet.agrees_with(b.sheet, rule) and every other: RuleId {
      a.sheet.is_before(rule, other) == b.sheet.is_before(rule, other)
    }
  }

  claim if a.value(id, property) returns shown { b.value(id, property) == shown }

  reach.same_page_same_values(a.tree, a.sheet, b.tree, b.sheet, id)
}

// She changes a declaration's value to `inherit`, and it starts to win or to lose. That can't
// happen, since pages that differ only in their declarations' values have the same winners.
pub proof fn values_never_decide(a: Page, b: Page, id: ElementId, property: Property) {
  spec path = a.tree.path_of(id)

  require every line: Line {
    a.sheet.declaration_at(line)?.property == b.sheet.declaration_at(line)?.property
      and a.sheet.is_important(line) == b.sheet.is_important(line)
  }

  require every rule: RuleId {
    a.sheet.selector_of(rule) == b.sheet.selector_of(rule)
      and a.sheet.is_default(rule) == b.sheet.is_default(rule)
      and every other: RuleId {
        a.sheet.is_before(rule, other) == b.sheet.is_before(rule, other)
      }
  }

  claim winner(a.sheet, id, path, property) == winner(b.sheet, id, path, property)

  prove every line: Line {
    competes(a.sheet, line, id, path, property) == competes(b.sheet, line, id, path, property)
  }
}

// What she means by a declaration: the value that she wrote, or for `inherit` her parent's.
spec fn wished_for(page: Page, id: ElementId, wish: Declaration) -> Value? {
  if wish.value != "inherit" { return wish.value }
  property =
    page.sheet.properties.first_where(known => known.name == wish.property) else return none
  parent = page.tree.parent_of(id) else return property.initial
  final_value(page.tree, page.sheet, parent, property)
}

// Her heading refuses to turn purple, though every color that applies directly to it says so.
// That can't happen, whatever its ancestors have.
pub proof fn her_own_rule_shows(page: Page, id: ElementId, hers: Line, wish: Declaration) {
  spec path = page.tree.path_of(id)

  require page.sheet.declaration_at(hers) == wish, page.sheet.reaches(hers.source, id, path)
  require every rival: Line {
    if page.sheet.reaches(rival.source, id, path)
        and page.sheet.declaration_at(rival) is some(other) {
      other.property != wish.property or other.value == wish.value
    }
  }

  claim page.value(id, wish.property) == wished_for(page, id, wish)
}

// She pastes `style="color: purple !important"` as a last resort, and a theme still overrides it.
// That can't happen, however specific or important the theme's rules are. Only the browser can.
pub proof fn her_last_resort_shows(page: Page, id: ElementId, wish: Declaration) {
  require page.sheet.declares(:inline_style(id), [wish]), wish.is_important
  require every line: Line {
    if line.source is :rule(rule) and page.sheet.is_default(rule) {
      not page.sheet.is_important(line)
    }
  }

  claim page.value(id, wish.property) == wished_for(page, id, wish)

  prove page.sheet.declaration_at(Line { source: :inline_style(id), index: 0 }) == wish
}

// The browser's `h1 { margin: 21px }` shows through her `* { margin: 0 }`. That can't happen,
// unless the browser marks it important.
pub proof fn a_default_gives_way(page: Page, id: ElementId, hers: Line, wish: Declaration) {
  spec path = page.tree.path_of(id)

  require page.sheet.declaration_at(hers) == wish, page.sheet.reaches(hers.source, id, path)
  require not (hers.source is :rule(rule) and page.sheet.is_default(rule))
  require every rival: Line {
    if page.sheet.reaches(rival.source, id, path)
        and page.sheet.declaration_at(rival) is some(other) {
      other.property != wish.property
        or other.value == wish.value
        or (rival.source is :rule(rule) and page.sheet.is_default(rule) and not other.is_important)
    }
  }

  claim page.value(id, wish.property) == wished_for(page, id, wish)
}
