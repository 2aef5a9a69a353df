// Keeps the final style of each element of a page current, and explains why one rule beat another.

// A panic would end the builder's process, with her unsaved page. This line covers every index and
// lookup, and each export's `never panics` covers the rest.
must only panic explicitly
must terminate

part harms

import ./contest { Property, Value }
import ./explain { Explanation, explain, explains }
import ./heirs { Heirs }
import ./marks { differing_marks, marks_of }
import ./meaning { competes, final_value, winner }
import ./problem { Problem, count_is_full }
import ./reach
import ./restyle { Changes, forget, is_exact, is_rising, restyle }
import ./roster { Roster, rules_set_aside_match_nothing }
import ./selector { Tag }
import ./settled { Styles, holds_final_values, is_current }
import ./sheet { Declaration, Line, Rule, RuleId, Sheet }
import ./stale { stale_from }
import ./tree { ElementId, Tree }

// A tree of elements, their rules and inline styles, and each element's final values.
pub type Page { tree: Tree, sheet: Sheet, roster: Roster, styles: Styles }
  // No stored value is ever stale.
  claim is_current(@styles, @tree, @sheet)
  // A rule is only set aside while it can't match.
  claim @roster.is_for(@tree, @sheet)
  // A rule that asks anywhere for a name that no element has is always set aside.
  claim @roster.sets_aside_all_unused(@tree, @sheet)
  // No inline style outlives its element.
  claim every id: ElementId { @tree.has(id) or @sheet.declares(:inline_style(id), []) }

// The changed list has exactly the elements that are new or whose final values differ, and the
// removed list exactly those that are gone. Each is in order of id, with no repeats.
spec fn reports_exactly(changes: Changes, was: Page, page: Page) -> Bool {
  is_rising(changes.changed) and is_rising(changes.removed) and every id: ElementId {
    differs = any property in page.sheet.properties {
      final_value(page.tree, page.sheet, id, property)
        != final_value(was.tree, was.sheet, id, property)
    }

    changes.changed.has(id) == (page.tree.has(id) and (not was.tree.has(id) or differs))
      and changes.removed.has(id) == (was.tree.has(id) and not page.tree.has(id))
  }
}

// Comparing stored styles is the same as comparing final values.
proof fn exact_in_final_values(changes: Changes, was: Page, page: Page) {
  about reports_exactly(changes, was, page)

  require is_exact(changes, was.styles, page.styles), page.sheet.properties == was.sheet.properties

  claim reports_exactly(changes, was, page)

  holds_final_values(was.styles, was.tree, was.sheet)
  holds_final_values(page.styles, page.tree, page.sheet)
}

// Makes an empty page, whose rules and inline styles can set these properties.
export fn Page.new(properties: [Property]) -> Page fails Problem {
  claim never panics
  claim if properties.all_distinct(property => property.name) {
    succeeds
  } else {
    fails :repeated_property
  }

  claim if succeeds {
    result.sheet.properties == properties
      and (every id: ElementId { not result.tree.has(id) })
      and every id: RuleId { not result.sheet.has(id) }
  }

  styles = Styles { by_id: Map(), heirs: Heirs.new() }
  Page { tree: Tree.new(), sheet: Sheet.new(properties), roster: Roster.new(), styles }
}

// Adds an element, under an id of the caller's choice. With no parent, it's a root.
export fn Page.add_element(edit self, id: ElementId, parent: ElementId?, tag: Tag) -> Changes
    fails Problem {
  claim never panics
  claim if succeeds { reports_exactly(result, old self, self) } else { identical(self, old self) }
  claim succeeds == not ((old @tree).has(id) or (old @tree).lacks(parent))
  claim if succeeds {
    @tree.tag_of(id) == tag
      and @tree.parent_of(id) == parent
      and @tree.differs_only_at(old @tree, id)
      and identical(@sheet, old @sheet)
      and @sheet.declares(:inline_style(id), [])
  } else {
    (fails :element_exists and @tree.has(id)) or (fails :unknown_parent and @tree.lacks(parent))
  }

  @tree.add(id, parent, tag)
  @roster.bring_back(marks_of(tag), @tree, @sheet)
  proof reach.after_adding(@styles, old @tree, @tree, @sheet, id)
  restyle(edit @styles, @tree, @sheet, @roster, [id])
}

// Replaces an element's kind, classes and HTML id.
export fn Page.set_tag(edit self, id: ElementId, tag: Tag) -> Changes fails Problem {
  claim never panics
  claim if succeeds { reports_exactly(result, old self, self) } else { identical(self, old self) }
  claim if (old @tree).has(id) { succeeds } else { fails :unknown_element }
  claim if succeeds {
    @tree.tag_of(id) == tag
      and @tree.parent_of(id) == (old @tree).parent_of(id)
      and @tree.differs_only_at(old @tree, id)
      and identical(@sheet, old @sheet)
  }

  before = @tree.set_tag(id, tag)
  marks = differing_marks(before, tag)
  @roster.bring_back(marks, @tree, @sheet)
  old_path = @tree.path_under(@tree.at(id).parent, before)
  proof rules_set_aside_match_nothing(old @roster, old @tree, @sheet)
  proof rules_set_aside_match_nothing(@roster, @tree, @sheet)
  proof reach.what_a_retag_touches(old @tree, @tree, id, marks)
  proof reach.after_retag_or_move(@styles, old @tree, @tree, @sheet, id)
  stale = stale_from(@tree, @sheet, @roster, id, old_path, marks, proof_only(old @tree))

  // This comes after the search, which needs the rules that have just stopped matching.
  lost_marks = marks.filter(mark => @tree.is_unused(mark))
  @roster.set_aside(lost_marks, @tree, @sheet)
  restyle(edit @styles, @tree, @sheet, @roster, stale)
}

// Replaces an element's own declarations, as in `style="color: purple"`. An empty list clears them.
export fn Page.set_inline_style(edit self, id: ElementId, declarations: [Declaration]) -> Changes
    fails Problem {
  claim never panics
  claim if succeeds { reports_exactly(result, old self, self) } else { identical(self, old self) }
  claim succeeds == (@tree.has(id) and @sheet.understands(declarations))
  claim if succeeds {
    @sheet.declares(:inline_style(id), declarations)
      and @sheet.has_same_rules(old @sheet)
      and identical(@tree, old @tree)
      and every other: ElementId {
        other == id or @sheet.declares_the_same(old @sheet, :inline_style(other))
      }
  } else {
    (fails :unknown_element and @tree.lacks(id))
      or (fails :unknown_property and not @sheet.understands(declarations))
  }

  if not @tree.has(id) { fail :unknown_element }
  @sheet.set_inline_style(id, declarations)
  proof reach.after_inline_edit(@styles, @tree, old @sheet, @sheet)
  restyle(edit @styles, @tree, @sheet, @roster, [id])
}

// Moves an element and its descendants to another parent, or with none makes it a root.
export fn Page.move_element(edit self, id: ElementId, parent: ElementId?) -> Changes fails Problem {
  claim never panics
  claim if succeeds { reports_exactly(result, old self, self) } else { identical(self, old self) }
  spec is_cycle = parent is some(above) and (old @tree).is_within(above, id)
  claim succeeds == not ((old @tree).lacks(id) or (old @tree).lacks(parent) or is_cycle)
  claim if succeeds {
    @tree.tag_of(id) == (old @tree).tag_of(id)
      and @tree.parent_of(id) == parent
      and @tree.differs_only_at(old @tree, id)
      and identical(@sheet, old @sheet)
  } else {
    (fails :unknown_element and @tree.lacks(id))
      or (fails :unknown_parent and @tree.lacks(parent))
      or (fails :inside_itself and is_cycle)
  }

  before = @tree.move(id, parent)
  old_path = @tree.path_under(before, @tree.at(id).tag)
  marks = @tree.marks_over(before) + @tree.marks_over(parent)
  proof rules_set_aside_match_nothing(@roster, old @tree, @sheet)
  proof rules_set_aside_match_nothing(@roster, @tree, @sheet)
  proof reach.what_a_move_touches(old @tree, @tree, id, marks)
  proof reach.after_retag_or_move(@styles, old @tree, @tree, @sheet, id)
  stale = stale_from(@tree, @sheet, @roster, id, old_path, marks, proof_only(old @tree))
  restyle(edit @styles, @tree, @sheet, @roster, stale)
}

// Removes an element and its descendants, with their inline styles. Their ids can then be used
// again.
export fn Page.remove_element(edit self, id: ElementId) -> Changes fails Problem {
  claim never panics
  claim if succeeds { reports_exactly(result, old self, self) } else { identical(self, old self) }
  claim if (old @tree).has(id) { succeeds } else { fails :unknown_element }
  claim @sheet.has_same_rules(old @sheet) and every other: ElementId {
    if (old @tree).is_within(other, id) {
      not @tree.has(other)
    } else {
      @tree.agrees_with(old @tree, other)
        and @sheet.declares_the_same(old @sheet, :inline_style(other))
    }
  }

  branch = @tree.remove(id)
  proof reach.after_branch_edit(@styles, old @tree, @tree, @sheet, id)
  @roster.set_aside(branch.lost_marks, @tree, @sheet)
  @sheet.clear_inline_styles(branch.ids)
  proof reach.after_inline_edit(@styles, @tree, old @sheet, @sheet)
  forget(edit @styles, branch.ids)
}

// Adds a rule, under an id of the caller's choice. It goes just before the rule `before`, or with
// none after all the others.
export fn Page.add_rule(edit self, id: RuleId, rule: Rule, before: RuleId?) -> Changes
    fails Problem {
  claim never panics except [count_is_full]
  claim if succeeds { reports_exactly(result, old self, self) } else { identical(self, old self) }
  claim succeeds
    == (not (old @sheet).has(id)
      and @sheet.understands(rule.declarations)
      and not (old @sheet).lacks(before))
  claim if succeeds {
    @sheet.holds(id, rule)
      and @sheet.has_placed(id, before, old @sheet)
      and @sheet.differs_only_at(old @sheet, id)
      and identical(@tree, old @tree)
  } else {
    (fails :rule_exists and @sheet.has(id))
      or (fails :unknown_property and not @sheet.understands(rule.declarations))
      or (fails :unknown_rule and @sheet.lacks(before))
  }

  @sheet.add(id, rule, before)
  @roster.add(id, rule.selector, @tree)
  proof reach.after_rule_edit(@styles, @tree, old @sheet, @sheet, id)
  restyle(edit @styles, @tree, @sheet, @roster, @tree.select(rule.selector))
}

// Replaces a rule's selector, its declarations and its `is_default`. It keeps its place among the
// others.
export fn Page.replace_rule(edit self, id: RuleId, rule: Rule) -> Changes fails Problem {
  claim never panics except [count_is_full]
  claim if succeeds { reports_exactly(result, old self, self) } else { identical(self, old self) }
  claim succeeds == ((old @sheet).has(id) and @sheet.understands(rule.declarations))
  claim if succeeds {
    @sheet.holds(id, rule)
      and @sheet.has_placed(id, id, old @sheet)
      and @sheet.differs_only_at(old @sheet, id)
      and identical(@tree, old @tree)
  } else {
    (fails :unknown_rule and @sheet.lacks(id))
      or (fails :unknown_property and not @sheet.understands(rule.declarations))
  }

  before = @sheet.replace(id, rule)
  @roster.remove(id, before)
  @roster.add(id, rule.selector, @tree)
  proof reach.after_rule_edit(@styles, @tree, old @sheet, @sheet, id)
  restyle(edit @styles, @tree, @sheet, @roster, @tree.select(before) + @tree.select(rule.selector))
}

// Moves a rule to just before the rule `before`, or with none to the end.
export fn Page.move_rule(edit self, id: RuleId, before: RuleId?) -> Changes fails Problem {
  claim never panics except [count_is_full]
  claim if succeeds { reports_exactly(result, old self, self) } else { identical(self, old self) }
  claim if (old @sheet).lacks(id) or (old @sheet).lacks(before) {
    fails :unknown_rule
  } else {
    succeeds
  }

  claim if succeeds {
    @sheet.agrees_with(old @sheet, id)
      and @sheet.has_placed(id, before, old @sheet)
      and @sheet.differs_only_at(old @sheet, id)
      and identical(@tree, old @tree)
  }

  selector = @sheet.move(id, before)
  proof reach.after_rule_edit(@styles, @tree, old @sheet, @sheet, id)
  restyle(edit @styles, @tree, @sheet, @roster, @tree.select(selector))
}

// Removes a rule. Its id can then be used again.
export fn Page.remove_rule(edit self, id: RuleId) -> Changes fails Problem {
  claim never panics
  claim if succeeds { reports_exactly(result, old self, self) } else { identical(self, old self) }
  claim if (old @sheet).has(id) { succeeds } else { fails :unknown_rule }
  claim not @sheet.has(id)
    and @sheet.differs_only_at(old @sheet, id)
    and identical(@tree, old @tree)

  selector = @sheet.remove(id)
  @roster.remove(id, selector)
  proof reach.after_rule_edit(@styles, @tree, old @sheet, @sheet, id)
  restyle(edit @styles, @tree, @sheet, @roster, @tree.select(selector))
}

// Returns an element's final value for one property. It's borrowed until the page's next edit.
export fn Page.value(self, id: ElementId, property: [u8]) -> [u8] fails Problem {
  from self
  claim never panics
  claim succeeds == (@tree.has(id) and @sheet.knows(property))
  claim if succeeds {
    every known in @sheet.properties {
      known.name != property or result == final_value(@tree, @sheet, id, known)
    }
  } else {
    (fails :unknown_element and @tree.lacks(id))
      or (fails :unknown_property and not @sheet.knows(property))
  }

  proof holds_final_values(@styles, @tree, @sheet)
  style = @styles.by_id.get(id) else fail :unknown_element
  style[@sheet.number_of(property)].value
}

// Returns all of an element's final values, in the order that the page was given its properties.
// None is marked important, since a final value has no level. `explain` has the winner's.
export fn Page.values(self, id: ElementId) -> List<Declaration> fails Problem {
  claim never panics
  claim if @tree.has(id) { succeeds } else { fails :unknown_element }
  claim if succeeds {
    result.size == @sheet.properties.size and every number, property in @sheet.properties {
      result[number].property == property.name
        and result[number].value == final_value(@tree, @sheet, id, property)
        and not result[number].is_important
    }
  }

  proof holds_final_values(@styles, @tree, @sheet)
  style = @styles.by_id.get(id) else fail :unknown_element
  List.filled_by(style.size, number => Declaration {
    property: @sheet.properties[number].name,
    value: style[number].value,
    is_important: false,
  })
}

// Says where an element's value for a property came from, and why each other declaration lost.
export fn Page.explain(self, id: ElementId, property: [u8]) -> Explanation fails Problem {
  claim never panics
  claim succeeds == (@tree.has(id) and @sheet.knows(property))
  claim if succeeds {
    result.value == @value(id, property) and every known in @sheet.properties {
      known.name != property or explains(result, @tree, @sheet, id, known)
    }
  } else {
    (fails :unknown_element and @tree.lacks(id))
      or (fails :unknown_property and not @sheet.knows(property))
  }

  value = @value(id, property)
  explain(@tree, @sheet, @roster, id, @sheet.number_of(property), value)
}
