// Finds the elements whose rules change when one element is retagged or moved.

import ./index { Index }
import ./marks { Mark, main_mark, marks_of }
import ./reach {
  differ_only_by, is_alone, is_rematched, same_lead_same_elements, same_path_below,
  same_path_outside,
}
import ./roster { Roster }
import ./selector { Tag, leads_the_same, same_steps_same_lead }
import ./sheet { RuleId, Sheet }
import ./tree { ElementId, Tree }

// Returns the edited element, and each other that a rule starts or stops matching. `marks` has each
// name that came, went or moved in its path, and `was` is the tree before the edit.
pub fn stale_from(
  tree: Tree,
  sheet: Sheet,
  roster: Roster,
  top: ElementId,
  old_path: [read Tag],
  marks: [Mark],
  was: ProofOnly<Tree>,
) -> List<ElementId> {
  proved require tree.has(top) and tree.differs_only_at(was, top) and old_path == was.path_of(top)
  proved require roster.files_all(sheet)
  proved require roster.misses_nothing(was, sheet) and roster.misses_nothing(tree, sheet)
  proved require differ_only_by(marks, was.path_of(top), tree.path_of(top))
  claim every id: ElementId {
    result.has(id) == (id == top or (tree.has(id) and is_rematched(id, was, tree, sheet)))
  }

  prove every id: ElementId {
    if tree.has(id) and is_rematched(id, was, tree, sheet) { tree.is_within(id, top) }
  } by {
    same_path_outside(was, tree, top, id)
  }

  if tree.at(top).children.is_empty() {
    prove every id: ElementId { id == top or not tree.is_within(id, top) } by {
      is_alone(tree, top, id)
    }

    return [top]
  }

  top_path = tree.path(top)
  rules = rules_telling_apart(sheet, roster, old_path, top_path, marks)
  prove every rule: RuleId {
    is_under_subject(rule, rules, sheet) or every id: ElementId {
      id == top or sheet.applies(rule, was.path_of(id)) == sheet.applies(rule, tree.path_of(id))
    }
  } by {
    if not is_under_subject(rule, rules, sheet) and sheet.selector_of(rule) is some(selector) {
      same_lead_same_elements(was, tree, top, selector)
    }
  }

  if rules.is_empty() { return [top] }  // Most edits needn't visit the branch at all.

  branch = tree.branch(top)
  var stale: List<ElementId> = [top]
  for at, id in branch {
    invariant every other: ElementId {
      stale.has(other)
        == (other == top or (branch[..at].has(other) and is_rematched(other, was, tree, sheet)))
    }

    if id == top { continue }
    proof same_path_below(was, tree, top, id)
    after = tree.path(id)
    var before = copy after[..after.size - top_path.size]
    before.extend(old_path)
    prove before == was.path_of(id)
    has_changed = any_matches_just_one(sheet, rules, before, after)
    prove has_changed == is_rematched(id, was, tree, sheet)
    if has_changed { stale.push(id) }
  }

  stale
}

// Whether the index has the rule under its subject's main mark.
spec fn is_under_subject(rule: RuleId, rules: Index<Mark, RuleId>, sheet: Sheet) -> Bool {
  sheet.selector_of(rule) is some(selector) and rules.lists(rule, main_mark(selector.subject))
}

spec fn are_in(rules: Index<Mark, RuleId>, sheet: Sheet) -> Bool {
  every rule: RuleId {
    every mark: Mark { sheet.has(rule) or not rules.lists(rule, mark) }
  }
}

// Returns the active rules that could match a descendant under just one of the paths.
// They're listed by subject, since a theme may have too many to try on each element.
fn rules_telling_apart(
  sheet: Sheet,
  roster: Roster,
  a: [read Tag],
  b: [read Tag],
  marks: [Mark],
) -> Index<Mark, RuleId> {
  proved require roster.files_all(sheet) and differ_only_by(marks, a, b)
  claim are_in(result, sheet)
  claim every rule: RuleId {
    is_under_subject(rule, result, sheet)
      == (sheet.selector_of(rule) is some(selector)
        and not roster.is_set_aside(rule)
        and not leads_the_same(selector, a, b))
  }

  candidates = roster.looking_above_for(marks, proof_only(sheet))
  prove every rule: RuleId {
    if sheet.selector_of(rule) is some(selector)
        and not roster.is_set_aside(rule)
        and not candidates.has(rule) {
      leads_the_same(selector, a, b)
    }
  } by {
    if sheet.selector_of(rule) is some(selector) { same_steps_same_lead(selector, a, b) }
  }

  var rules = Index<Mark, RuleId>.new()
  for at, candidate in candidates {
    invariant are_in(rules, sheet)
    invariant every rule: RuleId {
      is_under_subject(rule, rules, sheet)
        == (candidates[..at].has(rule)
          and sheet.selector_of(rule) is some(selector)
          and not leads_the_same(selector, a, b))
    }

    selector = sheet.selector(candidate)
    if selector.tells_apart(a, b) { rules.add(candidate, [main_mark(selector.subject)]) }
  }

  rules
}

// Whether a rule matches an element by one of these paths, and not by the other. Any such rule has
// to be among `rules`.
fn any_matches_just_one(
  sheet: Sheet,
  rules: Index<Mark, RuleId>,
  a: [read Tag],
  b: [read Tag],
) -> Bool {
  proved require a.size > 0 and b.size > 0 and a[0] == b[0] and are_in(rules, sheet)
  proved require every rule: RuleId {
    is_under_subject(rule, rules, sheet) or sheet.applies(rule, a) == sheet.applies(rule, b)
  }

  claim result == any rule: RuleId { sheet.applies(rule, a) != sheet.applies(rule, b) }

  candidates = rules.find(marks_of(a[0]))
  prove every rule: RuleId {
    if sheet.applies(rule, a) != sheet.applies(rule, b) { candidates.has(rule) }
  }

  for rule in candidates {
    selector = sheet.selector(rule)
    if selector.matches(a) != selector.matches(b) { return true }
  }

  false
}
