// Finds the elements whose rules change when one element is retagged or moved.

import ./index { Mark }
import ./reach {
  differ_only_by, is_rematched, same_lead_same_elements, same_path_below, same_path_outside,
}
import ./selector { Tag, leads_the_same, same_steps_same_lead }
import ./sheet { RuleId, Sheet }
import ./tree { ElementId, Tree }

// Returns the edited element, and each other that a rule starts or stops matching. `marks` has each
// name that came, went or moved in its path, and `was` is the tree before the edit.
pub fn stale_from(
  tree: Tree,
  sheet: Sheet,
  top: ElementId,
  old_path: [read Tag],
  marks: [Mark],
  was: ProofOnly<Tree>,
) -> List<ElementId> {
  proved require tree.has(top) and tree.differs_only_at(was, top) and old_path == was.path_of(top)
  proved require differ_only_by(marks, was.path_of(top), tree.path_of(top))
  claim every id: ElementId {
    result.has(id) == (id == top or (tree.has(id) and is_rematched(id, was, tree, sheet)))
  }

  top_path = tree.path(top)
  rules = rules_telling_apart(sheet, old_path, top_path, marks)
  prove every rule: RuleId {
    rules.has(rule) or every id: ElementId {
      id == top or sheet.applies(rule, was.path_of(id)) == sheet.applies(rule, tree.path_of(id))
    }
  } by {
    if not rules.has(rule) and sheet.selector_of(rule) is some(selector) {
      same_lead_same_elements(was, tree, top, selector)
    }
  }

  if rules.is_empty() { return [top] }  // Most edits needn't visit the branch at all.

  prove every id: ElementId {
    if tree.has(id) and is_rematched(id, was, tree, sheet) { tree.is_within(id, top) }
  } by {
    same_path_outside(was, tree, top, id)
  }

  branch = tree.branch(top)
  var stale: List<ElementId> = [top]
  for at, id in branch {
    invariant every other: ElementId {
      stale.has(other)
        == (other == top or (branch[..at].has(other) and is_rematched(other, was, tree, sheet)))
    }

    if id == top { continue }
    proof same_path_below(was, tree, top, id)
    after = tree.path(id)
    var before = copy after[..after.size - top_path.size]
    before.extend(old_path)
    prove before == was.path_of(id)
    if any_matches_just_one(sheet, rules, before, after) { stale.push(id) }
  }

  stale
}

// Returns the rules that could match a descendant under one of the paths, and not under the other.
fn rules_telling_apart(sheet: Sheet, a: [read Tag], b: [read Tag], marks: [Mark]) -> List<RuleId> {
  proved require differ_only_by(marks, a, b)
  claim every rule: RuleId {
    result.has(rule)
      == (sheet.selector_of(rule) is some(selector) and not leads_the_same(selector, a, b))
  }

  candidates = sheet.looking_above_for(marks)
  prove every rule: RuleId {
    if sheet.selector_of(rule) is some(selector) and not candidates.has(rule) {
      leads_the_same(selector, a, b)
    }
  } by {
    if sheet.selector_of(rule) is some(selector) { same_steps_same_lead(selector, a, b) }
  }

  var rules = List<RuleId>()
  for at, candidate in candidates {
    invariant every rule: RuleId {
      rules.has(rule)
        == (candidates[..at].has(rule)
          and sheet.selector_of(rule) is some(selector)
          and not leads_the_same(selector, a, b))
    }

    if sheet.selector(candidate).tells_apart(a, b) { rules.push(candidate) }
  }

  rules
}

fn any_matches_just_one(sheet: Sheet, rules: [RuleId], a: [read Tag], b: [read Tag]) -> Bool {
  proved require a.size > 0 and b.size > 0 and every rule in rules { sheet.has(rule) }
  claim result == any rule in rules { sheet.applies(rule, a) != sheet.applies(rule, b) }

  rules.any(rule => sheet.selector(rule).matches(a) != sheet.selector(rule).matches(b))
}
