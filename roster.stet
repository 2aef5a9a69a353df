// Finds the rules that are worth trying on an element, so that a theme's others cost nothing.

import ./index { Index }
import ./marks {
  Mark, asks_for, first_name_in, looks_above_for, main_mark, marks_of, needs, other_marks,
  step_marks,
}
import ./selector { Selector, Tag }
import ./sheet { RuleId, Sheet, Source }
import ./tree { ElementId, Tree, needs_each_mark }

// A rule that asks for a kind, a class or an HTML id which no element has is set aside. It's only
// in `by_unused`, under one such name. Otherwise `.sidebar div` would be tried on every div of a
// page with no sidebar. The other rules are active, and are in `by_subject` and `by_steps`. They're
// also in `by_others` under their subject's other marks, so that losing any name finds its rules.
pub type Roster {
  by_subject: Index<Mark, RuleId>,
  by_steps: Index<Mark, RuleId>,
  by_others: Index<Mark, RuleId>,
  by_unused: Index<Mark, RuleId>,
}

pub spec fn Roster.is_set_aside(self, id: RuleId) -> Bool {
  any mark: Mark { @by_unused.lists(id, mark) }
}

// Whether the rule is listed as its selector says, or with no selector isn't listed at all. One
// that's set aside is under just one name.
spec fn Roster.files(self, id: RuleId, selector: Selector?) -> Bool {
  every mark: Mark {
    is_main = selector is some(own) and mark == main_mark(own.subject)
    is_above = selector is some(own) and looks_above_for(own, mark)
    is_other = selector is some(own) and asks_for(own.subject, mark) and not is_main
    @by_subject.lists(id, mark) == (is_main and not @is_set_aside(id))
      and @by_steps.lists(id, mark) == (is_above and not @is_set_aside(id))
      and @by_others.lists(id, mark) == (is_other and not @is_set_aside(id))
      and if @by_unused.lists(id, mark) {
        selector is some(own)
          and needs(own, mark)
          and every other: Mark { other == mark or not @by_unused.lists(id, other) }
      }
  }
}

pub spec fn Roster.files_all(self, sheet: Sheet) -> Bool {
  every id: RuleId { @files(id, sheet.selector_of(id)) }
}

// Whether the rule isn't set aside for a name that an element has.
spec fn Roster.is_up_to_date(self, id: RuleId, tree: Tree) -> Bool {
  every mark: Mark {
    if @by_unused.lists(id, mark) { tree.lacks_mark(mark) }
  }
}

pub spec fn Roster.is_for(self, tree: Tree, sheet: Sheet) -> Bool {
  @files_all(sheet) and every id: RuleId { @is_up_to_date(id, tree) }
}

// Whether the rule is set aside, if it asks for a name which no element has.
spec fn Roster.sets_aside_if_unused(self, id: RuleId, tree: Tree, sheet: Sheet) -> Bool {
  if sheet.selector_of(id) is some(selector) and tree.lacks_a_name_in(selector) {
    @is_set_aside(id)
  } else {
    true
  }
}

pub spec fn Roster.sets_aside_all_unused(self, tree: Tree, sheet: Sheet) -> Bool {
  every id: RuleId { @sets_aside_if_unused(id, tree, sheet) }
}

spec fn Roster.agrees_with(self, other: Roster, id: RuleId) -> Bool {
  @is_set_aside(id) == other.is_set_aside(id) and every mark: Mark {
    @by_subject.lists(id, mark) == other.by_subject.lists(id, mark)
      and @by_steps.lists(id, mark) == other.by_steps.lists(id, mark)
      and @by_others.lists(id, mark) == other.by_others.lists(id, mark)
      and @by_unused.lists(id, mark) == other.by_unused.lists(id, mark)
  }
}

// Whether each rule that matches an element is active.
pub spec fn Roster.misses_nothing(self, tree: Tree, sheet: Sheet) -> Bool {
  every rule: RuleId {
    every id: ElementId {
      not (@is_set_aside(rule) and sheet.applies(rule, tree.path_of(id)))
    }
  }
}

pub proof fn rules_set_aside_match_nothing(roster: Roster, tree: Tree, sheet: Sheet) {
  require roster.is_for(tree, sheet)
  claim roster.misses_nothing(tree, sheet)

  prove every rule: RuleId {
    every id: ElementId {
      not (roster.is_set_aside(rule) and sheet.applies(rule, tree.path_of(id)))
    }
  } by {
    if sheet.selector_of(rule) is some(selector) { needs_each_mark(tree, selector) }
  }
}

pub fn Roster.new() -> Roster {
  claim every id: RuleId { result.files(id, none) }

  Roster {
    by_subject: Index.new(),
    by_steps: Index.new(),
    by_others: Index.new(),
    by_unused: Index.new(),
  }
}

pub fn Roster.add(edit self, id: RuleId, selector: Selector, tree: Tree) {
  proved require @files(id, none)
  claim @files(id, selector)
    and every other: RuleId { other == id or @agrees_with(old self, other) }
  claim @is_up_to_date(id, tree) and @is_set_aside(id) == tree.lacks_a_name_in(selector)

  if tree.unused_mark(selector) is some(mark) {
    @by_unused.add(id, [mark])
  } else {
    @by_subject.add(id, [main_mark(selector.subject)])
    @by_steps.add(id, step_marks(selector))
    @by_others.add(id, other_marks(selector.subject))
  }
}

pub fn Roster.remove(edit self, id: RuleId, selector: Selector) {
  proved require @files(id, selector)
  claim @files(id, none) and every other: RuleId { other == id or @agrees_with(old self, other) }

  // Nothing else records whether the rule is set aside, or for which of its names.
  if first_name_in(selector, mark => @by_unused.lists(id, mark)) is some(unused) {
    @by_unused.remove(id, [unused])
  } else {
    @by_subject.remove(id, [main_mark(selector.subject)])
    @by_steps.remove(id, step_marks(selector))
    @by_others.remove(id, other_marks(selector.subject))
  }
}

// `marks` has each that the page has just gained. Each rule that was set aside for one becomes
// active, or stays aside for another.
pub fn Roster.bring_back(edit self, marks: [Mark], tree: Tree, sheet: Sheet) {
  proved require @files_all(sheet) and every id: RuleId {
    every mark: Mark {
      if @by_unused.lists(id, mark) { tree.lacks_mark(mark) or marks.has(mark) }
    }
  }

  claim @is_for(tree, sheet) and every id: RuleId {
    if (old self).is_set_aside(id) {
      @sets_aside_if_unused(id, tree, sheet)
    } else {
      not @is_set_aside(id)
    }
  }

  @refile(@by_unused.find(marks), tree, sheet)
}

// Sets aside the rules that ask for one of the marks that the page has just lost.
pub fn Roster.set_aside(edit self, lost: [Mark], tree: Tree, sheet: Sheet) {
  proved require every mark in lost { tree.lacks_mark(mark) }
  proved require @is_for(tree, sheet) and every id: RuleId {
    every mark: Mark {
      if sheet.selector_of(id) is some(selector)
          and needs(selector, mark)
          and tree.lacks_mark(mark) {
        @is_set_aside(id) or lost.has(mark)
      }
    }
  }

  claim @is_for(tree, sheet) and @sets_aside_all_unused(tree, sheet)

  rules = @by_subject.find(lost).union(@by_steps.find(lost)).union(@by_others.find(lost))
  @refile(rules, tree, sheet)
}

fn Roster.refile(edit self, rules: Set<RuleId>, tree: Tree, sheet: Sheet) {
  proved require @files_all(sheet) and every id in rules { sheet.has(id) }
  claim @files_all(sheet) and every id: RuleId {
    if rules.has(id) {
      @is_up_to_date(id, tree) and @sets_aside_if_unused(id, tree, sheet)
    } else {
      @agrees_with(old self, id)
    }
  }

  for id in rules {
    invariant @files_all(sheet)
    invariant every other: RuleId {
      if rules.has(other) and not _rest.has(other) {
        @is_up_to_date(other, tree) and @sets_aside_if_unused(other, tree, sheet)
      } else {
        @agrees_with(old self, other)
      }
    }

    @remove(id, sheet.selector(id))
    @add(id, sheet.selector(id), tree)
  }
}

// Returns the rules that match the element whose path this is, and its inline style.
pub fn Roster.sources(
  self,
  sheet: Sheet,
  id: ElementId,
  path: [read Tag],
  tree: ProofOnly<Tree>,
) -> List<Source> {
  proved require @is_for(tree, sheet) and tree.has(id) and path == tree.path_of(id)
  claim every source: Source { result.has(source) == sheet.reaches(source, id, path) }

  proof rules_set_aside_match_nothing(self, tree, sheet)
  candidates = @by_subject.find(marks_of(path[0]))
  prove every rule: RuleId {
    if sheet.applies(rule, path) { candidates.has(rule) }
  }

  var sources: List<Source> = [:inline_style(id)]
  for rule in candidates {
    invariant every source: Source {
      sources.has(source)
        == (sheet.reaches(source, id, path) and not (source is :rule(other) and _rest.has(other)))
    }

    if sheet.selector(rule).matches(path) { sources.push(:rule(rule)) }
  }

  sources
}

// Returns the active rules that look for one of these marks on a parent or an ancestor.
pub fn Roster.looking_above_for(self, marks: [Mark], sheet: ProofOnly<Sheet>) -> List<RuleId> {
  proved require @files_all(sheet)
  claim every id: RuleId {
    result.has(id)
      == (sheet.selector_of(id) is some(selector)
        and not @is_set_aside(id)
        and any mark in marks { looks_above_for(selector, mark) })
  }

  @by_steps.find(marks).into_list()
}
