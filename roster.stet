// Finds the rules that are worth trying on an element, so that a theme's others cost nothing.

import ./index { Index, Mark, looks_above_for, main_mark, marks_of, step_marks }
import ./selector { Name, Selector, Tag }
import ./sheet { RuleId, Sheet, Source }
import ./tree { ElementId, Tree, needs_each_mark }

// A rule that asks for an HTML id which no element has is only in `waiting`, under one such id.
// Otherwise `#sidebar div` would be tried on every div of a page with no sidebar. The other rules
// are active, and are in `by_subject` and `by_steps`.
pub type Roster {
  by_subject: Index<Mark, RuleId>,
  by_steps: Index<Mark, RuleId>,
  waiting: Index<Mark, RuleId>,
}

pub spec fn Roster.is_waiting(self, id: RuleId) -> Bool {
  any mark: Mark { @waiting.lists(id, mark) }
}

// Whether the rule is listed as its selector says, or with no selector isn't listed at all.
spec fn Roster.files(self, id: RuleId, selector: Selector?) -> Bool {
  every mark: Mark {
    is_main = selector is some(own) and mark == main_mark(own.subject)
    is_above = selector is some(own) and looks_above_for(own, mark)
    @by_subject.lists(id, mark) == (is_main and not @is_waiting(id))
      and @by_steps.lists(id, mark) == (is_above and not @is_waiting(id))
      and if @waiting.lists(id, mark) { mark is :html_id(_) and (is_main or is_above) }
  }
}

pub spec fn Roster.files_all(self, sheet: Sheet) -> Bool {
  every id: RuleId { @files(id, sheet.selector_of(id)) }
}

// Whether the rule isn't waiting for an HTML id that an element has.
spec fn Roster.is_up_to_date(self, id: RuleId, tree: Tree) -> Bool {
  every mark: Mark {
    if @waiting.lists(id, mark) { tree.lacks_mark(mark) }
  }
}

pub spec fn Roster.is_for(self, tree: Tree, sheet: Sheet) -> Bool {
  @files_all(sheet) and every id: RuleId { @is_up_to_date(id, tree) }
}

// Whether each rule that asks for a name which no element has is waiting.
pub spec fn Roster.spares_unused(self, tree: Tree, sheet: Sheet) -> Bool {
  every id: RuleId {
    if sheet.selector_of(id) is some(selector) and tree.lacks_a_name_in(selector) {
      @is_waiting(id)
    }
  }
}

spec fn Roster.agrees_with(self, other: Roster, id: RuleId) -> Bool {
  @is_waiting(id) == other.is_waiting(id) and every mark: Mark {
    @by_subject.lists(id, mark) == other.by_subject.lists(id, mark)
      and @by_steps.lists(id, mark) == other.by_steps.lists(id, mark)
      and @waiting.lists(id, mark) == other.waiting.lists(id, mark)
  }
}

// Whether each rule that matches an element is active.
pub spec fn Roster.misses_nothing(self, tree: Tree, sheet: Sheet) -> Bool {
  every rule: RuleId {
    every id: ElementId {
      not (@is_waiting(rule) and sheet.applies(rule, tree.path_of(id)))
    }
  }
}

pub proof fn waiting_rules_match_nothing(roster: Roster, tree: Tree, sheet: Sheet) {
  require roster.is_for(tree, sheet)
  claim roster.misses_nothing(tree, sheet)

  prove every rule: RuleId {
    every id: ElementId {
      not (roster.is_waiting(rule) and sheet.applies(rule, tree.path_of(id)))
    }
  } by {
    if sheet.selector_of(rule) is some(selector) { needs_each_mark(tree, selector) }
  }
}

pub fn Roster.new() -> Roster {
  claim every id: RuleId { result.files(id, none) }

  Roster { by_subject: Index.new(), by_steps: Index.new(), waiting: Index.new() }
}

pub fn Roster.add(edit self, id: RuleId, selector: Selector, tree: Tree) {
  proved require @files(id, none)
  claim @files(id, selector)
    and every other: RuleId { other == id or @agrees_with(old self, other) }
  claim @is_up_to_date(id, tree)

  if tree.unused_html_id(selector) is some(name) {
    @waiting.add(id, [:html_id(name)])
  } else {
    @by_subject.add(id, [main_mark(selector.subject)])
    @by_steps.add(id, step_marks(selector))
  }
}

pub fn Roster.remove(edit self, id: RuleId, selector: Selector) {
  proved require @files(id, selector)
  claim @files(id, none) and every other: RuleId { other == id or @agrees_with(old self, other) }

  (main, above) = ([main_mark(selector.subject)], step_marks(selector))
  @by_subject.remove(id, main)
  @by_steps.remove(id, above)
  @waiting.remove(id, main)
  @waiting.remove(id, above)
}

// An element has been given this HTML id, which may be empty. Each rule that was waiting for it
// becomes active, or waits for another.
pub fn Roster.wake(edit self, html_id: Name, tree: Tree, sheet: Sheet) {
  proved require @files_all(sheet) and every id: RuleId {
    every mark: Mark {
      if @waiting.lists(id, mark) { tree.lacks_mark(mark) or mark == :html_id(html_id) }
    }
  }

  claim @is_for(tree, sheet)
    and every id: RuleId { (old self).is_waiting(id) or not @is_waiting(id) }

  if html_id.is_empty() { return }
  @refile(@waiting.find([:html_id(html_id)]), tree, sheet)
}

// An element has lost this HTML id. If it was the last, the rules that ask for it start to wait.
pub fn Roster.set_aside(edit self, html_id: Name, tree: Tree, sheet: Sheet) {
  proved require @is_for(tree, sheet)
  claim @is_for(tree, sheet)

  if not tree.is_unused(html_id) { return }
  marks = [Mark.html_id(html_id)]
  @refile(@by_subject.find(marks).union(@by_steps.find(marks)), tree, sheet)
}

fn Roster.refile(edit self, rules: Set<RuleId>, tree: Tree, sheet: Sheet) {
  proved require @files_all(sheet) and every id in rules { sheet.has(id) }
  claim @files_all(sheet) and every id: RuleId {
    if rules.has(id) { @is_up_to_date(id, tree) } else { @agrees_with(old self, id) }
  }

  for id in rules {
    invariant @files_all(sheet)
    invariant every other: RuleId {
      if rules.has(other) and not _rest.has(other) {
        @is_up_to_date(other, tree)
      } else {
        @agrees_with(old self, other)
      }
    }

    @remove(id, sheet.selector(id))
    @add(id, sheet.selector(id), tree)
  }
}

// Returns the rules that match the element whose path this is, and its inline style.
pub fn Roster.sources(
  self,
  sheet: Sheet,
  id: ElementId,
  path: [read Tag],
  tree: ProofOnly<Tree>,
) -> List<Source> {
  proved require @is_for(tree, sheet) and tree.has(id) and path == tree.path_of(id)
  claim every source: Source { result.has(source) == sheet.reaches(source, id, path) }

  proof waiting_rules_match_nothing(self, tree, sheet)
  candidates = @by_subject.find(marks_of(path[0]))
  prove every rule: RuleId {
    if sheet.applies(rule, path) { candidates.has(rule) }
  }

  var sources: List<Source> = [:inline_style(id)]
  for rule in candidates {
    invariant every source: Source {
      sources.has(source)
        == (sheet.reaches(source, id, path) and not (source is :rule(other) and _rest.has(other)))
    }

    if sheet.selector(rule).matches(path) { sources.push(:rule(rule)) }
  }

  sources
}

// Returns the active rules that look for one of these marks on a parent or an ancestor.
pub fn Roster.looking_above_for(self, marks: [Mark], sheet: ProofOnly<Sheet>) -> List<RuleId> {
  proved require @files_all(sheet)
  claim every id: RuleId {
    result.has(id)
      == (sheet.selector_of(id) is some(selector)
        and not @is_waiting(id)
        and any mark in marks { looks_above_for(selector, mark) })
  }

  @by_steps.find(marks).into_list()
}
