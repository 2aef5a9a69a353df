// Finds the rules that are worth trying on an element, so that a theme's others cost nothing.

import ./index { Index, Mark, looks_above_for, main_mark, marks_of, step_marks }
import ./selector { Name, Selector, Tag }
import ./sheet { RuleId, Sheet, Source }
import ./tree { ElementId, Tree }

// A rule that asks for an HTML id which no element has is only in `waiting`, under one such id.
// Otherwise `#sidebar div` would be tried on every div of a page with no sidebar. The other rules
// are active, and are in `by_subject` and `by_steps`.
pub type Roster { by_subject: Index<RuleId>, by_steps: Index<RuleId>, waiting: Index<RuleId> }

// Whether the rule is only listed under its selector's marks, or with no selector isn't at all.
spec fn Roster.files(self, id: RuleId, selector: Selector?) -> Bool {
  every mark: Mark {
    is_main = selector is some(own) and mark == main_mark(own.subject)
    is_above = selector is some(own) and looks_above_for(own, mark)
    (is_main or not @by_subject.lists(id, mark))
      and (is_above or not @by_steps.lists(id, mark))
      and (is_main or is_above or not @waiting.lists(id, mark))
  }
}

pub spec fn Roster.is_for(self, sheet: Sheet) -> Bool {
  every id: RuleId { @files(id, sheet.selector_of(id)) }
}

pub fn Roster.new() -> Roster {
  Roster { by_subject: Index.new(), by_steps: Index.new(), waiting: Index.new() }
}

pub fn Roster.add(edit self, id: RuleId, selector: Selector, tree: Tree) {
  if tree.unused_html_id(selector) is some(name) {
    @waiting.add(id, [:html_id(name)])
  } else {
    @by_subject.add(id, [main_mark(selector.subject)])
    @by_steps.add(id, step_marks(selector))
  }
}

pub fn Roster.remove(edit self, id: RuleId, selector: Selector) {
  (main, above) = ([main_mark(selector.subject)], step_marks(selector))
  @by_subject.remove(id, main)
  @by_steps.remove(id, above)
  @waiting.remove(id, main)
  @waiting.remove(id, above)
}

// An element has been given this HTML id, which may be empty. Each rule that was waiting for it
// becomes active, or waits for another.
pub fn Roster.wake(edit self, html_id: Name, tree: Tree, sheet: Sheet) {
  if html_id.is_empty() { return }
  @refile(@waiting.find([:html_id(html_id)]), tree, sheet)
}

// An element has lost this HTML id. If it was the last, the rules that ask for it start to wait.
pub fn Roster.set_aside(edit self, html_id: Name, tree: Tree, sheet: Sheet) {
  if not tree.is_unused(html_id) { return }
  marks = [Mark.html_id(html_id)]
  @refile(@by_subject.find(marks).union(@by_steps.find(marks)), tree, sheet)
}

fn Roster.refile(edit self, rules: Set<RuleId>, tree: Tree, sheet: Sheet) {
  for id in rules {
    @remove(id, sheet.selector(id))
    @add(id, sheet.selector(id), tree)
  }
}

// Returns the rules that match the element whose path this is, and its inline style.
pub fn Roster.sources(self, sheet: Sheet, id: ElementId, path: [read Tag]) -> List<Source> {
  proved require @is_for(sheet) and path.size > 0
  claim every source: Source { result.has(source) == sheet.reaches(source, id, path) }

  candidates = @by_subject.find(marks_of(path[0]))
  prove every rule: RuleId {
    if sheet.applies(rule, path) { candidates.has(rule) }
  }

  var sources: List<Source> = [:inline_style(id)]
  for rule in candidates {
    if sheet.selector(rule).matches(path) { sources.push(:rule(rule)) }
  }

  sources
}

// Returns the rules that look for one of these marks on a parent or an ancestor.
pub fn Roster.looking_above_for(self, marks: [Mark], sheet: ProofOnly<Sheet>) -> List<RuleId> {
  proved require @is_for(sheet)
  claim every id: RuleId {
    result.has(id)
      == (sheet.selector_of(id) is some(selector)
        and any mark in marks { looks_above_for(selector, mark) })
  }

  @by_steps.find(marks).into_list()
}
