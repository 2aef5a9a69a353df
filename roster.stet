// Finds the rules that are worth trying on an element, so that a theme's others cost nothing.

import ./index { Index, Mark, looks_above_for, main_mark, marks_of, step_marks }
import ./selector { Selector, Tag }
import ./sheet { RuleId, Sheet, Source }
import ./tree { ElementId }

pub type Roster { by_subject: Index<RuleId>, by_steps: Index<RuleId> }

// Whether the rule is listed as its selector says, or with no selector isn't listed at all.
spec fn Roster.files(self, id: RuleId, selector: Selector?) -> Bool {
  every mark: Mark {
    @by_subject.lists(id, mark) == (selector is some(own) and mark == main_mark(own.subject))
      and @by_steps.lists(id, mark) == (selector is some(own) and looks_above_for(own, mark))
  }
}

pub spec fn Roster.is_for(self, sheet: Sheet) -> Bool {
  every id: RuleId { @files(id, sheet.selector_of(id)) }
}

pub fn Roster.new() -> Roster { Roster { by_subject: Index.new(), by_steps: Index.new() } }

pub fn Roster.add(edit self, id: RuleId, selector: Selector) {
  @by_subject.add(id, [main_mark(selector.subject)])
  @by_steps.add(id, step_marks(selector))
}

pub fn Roster.remove(edit self, id: RuleId, selector: Selector) {
  @by_subject.remove(id, [main_mark(selector.subject)])
  @by_steps.remove(id, step_marks(selector))
}

// Returns the rules that match the element whose path this is, and its inline style.
pub fn Roster.sources(self, sheet: Sheet, id: ElementId, path: [read Tag]) -> List<Source> {
  proved require @is_for(sheet) and path.size > 0
  claim every source: Source { result.has(source) == sheet.reaches(source, id, path) }

  candidates = @by_subject.find(marks_of(path[0]))
  prove every rule: RuleId {
    if sheet.applies(rule, path) { candidates.has(rule) }
  }

  var sources: List<Source> = [:inline_style(id)]
  for rule in candidates {
    if sheet.selector(rule).matches(path) { sources.push(:rule(rule)) }
  }

  sources
}

// Returns the rules that look for one of these marks on a parent or an ancestor.
pub fn Roster.looking_above_for(self, marks: [Mark], sheet: ProofOnly<Sheet>) -> List<RuleId> {
  proved require @is_for(sheet)
  claim every id: RuleId {
    result.has(id)
      == (sheet.selector_of(id) is some(selector)
        and any mark in marks { looks_above_for(selector, mark) })
  }

  @by_steps.find(marks).into_list()
}
