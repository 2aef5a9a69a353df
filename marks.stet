// A mark is a kind, a class or an HTML id. Elements and rules are indexed by their marks, so that
// neither needs a full search to find the other.

import ./selector { Name, Pattern, Selector, Tag }

// Every element has the mark `anything`.
pub type Mark = anything | kind(Name) | class(Name) | html_id(Name)

pub spec fn has_mark(tag: Tag, mark: Mark) -> Bool {
  match mark {
    :anything => true
    :kind(name) => name == tag.kind
    :class(name) => tag.classes.has(name)
    :html_id(name) => name.size > 0 and name == tag.html_id
  }
}

// A pattern only asks for `anything` if it asks for nothing else.
pub spec fn asks_for(pattern: Pattern, mark: Mark) -> Bool {
  match mark {
    :anything => pattern.kind.size == 0 and pattern.classes.size == 0 and pattern.html_id.size == 0
    :kind(name) => name.size > 0 and name == pattern.kind
    :class(name) => pattern.classes.has(name)
    :html_id(name) => name.size > 0 and name == pattern.html_id
  }
}

// Whether one of the selector's steps asks for the mark.
pub spec fn looks_above_for(selector: Selector, mark: Mark) -> Bool {
  any step in selector.steps { asks_for(step.pattern, mark) }
}

// Whether the mark is a kind, a class or an HTML id that some part of the selector asks for.
pub spec fn needs(selector: Selector, mark: Mark) -> Bool {
  mark is not :anything and (asks_for(selector.subject, mark) or looks_above_for(selector, mark))
}

pub fn marks_of(tag: Tag) -> List<Mark> {
  claim every mark: Mark { result.has(mark) == has_mark(tag, mark) }

  var marks = tag.classes.map(class => Mark.class(class))
  if not tag.html_id.is_empty() { marks.push(:html_id(tag.html_id)) }
  marks.push(:kind(tag.kind))
  marks.push(:anything)
  marks
}

// Shows `is_wanted` each name that the pattern asks for, and returns the first that it accepts. The
// sort that's usually rarest comes first. This returns no list, since that would copy every name.
inline fn first_name(pattern: Pattern, is_wanted: fn(Mark) -> Bool) -> Mark? {
  Pattern { kind, classes, html_id } = pattern
  if not html_id.is_empty() and is_wanted(:html_id(html_id)) { return :html_id(html_id) }
  for class in classes {
    if is_wanted(:class(class)) { return :class(class) }
  }

  if not kind.is_empty() and is_wanted(:kind(kind)) { :kind(kind) } else { none }
}

// The same for a whole selector. Its innermost part comes first, since the outer ones are likelier
// to be shared by a whole theme, and to turn up.
pub fn first_name_in(selector: Selector, is_wanted: pure fn(Mark) -> Bool) -> Mark? {
  claim if result is some(mark) {
    needs(selector, mark) and is_wanted(mark)
  } else {
    every mark: Mark { not (needs(selector, mark) and is_wanted(mark)) }
  }

  if first_name(selector.subject, is_wanted) is some(mark) { return mark }
  for step in reverse selector.steps {
    if first_name(step.pattern, is_wanted) is some(mark) { return mark }
  }

  none
}

// Returns one mark that every element which fits the pattern has, of the sort that's usually
// rarest.
pub fn main_mark(pattern: Pattern) -> Mark {
  claim asks_for(pattern, result)

  first_name(pattern, _ => true) else :anything
}

// Returns the marks that the pattern asks for, apart from its main one.
pub fn other_marks(pattern: Pattern) -> List<Mark> {
  claim every mark: Mark {
    result.has(mark) == (asks_for(pattern, mark) and mark != main_mark(pattern))
  }

  var marks = List<Mark>()
  _ = first_name(pattern, name => {
    if name != main_mark(pattern) { marks.push(name) }
    false  // Go on to the next name.
  })

  marks
}

// Returns the marks that the selector's steps look for on an element's ancestors.
pub fn step_marks(selector: Selector) -> List<Mark> {
  claim every mark: Mark { result.has(mark) == looks_above_for(selector, mark) }

  var marks = List<Mark>()
  for step in selector.steps {
    marks.push(main_mark(step.pattern))
    marks.append(other_marks(step.pattern))
  }

  marks
}

// Returns the marks that only one of the tags has.
pub fn differing_marks(a: Tag, b: Tag) -> List<Mark> {
  claim every mark: Mark { result.has(mark) == (has_mark(a, mark) != has_mark(b, mark)) }

  marks_of_a = Set.of(marks_of(a))
  marks_of_b = Set.of(marks_of(b))
  prove every mark: Mark {
    marks_of_a.has(mark) == has_mark(a, mark) and marks_of_b.has(mark) == has_mark(b, mark)
  }

  marks_of_a.difference(marks_of_b).union(marks_of_b.difference(marks_of_a)).into_list()
}
