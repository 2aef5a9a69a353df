// Finds elements and rules by the names that they mention, so that neither needs a full search.

import ./selector { Name, Pattern, Selector, Tag }

// Every element has the mark `anything`.
pub type Mark = anything | kind(Name) | class(Name)

pub fn marks_of(tag: Tag) -> List<Mark> {
  var marks = tag.classes.map(class => Mark.class(class))
  marks.push(:kind(tag.kind))
  marks.push(:anything)
  marks
}

// Returns one mark that every element which fits the pattern has. A class is usually the rarest.
pub fn main_mark(pattern: Pattern) -> Mark {
  if pattern.classes.first() is some(class) { return :class(class) }
  if pattern.kind.is_empty() { :anything } else { :kind(pattern.kind) }
}

// Returns the marks that the selector's steps look for on an element's ancestors.
pub fn step_marks(selector: Selector) -> List<Mark> {
  var marks = List<Mark>()
  for step in selector.steps {
    Pattern { kind, classes } = step.pattern
    if kind.is_empty() and classes.is_empty() { marks.push(:anything) }
    if not kind.is_empty() { marks.push(:kind(kind)) }
    for class in classes { marks.push(:class(class)) }
  }

  marks
}

// Returns the marks that only one of the tags has.
pub fn differing_marks(a: Tag, b: Tag) -> List<Mark> {
  marks_of_a = Set.of(marks_of(a))
  marks_of_b = Set.of(marks_of(b))
  marks_of_a.difference(marks_of_b).union(marks_of_b.difference(marks_of_a)).into_list()
}

// An element is never missed by looking under a pattern's main mark.
pub proof fn main_mark_finds_all(pattern: Pattern, tag: Tag) {
  require pattern.fits(tag)
  claim marks_of(tag).has(main_mark(pattern))
}

pub type Index<Id: Key + Copy + Owned> { ids: Map<Mark, Set<Id>> }

pub fn Index.new() -> Index<Id> { Index { ids: Map() } }

pub fn Index.add(edit self, id: Id, marks: [Mark]) {
  for mark in marks { @ids.get_or_insert(mark, Set()).add(id) }
}

pub fn Index.remove(edit self, id: Id, marks: [Mark]) {
  for mark in marks {
    edit ids = @ids.get(mark) else continue  // A mark can be listed twice.
    ids.swap_remove(id)
    if ids.is_empty() { @ids.swap_remove(mark) }
  }
}

// Returns the ids that are under any of the marks.
pub fn Index.find(self, marks: [Mark]) -> Set<Id> {
  var found = Set<Id>()
  for mark in marks {
    if @ids.get(mark) is some(ids) { found.add_all(ids) }
  }

  found
}
