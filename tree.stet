// The page's elements. Nothing here recurses, so a deep page can't overflow the caller's stack.

import ./index { Index, main_mark, marks_of }
import ./problem { Problem }
import ./selector { Pattern, Selector, Tag }

// The builder chooses each element's id.
pub type ElementId = distinct Int

pub data Element { tag: Tag, parent: ElementId?, children: Set<ElementId> }

pub type Tree { elements: Map<ElementId, Element>, by_mark: Index<ElementId> }

pub fn Tree.new() -> Tree { Tree { elements: Map(), by_mark: Index.new() } }

pub fn Tree.has(self, id: ElementId) -> Bool { @elements.has(id) }

pub fn Tree.at(self, id: ElementId) -> read Element { @elements[id] }

pub fn Tree.add(edit self, id: ElementId, parent: ElementId?, tag: Tag) fails Problem {
  if @has(id) { fail :element_exists }
  if parent is some(above) and not @has(above) { fail :unknown_parent }

  @elements[id] = Element { tag, parent, children: Set() }
  @by_mark.add(id, marks_of(tag))
  if parent is some(above) { @elements[above].children.add(id) }
}

// Returns the tag that the element had before.
pub fn Tree.set_tag(edit self, id: ElementId, tag: Tag) -> Tag fails Problem {
  edit element = @elements.get(id) else fail :unknown_element
  before = replace(edit element.tag, tag)
  @by_mark.remove(id, marks_of(before))
  @by_mark.add(id, marks_of(tag))
  before
}

// Returns the element and all its descendants.
fn Tree.branch(self, id: ElementId) -> List<ElementId> {
  var found: List<ElementId> = [id], next = 0
  while next < found.size {
    for child in @at(found[next]).children { found.push(child) }
    next += 1
  }

  found
}

// Returns the element's descendants that fit any of the patterns.
pub fn Tree.descendants_like(self, id: ElementId, patterns: [Pattern]) -> List<ElementId> {
  if patterns.is_empty() { return [] }  // Most edits needn't visit the branch at all.
  @branch(id)[1..].filter(below => patterns.any(pattern => pattern.fits(@at(below).tag)))
}

// Returns the element's tag, then its parent's, and so on up to the root's.
pub fn Tree.path(self, id: ElementId) -> List<read Tag> {
  var path = List<read Tag>(), next: ElementId? = id
  while next is some(current) {
    element = @at(current)
    path.push(element.tag)
    next = element.parent
  }

  path
}

// Returns the elements that a selector matches.
pub fn Tree.select(self, selector: Selector) -> List<ElementId> {
  candidates = @by_mark.find([main_mark(selector.subject)])
  candidates.into_list().filter(id => selector.matches(@path(id)))
}
