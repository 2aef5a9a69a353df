// The page's elements. Nothing here recurses, so a deep page can't overflow the caller's stack.

import ./index { Index, Mark, main_mark, marks_of }
import ./problem { Problem }
import ./selector { Pattern, Selector, Tag }

// The builder chooses each element's id.
pub type ElementId = distinct Int

pub data Element { tag: Tag, parent: ElementId?, children: Set<ElementId> }

pub type Tree { elements: Map<ElementId, Element>, by_mark: Index<ElementId> }

pub fn Tree.new() -> Tree { Tree { elements: Map(), by_mark: Index.new() } }

pub fn Tree.has(self, id: ElementId) -> Bool { @elements.has(id) }

pub fn Tree.at(self, id: ElementId) -> read Element { @elements[id] }

pub fn Tree.add(edit self, id: ElementId, parent: ElementId?, tag: Tag) fails Problem {
  if @has(id) { fail :element_exists }
  if parent is some(above) and not @has(above) { fail :unknown_parent }

  @elements[id] = Element { tag, parent, children: Set() }
  @by_mark.add(id, marks_of(tag))
  if parent is some(above) { @elements[above].children.add(id) }
}

// Returns the tag that the element had before.
pub fn Tree.set_tag(edit self, id: ElementId, tag: Tag) -> Tag fails Problem {
  edit element = @elements.get(id) else fail :unknown_element
  before = replace(edit element.tag, tag)
  @by_mark.remove(id, marks_of(before))
  @by_mark.add(id, marks_of(tag))
  before
}

// Returns the parent that the element had before.
pub fn Tree.move(edit self, id: ElementId, parent: ElementId?) -> ElementId? fails Problem {
  if not @has(id) { fail :unknown_element }
  if parent is some(above) and not @has(above) { fail :unknown_parent }
  if @lineage(parent).has(id) { fail :inside_itself }

  before = replace(edit @elements[id].parent, parent)
  if before is some(above) { @elements[above].children.swap_remove(id) }
  if parent is some(above) { @elements[above].children.add(id) }
  before
}

// Removes the element and all its descendants, and returns their ids.
pub fn Tree.remove(edit self, id: ElementId) -> List<ElementId> fails Problem {
  if not @has(id) { fail :unknown_element }

  removed = @branch(id)
  if @at(id).parent is some(above) { @elements[above].children.swap_remove(id) }
  for gone in removed {
    @by_mark.remove(gone, marks_of(@at(gone).tag))
    @elements.swap_remove(gone)
  }

  removed
}

// Returns the element and all its descendants.
fn Tree.branch(self, id: ElementId) -> List<ElementId> {
  var found: List<ElementId> = [id], next = 0
  while next < found.size {
    for child in @at(found[next]).children { found.push(child) }
    next += 1
  }

  found
}

// Returns the element's descendants that fit any of the patterns.
pub fn Tree.descendants_like(self, id: ElementId, patterns: [Pattern]) -> List<ElementId> {
  if patterns.is_empty() { return [] }  // Most edits needn't visit the branch at all.
  @branch(id)[1..].filter(below => patterns.any(pattern => pattern.fits(@at(below).tag)))
}

// Returns the element, then its parent, and so on up to the root.
pub fn Tree.lineage(self, id: ElementId?) -> List<ElementId> {
  var lineage = List<ElementId>(), next = id
  while next is some(current) {
    lineage.push(current)
    next = @at(current).parent
  }

  lineage
}

// Returns the tags of the element's lineage.
pub fn Tree.path(self, id: ElementId) -> List<read Tag> {
  var path = List<read Tag>()
  for member in @lineage(id) { path.push(@at(member).tag) }
  path
}

// Returns the marks that a child of `parent` has above it.
pub fn Tree.marks_over(self, parent: ElementId?) -> List<Mark> {
  Set.of(@lineage(parent).flat_map(member => marks_of(@at(member).tag))).into_list()
}

// Returns the elements that a selector matches.
pub fn Tree.select(self, selector: Selector) -> List<ElementId> {
  candidates = @by_mark.find([main_mark(selector.subject)])
  candidates.into_list().filter(id => selector.matches(@path(id)))
}
