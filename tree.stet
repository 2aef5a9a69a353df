// The page's elements. Nothing here recurses, so a deep page can't overflow the caller's stack.

import ./depths { Depths }
import ./index { Index }
import ./marks { Mark, first_name_in, has_mark, main_mark, marks_of, needs }
import ./problem { Problem }
import ./selector { Pattern, Selector, Tag, a_match_fits_each_step, selects }

// The builder chooses each element's id.
pub type ElementId = distinct Int

pub data Element { tag: Tag, parent: ElementId?, children: Set<ElementId> }

pub type Tree {
  elements: Map<ElementId, Element>,
  by_mark: Index<Mark, ElementId>,
  depths: ProofOnly<Depths>,
}
  // Each element is one deeper than its parent, so there are no cycles.
  claim every id, element in @elements {
    @depths.of(id) >= 0
      and if element.parent is some(above) {
        @elements.has(above) and @depths.of(id) == @depths.of(above) + 1
      } else {
        @depths.of(id) == 0
      }
  }
  // The children and the index agree with the parents and the tags.
  claim every id, element in @elements {
    every child: ElementId {
      element.children.has(child) == (@elements.get(child) is some(below) and below.parent == id)
    }
  }
  claim every id: ElementId {
    every mark: Mark {
      @by_mark.lists(id, mark)
        == (@elements.get(id) is some(element) and has_mark(element.tag, mark))
    }
  }

pub spec fn Tree.lacks(self, id: ElementId?) -> Bool { id is some(named) and not @has(named) }

pub spec fn Tree.tag_of(self, id: ElementId) -> Tag? { @elements.get(id)?.tag }

pub spec fn Tree.parent_of(self, id: ElementId) -> ElementId? {
  if @elements.get(id) is some(element) { element.parent } else { none }
}

pub spec fn Tree.depth_of(self, id: ElementId) -> Int {
  if @has(id) { @depths.of(id) } else { 0 }
}

// Whether the element is `top` or one of its descendants.
pub spec fn Tree.is_within(self, id: ElementId, top: ElementId) -> Bool {
  decreases @depth_of(id)
  claim if result {
    @has(id) and @has(top) and (id == top or @depth_of(top) < @depth_of(id))
  }

  @has(id) and (id == top or (@parent_of(id) is some(above) and @is_within(above, top)))
}

// The element, then its parent, and so on up to the root.
pub spec fn Tree.lineage_of(self, id: ElementId?) -> [ElementId] {
  decreases if id is some(first) { @depth_of(first) + 1 } else { 0 }
  claim result.size == if id is some(first) and @has(first) { @depth_of(first) + 1 } else { 0 }
  claim result.all_distinct(member => member)
  claim every top: ElementId {
    result.has(top) == (id is some(first) and @is_within(first, top))
  }

  if id is some(first) and @has(first) { [first] + @lineage_of(@parent_of(first)) } else { [] }
}

// The tags of the element's lineage, which are all that a selector can see of it.
pub spec fn Tree.path_of(self, id: ElementId?) -> [Tag] {
  decreases @lineage_of(id).size
  claim result.size == @lineage_of(id).size
  claim every at, member in @lineage_of(id) { @tag_of(member) == result[at] }

  if id is some(first) and @tag_of(first) is some(tag) {
    [tag] + @path_of(@parent_of(first))
  } else {
    []
  }
}

// An ancestor's path is the rest of the element's.
pub proof fn path_from(tree: Tree, id: ElementId, distance: Int) {
  require 0 <= distance < tree.lineage_of(id).size
  decreases distance
  claim tree.path_of(id)[distance..] == tree.path_of(tree.lineage_of(id)[distance])

  if distance > 0 and tree.parent_of(id) is some(above) { path_from(tree, above, distance - 1) }
}

pub spec fn Tree.size(self) -> Int { @elements.size }

// A list of different elements is no longer than the tree, so a walk that never repeats one ends.
pub proof fn fit_in(tree: Tree, ids: [ElementId]) {
  require ids.all_distinct(id => id), every id in ids { tree.has(id) }
  claim ids.size <= tree.size()

  pigeonhole(ids, id => id, tree.elements.entry_list().map(entry => entry.key))
}

pub proof fn depth_is_limited(tree: Tree, id: ElementId) {
  claim tree.lineage_of(id).size <= tree.size()

  fit_in(tree, tree.lineage_of(id))
}

// Whether the element is in both trees with the same tag and parent, or is in neither.
pub spec fn Tree.agrees_with(self, other: Tree, id: ElementId) -> Bool {
  @tag_of(id) == other.tag_of(id) and @parent_of(id) == other.parent_of(id)
}

pub spec fn Tree.differs_only_at(self, other: Tree, id: ElementId) -> Bool {
  every rest: ElementId { rest == id or @agrees_with(other, rest) }
}

pub fn Tree.new() -> Tree {
  claim every id: ElementId { not result.has(id) }

  Tree { elements: Map(), by_mark: Index.new(), depths: proof_only(Depths.new()) }
}

pub fn Tree.has(self, id: ElementId) -> Bool { @elements.has(id) }

pub fn Tree.at(self, id: ElementId) -> read Element {
  proved require @has(id)

  @elements[id]
}

pub fn Tree.add(edit self, id: ElementId, parent: ElementId?, tag: Tag) fails Problem {
  claim if succeeds {
    not (old self).has(id)
      and not (old self).lacks(parent)
      and @tag_of(id) == tag
      and @parent_of(id) == parent
      and @differs_only_at(old self, id)
  } else {
    identical(self, old self)
      and ((fails :element_exists and @has(id))
        or (fails :unknown_parent and (old self).lacks(parent)))
  }

  if @has(id) { fail :element_exists }
  if parent is some(above) and not @has(above) { fail :unknown_parent }

  @depths = proof_only(@depths.shifted([id], @lineage_of(parent).size - @depths.of(id)))
  @elements[id] = Element { tag, parent, children: Set() }
  @by_mark.add(id, marks_of(tag))
  if parent is some(above) { @elements[above].children.add(id) }
}

// Returns the tag that the element had before.
pub fn Tree.set_tag(edit self, id: ElementId, tag: Tag) -> Tag fails Problem {
  claim if (old self).has(id) {
    succeeds
      and result == (old self).tag_of(id)
      and @tag_of(id) == tag
      and @parent_of(id) == (old self).parent_of(id)
      and @differs_only_at(old self, id)
  } else {
    fails :unknown_element and identical(self, old self)
  }

  edit element = @elements.get(id) else fail :unknown_element
  before = replace(edit element.tag, tag)
  @by_mark.remove(id, marks_of(before))
  @by_mark.add(id, marks_of(tag))
  before
}

// Returns the parent that the element had before.
pub fn Tree.move(edit self, id: ElementId, parent: ElementId?) -> ElementId? fails Problem {
  spec is_cycle = parent is some(above) and (old self).is_within(above, id)
  claim if succeeds {
    (old self).has(id)
      and not (old self).lacks(parent)
      and not is_cycle
      and result == (old self).parent_of(id)
      and @tag_of(id) == (old self).tag_of(id)
      and @parent_of(id) == parent
      and @differs_only_at(old self, id)
  } else {
    identical(self, old self)
      and ((fails :unknown_element and not @has(id))
        or (fails :unknown_parent and (old self).lacks(parent))
        or (fails :inside_itself and is_cycle))
  }

  if not @has(id) { fail :unknown_element }
  if parent is some(above) and not @has(above) { fail :unknown_parent }
  if @lineage(parent).has(id) { fail :inside_itself }

  @depths = proof_only(@depths.shifted(@branch_of(id), @lineage_of(parent).size - @depths.of(id)))
  before = replace(edit @elements[id].parent, parent)
  if before is some(above) { @elements[above].children.swap_remove(id) }
  if parent is some(above) { @elements[above].children.add(id) }
  before
}

spec fn Tree.branch_of(self, top: ElementId) -> [ElementId] {
  claim every id: ElementId { result.has(id) == @is_within(id, top) }

  @elements.entry_list().map(entry => entry.key).filter(id => @is_within(id, top))
}

// The elements that were removed, and the marks that only they had.
pub data Removal { ids: List<ElementId>, lost_marks: List<Mark> }

// Removes the element and all its descendants.
pub fn Tree.remove(edit self, id: ElementId) -> Removal fails Problem {
  claim if (old self).has(id) {
    succeeds
  } else {
    fails :unknown_element and identical(self, old self)
  }

  claim if succeeds {
    result.ids.all_distinct(gone => gone) and every other: ElementId {
      result.ids.has(other) == (old self).is_within(other, id)
        and if result.ids.has(other) { not @has(other) } else { @agrees_with(old self, other) }
    }
  }

  claim if succeeds {
    every mark: Mark {
      result.lost_marks.has(mark) == (@lacks_mark(mark) and not (old self).lacks_mark(mark))
    }
  }

  if not @has(id) { fail :unknown_element }

  removed = @branch(id)
  prove every other: ElementId {
    if @parent_of(other) is some(above) and removed.has(above) { removed.has(other) }
  }

  if @at(id).parent is some(above) { @elements[above].children.swap_remove(id) }
  var lost = List<Mark>()
  spec detached = @elements
  for at, gone in removed {
    invariant every other: ElementId {
      if removed[..at].has(other) {
        not @elements.has(other)
      } else {
        identical(@elements.get(other), detached.get(other))
      }
    }

    invariant every other: ElementId {
      every mark: Mark {
        @by_mark.lists(other, mark)
          == (@elements.get(other) is some(element) and has_mark(element.tag, mark))
      }
    }

    invariant every mark: Mark {
      lost.has(mark) == ((old @by_mark).has_any(mark) and not @by_mark.has_any(mark))
    }

    marks = marks_of(@elements[gone].tag)
    @by_mark.remove(gone, marks)
    lost.append(marks.filter(mark => not @by_mark.has_any(mark)))
    @elements.swap_remove(gone)
  }

  Removal { ids: removed, lost_marks: lost }
}

// Returns the element and all its descendants.
pub fn Tree.branch(self, id: ElementId) -> List<ElementId> {
  proved require @has(id)
  claim result.first() == id and result.all_distinct(below => below)
  claim every below: ElementId { result.has(below) == @is_within(below, id) }

  var found: List<ElementId> = [id], next = 0
  while next < found.size {
    invariant next <= found.size and found.first() == id and found.all_distinct(below => below)
    invariant every below in found { @is_within(below, id) }
    invariant every below: ElementId {
      found.has(below)
        == (below == id or (@parent_of(below) is some(above) and found[..next].has(above)))
    }

    decreases @size() - next

    proof fit_in(self, found)
    spec before = found
    children = @at(found[next]).children
    for child in children {
      invariant before.is_prefix_of(found) and found.all_distinct(below => below)
      invariant every below: ElementId {
        found.has(below) == (before.has(below) or (children.has(below) and not _rest.has(below)))
      }

      found.push(child)
    }

    next += 1
  }

  prove every below: ElementId {
    if @is_within(below, id) { found.has(below) }
  } by {
    holds_the_branch(self, found, id, below)
  }

  found
}

// A list that has an element, and the children of all that it has, has the whole branch.
proof fn holds_the_branch(tree: Tree, ids: [ElementId], top: ElementId, id: ElementId) {
  require ids.has(top)
  require every below: ElementId {
    if tree.parent_of(below) is some(above) and ids.has(above) { ids.has(below) }
  }

  decreases tree.depth_of(id)
  claim if tree.is_within(id, top) { ids.has(id) }

  if tree.parent_of(id) is some(above) { holds_the_branch(tree, ids, top, above) }
}

// Returns the element, then its parent, and so on up to the root.
pub fn Tree.lineage(self, id: ElementId?) -> List<ElementId> {
  proved require not @lacks(id)
  claim result == @lineage_of(id)

  var lineage = List<ElementId>(), next = id
  while next is some(current) {
    invariant if next is some(member) { @has(member) }
    invariant lineage + @lineage_of(next) == @lineage_of(id)
    decreases @lineage_of(next).size

    lineage.push(current)
    next = @at(current).parent
  }

  lineage
}

// Returns the tags of the element's lineage.
pub fn Tree.path(self, id: ElementId) -> List<read Tag> {
  proved require @has(id)
  claim result == @path_of(id)

  var path = List<read Tag>()
  for member in @lineage(id) { path.push(@at(member).tag) }
  path
}

// Returns the path that a child of `parent` would have, with this tag.
pub fn Tree.path_under(self, parent: ElementId?, tag: Tag) -> List<read Tag> {
  proved require not @lacks(parent)
  claim result == [tag] + @path_of(parent)

  var path = List<read Tag>()
  path.push(tag)
  if parent is some(above) { path.extend(@path(above)) }
  path
}

// Returns the marks that a child of `parent` has above it.
pub fn Tree.marks_over(self, parent: ElementId?) -> List<Mark> {
  proved require not @lacks(parent)
  claim every mark: Mark {
    result.has(mark) == any tag in @path_of(parent) { has_mark(tag, mark) }
  }

  var marks = Set<Mark>()
  lineage = @lineage(parent)
  for at, member in lineage {
    invariant every mark: Mark {
      marks.has(mark) == any seen in 0..at { has_mark(@path_of(parent)[seen], mark) }
    }

    prove @path_of(parent)[at] == @elements[member].tag
    marks.extend(marks_of(@at(member).tag))
  }

  marks.into_list()
}

pub spec fn Tree.lacks_mark(self, mark: Mark) -> Bool {
  every id: ElementId { not (@tag_of(id) is some(tag) and has_mark(tag, mark)) }
}

// Whether any part of the selector asks for a kind, a class or an HTML id that no element has.
pub spec fn Tree.lacks_a_name_in(self, selector: Selector) -> Bool {
  any mark: Mark { needs(selector, mark) and @lacks_mark(mark) }
}

// A selector matches nothing, if it asks for a mark that no element has.
pub proof fn needs_each_mark(tree: Tree, selector: Selector) {
  claim every id: ElementId {
    if selects(selector, tree.path_of(id)) {
      every mark: Mark { not (needs(selector, mark) and tree.lacks_mark(mark)) }
    }
  } by {
    a_match_fits_each_step(selector, tree.path_of(id))
  }
}

pub fn Tree.is_unused(self, mark: Mark) -> Bool {
  claim result == @lacks_mark(mark)

  not @by_mark.has_any(mark)
}

// Returns a name that the selector asks for and no element has.
pub fn Tree.unused_mark(self, selector: Selector) -> Mark? {
  claim (result is not none) == @lacks_a_name_in(selector)
  claim if result is some(mark) { needs(selector, mark) and @lacks_mark(mark) }

  first_name_in(selector, mark => @is_unused(mark))
}

// Returns the elements that a selector matches.
pub fn Tree.select(self, selector: Selector) -> List<ElementId> {
  claim every id: ElementId { result.has(id) == selects(selector, @path_of(id)) }

  // One that asks for an unused name is tried on no element.
  claim if @lacks_a_name_in(selector) { Selector.matches never called }

  proof needs_each_mark(self, selector)
  if @unused_mark(selector) is not none { return [] }

  candidates = @by_mark.find([main_mark(selector.subject)])
  prove every id: ElementId {
    if selects(selector, @path_of(id)) { candidates.has(id) }
  }

  var selected = List<ElementId>()
  for id in candidates {
    invariant every other: ElementId {
      selected.has(other) == (selects(selector, @path_of(other)) and not _rest.has(other))
    }

    if selector.matches(@path(id)) { selected.push(id) }
  }

  selected
}
