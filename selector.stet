// Selectors: which elements a rule applies to, and how specific it is.

import ./problem { count_is_full }

// A kind, a class, an HTML id or a property. Names are bytes and not Text, because text from C that
// isn't UTF-8 would stop the builder's whole process.
pub type Name = List<u8>

// What a selector can see of one element, such as the kind `h1` and the class `title`. An empty
// `html_id` means that it has none. Elements may share one.
pub data Tag { kind: Name, classes: List<Name>, html_id: Name }

// A test of one element, such as `h1#top.title`. The element needs every class that's listed. It
// needs the kind and the HTML id too, unless they're empty.
pub data Pattern { kind: Name, classes: List<Name>, html_id: Name }

pub type Relation = parent | ancestor

// A pattern for the parent or an ancestor of the element that the selector describes next.
pub data Step { pattern: Pattern, relation: Relation }

// The steps come outermost first, as they're written. So `nav > ul a` has the steps (nav, parent)
// and (ul, ancestor), and the subject `a`.
pub data Selector { steps: List<Step>, subject: Pattern }

// How many of each a selector names. HTML ids are compared first, then classes, and then kinds.
pub data Specificity { classes: Int, kinds: Int, html_ids: Int }

pub spec fn html_id_count(selector: Selector) -> Int {
  Int(selector.subject.html_id.size > 0)
    + selector.steps.count(step => step.pattern.html_id.size > 0)
}

pub spec fn class_count(selector: Selector) -> Int {
  selector.subject.classes.size + selector.steps.sum(step => step.pattern.classes.size)
}

pub spec fn kind_count(selector: Selector) -> Int {
  Int(selector.subject.kind.size > 0) + selector.steps.count(step => step.pattern.kind.size > 0)
}

pub fn Selector.specificity(self) -> Specificity {
  claim result.classes == class_count(self) and result.kinds == kind_count(self)
  claim result.html_ids == html_id_count(self)

  var classes: Int = @subject.classes.size
  for step in @steps {
    added = step.pattern.classes.size
    classes = classes.checked_add(added) else count_is_full(classes, added)
  }

  Specificity {
    classes,
    kinds: Int(not @subject.kind.is_empty())
      + @steps.count(step => not step.pattern.kind.is_empty()),
    html_ids: Int(not @subject.html_id.is_empty())
      + @steps.count(step => not step.pattern.html_id.is_empty()),
  }
}

pub spec fn describes(pattern: Pattern, tag: Tag) -> Bool {
  (pattern.kind.size == 0 or pattern.kind == tag.kind)
    and (pattern.html_id.size == 0 or pattern.html_id == tag.html_id)
    and every class in pattern.classes { tag.classes.has(class) }
}

pub fn Pattern.fits(self, tag: Tag) -> Bool {
  claim result == describes(self, tag)

  (@kind.is_empty() or @kind == tag.kind)
    and (@html_id.is_empty() or @html_id == tag.html_id)
    and @classes.all(class => tag.classes.has(class))
}

// Whether the first `left` steps can be met by the tags from `path[at]` outward. This tries every
// choice of ancestors.
spec fn can_meet(steps: [Step], left: Int, path: [read Tag], at: Int) -> Bool {
  decreases path.size - at

  if left <= 0 { return true }
  if left > steps.size or not 0 <= at < path.size { return false }
  step = steps[left - 1]
  (describes(step.pattern, path[at]) and can_meet(steps, left - 1, path, at + 1))
    or (step.relation is :ancestor and can_meet(steps, left, path, at + 1))
}

// `path` has the element's own tag, then its parent's, and so on up to the root's.
pub spec fn selects(selector: Selector, path: [read Tag]) -> Bool {
  path.size > 0
    and describes(selector.subject, path[0])
    and can_meet(selector.steps, selector.steps.size, path, 1)
}

pub fn Selector.matches(self, path: [read Tag]) -> Bool {
  require path.size > 0
  claim result == selects(self, path)

  @subject.fits(path[0]) and meets(@steps, @steps.size, path, 1)
}

// Whether the first `count` steps can be met by the tags from `path[start]` outward.
fn meets(steps: [Step], count: Size, path: [read Tag], start: Size) -> Bool {
  proved require count <= steps.size
  claim result == can_meet(steps, count, path, start)

  // After a mismatch, only the latest ancestor step needs another try, one tag further out.
  // Moving an earlier one outward would just leave fewer tags for the rest.
  var left = count, at = start, retry_left = 0, retry_at = 0
  while left > 0 {
    invariant if retry_left > 0 {
      steps[retry_left - 1].relation is :ancestor
        and retry_at >= 1
        and left <= retry_left
        and at == retry_at + max(retry_left - left - 1, 0)
    }

    invariant can_meet(steps, count, path, start)
      == (can_meet(steps, left, path, at)
        or (retry_left > 0 and can_meet(steps, retry_left, path, retry_at)))

    decreases (path.size - retry_at, Int(left != retry_left), left)

    proof needs_room(steps, retry_left, path, retry_at)
    if at >= path.size { return false }
    step = steps[left - 1]
    if step.relation is :ancestor {
      proof passes_through(steps, retry_left, path, retry_at, left, at)
      (retry_left, retry_at) = (left, at + 1)
    }

    if step.pattern.fits(path[at]) {
      (left, at) = (left - 1, at + 1)
    } else if retry_left > 0 {
      (left, at) = (retry_left, retry_at)
    } else {
      return false
    }
  }

  true
}

// Each step uses up a tag.
proof fn needs_room(steps: [Step], left: Int, path: [read Tag], at: Int) {
  claim if left > 0 and can_meet(steps, left, path, at) { at + left <= path.size }
}

// If the steps can be met, then an ancestor step among them can be met from any place that's no
// further out than where they'd reach it.
proof fn passes_through(
  steps: [Step],
  left: Int,
  path: [read Tag],
  at: Int,
  later_left: Int,
  later_at: Int,
) {
  require 0 < later_left <= steps.size
    and steps[later_left - 1].relation is :ancestor
    and later_at >= 0
  claim if later_left <= left
      and later_at <= at + left - later_left
      and can_meet(steps, left, path, at) {
    can_meet(steps, later_left, path, later_at)
  }
}

// Each step that's met is met by one of the path's tags.
proof fn each_step_fits(steps: [Step], left: Int, path: [Tag], at: Int) {
  decreases path.size - at
  claim if can_meet(steps, left, path, at) {
    every number, step in steps {
      number >= left or any tag in path { describes(step.pattern, tag) }
    }
  }

  if 0 <= at < path.size {
    each_step_fits(steps, left - 1, path, at + 1)
    each_step_fits(steps, left, path, at + 1)
  }
}

pub proof fn a_match_fits_each_step(selector: Selector, path: [Tag]) {
  require selects(selector, path)
  claim every step in selector.steps {
    any tag in path { describes(step.pattern, tag) }
  }

  each_step_fits(selector.steps, selector.steps.size, path, 1)
}

spec fn is_at(pattern: Pattern, path: [Tag], at: Int) -> Bool {
  0 <= at < path.size and describes(pattern, path[at])
}

// Whether the pattern fits the same places in both paths, which may differ in length.
pub spec fn looks_the_same(pattern: Pattern, a: [Tag], b: [Tag]) -> Bool {
  every at in 0..max(a.size, b.size) { is_at(pattern, a, at) == is_at(pattern, b, at) }
}

// Whether both paths meet the same first steps of the selector. That's all that it can see of them
// from an element further down.
pub spec fn leads_the_same(selector: Selector, a: [Tag], b: [Tag]) -> Bool {
  every count in 1..=selector.steps.size {
    can_meet(selector.steps, count, a, 0) == can_meet(selector.steps, count, b, 0)
  }
}

// Whether the selector might match a descendant under one of these paths, and not under the other.
pub fn Selector.tells_apart(self, a: [read Tag], b: [read Tag]) -> Bool {
  claim result != leads_the_same(self, a, b)

  for count in 1..=@steps.size {
    if meets(@steps, count, a, 0) != meets(@steps, count, b, 0) { return true }
  }

  false
}

// A selector can't tell two paths apart, if none of its steps can.
pub proof fn same_steps_same_lead(selector: Selector, a: [Tag], b: [Tag]) {
  require every step in selector.steps { looks_the_same(step.pattern, a, b) }
  claim leads_the_same(selector, a, b)

  prove every count in 1..=selector.steps.size {
    can_meet(selector.steps, count, a, 0) == can_meet(selector.steps, count, b, 0)
  } by {
    meets_both(selector.steps, count, a, b, 0)
  }
}

proof fn meets_both(steps: [Step], left: Int, a: [Tag], b: [Tag], at: Int) {
  require at >= 0, every step in steps { looks_the_same(step.pattern, a, b) }
  decreases max(a.size, b.size) - at
  claim can_meet(steps, left, a, at) == can_meet(steps, left, b, at)

  if 0 < left <= steps.size and at < max(a.size, b.size) {
    meets_both(steps, left - 1, a, b, at + 1)
    meets_both(steps, left, a, b, at + 1)
  }
}

// Paths that lead the same way give the same match, whatever tags come below them.
pub proof fn same_lead_same_match(selector: Selector, lower: [Tag], a: [Tag], b: [Tag]) {
  require lower.size > 0, leads_the_same(selector, a, b)
  claim selects(selector, lower + a) == selects(selector, lower + b)

  meets_below(selector, selector.steps.size, lower, a, b, 1)
}

proof fn meets_below(selector: Selector, left: Int, lower: [Tag], a: [Tag], b: [Tag], at: Int) {
  require 0 <= at <= lower.size, leads_the_same(selector, a, b)
  decreases lower.size - at
  claim can_meet(selector.steps, left, lower + a, at)
    == can_meet(selector.steps, left, lower + b, at)

  if at < lower.size {
    meets_below(selector, left - 1, lower, a, b, at + 1)
    meets_below(selector, left, lower, a, b, at + 1)
  } else {
    never_looks_down(selector.steps, left, lower, a, 0)
    never_looks_down(selector.steps, left, lower, b, 0)  // Each side is now about its own path.
  }
}

proof fn never_looks_down(steps: [Step], left: Int, lower: [Tag], path: [Tag], at: Int) {
  require at >= 0
  decreases path.size - at
  claim can_meet(steps, left, lower + path, lower.size + at) == can_meet(steps, left, path, at)

  if at < path.size {
    never_looks_down(steps, left - 1, lower, path, at + 1)
    never_looks_down(steps, left, lower, path, at + 1)
  }
}
