// A slow page, written from the spec's words. It keeps no styles, works each value out when it's
// asked, and calls none of the library's code. It also says what's wrong with an edit, what the
// edit does, and which elements it could affect.

import ./contest { Origin, Property, Value }
import ./explain { Reason }
import ./problem { Problem }
import ./selector { Pattern, Step, Tag }
import ./sheet { Declaration, Rule, RuleId, Source }
import ./tree { ElementId }

pub data Node { parent: Int?, tag: Tag, style: List<Declaration> = [] }

pub data Model {
  properties: List<Property>,
  nodes: Map<Int, Node> = Map(),
  rules: List<(Int, Rule)> = [],
}

// Nearest first.
fn Model.ancestors(self, id: Int) -> List<Int> {
  parent = @nodes[id].parent else return []
  [parent] + @ancestors(parent)
}

fn Model.is_selected(self, id: Int, steps: [Step], subject: Pattern) -> Bool {
  tag = @nodes[id].tag
  if subject.kind.size > 0 and subject.kind != tag.kind { return false }
  if subject.html_id.size > 0 and subject.html_id != tag.html_id { return false }
  if not Set.of(tag.classes).has_all(Set.of(subject.classes)) { return false }
  step = steps.last() else return true
  ancestors = @ancestors(id)
  choices = if step.relation is :parent { ancestors.first_items(1) } else { ancestors[..] }
  choices.any(above => @is_selected(above, steps[..steps.size - 1], step.pattern))
}

fn Model.applies(self, rule: Rule, id: Int) -> Bool {
  @is_selected(id, rule.selector.steps, rule.selector.subject)
}

// Tests never name 100 kinds or classes in a selector.
fn weight(rule: Rule) -> Int {
  patterns = rule.selector.steps.map(step => step.pattern) + [rule.selector.subject]
  patterns.sum(
    pattern => 10_000 * min(pattern.html_id.size, 1)
      + 100 * pattern.classes.size
      + min(pattern.kind.size, 1)
  )
}

fn origin(rule: Rule) -> Origin {
  if rule.is_default { :browser_default } else { :page_rule }
}

// Whether a declaration is important, and where it's written, strongest first.
const levels: List<(Bool, Origin)> = [
  (true, :browser_default),
  (true, :inline_style),
  (true, :page_rule),
  (false, :inline_style),
  (false, :page_rule),
  (false, :browser_default),
]

fn strength(verdict: Verdict) -> (Int, Int) {
  level = levels.find((verdict.is_important, verdict.origin)) else panic("each level is listed")
  (-level, verdict.weight)
}

pub fn Model.value(self, id: Int, property: Property) -> Value {
  ranked = @candidates(id, 0, property).sorted_by(strength)
  if ranked.last() is some(best) {
    return if is_inherit(best) { @parents_value(id, property) } else { best.value }
  }

  if property.is_inherited { @parents_value(id, property) } else { property.initial }
}

fn Model.parents_value(self, id: Int, property: Property) -> Value {
  parent = @nodes[id].parent else return property.initial
  @value(parent, property)
}

fn is_inherit(verdict: Verdict) -> Bool { verdict.value.utf8_lossy() == "inherit" }

// Each element's final values, in the order of the properties.
pub type Values = Map<Int, List<Value>>

pub fn Model.all_values(self) -> Values {
  Map.of(@nodes.keys(), id => (id, @properties.map(property => @value(id, property))))
}

// One declaration's part in an explanation. The winner has no reason.
pub data Verdict {
  source: Source,
  line: Int,
  weight: Int,
  is_important: Bool,
  origin: Origin,
  element: Int,
  distance: Int,
  value: Value,
  reason: Reason?,
}

// Nearest first, and then strongest first.
pub fn Model.verdicts(self, id: Int, property: Property) -> List<Verdict> {
  elements = if property.is_inherited { [id] + @ancestors(id) } else { [id] }
  var verdicts = List<Verdict>()
  for distance, element in elements {
    fresh = @candidates(element, distance, property)
      .filter(candidate => not verdicts.any(nearer => nearer.source == candidate.source))
    verdicts.append(fresh.sorted_by(strength).reversed())
  }

  if verdicts.first() is some(winner) and is_inherit(winner) {
    verdicts = verdicts.filter(verdict => verdict.element == winner.element)
  }

  for at in 1..verdicts.size { verdicts[at].reason = why_it_lost(verdicts[at], verdicts[0]) }
  verdicts
}

// A rule or an inline style.
type Block { source: Source, origin: Origin, weight: Int, declarations: [Declaration] }

// The property's declarations that apply directly to the element, in the order they're written.
fn Model.candidates(self, element: Int, distance: Int, property: Property) -> List<Verdict> {
  var blocks: List<Block> = [
    Block {
      source: :inline_style(ElementId(element)),
      origin: :inline_style,
      weight: 0,
      declarations: @nodes[element].style,
    },
  ]
  for (id, rule) in @rules {
    if not @applies(rule, element) { continue }
    blocks.push(Block {
      source: :rule(RuleId(id)),
      origin: origin(rule),
      weight: weight(rule),
      declarations: rule.declarations,
    })
  }

  var candidates = List<Verdict>()
  for block in blocks {
    for line, declaration in block.declarations {
      if declaration.property != property.name { continue }
      candidates.push(Verdict {
        source: block.source,
        line,
        weight: block.weight,
        is_important: declaration.is_important,
        origin: block.origin,
        element,
        distance,
        value: declaration.value,
        reason: none,
      })
    }
  }

  candidates
}

fn why_it_lost(loser: Verdict, winner: Verdict) -> Reason {
  if loser.element != winner.element {
    return if winner.distance == 0 { :only_inherited } else { :further_up }
  }

  if winner.is_important and not loser.is_important { return :not_important }
  (is_default, is_winner_default) =
    (loser.origin is :browser_default, winner.origin is :browser_default)
  if is_default and not is_winner_default { return :only_default }
  if winner.is_important and is_winner_default and not is_default { return :locked_by_browser }
  if winner.source is :inline_style(_) and loser.source is :rule(_) { return :not_inline }
  if loser.source == winner.source { return :set_again }
  if loser.weight < winner.weight { :less_specific } else { :earlier }
}

pub type Edit =
  | add_element(Int, Int?, Tag)
  | set_tag(Int, Tag)
  | set_inline_style(Int, List<Declaration>)
  | move_element(Int, Int?)
  | remove_element(Int)
  | add_rule(Int, Rule, Int?)
  | replace_rule(Int, Rule)
  | move_rule(Int, Int?)
  | remove_rule(Int)

fn Model.place_of(self, id: Int) -> Int? { @rules.find_where(rule => rule.0 == id) }

fn Model.lacks_element(self, id: Int?) -> Bool { id is some(named) and not @nodes.has(named) }

fn Model.lacks_rule(self, id: Int?) -> Bool { id is some(named) and @place_of(named) is none }

// With no rule, it's the place after the last.
fn Model.place(self, id: Int?) -> Int {
  named = id else return @rules.size
  @place_of(named) else panic("the edit was valid")
}

fn Model.is_within(self, id: Int, top: Int) -> Bool { id == top or @ancestors(id).has(top) }

fn Model.understands(self, declarations: [Declaration]) -> Bool {
  declarations.all(line => @properties.any(property => property.name == line.property))
}

// Whether this is wrong with the edit. If several things are, a refusal may name any of them.
pub fn Model.is_wrong(self, change: Edit, problem: Problem) -> Bool {
  match (problem, change) {
    (:element_exists, :add_element(id, _, _)) => @nodes.has(id)
    (:unknown_element, :set_tag(id, _) | :move_element(id, _) | :remove_element(id)) =>
      @lacks_element(id)
    (:unknown_parent, :add_element(_, parent, _) | :move_element(_, parent)) =>
      @lacks_element(parent)
    (:inside_itself, :move_element(id, some(parent))) =>
      @nodes.has(parent) and @is_within(parent, id)
    (:rule_exists, :add_rule(id, _, _)) => not @lacks_rule(id)
    (:unknown_rule, :add_rule(_, _, before)) => @lacks_rule(before)
    (:unknown_rule, :move_rule(id, before)) => @lacks_rule(id) or @lacks_rule(before)
    (:unknown_rule, :replace_rule(id, _) | :remove_rule(id)) => @lacks_rule(id)
    (:unknown_property, :add_rule(_, rule, _) | :replace_rule(_, rule)) =>
      not @understands(rule.declarations)
    (:unknown_element, :set_inline_style(id, _)) => @lacks_element(id)
    (:unknown_property, :set_inline_style(_, style)) => not @understands(style)
    else => false
  }
}

pub fn Model.apply(edit self, change: Edit) {
  match change {
    :add_element(id, parent, tag) => @nodes[id] = Node { parent, tag }
    :set_tag(id, tag) => @nodes[id].tag = tag
    :set_inline_style(id, style) => @nodes[id].style = style
    :move_element(id, parent) => @nodes[id].parent = parent
    :remove_element(id) => @nodes = @nodes.filter((other, _) => not @is_within(other, id))
    :add_rule(id, rule, before) => @rules.insert(@place(before), (id, rule))
    :replace_rule(id, rule) => @rules[@place(id)] = (id, rule)
    :move_rule(id, before) => {
      (origin, place) = (@place(id), @place(before))
      moved = @rules.remove(origin)
      @rules.insert(if place > origin { place - 1 } else { place }, moved)
    }
    :remove_rule(id) => _ = @rules.remove(@place(id))
  }
}

fn Model.selected(self, rule: Rule) -> List<Int> { @nodes.keys().filter(id => @applies(rule, id)) }

// The elements that some rule would start or stop matching, after a retag or a move.
fn Model.rematched(self, change: Edit) -> List<Int> {
  var after = copy self
  after.apply(change)
  @nodes.keys().filter(id => @rules.any(rule => @applies(rule.1, id) != after.applies(rule.1, id)))
}

// The elements that an edit of this page could affect, before anything is inherited.
pub fn Model.reach(self, change: Edit) -> List<Int> {
  match change {
    :add_element(id, _, _) | :set_inline_style(id, _) => [id]
    :set_tag(id, _) | :move_element(id, _) => [id] + @rematched(change)
    :remove_element(_) => []
    :add_rule(_, rule, _) => @selected(rule)
    :replace_rule(id, rule) => @selected(@rules[@place(id)].1) + @selected(rule)
    :move_rule(id, _) | :remove_rule(id) => @selected(@rules[@place(id)].1)
  }
}

// The elements that have a new value to inherit, given the values before and after the last edit.
pub fn Model.followers(self, before: Values, after: Values) -> List<Int> {
  @nodes.keys().filter(id => {
    parent = @nodes[id].parent else return false
    before[parent] != after[parent]
      and @passed_down(id, before[parent]) != @passed_down(id, after[parent])
  })
}

// Those of its parent's values that an element could inherit.
fn Model.passed_down(self, id: Int, values: [Value]) -> List<Value> {
  var inherited = List<Value>()
  for number, property in @properties {
    if property.is_inherited
        or (@verdicts(id, property).first() is some(best) and is_inherit(best)) {
      inherited.push(values[number])
    }
  }

  inherited
}
