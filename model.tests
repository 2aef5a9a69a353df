// A slow page, written from the spec's words. It keeps no styles, works each value out when it's
// asked, and calls none of the library's code.

import ./contest { Property, Value }
import ./explain { Reason }
import ./selector { Pattern, Step, Tag }
import ./sheet { Rule }

pub data Node { parent: Int?, tag: Tag }

pub data Model {
  properties: List<Property>,
  nodes: Map<Int, Node> = Map(),
  rules: List<(Int, Rule)> = [],
}

// Nearest first.
pub fn Model.ancestors(self, id: Int) -> List<Int> {
  parent = @nodes[id].parent else return []
  [parent] + @ancestors(parent)
}

fn Model.is_selected(self, id: Int, steps: [Step], subject: Pattern) -> Bool {
  tag = @nodes[id].tag
  if subject.kind.size > 0 and subject.kind != tag.kind { return false }
  if subject.html_id.size > 0 and subject.html_id != tag.html_id { return false }
  if not Set.of(tag.classes).has_all(Set.of(subject.classes)) { return false }
  step = steps.last() else return true
  ancestors = @ancestors(id)
  choices = if step.relation is :parent { ancestors.first_items(1) } else { ancestors[..] }
  choices.any(above => @is_selected(above, steps[..steps.size - 1], step.pattern))
}

pub fn Model.applies(self, rule: Rule, id: Int) -> Bool {
  @is_selected(id, rule.selector.steps, rule.selector.subject)
}

// Tests never name 100 kinds or classes in a selector.
fn weight(rule: Rule) -> Int {
  patterns = rule.selector.steps.map(step => step.pattern) + [rule.selector.subject]
  patterns.sum(
    pattern => 10_000 * min(pattern.html_id.size, 1)
      + 100 * pattern.classes.size
      + min(pattern.kind.size, 1)
  )
}

pub fn Model.value(self, id: Int, property: Property) -> Value {
  var best: Value? = none, best_weight = 0
  for (_, rule) in @rules {
    if not @applies(rule, id) { continue }
    for declaration in rule.declarations {
      if declaration.property == property.name and weight(rule) >= best_weight {
        (best, best_weight) = (declaration.value, weight(rule))
      }
    }
  }

  if best is some(value) { return value }
  if property.is_inherited and @nodes[id].parent is some(parent) { return @value(parent, property) }
  property.initial
}

pub fn Model.all_values(self) -> Map<Int, List<Value>> {
  Map.of(@nodes.keys(), id => (id, @properties.map(property => @value(id, property))))
}

// One declaration's part in an explanation. The winner has no reason.
pub data Verdict {
  rule: Int,
  line: Int,
  weight: Int,
  element: Int,
  distance: Int,
  value: Value,
  reason: Reason?,
}

// Strongest first. This walks up from the element, and at each level from the heaviest rule down.
pub fn Model.verdicts(self, id: Int, property: Property) -> List<Verdict> {
  levels = if property.is_inherited { [id] + @ancestors(id) } else { [id] }
  var waiting = @rules.sorted_by(rule => weight(rule.1)).reversed()
  var verdicts = List<Verdict>(), winning_weight = 0
  for distance, element in levels {
    for (rule, contents) in waiting.filter(rule => @applies(rule.1, element)) {
      for line, declaration in reverse contents.declarations {
        if declaration.property != property.name { continue }
        if verdicts.is_empty() { winning_weight = weight(contents) }
        reason: Reason? = match verdicts.first() {
          none => none
          some(winner) if winner.rule == rule => :set_again
          some(winner) if winner.element == id and element != id => :only_inherited
          some(winner) if winner.element != element => :further_up
          else => if weight(contents) < winning_weight { :less_specific } else { :earlier }
        }

        verdicts.push(Verdict {
          rule,
          line,
          weight: weight(contents),
          element,
          distance,
          value: declaration.value,
          reason,
        })
      }
    }

    waiting.retain(rule => not @applies(rule.1, element))
  }

  verdicts
}
