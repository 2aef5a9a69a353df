// Makes the same random edits to a Page and to the model, and compares them after each one.

import random { Rng }
import ./cascade { Page }
import ./css
import ./explain { Contender, Reason }
import ./model { Model, Node, Verdict }
import ./restyle { Changes }
import ./selector { Tag }
import ./sheet { Rule, RuleId }
import ./tree { ElementId }

type Edit =
  | add_element(Int, Int?, Tag)
  | set_tag(Int, Tag)
  | move_element(Int, Int?)
  | remove_element(Int)
  | add_rule(Int, Rule, Int?)
  | replace_rule(Int, Rule)
  | move_rule(Int, Int?)
  | remove_rule(Int)

// There are few names, values and ids, so that rules often match and tie, and edits are often
// refused. `a` is both a kind and a class, and some values are the initial ones.
const element_ids = 12
const rule_ids = 10

type Dice { rng: Rng }

fn Dice.below(edit self, limit: Int) -> Int { @rng.below(limit) }

fn Dice.pick(edit self, choices: Str) -> Text {
  words = choices.words().list()
  words[@below(words.size)]
}

fn Dice.tag(edit self) -> Tag {
  css.tag(@pick("a p") + @pick(". .a .b .a.b .b.b .c").trim_suffix("."))
}

fn Dice.rule(edit self) -> Rule {
  patterns = "* a p a p .a .b .c p.a .b.a"
  var source = ""
  for _ in 0..@below(3) + @below(2) {
    source += @pick(patterns) + if @below(2) == 0 { " > " } else { " " }
  }

  source += @pick(patterns) + ":"
  for _ in 0..1 + @below(3) {
    source += " "
      + @pick("color=red color=blue color=black font=mono font=serif border=red border=none")
  }

  if @below(20) == 0 { source += " colour=red" }
  css.rule(source)
}

fn Dice.parent(edit self) -> Int? {
  if @below(8) == 0 { none } else { @below(element_ids) }
}

fn Dice.next_rule(edit self) -> Int? {
  if @below(2) == 0 { none } else { @below(rule_ids) }
}

fn Dice.next_edit(edit self) -> Edit {
  element = @below(element_ids)
  rule = @below(rule_ids)
  match @below(25) {
    // Hanging an element below the one before it makes deep pages.
    0..=3 => :add_element(element, if element == 0 { none } else { element - 1 }, @tag())
    4..=6 => :add_element(element, @parent(), @tag())
    7..=10 => :set_tag(element, @tag())
    11..=14 => :move_element(element, @parent())
    15 => :remove_element(element)
    16..=19 => :add_rule(rule, @rule(), @next_rule())
    20 | 21 => :replace_rule(rule, @rule())
    22 | 23 => :move_rule(rule, @next_rule())
    else => :remove_rule(rule)
  }
}

fn Page.apply(edit self, change: Edit) -> Changes {
  match change {
    :add_element(id, parent, tag) => @add_element(ElementId(id), parent.map(n => ElementId(n)), tag)
    :set_tag(id, tag) => @set_tag(ElementId(id), tag)
    :move_element(id, parent) => @move_element(ElementId(id), parent.map(n => ElementId(n)))
    :remove_element(id) => @remove_element(ElementId(id))
    :add_rule(id, rule, before) => @add_rule(RuleId(id), rule, before.map(n => RuleId(n)))
    :replace_rule(id, rule) => @replace_rule(RuleId(id), rule)
    :move_rule(id, before) => @move_rule(RuleId(id), before.map(n => RuleId(n)))
    :remove_rule(id) => @remove_rule(RuleId(id))
  }
}

fn Model.place_of(self, id: Int) -> Int? { @rules.find_where(rule => rule.0 == id) }

fn Model.place_before(self, id: Int?) -> Int? {
  if id is some(next) { @place_of(next) } else { @rules.size }
}

fn Model.is_within(self, id: Int, top: Int) -> Bool { id == top or @ancestors(id).has(top) }

fn Model.understands(self, rule: Rule) -> Bool {
  rule.declarations.all(line => @properties.any(property => property.name == line.property))
}

// Returns false if the edit has to be refused.
fn Model.apply(edit self, change: Edit) -> Bool {
  match change {
    :add_element(id, parent, tag) => {
      if @nodes.has(id) or (parent is some(above) and not @nodes.has(above)) { return false }
      @nodes[id] = Node { parent, tag }
    }
    :set_tag(id, tag) => {
      edit node = @nodes.get(id) else return false
      node.tag = tag
    }
    :move_element(id, parent) => {
      if not @nodes.has(id) { return false }
      if parent is some(above) and (not @nodes.has(above) or @is_within(above, id)) { return false }
      @nodes[id].parent = parent
    }
    :remove_element(id) => {
      if not @nodes.has(id) { return false }
      @nodes = @nodes.filter((other, _) => not @is_within(other, id))
    }
    :add_rule(id, rule, before) => {
      if @place_of(id) is not none or not @understands(rule) { return false }
      place = @place_before(before) else return false
      @rules.insert(place, (id, rule))
    }
    :replace_rule(id, rule) => {
      place = @place_of(id) else return false
      if not @understands(rule) { return false }
      @rules[place] = (id, rule)
    }
    :move_rule(id, before) => {
      origin = @place_of(id) else return false
      place = @place_before(before) else return false
      moved = @rules.remove(origin)
      @rules.insert(if place > origin { place - 1 } else { place }, moved)
    }
    :remove_rule(id) => {
      place = @place_of(id) else return false
      @rules.remove(place)
    }
  }

  true
}

fn verdict(contender: Contender, reason: Reason?) -> Verdict {
  Contender { rule, element, rank, value, .. } = contender
  Verdict { rule: Int(rule), line: rank.line, element: Int(element), value, reason }
}

fn compare_explanations(page: Page, model: Model, id: Int) {
  for property in model.properties {
    explanation = page.explain(ElementId(id), property.name)
    expect explanation.value == page.value(ElementId(id), property.name)

    var verdicts = explanation.losers.map(loser => verdict(loser.contender, loser.reason))
    if explanation.winner is some(winner) { verdicts.insert(0, verdict(winner, none)) }
    expect verdicts == model.verdicts(id, property)
  }
}

fn run_session(seed: u64, length: Int) {
  var dice = Dice { rng: random.new(seed) }
  var page = Page.new(css.properties()), model = Model { properties: css.properties() }
  var before = model.all_values()
  for _ in 0..length {
    change = dice.next_edit()
    if not model.apply(change) {
      expect page.apply(change) fails _
      continue
    }

    changes = page.apply(change)
    after = model.all_values()
    expect changes.changed.map(id => Int(id))
      == after.keys().filter(id => after.get(id) != before.get(id)).sorted()
    expect changes.removed.map(id => Int(id))
      == before.keys().filter(id => not after.has(id)).sorted()
    for id, values in after {
      expect page.values(ElementId(id)).map(line => line.value) == values
    }

    before = after
  }

  for id, _ in model.nodes { compare_explanations(page, model, id) }
}

test "values, changed lists and explanations are those of a fresh page" (seed: u64) {
  run_session(seed, 100)
}
