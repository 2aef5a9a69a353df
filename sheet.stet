// The page's properties, and its rules in their order.

import ./contest { Offer, Property, Rank, Style, Value }
import ./index { Index, Mark, main_mark, marks_of, step_marks }
import ./problem { Problem }
import ./selector { Name, Pattern, Selector, Specificity, Tag }

// The builder chooses each rule's id. It has no bearing on the rules' order.
pub type RuleId = distinct Int

// One line of a rule, such as `color: purple`.
pub data Declaration { property: Name, value: Value }

pub data Rule { selector: Selector, declarations: List<Declaration> }

// A declaration whose property has been looked up.
type Setting { property: Size, value: Frozen<Value> }

// A rule as it's stored. A later rule has a higher position.
type Entry { selector: Selector, specificity: Specificity, position: Int, settings: List<Setting> }

pub type Sheet {
  pub readonly properties: List<Property>,
  pub readonly initial: Style,
  numbers: Map<Name, Size>,
  rules: Map<RuleId, Entry> = Map(),
  by_subject: Index<RuleId> = Index.new(),
  by_steps: Index<RuleId> = Index.new(),
  next_position: Int = 0,
}

pub fn Sheet.new(properties: [Property]) -> Sheet fails Problem {
  var numbers = Map<Name, Size>()
  for number, property in properties {
    if numbers.has(property.name) { fail :repeated_property }
    numbers[property.name] = number
  }

  Sheet { properties, initial: properties.map(property => Frozen.of(property.initial)), numbers }
}

// Returns a property's place in `properties` and in each style.
pub fn Sheet.number_of(self, property: [u8]) -> Size fails Problem {
  @numbers.get(property) else fail :unknown_property
}

// Adds a rule just before another, or with none after all the others.
pub fn Sheet.add(edit self, id: RuleId, rule: Rule, before: RuleId? = none) fails Problem {
  if @rules.has(id) { fail :rule_exists }
  settings = @settings_of(rule)
  position = @make_room(before)
  @store(id, rule.selector, position, settings)
}

// Gives a rule new contents in the same place, and returns the selector that it had before.
pub fn Sheet.replace(edit self, id: RuleId, rule: Rule) -> Selector fails Problem {
  position = @position_of(id)
  settings = @settings_of(rule)
  before = @remove(id)
  @store(id, rule.selector, position, settings)
  before
}

// Moves a rule to just before another, or with none to the end. Returns its selector.
pub fn Sheet.move(edit self, id: RuleId, before: RuleId?) -> Selector fails Problem {
  if not @rules.has(id) { fail :unknown_rule }
  position = @make_room(before)
  @rules[id].position = position
  @rules[id].selector
}

// Removes a rule, and returns its selector.
pub fn Sheet.remove(edit self, id: RuleId) -> Selector fails Problem {
  if not @rules.has(id) { fail :unknown_rule }
  selector = @rules[id].selector
  @by_subject.remove(id, [main_mark(selector.subject)])
  @by_steps.remove(id, step_marks(selector))
  @rules.swap_remove(id)
  selector
}

fn Sheet.store(
  edit self,
  id: RuleId,
  selector: Selector,
  position: Int,
  take settings: List<Setting>,
) {
  @rules[id] = Entry { selector, specificity: selector.specificity(), position, settings }
  @by_subject.add(id, [main_mark(selector.subject)])
  @by_steps.add(id, step_marks(selector))
}

fn Sheet.position_of(self, id: RuleId) -> Int fails Problem {
  @rules.get(id)?.position else fail :unknown_rule
}

// Returns a free position just before a rule, or with none at the end. The rules keep their order,
// so no style is affected.
fn Sheet.make_room(edit self, before: RuleId?) -> Int fails Problem {
  var position = @next_position
  if before is some(next) {
    position = @position_of(next)
    for _, edit entry in @rules {
      if entry.position >= position { entry.position += 1 }
    }
  }

  @next_position += 1
  position
}

fn Sheet.settings_of(self, rule: Rule) -> List<Setting> fails Problem {
  rule.declarations.map(line => Setting {
    property: @number_of(line.property),
    value: Frozen.of(line.value),
  })
}

// Returns the rules that match the element whose path this is.
pub fn Sheet.matching(self, path: [read Tag]) -> List<RuleId> {
  candidates = @by_subject.find(marks_of(path[0]))
  candidates.into_list().filter(id => @rules[id].selector.matches(path))
}

// Returns the subjects of the rules that look for one of these marks on a parent or an ancestor.
pub fn Sheet.subjects_under(self, marks: [Mark]) -> List<Pattern> {
  Set.of(@by_steps.find(marks).map(id => @rules[id].selector.subject)).into_list()
}

// Returns each declaration of these rules, with its rank.
pub fn Sheet.offers(self, rules: [RuleId]) -> List<Offer> {
  from self

  var offers = List<Offer>()
  for id in rules {
    entry = @rules[id]
    for line, setting in entry.settings {
      rank = Rank { specificity: entry.specificity, position: entry.position, line }
      offers.push(Offer { property: setting.property, value: setting.value, rank })
    }
  }

  offers
}
