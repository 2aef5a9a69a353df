// The page's properties, its rules in their order, and its elements' inline styles.

import ./contest { Offer, Origin, Property, Rank, Style, Value }
import ./problem { Problem, count_is_full }
import ./selector {
  Name, Selector, Specificity, Tag, class_count, html_id_count, kind_count, selects,
}
import ./tree { ElementId }

// The builder chooses each rule's id. It has no bearing on the rules' order.
pub type RuleId = distinct Int

// One line of a rule or an inline style, such as `color: purple`, or `color: purple !important`.
// A value of exactly `inherit` stands for the parent's final value, or at a root the initial one.
pub data Declaration { property: Name, value: Value, is_important: Bool }

// A rule is either a browser default or the page's own.
pub data Rule { selector: Selector, declarations: List<Declaration>, is_default: Bool }

// A declaration whose property has been looked up.
type Setting { property: Size, value: Frozen<Value>, is_important: Bool }

// A rule as it's stored. A later rule has a higher position.
type Entry {
  selector: Selector,
  is_default: Bool,
  specificity: Specificity,
  position: Int,
  settings: List<Setting>,
}

pub type Sheet {
  pub readonly properties: List<Property>,
  pub readonly initial: Style,
  numbers: Map<Name, Size>,
  rules: Map<RuleId, Entry> = Map(),
  next_position: Int = 0,
  inline_styles: Map<ElementId, List<Setting>> = Map(),
}
  // Each property has one number, which is its place in the list.
  claim @initial.size == @properties.size
  claim every number, property in @properties {
    @numbers.get(property.name) == number and @initial[number].value == property.initial
  }
  claim every name, number in @numbers {
    number < @properties.size and @properties[number].name == name
  }
  claim every _, entry in @rules {
    entry.specificity.classes == class_count(entry.selector)
      and entry.specificity.kinds == kind_count(entry.selector)
      and entry.specificity.html_ids == html_id_count(entry.selector)
      and entry.position < @next_position
      and every setting in entry.settings { setting.property < @properties.size }
  }
  claim every _, settings in @inline_styles {
    every setting in settings { setting.property < @properties.size }
  }
  // No two rules share a position.
  claim every a, first in @rules {
    every b, second in @rules { a == b or first.position != second.position }
  }

// What a declaration is part of: a rule, or an element's inline style.
pub type Source = rule(RuleId) | inline_style(ElementId)

// Names one declaration, by its source and its index there.
pub data Line { source: Source, index: Int }

pub spec fn Sheet.has(self, id: RuleId) -> Bool { @rules.has(id) }

// Any element has an inline style, though it may be empty.
pub spec fn Sheet.has_source(self, source: Source) -> Bool {
  if source is :rule(id) { @has(id) } else { true }
}

pub spec fn Sheet.selector_of(self, id: RuleId) -> Selector? { @rules.get(id)?.selector }

pub spec fn Sheet.is_default(self, id: RuleId) -> Bool {
  @rules.get(id) is some(entry) and entry.is_default
}

fn Sheet.settings_in(self, source: Source) -> [Setting] {
  match source {
    :rule(id) => if @rules.get(id) is some(entry) { entry.settings[..] } else { [] }
    :inline_style(id) => if @inline_styles.get(id) is some(settings) { settings[..] } else { [] }
  }
}

pub spec fn Sheet.declaration_at(self, line: Line) -> Declaration? {
  if @settings_in(line.source).get(line.index) is some(setting) {
    Declaration {
      property: @properties[setting.property].name,
      value: setting.value.value,
      is_important: setting.is_important,
    }
  } else {
    none
  }
}

pub spec fn Sheet.is_important(self, line: Line) -> Bool {
  @declaration_at(line) is some(declaration) and declaration.is_important
}

pub spec fn Sheet.lines(self) -> [Line] {
  opaque

  claim every line: Line { result.has(line) == (@declaration_at(line) is not none) }

  prove every line: Line {
    if @declaration_at(line) is not none { @lines_of(line.source).has(line) }
  }

  sources = @rules.entry_list().map(pair => Source.rule(pair.key))
    + @inline_styles.entry_list().map(pair => Source.inline_style(pair.key))
  sources.flat_map(source => @lines_of(source))
}

spec fn Sheet.lines_of(self, source: Source) -> [Line] {
  opaque

  spec count = @settings_in(source).size
  claim result.size == count and every index, line in result { line == Line { source, index } }
  claim every line: Line {
    result.has(line) == (line.source == source and 0 <= line.index < count)
  } by {
    prove if line.source == source and 0 <= line.index < count { result[line.index] == line }
  }

  range_list(0, @settings_in(source).size).map(index => Line { source, index })
}

// The rules' order. It's total, since no two share a position.
pub spec fn Sheet.is_before(self, a: RuleId, b: RuleId) -> Bool {
  @rules.get(a) is some(first)
    and @rules.get(b) is some(second)
    and first.position < second.position
}

// Whether the source has just these declarations, in this order.
pub spec fn Sheet.declares(self, source: Source, declarations: [Declaration]) -> Bool {
  every line: Line {
    line.source != source or @declaration_at(line) == declarations.get(line.index)
  }
}

pub spec fn Sheet.declares_the_same(self, other: Sheet, source: Source) -> Bool {
  every line: Line {
    line.source != source or @declaration_at(line) == other.declaration_at(line)
  }
}

// Whether the rule with this id is the one that the builder gave.
pub spec fn Sheet.holds(self, id: RuleId, rule: Rule) -> Bool {
  @selector_of(id) == rule.selector
    and @is_default(id) == rule.is_default
    and @declares(:rule(id), rule.declarations)
}

// Whether the rule says the same in both sheets, or is in neither.
pub spec fn Sheet.agrees_with(self, other: Sheet, id: RuleId) -> Bool {
  @selector_of(id) == other.selector_of(id)
    and @is_default(id) == other.is_default(id)
    and @declares_the_same(other, :rule(id))
}

// Whether both sheets have the same inline styles, and the same other rules in the same order.
pub spec fn Sheet.differs_only_at(self, other: Sheet, id: RuleId) -> Bool {
  @properties == other.properties
    and identical(@inline_styles, other.inline_styles)
    and every a: RuleId {
      a == id
        or (@agrees_with(other, a)
          and every b: RuleId { b == id or @is_before(a, b) == other.is_before(a, b) })
    }
}

// Whether the sheets can only differ in their inline styles.
pub spec fn Sheet.has_same_rules(self, other: Sheet) -> Bool {
  @properties == other.properties and identical(@rules, other.rules)
}

// Whether the rule comes after just those that `next` came after in `was`, or with none, last.
pub spec fn Sheet.has_placed(self, id: RuleId, next: RuleId?, was: Sheet) -> Bool {
  every other: RuleId {
    other == id
      or @is_before(other, id)
        == if next is some(after) { was.is_before(other, after) } else { was.has(other) }
  }
}

pub spec fn Sheet.knows(self, name: [u8]) -> Bool {
  any property in @properties { property.name == name }
}

pub spec fn Sheet.understands(self, declarations: [Declaration]) -> Bool {
  every declaration in declarations { @knows(declaration.property) }
}

pub spec fn Sheet.lacks(self, id: RuleId?) -> Bool { id is some(named) and not @has(named) }

pub fn Sheet.new(properties: [Property]) -> Sheet fails Problem {
  claim if properties.all_distinct(property => property.name) {
    succeeds and result.properties == properties and every id: RuleId { not result.has(id) }
  } else {
    fails :repeated_property
  }

  var numbers = Map<Name, Size>()
  for number, property in properties {
    invariant every seen in 0..number { numbers.get(properties[seen].name) == seen }
    invariant every name, seen in numbers { seen < number and properties[seen].name == name }

    if numbers.has(property.name) { fail :repeated_property }
    numbers[property.name] = number
  }

  Sheet { properties, initial: properties.map(property => Frozen.of(property.initial)), numbers }
}

// Returns a property's place in `properties` and in each style.
pub fn Sheet.number_of(self, property: [u8]) -> Size fails Problem {
  claim if @knows(property) {
    succeeds and result < @properties.size and @properties[result].name == property
  } else {
    fails :unknown_property
  }

  @numbers.get(property) else fail :unknown_property
}

// Adds a rule just before another, or with none after all the others.
pub fn Sheet.add(edit self, id: RuleId, rule: Rule, before: RuleId? = none) fails Problem {
  claim if succeeds {
    not (old self).has(id)
      and (old self).understands(rule.declarations)
      and not (old self).lacks(before)
      and @holds(id, rule)
      and @has_placed(id, before, old self)
      and @differs_only_at(old self, id)
  } else {
    identical(self, old self)
      and ((fails :rule_exists and @has(id))
        or (fails :unknown_property and not @understands(rule.declarations))
        or (fails :unknown_rule and @lacks(before)))
  }

  if @rules.has(id) { fail :rule_exists }
  settings = @settings_of(rule.declarations)
  position = @make_room(before)
  @store(id, rule, position, settings)
}

// Gives a rule new contents in the same place, and returns the selector that it had before.
pub fn Sheet.replace(edit self, id: RuleId, rule: Rule) -> Selector fails Problem {
  claim if succeeds {
    result == (old self).selector_of(id)
      and (old self).understands(rule.declarations)
      and @holds(id, rule)
      and @has_placed(id, id, old self)
      and @differs_only_at(old self, id)
  } else {
    identical(self, old self)
      and ((fails :unknown_rule and not @has(id))
        or (fails :unknown_property and not @understands(rule.declarations)))
  }

  position = @position_of(id)
  settings = @settings_of(rule.declarations)
  before = @remove(id)
  @store(id, rule, position, settings)
  before
}

// Moves a rule to just before another, or with none to the end. Returns its selector.
pub fn Sheet.move(edit self, id: RuleId, before: RuleId?) -> Selector fails Problem {
  claim if (old self).has(id) and not (old self).lacks(before) {
    succeeds
      and result == @selector_of(id)
      and @agrees_with(old self, id)
      and @has_placed(id, before, old self)
      and @differs_only_at(old self, id)
  } else {
    fails :unknown_rule and identical(self, old self)
  }

  if not @rules.has(id) { fail :unknown_rule }
  position = @make_room(before)
  @rules[id].position = position
  @rules[id].selector
}

// Removes a rule, and returns its selector.
pub fn Sheet.remove(edit self, id: RuleId) -> Selector fails Problem {
  claim if (old self).has(id) {
    succeeds
      and result == (old self).selector_of(id)
      and not @has(id)
      and @differs_only_at(old self, id)
  } else {
    fails :unknown_rule and identical(self, old self)
  }

  claim @next_position == old @next_position
  claim every other: RuleId {
    other == id or identical(@rules.get(other), (old @rules).get(other))
  }

  if not @rules.has(id) { fail :unknown_rule }
  selector = @rules[id].selector
  @rules.swap_remove(id)
  selector
}

pub fn Sheet.set_inline_style(edit self, id: ElementId, declarations: [Declaration]) fails Problem {
  claim if (old self).understands(declarations) {
    succeeds
      and @declares(:inline_style(id), declarations)
      and @has_same_rules(old self)
      and every other: ElementId {
        other == id or @declares_the_same(old self, :inline_style(other))
      }
  } else {
    fails :unknown_property and identical(self, old self)
  }

  settings = @settings_of(declarations)
  if settings.is_empty() { @inline_styles.swap_remove(id) } else { @inline_styles[id] = settings }
}

pub fn Sheet.clear_inline_styles(edit self, ids: [ElementId]) {
  claim @has_same_rules(old self) and every id: ElementId {
    if ids.has(id) {
      @declares(:inline_style(id), [])
    } else {
      @declares_the_same(old self, :inline_style(id))
    }
  }

  for id in ids { @inline_styles.swap_remove(id) }
}

spec fn Sheet.is_free(self, position: Int) -> Bool {
  position < @next_position and every _, entry in @rules { entry.position != position }
}

fn Sheet.store(edit self, id: RuleId, rule: Rule, position: Int, take settings: List<Setting>) {
  proved require not @has(id) and @is_free(position)
  proved require every setting in settings { setting.property < @properties.size }
  claim @rules.get(id) is some(entry)
    and entry.selector == rule.selector
    and entry.is_default == rule.is_default
    and entry.position == position
    and identical(entry.settings, settings)
  claim every other: RuleId {
    other == id or identical(@rules.get(other), (old @rules).get(other))
  }

  Rule { selector, is_default, .. } = rule
  @rules[id] = Entry {
    selector,
    is_default,
    specificity: selector.specificity(),
    position,
    settings,
  }
}

fn Sheet.position_of(self, id: RuleId) -> Int fails Problem {
  @rules.get(id)?.position else fail :unknown_rule
}

// Returns a free position just before a rule, or with none at the end. The rules keep their order,
// so no style is affected.
fn Sheet.make_room(edit self, before: RuleId?) -> Int fails Problem {
  claim if (old self).lacks(before) {
    fails :unknown_rule and identical(self, old self)
  } else {
    succeeds
      and @is_free(result)
      and @next_position == old @next_position + 1
      and is_shifted(old @rules, @rules, result)
      and result
        == if before is some(next) { (old @rules)[next].position } else { old @next_position }
  }

  var position = @next_position
  if before is some(next) {
    position = @position_of(next)
    for _, edit entry in @rules {
      if entry.position >= position { entry.position += 1 }
    }
  }

  @next_position = @next_position.checked_add(1) else count_is_full(@next_position, 1)
  position
}

spec fn is_shifted(before: Map<RuleId, Entry>, after: Map<RuleId, Entry>, from: Int) -> Bool {
  every id: RuleId {
    if before.get(id) is some(was) {
      after.get(id) is some(now)
        and identical(now, Entry { ..was, position: now.position })
        and now.position == was.position + Int(was.position >= from)
    } else {
      not after.has(id)
    }
  }
}

fn Sheet.settings_of(self, declarations: [Declaration]) -> List<Setting> fails Problem {
  claim if @understands(declarations) { succeeds } else { fails :unknown_property }
  claim if succeeds {
    result.size == declarations.size and every at, setting in result {
      setting.property < @properties.size
        and @properties[setting.property].name == declarations[at].property
        and setting.value.value == declarations[at].value
        and setting.is_important == declarations[at].is_important
    }
  }

  declarations.map(line => Setting {
    property: @number_of(line.property),
    value: Frozen.of(line.value),
    is_important: line.is_important,
  })
}

pub spec fn Sheet.applies(self, id: RuleId, path: [read Tag]) -> Bool {
  @selector_of(id) is some(selector) and selects(selector, path)
}

// Whether the source's declarations apply directly to the element, whose path this is.
pub spec fn Sheet.reaches(self, source: Source, id: ElementId, path: [read Tag]) -> Bool {
  match source {
    :rule(rule) => @applies(rule, path)
    :inline_style(element) => element == id
  }
}

pub fn Sheet.selector(self, id: RuleId) -> read Selector {
  proved require @has(id)

  @rules[id].selector
}

// The part of a rank that all of a source's declarations share.
type Standing { origin: Origin, specificity: Specificity, position: Int }

fn Sheet.standing_of(self, source: Source) -> Standing {
  proved require @has_source(source)

  match source {
    :rule(id) => {
      Entry { is_default, specificity, position, .. } = @rules[id]
      Standing {
        origin: if is_default { :browser_default } else { :page_rule },
        specificity,
        position,
      }
    }
    :inline_style(_) => Standing {
      origin: :inline_style,
      specificity: Specificity { html_ids: 0, classes: 0, kinds: 0 },
      position: 0,
    }
  }
}

pub spec fn Sheet.rank_of(self, line: Line) -> Rank? {
  if not @has_source(line.source) { return none }
  Standing { origin, specificity, position } = @standing_of(line.source)
  Rank { specificity, position, line: line.index, is_important: @is_important(line), origin }
}

// Whether the offer is this declaration, with its rank.
pub spec fn Sheet.is_offer(self, offer: Offer, line: Line) -> Bool {
  @settings_in(line.source).get(line.index) is some(setting)
    and offer.property == setting.property
    and offer.value == setting.value
    and offer.rank == @rank_of(line)
}

// Returns each declaration of these sources, with its rank.
pub fn Sheet.offers(self, sources: [Source]) -> List<Offer> {
  from self
  proved require every source in sources { @has_source(source) }
  claim every offer in result {
    any source in sources { @is_offer(offer, Line { source, index: offer.rank.line }) }
  }

  claim every line: Line {
    if sources.has(line.source) and @declaration_at(line) is not none {
      any offer in result { @is_offer(offer, line) }
    }
  }

  claim if sources.size == 1 {
    every at, offer in result { offer.rank.line == at }
  }

  var offers = List<Offer>()
  for source in sources {
    Standing { origin, specificity, position } = @standing_of(source)
    spec before = offers
    for line, setting in @settings_in(source) {
      invariant offers.size == before.size + line
        and every seen in 0..before.size { identical(offers[seen], before[seen]) }
      invariant every seen in before.size..offers.size {
        @is_offer(offers[seen], Line { source, index: seen - before.size })
      }

      rank = Rank { specificity, position, line, is_important: setting.is_important, origin }
      offers.push(Offer { property: setting.property, value: setting.value, rank })
    }
  }

  offers
}
