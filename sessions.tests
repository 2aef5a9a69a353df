// Makes the same random edits to a Page and to the model, and compares them after each one.

import random { Rng }
import ./cascade { Page }
import ./contest { Property }
import ./css
import ./explain { Contender, Reason }
import ./model { Edit, Model, Verdict }
import ./problem { Problem }
import ./restyle { Changes }
import ./selector { Tag }
import ./sheet { Rule, RuleId }
import ./tree { ElementId }

// There are few names, values and ids, so that rules often match and tie. `a` is a kind, a class
// and an HTML id, and some values are the initial ones.
const element_ids = 10

// Sessions differ in how many rules they have. With many there are contests, but with few, one
// rule's restyling can't hide that another's was missed. They also differ in how many declarations
// out of six say `inherit`. With `has_rare_names`, there are also kinds and classes that come and
// go.
type Dice { rng: Rng, rule_ids: Int, inherits: Int, has_rare_names: Bool }

fn Dice.below(edit self, limit: Int) -> Int { @rng.below(limit) }

fn Dice.pick(edit self, choices: Str) -> Text {
  words = choices.words().list()
  words[@below(words.size)]
}

// HTML ids are rare enough that a page often gains its first of one, or loses its last.
fn Dice.tag(edit self) -> Tag {
  var tag = css.tag(@pick("a p a.a p.a p.b a.a.b p.b.a a.b.b"))
  if @has_rare_names and @below(4) == 0 { tag = css.tag(@pick("b b.a p.c a.a.c b.c.c p.c.d a.d")) }
  if @below(3) == 0 { tag.html_id = css.name(@pick("a a b")) }
  tag
}

fn Dice.rule(edit self) -> Rule {
  var patterns = "* * a p .a .b p.a .b.a"
  if @below(2) == 0 { patterns += " #a #a #b #b p#a #a.b" }
  if @has_rare_names { patterns += " b b.a .c .d .a.c p.c" }
  var source = ""
  if @below(4) == 0 { source += "default " }
  for _ in 0..@below(3) + @below(2) {
    source += @pick(patterns) + if @below(2) == 0 { " > " } else { " " }
  }

  css.rule(source + @pick(patterns) + ":" + @declarations(1 + @below(3)))
}

fn Dice.declarations(edit self, count: Int) -> Text {
  var source = ""
  for _ in 0..count {
    source += " "
      + if @below(6) < @inherits {
        @pick("color=inherit border=inherit border=inherit margin=inherit margin=Inherit")
      } else {
        @pick("color=red color=blue color=black font=mono border=red border=thin margin=0")
      }

    if @below(4) == 0 { source += "!" }
  }

  if @below(20) == 0 { source += " colour=red" }
  source
}

fn Dice.parent(edit self) -> Int? {
  if @below(5) == 0 { none } else { @below(element_ids) }
}

fn Dice.next_rule(edit self) -> Int? {
  if @below(2) == 0 { none } else { @below(@rule_ids) }
}

// These edits fill an empty page, with each element at most two ids after its parent.
fn Dice.opening(edit self) -> List<Edit> {
  var edits: List<Edit> = [:add_element(0, none, @tag())]
  for id in 1..element_ids {
    edits.push(:add_element(id, id - 1 - @below(min(id, 2)), @tag()))
  }

  for id in 0..@rule_ids {
    edits.insert(@below(edits.size), :add_rule(id, @rule(), none))
  }

  edits
}

fn Dice.next_edit(edit self) -> Edit {
  element = @below(element_ids)
  rule = @below(@rule_ids)
  match @below(35) {
    0..=5 => :add_element(element, @parent(), @tag())
    6..=12 => :set_tag(element, @tag())
    13..=20 => :move_element(element, @parent())
    21 => :remove_element(element)
    22..=24 => :add_rule(rule, @rule(), @next_rule())
    25 | 26 => :replace_rule(rule, @rule())
    27 | 28 => :move_rule(rule, @next_rule())
    29 => :remove_rule(rule)
    else => :set_inline_style(element, css.declarations(@declarations(@below(4))))
  }
}

fn Page.apply(edit self, change: Edit) -> Changes {
  match change {
    :add_element(id, parent, tag) => @add_element(ElementId(id), parent.map(n => ElementId(n)), tag)
    :set_tag(id, tag) => @set_tag(ElementId(id), tag)
    :set_inline_style(id, style) => @set_inline_style(ElementId(id), style)
    :move_element(id, parent) => @move_element(ElementId(id), parent.map(n => ElementId(n)))
    :remove_element(id) => @remove_element(ElementId(id))
    :add_rule(id, rule, before) => @add_rule(RuleId(id), rule, before.map(n => RuleId(n)))
    :replace_rule(id, rule) => @replace_rule(RuleId(id), rule)
    :move_rule(id, before) => @move_rule(RuleId(id), before.map(n => RuleId(n)))
    :remove_rule(id) => @remove_rule(RuleId(id))
  }
}

fn Page.refusal(edit self, change: Edit) -> Problem? {
  _ = @apply(change) catch problem { return problem }
  none
}

fn verdict(contender: Contender, reason: Reason?) -> Verdict {
  Contender { source, element, distance, rank, value } = contender
  Verdict {
    source,
    line: rank.line,
    weight: 10_000 * rank.specificity.html_ids
      + 100 * rank.specificity.classes
      + rank.specificity.kinds,
    is_important: rank.is_important,
    origin: rank.origin,
    element: Int(element),
    distance,
    value,
    reason,
  }
}

fn compare_explanations(page: Page, model: Model, id: Int) {
  for property in model.properties {
    explanation = page.explain(ElementId(id), property.name)
    expect explanation.value == page.value(ElementId(id), property.name)

    var verdicts = explanation.losers.map(loser => verdict(loser.contender, loser.reason))
    if explanation.winner is some(winner) { verdicts.insert(0, verdict(winner, none)) }
    expect verdicts == model.verdicts(id, property)
  }
}

fn run_session(seed: u64, has_rare_names: Bool = false) {
  var rng = random.new(seed)
  var dice = Dice {
    rule_ids: 1 + rng.below(3) * rng.below(5),
    inherits: rng.below(4),
    has_rare_names,
    rng,
  }

  var edits = dice.opening()
  for _ in 0..47 { edits.push(dice.next_edit()) }

  // An initial value of `inherit` is ordinary text.
  var properties = css.properties()
  properties.push(Property {
    name: css.name("margin"),
    is_inherited: false,
    initial: css.name(dice.pick("0 inherit")),
  })

  var page = Page.new(properties), model = Model { properties }
  var before = model.all_values()
  for change in edits {
    problems = Problem.all.filter(problem => model.is_wrong(change, problem))
    if not problems.is_empty() {
      expect page.refusal(change) is some(problem) and problems.has(problem)
      continue
    }

    var reached = Set.of(model.reach(change))
    model.apply(change)
    changes = page.apply(change)
    after = model.all_values()
    changed = after.keys().filter(id => after.get(id) != before.get(id)).sorted()
    removed = before.keys().filter(id => not after.has(id)).sorted()
    expect changes.changed.map(id => Int(id)) == changed
    expect changes.removed.map(id => Int(id)) == removed
    for id, values in after {
      expect page.values(ElementId(id)).map(line => line.value) == values
      compare_explanations(page, model, id)
    }

    for id in removed { expect page.values(ElementId(id)) fails :unknown_element }

    for id, node in model.nodes {
      parent = node.parent else continue
      if before[parent] == after[parent] { continue }
      if model.passed_down(id, before[parent]) != model.passed_down(id, after[parent]) {
        reached.add(id)
      }
    }

    expect changed.size <= changes.restyled <= reached.size
    before = after
  }
}

test "values, changed lists and explanations are those of a fresh page" (seed: u64) {
  run_session(seed)
}

// A missed restyle can take hundreds of sessions to show, which is more than a quick run draws.
test "the same holds in a thousand fixed sessions" {
  set_time_limit(120s)
  for seed in 0..1000 { run_session(u64(seed)) }
}

test "the same holds as the page gains and loses kinds and classes" (seed: u64) {
  run_session(seed, has_rare_names: true)
}

test "the same holds in a thousand fixed sessions where kinds and classes come and go" {
  set_time_limit(120s)
  for seed in 0..1000 { run_session(u64(seed), has_rare_names: true) }
}
