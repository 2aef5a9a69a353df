// Makes the same random edits to a Page and to the model, and compares them after each one.

import ./cascade { Page }
import ./dice { Session, draw_session }
import ./explain { Contender, Reason }
import ./model { Edit, Model, Values, Verdict }
import ./problem { Problem }
import ./restyle { Changes }
import ./sheet { RuleId }
import ./tree { ElementId }

// A test only gets a few hundred seeds, so each is used for several sessions.
test "values, changed lists and explanations are those of a fresh page" (seed: u64) {
  set_time_limit(120s)
  for at in 0..8 { run(draw_session(seed *% 8 +% u64(at))) }
}

// A missed restyle can take hundreds of sessions to show, which is more than a quick run draws.
test "the same holds in fixed sessions, a thousand with rare names and a thousand without" {
  set_time_limit(240s)
  var with_rare_names = 0, without = 0
  while min(with_rare_names, without) < 1000 {
    session = draw_session(u64(with_rare_names + without))
    run(session)
    if session.has_rare_names { with_rare_names += 1 } else { without += 1 }
  }
}

fn run(session: Session) {
  var page = Page.new(session.properties), model = Model { properties: session.properties }
  var before = model.all_values()
  for change in session.edits {
    problems = Problem.all.filter(problem => model.is_wrong(change, problem))
    if not problems.is_empty() {
      expect page.refusal(change) is some(problem) and problems.has(problem)
      continue
    }

    reached = model.reach(change)
    model.apply(change)
    changes = page.apply(change)
    after = model.all_values()
    compare_lists(changes, before, after)
    compare_values(page, before, after)
    for id, _ in after { compare_explanations(page, model, id) }
    check_restyled(changes, Set.of(reached + model.followers(before, after)))
    before = after
  }
}

fn compare_lists(changes: Changes, before: Values, after: Values) {
  expect changes.changed.map(id => Int(id))
    == after.keys().filter(id => after.get(id) != before.get(id)).sorted()
  expect changes.removed.map(id => Int(id))
    == before.keys().filter(id => not after.has(id)).sorted()
}

fn compare_values(page: Page, before: Values, after: Values) {
  for id, values in after {
    expect page.values(ElementId(id)).map(line => line.value) == values
  }

  for id, _ in before {
    if not after.has(id) { expect page.values(ElementId(id)) fails :unknown_element }
  }
}

fn compare_explanations(page: Page, model: Model, id: Int) {
  for property in model.properties {
    explanation = page.explain(ElementId(id), property.name)
    expect explanation.value == page.value(ElementId(id), property.name)

    var verdicts = explanation.losers.map(loser => verdict(loser.contender, loser.reason))
    if explanation.winner is some(winner) { verdicts.insert(0, verdict(winner, none)) }
    expect verdicts == model.verdicts(id, property)
  }
}

fn verdict(contender: Contender, reason: Reason?) -> Verdict {
  Contender { source, element, distance, rank, value } = contender
  Verdict {
    source,
    line: rank.line,
    weight: 10_000 * rank.specificity.html_ids
      + 100 * rank.specificity.classes
      + rank.specificity.kinds,
    is_important: rank.is_important,
    origin: rank.origin,
    element: Int(element),
    distance,
    value,
    reason,
  }
}

fn check_restyled(changes: Changes, could_be_affected: Set<Int>) {
  expect changes.changed.size <= changes.restyled <= could_be_affected.size
}

fn Page.apply(edit self, change: Edit) -> Changes {
  match change {
    :add_element(id, parent, tag) => @add_element(ElementId(id), parent.map(n => ElementId(n)), tag)
    :set_tag(id, tag) => @set_tag(ElementId(id), tag)
    :set_inline_style(id, style) => @set_inline_style(ElementId(id), style)
    :move_element(id, parent) => @move_element(ElementId(id), parent.map(n => ElementId(n)))
    :remove_element(id) => @remove_element(ElementId(id))
    :add_rule(id, rule, before) => @add_rule(RuleId(id), rule, before.map(n => RuleId(n)))
    :replace_rule(id, rule) => @replace_rule(RuleId(id), rule)
    :move_rule(id, before) => @move_rule(RuleId(id), before.map(n => RuleId(n)))
    :remove_rule(id) => @remove_rule(RuleId(id))
  }
}

fn Page.refusal(edit self, change: Edit) -> Problem? {
  _ = @apply(change) catch problem { return problem }
  none
}
