import ./css

test "an element's rules are found by its kind, by any of its classes, or by neither" {
  var sheet = Sheet.new(css.properties()), roster = Roster.new(), tree = Tree.new()
  (body, heading) = (ElementId(1), ElementId(2))
  tree.add(body, none, css.tag("body"))
  tree.add(heading, body, css.tag("h1.a.b"))
  for id, source in ["h1", ".b", "*", "body > .a", "p", "h1.c", "nav h1"] {
    sheet.add(RuleId(id), css.rule(source))
    roster.add(RuleId(id), css.selector(source), tree)
  }

  sources = roster.sources(sheet, heading, tree.path(heading), proof_only(tree))
  expect rule_ids(sources) == [0, 1, 2, 3]
}

fn rule_ids(sources: [Source]) -> List<Int> {
  sources.filter_map(source => if source is :rule(id) { Int(id) } else { none }).sorted()
}

test "a rule is only active while elements have all of its kinds, classes and HTML ids" {
  var sheet = Sheet.new(css.properties()), roster = Roster.new(), tree = Tree.new()
  (a, b) = (each("a", ".a", "#a"), each("b", ".b", "#b"))
  rule = css.rule(each("{a} {b} p", "{b} {a} p", "{a} > {b}", "{b} > {a}", "{a}.c * {b}.c"))
  tree.add(ElementId(-1), none, css.tag("p.c"))
  sheet.add(RuleId(0), rule)
  roster.add(RuleId(0), rule.selector, tree)
  tags = [a, b, b].map(source => css.tag(source))
  for id, tag in tags {
    tree.add(ElementId(id), none, tag)
    roster.bring_back(marks_of(tag), tree, sheet)
    expect roster.by_subject.is_empty() == (id == 0) and roster.by_unused.is_empty() == (id > 0)
  }

  for id, _ in reverse tags {
    roster.set_aside(tree.remove(ElementId(id)).lost_marks, tree, sheet)
    expect roster.by_subject.is_empty() == (id < 2) and roster.by_steps.is_empty() == (id < 2)
  }

  roster.remove(RuleId(0), rule.selector)
  expect roster.by_unused.is_empty() and roster.by_others.is_empty()
}
