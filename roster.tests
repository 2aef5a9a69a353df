import ./css

test "an element's rules are found by its kind, by any of its classes, or by neither" {
  var sheet = Sheet.new(css.properties()), roster = Roster.new()
  for id, source in ["h1", ".b", "*", "body > .a", "p", "h1.c", "nav h1"] {
    sheet.add(RuleId(id), css.rule(source))
    roster.add(RuleId(id), css.selector(source))
  }

  heading = css.tag("h1.a.b")
  body = css.tag("body")
  var path = List<read Tag>()
  path.push(heading)
  path.push(body)
  expect rule_ids(roster.sources(sheet, ElementId(2), path)) == [0, 1, 2, 3]
}

fn rule_ids(sources: [Source]) -> List<Int> {
  sources.filter_map(source => if source is :rule(id) { Int(id) } else { none }).sorted()
}
