import ./css

fn sheet_of(rules: [Str]) -> Sheet {
  var sheet = Sheet.new(css.properties())
  for id, rule in rules { sheet.add(RuleId(id), css.rule(rule)) }
  sheet
}

test "a rule that's added later ranks higher, whatever its id" {
  var sheet = sheet_of([])
  sheet.add(RuleId(9), css.rule("p: color=red"))
  sheet.add(RuleId(1), css.rule("p: color=blue"))
  offers = sheet.offers([:rule(RuleId(9)), :rule(RuleId(1))])
  expect offers.size == 2 and offers[1].rank.outranks(offers[0].rank)
}

test "a rule needs a new id, and properties that the page has" {
  var sheet = sheet_of(["p: color=red"])
  expect sheet.add(RuleId(0), css.rule("p: color=blue")) fails :rule_exists
  expect sheet.add(RuleId(1), css.rule("p: font=mono colour=blue")) fails :unknown_property
}

test "two properties can't share a name" {
  expect Sheet.new(css.properties() + css.properties()) fails :repeated_property
}
