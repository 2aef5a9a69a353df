import ./css

fn rank(classes: Int, kinds: Int, position: Int, line: Int = 0) -> Rank {
  Rank {
    specificity: Specificity { classes, kinds, html_ids: 0 },
    position,
    line,
    is_important: false,
    origin: :page_rule,
  }
}

// The style of an element whose parent is green and dotted, given one color for each rank.
fn settle(ranks: [Rank], colors: Str) -> Style {
  properties = [
    Property { name: css.name("color"), is_inherited: true, initial: css.name("black") },
    Property { name: css.name("border"), is_inherited: false, initial: css.name("none") },
  ]

  values = css.style(colors)
  var offers = List<Offer>()
  for at, offered in ranks {
    offers.push(Offer { property: 0, value: values[at], rank: offered })
  }

  resolve(properties, css.style("black none"), css.style("green dotted"), offers).style
}

test "with no rule, only an inherited property takes the parent's value" {
  expect settle([], "") == css.style("green none")
}

test "the weakest rule beats an inherited value" {
  expect settle([rank(0, 0, 0)], "purple") == css.style("purple none")
}

test "one class beats any number of kinds, even from an earlier rule" {
  expect settle([rank(1, 0, 0), rank(0, 1000, 1)], "purple red") == css.style("purple none")
  expect settle([rank(1, 1, 0), rank(1, 0, 1)], "purple red") == css.style("purple none")
}

test "the later rule wins a tie, in whichever order they're offered" {
  expect settle([rank(1, 1, 0, 9), rank(1, 1, 1)], "red purple") == css.style("purple none")
  expect settle([rank(1, 1, 1), rank(1, 1, 0, 9)], "purple red") == css.style("purple none")
}

test "a rule that sets a property twice means the second" {
  expect settle([rank(0, 1, 0, 0), rank(0, 1, 0, 1)], "red purple") == css.style("purple none")
}
