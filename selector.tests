import ./css

// `nesting` lists the tags from the root down to the element.
fn selects(source: Str, nesting: Str) -> Bool {
  tags = nesting.words().map(word => css.tag(word))
  var path = List<read Tag>()
  for tag in reverse tags { path.push(tag) }
  css.selector(source).matches(path)
}

test "a pattern needs its kind and all of its classes" {
  expect selects("h1", "h1.title") and not selects("h1", "h2") and not selects("h1", "p.h1")
  expect selects(".a.b", "p.b.c.a") and not selects(".a.b", "p.a")
  expect selects("p.a", "p.a") and not selects("p.a", "h1.a")
  expect selects("*", "p") and not selects("h1", "H1")
}

test "a parent is one level up, and an ancestor any number" {
  expect selects("ul > li", "body ul li") and not selects("body > li", "body ul li")
  expect selects("ul li", "body ul li") and selects("body li", "body ul li")
  expect not selects("li ul", "body ul li")
}

test "an element isn't its own ancestor, and can't meet two steps" {
  expect not selects("div div", "div") and not selects("* > div", "div")
  expect not selects("div .a p", "div.a p") and selects("div .a p", "div div.a p")
}

test "a further ancestor is tried when the nearest one leads nowhere" {
  expect selects("nav > ul a", "nav ul li ul li a")
  expect not selects("nav > ul a", "nav div ul li ul a")
  expect selects("a > b > b c", "a b b b c")
}

test "a long selector that nearly matches doesn't try every choice of ancestors" {
  expect not selects("nav " + "div ".repeat(40) + "p", "div ".repeat(200) + "p")
}

test "specificity counts the whole selector" {
  expect css.selector("*").specificity() == Specificity { classes: 0, kinds: 0 }
  expect css.selector("nav.top > * .a.a b").specificity() == Specificity { classes: 3, kinds: 2 }
}
