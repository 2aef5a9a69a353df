import ./css

// `nesting` lists the tags from the root down to the element.
fn picks(source: Str, nesting: Str) -> Bool {
  tags = nesting.words().map(word => css.tag(word))
  var path = List<read Tag>()
  for tag in reverse tags { path.push(tag) }
  css.selector(source).matches(path)
}

test "a pattern needs its kind and all of its classes" {
  expect picks("h1", "h1.title") and not picks("h1", "h2") and not picks("h1", "p.h1")
  expect picks(".a.b", "p.b.c.a") and not picks(".a.b", "p.a")
  expect picks("p.a", "p.a") and not picks("p.a", "h1.a")
  expect picks("*", "p") and not picks("h1", "H1")
}

test "any part of a selector may ask for an HTML id, which is compared exactly" {
  expect picks("#a", "p#a") and picks("p", "p#a") and not picks("#a", each("p", "p#A", "a.a"))
  expect picks("p#a.b", "p#a.b") and not picks("p#a.b", each("p#a", "p.b", "h1#a.b"))
  expect picks("#a > #b i", "p#a p#b b i") and not picks("#a > #b i", "p#b p#a b i")
}

test "a parent is just above its child, and an ancestor anywhere above" {
  expect picks("ul > li", "body ul li") and not picks("body > li", "body ul li")
  expect picks("ul li", "body ul li") and picks("body li", "body ul li")
  expect not picks("li ul", "body ul li")
}

test "an element isn't its own ancestor, and can't meet two steps" {
  expect not picks("div div", "div") and not picks("* > div", "div")
  expect not picks("div .a p", "div.a p") and picks("div .a p", "div div.a p")
}

test "a further ancestor is tried when the nearest one leads nowhere" {
  expect picks("nav > ul a", "nav ul li ul li a")
  expect not picks("nav > ul a", "nav div ul li ul a")
  expect picks("a > b > b c", "a b b b c")
}

test "a long selector that nearly matches doesn't try every choice of ancestors" {
  expect not picks("nav " + "div ".repeat(40) + "p", "div ".repeat(200) + "p")
}

test "specificity counts the whole selector" {
  expect css.selector("*").specificity() == Specificity { classes: 0, kinds: 0, html_ids: 0 }
  expect css.selector("nav.top > * .a.a b").specificity()
    == Specificity { classes: 3, kinds: 2, html_ids: 0 }
  expect css.selector("#a > #a p#b.c").specificity()
    == Specificity { classes: 1, kinds: 1, html_ids: 3 }
}
