// What an explanation lists, and the English of its reasons.

import ../css
import ./pages { fan_page, header_page, ids }

test "she can see why her heading refuses to turn purple" {
  page = fan_page([
    "div .title: color=purple",
    ".banner h1: color=purple color=red",
    "h1: color=purple",
    "body > div.banner: color=purple",
    "h1: font=mono",
    "p: color=purple",
  ])

  expect page.why(3)
    == "red from 1@3, 1@3 set_again, 0@3 earlier, 2@3 less_specific, 3@2 only_inherited"
}

test "an inherited value is traced to its ancestor, and to the contest there" {
  page = fan_page(["h1: color=pink", "h1: color=red", "body div.banner: color=purple"])
  expect page.why(4) == "red from 1@3, 0@3 earlier, 2@2 further_up"
}

test "a contender's distance says how far up the element that it matches is" {
  page = fan_page(["em: color=red", "h1: color=red", "div: color=red", "body: color=red"])
  explanation = page.explain(4)
  expect explanation.winner?.distance == 0
  expect explanation.losers.map(loser => loser.contender.distance) == [1, 2, 3]
}

test "a rule that matches an element and its ancestors is listed once" {
  expect fan_page(["*: color=red"]).why(4) == "red from 0@4"
  expect fan_page(["*: color=red", "em: color=red"]).why(4) == "red from 1@4, 0@4 less_specific"
}

test "an ancestor's rule doesn't contend for a property that isn't inherited" {
  page = fan_page(["body: border=thick"])
  expect page.why(5, "border") == "none"
  expect page.why(9) fails :unknown_element
  expect page.why(5, "colour") fails :unknown_property
}

test "an explanation stops at an ancestor that says inherit, and its parent's has the rest" {
  var page = header_page()
  _ = page.write(1, "body: color=purple")
  _ = page.write(2, "h1: color=red")
  expect ids(page.style(3, "color=inherit").changed) == [3, 4] and page.shown(3) == "purple"
  expect page.why(4) == "purple from inline@3, 2@3 not_inline"
  expect page.why(2) == "purple from 1@1"
  expect [4, 2].all(id => page.explain(id).winner?.distance == 1)
}

test "a rule can lose to inherit, and still give the value by way of the parent" {
  page = fan_page(["*: color=red", "em: color=inherit"])
  expect page.why(4) == "red from 1@4, 0@4 less_specific" and page.why(3) == "red from 0@3"
}

test "a loser that says inherit leaves nothing out" {
  page = fan_page(["em: color=inherit color=red", "h1: color=inherit", "body: color=pink"])
  expect page.why(4) == "red from 0@4, 0@4 set_again, 1@3 only_inherited, 2@1 only_inherited"
}

// Says in English why purple lost to red, on the heading or on the <em> inside it.
fn why_not_purple(rules: [Str], id: Int = 3) -> Text {
  explanation = fan_page(rules).explain(id)
  expect css.text(explanation.value) == "red" and explanation.losers.size == 1
  explanation.losers[0].reason.message()
}

// The page's author reads these, and no proof can tell whether they're the right words.
test "each reason's message says what happened to the declaration that lost" {
  expect why_not_purple([".title: color=red", "h1: color=purple"])
    == "the winning rule is more specific"
  expect why_not_purple(["h1: color=purple", "h1: color=red"])
    == "the winning rule is just as specific, and comes later"
  expect why_not_purple(["h1: color=purple color=red"])
    == "the same rule or inline style sets this property again further down"
  expect why_not_purple(["h1: color=red", ".banner: color=purple"])
    == "it's only inherited, and the winner applies directly to the element"
  expect why_not_purple(["h1: color=red", ".banner: color=purple"], id: 4)
    == "the winner is inherited from a nearer ancestor"
  expect why_not_purple(["h1: color=red!", ".title: color=purple"])
    == "the winner is marked !important, and this isn't"
  expect why_not_purple(["h1: color=red", "default .title: color=purple"])
    == "it's only a browser default, and the page's own styles come first"
  expect why_not_purple(["default h1: color=red!", ".title: color=purple!"])
    == "the winner is a browser default marked !important, which no page can override"

  // A reason that an inline style can share with a rule mustn't call it a rule.
  var page = header_page()
  _ = page.write(1, "#header h1: color=red")
  _ = page.style(2, "color=pink")
  _ = page.style(3, "color=green color=purple")
  expect page.explain(3).losers.map(loser => loser.reason.message()) == [
    "the same rule or inline style sets this property again further down",
    `the winner is in the element's own style="...", which beats a rule`,
    "it's only inherited, and the winner applies directly to the element",
  ]
  expect page.explain(4).losers[2].reason.message()
    == "the winner is inherited from a nearer ancestor"
}
