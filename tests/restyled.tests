// How few elements an edit restyles.

import ./pages { fan_page, header_page, ids }

test "restyling stops where there's nothing new to inherit" {
  var page = fan_page([".banner: color=red"])
  expect page.write(1, "body: border=thick").restyled == 1
  changes = page.write(2, "body: color=pink")
  expect ids(changes.changed) == [1, 5] and changes.restyled == 3
}

test "a box's margin doesn't restyle what's inside, unless a child's margin is its parent's" {
  var page = header_page()
  _ = page.write(
    1,
    each(
      "a: color=inherit",
      "h1: color=inherit",
      "a: margin=inherit",
      "h1: margin=inherit margin=0",
    ),
  )
  changes = page.style(2, "margin=3px")
  expect ids(changes.changed) == [2] and changes.restyled == 1
}

test "an inline edit restyles its element, and only descendants with something new to inherit" {
  var page = header_page()
  expect page.style(3, "color=red").restyled == 2
  expect page.style(1, "margin=1px").restyled == 1
  expect page.style(1, "color=pink").restyled == 3
  expect page.style(1, "color=pink!").restyled == 1
}

test "a new class can change a distant descendant, and restyles nothing in between" {
  var page = fan_page([".dark em: color=white"])
  changes = page.retag(1, "body.dark")
  expect ids(changes.changed) == [4] and changes.restyled == 2
  expect ids(page.retag(1, "body").changed) == [4] and page.shown(4) == "black"
}

test "a class that no rule looks for restyles only its own element" {
  var page = fan_page(["body *: border=thin", ".banner em: color=red"])
  changes = page.retag(1, "body.home")
  expect changes.changed.is_empty() and changes.restyled == 1
}

test "a new class doesn't restyle the descendants of a step that fits anything" {
  var page = fan_page(["* > em: border=thin", "* p: border=thin"])
  expect page.retag(1, "body.home").restyled == 1
}

test "a new class doesn't restyle the descendants of a rule that still doesn't match them" {
  var page = fan_page([each("nav.open em", ".open > em", ".open p em") + ": color=red"])
  changes = page.retag(2, "div.banner.open")
  expect changes.changed.is_empty() and changes.restyled == 1
}

test "a move doesn't restyle descendants that it can't affect" {
  var page = fan_page(["body: color=pink", "nav em: color=red"])
  changes = page.move(2, 5)
  expect changes.changed.is_empty() and changes.restyled == 1
}

test "a move that keeps a descendant under the same rules doesn't restyle it" {
  var page = fan_page(["body em: color=red"])
  changes = page.move(3, each(2, 1, 5))  // 2 is the parent that it has already.
  expect changes.changed.is_empty() and changes.restyled == 1
}

test "a rule edit restyles only what the rule matches" {
  var page = fan_page(["*: color=red", "h1 > *: border=thin"])
  expect page.replace_rule(1, "body > p: border=thin").restyled == 2
  expect page.move_rule(1, 0).restyled == 1
  expect page.remove_rule(1).restyled == 1
}
