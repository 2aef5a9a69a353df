// Which calls are refused, and that a refused one changes nothing.

import ./pages { fan_page, ids, nested }

test "a value needs an element and a property that the page has" {
  page = fan_page([])
  expect page.shown(9) fails :unknown_element
  expect page.values(9) fails :unknown_element
  expect page.shown(1, "colour") fails :unknown_property
}

test "a page with no properties takes elements and empty rules, and knows no color" {
  var page = nested([], [])
  expect ids(page.put(1, none, "body").changed) == [1] and page.values(1).is_empty()
  expect page.write(1, "body:").changed.is_empty()
  expect page.write(2, "body: color=red") fails :unknown_property
  expect page.why(1) fails :unknown_property
}

test "an element can't be moved into itself" {
  var page = fan_page([])
  expect page.move(2, each(2, 3, 4)) fails :inside_itself
  expect page.move(2, 9) fails :unknown_parent
  expect page.move(9, 2) fails :unknown_element
}

test "an edit of a rule that isn't there is refused for that" {
  var page = fan_page(["h1: color=red"])
  expect page.move_rule(9, each(none, 0, 9)) fails :unknown_rule
  expect page.replace_rule(9, "p: color=red") fails :unknown_rule
  expect page.remove_rule(9) fails :unknown_rule
}

test "a typo in a rule's new text leaves the old rule in force" {
  var page = fan_page(["h1: color=red"])
  expect page.replace_rule(0, "h1: colour=purple") fails :unknown_property
  expect page.move_rule(0, 9) fails :unknown_rule
  expect ids(page.put(6, 5, "h1").changed) == [6] and page.shown(6) == "red"
}
