// Which elements an edit reports as changed or removed.

import ./pages { fan_page, header_page, ids }

test "a new element is changed, even if no rule reaches it" {
  var page = fan_page([])
  expect ids(page.put(-7, 5, "a").changed) == [-7] and page.shown(-7) == "black"
}

test "a rule that loses, or gives the same value, changes nothing" {
  var page = fan_page([".title: color=red"])
  expect page.write(1, "h1: color=purple").changed.is_empty()
  expect page.write(2, "h1.title: color=red font=serif").changed.is_empty()
}

test "a descendant isn't changed if it loses a rule and inherits the same value" {
  var page = fan_page([".title em: color=red", "h2: color=red"])
  expect ids(page.retag(3, "h2").changed) == [3]
}

test "replacing a rule is one edit, so what ends up the same isn't changed" {
  var page = fan_page(["h1: color=red"])
  expect ids(page.replace_rule(0, "em: color=red").changed) == [3]
}

test "both lists are in order of id, from the lowest there is to the highest" {
  var page = header_page()
  (lowest, highest) = (Int.min_value(), Int.max_value())
  for id in [highest, lowest, -1] { _ = page.put(id, 4, "b") }
  expect ids(page.style(4, "color=red").changed) == [lowest, -1, 4, highest]

  changes = page.remove(4)
  expect ids(changes.removed) == [lowest, -1, 4, highest] and changes.changed.is_empty()
}
