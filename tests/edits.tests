// What moving, retagging and removing elements does, and where an edited rule ends up.

import ./pages { fan_page, header_page, ids }

test "a moved element inherits from its new parent, and leaves its old ancestors' rules" {
  var page = fan_page(["p: font=mono", ".banner em: border=thin"])
  expect ids(page.move(3, 5).changed) == [3, 4]
  expect page.shown(4, "font") == "mono" and page.shown(4, "border") == "none"
}

test "a move can matter just for how deep it leaves a descendant" {
  var page = fan_page(["* > * > em: border=thin"])
  expect ids(page.move(3, none).changed) == [4]
}

test "removing an element removes its descendants, and changes no other" {
  var page = fan_page(["em: color=red"])
  changes = page.remove(2)
  expect ids(changes.removed) == [2, 3, 4] and changes.changed.is_empty()
  expect page.shown(4) fails :unknown_element
  expect ids(page.put(4, 5, "b").changed) == [4] and page.shown(4) == "black"
}

test "an inline style survives a retag and a move, and goes with its element" {
  var page = header_page()
  _ = page.style(3, "color=purple")
  expect page.retag(3, "h2").changed.is_empty() and page.move(3, 1).changed.is_empty()
  expect ids(page.remove(3).removed) == [3, 4]
  expect page.style(3, each("color=purple", "")) fails :unknown_element

  _ = page.put(3, 1, "h1#header")
  expect page.why(3) == "black"
  expect ids(page.write(1, "#header: margin=4px").changed) == [2, 3]
}

test "removing an element takes its descendants' inline styles, and no others" {
  var page = header_page()
  _ = page.style(1, "color=pink")
  _ = page.style(4, "color=purple")
  _ = page.remove(2)
  _ = page.put(4, 1, "a")
  expect page.why(4) == "pink from inline@1"
}

test "a rule's place decides a tie, and editing it doesn't move it" {
  var page = fan_page(["h1: color=pink", "h1: color=red"])
  expect page.write(2, "h1: color=blue", before: 1).changed.is_empty()
  expect page.replace_rule(0, "h1: color=purple").changed.is_empty()
  expect ids(page.move_rule(0, none).changed) == [3, 4] and page.shown(3) == "purple"
  expect page.move_rule(0, 0).changed.is_empty()
  expect ids(page.remove_rule(0).changed) == [3, 4] and page.shown(3) == "red"
}

test "a rule that takes a removed rule's id doesn't take its place" {
  var page = header_page()
  _ = page.write(1, "h1: color=red")
  _ = page.write(2, "h1: color=blue")
  expect page.remove_rule(1).changed.is_empty()
  expect ids(page.write(1, "h1: color=red").changed) == [3, 4] and page.shown(4) == "red"
  expect page.why(3) == "red from 1@3, 2@3 earlier"
}
