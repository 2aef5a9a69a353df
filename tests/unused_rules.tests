// A rule that's set aside for an unused name still applies as soon as it matches.

import ./pages { header_page, ids, list_page }

test "a rule for an unused class applies from the very edit that makes it match" {
  var page = list_page()
  expect page.write(1, ".dark .new: color=white").changed.is_empty()
  expect page.write(2, ".side a: color=red").changed.is_empty()
  expect ids(page.retag(3, "li.new").changed) == [3, 4]
  expect page.shown(3) == "white" and page.shown(4) == "white"
  expect ids(page.retag(2, "ul.side").changed) == [4] and page.shown(4) == "red"
  expect ids(page.retag(3, "li").changed) == [3] and page.shown(3) == "black"
}

test "a rule for an unused kind applies for as long as any element is of that kind" {
  var page = list_page()
  _ = page.write(1, ".dark video: margin=2px")
  _ = page.put(5, 4, "video")
  _ = page.put(6, 1, "video")
  expect page.shown(5, "margin") == "2px" and page.shown(6, "margin") == "2px"

  changes = page.remove(2)
  expect ids(changes.removed) == [2, 3, 4, 5] and changes.changed.is_empty()
  expect page.shown(6, "margin") == "2px"
  expect ids(page.retag(1, "body").changed) == [6] and page.shown(6, "margin") == "0"
}

test "a rule for two HTML ids matches once both turn up, and until the last of one goes" {
  var page = header_page()
  expect page.write(1, "#home #logo a: margin=1px").restyled == 0
  expect page.retag(3, "h1#logo").changed.is_empty()
  expect ids(page.retag(1, "body#home").changed) == [4]
  expect page.retag(2, "div#home").changed.is_empty() and page.retag(1, "body").changed.is_empty()
  expect ids(page.retag(2, "div#logo").changed) == [4] and page.shown(4, "margin") == "0"
}

test "a rule for two classes only matches once both are there, and in its order" {
  var page = header_page()
  _ = page.write(1, ".day .night a: color=red")
  for (id, tag) in [(1, "body.day"), (1, "body.night"), (2, "div.day")] {
    changes = page.retag(id, tag)
    expect changes.changed.is_empty() and changes.restyled == 1
  }

  changes = page.retag(3, "h1.night")
  expect ids(changes.changed) == [4] and changes.restyled == 2 and page.shown(4) == "red"
}

test "a rule for an unused class keeps its place in the order, and can be moved" {
  var page = list_page()
  _ = page.write(1, ".new a: color=red")
  _ = page.write(2, ".dark a: color=blue")
  expect page.retag(3, "li.new").changed.is_empty()
  expect page.why(4) == "blue from 2@4, 1@4 earlier"

  expect page.retag(3, "li").changed.is_empty()
  expect page.move_rule(1, none).changed.is_empty()
  expect ids(page.retag(3, "li.new").changed) == [4] and page.shown(4) == "red"
}

test "a rule keeps its place as a replacement brings it back or sets it aside" {
  var page = header_page()
  _ = page.write(1, "video: color=red")
  _ = page.write(2, "h1: color=blue")
  expect page.replace_rule(1, "h1: color=red").changed.is_empty()
  expect page.why(3) == "blue from 2@3, 1@3 earlier"
  expect ids(page.replace_rule(2, ".unused h1: color=blue").changed) == [3, 4]
  expect page.why(3) == "red from 1@3" and page.shown(4) == "red"
}
