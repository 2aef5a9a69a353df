// What an element takes from its parent, by itself or by saying `inherit`.

import ../contest { Property }
import ../css
import ./pages { fan_page, header_page, ids, nested }

test "an inherited value doesn't beat the weakest direct rule" {
  page = fan_page(["*: color=gray", "body div.banner: color=purple"])
  expect page.shown(2) == "purple" and page.shown(3) == "gray"
}

test "only inherited properties pass down" {
  page = fan_page(["body: color=pink border=thick"])
  expect page.shown(1, "border") == "thick"
  expect page.values(4) == css.rule("*: color=pink font=serif border=none").declarations
}

test "children inherit a value without its level" {
  var page = header_page()
  _ = page.write(1, "default a: color=blue")
  expect ids(page.style(1, "color=purple!").changed) == [1, 2, 3] and page.shown(4) == "blue"
  expect ids(page.style(2, "color=green").changed) == [2, 3] and page.shown(2) == "green"
  expect page.why(3) == "green from inline@2, inline@1 further_up"
  expect page.why(4) == "blue from 1@4, inline@2 only_inherited, inline@1 only_inherited"
}

test "a declaration that says inherit wins or loses like any other" {
  var page = header_page()
  expect page.write(1, "a: color=inherit").changed.is_empty()
  expect ids(page.write(2, "h1 a: color=red").changed) == [4]
  expect page.why(4) == "red from 2@4, 1@4 less_specific" and page.losing_values(4) == ["inherit"]
  expect ids(page.replace_rule(1, "a: color=inherit!").changed) == [4]
  expect page.why(4) == "black from 1@4, 2@4 not_important"
}

test "a link that says inherit takes her heading's color, and only beats the browser's" {
  var page = header_page()
  _ = page.write(1, "default a: color=blue")
  _ = page.write(2, "h1: color=purple")
  expect ids(page.write(3, "a: color=inherit").changed) == [4]
  expect page.why(4) == "purple from 3@4, 1@4 only_default"
  expect page.explain(4).winner?.value == css.name("inherit")

  expect ids(page.replace_rule(2, "h1: color=green").changed) == [3, 4]
  expect page.shown(3) == "green" and page.shown(4) == "green"
}

test "a browser's important inherit beats her important inline style, even at a root" {
  var page = header_page()
  _ = page.write(1, "body: color=purple")
  _ = page.write(2, "default a: color=inherit!")
  expect page.style(4, "color=red!").changed.is_empty()
  expect page.why(4) == "purple from 2@4, inline@4 locked_by_browser"
  expect ids(page.move(4, none).changed) == [4]
  expect page.why(4) == "black from 2@4, inline@4 locked_by_browser"
}

test "inherit works for a property that isn't inherited, and follows a move" {
  var page = header_page()
  expect ids(page.write(1, "#header: margin=8px").changed) == [2]
  expect ids(page.write(2, "h1: margin=inherit").changed) == [3]
  expect page.shown(3, "margin") == "8px" and page.shown(4, "margin") == "0"
  expect page.why(3, "margin") == "8px from 2@3"
  expect ids(page.move(3, 1).changed) == [3] and page.shown(3, "margin") == "0"

  expect page.style(2, "margin=1px").restyled == 1
  expect ids(page.style(1, "margin=2px").changed) == [1, 3] and page.shown(3, "margin") == "2px"
}

test "a margin passes down through each child that says inherit, until it stops saying so" {
  var page = header_page()
  _ = page.put(5, 2, "p")
  expect page.write(1, "h1: margin=inherit").changed.is_empty()
  expect page.style(4, "margin=inherit").changed.is_empty()
  changes = page.style(2, "margin=3px")
  expect ids(changes.changed) == [2, 3, 4] and changes.restyled == 3
  expect page.shown(4, "margin") == "3px"

  expect page.style(3, "margin=3px").changed.is_empty()
  expect page.style(2, "margin=4px").restyled == 1
}

test "a margin from a class passes down through inherit, until its rule is removed" {
  var page = header_page()
  for at, rule in [".wide: margin=9px", "h1: margin=inherit", "a: margin=inherit"] {
    expect page.write(at + 1, rule).changed.is_empty()
  }

  widened = page.retag(2, "div.wide")
  expect ids(widened.changed) == [2, 3, 4] and widened.restyled == 3
  expect [2, 3, 4].all(id => page.shown(id, "margin") == "9px")

  narrowed = page.remove_rule(1)
  expect ids(narrowed.changed) == [2, 3, 4] and narrowed.restyled == 3
  expect [2, 3, 4].all(id => page.shown(id, "margin") == "0")
}

test "at a root inherit gives the initial value, and any other spelling is text" {
  var page = header_page()
  _ = page.write(1, "body: color=red")
  expect ids(page.style(1, "color=inherit").changed) == [1, 2, 3, 4]
  expect [1, 2, 3, 4].all(id => page.shown(id) == "black")

  text = each("Inherit", "inherits", "inheri", "")
  expect ids(page.style(1, "color={text}").changed) == [1, 2, 3, 4]
  expect [1, 2, 3, 4].all(id => page.shown(id) == text)
}

test "an initial value of inherit is text" {
  margin = Property { name: css.name("margin"), is_inherited: false, initial: css.name("inherit") }
  var page = nested([margin], ["body", "p"])
  changes = page.style(1, "margin=8px")
  expect ids(changes.changed) == [1] and changes.restyled == 1
  expect page.why(2, "margin") == "inherit"
}
