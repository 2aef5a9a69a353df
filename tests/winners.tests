// Which of the declarations that apply directly to an element wins.

import ../css
import ../selector { Specificity }
import ./pages { fan_page, header_page, ids }

test "the more specific rule wins, and the later rule wins a tie" {
  var page = fan_page([".banner h1: color=red", "h1: color=purple"])
  expect page.shown(3) == "red"
  expect ids(page.write(2, "div > .title: color=purple").changed) == [3, 4]
  expect page.shown(3) == "purple"
}

test "a class that's repeated counts twice" {
  var page = header_page()
  expect ids(page.write(1, ".title.title: color=red").changed) == [3, 4]
  expect page.write(2, "body div > h1.title: color=blue").changed.is_empty()
  expect page.why(3) == "red from 1@3, 2@3 less_specific"
  expect page.explain(3).winner?.rank.specificity
    == Specificity { html_ids: 0, classes: 2, kinds: 0 }
}

test "an HTML id beats any number of classes, for as long as an ancestor has it" {
  var page = header_page()
  expect ids(page.write(1, "#header h1: color=red").changed) == [3, 4]
  expect page.write(2, "body .banner h1.title: color=purple").changed.is_empty()
  expect page.why(3) == "red from 1@3, 2@3 less_specific"
  expect page.explain(3).winner?.rank.specificity
    == Specificity { html_ids: 1, classes: 0, kinds: 1 }

  expect ids(page.retag(2, "div.banner.header").changed) == [3, 4] and page.shown(4) == "purple"
  expect page.retag(1, "body#Header").changed.is_empty()
  expect ids(page.retag(1, "body#header").changed) == [3, 4] and page.shown(4) == "red"
}

test "a browser default loses to her weakest rule, until it's replaced by one of the page's" {
  var page = header_page()
  expect page.write(1, "*: margin=0").changed.is_empty()
  expect page.write(2, "default h1: margin=21px").changed.is_empty()
  expect page.why(3, "margin") == "0 from 1@3, 2@3 only_default"
  expect ids(page.replace_rule(2, "h1: margin=21px").changed) == [3]
  expect page.why(3, "margin") == "21px from 2@3, 1@3 less_specific"
}

test "an inline style beats a rule, and is replaced or refused whole" {
  var page = header_page()
  _ = page.write(1, "#header h1: color=red")
  expect ids(page.style(3, "color=green color=purple").changed) == [3, 4]
  expect page.why(3) == "purple from inline@3, inline@3 set_again, 1@3 not_inline"

  expect page.style(3, "color=pink colour=pink") fails :unknown_property
  expect page.shown(3) == "purple" and page.shown(4) == "purple"
  expect ids(page.style(3, "color=red").changed) == [3, 4]
  expect page.style(3, "").changed.is_empty() and page.why(3) == "red from 1@3"
}

test "importance belongs to one declaration, and isn't inherited" {
  var page = header_page()
  _ = page.write(1, "h1: color=red! color=green margin=1px")
  _ = page.write(2, "#header h1: color=purple margin=2px")
  expect page.why(3) == "red from 1@3, 2@3 not_important, 1@3 not_important"
  expect page.values(3) == css.declarations("color=red margin=2px")
  expect ids(page.write(3, "a: color=blue").changed) == [4]
}

test "an important rule beats an inline style, unless that's important too" {
  var page = header_page()
  _ = page.style(3, "color=purple margin=1px")
  expect ids(page.write(1, "h1: color=red! color=green margin=2px").changed) == [3, 4]
  expect page.shown(4) == "red" and page.shown(3, "margin") == "1px"
  expect page.why(3) == "red from 1@3, inline@3 not_important, 1@3 not_important"

  expect ids(page.style(3, "color=purple!").changed) == [3, 4]
  expect page.shown(4) == "purple" and page.shown(3, "margin") == "2px"
  expect page.why(3) == "purple from inline@3, 1@3 not_inline, 1@3 not_important"
  expect page.losing_values(3) == ["red", "green"]
}

test "only another important browser default can beat one" {
  var page = header_page()
  expect ids(page.write(1, "default *: margin=5px!").changed) == [1, 2, 3, 4]
  expect page.write(2, "#header: margin=6px!").changed.is_empty()
  expect page.style(2, "margin=7px! margin=8px").changed.is_empty()
  expect page.why(2, "margin")
    == "5px from 1@2, inline@2 locked_by_browser, 2@2 locked_by_browser, inline@2 not_important"
  expect page.losing_values(2, "margin") == ["7px", "6px", "8px"]

  expect ids(page.write(3, "default div: margin=9px!").changed) == [2]
  expect page.why(2, "margin").starts_with("9px from 3@2, 1@2 less_specific, ")
}
