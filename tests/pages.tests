// The sample pages that the examples start from, and short ways to edit and read them.

import ../cascade { Page }
import ../contest { Property }
import ../css
import ../explain { Contender, Explanation }
import ../restyle { Changes }
import ../sheet { Declaration, RuleId }
import ../tree { ElementId }

// 1 body
//   2 div.banner
//     3 h1.title
//       4 em
//   5 p
// It has `color`, `font` and `border`. The rules' ids count up from 0.
pub fn fan_page(rules: [Str]) -> TestPage {
  var page = nested(css.properties(), ["body", "div.banner", "h1.title", "em"])
  _ = page.put(5, 1, "p")
  for id, rule in rules { _ = page.write(id, rule) }
  page
}

// 1 body
//   2 div#header.banner
//     3 h1.title
//       4 a
pub fn header_page() -> TestPage {
  nested(color_and_margin(), ["body", "div#header.banner", "h1.title", "a"])
}

// 1 body.dark
//   2 ul
//     3 li
//       4 a
pub fn list_page() -> TestPage { nested(color_and_margin(), ["body.dark", "ul", "li", "a"]) }

fn color_and_margin() -> List<Property> {
  [
    Property { name: css.name("color"), is_inherited: true, initial: css.name("black") },
    Property { name: css.name("margin"), is_inherited: false, initial: css.name("0") },
  ]
}

// Makes a page in which each element is inside the one before. Their ids count up from 1.
pub fn nested(properties: [Property], tags: [Str]) -> TestPage {
  var page = TestPage { real: Page.new(properties) }
  for at, tag in tags {
    _ = page.put(at + 1, if at == 0 { none } else { at }, tag)
  }

  page
}

// A page that takes plain numbers for ids, and tags and rules as css.tests reads them.
pub data TestPage { real: Page }

pub fn TestPage.put(edit self, id: Int, parent: Int?, tag: Str) -> Changes {
  @real.add_element(ElementId(id), parent.map(number => ElementId(number)), css.tag(tag))
}

pub fn TestPage.retag(edit self, id: Int, tag: Str) -> Changes {
  @real.set_tag(ElementId(id), css.tag(tag))
}

pub fn TestPage.style(edit self, id: Int, style: Str) -> Changes {
  @real.set_inline_style(ElementId(id), css.declarations(style))
}

pub fn TestPage.move(edit self, id: Int, parent: Int?) -> Changes {
  @real.move_element(ElementId(id), parent.map(number => ElementId(number)))
}

pub fn TestPage.remove(edit self, id: Int) -> Changes { @real.remove_element(ElementId(id)) }

pub fn TestPage.write(edit self, id: Int, rule: Str, before: Int? = none) -> Changes {
  @real.add_rule(RuleId(id), css.rule(rule), before.map(number => RuleId(number)))
}

pub fn TestPage.replace_rule(edit self, id: Int, rule: Str) -> Changes {
  @real.replace_rule(RuleId(id), css.rule(rule))
}

pub fn TestPage.move_rule(edit self, id: Int, before: Int?) -> Changes {
  @real.move_rule(RuleId(id), before.map(number => RuleId(number)))
}

pub fn TestPage.remove_rule(edit self, id: Int) -> Changes { @real.remove_rule(RuleId(id)) }

pub fn TestPage.shown(self, id: Int, property: Str = "color") -> Text {
  css.text(@real.value(ElementId(id), property))
}

pub fn TestPage.values(self, id: Int) -> List<Declaration> { @real.values(ElementId(id)) }

pub fn TestPage.explain(self, id: Int, property: Str = "color") -> Explanation {
  @real.explain(ElementId(id), property)
}

// Lists the winner and then the losers, each as RULE@ELEMENT or inline@ELEMENT.
pub fn TestPage.why(self, id: Int, property: Str = "color") -> Text {
  explanation = @explain(id, property)
  var text = css.text(explanation.value)
  if explanation.winner is some(winner) { text += " from {place(winner)}" }
  for loser in explanation.losers { text += ", {place(loser.contender)} {loser.reason.name}" }

  text
}

fn place(contender: Contender) -> Text {
  match contender.source {
    :rule(id) => "{Int(id)}@{Int(contender.element)}"
    :inline_style(id) => "inline@{Int(id)}"
  }
}

pub fn TestPage.losing_values(self, id: Int, property: Str = "color") -> List<Text> {
  @explain(id, property).losers.map(loser => css.text(loser.contender.value))
}

pub fn ids(elements: [ElementId]) -> List<Int> { elements.map(id => Int(id)) }
