import ./css
import ./selector { Specificity }
import ./tests/pages { fan_page, header_page, ids, list_page, nested }

test "the more specific rule wins, and the later rule wins a tie" {
  var page = fan_page([".banner h1: color=red", "h1: color=purple"])
  expect page.shown(3) == "red"
  expect ids(page.write(2, "div > .title: color=purple").changed) == [3, 4]
  expect page.shown(3) == "purple"
}

test "an inherited value doesn't beat the weakest direct rule" {
  page = fan_page(["*: color=gray", "body div.banner: color=purple"])
  expect page.shown(2) == "purple" and page.shown(3) == "gray"
}

test "only inherited properties pass down" {
  page = fan_page(["body: color=pink border=thick"])
  expect page.shown(1, "border") == "thick"
  expect page.values(4) == css.rule("*: color=pink font=serif border=none").declarations
}

test "a new element is changed, even if no rule reaches it" {
  var page = fan_page([])
  expect ids(page.put(-7, 5, "a").changed) == [-7] and page.shown(-7) == "black"
}

test "a rule that loses, or gives the same value, changes nothing" {
  var page = fan_page([".title: color=red"])
  expect page.write(1, "h1: color=purple").changed.is_empty()
  expect page.write(2, "h1.title: color=red font=serif").changed.is_empty()
}

test "restyling stops where there's nothing new to inherit" {
  var page = fan_page([".banner: color=red"])
  expect page.write(1, "body: border=thick").restyled == 1
  changes = page.write(2, "body: color=pink")
  expect ids(changes.changed) == [1, 5] and changes.restyled == 3
}

test "a value needs an element and a property that the page has" {
  page = fan_page([])
  expect page.shown(9) fails :unknown_element
  expect page.values(9) fails :unknown_element
  expect page.shown(1, "colour") fails :unknown_property
}

test "a new class can change a distant descendant, and restyles nothing in between" {
  var page = fan_page([".dark em: color=white"])
  changes = page.retag(1, "body.dark")
  expect ids(changes.changed) == [4] and changes.restyled == 2
  expect ids(page.retag(1, "body").changed) == [4] and page.shown(4) == "black"
}

test "a class that no rule looks for restyles only its own element" {
  var page = fan_page(["body *: border=thin", ".banner em: color=red"])
  changes = page.retag(1, "body.home")
  expect changes.changed.is_empty() and changes.restyled == 1
}

test "a new class doesn't restyle the descendants of a step that fits anything" {
  var page = fan_page(["* > em: border=thin", "* p: border=thin"])
  expect page.retag(1, "body.home").restyled == 1
}

test "a descendant isn't changed if it loses a rule and inherits the same value" {
  var page = fan_page([".title em: color=red", "h2: color=red"])
  expect ids(page.retag(3, "h2").changed) == [3]
}

test "a moved element inherits from its new parent, and leaves its old ancestors' rules" {
  var page = fan_page(["p: font=mono", ".banner em: border=thin"])
  expect ids(page.move(3, 5).changed) == [3, 4]
  expect page.shown(4, "font") == "mono" and page.shown(4, "border") == "none"
}

test "a move can matter just for how deep it leaves a descendant" {
  var page = fan_page(["* > * > em: border=thin"])
  expect ids(page.move(3, none).changed) == [4]
}

test "a move doesn't restyle descendants that it can't affect" {
  var page = fan_page(["body: color=pink", "nav em: color=red"])
  changes = page.move(2, 5)
  expect changes.changed.is_empty() and changes.restyled == 1
}

test "a move that keeps a descendant under the same rules doesn't restyle it" {
  var page = fan_page(["body em: color=red"])
  changes = page.move(3, each(2, 1, 5))  // 2 is the parent that it has already.
  expect changes.changed.is_empty() and changes.restyled == 1
}

test "a new class doesn't restyle the descendants of a rule that still doesn't match them" {
  var page = fan_page([each("nav.open em", ".open > em", ".open p em") + ": color=red"])
  changes = page.retag(2, "div.banner.open")
  expect changes.changed.is_empty() and changes.restyled == 1
}

test "an element can't be moved into itself" {
  var page = fan_page([])
  expect page.move(2, each(2, 3, 4)) fails :inside_itself
  expect page.move(2, 9) fails :unknown_parent
  expect page.move(9, 2) fails :unknown_element
}

test "removing an element removes its descendants, and changes no other" {
  var page = fan_page(["em: color=red"])
  changes = page.remove(2)
  expect ids(changes.removed) == [2, 3, 4] and changes.changed.is_empty()
  expect page.shown(4) fails :unknown_element
  expect ids(page.put(4, 5, "b").changed) == [4] and page.shown(4) == "black"
}

test "a rule's place decides a tie, and editing it doesn't move it" {
  var page = fan_page(["h1: color=pink", "h1: color=red"])
  expect page.write(2, "h1: color=blue", before: 1).changed.is_empty()
  expect page.replace_rule(0, "h1: color=purple").changed.is_empty()
  expect ids(page.move_rule(0, none).changed) == [3, 4] and page.shown(3) == "purple"
  expect page.move_rule(0, 0).changed.is_empty()
  expect ids(page.remove_rule(0).changed) == [3, 4] and page.shown(3) == "red"
}

test "replacing a rule is one edit, so what ends up the same isn't changed" {
  var page = fan_page(["h1: color=red"])
  expect ids(page.replace_rule(0, "em: color=red").changed) == [3]
}

test "a rule edit restyles only what the rule matches" {
  var page = fan_page(["*: color=red", "h1 > *: border=thin"])
  expect page.replace_rule(1, "body > p: border=thin").restyled == 2
  expect page.move_rule(1, 0).restyled == 1
  expect page.remove_rule(1).restyled == 1
}

test "an edit of a rule that isn't there is refused for that" {
  var page = fan_page(["h1: color=red"])
  expect page.move_rule(9, each(none, 0, 9)) fails :unknown_rule
  expect page.replace_rule(9, "p: color=red") fails :unknown_rule
  expect page.remove_rule(9) fails :unknown_rule
}

test "a typo in a rule's new text leaves the old rule in force" {
  var page = fan_page(["h1: color=red"])
  expect page.replace_rule(0, "h1: colour=purple") fails :unknown_property
  expect page.move_rule(0, 9) fails :unknown_rule
  expect ids(page.put(6, 5, "h1").changed) == [6] and page.shown(6) == "red"
}

test "she can see why her heading refuses to turn purple" {
  page = fan_page([
    "div .title: color=purple",
    ".banner h1: color=purple color=red",
    "h1: color=purple",
    "body > div.banner: color=purple",
    "h1: font=mono",
    "p: color=purple",
  ])

  expect page.why(3)
    == "red from 1@3, 1@3 set_again, 0@3 earlier, 2@3 less_specific, 3@2 only_inherited"
}

test "an inherited value is traced to its ancestor, and to the contest there" {
  page = fan_page(["h1: color=pink", "h1: color=red", "body div.banner: color=purple"])
  expect page.why(4) == "red from 1@3, 0@3 earlier, 2@2 further_up"
}

test "a contender's distance counts the levels up to the element that it matches" {
  page = fan_page(["em: color=red", "h1: color=red", "div: color=red", "body: color=red"])
  explanation = page.explain(4)
  expect explanation.winner?.distance == 0
  expect explanation.losers.map(loser => loser.contender.distance) == [1, 2, 3]
}

test "a rule that matches at several levels is listed once" {
  expect fan_page(["*: color=red"]).why(4) == "red from 0@4"
  expect fan_page(["*: color=red", "em: color=red"]).why(4) == "red from 1@4, 0@4 less_specific"
}

test "an ancestor's rule doesn't contend for a property that isn't inherited" {
  page = fan_page(["body: border=thick"])
  expect page.why(5, "border") == "none"
  expect page.why(9) fails :unknown_element
  expect page.why(5, "colour") fails :unknown_property
}

// Says in English why purple lost to red, on the heading or on the <em> inside it.
fn why_not_purple(rules: [Str], id: Int = 3) -> Text {
  explanation = fan_page(rules).explain(id)
  expect css.text(explanation.value) == "red" and explanation.losers.size == 1
  explanation.losers[0].reason.message()
}

// The page's author reads these, and no proof can tell whether they're the right words.
test "each reason's message says what happened to the rule that lost" {
  expect why_not_purple([".title: color=red", "h1: color=purple"])
    == "the winning rule is more specific"
  expect why_not_purple(["h1: color=purple", "h1: color=red"])
    == "the winning rule is just as specific, and comes later"
  expect why_not_purple(["h1: color=purple color=red"])
    == "the same rule or inline style sets this property again further down"
  expect why_not_purple(["h1: color=red", ".banner: color=purple"])
    == "it's only inherited, and the winner applies directly to the element"
  expect why_not_purple(["h1: color=red", ".banner: color=purple"], id: 4)
    == "the winner is inherited from a nearer ancestor"
  expect why_not_purple(["h1: color=red!", ".title: color=purple"])
    == "the winner is marked !important, and this isn't"
  expect why_not_purple(["h1: color=red", "default .title: color=purple"])
    == "it's only a browser default, and the page's own styles come first"
  expect why_not_purple(["default h1: color=red!", ".title: color=purple!"])
    == "the winner is a browser default marked !important, which no page can override"
}

test "an HTML id beats any number of classes, for as long as an ancestor has it" {
  var page = header_page()
  expect ids(page.write(1, "#header h1: color=red").changed) == [3, 4]
  expect page.write(2, "body .banner h1.title: color=purple").changed.is_empty()
  expect page.why(3) == "red from 1@3, 2@3 less_specific"
  expect page.explain(3).winner?.rank.specificity
    == Specificity { html_ids: 1, classes: 0, kinds: 1 }

  expect ids(page.retag(2, "div.banner.header").changed) == [3, 4] and page.shown(4) == "purple"
  expect page.retag(1, "body#Header").changed.is_empty()
  expect ids(page.retag(1, "body#header").changed) == [3, 4] and page.shown(4) == "red"
}

test "importance belongs to one declaration, and isn't inherited" {
  var page = header_page()
  _ = page.write(1, "h1: color=red! color=green margin=1px")
  _ = page.write(2, "#header h1: color=purple margin=2px")
  expect page.why(3) == "red from 1@3, 2@3 not_important, 1@3 not_important"
  expect page.values(3) == css.declarations("color=red margin=2px")
  expect ids(page.write(3, "a: color=blue").changed) == [4]
}

test "a browser default loses to her weakest rule, until it's replaced by one of the page's" {
  var page = header_page()
  expect page.write(1, "*: margin=0").changed.is_empty()
  expect page.write(2, "default h1: margin=21px").changed.is_empty()
  expect page.why(3, "margin") == "0 from 1@3, 2@3 only_default"
  expect ids(page.replace_rule(2, "h1: margin=21px").changed) == [3]
  expect page.why(3, "margin") == "21px from 2@3, 1@3 less_specific"
}

test "an inline style beats a rule, and is replaced or refused whole" {
  var page = header_page()
  _ = page.write(1, "#header h1: color=red")
  expect ids(page.style(3, "color=green color=purple").changed) == [3, 4]
  expect page.why(3) == "purple from inline@3, inline@3 set_again, 1@3 not_inline"
  expect page.explain(3).losers[1].reason.message()
    == `the winner is in the element's own style="...", which beats a rule`

  expect page.style(3, "color=pink colour=pink") fails :unknown_property
  expect page.shown(3) == "purple" and page.shown(4) == "purple"
  expect ids(page.style(3, "color=red").changed) == [3, 4]
  expect page.style(3, "").changed.is_empty() and page.why(3) == "red from 1@3"
}

test "the reasons that an inline style can share with a rule don't call it a rule" {
  var page = header_page()
  _ = page.style(2, "color=pink")
  _ = page.style(3, "color=green color=purple")
  expect page.explain(3).losers.map(loser => loser.reason.message()) == [
    "the same rule or inline style sets this property again further down",
    "it's only inherited, and the winner applies directly to the element",
  ]
  expect page.explain(4).losers[1].reason.message()
    == "the winner is inherited from a nearer ancestor"
}

test "an important rule beats an inline style, unless that's important too" {
  var page = header_page()
  _ = page.style(3, "color=purple margin=1px")
  expect ids(page.write(1, "h1: color=red! color=green margin=2px").changed) == [3, 4]
  expect page.shown(4) == "red" and page.shown(3, "margin") == "1px"
  expect page.why(3) == "red from 1@3, inline@3 not_important, 1@3 not_important"

  expect ids(page.style(3, "color=purple!").changed) == [3, 4]
  expect page.shown(4) == "purple" and page.shown(3, "margin") == "2px"
  expect page.why(3) == "purple from inline@3, 1@3 not_inline, 1@3 not_important"
  expect page.losing_values(3) == ["red", "green"]
}

test "children inherit a value without its level" {
  var page = header_page()
  _ = page.write(1, "default a: color=blue")
  expect ids(page.style(1, "color=purple!").changed) == [1, 2, 3] and page.shown(4) == "blue"
  expect ids(page.style(2, "color=green").changed) == [2, 3] and page.shown(2) == "green"
  expect page.why(3) == "green from inline@2, inline@1 further_up"
  expect page.why(4) == "blue from 1@4, inline@2 only_inherited, inline@1 only_inherited"
}

test "only another important browser default can beat one" {
  var page = header_page()
  expect ids(page.write(1, "default *: margin=5px!").changed) == [1, 2, 3, 4]
  expect page.write(2, "#header: margin=6px!").changed.is_empty()
  expect page.style(2, "margin=7px! margin=8px").changed.is_empty()
  expect page.why(2, "margin")
    == "5px from 1@2, inline@2 locked_by_browser, 2@2 locked_by_browser, inline@2 not_important"
  expect page.losing_values(2, "margin") == ["7px", "6px", "8px"]

  expect ids(page.write(3, "default div: margin=9px!").changed) == [2]
  expect page.why(2, "margin").starts_with("9px from 3@2, 1@2 less_specific, ")
}

test "an inline style survives a retag and a move, and goes with its element" {
  var page = header_page()
  _ = page.style(3, "color=purple")
  expect page.retag(3, "h2").changed.is_empty() and page.move(3, 1).changed.is_empty()
  expect ids(page.remove(3).removed) == [3, 4]
  expect page.style(3, each("color=purple", "")) fails :unknown_element

  _ = page.put(3, 1, "h1#header")
  expect page.why(3) == "black"
  expect ids(page.write(1, "#header: margin=4px").changed) == [2, 3]
}

test "removing an element takes its descendants' inline styles, and no others" {
  var page = header_page()
  _ = page.style(1, "color=pink")
  _ = page.style(4, "color=purple")
  _ = page.remove(2)
  _ = page.put(4, 1, "a")
  expect page.why(4) == "pink from inline@1"
}

test "an inline edit restyles its element, and only descendants with something new to inherit" {
  var page = header_page()
  expect page.style(3, "color=red").restyled == 2
  expect page.style(1, "margin=1px").restyled == 1
  expect page.style(1, "color=pink").restyled == 3
  expect page.style(1, "color=pink!").restyled == 1
}

test "a rule for two HTML ids matches once both turn up, and until the last of one goes" {
  var page = header_page()
  expect page.write(1, "#home #logo a: margin=1px").restyled == 0
  expect page.retag(3, "h1#logo").changed.is_empty()
  expect ids(page.retag(1, "body#home").changed) == [4]
  expect page.retag(2, "div#home").changed.is_empty() and page.retag(1, "body").changed.is_empty()
  expect ids(page.retag(2, "div#logo").changed) == [4] and page.shown(4, "margin") == "0"
}

test "a declaration that says inherit wins or loses like any other" {
  var page = header_page()
  expect page.write(1, "a: color=inherit").changed.is_empty()
  expect ids(page.write(2, "h1 a: color=red").changed) == [4]
  expect page.why(4) == "red from 2@4, 1@4 less_specific" and page.losing_values(4) == ["inherit"]
  expect ids(page.replace_rule(1, "a: color=inherit!").changed) == [4]
  expect page.why(4) == "black from 1@4, 2@4 not_important"
}

test "inherit works for a property that isn't inherited, and follows a move" {
  var page = header_page()
  expect ids(page.write(1, "#header: margin=8px").changed) == [2]
  expect ids(page.write(2, "h1: margin=inherit").changed) == [3]
  expect page.shown(3, "margin") == "8px" and page.shown(4, "margin") == "0"
  expect page.why(3, "margin") == "8px from 2@3"
  expect ids(page.move(3, 1).changed) == [3] and page.shown(3, "margin") == "0"

  expect page.style(2, "margin=1px").restyled == 1
  expect ids(page.style(1, "margin=2px").changed) == [1, 3] and page.shown(3, "margin") == "2px"
}

test "at a root inherit gives the initial value, and any other spelling is text" {
  var page = header_page()
  _ = page.write(1, "body: color=red")
  expect ids(page.style(1, "color=inherit").changed) == [1, 2, 3, 4]
  expect [1, 2, 3, 4].all(id => page.shown(id) == "black")

  text = each("Inherit", "inherits", "inheri", "")
  expect ids(page.style(1, "color={text}").changed) == [1, 2, 3, 4]
  expect [1, 2, 3, 4].all(id => page.shown(id) == text)
}

test "an initial value of inherit is text" {
  margin = Property { name: css.name("margin"), is_inherited: false, initial: css.name("inherit") }
  var page = nested([margin], ["body", "p"])
  changes = page.style(1, "margin=8px")
  expect ids(changes.changed) == [1] and changes.restyled == 1
  expect page.why(2, "margin") == "inherit"
}

test "a box's margin doesn't restyle what's inside, unless a child's margin is its parent's" {
  var page = header_page()
  _ = page.write(
    1,
    each(
      "a: color=inherit",
      "h1: color=inherit",
      "a: margin=inherit",
      "h1: margin=inherit margin=0",
    ),
  )
  changes = page.style(2, "margin=3px")
  expect ids(changes.changed) == [2] and changes.restyled == 1
}

test "a margin passes down through each child that says inherit, until it stops saying so" {
  var page = header_page()
  _ = page.put(5, 2, "p")
  expect page.write(1, "h1: margin=inherit").changed.is_empty()
  expect page.style(4, "margin=inherit").changed.is_empty()
  changes = page.style(2, "margin=3px")
  expect ids(changes.changed) == [2, 3, 4] and changes.restyled == 3
  expect page.shown(4, "margin") == "3px"

  expect page.style(3, "margin=3px").changed.is_empty()
  expect page.style(2, "margin=4px").restyled == 1
}

test "an element that takes a removed heir's id isn't an heir" {
  var page = header_page()
  _ = page.style(4, "margin=inherit")
  _ = page.remove(3)
  expect page.real.styles.heirs == Heirs.new()
  _ = page.put(3, 2, "h1")
  _ = page.put(4, 3, "a")
  expect page.style(3, "margin=3px").restyled == 1
}

test "a link that says inherit takes her heading's color, and only beats the browser's" {
  var page = header_page()
  _ = page.write(1, "default a: color=blue")
  _ = page.write(2, "h1: color=purple")
  expect ids(page.write(3, "a: color=inherit").changed) == [4]
  expect page.why(4) == "purple from 3@4, 1@4 only_default"
  expect page.explain(4).winner?.value == css.name("inherit")

  expect ids(page.replace_rule(2, "h1: color=green").changed) == [3, 4]
  expect page.shown(3) == "green" and page.shown(4) == "green"
}

test "an explanation stops at an ancestor that says inherit, and its parent's has the rest" {
  var page = header_page()
  _ = page.write(1, "body: color=purple")
  _ = page.write(2, "h1: color=red")
  expect ids(page.style(3, "color=inherit").changed) == [3, 4] and page.shown(3) == "purple"
  expect page.why(4) == "purple from inline@3, 2@3 not_inline"
  expect page.why(2) == "purple from 1@1"
  expect [4, 2].all(id => page.explain(id).winner?.distance == 1)
}

test "a rule can lose to inherit, and still give the value by way of the parent" {
  page = fan_page(["*: color=red", "em: color=inherit"])
  expect page.why(4) == "red from 1@4, 0@4 less_specific" and page.why(3) == "red from 0@3"
}

test "a loser that says inherit leaves nothing out" {
  page = fan_page(["em: color=inherit color=red", "h1: color=inherit", "body: color=pink"])
  expect page.why(4) == "red from 0@4, 0@4 set_again, 1@3 only_inherited, 2@1 only_inherited"
}

test "a rule for an unused class applies from the very edit that makes it match" {
  var page = list_page()
  expect page.write(1, ".dark .new: color=white").changed.is_empty()
  expect page.write(2, ".side a: color=red").changed.is_empty()
  expect ids(page.retag(3, "li.new").changed) == [3, 4]
  expect page.shown(3) == "white" and page.shown(4) == "white"
  expect ids(page.retag(2, "ul.side").changed) == [4] and page.shown(4) == "red"
  expect ids(page.retag(3, "li").changed) == [3] and page.shown(3) == "black"
}

test "a rule for an unused class keeps its place in the order, and can be moved" {
  var page = list_page()
  _ = page.write(1, ".new a: color=red")
  _ = page.write(2, ".dark a: color=blue")
  expect page.retag(3, "li.new").changed.is_empty()
  expect page.why(4) == "blue from 2@4, 1@4 earlier"

  expect page.retag(3, "li").changed.is_empty()
  expect page.move_rule(1, none).changed.is_empty()
  expect ids(page.retag(3, "li.new").changed) == [4] and page.shown(4) == "red"
}

test "a rule for an unused kind applies for as long as any element is of that kind" {
  var page = list_page()
  _ = page.write(1, ".dark video: margin=2px")
  _ = page.put(5, 4, "video")
  _ = page.put(6, 1, "video")
  expect page.shown(5, "margin") == "2px" and page.shown(6, "margin") == "2px"

  changes = page.remove(2)
  expect ids(changes.removed) == [2, 3, 4, 5] and changes.changed.is_empty()
  expect page.shown(6, "margin") == "2px"
  expect ids(page.retag(1, "body").changed) == [6] and page.shown(6, "margin") == "0"
}

test "a class that's repeated counts twice" {
  var page = header_page()
  expect ids(page.write(1, ".title.title: color=red").changed) == [3, 4]
  expect page.write(2, "body div > h1.title: color=blue").changed.is_empty()
  expect page.why(3) == "red from 1@3, 2@3 less_specific"
  expect page.explain(3).winner?.rank.specificity
    == Specificity { html_ids: 0, classes: 2, kinds: 0 }
}

test "a rule that takes a removed rule's id doesn't take its place" {
  var page = header_page()
  _ = page.write(1, "h1: color=red")
  _ = page.write(2, "h1: color=blue")
  expect page.remove_rule(1).changed.is_empty()
  expect ids(page.write(1, "h1: color=red").changed) == [3, 4] and page.shown(4) == "red"
  expect page.why(3) == "red from 1@3, 2@3 earlier"
}

test "a rule keeps its place as a replacement brings it back or sets it aside" {
  var page = header_page()
  _ = page.write(1, "video: color=red")
  _ = page.write(2, "h1: color=blue")
  expect page.replace_rule(1, "h1: color=red").changed.is_empty()
  expect page.why(3) == "blue from 2@3, 1@3 earlier"
  expect ids(page.replace_rule(2, ".unused h1: color=blue").changed) == [3, 4]
  expect page.why(3) == "red from 1@3" and page.shown(4) == "red"
}

test "a rule for two classes only matches once both are there, and in its order" {
  var page = header_page()
  _ = page.write(1, ".day .night a: color=red")
  for (id, tag) in [(1, "body.day"), (1, "body.night"), (2, "div.day")] {
    changes = page.retag(id, tag)
    expect changes.changed.is_empty() and changes.restyled == 1
  }

  changes = page.retag(3, "h1.night")
  expect ids(changes.changed) == [4] and changes.restyled == 2 and page.shown(4) == "red"
}

test "a margin from a class passes down through inherit, until its rule is removed" {
  var page = header_page()
  for at, rule in [".wide: margin=9px", "h1: margin=inherit", "a: margin=inherit"] {
    expect page.write(at + 1, rule).changed.is_empty()
  }

  widened = page.retag(2, "div.wide")
  expect ids(widened.changed) == [2, 3, 4] and widened.restyled == 3
  expect [2, 3, 4].all(id => page.shown(id, "margin") == "9px")

  narrowed = page.remove_rule(1)
  expect ids(narrowed.changed) == [2, 3, 4] and narrowed.restyled == 3
  expect [2, 3, 4].all(id => page.shown(id, "margin") == "0")
}

test "a browser's important inherit beats her important inline style, even at a root" {
  var page = header_page()
  _ = page.write(1, "body: color=purple")
  _ = page.write(2, "default a: color=inherit!")
  expect page.style(4, "color=red!").changed.is_empty()
  expect page.why(4) == "purple from 2@4, inline@4 locked_by_browser"
  expect ids(page.move(4, none).changed) == [4]
  expect page.why(4) == "black from 2@4, inline@4 locked_by_browser"
}

test "both lists are in order of id, from the lowest there is to the highest" {
  var page = header_page()
  (lowest, highest) = (Int.min_value(), Int.max_value())
  for id in [highest, lowest, -1] { _ = page.put(id, 4, "b") }
  expect ids(page.style(4, "color=red").changed) == [lowest, -1, 4, highest]

  changes = page.remove(4)
  expect ids(changes.removed) == [lowest, -1, 4, highest] and changes.changed.is_empty()
}

test "a page with no properties takes elements and empty rules, and knows no color" {
  var page = nested([], [])
  expect ids(page.put(1, none, "body").changed) == [1] and page.values(1).is_empty()
  expect page.write(1, "body:").changed.is_empty()
  expect page.write(2, "body: color=red") fails :unknown_property
  expect page.why(1) fails :unknown_property
}
