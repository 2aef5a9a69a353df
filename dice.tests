// Draws the random editing sessions that sessions.tests runs.

import random { Rng }
import ./contest { Property }
import ./css
import ./model { Edit }
import ./selector { Tag }
import ./sheet { Rule }

pub data Session { properties: List<Property>, edits: List<Edit>, has_rare_names: Bool }

pub fn draw_session(seed: u64) -> Session {
  var rng = random.new(seed)
  var dice = Dice {
    rule_ids: 1 + rng.below(3) * rng.below(5),
    inherits: rng.below(4),
    has_rare_names: rng.below(2) == 0,
    rng,
  }

  var edits = dice.opening()
  for _ in 0..47 { edits.push(dice.next_edit()) }

  // An initial value of `inherit` is ordinary text.
  var properties = css.properties()
  properties.push(Property {
    name: css.name("margin"),
    is_inherited: false,
    initial: css.name(dice.pick("0 inherit")),
  })

  Session { properties, edits, has_rare_names: dice.has_rare_names }
}

// There are few names, values and ids, so that rules often match and tie. `a` is a kind, a class
// and an HTML id, and some values are the initial ones.
const element_ids = 10

// Sessions differ in how many rules they have. With many there are contests, but with few, one
// rule's restyling can't hide that another's was missed. They also differ in how many declarations
// out of six say `inherit`, and in whether they have rare kinds and classes, which come and go.
type Dice { rng: Rng, rule_ids: Int, inherits: Int, has_rare_names: Bool }

fn Dice.below(edit self, limit: Int) -> Int { @rng.below(limit) }

fn Dice.pick(edit self, choices: Str) -> Text {
  words = choices.words().list()
  words[@below(words.size)]
}

// HTML ids are rare enough that a page often gains its first of one, or loses its last.
fn Dice.tag(edit self) -> Tag {
  var tag = css.tag(@pick("a p a.a p.a p.b a.a.b p.b.a a.b.b"))
  if @has_rare_names and @below(4) == 0 { tag = css.tag(@pick("b b.a p.c a.a.c b.c.c p.c.d a.d")) }
  if @below(3) == 0 { tag.html_id = css.name(@pick("a a b")) }
  tag
}

fn Dice.rule(edit self) -> Rule {
  var patterns = "* * a p .a .b p.a .b.a"
  if @below(2) == 0 { patterns += " #a #a #b #b p#a #a.b" }
  if @has_rare_names { patterns += " b b.a .c .d .a.c p.c" }
  var source = ""
  if @below(4) == 0 { source += "default " }
  for _ in 0..@below(3) + @below(2) {
    source += @pick(patterns) + if @below(2) == 0 { " > " } else { " " }
  }

  css.rule(source + @pick(patterns) + ":" + @declarations(1 + @below(3)))
}

fn Dice.declarations(edit self, count: Int) -> Text {
  var source = ""
  for _ in 0..count {
    source += " "
      + if @below(6) < @inherits {
        @pick("color=inherit border=inherit border=inherit margin=inherit margin=Inherit")
      } else {
        @pick("color=red color=blue color=black font=mono border=red border=thin margin=0")
      }

    if @below(4) == 0 { source += "!" }
  }

  if @below(20) == 0 { source += " colour=red" }
  source
}

fn Dice.parent(edit self) -> Int? {
  if @below(5) == 0 { none } else { @below(element_ids) }
}

fn Dice.next_rule(edit self) -> Int? {
  if @below(2) == 0 { none } else { @below(@rule_ids) }
}

// These edits fill an empty page, with each element at most two ids after its parent.
fn Dice.opening(edit self) -> List<Edit> {
  var edits: List<Edit> = [:add_element(0, none, @tag())]
  for id in 1..element_ids {
    edits.push(:add_element(id, id - 1 - @below(min(id, 2)), @tag()))
  }

  for id in 0..@rule_ids {
    edits.insert(@below(edits.size), :add_rule(id, @rule(), none))
  }

  edits
}

fn Dice.next_edit(edit self) -> Edit {
  element = @below(element_ids)
  rule = @below(@rule_ids)
  match @below(35) {
    0..=5 => :add_element(element, @parent(), @tag())
    6..=12 => :set_tag(element, @tag())
    13..=20 => :move_element(element, @parent())
    21 => :remove_element(element)
    22..=24 => :add_rule(rule, @rule(), @next_rule())
    25 | 26 => :replace_rule(rule, @rule())
    27 | 28 => :move_rule(rule, @next_rule())
    29 => :remove_rule(rule)
    else => :set_inline_style(element, css.declarations(@declarations(@below(4))))
  }
}
