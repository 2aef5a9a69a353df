// Lets tests write tags, selectors and rules as they look in CSS.

import ./contest { Property, Style }
import ./selector { Name, Pattern, Selector, Step, Tag }
import ./sheet { Declaration, Rule }

pub fn name(text: Str) -> Name { copy text.bytes }

pub fn text(bytes: [u8]) -> Text { bytes.utf8_lossy() }

// Reads `h1#top.title.big`. An HTML id has to come before the classes.
pub fn tag(source: Str) -> Tag {
  parts = source.split('.').list()
  (kind, html_id) = parts[0].cut('#')
  Tag {
    kind: name(kind),
    classes: parts[1..].map(part => name(part)),
    html_id: name(html_id else ""),
  }
}

fn pattern(source: Str) -> Pattern {
  Tag { kind, classes, html_id } = tag(source.trim_prefix("*"))
  Pattern { kind, classes, html_id }
}

// Reads `nav > * a.big`. A `>` needs a space on each side.
pub fn selector(source: Str) -> Selector {
  words = source.words().list()
  var steps = List<Step>()
  for word in words[..words.size - 1] {
    if word == ">" {
      steps[steps.size - 1].relation = :parent
    } else {
      steps.push(Step { pattern: pattern(word), relation: :ancestor })
    }
  }

  Selector { steps, subject: pattern(words[words.size - 1]) }
}

// Reads `color=red! border=thin`, where `!` means important.
pub fn declarations(source: Str) -> List<Declaration> {
  source.words().map(word => {
    (property, value) = word.trim_suffix("!").cut('=')
    Declaration {
      property: name(property),
      value: name(value else ""),
      is_important: word.ends_with("!"),
    }
  })
}

// Reads `nav a: color=red border=thin`. With `default` before it, it's a browser default.
pub fn rule(source: Str) -> Rule {
  (before, after) = source.trim_prefix("default ").cut(':')
  Rule {
    selector: selector(before),
    declarations: declarations(after else ""),
    is_default: source.starts_with("default "),
  }
}

// Reads `red thin`, with one value for each property.
pub fn style(values: Str) -> Style { values.words().map(word => Frozen.of(name(word))) }

pub fn properties() -> List<Property> {
  [
    Property { name: name("color"), is_inherited: true, initial: name("black") },
    Property { name: name("font"), is_inherited: true, initial: name("serif") },
    Property { name: name("border"), is_inherited: false, initial: name("none") },
  ]
}
