// Lets tests write tags and selectors as they look in CSS.

import ./selector { Name, Pattern, Selector, Step, Tag }

pub fn name(text: Str) -> Name { copy text.bytes }

pub fn text(bytes: [u8]) -> Text { bytes.utf8_lossy() }

// Reads `h1.title.big`.
pub fn tag(source: Str) -> Tag {
  names = source.split('.').map(part => name(part))
  Tag { kind: names[0], classes: names[1..] }
}

fn pattern(source: Str) -> Pattern {
  Tag { kind, classes } = tag(source.trim_prefix("*"))
  Pattern { kind, classes }
}

// Reads `nav > * a.big`. A `>` needs a space on each side.
pub fn selector(source: Str) -> Selector {
  words = source.words().list()
  var steps = List<Step>()
  for word in words[..words.size - 1] {
    if word == ">" {
      steps[steps.size - 1].relation = :parent
    } else {
      steps.push(Step { pattern: pattern(word), relation: :ancestor })
    }
  }

  Selector { steps, subject: pattern(words[words.size - 1]) }
}
