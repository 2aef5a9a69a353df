// Settles the declarations that compete for an element's properties.

import ./selector { Name, Specificity }

// The library compares values byte for byte. Only a declaration's `inherit` means anything to it.
pub type Value = List<u8>

pub fn says_inherit(declared: Value) -> Bool { declared == "inherit" }

// Something that rules and inline styles can set, such as `color`. If neither sets it on an
// element, an inherited property takes the parent's value. Any other, and any at a root, takes the
// initial one.
pub data Property { name: Name, is_inherited: Bool, initial: Value }

// An element's final value for each property, by the property's number. Elements share the values.
pub type Style = List<Frozen<Value>>

// Where a declaration is written.
pub type Origin = page_rule | browser_default | inline_style

// A later rule has a higher `position`, though positions have gaps and change as rules are edited.
// `line` is the declaration's index in its rule or inline style. An inline style has no selector
// and no place among the rules, so its specificity and position are 0.
pub data Rank {
  specificity: Specificity,
  position: Int,
  line: Int,
  is_important: Bool,
  origin: Origin,
}

// One declaration that applies directly to the element.
pub data Offer { property: Size, value: read Frozen<Value>, rank: Rank }

pub spec fn is_more_specific(a: Rank, b: Rank) -> Bool {
  (first, second) = (a.specificity, b.specificity)
  if first.html_ids != second.html_ids { return first.html_ids > second.html_ids }
  if first.classes != second.classes { return first.classes > second.classes }
  first.kinds > second.kinds
}

// Level 1 is the strongest.
table level(is_important: Bool, origin: Origin) -> Int {
  true  | :browser_default => 1
  true  | :inline_style    => 2
  true  | :page_rule       => 3
  false | :inline_style    => 4
  false | :page_rule       => 5
  false | :browser_default => 6
}

fn Rank.level(self) -> Int { level(@is_important, @origin) }

// The stronger level wins. Within a level the more specific does, and the later wins a tie.
pub spec fn beats(a: Rank, b: Rank) -> Bool {
  if a.level() != b.level() { return a.level() < b.level() }
  is_later = a.position > b.position or (a.position == b.position and a.line > b.line)
  is_more_specific(a, b) or (a.specificity == b.specificity and is_later)
}

pub fn Rank.outranks(self, other: Rank) -> Bool {
  claim result == beats(self, other)

  if @level() != other.level() { return @level() < other.level() }
  (ours, theirs) = (@specificity, other.specificity)
  (ours.html_ids, ours.classes, ours.kinds, @position, @line)
    > (theirs.html_ids, theirs.classes, theirs.kinds, other.position, other.line)
}

spec fn is_unbeaten(offer: Offer, offers: [Offer]) -> Bool {
  every other in offers {
    other.property != offer.property or not beats(other.rank, offer.rank)
  }
}

// `heir_to` has each property that isn't inherited, but whose winner says `inherit`.
pub data Outcome { style: Style, heir_to: List<Size> }

// Works out an element's style. For a root, `parent` is the initial style.
pub fn resolve(properties: [Property], initial: Style, parent: Style, offers: [Offer]) -> Outcome {
  require initial.size == properties.size, parent.size == properties.size
  proved require every offer in offers { offer.property < properties.size }
  claim result.style.size == properties.size

  // A property that's set directly has the value of an unbeaten offer, or the parent's if that says
  // `inherit`.
  claim every offer in offers {
    any winner in offers {
      winner.property == offer.property
        and is_unbeaten(winner, offers)
        and result.style[offer.property]
          == (if says_inherit(winner.value) { parent[offer.property] } else { winner.value })
        and result.heir_to.has(offer.property)
          == (says_inherit(winner.value) and not properties[offer.property].is_inherited)
    }
  }

  claim every number in result.heir_to { offers.any(offer => offer.property == number) }

  // Any other is inherited if it can be.
  claim every number, property in properties {
    offers.any(offer => offer.property == number)
      or result.style[number]
        == if property.is_inherited { parent[number] } else { initial[number] }
  }

  winners = find_winners(offers, properties.size)
  style: Style = List.filled_by(properties.size, number => {
    if winners[number] is some(at) {
      if says_inherit(offers[at].value) { parent[number] } else { offers[at].value }
    } else if properties[number].is_inherited {
      parent[number]
    } else {
      initial[number]
    }
  })

  var heir_to = List<Size>()
  for at, offer in offers {
    invariant every number: Size {
      heir_to.has(number)
        == (number < properties.size
          and not properties[number].is_inherited
          and winners[number] is some(best)
          and best < at
          and says_inherit(offers[best].value))
    }

    if winners[offer.property] != at or properties[offer.property].is_inherited { continue }
    if says_inherit(offer.value) { heir_to.push(offer.property) }
  }

  Outcome { style, heir_to }
}

// Returns the position of the best offer for each property that has one.
fn find_winners(offers: [Offer], property_count: Size) -> List<Size?> {
  proved require every offer in offers { offer.property < property_count }
  claim result.size == property_count
  claim every offer in offers { result[offer.property] is not none }
  claim every number, winner in result {
    if winner is some(at) {
      at < offers.size and offers[at].property == number and is_unbeaten(offers[at], offers)
    }
  }

  var winners = List<Size?>.filled(property_count, none)
  for at, offer in offers {
    // Each winner so far is an earlier offer for its own property.
    invariant every number, winner in winners {
      if winner is some(best) { best < at and offers[best].property == number }
    }

    invariant every seen in 0..at {
      winners[offers[seen].property] is some(best)
        and not beats(offers[seen].rank, offers[best].rank)
    }

    if winners[offer.property] is some(best) and not offer.rank.outranks(offers[best].rank) {
      continue
    }

    winners[offer.property] = at
  }

  winners
}
