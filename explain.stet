// Says which declaration gave an element a value, and why each of the others lost to it.

part proofs/explain

import ./contest { Property, Rank, Value, beats, is_more_specific, says_inherit }
import ./meaning { competes, final_value }
import ./roster { Roster }
import ./selector { Specificity, class_count, html_id_count, kind_count }
import ./sheet { Line, Sheet, Source }
import ./tree { ElementId, Tree, path_from }

// A declaration that could give an element its value. It applies directly to `element`. A
// `distance` of 0 means that's the element itself, 1 its parent, and so on. `value` is as it's
// written, so it may be `inherit`.
pub data Contender { source: Source, element: ElementId, distance: Size, rank: Rank, value: Value }

pub table Reason    | wording: Str {
  less_specific     | "the winning rule is more specific"
  earlier           | "the winning rule is just as specific, and comes later"
  set_again         | "the same rule or inline style sets this property again further down"
  only_inherited    | "it's only inherited, and the winner applies directly to the element"
  further_up        | "the winner is inherited from a nearer ancestor"
  not_important     | "the winner is marked !important, and this isn't"
  only_default      | "it's only a browser default, and the page's own styles come first"
  locked_by_browser | "the winner is a browser default marked !important, which no page can override"
  not_inline        | "the winner is in the element's own style=\"...\", which beats a rule"
}

// Returns in English why a declaration lost.
export fn Reason.message(self) -> Str {
  claim never panics

  @wording
}

pub data Loser { contender: Contender, reason: Reason }

// `value` is the element's final one, which with no winner is the property's initial one. The
// losers come nearest first, and strongest first among those of one element. If the winner says
// `inherit`, none is from further up than it, so ask about the parent of its element for those.
pub data Explanation { value: Value, winner: Contender?, losers: List<Loser> }

// What each reason tells the user.
spec fn is_true(reason: Reason, winner: Contender, loser: Contender) -> Bool {
  (won, lost) = (winner.rank, loser.rank)
  is_same_level = winner.distance == loser.distance
    and won.is_important == lost.is_important
    and won.origin == lost.origin
  is_tie = is_same_level and won.specificity == lost.specificity
  match reason {
    :only_inherited => winner.distance == 0 and loser.distance > 0
    :further_up => 0 < winner.distance < loser.distance
    :not_important => won.is_important and not lost.is_important
    :only_default => lost.origin is :browser_default and won.origin is not :browser_default
    :locked_by_browser =>
      won.is_important and won.origin is :browser_default and lost.origin is not :browser_default
    :not_inline => won.origin is :inline_style and lost.origin is not :inline_style
    :less_specific => is_same_level and is_more_specific(won, lost)
    :earlier => is_tie and lost.position < won.position
    :set_again => is_tie and lost.position == won.position and not beats(lost, won)
  }
}

// If several reasons are true, the user gets the one that's lowest here.
spec fn precedence(reason: Reason) -> Int {
  match reason {
    :only_inherited | :further_up => 0
    :not_important => 1
    :only_default => 2
    :locked_by_browser => 3
    :not_inline => 4
    :less_specific | :earlier | :set_again => 5
  }
}

spec fn has_first_true_reason(loser: Loser, winner: Contender) -> Bool {
  is_true(loser.reason, winner, loser.contender) and every other: Reason {
    if precedence(other) < precedence(loser.reason) { not is_true(other, winner, loser.contender) }
  }
}

spec fn Contender.line(self) -> Line { Line { source: @source, index: @rank.line } }

spec fn Explanation.contenders(self) -> [Contender] {
  losers = @losers.map(loser => loser.contender)
  if @winner is some(winner) { [winner] + losers } else { losers }
}

// The elements whose declarations can give this one its value, nearest first.
spec fn donors(tree: Tree, id: ElementId, property: Property) -> [ElementId] {
  if property.is_inherited { tree.lineage_of(id) } else { [id] }
}

// Declarations from further up than a winner that says `inherit` didn't lose to it.
spec fn contested(donors: [ElementId], winner: Contender?) -> [ElementId] {
  if winner is some(best) and best.value == "inherit" {
    donors.first_items(best.distance + 1)
  } else {
    donors
  }
}

// Whether the contender is a declaration of the property, with its real value and rank.
spec fn is_declared(contender: Contender, sheet: Sheet, property: Property) -> Bool {
  sheet.declaration_at(contender.line()) is some(declaration)
    and declaration.property == property.name
    and declaration.value == contender.value
    and sheet.rank_of(contender.line()) == contender.rank
}

// Whether the contender names the nearest of the donors that it applies to.
spec fn is_nearest(contender: Contender, tree: Tree, sheet: Sheet, donors: [ElementId]) -> Bool {
  donors.get(contender.distance) == contender.element
    and sheet.reaches(contender.source, contender.element, tree.path_of(contender.element))
    and every nearer in 0..contender.distance {
      not sheet.reaches(contender.source, donors[nearer], tree.path_of(donors[nearer]))
    }
}

spec fn lists(contenders: [Contender], line: Line) -> Bool {
  any contender in contenders { contender.line() == line }
}

// Whether these are just the declarations that compete at one of the donors, once each.
spec fn are_all_found(
  contenders: [Contender],
  tree: Tree,
  sheet: Sheet,
  donors: [ElementId],
  property: Property,
) -> Bool {
  contenders.all_distinct(contender => contender.line())
    and (every contender in contenders {
      is_declared(contender, sheet, property) and is_nearest(contender, tree, sheet, donors)
    })
    and every donor in donors {
      every line: Line {
        if competes(sheet, line, donor, tree.path_of(donor), property) { lists(contenders, line) }
      }
    }
}

// Whether each rank has its declaration's importance, origin and specificity, and the positions are
// in the rules' order.
spec fn have_true_ranks(contenders: [Contender], sheet: Sheet) -> Bool {
  every a in contenders {
    a.rank.is_important == sheet.is_important(a.line())
      and describes_source(a.rank, a.source, sheet)
      and every b in contenders {
        if a.source is :rule(first) and b.source is :rule(second) {
          (a.rank.position < b.rank.position) == sheet.is_before(first, second)
            and (a.rank.position == b.rank.position) == (first == second)
        }
      }
  }
}

spec fn describes_source(rank: Rank, source: Source, sheet: Sheet) -> Bool {
  Specificity { html_ids, classes, kinds } = rank.specificity
  match source {
    :rule(id) => sheet.selector_of(id) is some(selector)
      and rank.origin == (if sheet.is_default(id) { :browser_default } else { :page_rule })
      and html_ids == html_id_count(selector)
      and classes == class_count(selector)
      and kinds == kind_count(selector)
    :inline_style(_) =>
      rank.origin is :inline_style and (html_ids, classes, kinds, rank.position) == (0, 0, 0, 0)
  }
}

// Among those at the same distance, the strongest come first.
spec fn come_nearest_first(contenders: [Contender]) -> Bool {
  every at, later in contenders {
    every earlier in contenders[..at] {
      earlier.distance < later.distance
        or (earlier.distance == later.distance and not beats(later.rank, earlier.rank))
    }
  }
}

// The value as it's written, or for `inherit` that of the parent of the element that it applies to.
spec fn value_given_by(winner: Contender, tree: Tree, sheet: Sheet, property: Property) -> Value {
  if winner.value != "inherit" { return winner.value }
  parent = tree.parent_of(winner.element) else return property.initial
  final_value(tree, sheet, parent, property)
}

// Whether the explanation has the element's final value, the declaration that gave it, and each
// that lost, with the first reason that's true.
pub spec fn explains(
  explanation: Explanation,
  tree: Tree,
  sheet: Sheet,
  id: ElementId,
  property: Property,
) -> Bool {
  elements = contested(donors(tree, id, property), explanation.winner)
  explanation.value == final_value(tree, sheet, id, property)
    and are_all_found(explanation.contenders(), tree, sheet, elements, property)
    and have_true_ranks(explanation.contenders(), sheet)
    and come_nearest_first(explanation.contenders())
    and if explanation.winner is some(winner) {
      explanation.value == value_given_by(winner, tree, sheet, property)
        and meaning.winner(sheet, winner.element, tree.path_of(winner.element), property)
          == winner.line()
        and every loser in explanation.losers { has_first_true_reason(loser, winner) }
    } else {
      explanation.losers.is_empty()
    }
}

pub fn explain(
  tree: Tree,
  sheet: Sheet,
  roster: Roster,
  id: ElementId,
  property: Size,
  value: [u8],
) -> Explanation {
  proved require roster.is_for(tree, sheet) and tree.has(id) and property < sheet.properties.size
  proved require value == final_value(tree, sheet, id, sheet.properties[property])
  claim explains(result, tree, sheet, id, sheet.properties[property])

  contenders = find_contenders(tree, sheet, roster, id, property)
  var explanation = judge(contenders, value)
  proof found_in_any_order(
    contenders,
    explanation.contenders(),
    tree,
    sheet,
    donors(tree, id, sheet.properties[property]),
    sheet.properties[property],
  )
  proof the_first_shows(explanation.contenders(), tree, sheet, id, sheet.properties[property])
  if explanation.winner is some(winner) and says_inherit(winner.value) {
    spec ranked = explanation.contenders()
    further_up = explanation.losers.find_where(loser => loser.contender.distance > winner.distance)
    if further_up is some(first) { explanation.losers.truncate(first) }
    proof found_up_to_the_winner(
      ranked,
      explanation.contenders(),
      tree,
      sheet,
      donors(tree, id, sheet.properties[property]),
      sheet.properties[property],
    )
  }

  explanation
}

// Whether the contenders are each declaration of the property in these sources, once.
spec fn are_from(
  contenders: [Contender],
  sources: Set<Source>,
  sheet: Sheet,
  property: Property,
) -> Bool {
  contenders.all_distinct(contender => contender.line())
    and (every contender in contenders {
      sources.has(contender.source) and is_declared(contender, sheet, property)
    })
    and every line: Line {
      if sources.has(line.source) and sheet.declaration_at(line)?.property == property.name {
        lists(contenders, line)
      }
    }
}

// A rule that matches several donors only contends from the nearest. Otherwise a rule for `*`
// would be listed as losing to itself.
fn find_contenders(
  tree: Tree,
  sheet: Sheet,
  roster: Roster,
  id: ElementId,
  property: Size,
) -> List<Contender> {
  spec wanted = sheet.properties[property]
  proved require roster.is_for(tree, sheet) and tree.has(id) and property < sheet.properties.size
  claim are_all_found(result, tree, sheet, donors(tree, id, wanted), wanted)

  path = tree.path(id)
  elements = if sheet.properties[property].is_inherited { tree.lineage(id) } else { [id] }
  var contenders = List<Contender>(), seen = Set<Source>()
  for distance, element in elements {
    invariant are_from(contenders, seen, sheet, wanted)
    invariant every contender in contenders { is_nearest(contender, tree, sheet, elements) }
    invariant every source: Source {
      seen.has(source) == any nearer in 0..distance {
        sheet.reaches(source, elements[nearer], tree.path_of(elements[nearer]))
      }
    }

    proof path_from(tree, id, distance)
    prove path[distance..] == tree.path_of(element)
    sources = roster.sources(sheet, element, path[distance..], proof_only(tree))
    spec seen_nearer = seen
    for at, source in sources {
      invariant are_from(contenders, seen, sheet, wanted)
      invariant every contender in contenders { is_nearest(contender, tree, sheet, elements) }
      invariant every other: Source {
        seen.has(other) == (seen_nearer.has(other) or sources[..at].has(other))
      }

      if not seen.add(source) { continue }
      contenders.append(contenders_in(sheet, source, property, element, distance))
    }
  }

  contenders
}

// Returns the source's declarations of the property.
fn contenders_in(
  sheet: Sheet,
  source: Source,
  property: Size,
  element: ElementId,
  distance: Size,
) -> List<Contender> {
  spec wanted = sheet.properties[property]
  proved require sheet.has_source(source) and property < sheet.properties.size
  claim result.all_distinct(contender => contender.line())
  claim every contender in result {
    contender.source == source
      and contender.element == element
      and contender.distance == distance
      and is_declared(contender, sheet, wanted)
  }

  claim every line: Line {
    if line.source == source and sheet.declaration_at(line)?.property == wanted.name {
      lists(result, line)
    }
  }

  offers = sheet.offers([source])
  var contenders = List<Contender>()
  for at, offer in offers {
    invariant every contender in contenders {
      contender.rank.line < at
        and contender.source == source
        and contender.element == element
        and contender.distance == distance
        and is_declared(contender, sheet, wanted)
    }

    invariant every seen in 0..at {
      offers[seen].property != property or lists(contenders, Line { source, index: seen })
    }

    if offer.property != property { continue }
    contenders.push(Contender {
      source,
      element,
      distance,
      rank: offer.rank,
      value: offer.value.value,
    })
  }

  contenders
}

fn judge(contenders: [Contender], value: [u8]) -> Explanation {
  claim result.value == value
  claim if result.winner is some(winner) {
    is_permutation([winner] + result.losers.map(loser => loser.contender), contenders)
  } else {
    contenders.is_empty() and result.losers.is_empty()
  }

  claim if result.winner is some(winner) {
    every loser in result.losers { has_first_true_reason(loser, winner) }
  }

  claim come_nearest_first(result.contenders())

  var ranked = copy contenders
  ranked.sort_with(comes_before)
  winner = ranked.first() else return Explanation { value, winner: none, losers: [] }
  losers = ranked[1..].map(contender => Loser { contender, reason: reason_for(winner, contender) })
  Explanation { value, winner, losers }
}

fn comes_before(a: Contender, b: Contender) -> Bool {
  if a.distance != b.distance { a.distance < b.distance } else { a.rank.outranks(b.rank) }
}

fn reason_for(winner: Contender, loser: Contender) -> Reason {
  if loser.distance != winner.distance {
    if winner.distance == 0 { :only_inherited } else { :further_up }
  } else if winner.rank.is_important and not loser.rank.is_important {
    :not_important
  } else if loser.rank.origin is :browser_default and winner.rank.origin is not :browser_default {
    :only_default
  } else if winner.rank.origin is :browser_default and loser.rank.origin is not :browser_default {
    :locked_by_browser  // A default can only have won by being important.
  } else if winner.rank.origin is :inline_style and loser.rank.origin is not :inline_style {
    :not_inline
  } else if loser.rank.specificity != winner.rank.specificity {
    :less_specific
  } else if loser.rank.position != winner.rank.position {
    :earlier
  } else {
    :set_again
  }
}
