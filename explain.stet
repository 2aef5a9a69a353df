// Says which declaration gave an element a value, and why each of the others lost to it.

import ./contest { Rank, Value, beats, is_more_specific }
import ./sheet { RuleId, Sheet }
import ./tree { ElementId, Tree }

// A declaration that could give an element its value. Its rule matches `element`, which is
// `distance` levels further up, so 0 means a direct match and more means inheritance.
pub data Contender { rule: RuleId, element: ElementId, distance: Size, rank: Rank, value: Value }

pub table Reason | wording: Str {
  less_specific  | "the winning rule is more specific"
  earlier        | "the winning rule is just as specific, and comes later"
  set_again      | "the same rule sets this property again further down"
  only_inherited | "it's only inherited, and the winning rule matches the element directly"
  further_up     | "the winning rule is inherited from a nearer ancestor"
}

// Returns in English why a declaration lost.
export fn Reason.message(self) -> Str { @wording }

pub data Loser { contender: Contender, reason: Reason }

// With no winner, `value` is the property's initial one. The losers come strongest first.
pub data Explanation { value: Value, winner: Contender?, losers: List<Loser> }

// What each reason tells the user.
spec fn is_true(reason: Reason, winner: Contender, loser: Contender) -> Bool {
  is_level = winner.distance == loser.distance
  is_tie = is_level and winner.rank.specificity == loser.rank.specificity
  match reason {
    :less_specific => is_level and is_more_specific(winner.rank, loser.rank)
    :earlier => is_tie and loser.rank.position < winner.rank.position
    :set_again =>
      is_tie and loser.rank.position == winner.rank.position and not beats(loser.rank, winner.rank)
    :only_inherited => winner.distance == 0 and loser.distance > 0
    :further_up => 0 < winner.distance < loser.distance
  }
}

pub fn explain(tree: Tree, sheet: Sheet, id: ElementId, property: Size) -> Explanation {
  proved require tree.has(id)

  judge(find_contenders(tree, sheet, id, property), sheet.properties[property].initial)
}

// A rule that matches at several levels only contends from the nearest. Otherwise a rule for `*`
// would be listed as losing to itself.
fn find_contenders(tree: Tree, sheet: Sheet, id: ElementId, property: Size) -> List<Contender> {
  proved require tree.has(id)

  path = tree.path(id)
  var contenders = List<Contender>(), seen = Set<RuleId>()
  for distance, element in tree.lineage(id) {
    for rule in sheet.matching(path[distance..]) {
      if not seen.add(rule) { continue }
      for offer in sheet.offers([rule]) {
        if offer.property != property { continue }
        contenders.push(Contender {
          rule,
          element,
          distance,
          rank: offer.rank,
          value: offer.value.value,
        })
      }
    }

    if not sheet.properties[property].is_inherited { break }
  }

  contenders
}

fn judge(contenders: [Contender], initial: Value) -> Explanation {
  claim if result.winner is some(winner) {
    result.value == winner.value
      and is_permutation([winner] + result.losers.map(loser => loser.contender), contenders)
  } else {
    contenders.is_empty() and result.losers.is_empty() and result.value == initial
  }

  claim if result.winner is some(winner) {
    every loser in result.losers { is_true(loser.reason, winner, loser.contender) }
  }

  var ranked = copy contenders
  ranked.sort_with(is_stronger)
  winner = ranked.first() else return Explanation { value: initial, winner: none, losers: [] }
  losers = ranked[1..].map(contender => Loser { contender, reason: reason_for(winner, contender) })
  Explanation { value: winner.value, winner, losers }
}

fn is_stronger(a: Contender, b: Contender) -> Bool {
  if a.distance != b.distance { a.distance < b.distance } else { a.rank.outranks(b.rank) }
}

fn reason_for(winner: Contender, loser: Contender) -> Reason {
  if loser.distance != winner.distance {
    if winner.distance == 0 { :only_inherited } else { :further_up }
  } else if loser.rank.specificity != winner.rank.specificity {
    :less_specific
  } else if loser.rank.position != winner.rank.position {
    :earlier
  } else {
    :set_again
  }
}
