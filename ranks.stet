// Proves that the ranks which the code compares pick the same winner as meaning.stet does.

import ./contest { Offer, beats }
import ./meaning { competes, overrules, winner }
import ./selector { Tag }
import ./sheet { Line, Sheet, Source }
import ./tree { ElementId }

// Comparing two declarations' ranks says which overrules the other.
pub proof fn ranks_are_true(sheet: Sheet, a: Line, b: Line) {
  claim if sheet.rank_of(a) is some(first) and sheet.rank_of(b) is some(second) {
    beats(first, second) == overrules(sheet, a, b)
  }
}

// The winner in the spec's words has a higher rank than each other offer for its property.
pub proof fn the_winner_beats_the_rest(
  offers: [Offer],
  sources: [Source],
  sheet: Sheet,
  id: ElementId,
  path: [Tag],
  number: Int,
) {
  require 0 <= number < sheet.properties.size
  require every source in sources { sheet.reaches(source, id, path) }
  require every offer in offers {
    any source in sources {
      sheet.is_offer(offer, Line { source, index: offer.rank.line })
    }
  }

  claim if winner(sheet, id, path, sheet.properties[number]) is some(best) {
    every offer in offers {
      offer.property != number
        or sheet.is_offer(offer, best)
        or (sheet.rank_of(best) is some(rank) and beats(rank, offer.rank))
    }
  }

  if winner(sheet, id, path, sheet.properties[number]) is some(best) {
    prove every line: Line {
      if line != best and competes(sheet, line, id, path, sheet.properties[number]) {
        sheet.rank_of(best) is some(first)
          and sheet.rank_of(line) is some(second)
          and beats(first, second)
      }
    } by {
      ranks_are_true(sheet, best, line)  // The winner is only known to overrule the others.
    }
  }
}
