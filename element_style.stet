// Works out one element's style, from its declarations and its parent's stored style.

import ./contest { Outcome, Style, beats, resolve }
import ./meaning { winner }
import ./ranks { the_winner_beats_the_rest }
import ./roster { Roster }
import ./selector { Tag }
import ./settled { Styles, follows_from, has_shape, is_heir }
import ./sheet { Sheet, Source }
import ./tree { ElementId, Tree }

pub fn style_of(
  id: ElementId,
  styles: Styles,
  tree: Tree,
  sheet: Sheet,
  roster: Roster,
) -> Outcome {
  proved require roster.is_for(tree, sheet) and tree.has(id) and has_shape(styles, tree, sheet)
  claim every number: Size {
    result.heir_to.has(number) == is_heir(sheet, id, tree.path_of(id), number)
  }

  claim follows_from(
    result.style,
    if tree.parent_of(id) is some(above) { styles.by_id[above] } else { sheet.initial },
    id,
    tree.path_of(id),
    sheet,
  )

  parent = if tree.at(id).parent is some(above) { styles.by_id[above] } else { sheet.initial }
  path = tree.path(id)
  style_under(parent, id, path, sheet, roster.sources(sheet, id, path, proof_only(tree)))
}

// Works out the style of the element with this path. For a root, `parent` is the initial style.
fn style_under(
  parent: Style,
  id: ElementId,
  path: [read Tag],
  sheet: Sheet,
  sources: [Source],
) -> Outcome {
  proved require parent.size == sheet.properties.size
  proved require every source: Source { sources.has(source) == sheet.reaches(source, id, path) }
  claim follows_from(result.style, parent, id, path, sheet)
  claim every number: Size {
    result.heir_to.has(number) == is_heir(sheet, id, path, number)
  }

  offers = sheet.offers(sources)
  outcome = resolve(sheet.properties, sheet.initial, parent, offers)
  prove every number, property in sheet.properties {
    if winner(sheet, id, path, property) is some(line) {
      any offer in offers { sheet.is_offer(offer, line) and offer.property == number }
    } else {
      not offers.any(offer => offer.property == number)
    }
  }

  prove every number, property in sheet.properties {
    if winner(sheet, id, path, property) is some(line) {
      every offer in offers {
        offer.property != number
          or sheet.is_offer(offer, line)
          or any best in offers { best.property == number and beats(best.rank, offer.rank) }
      }
    }
  } by {
    the_winner_beats_the_rest(offers, sources, sheet, id, path, number)
  }

  outcome
}
