// Why the first contender is the one that gives the element its value.

part of explain

proof fn found_in_any_order(
  a: [Contender],
  b: [Contender],
  tree: Tree,
  sheet: Sheet,
  donors: [ElementId],
  property: Property,
) {
  require are_all_found(a, tree, sheet, donors, property), is_permutation(b, a)
  claim are_all_found(b, tree, sheet, donors, property)
}

// Dropping the losers from further up leaves just the contest up to the winner's element.
proof fn found_up_to_the_winner(
  ranked: [Contender],
  kept: [Contender],
  tree: Tree,
  sheet: Sheet,
  donors: [ElementId],
  property: Property,
) {
  require are_all_found(ranked, tree, sheet, donors, property), come_nearest_first(ranked)
  require kept.size > 0, kept.is_prefix_of(ranked)
  require every contender in kept { contender.distance <= ranked[0].distance }
  require if kept.size < ranked.size { ranked[kept.size].distance > ranked[0].distance }
  claim are_all_found(kept, tree, sheet, donors.first_items(ranked[0].distance + 1), property)
  claim come_nearest_first(kept)

  prove every contender in ranked {
    if contender.distance <= ranked[0].distance { lists(kept, contender.line()) }
  }
}

// The strongest of the nearest contenders gives the element its value.
proof fn the_first_shows(
  ranked: [Contender],
  tree: Tree,
  sheet: Sheet,
  id: ElementId,
  property: Property,
) {
  require tree.has(id), are_all_found(ranked, tree, sheet, donors(tree, id, property), property)
  require come_nearest_first(ranked)
  claim if ranked.first() is some(best) {
    meaning.winner(sheet, best.element, tree.path_of(best.element), property) == best.line()
      and final_value(tree, sheet, id, property) == value_given_by(best, tree, sheet, property)
  } else {
    final_value(tree, sheet, id, property) == property.initial
  }

  elements = donors(tree, id, property)
  distance = ranked.first()?.distance else elements.size
  prove every nearer in 0..distance {
    meaning.winner(sheet, elements[nearer], tree.path_of(elements[nearer]), property) is none
  } by {
    if meaning.winner(sheet, elements[nearer], tree.path_of(elements[nearer]), property)
        is some(line) {
      prove lists(ranked, line)
    }
  }

  if ranked.first() is some(best) {
    prove competes(sheet, best.line(), best.element, tree.path_of(best.element), property)
    if meaning.winner(sheet, best.element, tree.path_of(best.element), property) is some(line) {
      prove lists(ranked, line)
      prove line == best.line()
    }
  }

  if property.is_inherited { passes_down(tree, sheet, id, property, distance) }
}

// A value passes down through the elements on which no rule sets it.
proof fn passes_down(tree: Tree, sheet: Sheet, id: ElementId, property: Property, distance: Int) {
  require property.is_inherited, tree.has(id), 0 <= distance <= tree.lineage_of(id).size
  require every nearer in 0..distance {
    meaning.winner(
      sheet,
      tree.lineage_of(id)[nearer],
      tree.path_of(tree.lineage_of(id)[nearer]),
      property,
    ) is none
  }

  decreases distance
  claim final_value(tree, sheet, id, property)
    == if tree.lineage_of(id).get(distance) is some(source) {
      final_value(tree, sheet, source, property)
    } else {
      property.initial
    }

  if distance > 0 {
    if tree.parent_of(id) is some(above) { passes_down(tree, sheet, above, property, distance - 1) }
  }
}
