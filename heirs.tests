import ./css

test "an heir is only found by a change to a value that it's listed under now" {
  (box, other_box, child) = (ElementId(1), ElementId(2), ElementId(3))
  var heirs = Heirs.new()
  heirs.set(child, [Slot { element: box, property: 1 }])
  expect heirs.affected(box, css.style("0 0"), css.style("0 8px")) == Set.of([child])
  expect heirs.affected(box, css.style("0 0"), css.style("8px 0")).is_empty()
  expect heirs.affected(other_box, css.style("0 0"), css.style("8px 8px")).is_empty()

  heirs.set(child, [Slot { element: other_box, property: 1 }])
  expect heirs.affected(box, css.style("0 0"), css.style("8px 8px")).is_empty()
  expect heirs.affected(other_box, css.style("0 0"), css.style("8px 8px")) == Set.of([child])

  heirs.set(child, [])
  expect heirs.by_slot.is_empty() and heirs.slots.is_empty()
}
