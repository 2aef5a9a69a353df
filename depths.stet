// Gives each element a number, for proofs alone. A tree keeps its elements' depths in one, to show
// that no element is its own ancestor. It isn't a SpecMap, since those numbers could overflow.

import ./tree { ElementId }

spec data Shift { ids: [ElementId], amount: Int }

pub spec type Depths { shifts: [Shift] }

pub spec fn Depths.new() -> Depths { Depths { shifts: [] } }

pub spec fn Depths.of(self, id: ElementId) -> Int {
  opaque

  @shifts.sum(shift => if shift.ids.has(id) { shift.amount } else { 0 })
}

// Adds to the depths of these elements. The amount may be negative.
pub spec fn Depths.shifted(self, ids: [ElementId], amount: Int) -> Depths {
  opaque

  claim every id: ElementId {
    result.of(id) == @of(id) + if ids.has(id) { amount } else { 0 }
  }

  Depths { shifts: @shifts + [Shift { ids, amount }] }
}
