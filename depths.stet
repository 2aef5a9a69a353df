// Gives each element a number, for proofs alone. A tree keeps its elements' depths in one, to show
// that no element is its own ancestor. It isn't a SpecMap, since those numbers could overflow.

import ./tree { ElementId }

spec data Shift { ids: [ElementId], levels: Int }

pub spec type Depths { shifts: [Shift] }

pub spec fn Depths.new() -> Depths { Depths { shifts: [] } }

pub spec fn Depths.of(self, id: ElementId) -> Int {
  opaque

  @shifts.sum(shift => if shift.ids.has(id) { shift.levels } else { 0 })
}

// Moves these elements down by some levels, or up if that's negative.
pub spec fn Depths.shifted(self, ids: [ElementId], levels: Int) -> Depths {
  opaque

  claim every id: ElementId {
    result.of(id) == @of(id) + if ids.has(id) { levels } else { 0 }
  }

  Depths { shifts: @shifts + [Shift { ids, levels }] }
}
