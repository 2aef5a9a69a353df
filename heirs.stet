// An heir is a child that says `inherit` for a property that isn't inherited. Heirs are listed, so
// that a box's new margin can reach them without a visit to its other children.

import ./contest { Style }
import ./index { Index }
import ./tree { ElementId }

// One of an element's final values, by the property's number.
pub data Slot { element: ElementId, property: Size }

// Whether it's one of this element's, and has different values in these two of its styles.
pub spec fn Slot.differs(self, id: ElementId, a: Style, b: Style) -> Bool {
  @element == id and a.get(@property) != b.get(@property)
}

// An element that's no heir takes no room here.
pub type Heirs { by_slot: Index<Slot, ElementId>, slots: Map<ElementId, List<Slot>> }
  claim every id: ElementId {
    every slot: Slot {
      @by_slot.lists(id, slot) == (@slots.get(id) is some(own) and own.has(slot))
    }
  }

// Whether the element is listed as taking this value of its parent's.
pub spec fn Heirs.lists(self, id: ElementId, slot: Slot) -> Bool { @by_slot.lists(id, slot) }

pub fn Heirs.new() -> Heirs {
  claim every id: ElementId {
    every slot: Slot { not result.lists(id, slot) }
  }

  Heirs { by_slot: Index.new(), slots: Map() }
}

// Lists the element under just these slots.
pub fn Heirs.set(edit self, id: ElementId, slots: [Slot]) {
  claim every other: ElementId {
    every slot: Slot {
      @lists(other, slot)
        == if other == id { slots.has(slot) } else { (old self).lists(other, slot) }
    }
  }

  before = if @slots.get(id) is some(own) { own[..] } else { [] }
  if before == slots { return }
  @by_slot.remove(id, before)
  @by_slot.add(id, slots)
  if slots.is_empty() { @slots.swap_remove(id) } else { @slots[id] = slots }
}

// Returns the heirs of those of the parent's values that differ between two of its styles.
pub fn Heirs.affected(self, parent: ElementId, before: Style, after: Style) -> Set<ElementId> {
  proved require before.size == after.size
  claim every id: ElementId {
    result.has(id) == any slot: Slot { @lists(id, slot) and slot.differs(parent, before, after) }
  }

  if @by_slot.is_empty() { return Set() }
  var changed = List<Slot>()
  for property, value in after {
    invariant every slot: Slot {
      changed.has(slot) == (slot.property < property and slot.differs(parent, before, after))
    }

    if before[property] != value { changed.push(Slot { element: parent, property }) }
  }

  @by_slot.find(changed)
}
