// Lists ids under labels, such as elements under their marks, or heirs under the values that they
// follow. An id may be under several labels.

pub type Index<Label: Key + Copy + Owned, Id: Key + Copy + Owned> { ids: Map<Label, Set<Id>> }
  // A label goes with its last id.
  claim every _, listed in @ids { not listed.is_empty() }

pub fn Index.lists(self, id: Id, label: Label) -> Bool {
  @ids.get(label) is some(ids) and ids.has(id)
}

pub fn Index.new() -> Index<Label, Id> {
  claim every id: Id {
    every label: Label { not result.lists(id, label) }
  }

  Index { ids: Map() }
}

pub fn Index.is_empty(self) -> Bool {
  claim every id: Id {
    every label: Label { not (result and @lists(id, label)) }
  }

  @ids.is_empty()
}

pub fn Index.has_any(self, label: Label) -> Bool {
  claim result == any id: Id { @lists(id, label) }

  @ids.has(label)
}

pub fn Index.add(edit self, id: Id, labels: [Label]) {
  claim every other: Id {
    every label: Label {
      @lists(other, label)
        == ((old self).lists(other, label) or (other == id and labels.has(label)))
    }
  }

  for at, added in labels {
    invariant every other: Id {
      every label: Label {
        @lists(other, label)
          == ((old self).lists(other, label) or (other == id and labels[..at].has(label)))
      }
    }

    @ids.get_or_insert(added, Set()).add(id)
  }
}

pub fn Index.remove(edit self, id: Id, labels: [Label]) {
  claim every other: Id {
    every label: Label {
      @lists(other, label)
        == ((old self).lists(other, label) and not (other == id and labels.has(label)))
    }
  }

  for at, removed in labels {
    invariant every other: Id {
      every label: Label {
        @lists(other, label)
          == ((old self).lists(other, label) and not (other == id and labels[..at].has(label)))
      }
    }

    edit ids = @ids.get(removed) else continue  // A label can be listed twice.
    ids.swap_remove(id)
    if ids.is_empty() { @ids.swap_remove(removed) }
  }
}

// Returns the ids that are under any of the labels.
pub fn Index.find(self, labels: [Label]) -> Set<Id> {
  claim every id: Id {
    result.has(id) == any label in labels { @lists(id, label) }
  }

  var found = Set<Id>()
  for at, label in labels {
    invariant every id: Id {
      found.has(id) == any seen in 0..at { @lists(id, labels[seen]) }
    }

    if @ids.get(label) is some(ids) { found.add_all(ids) }
  }

  found
}
