// The elements that are waiting to be restyled. They come out shallowest first, so that a parent is
// settled before its children.

import ./tree { ElementId, Tree, depth_is_limited }

// A root's `depth` is 1.
pub data Pending { depth: Size, id: ElementId }

fn is_shallower(a: Pending, b: Pending) -> Bool { a.depth < b.depth }

// An element may be in it more than once.
pub type Queue { pending: Heap<Pending> }
  claim is_heap(@pending.items(), is_shallower)

pub spec fn Queue.size(self) -> Int { @pending.items().size }

pub spec fn Queue.has(self, id: ElementId) -> Bool {
  opaque

  any item in @pending.items() { item.id == id }
}

// Whether each element in the queue is in the tree, at the depth that's noted for it.
pub spec fn Queue.is_for(self, tree: Tree) -> Bool {
  opaque

  every item in @pending.items() { item.is_in(tree) }
}

pub spec fn Pending.is_in(self, tree: Tree) -> Bool {
  tree.has(@id) and @depth == tree.depth_of(@id) + 1
}

pub fn Queue.of(ids: [ElementId], tree: Tree) -> Queue {
  proved require every id in ids { tree.has(id) }
  claim result.is_for(tree) and every id in ids { result.has(id) }

  items = ids.map(id => Pending { depth: tree.lineage(id).size, id })
  Queue { pending: Heap.of(items, is_shallower) }
}

pub fn Queue.pop(edit self, tree: ProofOnly<Tree>) -> Pending? {
  proved require @is_for(tree)
  claim @is_for(tree)
  claim if result is some(next) {
    next.is_in(tree) and (old self).has(next.id) and @size() == (old self).size() - 1
  }

  claim every id: ElementId {
    if (old self).has(id) {
      result is some(next)
        and tree.depth_of(next.id) <= tree.depth_of(id)
        and (next.id == id or @has(id))
    } else {
      not @has(id)
    }
  }

  @pending.pop(is_shallower)
}

// Adds some or all of an element's children.
pub fn Queue.add_children(
  edit self,
  parent: Pending,
  children: Set<ElementId>,
  tree: ProofOnly<Tree>,
) {
  proved require @is_for(tree) and parent.is_in(tree)
  proved require every child in children { tree.parent_of(child) == parent.id }
  claim @is_for(tree)
  claim every id: ElementId { @has(id) == ((old self).has(id) or children.has(id)) }

  proof depth_is_limited(tree, parent.id)
  for child in children {
    invariant every id: ElementId {
      (any item in @pending.items() { item.id == id })
        == ((old self).has(id) or (children.has(id) and not _rest.has(id)))
    }

    @pending.push(Pending { depth: parent.depth + 1, id: child }, is_shallower)
  }
}
