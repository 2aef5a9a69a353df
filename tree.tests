import ./css

fn Tree.put(edit self, id: Int, parent: Int?, tag: Str) {
  @add(ElementId(id), parent.map(number => ElementId(number)), css.tag(tag))
}

fn Tree.ids(self, selector: Str) -> List<Int> {
  @select(css.selector(selector)).map(id => Int(id)).sorted()
}

fn sample() -> Tree {
  var tree = Tree.new()
  tree.put(1, none, "body")
  tree.put(2, 1, "div.box")
  tree.put(3, 2, "p.note")
  tree.put(4, 1, "p")
  tree
}

test "a selector finds its elements" {
  tree = sample()
  expect tree.ids("*") == [1, 2, 3, 4] and tree.ids("body p") == [3, 4]
  expect tree.ids("body > p") == [4] and tree.ids(".box > .note") == [3]
  expect tree.ids("h1").is_empty()
}

test "an element needs a new id, and a parent that's there" {
  var tree = sample()
  expect tree.put(4, 1, "p") fails :element_exists
  expect tree.put(5, 6, "p") fails :unknown_parent
  expect tree.put(5, 5, "p") fails :unknown_parent
}
