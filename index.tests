import ./css
import ./marks { Mark, marks_of }

test "an id is found by each of its marks until it's removed" {
  var index = Index<Mark, Int>.new()
  index.add(1, marks_of(css.tag("p.a.a")))
  index.add(2, marks_of(css.tag("a")))
  expect index.find([:class(css.name("a"))]) == Set.of([1])
  expect index.find([:kind(css.name("a"))]) == Set.of([2])
  expect index.find([:anything]) == Set.of([1, 2]) and not index.is_empty()

  index.remove(1, marks_of(css.tag("p.a.a")))
  expect index.find(marks_of(css.tag("p.a"))) == Set.of([2])

  // Each keystroke in a class's name makes a new mark, so old ones mustn't pile up.
  index.remove(2, marks_of(css.tag("a")))
  expect index.is_empty()
}
