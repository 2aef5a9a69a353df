// The page's author reads these, and no proof can tell whether they're the right words.
test "each refusal says what was wrong" {
  for problem in Problem.all {
    expect problem.message() == match problem {
      :unknown_element => "no element has that id"
      :unknown_parent => "no element has the parent's id"
      :element_exists => "another element already has that id"
      :inside_itself => "an element can't be moved into itself or its descendants"
      :unknown_rule => "no rule has that id"
      :rule_exists => "another rule already has that id"
      :unknown_property => "the page has no property of that name"
      :repeated_property => "two properties have the same name"
    }
  }
}
