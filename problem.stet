// Why a call was refused. A refused call changes nothing, and leaves nothing to free.
pub table Problem   | wording: Str {
  unknown_element   | "no element has that id"
  unknown_parent    | "no element has the parent's id"
  element_exists    | "another element already has that id"
  inside_itself     | "an element can't be moved into itself or its descendants"
  unknown_rule      | "no rule has that id"
  rule_exists       | "another rule already has that id"
  unknown_property  | "the page has no property of that name"
  repeated_property | "two properties have the same name"
}

// Returns the problem in English.
export fn Problem.message(self) -> Str {
  claim never panics

  @wording
}

// The library's only panic. It takes 2^63 edits of one page's rules, or a selector with that many
// classes, so no real page gets here.
pub fn count_is_full(count: Int, added: Int) -> never {
  // The exports' claims allow this panic, so a caller has to prove that it has no choice.
  proved require count + added > Int.max_value()

  panic("a count passed 2^63")
}
