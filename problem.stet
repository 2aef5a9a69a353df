// Why a call was refused. A refused call changes nothing, and leaves nothing to free.
pub table Problem   | wording: Str {
  unknown_element   | "no element has that id"
  unknown_parent    | "no element has the parent's id"
  element_exists    | "another element already has that id"
  inside_itself     | "an element can't be moved into itself or its descendants"
  unknown_rule      | "no rule has that id"
  rule_exists       | "another rule already has that id"
  unknown_property  | "the page has no property of that name"
  repeated_property | "two properties have the same name"
}

// Returns the problem in English.
export fn Problem.message(self) -> Str { @wording }
