import ./css

fn class(name: Str) -> Mark { :class(css.name(name)) }

// Any order would give the same values, but a commoner name makes a rule slower to try or to file.
test "a selector's names come innermost part first, and then rarest sort first" {
  selector = css.selector("nav.a p#top.b.c")
  names: List<Mark> = [
    :html_id(css.name("top")),
    class("b"),
    class("c"),
    :kind(css.name("p")),
    class("a"),
    :kind(css.name("nav")),
  ]
  for at, name in names {
    expect first_name_in(selector, mark => not names[..at].has(mark)) == name
  }

  expect main_mark(selector.subject) == names[0] and other_marks(selector.subject) == names[1..4]
  expect step_marks(selector) == names[4..]
}

test "a pattern with no names asks for anything, and a repeated class is only its main mark" {
  expect first_name_in(css.selector("* *"), _ => true) is none
  expect step_marks(css.selector("* p")) == [:anything]
  expect other_marks(css.selector(".a.b.a").subject) == [class("b")]
}
