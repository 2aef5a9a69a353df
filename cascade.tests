// The examples of the exports are in tests/, with a file for each subject. A test only goes here if
// it has to look inside a Page.

import ./tests/pages { header_page }

test "an element that takes a removed heir's id isn't an heir" {
  var page = header_page()
  _ = page.style(4, "margin=inherit")
  _ = page.remove(3)
  expect page.real.styles.heirs == Heirs.new()
  _ = page.put(3, 2, "h1")
  _ = page.put(4, 3, "a")
  expect page.style(3, "margin=3px").restyled == 1
}
