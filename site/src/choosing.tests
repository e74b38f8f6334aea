// asking.tests and missed_saves.tests try this on the page.

test "a puzzle whose seed is too long for a code isn't promised one" {
  expect describe_giving_up(:fresh(:sneeze, 1_000_000_000)) == "Its moves and pins will be lost."
}
