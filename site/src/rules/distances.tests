import ./layout { in_order }

test "a step fetches the right tile, and then turns it" {
  layout = in_order(3).after(:turn(0, 1)).after(:swap(0, 2))
  expect distance(layout, in_order(3)) == 4
  expect first_wrong_spot(layout, in_order(3)) == 0
  expect step_toward(layout, in_order(3), 0) == :swap(2, 0)
  expect step_toward(layout, in_order(3), 1) is none
  expect step_toward(layout.after(:swap(2, 0)), in_order(3), 0) == :turn(0, 3)
}
