const owl_pig = Creature { head: :owl, body: :pig }

test "a head joins a body from either side" {
  expect join(head(:owl), body(:pig)) == owl_pig
  expect join(body(:pig), head(:owl)) == owl_pig
}

test "two heads or two bodies never join" (one: Animal, other: Animal) {
  expect join(head(one), head(other)) is none
  expect join(body(one), body(other)) is none
}

test "creatures are counted in plain words" {
  expect owl_pig.counted(2) == "2 owl-headed pigs"
  expect Creature { head: :goat, body: :goat }.counted(1) == "1 ordinary goat"
  expect Creature { head: :fish, body: :cat }.counted(0) == "No fish-headed cats"
  expect Creature { head: :cat, body: :fish }.counted(3) == "3 cat-headed fish"
}
