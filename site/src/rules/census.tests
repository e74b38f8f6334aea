const owl_pig = Creature { head: :owl, body: :pig }
const pig_owl = Creature { head: :pig, body: :owl }
const goat = Creature { head: :goat, body: :goat }
const fish_cat = Creature { head: :fish, body: :cat }

fn example() -> Census {
  Census.of([
    Line { creature: owl_pig, wanted: 2 },
    Line { creature: goat, wanted: 1 },
    Line { creature: fish_cat, wanted: 0 },
  ]) else panic("no creature is repeated")
}

test "the right creatures meet the census in any order" {
  expect example().is_met_by([owl_pig, owl_pig, goat])
  expect example().is_met_by([owl_pig, goat, owl_pig])
}

test "one too few, one too many or a forbidden creature spoils it" {
  expect not example().is_met_by([])
  expect not example().is_met_by([owl_pig, goat])
  expect not example().is_met_by([owl_pig, owl_pig, owl_pig, goat])
  expect not example().is_met_by([owl_pig, owl_pig, goat, fish_cat])
}

test "a creature that isn't listed is a stray, and spoils it too" {
  made = [owl_pig, pig_owl, owl_pig, goat]
  expect not example().is_met_by(made)
  expect example().strays(made) == [pig_owl]
  expect example().strays([fish_cat]).is_empty()
}

test "each creature has its own standing" {
  made = [owl_pig, goat, fish_cat, pig_owl]
  expect example().standing(owl_pig, made) == :too_few
  expect example().standing(goat, made) == :exact
  expect example().standing(fish_cat, made) == :too_many
  expect example().standing(pig_owl, made) == :too_many
}

test "a creature can't have two lines" {
  expect Census.of([Line { creature: goat, wanted: 1 }, Line { creature: goat, wanted: 2 }]) is none
}

test "only the creatures that are wanted count toward the total" {
  expect example().total() == 3
  expect example().found([goat, goat, owl_pig, fish_cat, pig_owl]) == 2
}
