import ./animals { body, head }
import ./layout { in_order }

// Two rows of two. Laid in order, the top seam makes an owl-headed pig, the left one a goat, the
// right one has two heads, and the bottom one has two bodies.
pub const square = TileSet {
  shape: Shape { columns: 2, rows: 2 },
  tiles: [
    Tile { halves: [head(:fish), head(:owl), body(:goat), body(:frog)] },
    Tile { halves: [body(:cat), head(:frog), head(:cat), body(:pig)] },
    Tile { halves: [head(:goat), body(:owl), head(:pig), body(:fish)] },
    Tile { halves: [head(:owl), body(:pig), head(:fish), body(:cat)] },
  ],
}

fn labels(layout: Layout) -> List<Text> { square.creatures(layout).map(made => made.label()) }

test "only a head and a body on an inner seam make a creature" {
  expect labels(in_order(4)) == ["owl-headed pig", "ordinary goat"]
}

test "a clockwise turn brings the top half to the right" {
  expect labels(in_order(4).after(:turn(0, 1))) == ["fish-headed pig"]
}

test "a swap changes the seams round both spots" {
  expect labels(in_order(4).after(:swap(1, 3)))
    == ["owl-headed cat", "ordinary goat", "fish-headed cat"]
}
