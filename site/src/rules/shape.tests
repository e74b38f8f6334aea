const wide = Shape { columns: 3, rows: 2 }

test "the end of a row doesn't touch the start of the next" {
  expect wide.facing(Edge { spot: 2, side: :right }) is none
  expect wide.facing(Edge { spot: 3, side: :left }) is none
  expect wide.facing(Edge { spot: 1, side: :bottom }) == Edge { spot: 4, side: :top }
}

test "the seams of a small board" {
  expect wide.seams().map(seam => "{seam.spot} {seam.side.name}")
    == ["0 right", "0 bottom", "1 right", "1 bottom", "2 bottom", "3 right", "4 right"]
}

test "a board has as many seams as its size says" (shape: Shape) {
  expect shape.seams().size == 2 * shape.size() - shape.columns - shape.rows
}
