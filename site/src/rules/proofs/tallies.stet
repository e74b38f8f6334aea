// Why all solutions have the same tallies. Their seams make the same things, and their tiles have
// the same halves. A half is spare unless a creature uses it, so the spare ones are the same too.
part of tallies

// What each seam makes.
spec fn outcomes(set: TileSet, layout: Layout) -> [Creature?] {
  set.shape.seams().map(seam => set.creature_at(layout, seam))
}

// These two number the counts again, apart from `tally_of`, so that a slip there fails the proof.
// There are 36 creatures, then the empty seams at 36, and then the spare halves from 37.
spec fn seam_tally(made: Creature?) -> Int {
  if made is some(creature) { 6 * Int(creature.head) + Int(creature.body) } else { 36 }
}

spec fn spare_tally(half: Half) -> Int { 37 + 2 * Int(half.animal) + Int(half.part) }

// Whether this has a half that would otherwise add to `tally`.
spec fn uses(made: Creature?, tally: Int) -> Bool {
  made is some(creature)
    and (spare_tally(Half { animal: creature.head, part: :head }) == tally
      or spare_tally(Half { animal: creature.body, part: :body }) == tally)
}

spec fn shows(set: TileSet, layout: Layout, edge: Edge, tally: Int) -> Bool {
  spare_tally(set.half_at(layout, edge)) == tally
}

spec fn shows_joined(set: TileSet, layout: Layout, edge: Edge, tally: Int) -> Bool {
  set.fits(layout)
    and set.shape.has(edge.spot)
    and shows(set, layout, edge, tally)
    and set.creature_at(layout, edge) is not none
}

spec fn halves_showing(set: TileSet, layout: Layout, spots: Int, tally: Int) -> Int {
  edges_of_first(spots).count(edge => shows(set, layout, edge, tally))
}

spec fn halves_on_tile(set: TileSet, tile: Int, tally: Int) -> Int {
  halves = set.tiles[tile].halves
  Int(spare_tally(halves[0]) == tally)
    + Int(spare_tally(halves[1]) == tally)
    + Int(spare_tally(halves[2]) == tally)
    + Int(spare_tally(halves[3]) == tally)
}

spec fn mate(shape: Shape, edge: Edge) -> Edge { shape.facing(edge) else edge }

proof fn permutation_counts<T: Exact>(one: [T], other: [T], test: fn(T) -> Bool) {
  require is_permutation(one, other)
  claim one.count(test) == other.count(test)
}

proof fn same_outcomes(puzzle: Puzzle, goal: Layout) {
  require puzzle.is_solved_by(goal)
  claim is_permutation(outcomes(puzzle.set, goal), outcomes(puzzle.set, puzzle.solution))

  outcomes_counted(puzzle.set, goal)
  outcomes_counted(puzzle.set, puzzle.solution)
  spec ours = puzzle.set.creatures(goal)
  spec theirs = puzzle.set.creatures(puzzle.solution)
  prove every kind: Creature { count_of(kind, ours) == count_of(kind, theirs) }
  prove every kind: Creature { ours.count_of(kind) == theirs.count_of(kind) }
  permutation_size(ours, theirs)
  prove every made: Creature? {
    outcomes(puzzle.set, goal).count_of(made)
      == outcomes(puzzle.set, puzzle.solution).count_of(made)
  }
}

proof fn outcomes_counted(set: TileSet, layout: Layout) {
  require set.fits(layout)
  claim every kind: Creature {
    outcomes(set, layout).count_of(kind) == set.creatures(layout).count_of(kind)
  }

  claim outcomes(set, layout).count_of(none) == set.shape.seams().size - set.creatures(layout).size
}

proof fn same_halves(set: TileSet, one: Layout, other: Layout, tally: Int) {
  require set.fits(one) and set.fits(other)
  claim halves_showing(set, one, set.tiles.size, tally)
    == halves_showing(set, other, set.tiles.size, tally)

  // Each count is a sum over the layout's tiles, and both layouts have every tile once.
  halves_by_tile(set, one, set.tiles.size, tally)
  halves_by_tile(set, other, set.tiles.size, tally)
  each_tile_once(one)
  each_tile_once(other)
  permutation_sum(
    one.pieces.map(piece => piece.tile),
    other.pieces.map(piece => piece.tile),
    tile => halves_on_tile(set, tile, tally),
  )
}

proof fn each_tile_once(layout: Layout) {
  claim every tile: Int {
    layout.pieces.map(piece => piece.tile).count_of(tile)
      == if 0 <= tile < layout.size() { 1 } else { 0 }
  }
}

proof fn halves_by_tile(set: TileSet, layout: Layout, spots: Int, tally: Int) {
  require set.fits(layout) and 0 <= spots <= set.tiles.size
  claim halves_showing(set, layout, spots, tally)
    == layout.pieces[..spots].map(piece => piece.tile).sum(tile => halves_on_tile(set, tile, tally))

  if spots > 0 {
    halves_by_tile(set, layout, spots - 1, tally)
    prove edges_round(spots - 1).count(edge => shows(set, layout, edge, tally))
      == halves_on_tile(set, layout.pieces[spots - 1].tile, tally)
  }
}

proof fn tally_from_outcomes(set: TileSet, layout: Layout, tally: Int) {
  require set.fits(layout)
  claim count_in(checks_of(set.shape), set, layout, tally)
    == outcomes(set, layout).count(made => seam_tally(made) == tally)
      + halves_showing(set, layout, set.tiles.size, tally)
      - outcomes(set, layout).count(made => uses(made, tally))

  spec shape = set.shape
  seam_checks(set, layout, shape.seams(), tally)
  edge_checks(set, layout, shape.edges(), tally)
  joined_halves(set, layout, shape.seams(), tally)
  inner_edges(shape)
  permutation_counts(
    shape.edges().filter(edge => shape.facing(edge) is not none),
    shape.seams() + shape.seams().map(seam => mate(shape, seam)),
    edge => shows_joined(set, layout, edge, tally),
  )
  prove shape.edges()
      .filter(edge => shape.facing(edge) is not none)
      .count(edge => shows_joined(set, layout, edge, tally))
    == shape.edges().count(edge => shows_joined(set, layout, edge, tally))
}

proof fn seam_checks(set: TileSet, layout: Layout, seams: [Edge], tally: Int) {
  require set.fits(layout) and every seam in seams { set.shape.is_seam(seam) }
  claim count_in(seams.map(edge => check_at(set.shape, edge, true)), set, layout, tally)
    == seams.map(seam => set.creature_at(layout, seam)).count(made => seam_tally(made) == tally)
}

proof fn edge_checks(set: TileSet, layout: Layout, edges: [Edge], tally: Int) {
  require set.fits(layout) and every edge in edges { set.shape.has(edge.spot) }
  claim count_in(edges.map(edge => check_at(set.shape, edge, false)), set, layout, tally)
    == edges.count(edge => shows(set, layout, edge, tally))
      - edges.count(edge => shows_joined(set, layout, edge, tally))
}

proof fn joined_halves(set: TileSet, layout: Layout, seams: [Edge], tally: Int) {
  require set.fits(layout) and every seam in seams { set.shape.is_seam(seam) }
  claim seams.count(edge => shows_joined(set, layout, edge, tally))
      + seams
        .map(seam => mate(set.shape, seam))
        .count(edge => shows_joined(set, layout, edge, tally))
    == seams.map(seam => set.creature_at(layout, seam)).count(made => uses(made, tally))
}

// Each edge that isn't on the rim either names a seam, or faces one that does.
proof fn inner_edges(shape: Shape) {
  claim is_permutation(
    shape.edges().filter(edge => shape.facing(edge) is not none),
    shape.seams() + shape.seams().map(seam => mate(shape, seam)),
  )

  prove every edge: Edge {
    shape.seams().map(seam => mate(shape, seam)).count_of(edge)
      == if shape.has(edge.spot) and shape.is_seam(mate(shape, edge)) { 1 } else { 0 }
  } by {
    count_same(
      shape.seams(),
      seam => mate(shape, seam) == edge,
      seam => shape.has(edge.spot) and seam == mate(shape, edge),
    )
  }

  spec inner = shape.edges().filter(edge => shape.facing(edge) is not none)
  prove every edge: Edge {
    inner.count_of(edge)
      == if shape.has(edge.spot) and shape.facing(edge) is not none { 1 } else { 0 }
  }

  prove every edge: Edge {
    shape.seams().count_of(edge) == if shape.is_seam(edge) { 1 } else { 0 }
  }

  prove every edge: Edge {
    inner.count_of(edge)
      == (shape.seams() + shape.seams().map(seam => mate(shape, seam))).count_of(edge)
  } by {
    count_of_concat(shape.seams(), shape.seams().map(seam => mate(shape, seam)), edge)
    if shape.has(edge.spot) { seams_have_one_name(shape, edge) }
  }
}
