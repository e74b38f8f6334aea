// The grid that tiles lie on. Its spots are numbered from 0, in reading order.

// These go clockwise.
pub table Side | across: Int | down: Int {
  top          | 0           | -1
  right        | 1           | 0
  bottom       | 0           | 1
  left         | -1          | 0
}

pub fn Side.opposite(self) -> Side {
  match self {
    :top => :bottom
    :right => :left
    :bottom => :top
    :left => :right
  }
}

// More tiles than this to a row would be too small to make out on a phone.
pub type Span = Int where 1 <= it <= 4

pub data Shape { columns: Span, rows: Span }

// One side of a spot.
pub data Edge { spot: Int, side: Side }

pub fn Shape.size(self) -> Size { @columns * @rows }

pub fn Shape.has(self, spot: Int) -> Bool { 0 <= spot < @size() }

pub fn Shape.column(self, spot: Int) -> Int { spot % @columns }

pub fn Shape.row(self, spot: Int) -> Int { spot / @columns }

pub fn Shape.spot_at(self, column: Int, row: Int) -> Int? {
  if 0 <= column < @columns and 0 <= row < @rows { row * @columns + column } else { none }
}

// The edge that touches this one, or none on the rim of the board.
pub fn Shape.facing(self, edge: Edge) -> Edge? {
  require @has(edge.spot)
  spec column = @column(edge.spot) + edge.side.across
  spec row = @row(edge.spot) + edge.side.down
  claim (result is not none) == (0 <= column < @columns and 0 <= row < @rows)
  claim if result is some(other) {
    @has(other.spot) and @column(other.spot) == column and @row(other.spot) == row
  }

  // This says the same in the spots' own numbers, without the helpers that the code uses.
  claim result == match edge.side {
    :top if edge.spot >= @columns => Edge { spot: edge.spot - @columns, side: :bottom }
    :bottom if edge.spot < @columns * (@rows - 1) => Edge { spot: edge.spot + @columns, side: :top }
    :left if edge.spot % @columns > 0 => Edge { spot: edge.spot - 1, side: :right }
    :right if edge.spot % @columns < @columns - 1 => Edge { spot: edge.spot + 1, side: :left }
    else => none
  }

  Edge {
    spot: try @spot_at(@column(edge.spot) + edge.side.across, @row(edge.spot) + edge.side.down),
    side: edge.side.opposite(),
  }
}

// Every side of every spot.
pub fn Shape.edges(self) -> List<Edge> {
  claim result == edges_of_first(@size())

  var edges = List<Edge>()
  for spot in 0..@size() { edges.extend(edges_round(spot)) }

  edges
}

pub fn edges_round(spot: Int) -> [Edge; 4] {
  [
    Edge { spot, side: :top },
    Edge { spot, side: :right },
    Edge { spot, side: :bottom },
    Edge { spot, side: :left },
  ]
}

pub spec fn edges_of_first(spots: Int) -> [Edge] {
  claim every edge: Edge {
    result.count_of(edge) == if 0 <= edge.spot < spots { 1 } else { 0 }
  }

  claim every edge in result { 0 <= edge.spot < spots }

  if spots <= 0 { [] } else { edges_of_first(spots - 1) + edges_round(spots - 1) }
}

// Two edges meet at a seam, and it's named by the one on the left or above.
pub fn Shape.is_seam(self, edge: Edge) -> Bool {
  @has(edge.spot) and edge.side is :right | :bottom and @facing(edge) is not none
}

// Every inner seam, just once.
pub fn Shape.seams(self) -> List<Edge> {
  claim every edge: Edge {
    result.count(seam => seam == edge) == if @is_seam(edge) { 1 } else { 0 }
  }

  claim every seam in result { @is_seam(seam) }

  var seams = List<Edge>()
  for spot in 0..@size() {
    invariant every edge: Edge {
      seams.count(seam => seam == edge) == if edge.spot < spot and @is_seam(edge) { 1 } else { 0 }
    }

    right = Edge { spot, side: :right }
    bottom = Edge { spot, side: :bottom }
    if @is_seam(right) { seams.push(right) }
    if @is_seam(bottom) { seams.push(bottom) }
  }

  seams
}

// Of two edges that touch, exactly one names the seam, so no seam is missed or counted twice.
pub proof fn seams_have_one_name(shape: Shape, edge: Edge) {
  require shape.has(edge.spot)
  claim if shape.facing(edge) is some(other) {
    shape.facing(other) == edge and shape.is_seam(edge) != shape.is_seam(other)
  }
}
