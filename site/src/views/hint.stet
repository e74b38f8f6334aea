// A hint, in words and drawn over the board.
import /site/src/rules/layout { Move }
import /site/src/rules/shape { Shape }

const tile_width = 200

pub fn describe_hint(move: Move, shape: Shape) -> Text {
  match move {
    :swap(one, other) => "Swap {place(one, shape)} with {place(other, shape)}."
    :turn(spot, turns) => "Turn the tile at {place(spot, shape)} {times(turns)}."
  }
}

pub fn describe_unpinning(count: Int, is_certain: Bool) -> Text {
  reason = if is_certain {
    "No winning board keeps all these pins"
  } else {
    "The hint couldn't find a winning board with these pins"
  }

  "{reason}. Take out the {if count == 1 { "marked one" } else { "{count} marked" }}."
}

pub fn place(spot: Int, shape: Shape) -> Text {
  "row {shape.row(spot) + 1}, column {shape.column(spot) + 1}"
}

table times(turns: Int) -> Str {
  1    => "once"
  2    => "twice"
  else => "three times"
}

pub view HintMarks(move: Move, shape: Shape) {
  <Overlay shape={shape}>
    match move {
      :swap(one, other) => {
        (x1, y1) = center(one, shape)
        (x2, y2) = center(other, shape)
        <path class="hint-trail" d="M{x1} {y1}L{x2} {y2}"/>
        <path class="hint-dots" d="M{x1} {y1}L{x2} {y2}"/>
        for spot in [one, other] {
          <Marker spot={spot} shape={shape}>
            <path class="hint-arrow" d="M-11-6H11L5-12M11 6H-11L-5 12"/>
          </Marker>
        }
      }
      :turn(spot, turns) => <Marker spot={spot} shape={shape}>
        <path class="hint-arrow" d="M15 6A16 16 0 1 1 14-8M16-17L15-7 5-8"/>
        <text y="6">"{turns}"</text>
      </Marker>
    }
  </Overlay>
}

pub view UnpinMarks(spots: [Int], shape: Shape) {
  <Overlay shape={shape}>
    for spot in spots {
      <Marker spot={spot} shape={shape}>
        // A pin that's struck out.
        <path class="hint-arrow" d="M-7-14H7M-4-14V-4L-10 5H10L4-4V-14M0 5V16M-14-11L14 13"/>
      </Marker>
    }
  </Overlay>
}

view Overlay(shape: Shape, children: view()) {
  <svg
    class="hint"
    viewBox="0 0 {shape.columns * tile_width} {shape.rows * tile_width}"
    aria-hidden="true"
  >
    children()
  </svg>
}

view Marker(spot: Int, shape: Shape, children: view()) {
  (x, y) = center(spot, shape)

  <g class="hint-marker" transform="translate({x} {y})">
    <rect class="hint-frame" x="-96" y="-96" width="192" height="192" rx="14"/>
    <circle class="hint-badge" r="25"/>
    children()
  </g>
}

fn center(spot: Int, shape: Shape) -> (Int, Int) {
  (shape.column(spot) * tile_width + tile_width / 2, shape.row(spot) * tile_width + tile_width / 2)
}
