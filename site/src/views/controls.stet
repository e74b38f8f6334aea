// The line of advice and the buttons below the board.
import icons { Icon }
import /site/src/play
import /site/src/rules/shape { Side }
import /site/src/selection { Refusal }
import /site/src/taps
import ./hint { describe_hint, describe_unpinning, place }
import ./parade { NextButton, parade_delay }

pub view Controls() {
  <p class="advice" role="status">{advice()}</p>

  // The marks are only a picture, and their places would make the advice too long for a phone.
  <p class="marked sr-only" role="status">
    if play.hint is some(:unpin(spots, _)) {
      "Marked: {spots.map(spot => place(spot, play.shape)).join("; ")}."
    }
  </p>
  <div class="controls">
    <div class="tools" role="group" aria-label="What a tap does">
      <button aria-pressed={taps.tool == :turn} on.click={taps.use_tool(:turn)}>
        <Icon name={icons.rotate_cw}/>"Turn"
      </button>
      <button aria-pressed={taps.tool == :swap} on.click={taps.use_tool(:swap)}>
        <Icon name={icons.arrow_left_right}/>"Swap"
      </button>
      <button aria-pressed={taps.tool == :pin} on.click={taps.use_tool(:pin)}>
        <Icon name={icons.pin}/>"Pin"
      </button>
    </div>
    <button disabled={not play.can_undo} on.click={play.undo()}>
      <Icon name={icons.undo_2}/><span class="label">"Undo"</span>
    </button>
    <button disabled={not play.can_start_over} on.click={play.start_over()}>
      <Icon name={icons.skip_back}/><span class="label">"Start over"</span>
    </button>
    if play.is_won {
      <Onward/>
    } else {
      <button class="hint-button" on.click={play.show_or_follow_hint()}>
        <Icon name={icons.lightbulb}/>
        if play.hint is none { "Hint" } else { "Do it" }
      </button>
    }
  </div>
  if taps.tool == :pin { <SlideButtons/> }
}

// They're never disabled, so that a press that's refused can be told why.
view SlideButtons() {
  <div class="slides" role="group" aria-label="Slide the pinned tiles">
    for side in [Side.left, Side.top, Side.bottom, Side.right] {
      <button
        class="round {side.name}"
        aria-label="Slide {direction(side)}"
        on.click={play.slide(side)}
      >
        <Icon name={icons.arrow_up}/>
      </button>
    }
  </div>
}

table direction(side: Side) -> Str {
  :top    => "up"
  :right  => "right"
  :bottom => "down"
  :left   => "left"
}

// This takes the Hint button's place, so it waits a moment, or one click too many would skip the
// parade.
view Onward() {
  var is_ready = false

  task get_ready {
    await sleep(parade_delay)
    @is_ready = true
  }

  <NextButton disabled={not @is_ready}/>
}

fn advice() -> Text {
  if play.is_won { return "The census is complete." }
  if selection.refusal is some(refusal) { return describe_refusal(refusal) }
  if selection.picked is not none { return "Now choose the tile to swap it with." }
  if play.hinted_move is some(move) { return describe_hint(move, play.shape) }
  if play.hint is some(:unpin(spots, is_certain)) {
    return describe_unpinning(spots.size, is_certain)
  }

  if selection.spotlight is some(creature) {
    return "Showing {creature.head.name} heads and {creature.body.name} bodies."
  }

  match taps.tool {
    :turn => "Tap a tile to turn it. Drag it onto another to swap."
    :swap => "Tap two tiles to swap them."
    :pin => "Tap a tile to pin or unpin it. The arrows slide the pinned ones."
  }
}

fn describe_refusal(refusal: Refusal) -> Text {
  match refusal {
    :pinned(spot) => "The tile at {place(spot, play.shape)} is pinned. Unpin it to turn or swap it."
    :nothing_pinned => "Nothing is pinned, so there's nothing to slide."
    :no_room(side) => "Sliding {direction(side)} would take a pinned tile off the board."
  }
}
