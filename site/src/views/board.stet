// The tiles, and the ways to handle them.
import icons { Icon }
import page
import extra/sortable/dragging { Point }
import widgets/shortcuts { Listener }
import /site/src/play
import /site/src/selection
import /site/src/taps
import ./faces { Face, faces_of }
import ./hint { HintMarks, UnpinMarks }
import ./keys
import ./tile { TilePicture }

// A press that slips by fewer pixels than this is still a tap.
const slip = 12.0

// A tile that's being dragged, how far it has gone in pixels, and the spot that it's over.
data Carry { tile: Int, offset: Point = Point { x: 0.0, y: 0.0 }, over: Int? = none }

pub view Board() {
  var pressed_at = Point { x: 0.0, y: 0.0 }
  var carry: Carry? = none

  // The browser sends a click at the end of a drag, which mustn't turn the tile.
  var has_dragged = false

  // Tab stops at just this tile, and the arrow keys reach the rest.
  var current_tile = play.game.layout.pieces[0].tile
  var listener = Listener()

  live faces = faces_of(play.game)
  live drag = dragging.drag<Int>(
    on.lift: lift(value),
    on.follow: follow(),
    on.drop: drop(),
    on.cancel: @carry = none,
  )

  task abandon_on_escape {
    run while @carry is not none

    await Window.wait_for_key("Escape")
    @drag.stop()
    @carry = none
  }

  fn press(tile: Int, event: PointerEvent) {
    if play.is_won or not @drag.begin(tile, event.handle, on_handle: true) { return }
    @pressed_at = Point { x: event.client_x, y: event.client_y }
    @has_dragged = false
  }

  fn click(spot: Int, event: PointerEvent) {
    is_from_keyboard = event.click_count == 0
    if is_from_keyboard or not @has_dragged {
      taps.tap(spot)
      keys.focus_spot(spot)
    }

    @has_dragged = false
  }

  // A finger that rests on a tile before dragging it also asks for the context menu.
  fn right_click(spot: Int) {
    if not @drag.is_pressed { play.make(:turn(spot, 3)) }
  }

  fn lift(tile: Int) {
    @carry = Carry { tile }
    follow()
  }

  fn follow() {
    held = @carry else return
    offset = Point { x: @drag.pointer.x - @pressed_at.x, y: @drag.pointer.y - @pressed_at.y }
    if offset.x.hypot(offset.y) >= slip { @has_dragged = true }
    if not @has_dragged { return }
    spot = play.game.layout.spot_of(held.tile)
    if play.game.is_pinned(spot) { return selection.refuse(:pinned(spot)) }
    selection.put_down()
    @carry = Carry { tile: held.tile, offset, over: spot_under(@drag.pointer) }
  }

  fn drop() {
    held = @carry.take() else return
    play.make(:swap(play.game.layout.spot_of(held.tile), held.over else return))
  }

  <div class="cloth-mat" style.--columns={play.shape.columns} style.--rows={play.shape.rows}>
    <div id="board" class="board" role="group" aria-label="Tiles">
      for face in @faces {
        <TileButton
          face={face}
          carry={@carry}
          tabindex={if face.tile == @current_tile { 0 } else { -1 }}
          on.focus={@current_tile = face.tile}
          on.keydown={
            if @listener.press(event, keys.tile_keys()) is some(key) {
              keys.press_on_tile(key, face.spot, event.repeat)
            }
          }
          on.pointerdown={press(face.tile, event)}
          on.click={click(face.spot, event)}
          on.contextmenu.prevent={right_click(face.spot)}
        />
      }
      if play.hinted_move is some(move) { <HintMarks move={move} shape={play.shape}/> }
      if play.hint is some(:unpin(spots, _)) { <UnpinMarks spots={spots} shape={play.shape}/> }
      <p class="atchoo" aria-hidden="true">"Atchoo!"</p>
    </div>
  </div>
}

fn spot_under(pointer: Point) -> Int? {
  board = try page.rect("#board")
  column = (pointer.x - board.x) / board.width * F64(play.shape.columns)
  row = (pointer.y - board.y) / board.height * F64(play.shape.rows)
  play.shape.spot_at(try column.floor().to_int(), try row.floor().to_int())
}

view TileButton(face: Face, carry: Carry?, ...button) {
  live offset = if carry?.tile == face.tile and not face.is_pinned { carry?.offset } else { none }

  <button
    id="spot-{face.spot}"
    class="tile plain"
    class.lifted={@offset is not none}
    class.target={@offset is none and carry?.over == face.spot and not face.is_pinned}
    class.pinned={face.is_pinned}
    class.picked={selection.picked == face.spot}
    aria-label={face.label()}
    style.--column={face.column}
    style.--row={face.row}
    style.--dx="{@offset?.x else 0.0}px"
    style.--dy="{@offset?.y else 0.0}px"
    ...
  >
    <TilePicture face={face}/>
    if face.is_pinned { <span class="pin"><Icon name={icons.pin}/></span> }
  </button>
}
