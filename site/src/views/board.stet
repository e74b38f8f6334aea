import /site/src/play
import ./faces { Face, faces_of }
import ./tile { TilePicture }

pub view Board() {
  live faces = faces_of(play.game)

  <div class="cloth-mat" style.--columns={play.shape.columns} style.--rows={play.shape.rows}>
    <div id="board" class="board" role="group" aria-label="Tiles">
      for face in @faces { <TileButton face={face}/> }
    </div>
  </div>
}

view TileButton(face: Face) {
  <button
    id="spot-{face.spot}"
    class="tile plain"
    aria-label={face.label()}
    style.--column={face.column}
    style.--row={face.row}
    on.click={play.make(:turn(face.spot, 1))}
    on.contextmenu.prevent={play.make(:turn(face.spot, 3))}
  >
    <TilePicture face={face}/>
  </button>
}
