// The picture on one tile, which is 200 units square with (0, 0) at its center.
import /site/src/art/bodies { Body }
import /site/src/art/heads { Head }
import /site/src/art/parts { Handkerchief }
import /site/src/selection
import ./faces { Face, Rim }

pub view TilePicture(face: Face) {
  // This goes on counting past a whole turn, so that the tile always spins the short way round.
  var quarters: Int = face.turns

  task follow_turns {
    restart on face.turns

    @quarters += (face.turns - @quarters + 1).floor_mod(4) - 1
  }

  <svg viewBox="-100 -100 200 200" aria-hidden="true" style.rotate="{@quarters * 90}deg">
    <rect class="card-face" x="-99" y="-99" width="198" height="198" rx="15"/>
    <path class="stitches" d="M-88-88L-16-16M88-88L16-16M88 88L16 16M-88 88L-16 16"/>
    <circle class="rivet" r="6"/>
    for rim in face.rims {
      <g transform="rotate({Int(rim.drawn_on) * 90}) translate(0 -100)">
        // A new partner makes a new element, so both halves begin their stretch together.
        <RimPicture rim={rim} key={rim.joint?.partner else -1}/>
      </g>
    }
  </svg>
}

// A half has its neck on the edge, so a head hangs upside down from the top of a tile.
view RimPicture(rim: Rim) {
  <g
    class="rim"
    class.awake={rim.joint is not none}
    class.unwanted={rim.joint?.is_wanted == false}
    class.dimmed={selection.spotlight?.has(rim.half) == false}
    style.--pace={(rim.joint?.seam else 0) % 7}
  >
    if rim.joint is not none { <path class="halo" d="M-56 0A56 82 0 0 0 56 0"/> }
    if rim.half.part == :head {
      <g transform="rotate(180)"><Head animal={rim.half.animal}/></g>
    } else {
      <Body animal={rim.half.animal}/>
      if rim.joint is not none { <Handkerchief/> }
    }
  </g>
}
