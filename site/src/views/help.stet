import widgets/shortcuts
import /site/src/art/figures { Figure }
import /site/src/art/heads { Head }
import /site/src/rules/animals { Creature }
import ./keys
import ./panel { Panel }

pub view Help(on.close) {
  <Panel
    title="How to play"
    subtitle="Swap and turn the tiles until the seams make just what the census lists."
    on.close={on.close()}
  >
    <ul class="lessons">
      <Lesson
        title="Any head joins any body"
        detail="They wake up where two tiles meet, whichever way up they are. The outer rim makes nothing."
      >
        <ellipse class="halo" rx="56" ry="82"/>
        <g class="awake"><Figure creature={Creature { head: :cat, body: :fish }}/></g>
      </Lesson>
      <Lesson
        title="Two heads sleep on"
        detail="They never join, and nor do two bodies. Use that for the seams that you don't need."
      >
        <g transform="translate(0 -7) scale(0.9)"><Head animal={:pig}/></g>
        <g transform="rotate(180) translate(0 -7) scale(0.9)"><Head animal={:goat}/></g>
      </Lesson>
      <Lesson
        title="The counts must be exact"
        detail="A dashed red ring marks a stray, or a kind that has too many. Any layout with the right census wins."
      >
        <g class="awake unwanted">
          <ellipse class="halo" rx="56" ry="82"/>
          <Figure creature={Creature { head: :frog, body: :owl }}/>
        </g>
      </Lesson>
    </ul>
    <h3 class="eyebrow">"Pins, slides and hints"</h3>
    <ul class="notes">
      <li>
        <b>"Pin what's settled"</b>
        <p>
          "Choose Pin and tap a tile, or press P, to pin or unpin it. A pinned tile can't be turned or swapped. Pins aren't moves and cost no star. Undo takes one back, and Start over takes them all out."
        </p>
      </li>
      <li>
        <b>"Slide them together"</b>
        <p>
          "Shift with an arrow key, or an arrow button while Pin is chosen, slides all the pinned tiles one spot, unless one would leave the board. The loose tiles fill the gaps in their old order, and nothing turns. That's one move."
        </p>
      </li>
      <li>
        <b>"Hints keep your pins"</b>
        <p>
          "If a hint can't find a win that keeps them all, it marks some, and Do it takes those out. A hint pins the tile that it puts in place, and later hints leave that pin alone unless you unpin or slide it. Any hint costs the star."
        </p>
      </li>
    </ul>
    <h3 class="eyebrow">"Passing a puzzle on"</h3>
    <p class="note">
      "Each fresh puzzle shows a code by its title, which anyone can enter in Puzzles to open the same puzzle."
    </p>
    <h3 class="eyebrow">"Keys"</h3>
    <div class="key-lists">
      <shortcuts.Sheet commands={keys.tile_keys()}/>
      <shortcuts.Sheet commands={keys.game_keys()}/>
    </div>
  </Panel>
}

// Its children are drawn on the seam between two tiles.
view Lesson(title: Str, detail: Str, children: view()) {
  <li>
    <svg viewBox="-80 -92 160 184" aria-hidden="true">
      <rect class="card-face" x="-78" y="-90" width="156" height="89" rx="12"/>
      <rect class="card-face" x="-78" y="1" width="156" height="89" rx="12"/>
      children()
    </svg>
    <b>{title}</b>
    <p>{detail}</p>
  </li>
}
