# After the Great Sneeze

A tile puzzle in a web page. A sneeze has scattered everybody's heads, and any head will join any body. Swap and turn the tiles until their seams make exactly the creatures on the census, and they'll all go off in a parade. There are twelve stops round the village, fresh puzzles in three sizes, and a field guide of 36 creatures to fill.

It's written in Stet, whose pages are experimental, and has been tried only in Chromium.

    stet run --watch    # serves it at http://127.0.0.1:8080
    stet test           # runs the tests, some of which need Chromium
    stet prove          # proves the claims
    stet release        # writes the site to site/dist

## Playing

- Tap a tile to turn it, or right-click to turn it back. Drag it onto another to swap them, or choose **Swap** and tap the two.
- Tap a line of the census to pick out its heads and bodies.
- **Hint** marks a move, and **Do it** makes it. One hint sees one tile into place. A win with no hints earns a star.
- By keyboard, the arrows go from tile to tile, R turns, S picks up and swaps, and H hints. **How to play** lists the rest.

## The rules

- Each inner seam makes at most one creature, from a head and a body. Two heads, two bodies and the outer rim make nothing.
- The counts must match exactly. The brief doesn't say whether a creature that isn't listed is allowed. Here it isn't, so every census ends with "Nobody else". A line such as "No fish-headed cats" warns of one stray whose halves are on the tiles.
- Any layout with the right census wins. A board that's won takes no more moves until it's started over.
- Hints come from a solution that the page has verified. It looks for the one nearest to the player's layout. On a large board that search may give up, and the hints then lead to the nearest that it knows.
- Hints stay on a game's score through Undo, Start over and a reload.
- Boards, best scores and sightings are kept in the browser. Undo's history isn't. If two tabs play the same puzzle, the last to save is the one that's kept.

## What's proved

These claims are in site/src/rules, and hold for every board, on calls that return.

- A seam makes a creature exactly when a head meets a body there, and it's made of those two halves. Every inner seam is counted once, and both of its tiles agree on what it makes.
- A game is won exactly when each of the 36 kinds of creature is on the board as many times as the census wants.
- A move never loses or doubles a tile, and changes only the spots that it names. A move is refused only if it's off the board, does nothing, or comes after the win.
- No puzzle exists without a solution, or starts out solved. The dealer isn't proved, so this is checked on every deal.
- The layout that hints lead to is always a solution. The search isn't proved, so what it finds is checked on every hint.
- A game that isn't won always has a hint. A hint's move is legal, brings the board strictly nearer to that solution, and disturbs no tile that already matches it. Asking for a hint never changes to a solution that's further away.

## What's only tested

- Which half a turned tile shows on each side.
- That the dealer succeeds, for the twelve stops and for generated seeds, and that hints win each stop in at most two moves a tile.
- That the search finds the nearest solution. On boards of up to four tiles, it's compared with trying every layout.
- Everything on the screen, including the figures beside the census. One test works those out again from where the heads and bodies are drawn. Others cover the mouse, touch, keys, interrupted drags, Undo, scores, saving, damaged saves, two tabs and small windows.

The blinking, stretching and marching have no tests, and were only looked at in still pictures. Nobody has listened to the sound.

## Where things are

| In site/ | |
|-|-|
| src/rules | The rules, the dealer and the search, with no vars or views |
| src/levels.stet, choices.stet, lore.stet | The stops, the fresh puzzles and the field guide's words |
| src/play.stet, progress.stet, sound.stet | The game in hand, what's saved, and the noises |
| src/views, src/art, styles | The page, its SVG drawings and its style sheets |

The page uses Stet's look, icons, dialogs, shortcuts, extra/undo, and the drag helper from extra/sortable. It leaves out `Sortable` itself, which inserts a row and shifts the rest, where this game swaps two tiles. It has no toasts or tooltips, since advice stays in one line below the board, where a finger doesn't have to hover.
