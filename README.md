# After the Great Sneeze

This is a tile puzzle in a web page. A sneeze has scattered everybody's heads, and any head will join any body. Swap and turn the tiles until their seams make exactly the creatures on the census, and they'll all go off in a parade. There are twelve stops round the village, fresh puzzles in three sizes, and a field guide of 36 creatures to fill.

It's written in Stet, whose pages are experimental.

## Win your first puzzle

Run this in the project's folder, and open http://127.0.0.1:8080.

    stet run --watch

A first visit opens on the Garden Gate, whose census asks for 1 owl-headed pig. Tap the right-hand tile three times, so that an owl's head meets a pig's body. The advice below the board says "The census is complete.", and a parade follows with your score, "3 moves, no hints". Press **Next puzzle** to go on.

- Tap a tile to turn it, or right-click to turn it back. Drag it onto another to swap them, or choose **Swap** and tap the two.
- Choose **Pin** and tap a tile to pin or unpin it. The four arrow buttons then slide all the pinned tiles together.
- Tap a line of the census to pick out its heads and bodies.
- **Hint** marks a move, and **Do it** makes it.
- To pass a fresh puzzle on, copy the code by its title. **Puzzle code**, in **Puzzles**, opens it in any browser.
- By keyboard, the arrows go from tile to tile, R turns, S picks up and swaps, P pins, Shift with an arrow slides, and H hints. Only the plain arrows, Undo and Redo repeat when held. **How to play** lists the rest.

## The rules

### Winning

- Each inner seam makes at most one creature, from a head and a body. Two heads, two bodies and the outer rim make nothing.
- Any layout that matches the census exactly wins. Creatures that aren't listed aren't allowed, so every census ends with "Nobody else". A line such as "No fish-headed cats" warns of one stray whose halves are on the tiles.
- A won board has no pins, and takes no pins or moves until it's started over.
- A win with no hints earns a star. Hints stay on the score through Undo, Start over and a reload, though Undo and Start over take moves off it. The game after a win begins with none, so its star can still be earned.

### Pins and slides

- A pinned tile is moved only by a slide, Undo, Redo or Start over. If you try to turn or swap it, the advice says why you can't, and any hint or picked tile stays. Dragging a loose tile ends a pick, though, even if the drop is refused.
- Pinning and unpinning aren't moves and cost no star, but each is a step for Undo and Redo. Start over takes every pin out.
- A slide carries every pinned tile one spot, with its pin. In each row, or each column for up and down, the loose tiles fill the remaining spots in their old order. No tile is lost, doubled or turned, and pinned neighbors make what they did.
- A slide is one move, and can win. It's refused, with the reason, if nothing is pinned or a pinned tile would leave the board.

### Hints

A hint leads to a solution that the page has verified. It never suggests a slide, and may take up to a second. A new hint is the first of these that applies:

1. If one swap of loose tiles would win, or one turn of a loose tile by any amount, the hint is such a move, on a board of any size.
2. It leads to the nearest solution that leaves every pinned tile as it lies. Nearness goes by spots and not by moves: a spot counts 2 for the wrong tile, 1 for a tile that only needs turning, and 0 if it's right. With more than six tiles loose, the search may give up and use the nearest that it knows.
3. It marks pins to take out, so that the rest fit a solution. Those are the fewest possible on boards of up to six tiles, and elsewhere as few as it can find. **Do it** takes them out in one step, which is one hint and no move. The advice says "No winning board keeps all these pins" only if that's certain, and otherwise that it couldn't find one.

These hold for all hints:

- A hint to move sees one tile into place, by **Do it** or by your own turn or swap, and pins it in the step that places it. No later hint marks that pin. Unpinning the tile frees it, and a slide makes its pin an ordinary one.
- Whatever is pinned, following the hints wins, with at most one hint that takes pins out and at most two moves a tile. That counts a turn as **Do it** makes it, in one move. By hand, each quarter turn is a move.
- A hint that's showing ends with a slide, a pin changed by hand, Undo, Redo, Start over, a reload or a visit to another puzzle. Asking again counts as another.

### Fresh puzzles and their codes

- There's one fresh puzzle of each size at a time, so a new deal or another's code replaces it.
- A fresh puzzle's title shows its code, which is its size, a hyphen and its seed, as in `sneeze-482637352`. It's in small letters, with no leading zeros, and on a phone it takes the place of "Fresh puzzle". The stops have no codes.
- A code always opens the same census and starting board, and carries none of the sender's play. If you have that very puzzle unfinished, it's taken up where you left it, and otherwise it begins like any other fresh puzzle.
- Codes and saves name a puzzle only by its seed or its stop, so what those deal must never change.
- A seed has one to nine digits, 0 to 9, not counting leading zeros. Capitals, and spaces of any kind at either end, make no difference.
- Any other text is refused, and changes no board and nothing that's saved. Puzzles stays open with the text in the box, and says so until it's edited.

### Asking before work is given up

A puzzle has *work* on it if it isn't won and has moves or your own pins. **Deal another** and a code's **Open** both ask before they replace such a puzzle, and say that its moves and pins will be lost. **Deal another** also gives the code that opens it again from the start. Saying no changes nothing, and leaves Puzzles open with any code in its box. A yes gives up only the puzzle that was asked about, so the page asks again if another tab has meanwhile put work into a different one of that size.

### Saves and tabs

- Boards, pins, best scores and sightings are kept in the browser, but Undo's history isn't. A save from before there were pins opens with pins on just the tiles that hints placed.
- Two tabs on the same puzzle play one game. Each follows the other's moves, pins and hints, and can't undo past them.
- A tab that has missed another's save, as a frozen one can, chooses a puzzle just as if it had heard. That goes for a code, a stop, a size, **Deal another** and **Next puzzle**. So when **Open** closes Puzzles, the code's own puzzle is on the table.
- A browser that's killed can lose a minute of play, and one of two tabs can lose a step if both save in the same instant. A save with one unreadable value starts you afresh, though its text is kept under "progress.unread".

### Screens

- In a window that's wider than it's tall, and at least 640 × 360, the census is beside the board. The whole board, census, advice, buttons and any code are in view without scrolling, whichever tool is chosen. Upright phones and smaller windows may scroll, and so may any window whose text is larger than the usual 16 pixels.
- At 390 pixels wide, with text of up to 32 pixels, every word and button lies within the screen's width, and no words overlap. Only the parade's names cross the edges, as they march on and off. For someone who asks for less motion, the marchers stand in rows on a narrow screen.

## What's proved

These hold for every board, as long as the code finishes without an error.

- **Winning.** A seam makes a creature exactly when a head meets a body, and it's made of those halves. Every inner seam is counted once. A game is won exactly when the counts match the census, which is also exactly when each line is met and there are no strays.
- **Moves.** No move loses or doubles a tile. Until a game is won, any loose tile can be turned and any two swapped, which changes just those spots. A quarter turn carries each half one side clockwise. All other turns and swaps are refused, and change nothing.
- **Pins.** No turn, swap, pinning or hint moves a pinned tile, and a won game has no pins. A slide is made or refused as the rules say, carries each pinned tile one spot, turns no tile, and keeps what pinned neighbors make.
- **Hints.** A game that isn't won always has a hint, which leads to a solution and takes a win that's one move away. A hinted move is legal, keeps the pins, and disturbs no tile that's already right. While their solution fits the pins, hints switch to a further one only to win at once. Following them wins within the limits above.
- **Taking pins out.** A hint marks just the pins that its solution needs out, and never a hint's own. It's certain that pins can't win only if they can't. With six or fewer tiles loose, it either keeps the pins or is certain.
- **Saves.** A save records the game that it's given, which can be taken up again with the same layout, moves and pins, and with hints that lead where they did. It never lowers an unfinished game's count of hints, and leaves other boards alone, apart from the last fresh one of its size. A best score comes only from a win at that stop, and never gets worse. The field guide gains just the creatures of a won board, and loses none.
- **Codes.** Every fresh puzzle with a seed of up to nine digits has a code, which reads back as the same size and seed. Nothing else is read as a code, apart from capitals, leading zeros and spaces at the ends.
- **Asking first.** However a puzzle is chosen, the page opens it only if it has found no work to lose, or you've said yes to a question. Until then a code saves nothing, and text that isn't a code never does. Only this item is about the page itself, and it rests on Stet's experimental model of a page.

The dealer and the search for the nearest solution aren't proved, and the search round the pins is proved only to miss nothing. Their answers are checked on every call instead, and it's proved that none is used unchecked. So each puzzle has a solution and doesn't begin solved, and each hint's solution keeps the pins that it doesn't mark.

## What's only tested

- The dealer succeeds, and each stop and seed deals what it always has.
- A hint's solution is the nearest, and it marks the fewest pins. Small boards are compared with every solution, and large ones are tried only near a win.
- A hint takes under a second. No board that was tried left a hint uncertain, so that advice is tested only with the search cut short.
- A slide puts the loose tiles where the rules say.
- The page calls on the right rule, counts hints, pins a hint's tile, ends a hint, undoes, redoes, starts over and saves after each step. Generated sessions on the first two stops, in one tab and in two, are compared with a plain model.
- The code on the screen is the puzzle's own, a new deal's seed fits in a code, untidy codes are accepted, and a code puts its own puzzle on the table.
- A tab that missed a save acts like one that heard it, and each puzzle whose work goes has had its own question.
- Everything that's shown is only tested, including words, figures, stars, layouts and animations. So are the mouse, touch, the keys, when a sound plays, and opening old or damaged saves.

The page has been tried only in Chromium, with one set of fonts, and not on a real phone or with a screen reader. No test looks at colors other than the creatures' rings, and nobody has listened to the sound.

## Working on it

    stet test              # runs the tests, some of which need Chromium
    stet test --scripts    # also runs test/ on the built site, which needs Python 3.10
    stet prove             # proves the claims
    stet release           # writes the site to site/dist

| In site/ | What's there |
|-|-|
| src/rules | These are the rules, the dealer and the searches. goals.stet chooses the solution that hints lead to. |
| src/levels.stet, choices.stet, codes.stet, lore.stet | These hold the stops, the fresh puzzles, their codes and the field guide's words. |
| src/play.stet, choosing.stet, taps.stet, selection.stet, sound.stet | These run the game on the table, and choose the next. |
| src/progress.stet, saving.stet | These say what's saved, save it, and follow other tabs. |
| src/app.stet, src/views, src/art, styles | These draw the page. styles/layouts.css says which window gets which layout. |

The page uses Stet's look, icons, dialogs, shortcuts, extra/undo, and the drag helper from extra/sortable. It leaves out `Sortable` itself, which inserts a row and shifts the rest, where this game swaps two tiles. It has no toasts or tooltips, since advice stays in one line below the board, where a finger doesn't have to hover.
