# After the Great Sneeze

A tile puzzle in a web page. A sneeze has scattered everybody's heads, and any head will join any body. Swap and turn the tiles until their seams make exactly the creatures on the census, and they'll all go off in a parade. There are twelve stops round the village, fresh puzzles in three sizes, and a field guide of 36 creatures to fill.

It's written in Stet, whose pages are experimental, and has been tried only in Chromium.

    stet run --watch       # serves it at http://127.0.0.1:8080
    stet test              # runs the tests, some of which need Chromium
    stet test --scripts    # also checks the animations, rings, sound, selecting a code, hints' waits, wide windows and large text, which needs Python 3.10
    stet prove             # proves the claims
    stet release           # writes the site to site/dist

## Playing

- Tap a tile to turn it, or right-click to turn it back. Drag it onto another to swap them, or choose **Swap** and tap the two.
- Choose **Pin** and tap a tile to pin or unpin it. The four arrow buttons that then show slide all the pinned tiles together.
- Tap a line of the census to pick out its heads and bodies.
- **Hint** marks a move, and **Do it** makes it. One hint sees one tile into place, and pins it. A win with no hints earns a star.
- To pass a fresh puzzle on, copy the code by its title. **Puzzle code**, in **Puzzles**, opens it in any browser.
- By keyboard, the arrows go from tile to tile, R turns, S picks up and swaps, P pins, Shift with an arrow slides, and H hints. Only the plain arrows, Undo and Redo repeat when held. **How to play** lists the rest.

## The rules

- Each inner seam makes at most one creature, from a head and a body. Two heads, two bodies and the outer rim make nothing.
- The counts must match exactly. A creature that isn't listed isn't allowed, so every census ends with "Nobody else". A line such as "No fish-headed cats" warns of one stray whose halves are on the tiles.
- Any layout with the right census wins. A board that's won takes no more moves until it's started over.
- There's one fresh puzzle of each size at a time. **Deal another** asks before it gives up one that has moves or pins on it. It says that those will be lost, and gives the code that opens that puzzle again from the start.

### Pins and slides

- A pinned tile can't be turned or swapped. The advice says why, and nothing else changes: a hint stays, and so does a tile that's been picked up. Only a slide moves a pinned tile, apart from Undo, Redo and Start over.
- Dragging a loose tile ends a pick, though, even if the drop is refused.
- Pinning and unpinning aren't moves and cost no star, but each is a step for Undo and Redo. Start over takes every pin out. A won board has no pins and takes none.
- A slide carries every pinned tile one spot, with its pin. In each row, or each column for up and down, the loose tiles fill the remaining spots in their old order. It never loses, doubles or turns a tile, or changes what pinned neighbors make.
- A slide is one move, and can win. It's refused, with the reason, if nothing is pinned or a pinned tile would leave the board.

### Hints

- Hints come from a solution that the page has verified, and never suggest a slide. A hint may take up to a second.
- If one swap of loose tiles would win, or one turn of a loose tile by one, two or three quarters, a new hint is such a move. That holds on a board of any size, whatever the hints were leading to.
- Otherwise the page looks for the nearest solution that leaves every pinned tile as it lies. "Nearest" goes by spots, and doesn't mean the fewest moves: a spot counts 2 if it has the wrong tile, 1 if its tile only needs turning and 0 if it's right, and the lowest total is nearest. With more than six tiles loose, that search may give up, and the hints then lead to the nearest that it knows.
- If it finds none, the hint marks pins to take out, and **Do it** takes them all out in one step, which is one hint and no move. The remaining pins fit a verified solution. It marks the fewest possible on boards of up to six tiles, and elsewhere as few as it can find.
- The advice says "No winning board keeps all these pins" only if that's certain, and otherwise that it couldn't find one.
- When a hint's tile reaches its place, by **Do it** or by the player's own turn or swap, it's pinned in that same step. No later hint marks that pin. Unpinning the tile frees it, and a slide makes its pin an ordinary one.
- Whatever is pinned, following the hints wins, with at most one hint that takes pins out and at most two moves a tile. That counts each turn as **Do it** makes it, as one move however far it goes.
- A hint that's showing ends with a slide, a pin changed by hand, Undo, Redo, Start over, a reload or a visit to another puzzle. Asking again counts as another.
- Hints stay on a game's score through Undo, Start over and a reload, though Undo and Start over take moves off it. After a win, the next game begins with none, so a stop that was won with hints can still earn its star.

### Codes

- A fresh puzzle shows its code with its title: its size, a hyphen and its seed, as in `sneeze-482637352`, in small letters and with no leading zeros. The stops have none. On a phone, it takes the place of the words "Fresh puzzle".
- The code that a puzzle shows always opens that same puzzle, with the same census and starting board. It carries none of the sender's play.
- A seed has one to nine digits, 0 to 9. Leading zeros don't count toward the nine, so `sneeze-0482637352` opens `sneeze-482637352`. Capitals, and spaces of any kind at either end, make no difference.
- Anything else is refused, and changes no board and nothing that's saved. Puzzles stays open with the text in the box, and says so until the text is edited.
- If the player has that very puzzle under way, it's taken up where they left it. Otherwise it begins on its starting board, and is a fresh puzzle like any other.
- So it replaces any other fresh puzzle of its size. If that one is unfinished and has moves or pins on it, **Open** asks first, as **Deal another** does. Saying no changes nothing, and Puzzles stays open with the code in the box.

### Screens

- In a window that's wider than it's tall, and at least 640 × 360, the census is beside the board. The whole board, census, advice, buttons and any code are in view without scrolling, whichever tool is chosen. That's with the browser's usual text size of 16 pixels.
- Upright phones and smaller windows may scroll, and so may any window with larger text.
- At 390 pixels wide, with text of up to 32 pixels, every word and button lies within the screen's width, and no words overlap. The page scrolls down instead. Only the parade's names cross the edges, as they march on and off. For someone who asks for less motion, the marchers stand in rows on a narrow screen.

### Saves

- Boards, pins, best scores and sightings are kept in the browser. Undo's history isn't. A save from before there were pins opens with pins on just the tiles that hints placed.
- Two tabs on the same puzzle play one game: each follows the other's moves, pins and hints, and can't undo past them.
- A tab that has missed another's save, as a frozen one can, chooses a puzzle just as it would if it had heard. That goes for a code, a stop, a size, **Deal another** and **Next puzzle**. So when **Open** closes Puzzles, the code's own puzzle is on the table.
- A yes gives up only the puzzle that was asked about. If another tab has meanwhile put work into a different one of that size, the page asks again.
- A save or a code names its puzzle only by its stop or its seed, so what those deal must never change.
- Saving has limits. A browser that's killed can lose a minute of play, and one of two tabs can lose a step if both save in the same instant. A save with one unreadable value starts the player afresh, though its text is kept under "progress.unread".

## What's proved

The claims are in site/src/rules, codes.stet, progress.stet, play.stet and app.stet. They hold for every board, as long as the code finishes without an error.

All but the last two are about the rules alone. That the page calls on the right rule, counts the hints, writes to the browser's storage and draws the result is only tested.

**Seams and winning**

- A seam makes a creature exactly when a head meets a body there, and it's made of those two halves. Every inner seam is counted once, and both of its tiles agree on what it makes.
- A game is won exactly when each of the 36 kinds of creature is on as many seams as the census wants. That's also exactly when every line of the census is met and there are no strays.

**Moves and pins**

- A move never loses or doubles a tile. A turn or a swap changes only the spots that it names, and a quarter turn carries each half one side clockwise.
- Until a game is won, any loose tile can be turned and any two can be swapped, and each such move changes the board. All other turns and swaps are refused, and change nothing.
- No turn or swap moves a pinned tile, and nor does pinning, unpinning or asking for a hint. A won game has no pins.
- A slide is made exactly when something is pinned and every pinned tile has a spot to go to. It's one move, and carries each pinned tile one spot with an ordinary pin. It loses, doubles and turns no tile, and pinned neighbors make what they did. Where the loose tiles go is only tested.

**Hints**

- A game that isn't won always has a hint, and hints lead to a solution.
- If one turn or swap of loose tiles would win, a new hint is such a move.
- If the hint is a move, that solution keeps every pinned tile as it lies. The move is legal, and fetches the right tile to its spot or turns it the right way round. It disturbs no tile that's already right.
- As long as their solution fits the pins, hints never switch to one that's further away, except to win in one move.
- A hint that takes pins out marks just those that its solution needs out, and never a pin that a hint put in. That they're the fewest is only tested.
- A hint is certain that pins can't win only if no layout at all keeps them and wins. With six or fewer tiles loose, it either finds such a layout or is certain.
- From any layout, whatever is pinned, following the hints wins, with at most one hint that takes pins out. That takes at most two moves a tile if each turn is made in one go, as **Do it** makes it. By hand it can take more, since each quarter turn is a move.

**Saves**

- A save records the layout, pins and moves that it's given, and where the hints were leading. It records the count of hints too, and never lowers it for a game that's under way.
- A saved game can be taken up again on the same puzzle, with the same layout and moves, and its hints lead where they did. Unless it's won, it has the player's pins, and a hint's pin on each tile that a hint placed and that's still there.
- A save leaves every other board alone, except that a fresh puzzle replaces the last of its size.
- A best score comes only from a won game that's saved under that stop, has that game's moves and hints, and never gets worse. The field guide gains just the creatures of a board that's won, and loses none.

**Codes**

- Every fresh puzzle with a seed of up to nine digits has a code, and a stop has none. Reading the code gives back the same size and seed, which are all that a puzzle is dealt from.
- Nothing is read as a code but a size, a hyphen and the digits of such a seed, apart from capitals and spaces at the ends. That untidy codes are accepted is only tested.

**Asking first**

These two cover the page itself, and rest on Stet's experimental model of a page. "Work" here means moves or the player's pins on an unfinished puzzle. The words of each question are only tested.

- The page deals a new fresh puzzle only if it has found no work on one of that size, or the player has said yes to a question.
- Opening a code saves nothing unless the code can be read, and either the page has found no work on another puzzle of that size or the player has said yes to a question. That the code's own puzzle then goes on the table is only tested.

## What's checked as it runs

The dealer and the search for the nearest solution aren't proved. The search that fits a solution round the pins is proved to miss none, but not that what it finds is right. It's proved that nothing from any of them is used until it has passed these checks.

- On every deal, the puzzle has a solution and doesn't start out solved.
- On every hint, the layout that it leads to is a solution, and keeps the pins that the hint doesn't mark.

## What's only tested

- That the dealer succeeds, for the twelve stops and for generated seeds.
- That each stop and seed still deals what it always has. The twelve stops are written out, 1,500 seeds are covered by checksums, and a real save is opened in the page.
- That the search finds the nearest solution. On boards of up to four tiles, it's compared with trying every layout. On larger ones, it's tested on generated boards that are two moves from a win.
- That a hint marks the fewest pins, and leads to the nearest solution that keeps them. On each stop of up to six tiles, every set of pins on two layouts is compared with a list of all the solutions.
- Where a slide puts the loose tiles. Every set of pins on every shape of board is slid each way, beside a plain model.
- That a hint takes under a second, in test/waits.py. On some 5,800 generated boards, timed once by hand and not on a phone, the slowest took 350 ms, and every hint that took pins out was certain. So the advice that a hint couldn't find a winning board is tested only in the rules and as words, with the search cut short.
- Counting hints, pinning a hint's tile as it lands, ending a hint, Undo, Redo, Start over, and that the page saves the game in hand after each step, under the right puzzle. Generated sessions on the first two stops, in one tab and in two, are compared with a plain model of the rules above.
- That the code on the screen is that of the puzzle on the table, that a new deal's seed fits in a code, and that the box passes its text on and shows the refusal. That a code takes up a puzzle that's under way, begins any other afresh, and gives the same tiles in another browser. The refusal is marked as an alert, but no screen reader has been tried.
- That a tab that has missed a save asks, shows and saves what one that heard it does, and that each puzzle whose work goes has had its own question. The ways to choose a puzzle are tried against another tab's puzzle that's untouched, turned, pinned or won.
- Everything on the screen, including the stars and the figures beside the census. One test works those figures out again from where the heads and bodies are drawn, and another reads each hint back from its marks. Others cover the mouse, touch, keys that are pressed or held, interrupted drags, damaged and older saves, two tabs, small windows, and every puzzle size on a phone either way up.
- That a wide window shows the whole game, in test/sideways.py. It tries every stop, each fresh size and each tool, in the windows on either side of each of the style sheets' breakpoints. Only one set of fonts has been tried.
- That large text fits a phone, in test/large_text.py. It measures each word and button on the page, in its panels and questions and in the parade, at five text sizes.
- That creatures open their eyes, blink, stretch and march off, and keep still for someone who asks for less motion. Page tests hold animations still, so test/motion.py measures them on the built site.
- That a stray's ring is red and dashed and a wanted creature's green, that a move makes a tone only while the sound is on, and that one click selects a whole code, in test/senses.py. That each animal's head and body have a detail of their own, such as the goat's horns.

No test looks at the other colors, or at what the sound is like, and nobody has listened to it.

## Where things are

| In site/ | |
|-|-|
| src/rules | The rules, the dealer and the searches, with no vars or views. guides.stet chooses the solution that hints lead to |
| src/levels.stet, choices.stet, codes.stet, lore.stet | The stops, the fresh puzzles, their codes and the field guide's words |
| src/play.stet, progress.stet, sound.stet | The game in hand, what's saved, and the noises |
| src/views, src/art, styles | The page, its SVG drawings and its style sheets |

The page uses Stet's look, icons, dialogs, shortcuts, extra/undo, and the drag helper from extra/sortable. It leaves out `Sortable` itself, which inserts a row and shifts the rest, where this game swaps two tiles. It has no toasts or tooltips, since advice stays in one line below the board, where a finger doesn't have to hover.
