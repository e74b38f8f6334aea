# Reviews

## 2027-01-09, at 4c25222

**No bug found.**

### What was tried

All of this was on the built site in Chromium. No real phone, screen reader or other browser was used.

- **Play.** 138 random games on stops and fresh puzzles, some 6,400 steps of clicks, drags, pins, slides, hints, Undo, Redo and reloads. A separate model read the tiles' spoken labels, and agreed on every turn, swap, pin, slide, "found" figure and win. **Do it** always won within two moves a tile, and took pins out at most once. On boards of up to six tiles, hints marked the fewest pins, by a list of all the solutions.
- **Slow hints.** A search for the worst layouts and pins, over 12,700 boards of nine and twelve tiles. The slowest hint took 161 ms, and every one that took pins out was certain.
- **Codes.** Odd spaces, hyphens and digits, 5,000 leading zeros, a seed that would wrap round, and markup. No refusal saved anything. A code over a puzzle with work on it asked first, and Escape kept that puzzle.
- **Doing it twice.** Double clicks and taps on Next puzzle, a stop, a tile and Undo. Enter held on Hint, a tile, a slide button and Deal another. A second finger during a drag. None cost a star or made a move that wasn't meant.
- **Saves.** Full storage, a save cut short, and a tab that was frozen, or left and reached again by Back, while another played. Both of those tabs caught up.
- **Screens.** Seventeen window sizes, dark mode, and the parade on a phone either way up.

### For the owner to decide

1. **Small phones don't show the board, the census and the buttons together.** Open a Hurricane at 640 × 360. It gets the upright layout, so only the top 32 of the board's 240 pixels are in view, and half of the census has scrolled away by the time the whole board shows. At 360 × 640, the buttons are just below the screen. The tickets name only 390 × 800 and 800 × 370, which both fit.
2. **Following hints by tapping can take more than two moves a tile.** On the Duckless Pond, with four tiles, **Do it** wins in 5 moves. Tapping as the advice says takes 10, since "Turn the tile three times" is one move by **Do it** and three by hand. The rule in README.md doesn't say which it means.
3. **A save that can't be read is dropped without a word.** Cut the text under "progress" short and reload. The page opens on the Garden Gate as if for a new player. README.md gives this limit, and the text is kept under "progress.unread", but nothing on the page tells the player.
4. **A tab that has missed another's save can open the wrong puzzle for a code, without a word.** Put a save with a move on `sneeze-5` into storage without the tab hearing of it, and open `sneeze-6`. Puzzles closes, and `sneeze-5` is on the table. No work is lost. This was seen only by writing to storage directly, since really freezing a tab didn't cause it.
5. **Deal another says "You won't be able to come back to it".** A code now brings the puzzle back, though not its moves.
