# Reviews

## 2027-01-09, at 4c25222

**No bug found.**

### What was tried

All of this was on the built site in Chromium. No real phone, screen reader or other browser was used.

- **Play.** 138 random games on stops and fresh puzzles, some 6,400 steps of clicks, drags, pins, slides, hints, Undo, Redo and reloads. A separate model read the tiles' spoken labels, and agreed on every turn, swap, pin, slide, "found" figure and win. **Do it** always won within two moves a tile, and took pins out at most once. On boards of up to six tiles, hints marked the fewest pins, by a list of all the solutions.
- **Slow hints.** A search for the worst layouts and pins, over 12,700 boards of nine and twelve tiles. The slowest hint took 161 ms, and every one that took pins out was certain.
- **Codes.** Odd spaces, hyphens and digits, 5,000 leading zeros, a seed that would wrap round, and markup. No refusal saved anything. A code over a puzzle with work on it asked first, and Escape kept that puzzle.
- **Doing it twice.** Double clicks and taps on Next puzzle, a stop, a tile and Undo. Enter held on Hint, a tile, a slide button and Deal another. A second finger during a drag. None cost a star or made a move that wasn't meant.
- **Saves.** Full storage, a save cut short, and a tab that was frozen, or left and reached again by Back, while another played. Both of those tabs caught up.
- **Screens.** Seventeen window sizes, dark mode, and the parade on a phone either way up.

### For the owner to decide

1. **Small phones don't show the board, the census and the buttons together.** Open a Hurricane at 640 × 360. It gets the upright layout, so only the top 32 of the board's 240 pixels are in view, and half of the census has scrolled away by the time the whole board shows. At 360 × 640, the buttons are just below the screen. The tickets name only 390 × 800 and 800 × 370, which both fit.
2. **Following hints by tapping can take more than two moves a tile.** On the Duckless Pond, with four tiles, **Do it** wins in 5 moves. Tapping as the advice says takes 10, since "Turn the tile three times" is one move by **Do it** and three by hand. The rule in README.md doesn't say which it means.
3. **A save that can't be read is dropped without a word.** Cut the text under "progress" short and reload. The page opens on the Garden Gate as if for a new player. README.md gives this limit, and the text is kept under "progress.unread", but nothing on the page tells the player.
4. **A tab that has missed another's save can open the wrong puzzle for a code, without a word.** Put a save with a move on `sneeze-5` into storage without the tab hearing of it, and open `sneeze-6`. Puzzles closes, and `sneeze-5` is on the table. No work is lost. This was seen only by writing to storage directly, since really freezing a tab didn't cause it.
5. **Deal another says "You won't be able to come back to it".** A code now brings the puzzle back, though not its moves.

## 2027-01-09, second review, at 791826d

**No bug found.** This looked where the first review didn't, and its five points still stand.

### What was tried

The page was tried as built, in Chromium. No real phone, screen reader or other browser was used.

- **The dealer.** 300,000 seeds of each size, run natively, all dealt a puzzle. The tests that can run as JavaScript pass there too.
- **The whole walk.** All twelve stops and four fresh puzzles, by hints and Next puzzle. Each parade matched its census, and the scores and the field guide matched the parades.
- **Keys.** Hint, Undo, turns and slides do nothing behind a panel or a question, or from the code box. Caps Lock, Ctrl, Alt and Meta, keys after the focused button is disabled, and Escape or Enter held over two dialogs did no harm. 300 keys with no pause left the same board as with pauses.
- **Drags and taps.** Keys and the wheel during a drag, drops on buttons, long presses, and taps that slip. Then 6,000 random presses, drags, keys and turns of the screen, with animations on. There was no error or stuck tile, and each session's last board came back after a reload.
- **Saves.** With storage blocked, the page says that it can't save, and keeps the boards for that visit. The field guide follows another tab's win while it's open, and the parade waits for it to close.
- **Screens.** Every stop and fresh size in six windows, during play. The board, Hint and the slide buttons never shifted under a finger, and the board and all the buttons below it fit at 390 × 800 and 800 × 370. Also high contrast, larger text, and the parade with less motion.
- **A long game.** 3,000 moves on the Village Green didn't slow the page or add to its elements.

### For the owner to decide

1. **Hints can pass over a win that's one swap away.** Open `sniffle-7`, which swapping spots 1 and 2 wins. The hints turn three tiles instead, for 3 moves and 3 hints. On `sniffle-0`, the same swap wins, and the hints take 3 moves, by way of "0 of 3 found". In the rules alone, hints took two to four moves in 295 of some 5,500 tries at the stops, each begun one move from a win. They always won. README.md says that they look for the "nearest" solution, which a player would take to mean the fewest moves.
2. **A star can be lost if the browser is killed just after the win.** Win the Garden Gate with no hints, kill the browser a second later, and open it again. The score and its star are gone. They were kept after ten seconds, and after an ordinary quit. README.md gives this limit.
3. **Large text pushes buttons off a phone's screen.** At 390 × 800, with the browser's text size doubled to 32 pixels, Sound is wholly off the right edge and How to play is half off. The page can't be scrolled sideways to them. At 24 pixels only Sound is cut, and at 20 they all fit.
4. **A refused drag puts down the tile that was picked up.** On the Bakery, pin spot 4, choose Swap, tap spot 1, and then drag it onto spot 4. The swap is rightly refused, but spot 1 is no longer picked, where README.md says that a picked tile stays. It isn't counted as a bug, since an owner could fairly want any drag to end a pick.
