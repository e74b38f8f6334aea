const gate = Choice.stop(:gate)

fn won(choice: Choice, moves: Int) -> Game {
  puzzle = choice.puzzle()
  Game.resume(puzzle, puzzle.solution, moves) else panic("its own solution fits")
}

test "a game that's recorded can be taken up again" {
  var game = Game(gate.puzzle()), progress = Progress {}
  expect game.play(:swap(0, 1))
  progress.record(gate, game, 0)
  expect progress.bookmark(gate)?.game() == game
  expect progress.scores.is_empty() and progress.sightings.is_empty()
}

test "the best score is the one with the fewest hints, and then the fewest moves" {
  var progress = Progress {}
  for (moves, hints) in [(2, 1), (9, 0), (7, 0), (8, 0), (1, 1)] {
    progress.record(gate, won(gate, moves), hints)
  }

  expect progress.scores == [Score { level: :gate, moves: 7, hints: 0 }]
  expect progress.sightings == [Creature { head: :owl, body: :pig }]
}

test "a fresh puzzle replaces only the last one of its own strength" {
  var progress = Progress {}
  choices: List<Choice> = [gate, :fresh(:sniffle, 1), :fresh(:sneeze, 2), :fresh(:sniffle, 3)]
  for choice in choices { progress.record(choice, Game(choice.puzzle()), 0) }
  expect progress.bookmarks.map(mark => mark.choice) == [gate, choices[2], choices[3]]
  expect progress.unfinished(:sniffle) == choices[3] and progress.unfinished(:hurricane) is none

  progress.record(choices[3], won(choices[3], 5), 0)
  expect progress.unfinished(:sniffle) is none and progress.scores.is_empty()
}

type Step = hint | turn(u8) | swap(u8, u8) | pin(u8) | reload

type Steps = List<Step> where it.size <= 12

test "no hint moves a tile that an earlier one placed, even after a reload" (
  seed: u32,
  steps: Steps,
) {
  choice = Choice.fresh(:hurricane, seed)
  var game = Game(choice.puzzle()), placed = Map<Int, Piece>()
  for step in steps + [Step.hint, Step.reload, Step.hint] {
    match step {
      :hint => match game.choose_hint() {
        some(:place(spot)) => {
          while game.hint_for(spot) is some(move) and game.play(move) {}
          expect game.pin_if_placed(spot)
          placed[spot] = game.layout.pieces[spot]
        }
        some(:unpin(spots, _)) => {
          expect not spots.any(spot => placed.has(spot))
          game.unpin(spots)
        }
        none => {}
      }
      // A tile that the player has unpinned is theirs again.
      :pin(spot) => if game.toggle_pin(spot % 9) { _ = placed.swap_remove(spot % 9) }
      :turn(spot) => _ = game.play(:turn(spot % 9, 1))
      :swap(one, other) => _ = game.play(:swap(one % 9, other % 9))
      :reload => {
        var progress = Progress {}
        progress.record(choice, game, 0)
        saved = json.decode<Progress>(json.encode(progress))
        expect saved.bookmark(choice)?.game() == game
        game = saved.bookmark(choice)?.game() else panic("the game wasn't saved")
      }
    }

    for earlier, piece in placed { expect game.layout.pieces[earlier] == piece }
  }
}

test "hints don't lead to a saved layout that isn't a solution" {
  puzzle = gate.puzzle()
  guide: List<Piece> = each(puzzle.start.pieces, [Piece { tile: 0 }], [Piece { tile: 7 }])
  pieces = puzzle.start.pieces
  mark = Bookmark {
    choice: gate,
    pieces,
    moves: 0,
    hints: 1,
    is_won: false,
    guide,
    hinted: [0, 99],
  }

  expect mark.game() == Game(puzzle)
}
