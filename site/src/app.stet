import icons { Icon }
import widgets/dialog
import widgets/shortcuts { Listener }
import ./art/village { Village }
import ./choosing
import ./codes { read_code }
import ./play
import ./progress { Progress }
import ./sound
import ./views/board { Board }
import ./views/controls { Controls }
import ./views/field_guide { FieldGuide }
import ./views/help { Help }
import ./views/keys
import ./views/notebook { Notebook }
import ./views/parade { Celebration }
import ./views/puzzles { Puzzles }

// A request is granted only if it was found to lose no work, or the player has said yes.
claim before choosing.grant(request) {
  Progress.work_lost_to(_, request) returned none or dialog.confirm returned true
}

// A code's puzzle is requested, or granted, only once that puzzle has been read from a code.
claim before choosing.request_code(named) { read_code returned some(named) }

claim before choosing.grant(request) {
  if request is :code(named) { read_code returned some(named) }
}

// Nothing else opens a puzzle or makes up a seed, except that Start over reopens a won puzzle.
claim never uses play.open except [choosing.grant, play.start_over]
claim never uses choosing.puzzle_for except [choosing.grant]
claim never uses choosing.deal_fresh except [choosing.puzzle_for]
claim never uses Random.below except [choosing.deal_fresh]

type Panel = puzzles | field_guide | help

// The small layouts leave a stop's story out if its board needs the room.
table board_class(tiles: Int) -> Literal {
  0..=4 => "small-board"
  5..=8 => "medium-board"
  else  => "large-board"
}

view Page() {
  var panel: Panel? = none
  var listener = Listener()

  <div
    class="page light"
    on.keydown={
      if @listener.press(event, keys.game_keys()) is some(key) {
        keys.press_anywhere(key, event.repeat)
      }
    }
  >
    <Village/>
    <header class="masthead">
      <h1>"After the Great " <em>"Sneeze"</em></h1>
      <nav aria-label="Game">
        <button on.click={@panel = :puzzles}>
          <Icon name={icons.map}/><span class="label">"Puzzles"</span>
        </button>
        <button on.click={@panel = :field_guide}>
          <Icon name={icons.book_open}/><span class="label">"Field guide"</span>
        </button>
        <button on.click={@panel = :help}>
          <Icon name={icons.circle_question_mark}/><span class="label">"How to play"</span>
        </button>
        <button
          class="round"
          aria-label="Sound"
          aria-pressed={sound.is_on}
          on.click={sound.toggle()}
        >
          if sound.is_on { <Icon name={icons.volume_2}/> } else { <Icon name={icons.volume_x}/> }
        </button>
      </nav>
    </header>
    <main class="table {board_class(play.shape.size())}" class.at-stop={play.choice is :stop(_)}>
      <section class="play-area" aria-label="Board">
        <Board key={play.choice}/>
        <Controls/>
      </section>
      <Notebook/>
    </main>
    match @panel {
      some(:puzzles) => <Puzzles on.close={@panel = none}/>
      some(:field_guide) => <FieldGuide on.close={@panel = none}/>
      some(:help) => <Help on.close={@panel = none}/>
      none => {}
    }
    <dialog.ConfirmDialog/>
    if play.is_won { <Celebration can_begin={@panel is none}/> }
  </div>
}
