import icons { Icon }
import widgets/dialog
import widgets/shortcuts { Listener }
import ./art/village { Village }
import ./codes { read_code }
import ./play
import ./progress { Progress }
import ./sound
import ./views/board { Board }
import ./views/controls { Controls }
import ./views/guide { Guide }
import ./views/help { Help }
import ./views/keys
import ./views/notebook { Notebook }
import ./views/parade { Celebration }
import ./views/puzzles { Puzzles }

// A new deal replaces the last of its size, so the player's work on that goes only if they say so.
claim before play.deal_fresh(strength) {
  Progress.unfinished(_, strength) returned none
    or Progress.work_lost_to(_, :new_deal(strength)) returned none
    or dialog.confirm returned true
}

// So that nothing else can make up a seed, and deal without that.
claim never uses Random.below except [play.deal_fresh]

// A code opens only the puzzle that it names, and replaces work only if the player says so.
claim before play.accept_code(chosen) {
  read_code returned some(chosen)
    and (Progress.work_lost_to(_, :code(chosen)) returned none or dialog.confirm returned true)
}

type Panel = puzzles | guide | help

view Page() {
  var panel: Panel? = none
  var listener = Listener()

  <div
    class="page light"
    on.keydown={
      if @listener.press(event, keys.game_keys()) is some(key) {
        keys.press_anywhere(key, event.repeat)
      }
    }
  >
    <Village/>
    <header class="masthead">
      <h1>"After the Great " <em>"Sneeze"</em></h1>
      <nav aria-label="Game">
        <button on.click={@panel = :puzzles}>
          <Icon name={icons.map}/><span class="label">"Puzzles"</span>
        </button>
        <button on.click={@panel = :guide}>
          <Icon name={icons.book_open}/><span class="label">"Field guide"</span>
        </button>
        <button on.click={@panel = :help}>
          <Icon name={icons.circle_question_mark}/><span class="label">"How to play"</span>
        </button>
        <button
          class="round"
          aria-label="Sound"
          aria-pressed={sound.is_on}
          on.click={sound.toggle()}
        >
          if sound.is_on { <Icon name={icons.volume_2}/> } else { <Icon name={icons.volume_x}/> }
        </button>
      </nav>
    </header>
    <main class="table">
      <section class="play-area" aria-label="Board">
        <Board key={play.choice}/>
        <Controls/>
      </section>
      <Notebook/>
    </main>
    match @panel {
      some(:puzzles) => <Puzzles on.close={@panel = none}/>
      some(:guide) => <Guide on.close={@panel = none}/>
      some(:help) => <Help on.close={@panel = none}/>
      none => {}
    }
    <dialog.ConfirmDialog/>
    if play.is_won { <Celebration can_begin={@panel is none}/> }
  </div>
}
